# Speakers Waiting for Partners

`partners` matches loudspeaker drivers into stereo pairs.
