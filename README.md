# Speakers Waiting for Partners

`partners` matches newly measured loudspeaker drivers into stereo pairs, with each other and with those left on the shelf from earlier days. It prints a ticket for each pair, holds a driver back when a better partner is likely, and finds a replacement when one driver of an old pair fails.

## Running it

Build it with `stet build -o partners`. Measurements are a CSV file, with a column for each frequency in Hz and a row of levels in dB for each driver, as in [examples/](examples/monday.csv).

    ./partners init --premium 0.5 --standard 1 --wait 14 --recent 28
    ./partners pair examples/monday.csv --date 2027-01-04
    ./partners pair examples/tuesday.csv --date 2027-01-05

The last of those prints:

    Ticket 5  STANDARD  2027-01-05
      W-09 + W-10
      largest difference 0.8 dB at 1000 Hz (limit 1 dB)

    Waiting
      W-11  0 days  held: fits W-12 as standard, but 4 premium matches in the last 2 days
      W-12  0 days  fits W-11, which is held

    2027-01-05: 3 new drivers, 0 premium and 1 standard pairs, 2 waiting

And later:

    ./partners waiting                  # list the shelf
    ./partners pair --dry-run           # see what would be paired today, with no new drivers
    ./partners replace --failed W-02    # find a new partner for W-02's survivor
    ./partners tickets W-02             # print tickets again: all, a driver's, or with --date a day's
    ./partners withdraw W-12            # forget a waiting driver that's damaged or badly measured

`replace` matches the survivor by its last measurement, or by a fresh one if you give `--remeasured FILE`. A premium pair stays premium unless you add `--allow-standard`.

Everything is kept in shelf.json, so back that up. Give each model of driver its own file with `--shelf FILE`. `--date` defaults to today.

The exit code is 1 if the request was refused, 2 for a wrong option or trouble with a file, and 3 if the report couldn't be printed. If a run is cut off, it's safe to run it again, and `tickets --date` prints what it had saved.

## How it chooses

1. Each waiting driver gets a turn, the most unusual first. That's the one that could pair with the fewest drivers of the last `--recent` days, paired or not.
2. It looks for its closest partner, which is the one whose largest difference at any frequency is smallest. If that makes a premium pair, it takes it.
3. Otherwise it's held, if recent production made premium matches for it often enough that another is due within its `--wait` days.
4. If it isn't held, it takes that closest partner as a standard pair, if there's one within tolerance.

After `--wait` days a driver is overdue. It's never held, and it alone may take a partner that was held on an earlier turn.

## What's proved, and what's tested

Proved, of the shelf's records:

- Every current pair is within its grade's tolerance at every measured frequency.
- No driver is in two current pairs, or both in a pair and on the shelf.
- A ticket is never changed or removed. Only a replacement ends a pair, and only the pair of the driver that failed.
- After a day's matching, no overdue driver is left waiting beside any driver that it could be paired with.
- A replacement joins the survivor to a driver from the shelf, and doesn't lower a premium pair's grade unless that's allowed.

The first two are also checked whenever the shelf's file is read, so a file that was edited to break them is refused.

Only tested: reading the CSV and the options, the text of tickets, the order of turns and when to hold (against a plain model), that a replacement is the closest one, and that a save is whole and comes before the printing, through crashes, power cuts and simultaneous runs.

A day of 100 drivers takes about 0.1 s, and reading and saving a history of 50,000 adds about 0.4 s. The time grows with waiting drivers times recent ones, so 20,000 in one batch take about a minute.
