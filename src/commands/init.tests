// `init`, and the policy that it sets.
import server/scenarios { run_command }
import ../main { printed, with_shelf }

test "a shelf has the default policy unless it's given another" with scenarios {
  with_shelf(() => {
    expect printed("waiting").lines()[..2] == [
      "Premium pairs are within 0.5 dB, and standard pairs within 1 dB.",
      "A driver is overdue after 14 days. Recent production is the last 28 days.",
    ]
  })
}

test "each shelf has its own policy" with scenarios {
  with_shelf(() => {
    expect printed("--shelf tweeters.json init --premium 0.1 --standard 0.2 --wait 1 --recent 7")
      == """
        Premium pairs are within 0.1 dB, and standard pairs within 0.2 dB.
        A driver is overdue after 1 day. Recent production is the last 7 days.

        """
    expect printed("pair first.csv --shelf tweeters.json").starts_with("Ticket 1  STANDARD")
    expect printed("waiting --shelf tweeters.json")
      .contains("overdue after 1 day. Recent production is the last 7 days.")
    expect run_command(
      "--shelf other.json init {each("--premium 2", "--wait -1", "--recent 0")}"
    ).exit_code == 2
  })
}
