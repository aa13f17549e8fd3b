// `waiting` and `tickets`.
import time
import server/scenarios
import ../main { expect_refused, pair_rows, printed, with_shelf }
import ../samples

test "the waiting list has the policy, and the oldest driver first" with scenarios {
  with_shelf(() => {
    _ = pair_rows("AA,70,70")
    today = time.date(Clock.now())
    lines = printed("waiting").lines()
    expect lines[0].starts_with("Premium pairs are within 0.5 dB")
    expect lines[3..] == [
      "C   2020-01-01  {time.days_between(samples.day(1), today).with_commas()} days, overdue",
      "AA  {today}  0 days",
      "2 waiting",
    ]
  })
}

test "tickets are found by driver and by day" with scenarios {
  with_shelf(() => {
    (ticket, _) = printed("pair second.csv --date 2020-01-02").cut_text("Waiting")
    expect printed(each("tickets c", "tickets D", "tickets --date 2020-01-02"))
      == "{ticket}1 ticket\n"
    expect printed("tickets").ends_with("{ticket}2 tickets\n")
    expect printed("tickets E") == "0 tickets\n"
    expect_refused("tickets Z", 1, "there's no record of Z")
  })
}
