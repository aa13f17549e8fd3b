// `pair`, on usual days and premium-only ones.
import server/scenarios { read_file, run_command }
import ../main {
  bench_file, expect_refused, not_recorded, printed, with_new_shelf, with_no_shelf, with_old_shelf,
  with_shelf, write_rows,
}
import ../old_shelves

test "a new driver is paired with one from an earlier day" with scenarios {
  with_shelf(() => {
    expect printed("pair second.csv --date 2020-01-02") == """
      Ticket 2  STANDARD  2020-01-02
        C + D
        largest difference 0.8 dB at 1000 Hz (limit 1 dB)

      Waiting
        E  0 days  no partner within tolerance

      2020-01-02: 2 new drivers, 0 premium and 1 standard pairs, 1 waiting

      """
  })
}

const monday: [u8] = embed "../../examples/monday.csv"
const tuesday: [u8] = embed "../../examples/tuesday.csv"

test "the example in README.md runs as shown" with scenarios {
  with_new_shelf(files: [("monday.csv", monday), ("tuesday.csv", tuesday)], () => {
    expect printed("pair monday.csv --date 2027-01-04").ends_with("""
      Waiting
        W-09  0 days  no partner within tolerance

      2027-01-04: 9 new drivers, 4 premium and 0 standard pairs, 1 waiting

      """)
    expect printed("pair tuesday.csv --date 2027-01-05") == """
      Ticket 5  STANDARD  2027-01-05
        W-09 + W-10
        largest difference 0.8 dB at 1000 Hz (limit 1 dB)

      Waiting
        W-11  0 days  held: fits W-12 as standard, but 4 premium matches in the last 2 days
        W-12  0 days  fits W-11, which is held

      2027-01-05: 3 new drivers, 0 premium and 1 standard pairs, 2 waiting

      """
  })
}

test "a week with its own policy has a hold, two overdue drivers and a standard repair"
    with scenarios {
  files: List<(Str, [u8])> = [
    ("mon.csv", bench_file("P,90,90 Q,90.1,90 R,90,90.2 S,90.1,90.3 T,80,80 U,80.3,80")),
    ("tue.csv", bench_file("A,90,90.1 B,90.7,90.2 W,80,80.8")),
    ("bad.csv", "serial,100,1000\nG,70,70\nH,70,70 dB\n"),
  ]

  with_no_shelf(files, () => {
    expect printed("init --premium 0.3 --standard 0.8 --wait 4 --recent 7") == """
      Premium pairs are within 0.3 dB, and standard pairs within 0.8 dB.
      A driver is overdue after 4 days. Recent production is the last 7 days.

      """
    expect printed("pair mon.csv --date 2026-06-01") == """
      Ticket 1  PREMIUM  2026-06-01
        T + U
        largest difference 0.3 dB at 100 Hz (limit 0.3 dB)

      Ticket 2  PREMIUM  2026-06-01
        P + Q
        largest difference 0.1 dB at 100 Hz (limit 0.3 dB)

      Ticket 3  PREMIUM  2026-06-01
        R + S
        largest difference 0.1 dB at 100 Hz (limit 0.3 dB)

      2026-06-01: 6 new drivers, 3 premium and 0 standard pairs, 0 waiting

      """
    expect printed("pair tue.csv --date 2026-06-02") == """
      Waiting
        A  0 days  held: fits B as standard, but 4 premium matches in the last 2 days
        B  0 days  fits A, which is held
        W  0 days  no partner within tolerance

      2026-06-02: 3 new drivers, 0 premium and 0 standard pairs, 3 waiting

      """
    expect printed("pair --premium-only --date 2026-06-06") == """
      Ticket 4  STANDARD  2026-06-06
        A + B
        largest difference 0.7 dB at 100 Hz (limit 0.8 dB)

      Waiting
        W  4 days, overdue  no partner within tolerance

      2026-06-06: 0 new drivers, 0 premium and 1 standard pairs, 1 waiting

      """

    expect_refused(
      "replace --failed U --date 2026-06-08",
      1,
      "T has no premium match: --allow-standard would pair it with W. {not_recorded}",
    )
    repair = printed("replace --failed u --allow-standard --date 2026-06-08")
    expect repair == """
      Ticket 5  STANDARD  2026-06-08
        T + W  (W replaces U)
        largest difference 0.8 dB at 1000 Hz (limit 0.8 dB)


      """
    expect printed("tickets U")
      == "Ticket 1  PREMIUM  2026-06-01\n  T + U\n  ENDED: U failed\n\n{repair}2 tickets\n"
    expect_refused(
      "pair bad.csv --date 2026-06-09",
      1,
      "bad.csv: line 3: '70 dB' isn't a level in dB, from -1000 to 1000 with at most 6 decimals",
    )
  })
}

test "premium-only days fill orders, and leave standard pairs for the next usual run"
    with scenarios {
  with_old_shelf(old_shelves.standard_order, () => {
    write_rows("mon.csv", "C,90,90 D,90.8,90.1 E,91.2,90.2 F,85,85 G,85.7,85.1")
    write_rows("tue.csv", "H,86.2,85.2 J,80.7,80.1 L,91.3,90.2 M,92.1,90.2 N,84.2,85 P,85,84.2")
    expect printed("pair mon.csv --premium-only --dry-run --date 2026-04-06") == """
      DRY RUN: nothing below was saved.

      Ticket 2  PREMIUM  2026-04-06
        E + D
        largest difference 0.4 dB at 100 Hz (limit 0.5 dB)

      Waiting
        C  0 days  no partner within tolerance
        F  0 days  fits G as standard, but today is premium only
        G  0 days  fits F as standard, but today is premium only

      2026-04-06: 5 new drivers, 1 premium and 0 standard pairs, 3 waiting; orders: 0 filled, 1 open

      """

    expect printed("pair mon.csv --dry-run --date 2026-04-06") == """
      DRY RUN: nothing below was saved.

      Ticket 2  STANDARD  2026-04-06
        C + D
        largest difference 0.8 dB at 100 Hz (limit 1 dB)

      Ticket 3  STANDARD  2026-04-06
        F + G
        largest difference 0.7 dB at 100 Hz (limit 1 dB)

      Waiting
        E  0 days  no partner within tolerance

      2026-04-06: 5 new drivers, 0 premium and 2 standard pairs, 1 waiting; orders: 0 filled, 1 open

      """

    expect printed("pair mon.csv --premium-only --date 2026-04-06") == """
      Ticket 2  PREMIUM  2026-04-06
        E + D
        largest difference 0.4 dB at 100 Hz (limit 0.5 dB)

      Waiting
        C  0 days  no partner within tolerance
        F  0 days  fits G as standard, but today is premium only
        G  0 days  fits F as standard, but today is premium only

      2026-04-06: 5 new drivers, 1 premium and 0 standard pairs, 3 waiting; orders: 0 filled, 1 open

      """

    expect printed("pair tue.csv --premium-only --date 2026-04-07") == """
      Ticket 3  STANDARD  2026-04-07
        A + J  (J replaces B, order 1)
        largest difference 0.7 dB at 100 Hz (limit 1 dB)

      Ticket 4  PREMIUM  2026-04-07
        H + G
        largest difference 0.5 dB at 100 Hz (limit 0.5 dB)

      Waiting
        C  1 day   no partner within tolerance
        F  1 day   fits N as standard, but today is premium only
        L  0 days  fits M as standard, but today is premium only
        M  0 days  fits L as standard, but today is premium only
        N  0 days  fits F as standard, but today is premium only
        P  0 days  fits F as standard, but today is premium only

      2026-04-07: 6 new drivers, 1 premium and 0 standard pairs, 6 waiting; orders: 1 filled, 0 open

      """

    expect printed("pair --premium-only --date 2026-04-09") == """
      Waiting
        C  3 days  no partner within tolerance
        F  3 days  fits N as standard, but today is premium only
        L  2 days  fits M as standard, but today is premium only
        M  2 days  fits L as standard, but today is premium only
        N  2 days  fits F as standard, but today is premium only
        P  2 days  fits F as standard, but today is premium only

      2026-04-09: 0 new drivers, 0 premium and 0 standard pairs, 6 waiting

      """

    expect printed("pair --date 2026-04-09") == """
      Ticket 5  STANDARD  2026-04-09
        M + L
        largest difference 0.8 dB at 100 Hz (limit 1 dB)

      Ticket 6  STANDARD  2026-04-09
        N + F
        largest difference 0.8 dB at 100 Hz (limit 1 dB)

      Waiting
        C  3 days  no partner within tolerance
        P  2 days  no partner within tolerance

      2026-04-09: 0 new drivers, 0 premium and 2 standard pairs, 2 waiting

      """
  })
}

test "days of waiting count on premium-only days, until two overdue drivers are paired"
    with scenarios {
  with_shelf(() => {
    _ = printed("pair second.csv --premium-only --date 2020-01-02")
    expect printed("pair --premium-only --date 2020-01-15") == """
      Waiting
        C  14 days, overdue  fits D as standard, but today is premium only
        D  13 days           fits C as standard, but today is premium only
        E  13 days           no partner within tolerance

      2020-01-15: 0 new drivers, 0 premium and 0 standard pairs, 3 waiting

      """

    expect printed("pair --premium-only --date 2020-01-16") == """
      Ticket 2  STANDARD  2020-01-16
        C + D
        largest difference 0.8 dB at 1000 Hz (limit 1 dB)

      Waiting
        E  14 days, overdue  no partner within tolerance

      2020-01-16: 0 new drivers, 0 premium and 1 standard pairs, 1 waiting

      """
  })
}

test "only pair takes --premium-only" with scenarios {
  with_shelf(() => {
    expect printed("pair --help").contains("--premium-only")

    before = read_file("shelf.json")
    command = each("replace --failed B", "init", "orders", "withdraw C", "waiting", "tickets")
    ended = run_command("{command} --premium-only")
    expect ended.exit_code == 2 and ended.stdout == "" and ended.stderr.contains("premium-only")
    expect read_file("shelf.json") == before
  })
}
