// How orders are opened and filled.
import server/scenarios
import ../main {
  expect_refused, pair_rows, printed, unrecorded, with_old_shelf, with_shelf, write_rows,
}
import ../old_shelves

test "an order is opened when nothing is close enough, and the pair stays current" with scenarios {
  with_shelf(() => {
    (options, grade) = each(
      ("", "premium"),
      ("--remeasured drifted.csv", "premium"),  // C would do as standard.
      ("--allow-standard", "standard"),
    )
    command = "replace --failed b --order --date 2020-01-05 {options}"
    line = "Order 1  2020-01-05  A needs a {grade} partner  (B failed)\n"
    sold = printed("tickets")
    expect printed("{command} --dry-run") == "DRY RUN: nothing below was saved.\n\n{line}"
    expect printed("orders") == "0 open orders\n"
    expect printed(command) == line
    expect printed("orders") == "{line}1 open order\n"
    expect printed("tickets") == sold
  })
}

test "a standard pair's order is for a standard partner" with scenarios {
  with_shelf(() => {
    _ = printed("pair second.csv --date 2020-01-02")
    expect printed("replace --failed C --order --date 2020-01-02")
      == "Order 1  2020-01-02  D needs a standard partner  (C failed)\n"
  })
}

test "no order is opened if the shelf can meet it, or for any other refusal" with scenarios {
  with_shelf(() => {
    expect_refused("replace --failed C --order", 1, "C is on the shelf, and not in a pair")
    expect_refused(
      "replace --failed B --remeasured second.csv --order",
      1,
      "the new measurements don't have the survivor, A",
    )
    expect printed("replace --failed B --remeasured drifted.csv --allow-standard --order")
      .contains("  A + C  (C replaces B)\n")
    expect printed("orders") == "0 open orders\n"
  })
}

test "an open order stops another replacement in its pair, and work before its date"
    with scenarios {
  with_shelf(() => {
    _ = printed("replace --failed B --order --date 2020-01-05")
    serial = each("A", "B")
    expect_refused(
      "replace --failed {serial} {each("--order", "--remeasured drifted.csv --allow-standard")}",
      1,
      "{serial} is in order 1, which is still open",
    )
    expect_refused(
      "pair --date 2020-01-04",
      1,
      "2020-01-04 is before 2020-01-05, which the shelf has work from",
    )
  })
}

test "a pair with no record is on record while it has an order" with scenarios {
  with_shelf(() => {
    write_rows("old.csv", "Y,70,70")
    _ = printed("{unrecorded} --order")
    for serial in ["X", "Y"] {
      expect printed("tickets {serial}") == "0 tickets\n"
      expect_refused("withdraw {serial}", 1, "{serial} is only on record for an open order")
      for names in [serial, "{serial} --survivor Z", "C --survivor {serial}"] {
        expect_refused(
          "replace --failed {names} --remeasured old.csv --order",
          1,
          "{serial} is in order 1, which is still open",
        )
      }
    }

    expect printed("pair old.csv").starts_with("Waiting\n")
    write_rows("day.csv", "X,70,70 Y,70,70")
    expect_refused("pair day.csv", 1, "X is on record as a driver that failed")

    _ = printed("orders --cancel 1")
    for serial in ["X", "Y"] {
      expect_refused("tickets {serial}", 1, "there's no record of {serial}")
    }

    report = printed("pair day.csv")
    expect report.starts_with("Skipped as withdrawn: Y\n") and report.contains(": 1 new driver,")
  })
}

// G and H are closer to each other than either is to A.
test "an order is filled before any pair is made, and only once" with scenarios {
  with_shelf(() => {
    _ = printed("replace --failed B --order --date 2020-01-02")
    write_rows("day.csv", "G,85.4,90 H,85.3,90")
    preview = printed("pair day.csv --date 2020-01-03 --dry-run")
    report = printed("pair day.csv --date 2020-01-03")
    expect preview == "DRY RUN: nothing below was saved.\n\n{report}" and report == """
      Ticket 2  PREMIUM  2020-01-03
        A + H  (H replaces B, order 1)
        largest difference 0.3 dB at 100 Hz (limit 0.5 dB)

      Waiting
        C  2 days  no partner within tolerance
        G  0 days  no partner within tolerance

      2020-01-03: 2 new drivers, 0 premium and 0 standard pairs, 2 waiting; orders: 1 filled, 0 open

      """
    (ticket, _) = report.cut_text("Waiting")
    expect printed("tickets B")
      == "Ticket 1  PREMIUM  2020-01-01\n  A + B\n  ENDED: B failed\n\n{ticket}2 tickets\n"
    expect printed("pair day.csv").ends_with("0 premium and 0 standard pairs, 2 waiting\n")
    expect printed("replace --failed H").contains("  A + G  (G replaces H)\n")
    expect printed("replace --failed G --order").starts_with("Order 2  ")
  })
}

test "a survivor's fresh row and its old one are skipped, before and after filling" with scenarios {
  with_shelf(() => {
    _ = printed("replace --failed B --remeasured drifted.csv --order --date 2020-01-02")
    file = each("drifted.csv", "first.csv")
    expect printed("pair {file} --date 2020-01-02") == """
      Waiting
        C  1 day  no partner within tolerance

      2020-01-02: 0 new drivers, 0 premium and 0 standard pairs, 1 waiting; orders: 0 filled, 1 open

      """
    for (serial, level) in [("A", "86.4"), ("B", "86.3")] {
      write_rows("day.csv", "{serial},{level},90")
      expect_refused("pair day.csv", 1, "{serial} was measured on 2020-01-01, with other levels")
    }

    expect pair_rows("G,86.2,90").contains("order 1)\n  largest difference 0.1 dB at 100 Hz")
    expect printed("pair {file}").starts_with("Waiting\n")
  })
}

test "of two orders, one is filled, and one is cancelled and met as standard" with scenarios {
  with_old_shelf(old_shelves.pair_and_spare, () => {
    write_rows("fresh.csv", "A,90.4,90.4")
    write_rows("old.csv", "Y,90.4,89.9")
    first = printed("replace --failed B --remeasured fresh.csv --order --date 2026-03-04")
    expect first == "Order 1  2026-03-04  A needs a premium partner  (B failed)\n"
    second = printed("{unrecorded} --order --date 2026-03-05")
    expect second == "Order 2  2026-03-05  Y needs a premium partner  (X failed)\n"
    expect_refused(
      "replace --failed B --remeasured fresh.csv --allow-standard --date 2026-03-05",
      1,
      "B is in order 1, which is still open",
    )
    expect printed("orders") == "{first}{second}2 open orders\n"

    expect pair_rows(
      "A,90.4,90.4 Y,90.4,89.9 G,90.5,90.3 H,90.6,90.6 J,93,93 K,93.1,93.3",
      "--date 2026-03-06",
    ) == """
      Ticket 2  PREMIUM  2026-03-06
        A + G  (G replaces B, order 1)
        largest difference 0.1 dB at 100 Hz (limit 0.5 dB)

      Ticket 3  PREMIUM  2026-03-06
        J + K
        largest difference 0.3 dB at 1000 Hz (limit 0.5 dB)

      Ticket 4  STANDARD  2026-03-06
        F + H
        largest difference 0.6 dB at 100 Hz (limit 1 dB)

      2026-03-06: 4 new drivers, 1 premium and 1 standard pairs, 0 waiting; orders: 1 filled, 1 open

      """
    expect printed("orders --cancel 2") == "Order 2 was cancelled\n"

    expect pair_rows("Y,90.4,89.9 L,89.7,89.6", "--date 2026-03-07") == """
      Skipped as withdrawn: Y

      Waiting
        L  0 days  no partner within tolerance

      2026-03-07: 1 new driver, 0 premium and 0 standard pairs, 1 waiting

      """
    expect printed("{unrecorded} --allow-standard --order --date 2026-03-07") == """
      Ticket 5  STANDARD  2026-03-07
        Y + L  (L replaces X)
        largest difference 0.7 dB at 100 Hz (limit 1 dB)


      """
  })
}
