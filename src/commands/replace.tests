// `replace`, when it writes a ticket at once or is refused.
import server/scenarios
import ../main {
  expect_refused, not_recorded, pair_rows, printed, unrecorded, with_new_shelf, with_shelf,
  write_rows,
}

test "a failed driver is replaced years later, once" with scenarios {
  with_shelf(() => {
    expect_refused(
      "replace --failed B",
      1,
      "no driver on the shelf is within tolerance of A. {not_recorded}",
    )
    _ = printed("pair second.csv --date 2026-01-01")
    expect_refused(
      "replace --failed B --date 2025-12-31",
      1,
      "2025-12-31 is before 2026-01-01, which the shelf has work from",
    )
    preview = printed("replace --failed b --date 2026-01-02 --dry-run")
    ticket = printed("replace --failed b --date 2026-01-02")
    expect preview.ends_with(ticket) and ticket == """
      Ticket 3  PREMIUM  2026-01-02
        A + E  (E replaces B)
        largest difference 0.1 dB at 1000 Hz (limit 0.5 dB)


      """
    expect printed(each("tickets A", "tickets B"))
      == "Ticket 1  PREMIUM  2020-01-01\n  A + B\n  ENDED: B failed\n\n{ticket}2 tickets\n"
    expect_refused("replace --failed B", 1, "B has been replaced already")
  })
}

test "a drifted survivor can settle for a standard partner" with scenarios {
  with_shelf(() => {
    command = "replace --failed B --remeasured drifted.csv"
    expect_refused(
      command,
      1,
      "A has no premium match: --allow-standard would pair it with C. {not_recorded}",
    )
    expect printed("{command} --allow-standard").contains("0.7 dB at 100 Hz (limit 1 dB)")
  })
}

// By its record C fits the first A and not the second. By these files it's the other way round.
test "a replacement isn't chosen by levels that the fresh file contradicts" with scenarios {
  with_shelf(() => {
    write_rows("fresh.csv", each("A,87,90 C,91,90", "A,85,90 C,85,90"))
    expect_refused(
      "replace --failed B --remeasured fresh.csv",
      1,
      "C was measured on 2020-01-01, with other levels",
    )
  })
}

// A measures 91 now, which is 1.2 dB from D.
test "a survivor's old file doesn't pass as a fresh one" with scenarios {
  with_new_shelf(() => {
    write_rows("first.csv", "A,90,90 B,90,90 C,91,90")
    _ = printed("pair first.csv")
    write_rows("fresh.csv", "A,91,90")
    _ = printed("replace --failed B --remeasured fresh.csv")
    _ = pair_rows("D,89.8,90")
    expect_refused(
      "replace --failed C --remeasured first.csv {each("", "--order", "--dry-run")}",
      1,
      "the file's row for A is a retired measurement, so it isn't a fresh one",
    )
  })
}

test "a survivor's old row is skipped after it has been measured again" with scenarios {
  with_new_shelf(() => {
    _ = pair_rows("A,90,90", "--date 2026-03-02")
    _ = printed("withdraw A")
    write_rows("log.csv", "A,90,90 B,90.1,90.2")
    _ = printed("pair log.csv --date 2026-03-03")
    write_rows("again.csv", "A,90.2,90.1 C,90.6,90.5")
    expect printed("pair again.csv --date 2026-03-03") == """
      Ticket 1  PREMIUM  2026-03-03
        A + B
        largest difference 0.1 dB at 100 Hz (limit 0.5 dB)

      Waiting
        C  0 days  no partner within tolerance

      2026-03-03: 2 new drivers, 1 premium and 0 standard pairs, 1 waiting

      """
    write_rows("fresh.csv", "A,90.4,90.4")
    expect printed("replace --failed B --remeasured fresh.csv --date 2026-03-04") == """
      Ticket 2  PREMIUM  2026-03-04
        A + C  (C replaces B)
        largest difference 0.2 dB at 100 Hz (limit 0.5 dB)


      """
    for file in ["again.csv", "log.csv", "fresh.csv"] {
      expect printed("pair {file} --date 2026-03-05")
        == "2026-03-05: 0 new drivers, 0 premium and 0 standard pairs, 0 waiting\n"
    }
  })
}

test "a pair with no record is repaired as a premium one, and then has a record" with scenarios {
  with_shelf(() => {
    expect_refused(
      "replace --failed X --survivor Y",
      2,
      "--survivor needs --remeasured (see --help)",
    )
    write_rows("old.csv", "Y,87.6,90")
    expect_refused(
      unrecorded,
      1,
      "Y has no premium match: --allow-standard would pair it with C. {not_recorded}",
    )
    ticket = printed("{unrecorded} --allow-standard --date 2020-01-02")
    expect ticket == """
      Ticket 2  STANDARD  2020-01-02
        Y + C  (C replaces X)
        largest difference 0.6 dB at 100 Hz (limit 1 dB)


      """
    expect printed("tickets {each("X", "Y")}") == "{ticket}1 ticket\n"
    expect_refused(unrecorded, 1, "X is on record, and --survivor is only for a pair that isn't")
    expect_refused("replace --failed X", 1, "X has been replaced already")

    write_rows("day.csv", "X,87.6,90")
    expect_refused("pair day.csv", 1, "X is on record as a driver that failed")
    expect pair_rows("Y,87.6,90 G,87.3,90").contains(": 1 new driver,")
    (failed, survivor) = each(("C", "Y"), ("Y", "C"))
    expect printed("replace --failed {failed}").contains("{survivor} + G  (G replaces {failed})")
  })
}

test "replace refuses a bad survivor before a bad failed driver, and both before its file"
    with scenarios {
  with_shelf(() => {
    command = "replace --failed 'X 1' --remeasured typo.csv --survivor"
    expect_refused("{command} 'Y 1'", 1, "'Y 1' isn't a serial")
    expect_refused("{command} Y", 1, "'X 1' isn't a serial")
  })
}
