// These tests run the real main on a simulated machine.
import time
import server/scenarios {
  CommandResult, check_all_or_nothing, check_concurrent, read_file, run_command, start_command,
  write_file,
}
import ./old_shelves
import ./samples

// Runs a command that has to succeed, and returns what it prints.
fn printed(arguments: Str) -> Text {
  ended = run_command(arguments)
  expect ended.stderr == "" and ended.exit_code == 0
  ended.stdout
}

fn expect_refused(arguments: Str, exit_code: Int, message: Str) {
  before = read_file("shelf.json")
  expect run_command(arguments) == CommandResult { exit_code, stderr: "partners: {message}\n" }
  expect read_file("shelf.json") == before
}

// Makes a file at 100 and 1000 Hz from rows such as "A,85,90 B,85.1,90.2".
fn bench_file(rows: Str) -> Text { "serial,100,1000\n{rows.replace(" ", "\n")}\n" }

fn write_rows(path: Str, rows: Str) { write_file(path, bench_file(rows)) }

// Gives `pair` a file of these rows, and returns what it prints.
fn pair_rows(rows: Str, options: Str = "") -> Text {
  write_rows("rows.csv", rows)
  printed("pair rows.csv {options}")
}

const not_recorded = "Nothing was recorded: add --order to have `pair` find one later"

const looks_invented =
  "looks like a spreadsheet's summary, error or rounded number, and not a serial"

const unrecorded = "replace --failed X --survivor Y --remeasured old.csv"

fn with_no_shelf(files: [(Str, [u8])], scene: fn()) {
  scenarios.run(main, autostart: false, files: files, scene: scene)
}

fn with_new_shelf(files: [(Str, [u8])] = [], scene: fn()) {
  with_no_shelf(files, () => {
    _ = printed("init")
    scene()
  })
}

fn with_old_shelf(saved: [u8], files: [(Str, [u8])] = [], scene: fn()) {
  with_no_shelf(files, () => {
    write_file("shelf.json", saved)
    scene()
  })
}

// Starts with a shelf on which A and B have ticket 1, and C is waiting.
fn with_shelf(scene: fn()) {
  files: List<(Str, [u8])> = [
    ("first.csv", bench_file("A,85,90 B,85.1,90.2 C,87,90")),
    ("second.csv", bench_file("D,87,90.8 E,85,89.9")),
    ("rival.csv", bench_file("F,87,90.1")),
    ("drifted.csv", bench_file("A,86.3,90")),
  ]

  with_new_shelf(files: files, () => {
    _ = printed("pair first.csv --date 2020-01-01")
    scene()
  })
}

// Y has order 1. E would suit that, and an order for A too.
fn with_order(scene: fn()) {
  with_shelf(() => {
    write_rows("old.csv", "Y,85,90")
    _ = printed("{unrecorded} --order --date 2020-01-02")
    scene()
  })
}

// A and B were a pair, and C is waiting. B's replacement was ordered with a fresh measurement of A,
// which is 1.2 dB from C, and then cancelled.
fn with_cancelled_order(scene: fn()) {
  files: List<(Str, [u8])> = [
    ("first.csv", bench_file("A,90,90 B,90,90 C,89.8,90")),
    ("fresh.csv", bench_file("A,91,90")),
  ]

  with_new_shelf(files: files, () => {
    _ = printed("pair first.csv")
    _ = printed("replace --failed B --remeasured fresh.csv --order")
    _ = printed("orders --cancel 1")
    scene()
  })
}

test "a new driver is paired with one from an earlier day" with scenarios {
  with_shelf(() => {
    expect printed("pair second.csv --date 2020-01-02") == """
      Ticket 2  STANDARD  2020-01-02
        C + D
        largest difference 0.8 dB at 1000 Hz (limit 1 dB)

      Waiting
        E  0 days  no partner within tolerance

      2020-01-02: 2 new drivers, 0 premium and 1 standard pairs, 1 waiting

      """
  })
}

test "a dry run, or a file that's given again, changes nothing" with scenarios {
  with_shelf(() => {
    before = read_file("shelf.json")
    preview = printed("pair second.csv --date 2020-01-02 --dry-run")
    expect printed("pair first.csv").contains(": 0 new drivers, 0 premium and 0 standard pairs")
    expect read_file("shelf.json") == before
    expect preview
      == "DRY RUN: nothing below was saved.\n\n{printed("pair second.csv --date 2020-01-02")}"
  })
}

test "a dry run is refused when the real one would be" with scenarios {
  with_shelf(() => {
    expect_refused(
      "replace --failed B --remeasured drifted.csv --dry-run",
      1,
      "A has no premium match: --allow-standard would pair it with C. {not_recorded}",
    )
    expect_refused(
      "{each("pair --dry-run", "waiting", "tickets")} --shelf typo.json",
      2,
      "there's no shelf here: make one with `partners init`, or name one with --shelf",
    )
  })
}

// The simulated clock starts on 2027-03-01 at 09:00 UTC, which is still February in Hawaii.
test "work can be dated up to today in the local time zone, and no later" with scenarios {
  with_shelf(() => {
    (rule, today, tomorrow) =
      each(("UTC", "2027-03-01", "2027-03-02"), ("HST10", "2027-02-28", "2027-03-01"))
    expect_refused("TZ={rule} pair --date {tomorrow}", 1, "{tomorrow} is in the future")
    expect printed("TZ={rule} pair {each("", "--date {today}")}")
      .ends_with("\n{today}: 0 new drivers, 0 premium and 0 standard pairs, 1 waiting\n")
  })
}

test "work can't be dated before a ticket from a day with no new drivers" with scenarios {
  with_shelf(() => {
    _ = printed("pair second.csv --date 2020-01-02")
    _ = printed("replace --failed B --date 2020-01-09")
    expect_refused(
      "pair --date 2020-01-08",
      1,
      "2020-01-08 is before 2020-01-09, which the shelf has work from",
    )
    expect printed("tickets --date 2020-01-02").ends_with("\n1 ticket\n")
  })
}

test "a shelf has the default policy unless it's given another" with scenarios {
  with_shelf(() => {
    expect printed("waiting").lines()[..2] == [
      "Premium pairs are within 0.5 dB, and standard pairs within 1 dB.",
      "A driver is overdue after 14 days. Recent production is the last 28 days.",
    ]
  })
}

test "each shelf has its own policy" with scenarios {
  with_shelf(() => {
    expect printed("--shelf tweeters.json init --premium 0.1 --standard 0.2 --wait 1 --recent 7")
      == """
        Premium pairs are within 0.1 dB, and standard pairs within 0.2 dB.
        A driver is overdue after 1 day. Recent production is the last 7 days.

        """
    expect printed("pair first.csv --shelf tweeters.json").starts_with("Ticket 1  STANDARD")
    expect printed("waiting --shelf tweeters.json")
      .contains("overdue after 1 day. Recent production is the last 7 days.")
    expect run_command(
      "--shelf other.json init {each("--premium 2", "--wait -1", "--recent 0")}"
    ).exit_code == 2
  })
}

test "a mistake is refused, and changes nothing" with scenarios {
  with_shelf(() => {
    expect_refused("init", 2, "that shelf exists already")
    expect_refused(
      "pair --shelf typo.json",
      2,
      "there's no shelf here: make one with `partners init`, or name one with --shelf",
    )
    expect_refused("pair typo.csv", 2, "typo.csv: no such file or folder")
    expect_refused("pair --date 2920-01-02", 1, "2920-01-02 is in the future")
    expect_refused(
      "pair --date 2019-12-31",
      1,
      "2019-12-31 is before 2020-01-01, which the shelf has work from",
    )
    expect_refused("replace --failed 'A B'", 1, "'A B' isn't a serial")
    expect_refused("replace --failed C", 1, "C is on the shelf, and not in a pair")
    expect_refused(
      "replace --failed B --remeasured second.csv",
      1,
      "the new measurements don't have the survivor, A",
    )
    write_rows("bad.csv", "G,87,90 H,87")
    expect_refused("pair bad.csv", 1, "bad.csv: line 3: expected 3 cells, but found 2")
    write_rows("bad.csv", "G,87,90 a,87,90")
    expect_refused("pair bad.csv", 1, "A was measured on 2020-01-01, with other levels")
    write_file("bad.csv", "serial,1000,100\nG,90,87\n")
    expect_refused("pair bad.csv", 1, "this shelf's measurements need the header serial,100,1000")
  })
}

// H's columns are the other way round, so it's 5 dB from G.
test "two files joined into one are refused at the second header" with scenarios {
  with_shelf(() => {
    write_file("joined.csv", bench_file("G,70,75") + "serial,1000,100\nH,70,75\n")
    expect_refused(
      "pair joined.csv",
      1,
      "joined.csv: line 3: this is a second header, so give each file by itself",
    )
  })
}

test "a file that's been edited to break a rule is refused, and kept" with scenarios {
  with_shelf(() => {
    saved = read_file("shelf.json") else panic("init made it")
    for damaged in [
      "",
      saved.replace("85.1", "85.6"),
      saved.replace(`"second":"B"`, `"second":"A"`),
      saved.replace(`{"paired":1}`, `"shelf"`),
      saved.replace(`"shelf"`, `{"paired":1}`),
      saved.replace("87.000000,", ""),
    ] {
      write_file("shelf.json", damaged)
      ended = run_command("pair second.csv")
      expect ended.exit_code == 2 and ended.stderr.contains("damaged") and ended.stdout == ""
      expect read_file("shelf.json") == damaged
    }
  })
}

test "the waiting list has the policy, and the oldest driver first" with scenarios {
  with_shelf(() => {
    _ = pair_rows("AA,70,70")
    today = time.date(Clock.now())
    lines = printed("waiting").lines()
    expect lines[0].starts_with("Premium pairs are within 0.5 dB")
    expect lines[3..] == [
      "C   2020-01-01  {time.days_between(samples.day(1), today).with_commas()} days, overdue",
      "AA  {today}  0 days",
      "2 waiting",
    ]
  })
}

test "tickets are found by driver and by day" with scenarios {
  with_shelf(() => {
    (ticket, _) = printed("pair second.csv --date 2020-01-02").cut_text("Waiting")
    expect printed(each("tickets c", "tickets D", "tickets --date 2020-01-02"))
      == "{ticket}1 ticket\n"
    expect printed("tickets").ends_with("{ticket}2 tickets\n")
    expect printed("tickets E") == "0 tickets\n"
    expect_refused("tickets Z", 1, "there's no record of Z")
  })
}

test "a ticket that wasn't printed is still on record" with scenarios {
  with_shelf(() => {
    process = start_command("pair second.csv")
    process.close_output()
    expect process.wait_for_exit(1m) == 3
    expect printed("tickets D").starts_with("Ticket 2")
  })
}

test "a failed driver is replaced years later, once" with scenarios {
  with_shelf(() => {
    expect_refused(
      "replace --failed B",
      1,
      "no driver on the shelf is within tolerance of A. {not_recorded}",
    )
    _ = printed("pair second.csv --date 2026-01-01")
    expect_refused(
      "replace --failed B --date 2025-12-31",
      1,
      "2025-12-31 is before 2026-01-01, which the shelf has work from",
    )
    preview = printed("replace --failed b --date 2026-01-02 --dry-run")
    ticket = printed("replace --failed b --date 2026-01-02")
    expect preview.ends_with(ticket) and ticket == """
      Ticket 3  PREMIUM  2026-01-02
        A + E  (E replaces B)
        largest difference 0.1 dB at 1000 Hz (limit 0.5 dB)


      """
    expect printed(each("tickets A", "tickets B"))
      == "Ticket 1  PREMIUM  2020-01-01\n  A + B\n  ENDED: B failed\n\n{ticket}2 tickets\n"
    expect_refused("replace --failed B", 1, "B has been replaced already")
  })
}

test "an option that's given twice is refused, so that neither value is lost" with scenarios {
  with_shelf(() => {
    _ = printed("pair second.csv --date 2020-01-02")
    (arguments, option) = each(
      ("replace --failed A --failed B", "--failed"),
      ("replace --failed B --remeasured drifted.csv --remeasured first.csv", "--remeasured"),
      ("--shelf tweeters.json pair rival.csv --shelf shelf.json", "--shelf"),
    )
    expect_refused(arguments, 2, "{option} was given twice (see --help)")
  })
}

test "an option that has no value may be repeated" with scenarios {
  with_shelf(() => {
    expect printed("pair second.csv --dry-run --dry-run") == printed("pair second.csv --dry-run")
  })
}

test "a drifted survivor can settle for a standard partner" with scenarios {
  with_shelf(() => {
    command = "replace --failed B --remeasured drifted.csv"
    expect_refused(
      command,
      1,
      "A has no premium match: --allow-standard would pair it with C. {not_recorded}",
    )
    expect printed("{command} --allow-standard").contains("0.7 dB at 100 Hz (limit 1 dB)")
  })
}

// By its record C fits the first A and not the second. By these files it's the other way round.
test "a replacement isn't chosen by levels that the fresh file contradicts" with scenarios {
  with_shelf(() => {
    write_rows("fresh.csv", each("A,87,90 C,91,90", "A,85,90 C,85,90"))
    expect_refused(
      "replace --failed B --remeasured fresh.csv",
      1,
      "C was measured on 2020-01-01, with other levels",
    )
  })
}

test "a waiting driver can be withdrawn and measured again, but not a paired one" with scenarios {
  with_shelf(() => {
    expect_refused("withdraw A", 1, "A has been ticketed, so its record has to stay")
    expect printed("withdraw c") == "C was withdrawn\n"
    expect_refused("withdraw C", 1, "there's no record of C")
    expect printed("pair rival.csv").ends_with("0 premium and 0 standard pairs, 1 waiting\n")
    expect pair_rows("C,87.2,90").contains("  C + F\n")
  })
}

test "a file that has lost its leading zeros doesn't pair a driver with itself" with scenarios {
  with_shelf(() => {
    _ = pair_rows("007,90,90")
    write_rows("saved.csv", "7,90,90")
    expect_refused(
      "pair saved.csv",
      1,
      "7 and 007 differ only in leading zeros, so they may be one driver",
    )
  })
}

test "a fresh file is refused if the survivor or a spare has lost its zeros" with scenarios {
  with_shelf(() => {
    _ = pair_rows("01,70,70 02,70,70 03,75,75")
    (rows, serials) = each(
      ("1,75,75", "1 and 01"),
      ("01,75,75 3,79,79", "3 and 03"),
      ("01,75,75 4,60,60 04,61,61", "04 and 4"),
    )
    write_rows("fresh.csv", rows)
    expect_refused(
      "replace --failed 02 --remeasured fresh.csv",
      1,
      "{serials} differ only in leading zeros, so they may be one driver",
    )
  })
}

test "a shelf that already has 007 and 7 keeps them as two drivers" with scenarios {
  with_old_shelf(old_shelves.both_spellings, () => {
    expect pair_rows("007,90,90 7,93,93 70,90.1,90 A07,96,96 A7,96,96.3", "--date 2026-03-03")
      == """
        Ticket 1  PREMIUM  2026-03-03
          007 + 70
          largest difference 0.1 dB at 100 Hz (limit 0.5 dB)

        Ticket 2  PREMIUM  2026-03-03
          A07 + A7
          largest difference 0.3 dB at 1000 Hz (limit 0.5 dB)

        Waiting
          7  1 day  no partner within tolerance

        2026-03-03: 3 new drivers, 2 premium and 0 standard pairs, 1 waiting

        """
  })
}

test "a withdrawn driver isn't brought back by its old row" with scenarios {
  with_new_shelf(() => {
    _ = pair_rows("A,90,90", "--date 2026-03-02")
    _ = printed("withdraw A")
    expect pair_rows("A,90,90 B,90.1,90.2", "--date 2026-03-03") == """
      Skipped as withdrawn: A

      Waiting
        B  0 days  no partner within tolerance

      2026-03-03: 1 new driver, 0 premium and 0 standard pairs, 1 waiting

      """
  })
}

test "a survivor's old row is skipped after it has been measured again" with scenarios {
  with_new_shelf(() => {
    _ = pair_rows("A,90,90", "--date 2026-03-02")
    _ = printed("withdraw A")
    write_rows("log.csv", "A,90,90 B,90.1,90.2")
    _ = printed("pair log.csv --date 2026-03-03")
    write_rows("again.csv", "A,90.2,90.1 C,90.6,90.5")
    expect printed("pair again.csv --date 2026-03-03") == """
      Ticket 1  PREMIUM  2026-03-03
        A + B
        largest difference 0.1 dB at 100 Hz (limit 0.5 dB)

      Waiting
        C  0 days  no partner within tolerance

      2026-03-03: 2 new drivers, 1 premium and 0 standard pairs, 1 waiting

      """
    write_rows("fresh.csv", "A,90.4,90.4")
    expect printed("replace --failed B --remeasured fresh.csv --date 2026-03-04") == """
      Ticket 2  PREMIUM  2026-03-04
        A + C  (C replaces B)
        largest difference 0.2 dB at 100 Hz (limit 0.5 dB)


      """
    for file in ["again.csv", "log.csv", "fresh.csv"] {
      expect printed("pair {file} --date 2026-03-05")
        == "2026-03-05: 0 new drivers, 0 premium and 0 standard pairs, 0 waiting\n"
    }
  })
}

test "the report names the withdrawn drivers that it skipped, as the file has them" with scenarios {
  with_shelf(() => {
    _ = pair_rows("007,60,60 G,65,65 H,70,70")
    for serial in ["007", "C", "G", "H"] { _ = printed("withdraw {serial}") }

    // G is measured again, so it's on record, and its old row is skipped without a word.
    expect pair_rows("G,65,65.000001").contains(": 1 new driver,")
    write_rows("log.csv", "h,70,70 G,65,65 A,85,90 7,60.0,60 C,87,90")
    preview = printed("pair log.csv --dry-run")
    report = printed("pair log.csv")
    expect preview == "DRY RUN: nothing below was saved.\n\n{report}" and report == """
      Skipped as withdrawn: H, 7, C

      Waiting
        G  0 days  no partner within tolerance

      2027-03-01: 0 new drivers, 0 premium and 0 standard pairs, 1 waiting

      """
  })
}

test "a second spelling is refused even if its row is a retired measurement" with scenarios {
  with_old_shelf(old_shelves.both_spellings, () => {
    _ = printed("withdraw 7")
    write_rows("log.csv", "7,93,93")
    expect_refused(
      "pair log.csv",
      1,
      "7 and 007 differ only in leading zeros, so they may be one driver",
    )
  })
}

test "an order is opened when nothing is close enough, and the pair stays current" with scenarios {
  with_shelf(() => {
    (options, grade) = each(
      ("", "premium"),
      ("--remeasured drifted.csv", "premium"),  // C would do as standard.
      ("--allow-standard", "standard"),
    )
    command = "replace --failed b --order --date 2020-01-05 {options}"
    line = "Order 1  2020-01-05  A needs a {grade} partner  (B failed)\n"
    sold = printed("tickets")
    expect printed("{command} --dry-run") == "DRY RUN: nothing below was saved.\n\n{line}"
    expect printed("orders") == "0 open orders\n"
    expect printed(command) == line
    expect printed("orders") == "{line}1 open order\n"
    expect printed("tickets") == sold
  })
}

test "a standard pair's order is for a standard partner" with scenarios {
  with_shelf(() => {
    _ = printed("pair second.csv --date 2020-01-02")
    expect printed("replace --failed C --order --date 2020-01-02")
      == "Order 1  2020-01-02  D needs a standard partner  (C failed)\n"
  })
}

test "no order is opened if the shelf can meet it, or for any other refusal" with scenarios {
  with_shelf(() => {
    expect_refused("replace --failed C --order", 1, "C is on the shelf, and not in a pair")
    expect_refused(
      "replace --failed B --remeasured second.csv --order",
      1,
      "the new measurements don't have the survivor, A",
    )
    expect printed("replace --failed B --remeasured drifted.csv --allow-standard --order")
      .contains("  A + C  (C replaces B)\n")
    expect printed("orders") == "0 open orders\n"
  })
}

test "an open order stops another replacement in its pair, and work before its date"
    with scenarios {
  with_shelf(() => {
    _ = printed("replace --failed B --order --date 2020-01-05")
    serial = each("A", "B")
    expect_refused(
      "replace --failed {serial} {each("--order", "--remeasured drifted.csv --allow-standard")}",
      1,
      "{serial} is in order 1, which is still open",
    )
    expect_refused(
      "pair --date 2020-01-04",
      1,
      "2020-01-04 is before 2020-01-05, which the shelf has work from",
    )
  })
}

// G and H are closer to each other than either is to A.
test "an order is filled before any pair is made, and only once" with scenarios {
  with_shelf(() => {
    _ = printed("replace --failed B --order --date 2020-01-02")
    write_rows("day.csv", "G,85.4,90 H,85.3,90")
    preview = printed("pair day.csv --date 2020-01-03 --dry-run")
    report = printed("pair day.csv --date 2020-01-03")
    expect preview == "DRY RUN: nothing below was saved.\n\n{report}" and report == """
      Ticket 2  PREMIUM  2020-01-03
        A + H  (H replaces B, order 1)
        largest difference 0.3 dB at 100 Hz (limit 0.5 dB)

      Waiting
        C  2 days  no partner within tolerance
        G  0 days  no partner within tolerance

      2020-01-03: 2 new drivers, 0 premium and 0 standard pairs, 2 waiting; orders: 1 filled, 0 open

      """
    (ticket, _) = report.cut_text("Waiting")
    expect printed("tickets B")
      == "Ticket 1  PREMIUM  2020-01-01\n  A + B\n  ENDED: B failed\n\n{ticket}2 tickets\n"
    expect printed("pair day.csv").ends_with("0 premium and 0 standard pairs, 2 waiting\n")
    expect printed("replace --failed H").contains("  A + G  (G replaces H)\n")
    expect printed("replace --failed G --order").starts_with("Order 2  ")
  })
}

test "a survivor's fresh row and its old one are skipped, before and after filling" with scenarios {
  with_shelf(() => {
    _ = printed("replace --failed B --remeasured drifted.csv --order --date 2020-01-02")
    file = each("drifted.csv", "first.csv")
    expect printed("pair {file} --date 2020-01-02") == """
      Waiting
        C  1 day  no partner within tolerance

      2020-01-02: 0 new drivers, 0 premium and 0 standard pairs, 1 waiting; orders: 0 filled, 1 open

      """
    for (serial, level) in [("A", "86.4"), ("B", "86.3")] {
      write_rows("day.csv", "{serial},{level},90")
      expect_refused("pair day.csv", 1, "{serial} was measured on 2020-01-01, with other levels")
    }

    expect pair_rows("G,86.2,90").contains("order 1)\n  largest difference 0.1 dB at 100 Hz")
    expect printed("pair {file}").starts_with("Waiting\n")
  })
}

test "a cancelled order is never filled, and its number isn't used again" with scenarios {
  with_shelf(() => {
    _ = printed("replace --failed B --order --date 2020-01-09")
    for number in [-1, 0, 2] {
      expect_refused("orders --cancel {number}", 1, "order {number} isn't open")
    }

    expect printed("orders --cancel 1") == "Order 1 was cancelled\n"
    expect_refused("orders --cancel 1", 1, "order 1 isn't open")

    // E would have suited it, and the order's date no longer counts.
    expect printed("pair second.csv --date 2020-01-02").ends_with(" pairs, 1 waiting\n")
    expect printed("replace --failed B --remeasured drifted.csv --order").starts_with("Order 2  ")
    expect pair_rows("G,86.2,90").contains("(G replaces B, order 2)")
    expect_refused("orders --cancel 2", 1, "order 2 isn't open")
  })
}

test "a pair with no record is repaired as a premium one, and then has a record" with scenarios {
  with_shelf(() => {
    expect_refused(
      "replace --failed X --survivor Y",
      2,
      "--survivor needs --remeasured (see --help)",
    )
    write_rows("old.csv", "Y,87.6,90")
    expect_refused(
      unrecorded,
      1,
      "Y has no premium match: --allow-standard would pair it with C. {not_recorded}",
    )
    ticket = printed("{unrecorded} --allow-standard --date 2020-01-02")
    expect ticket == """
      Ticket 2  STANDARD  2020-01-02
        Y + C  (C replaces X)
        largest difference 0.6 dB at 100 Hz (limit 1 dB)


      """
    expect printed("tickets {each("X", "Y")}") == "{ticket}1 ticket\n"
    expect_refused(unrecorded, 1, "X is on record, and --survivor is only for a pair that isn't")
    expect_refused("replace --failed X", 1, "X has been replaced already")

    write_rows("day.csv", "X,87.6,90")
    expect_refused("pair day.csv", 1, "X is on record as a driver that failed")
    expect pair_rows("Y,87.6,90 G,87.3,90").contains(": 1 new driver,")
    (failed, survivor) = each(("C", "Y"), ("Y", "C"))
    expect printed("replace --failed {failed}").contains("{survivor} + G  (G replaces {failed})")
  })
}

test "a pair with no record is on record while it has an order" with scenarios {
  with_shelf(() => {
    write_rows("old.csv", "Y,70,70")
    _ = printed("{unrecorded} --order")
    for serial in ["X", "Y"] {
      expect printed("tickets {serial}") == "0 tickets\n"
      expect_refused("withdraw {serial}", 1, "{serial} is only on record for an open order")
      for names in [serial, "{serial} --survivor Z", "C --survivor {serial}"] {
        expect_refused(
          "replace --failed {names} --remeasured old.csv --order",
          1,
          "{serial} is in order 1, which is still open",
        )
      }
    }

    expect printed("pair old.csv").starts_with("Waiting\n")
    write_rows("day.csv", "X,70,70 Y,70,70")
    expect_refused("pair day.csv", 1, "X is on record as a driver that failed")

    _ = printed("orders --cancel 1")
    for serial in ["X", "Y"] {
      expect_refused("tickets {serial}", 1, "there's no record of {serial}")
    }

    report = printed("pair day.csv")
    expect report.starts_with("Skipped as withdrawn: Y\n") and report.contains(": 1 new driver,")
  })
}

test "of two orders, one is filled, and one is cancelled and met as standard" with scenarios {
  with_old_shelf(old_shelves.pair_and_spare, () => {
    write_rows("fresh.csv", "A,90.4,90.4")
    write_rows("old.csv", "Y,90.4,89.9")
    first = printed("replace --failed B --remeasured fresh.csv --order --date 2026-03-04")
    expect first == "Order 1  2026-03-04  A needs a premium partner  (B failed)\n"
    second = printed("{unrecorded} --order --date 2026-03-05")
    expect second == "Order 2  2026-03-05  Y needs a premium partner  (X failed)\n"
    expect_refused(
      "replace --failed B --remeasured fresh.csv --allow-standard --date 2026-03-05",
      1,
      "B is in order 1, which is still open",
    )
    expect printed("orders") == "{first}{second}2 open orders\n"

    expect pair_rows(
      "A,90.4,90.4 Y,90.4,89.9 G,90.5,90.3 H,90.6,90.6 J,93,93 K,93.1,93.3",
      "--date 2026-03-06",
    ) == """
      Ticket 2  PREMIUM  2026-03-06
        A + G  (G replaces B, order 1)
        largest difference 0.1 dB at 100 Hz (limit 0.5 dB)

      Ticket 3  PREMIUM  2026-03-06
        J + K
        largest difference 0.3 dB at 1000 Hz (limit 0.5 dB)

      Ticket 4  STANDARD  2026-03-06
        F + H
        largest difference 0.6 dB at 100 Hz (limit 1 dB)

      2026-03-06: 4 new drivers, 1 premium and 1 standard pairs, 0 waiting; orders: 1 filled, 1 open

      """
    expect printed("orders --cancel 2") == "Order 2 was cancelled\n"

    expect pair_rows("Y,90.4,89.9 L,89.7,89.6", "--date 2026-03-07") == """
      Skipped as withdrawn: Y

      Waiting
        L  0 days  no partner within tolerance

      2026-03-07: 1 new driver, 0 premium and 0 standard pairs, 1 waiting

      """
    expect printed("{unrecorded} --allow-standard --order --date 2026-03-07") == """
      Ticket 5  STANDARD  2026-03-07
        Y + L  (L replaces X)
        largest difference 0.7 dB at 100 Hz (limit 1 dB)


      """
  })
}

test "premium-only days fill orders, and leave standard pairs for the next usual run"
    with scenarios {
  with_old_shelf(old_shelves.standard_order, () => {
    write_rows("mon.csv", "C,90,90 D,90.8,90.1 E,91.2,90.2 F,85,85 G,85.7,85.1")
    write_rows("tue.csv", "H,86.2,85.2 J,80.7,80.1 L,91.3,90.2 M,92.1,90.2 N,84.2,85 P,85,84.2")
    expect printed("pair mon.csv --premium-only --dry-run --date 2026-04-06") == """
      DRY RUN: nothing below was saved.

      Ticket 2  PREMIUM  2026-04-06
        E + D
        largest difference 0.4 dB at 100 Hz (limit 0.5 dB)

      Waiting
        C  0 days  no partner within tolerance
        F  0 days  fits G as standard, but today is premium only
        G  0 days  fits F as standard, but today is premium only

      2026-04-06: 5 new drivers, 1 premium and 0 standard pairs, 3 waiting; orders: 0 filled, 1 open

      """

    expect printed("pair mon.csv --dry-run --date 2026-04-06") == """
      DRY RUN: nothing below was saved.

      Ticket 2  STANDARD  2026-04-06
        C + D
        largest difference 0.8 dB at 100 Hz (limit 1 dB)

      Ticket 3  STANDARD  2026-04-06
        F + G
        largest difference 0.7 dB at 100 Hz (limit 1 dB)

      Waiting
        E  0 days  no partner within tolerance

      2026-04-06: 5 new drivers, 0 premium and 2 standard pairs, 1 waiting; orders: 0 filled, 1 open

      """

    expect printed("pair mon.csv --premium-only --date 2026-04-06") == """
      Ticket 2  PREMIUM  2026-04-06
        E + D
        largest difference 0.4 dB at 100 Hz (limit 0.5 dB)

      Waiting
        C  0 days  no partner within tolerance
        F  0 days  fits G as standard, but today is premium only
        G  0 days  fits F as standard, but today is premium only

      2026-04-06: 5 new drivers, 1 premium and 0 standard pairs, 3 waiting; orders: 0 filled, 1 open

      """

    expect printed("pair tue.csv --premium-only --date 2026-04-07") == """
      Ticket 3  STANDARD  2026-04-07
        A + J  (J replaces B, order 1)
        largest difference 0.7 dB at 100 Hz (limit 1 dB)

      Ticket 4  PREMIUM  2026-04-07
        H + G
        largest difference 0.5 dB at 100 Hz (limit 0.5 dB)

      Waiting
        C  1 day   no partner within tolerance
        F  1 day   fits N as standard, but today is premium only
        L  0 days  fits M as standard, but today is premium only
        M  0 days  fits L as standard, but today is premium only
        N  0 days  fits F as standard, but today is premium only
        P  0 days  fits F as standard, but today is premium only

      2026-04-07: 6 new drivers, 1 premium and 0 standard pairs, 6 waiting; orders: 1 filled, 0 open

      """

    expect printed("pair --premium-only --date 2026-04-09") == """
      Waiting
        C  3 days  no partner within tolerance
        F  3 days  fits N as standard, but today is premium only
        L  2 days  fits M as standard, but today is premium only
        M  2 days  fits L as standard, but today is premium only
        N  2 days  fits F as standard, but today is premium only
        P  2 days  fits F as standard, but today is premium only

      2026-04-09: 0 new drivers, 0 premium and 0 standard pairs, 6 waiting

      """

    expect printed("pair --date 2026-04-09") == """
      Ticket 5  STANDARD  2026-04-09
        M + L
        largest difference 0.8 dB at 100 Hz (limit 1 dB)

      Ticket 6  STANDARD  2026-04-09
        N + F
        largest difference 0.8 dB at 100 Hz (limit 1 dB)

      Waiting
        C  3 days  no partner within tolerance
        P  2 days  no partner within tolerance

      2026-04-09: 0 new drivers, 0 premium and 2 standard pairs, 2 waiting

      """
  })
}

test "only pair takes --premium-only" with scenarios {
  with_shelf(() => {
    expect printed("pair --help").contains("--premium-only")

    before = read_file("shelf.json")
    command = each("replace --failed B", "init", "orders", "withdraw C", "waiting", "tickets")
    ended = run_command("{command} --premium-only")
    expect ended.exit_code == 2 and ended.stdout == "" and ended.stderr.contains("premium-only")
    expect read_file("shelf.json") == before
  })
}

test "days of waiting count on premium-only days, until two overdue drivers are paired"
    with scenarios {
  with_shelf(() => {
    _ = printed("pair second.csv --premium-only --date 2020-01-02")
    expect printed("pair --premium-only --date 2020-01-15") == """
      Waiting
        C  14 days, overdue  fits D as standard, but today is premium only
        D  13 days           fits C as standard, but today is premium only
        E  13 days           no partner within tolerance

      2020-01-15: 0 new drivers, 0 premium and 0 standard pairs, 3 waiting

      """

    expect printed("pair --premium-only --date 2020-01-16") == """
      Ticket 2  STANDARD  2020-01-16
        C + D
        largest difference 0.8 dB at 1000 Hz (limit 1 dB)

      Waiting
        E  14 days, overdue  no partner within tolerance

      2020-01-16: 0 new drivers, 0 premium and 1 standard pairs, 1 waiting

      """
  })
}

test "a survivor's drift isn't forgotten when its order is cancelled" with scenarios {
  with_cancelled_order(() => {
    expect_refused(
      "replace --failed B {each("--allow-standard", "--order", "--dry-run")}",
      1,
      "A had other levels in an order that was cancelled, so it needs --remeasured",
    )
  })
}

test "a driver that failed isn't a survivor once its order is cancelled" with scenarios {
  with_cancelled_order(() => {
    expect_refused(
      "replace --failed A {each("", "--order", "--dry-run")}",
      1,
      "B was the failed driver in an order that was cancelled, so it needs --remeasured",
    )
  })
}

test "a failed driver with no record isn't paired once its order is cancelled" with scenarios {
  with_new_shelf(() => {
    write_rows("log.csv", "Y,90,90 X,90,88 N,90,88.1")
    _ = printed("replace --failed X --survivor Y --order --remeasured log.csv")
    _ = printed("orders --cancel 1")
    expect printed("pair log.csv") == """
      Skipped as withdrawn: Y, X

      Waiting
        N  0 days  no partner within tolerance

      2027-03-01: 1 new driver, 0 premium and 0 standard pairs, 1 waiting

      """
  })
}

// A measures 91 now, which is 1.2 dB from D.
test "a survivor's old file doesn't pass as a fresh one" with scenarios {
  with_new_shelf(() => {
    write_rows("first.csv", "A,90,90 B,90,90 C,91,90")
    _ = printed("pair first.csv")
    write_rows("fresh.csv", "A,91,90")
    _ = printed("replace --failed B --remeasured fresh.csv")
    _ = pair_rows("D,89.8,90")
    expect_refused(
      "replace --failed C --remeasured first.csv {each("", "--order", "--dry-run")}",
      1,
      "the file's row for A is a retired measurement, so it isn't a fresh one",
    )
  })
}

test "a spreadsheet's summary row doesn't become a driver" with scenarios {
  with_shelf(() => {
    write_rows("day.csv", "G,90,90 H,90.8,90 Average,90.4,90")
    expect_refused(
      "pair day.csv {each("", "--dry-run", "--premium-only")}",
      1,
      "AVERAGE {looks_invented}",
    )
  })
}

test "a long serial that a spreadsheet has rounded isn't paired with itself" with scenarios {
  with_shelf(() => {
    _ = pair_rows("202701090001,90,90")
    write_rows("saved.csv", "2.02701{each("E", "e")}+11,90,90")
    expect_refused("pair saved.csv", 1, "2.02701E+11 {looks_invented}")
  })
}

test "an invented serial that's on record is a driver, until it's withdrawn" with scenarios {
  serial = each("AVERAGE", "2.02701E+11")
  with_old_shelf(old_shelves.pair_and_spare.replace(`"F"`, "\"{serial}\""), () => {
    write_rows("day.csv", "{serial},91.2,91.2")
    expect printed("pair day.csv")
      .ends_with("0 new drivers, 0 premium and 0 standard pairs, 1 waiting\n")

    // Its row is now retired, but is refused before it could be skipped.
    _ = printed("withdraw {serial}")
    expect_refused("pair day.csv", 1, "{serial} {looks_invented}")
  })
}

test "an earlier release's order is cancelled, and only tickets that can be built follow"
    with scenarios {
  files: List<(Str, [u8])> = [
    ("first.csv", bench_file("A,90,90 B,90,90 C,89.8,90 E,91.8,90")),
    ("fresh.csv", bench_file("A,91,90")),
    ("log.csv", bench_file("Y,80,80 X,80,78 N,80,78.1 1E5,75,75 MAX1,75.2,75")),
    ("summary.csv", bench_file("G,85,85 H,85.8,85 Average,85.4,85")),
  ]

  with_old_shelf(old_shelves.drifted_order, files: files, () => {
    expect printed("orders --cancel 1") == "Order 1 was cancelled\n"

    repair = "replace --failed B --allow-standard --date 2026-05-06"
    expect_refused(
      repair,
      1,
      "A had other levels in an order that was cancelled, so it needs --remeasured",
    )
    expect printed("{repair} --remeasured fresh.csv") == """
      Ticket 2  STANDARD  2026-05-06
        A + E  (E replaces B)
        largest difference 0.8 dB at 100 Hz (limit 1 dB)


      """
    expect_refused(
      "replace --failed E --remeasured first.csv --order --date 2026-05-07",
      1,
      "the file's row for A is a retired measurement, so it isn't a fresh one",
    )

    expect printed("replace --failed X --survivor Y --remeasured log.csv --order --date 2026-05-07")
      == "Order 2  2026-05-07  Y needs a premium partner  (X failed)\n"
    expect printed("pair log.csv --date 2026-05-07") == """
      Ticket 3  PREMIUM  2026-05-07
        1E5 + MAX1
        largest difference 0.2 dB at 100 Hz (limit 0.5 dB)

      Waiting
        C  3 days  no partner within tolerance
        N  0 days  no partner within tolerance

      2026-05-07: 3 new drivers, 1 premium and 0 standard pairs, 2 waiting; orders: 0 filled, 1 open

      """
    expect_refused("pair summary.csv --date 2026-05-08", 1, "AVERAGE {looks_invented}")
  })
}

test "a week with its own policy has a hold, two overdue drivers and a standard repair"
    with scenarios {
  files: List<(Str, [u8])> = [
    ("mon.csv", bench_file("P,90,90 Q,90.1,90 R,90,90.2 S,90.1,90.3 T,80,80 U,80.3,80")),
    ("tue.csv", bench_file("A,90,90.1 B,90.7,90.2 W,80,80.8")),
    ("bad.csv", "serial,100,1000\nG,70,70\nH,70,70 dB\n"),
  ]

  with_no_shelf(files, () => {
    expect printed("init --premium 0.3 --standard 0.8 --wait 4 --recent 7") == """
      Premium pairs are within 0.3 dB, and standard pairs within 0.8 dB.
      A driver is overdue after 4 days. Recent production is the last 7 days.

      """
    expect printed("pair mon.csv --date 2026-06-01") == """
      Ticket 1  PREMIUM  2026-06-01
        T + U
        largest difference 0.3 dB at 100 Hz (limit 0.3 dB)

      Ticket 2  PREMIUM  2026-06-01
        P + Q
        largest difference 0.1 dB at 100 Hz (limit 0.3 dB)

      Ticket 3  PREMIUM  2026-06-01
        R + S
        largest difference 0.1 dB at 100 Hz (limit 0.3 dB)

      2026-06-01: 6 new drivers, 3 premium and 0 standard pairs, 0 waiting

      """
    expect printed("pair tue.csv --date 2026-06-02") == """
      Waiting
        A  0 days  held: fits B as standard, but 4 premium matches in the last 2 days
        B  0 days  fits A, which is held
        W  0 days  no partner within tolerance

      2026-06-02: 3 new drivers, 0 premium and 0 standard pairs, 3 waiting

      """
    expect printed("pair --premium-only --date 2026-06-06") == """
      Ticket 4  STANDARD  2026-06-06
        A + B
        largest difference 0.7 dB at 100 Hz (limit 0.8 dB)

      Waiting
        W  4 days, overdue  no partner within tolerance

      2026-06-06: 0 new drivers, 0 premium and 1 standard pairs, 1 waiting

      """

    expect_refused(
      "replace --failed U --date 2026-06-08",
      1,
      "T has no premium match: --allow-standard would pair it with W. {not_recorded}",
    )
    repair = printed("replace --failed u --allow-standard --date 2026-06-08")
    expect repair == """
      Ticket 5  STANDARD  2026-06-08
        T + W  (W replaces U)
        largest difference 0.8 dB at 1000 Hz (limit 0.8 dB)


      """
    expect printed("tickets U")
      == "Ticket 1  PREMIUM  2026-06-01\n  T + U\n  ENDED: U failed\n\n{repair}2 tickets\n"
    expect_refused(
      "pair bad.csv --date 2026-06-09",
      1,
      "bad.csv: line 3: '70 dB' isn't a level in dB, from -1000 to 1000 with at most 6 decimals",
    )
  })
}

// Each file has the faults of those below it, and has them in earlier rows.
test "a file with several faults is refused for the same one, wherever they are" with scenarios {
  with_shelf(() => {
    zeros = "07 and 7 differ only in leading zeros, so they may be one driver"
    header = "this shelf's measurements need the header serial,100,1000"
    levels = "C was measured on 2020-01-01, with other levels"
    for (file, for_pair, for_replace) in [
      ("serial,100,999\nC,1,1\n7,1,1\n07,1,1\nSUM,1,1\n", "SUM {looks_invented}", zeros),
      ("serial,100,999\nC,1,1\n7,1,1\n07,1,1\n", zeros, zeros),
      ("serial,100,999\nC,1,1\n", header, header),
      ("serial,100,1000\nC,1,1\n", levels, levels),
    ] {
      write_file("bad.csv", file)
      expect_refused("pair bad.csv", 1, for_pair)
      expect_refused("replace --failed B --remeasured bad.csv", 1, for_replace)
    }
  })
}

test "replace refuses a bad survivor before a bad failed driver, and both before its file"
    with scenarios {
  with_shelf(() => {
    command = "replace --failed 'X 1' --remeasured typo.csv --survivor"
    expect_refused("{command} 'Y 1'", 1, "'Y 1' isn't a serial")
    expect_refused("{command} Y", 1, "'X 1' isn't a serial")
  })
}

// Each of these wants C.
table Work     | arguments: Str {
  pair_second  | "pair second.csv --date 2020-01-02"
  pair_rival   | "pair rival.csv --date 2020-01-02"
  pair_premium | "pair rival.csv --premium-only --date 2020-01-02"
  replace_b    | "replace --failed B --remeasured drifted.csv --allow-standard --date 2020-01-02"
  withdraw_c   | "withdraw C"
}

test "two commands at once act as if one ran after the other" with scenarios {
  with_shelf(() => check_concurrent(each(Work.all).arguments, each(Work.all).arguments))
}

test "whatever fails, the shelf is the old one or the new one" with scenarios {
  with_shelf(() => check_all_or_nothing(each(Work.all).arguments))
}

table OrderWork | arguments: Str {
  open          | "replace --failed B --order --date 2020-01-02"
  fill          | "pair second.csv --date 2020-01-02"
  cancel        | "orders --cancel 1"
}

test "an order is opened, filled or cancelled just once by commands at once" with scenarios {
  with_order(() => check_concurrent(each(OrderWork.all).arguments, each(OrderWork.all).arguments))
}

// By the records, E would do for either driver.
test "a replacement can't slip in beside a cancellation" with scenarios {
  with_shelf(() => {
    _ = pair_rows("E,85,89.9")
    _ = printed("replace --failed B --remeasured drifted.csv --order")
    check_concurrent("orders --cancel 1", "replace --failed {each("A", "B")}")
  })
}

test "whatever fails, an order is wholly opened, filled or cancelled, or not at all"
    with scenarios {
  with_order(() => check_all_or_nothing(each(OrderWork.all).arguments))
}
