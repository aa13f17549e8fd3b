// These tests run the real main on a simulated machine. This file has their helpers, and tests what
// the commands have in common. Each command's own tests are in commands/.
import server/scenarios { CommandResult, read_file, run_command, write_file }

// Runs a command that has to succeed, and returns what it prints.
pub fn printed(arguments: Str) -> Text {
  ended = run_command(arguments)
  expect ended.stderr == "" and ended.exit_code == 0
  ended.stdout
}

pub fn expect_refused(arguments: Str, exit_code: Int, message: Str) {
  before = read_file("shelf.json")
  expect run_command(arguments) == CommandResult { exit_code, stderr: "partners: {message}\n" }
  expect read_file("shelf.json") == before
}

// Makes a file at 100 and 1000 Hz from rows such as "A,85,90 B,85.1,90.2".
pub fn bench_file(rows: Str) -> Text { "serial,100,1000\n{rows.replace(" ", "\n")}\n" }

pub fn write_rows(path: Str, rows: Str) { write_file(path, bench_file(rows)) }

// Gives `pair` a file of these rows, and returns what it prints.
pub fn pair_rows(rows: Str, options: Str = "") -> Text {
  write_rows("rows.csv", rows)
  printed("pair rows.csv {options}")
}

pub const not_recorded = "Nothing was recorded: add --order to have `pair` find one later"

pub const looks_invented =
  "looks like a spreadsheet's summary, error or rounded number, and not a serial"

pub const unrecorded = "replace --failed X --survivor Y --remeasured old.csv"

pub fn with_no_shelf(files: [(Str, [u8])], scene: fn()) {
  scenarios.run(main, autostart: false, files: files, scene: scene)
}

pub fn with_new_shelf(files: [(Str, [u8])] = [], scene: fn()) {
  with_no_shelf(files, () => {
    _ = printed("init")
    scene()
  })
}

pub fn with_old_shelf(saved: [u8], files: [(Str, [u8])] = [], scene: fn()) {
  with_no_shelf(files, () => {
    write_file("shelf.json", saved)
    scene()
  })
}

// Starts with a shelf on which A and B have ticket 1, and C is waiting.
pub fn with_shelf(scene: fn()) {
  files: List<(Str, [u8])> = [
    ("first.csv", bench_file("A,85,90 B,85.1,90.2 C,87,90")),
    ("second.csv", bench_file("D,87,90.8 E,85,89.9")),
    ("rival.csv", bench_file("F,87,90.1")),
    ("drifted.csv", bench_file("A,86.3,90")),
  ]

  with_new_shelf(files: files, () => {
    _ = printed("pair first.csv --date 2020-01-01")
    scene()
  })
}

test "a mistake is refused, and changes nothing" with scenarios {
  with_shelf(() => {
    expect_refused("init", 2, "that shelf exists already")
    expect_refused(
      "pair --shelf typo.json",
      2,
      "there's no shelf here: make one with `partners init`, or name one with --shelf",
    )
    expect_refused("pair typo.csv", 2, "typo.csv: no such file or folder")
    expect_refused("pair --date 2920-01-02", 1, "2920-01-02 is in the future")
    expect_refused(
      "pair --date 2019-12-31",
      1,
      "2019-12-31 is before 2020-01-01, which the shelf has work from",
    )
    expect_refused("replace --failed 'A B'", 1, "'A B' isn't a serial")
    expect_refused("replace --failed C", 1, "C is on the shelf, and not in a pair")
    expect_refused(
      "replace --failed B --remeasured second.csv",
      1,
      "the new measurements don't have the survivor, A",
    )
    write_rows("bad.csv", "G,87,90 H,87")
    expect_refused("pair bad.csv", 1, "bad.csv: line 3: expected 3 cells, but found 2")
    write_rows("bad.csv", "G,87,90 a,87,90")
    expect_refused("pair bad.csv", 1, "A was measured on 2020-01-01, with other levels")
    write_file("bad.csv", "serial,1000,100\nG,90,87\n")
    expect_refused("pair bad.csv", 1, "this shelf's measurements need the header serial,100,1000")
  })
}

test "an option that's given twice is refused, so that neither value is lost" with scenarios {
  with_shelf(() => {
    _ = printed("pair second.csv --date 2020-01-02")
    (arguments, option) = each(
      ("replace --failed A --failed B", "--failed"),
      ("replace --failed B --remeasured drifted.csv --remeasured first.csv", "--remeasured"),
      ("--shelf tweeters.json pair rival.csv --shelf shelf.json", "--shelf"),
    )
    expect_refused(arguments, 2, "{option} was given twice (see --help)")
  })
}

test "an option that has no value may be repeated" with scenarios {
  with_shelf(() => {
    expect printed("pair second.csv --dry-run --dry-run") == printed("pair second.csv --dry-run")
  })
}

test "a dry run, or a file that's given again, changes nothing" with scenarios {
  with_shelf(() => {
    before = read_file("shelf.json")
    preview = printed("pair second.csv --date 2020-01-02 --dry-run")
    expect printed("pair first.csv").contains(": 0 new drivers, 0 premium and 0 standard pairs")
    expect read_file("shelf.json") == before
    expect preview
      == "DRY RUN: nothing below was saved.\n\n{printed("pair second.csv --date 2020-01-02")}"
  })
}

test "a dry run is refused when the real one would be" with scenarios {
  with_shelf(() => {
    expect_refused(
      "replace --failed B --remeasured drifted.csv --dry-run",
      1,
      "A has no premium match: --allow-standard would pair it with C. {not_recorded}",
    )
    expect_refused(
      "{each("pair --dry-run", "waiting", "tickets")} --shelf typo.json",
      2,
      "there's no shelf here: make one with `partners init`, or name one with --shelf",
    )
  })
}

// The simulated clock starts on 2027-03-01 at 09:00 UTC, which is still February in Hawaii.
test "work can be dated up to today in the local time zone, and no later" with scenarios {
  with_shelf(() => {
    (rule, today, tomorrow) =
      each(("UTC", "2027-03-01", "2027-03-02"), ("HST10", "2027-02-28", "2027-03-01"))
    expect_refused("TZ={rule} pair --date {tomorrow}", 1, "{tomorrow} is in the future")
    expect printed("TZ={rule} pair {each("", "--date {today}")}")
      .ends_with("\n{today}: 0 new drivers, 0 premium and 0 standard pairs, 1 waiting\n")
  })
}

test "work can't be dated before a ticket from a day with no new drivers" with scenarios {
  with_shelf(() => {
    _ = printed("pair second.csv --date 2020-01-02")
    _ = printed("replace --failed B --date 2020-01-09")
    expect_refused(
      "pair --date 2020-01-08",
      1,
      "2020-01-08 is before 2020-01-09, which the shelf has work from",
    )
    expect printed("tickets --date 2020-01-02").ends_with("\n1 ticket\n")
  })
}
