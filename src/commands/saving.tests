// The shelf's file, through edits, failures and commands that run at once.
import server/scenarios {
  check_all_or_nothing, check_concurrent, read_file, run_command, start_command, write_file,
}
import ../main { pair_rows, printed, unrecorded, with_shelf, write_rows }

// Each of these wants C.
table Work     | arguments: Str {
  pair_second  | "pair second.csv --date 2020-01-02"
  pair_rival   | "pair rival.csv --date 2020-01-02"
  pair_premium | "pair rival.csv --premium-only --date 2020-01-02"
  replace_b    | "replace --failed B --remeasured drifted.csv --allow-standard --date 2020-01-02"
  withdraw_c   | "withdraw C"
}

table OrderWork | arguments: Str {
  open          | "replace --failed B --order --date 2020-01-02"
  fill          | "pair second.csv --date 2020-01-02"
  cancel        | "orders --cancel 1"
}

// Y has order 1. E would suit that, and an order for A too.
fn with_order(scene: fn()) {
  with_shelf(() => {
    write_rows("old.csv", "Y,85,90")
    _ = printed("{unrecorded} --order --date 2020-01-02")
    scene()
  })
}

test "a file that's been edited to break a rule is refused, and kept" with scenarios {
  with_shelf(() => {
    saved = read_file("shelf.json") else panic("init made it")
    for damaged in [
      "",
      saved.replace("85.1", "85.6"),
      saved.replace(`"second":"B"`, `"second":"A"`),
      saved.replace(`{"paired":1}`, `"shelf"`),
      saved.replace(`"shelf"`, `{"paired":1}`),
      saved.replace("87.000000,", ""),
    ] {
      write_file("shelf.json", damaged)
      ended = run_command("pair second.csv")
      expect ended.exit_code == 2 and ended.stderr.contains("damaged") and ended.stdout == ""
      expect read_file("shelf.json") == damaged
    }
  })
}

test "a ticket that wasn't printed is still on record" with scenarios {
  with_shelf(() => {
    process = start_command("pair second.csv")
    process.close_output()
    expect process.wait_for_exit(1m) == 3
    expect printed("tickets D").starts_with("Ticket 2")
  })
}

test "two commands at once act as if one ran after the other" with scenarios {
  with_shelf(() => check_concurrent(each(Work.all).arguments, each(Work.all).arguments))
}

test "an order is opened, filled or cancelled just once by commands at once" with scenarios {
  with_order(() => check_concurrent(each(OrderWork.all).arguments, each(OrderWork.all).arguments))
}

// By the records, E would do for either driver.
test "a replacement can't slip in beside a cancellation" with scenarios {
  with_shelf(() => {
    _ = pair_rows("E,85,89.9")
    _ = printed("replace --failed B --remeasured drifted.csv --order")
    check_concurrent("orders --cancel 1", "replace --failed {each("A", "B")}")
  })
}

test "whatever fails, the shelf is the old one or the new one" with scenarios {
  with_shelf(() => check_all_or_nothing(each(Work.all).arguments))
}

test "whatever fails, an order is wholly opened, filled or cancelled, or not at all"
    with scenarios {
  with_order(() => check_all_or_nothing(each(OrderWork.all).arguments))
}
