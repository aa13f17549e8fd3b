// `orders --cancel`, and what may follow it.
import server/scenarios
import ../main {
  bench_file, expect_refused, looks_invented, pair_rows, printed, with_new_shelf, with_old_shelf,
  with_shelf, write_rows,
}
import ../old_shelves

// A and B were a pair, and C is waiting. B's replacement was ordered with a fresh measurement of A,
// which is 1.2 dB from C, and then cancelled.
fn with_cancelled_order(scene: fn()) {
  files: List<(Str, [u8])> = [
    ("first.csv", bench_file("A,90,90 B,90,90 C,89.8,90")),
    ("fresh.csv", bench_file("A,91,90")),
  ]

  with_new_shelf(files: files, () => {
    _ = printed("pair first.csv")
    _ = printed("replace --failed B --remeasured fresh.csv --order")
    _ = printed("orders --cancel 1")
    scene()
  })
}

test "a cancelled order is never filled, and its number isn't used again" with scenarios {
  with_shelf(() => {
    _ = printed("replace --failed B --order --date 2020-01-09")
    for number in [-1, 0, 2] {
      expect_refused("orders --cancel {number}", 1, "order {number} isn't open")
    }

    expect printed("orders --cancel 1") == "Order 1 was cancelled\n"
    expect_refused("orders --cancel 1", 1, "order 1 isn't open")

    // E would have suited it, and the order's date no longer counts.
    expect printed("pair second.csv --date 2020-01-02").ends_with(" pairs, 1 waiting\n")
    expect printed("replace --failed B --remeasured drifted.csv --order").starts_with("Order 2  ")
    expect pair_rows("G,86.2,90").contains("(G replaces B, order 2)")
    expect_refused("orders --cancel 2", 1, "order 2 isn't open")
  })
}

test "a survivor's drift isn't forgotten when its order is cancelled" with scenarios {
  with_cancelled_order(() => {
    expect_refused(
      "replace --failed B {each("--allow-standard", "--order", "--dry-run")}",
      1,
      "A had other levels in an order that was cancelled, so it needs --remeasured",
    )
  })
}

test "a driver that failed isn't a survivor once its order is cancelled" with scenarios {
  with_cancelled_order(() => {
    expect_refused(
      "replace --failed A {each("", "--order", "--dry-run")}",
      1,
      "B was the failed driver in an order that was cancelled, so it needs --remeasured",
    )
  })
}

test "a failed driver with no record isn't paired once its order is cancelled" with scenarios {
  with_new_shelf(() => {
    write_rows("log.csv", "Y,90,90 X,90,88 N,90,88.1")
    _ = printed("replace --failed X --survivor Y --order --remeasured log.csv")
    _ = printed("orders --cancel 1")
    expect printed("pair log.csv") == """
      Skipped as withdrawn: Y, X

      Waiting
        N  0 days  no partner within tolerance

      2027-03-01: 1 new driver, 0 premium and 0 standard pairs, 1 waiting

      """
  })
}

test "an earlier release's order is cancelled, and only tickets that can be built follow"
    with scenarios {
  files: List<(Str, [u8])> = [
    ("first.csv", bench_file("A,90,90 B,90,90 C,89.8,90 E,91.8,90")),
    ("fresh.csv", bench_file("A,91,90")),
    ("log.csv", bench_file("Y,80,80 X,80,78 N,80,78.1 1E5,75,75 MAX1,75.2,75")),
    ("summary.csv", bench_file("G,85,85 H,85.8,85 Average,85.4,85")),
  ]

  with_old_shelf(old_shelves.drifted_order, files: files, () => {
    expect printed("orders --cancel 1") == "Order 1 was cancelled\n"

    repair = "replace --failed B --allow-standard --date 2026-05-06"
    expect_refused(
      repair,
      1,
      "A had other levels in an order that was cancelled, so it needs --remeasured",
    )
    expect printed("{repair} --remeasured fresh.csv") == """
      Ticket 2  STANDARD  2026-05-06
        A + E  (E replaces B)
        largest difference 0.8 dB at 100 Hz (limit 1 dB)


      """
    expect_refused(
      "replace --failed E --remeasured first.csv --order --date 2026-05-07",
      1,
      "the file's row for A is a retired measurement, so it isn't a fresh one",
    )

    expect printed("replace --failed X --survivor Y --remeasured log.csv --order --date 2026-05-07")
      == "Order 2  2026-05-07  Y needs a premium partner  (X failed)\n"
    expect printed("pair log.csv --date 2026-05-07") == """
      Ticket 3  PREMIUM  2026-05-07
        1E5 + MAX1
        largest difference 0.2 dB at 100 Hz (limit 0.5 dB)

      Waiting
        C  3 days  no partner within tolerance
        N  0 days  no partner within tolerance

      2026-05-07: 3 new drivers, 1 premium and 0 standard pairs, 2 waiting; orders: 0 filled, 1 open

      """
    expect_refused("pair summary.csv --date 2026-05-08", 1, "AVERAGE {looks_invented}")
  })
}
