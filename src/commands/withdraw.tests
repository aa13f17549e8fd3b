// `withdraw`, and the rows that it retires.
import server/scenarios
import ../main { expect_refused, pair_rows, printed, with_new_shelf, with_shelf, write_rows }

test "a waiting driver can be withdrawn and measured again, but not a paired one" with scenarios {
  with_shelf(() => {
    expect_refused("withdraw A", 1, "A has been ticketed, so its record has to stay")
    expect printed("withdraw c") == "C was withdrawn\n"
    expect_refused("withdraw C", 1, "there's no record of C")
    expect printed("pair rival.csv").ends_with("0 premium and 0 standard pairs, 1 waiting\n")
    expect pair_rows("C,87.2,90").contains("  C + F\n")
  })
}

test "a withdrawn driver isn't brought back by its old row" with scenarios {
  with_new_shelf(() => {
    _ = pair_rows("A,90,90", "--date 2026-03-02")
    _ = printed("withdraw A")
    expect pair_rows("A,90,90 B,90.1,90.2", "--date 2026-03-03") == """
      Skipped as withdrawn: A

      Waiting
        B  0 days  no partner within tolerance

      2026-03-03: 1 new driver, 0 premium and 0 standard pairs, 1 waiting

      """
  })
}

test "the report names the withdrawn drivers that it skipped, as the file has them" with scenarios {
  with_shelf(() => {
    _ = pair_rows("007,60,60 G,65,65 H,70,70")
    for serial in ["007", "C", "G", "H"] { _ = printed("withdraw {serial}") }

    // G is measured again, so it's on record, and its old row is skipped without a word.
    expect pair_rows("G,65,65.000001").contains(": 1 new driver,")
    write_rows("log.csv", "h,70,70 G,65,65 A,85,90 7,60.0,60 C,87,90")
    preview = printed("pair log.csv --dry-run")
    report = printed("pair log.csv")
    expect preview == "DRY RUN: nothing below was saved.\n\n{report}" and report == """
      Skipped as withdrawn: H, 7, C

      Waiting
        G  0 days  no partner within tolerance

      2027-03-01: 0 new drivers, 0 premium and 0 standard pairs, 1 waiting

      """
  })
}
