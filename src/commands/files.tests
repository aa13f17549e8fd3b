// Which files of measurements are refused.
import server/scenarios { write_file }
import ../main {
  bench_file, expect_refused, looks_invented, pair_rows, printed, with_old_shelf, with_shelf,
  write_rows,
}
import ../old_shelves

// H's columns are the other way round, so it's 5 dB from G.
test "two files joined into one are refused at the second header" with scenarios {
  with_shelf(() => {
    write_file("joined.csv", bench_file("G,70,75") + "serial,1000,100\nH,70,75\n")
    expect_refused(
      "pair joined.csv",
      1,
      "joined.csv: line 3: this is a second header, so give each file by itself",
    )
  })
}

// Each file has the faults of those below it, and has them in earlier rows.
test "a file with several faults is refused for the same one, wherever they are" with scenarios {
  with_shelf(() => {
    zeros = "07 and 7 differ only in leading zeros, so they may be one driver"
    header = "this shelf's measurements need the header serial,100,1000"
    levels = "C was measured on 2020-01-01, with other levels"
    for (file, for_pair, for_replace) in [
      ("serial,100,999\nC,1,1\n7,1,1\n07,1,1\nSUM,1,1\n", "SUM {looks_invented}", zeros),
      ("serial,100,999\nC,1,1\n7,1,1\n07,1,1\n", zeros, zeros),
      ("serial,100,999\nC,1,1\n", header, header),
      ("serial,100,1000\nC,1,1\n", levels, levels),
    ] {
      write_file("bad.csv", file)
      expect_refused("pair bad.csv", 1, for_pair)
      expect_refused("replace --failed B --remeasured bad.csv", 1, for_replace)
    }
  })
}

test "a file that has lost its leading zeros doesn't pair a driver with itself" with scenarios {
  with_shelf(() => {
    _ = pair_rows("007,90,90")
    write_rows("saved.csv", "7,90,90")
    expect_refused(
      "pair saved.csv",
      1,
      "7 and 007 differ only in leading zeros, so they may be one driver",
    )
  })
}

test "a fresh file is refused if the survivor or a spare has lost its zeros" with scenarios {
  with_shelf(() => {
    _ = pair_rows("01,70,70 02,70,70 03,75,75")
    (rows, serials) = each(
      ("1,75,75", "1 and 01"),
      ("01,75,75 3,79,79", "3 and 03"),
      ("01,75,75 4,60,60 04,61,61", "04 and 4"),
    )
    write_rows("fresh.csv", rows)
    expect_refused(
      "replace --failed 02 --remeasured fresh.csv",
      1,
      "{serials} differ only in leading zeros, so they may be one driver",
    )
  })
}

test "a shelf that already has 007 and 7 keeps them as two drivers" with scenarios {
  with_old_shelf(old_shelves.both_spellings, () => {
    expect pair_rows("007,90,90 7,93,93 70,90.1,90 A07,96,96 A7,96,96.3", "--date 2026-03-03")
      == """
        Ticket 1  PREMIUM  2026-03-03
          007 + 70
          largest difference 0.1 dB at 100 Hz (limit 0.5 dB)

        Ticket 2  PREMIUM  2026-03-03
          A07 + A7
          largest difference 0.3 dB at 1000 Hz (limit 0.5 dB)

        Waiting
          7  1 day  no partner within tolerance

        2026-03-03: 3 new drivers, 2 premium and 0 standard pairs, 1 waiting

        """
  })
}

test "a second spelling is refused even if its row is a retired measurement" with scenarios {
  with_old_shelf(old_shelves.both_spellings, () => {
    _ = printed("withdraw 7")
    write_rows("log.csv", "7,93,93")
    expect_refused(
      "pair log.csv",
      1,
      "7 and 007 differ only in leading zeros, so they may be one driver",
    )
  })
}

test "a spreadsheet's summary row doesn't become a driver" with scenarios {
  with_shelf(() => {
    write_rows("day.csv", "G,90,90 H,90.8,90 Average,90.4,90")
    expect_refused(
      "pair day.csv {each("", "--dry-run", "--premium-only")}",
      1,
      "AVERAGE {looks_invented}",
    )
  })
}

test "a long serial that a spreadsheet has rounded isn't paired with itself" with scenarios {
  with_shelf(() => {
    _ = pair_rows("202701090001,90,90")
    write_rows("saved.csv", "2.02701{each("E", "e")}+11,90,90")
    expect_refused("pair saved.csv", 1, "2.02701E+11 {looks_invented}")
  })
}

test "an invented serial that's on record is a driver, until it's withdrawn" with scenarios {
  serial = each("AVERAGE", "2.02701E+11")
  with_old_shelf(old_shelves.pair_and_spare.replace(`"F"`, "\"{serial}\""), () => {
    write_rows("day.csv", "{serial},91.2,91.2")
    expect printed("pair day.csv")
      .ends_with("0 new drivers, 0 premium and 0 standard pairs, 1 waiting\n")

    // Its row is now retired, but is refused before it could be skipped.
    _ = printed("withdraw {serial}")
    expect_refused("pair day.csv", 1, "{serial} {looks_invented}")
  })
}
