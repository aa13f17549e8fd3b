import ./samples { batch, day, stock_of }

test "a ticket names the frequency at which its drivers differ most" {
  var stock = Stock.new(samples.usual)
  _ = stock.admit(measurements.parse("serial,20,31.5,50\nA,80,82,84\nB,80.1,82.75,83.3"), day(1))
  stock.pair("B", "A", day(2))
  expect tickets(stock, [1])
    == "Ticket 1  STANDARD  2020-01-02\n  B + A\n  largest difference 0.75 dB at 31.5 Hz (limit 1 dB)\n\n"
}

test "the largest difference is found in any column, and in either direction" {
  (at, level) = (each(0..6), each("79.1", "80.9"))
  var levels = List.filled(6, "80.5")
  levels[at] = level
  var stock = Stock.new(samples.usual)
  file = "serial,1,2,3,4,5,6\nA,80,80,80,80,80,80\nB,{levels.join(",")}"
  _ = stock.admit(measurements.parse(file), day(1))
  stock.pair("A", "B", day(1))
  expect tickets(stock, [1]).contains("largest difference 0.9 dB at {at + 1} Hz (limit 1 dB)")
}

test "an ended ticket names whichever of its drivers have failed" {
  var stock = stock_of("A,90 B,90 C,90 D,90")
  stock.pair("A", "B", day(1))
  (failed, survivor) = each(("A", "B"), ("B", "A"))
  stock.replace(failed, "C", [90], day(2))
  expect tickets(stock, [1]).ends_with("  A + B\n  ENDED: {failed} failed\n\n")
  stock.replace(survivor, "D", [90], day(3))
  expect tickets(stock, [1]).ends_with("  A + B\n  ENDED: A and B failed\n\n")
}

test "a day's report prints and counts every new ticket" {
  var stock = stock_of("A,10 B,10 C,20 D,20 E,30 F,31 G,40 H,40")
  matching.pair_waiting(edit stock, day(1))
  expect days_work(stock, day(1), 8, 0)
    == "{tickets(stock, [1, 2, 3, 4])}2020-01-01: 8 new drivers, 3 premium and 1 standard pairs, 0 waiting\n"
}

test "a day's report has its own tickets, and says why each driver waits" {
  var stock = stock_of("P,90 Q,90 T,91.6 U,91.6 V,91.6 W,91.6 X,70")
  matching.pair_waiting(edit stock, day(1))
  _ = stock.admit(batch("A,90 B,90.8 C,80 D,80.25"), day(5))
  matching.pair_waiting(edit stock, day(6))
  expect days_work(stock, day(6), 4, 3) == """
    Ticket 4  PREMIUM  2020-01-06
      C + D
      largest difference 0.25 dB at 1000 Hz (limit 0.5 dB)

    Waiting
      X  5 days, overdue  no partner within tolerance
      A  1 day            held: fits B as standard, but 2 premium matches in the last 6 days
      B  1 day            fits A, which is held

    2020-01-06: 4 new drivers, 1 premium and 0 standard pairs, 3 waiting

    """
}
