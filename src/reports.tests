import ./samples { batch, day, stock_of }

test "a ticket names the frequency at which its drivers differ most" {
  var stock = Stock.new(samples.usual)
  _ = stock.admit(measurements.parse("serial,20,31.5,50\nA,80,82,84\nB,80.1,82.75,83.3"), day(1))
  stock.pair("B", "A", day(2))
  expect tickets(stock, [1])
    == "Ticket 1  STANDARD  2020-01-02\n  B + A\n  largest difference 0.75 dB at 31.5 Hz (limit 1 dB)\n\n"
}

test "a day's report has its own tickets, and says why each driver waits" {
  var stock = stock_of("P,90 Q,90 T,91.6 U,91.6 V,91.6 W,91.6 X,70")
  matching.pair_waiting(edit stock, day(1))
  _ = stock.admit(batch("A,90 B,90.8 C,80 D,80.25"), day(5))
  matching.pair_waiting(edit stock, day(6))
  expect days_work(stock, day(6), 4, 3) == """
    Ticket 4  PREMIUM  2020-01-06
      C + D
      largest difference 0.25 dB at 1000 Hz (limit 0.5 dB)

    Waiting
      X  5 days, overdue  no partner within tolerance
      A  1 day            held: fits B as standard, but 2 premium matches in the last 6 days
      B  1 day            fits A, which is held

    2020-01-06: 4 new drivers, 1 premium and 0 standard pairs, 3 waiting

    """
}
