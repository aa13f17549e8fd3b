import ./samples { batch, day, short_form, stock_of }
import ./stock { Ticket }
import ./workday

const years_later = day(2000)

// A and B were sold as a premium pair, and C and D as a standard one.
fn with_spares(spares: Str) -> Stock {
  var stock = stock_of("A,90 B,90.4 C,90 D,91")
  stock.pair("A", "B", day(1))
  stock.pair("C", "D", day(1))
  _ = stock.admit(batch(spares), years_later)
  stock
}

// Returns the new pair, such as "A+E premium".
fn replaced(edit stock: Stock, request: Request) -> Text {
  opened = replace_driver(edit stock, request, years_later)
  expect opened is none
  short_form(stock.tickets[stock.tickets.size - 1])
}

// Asks with --order, and returns the order's number if one is opened.
fn ordered(edit stock: Stock, request: Request) -> OrderNumber? {
  replace_driver(edit stock, Request { ..request, may_order: true }, years_later)
}

test "the replacement is the closest to the survivor, and not to the driver that failed" {
  var stock = with_spares("E,90.4 F,89.9 G,89.7")
  expect replace_driver(edit stock, Request { failed: "B" }, years_later) is none
  expect stock.tickets[2..]
    == [Ticket { date: years_later, grade: :premium, first: "A", second: "F", replaces: "B" }]
  expect stock.waiting() == ["E", "G"]
}

test "a premium pair only becomes standard if that's allowed" {
  var stock = with_spares("E,89.2")
  expect replaced(edit stock, Request { failed: "B" }) fails :only_standard("A", "E")
  expect replaced(edit stock, Request { failed: "B", allows_standard: true }) == "A+E standard"
}

test "a standard pair gets the grade that its replacement meets" {
  var stock = with_spares("E,89.2 F,89.4")
  expect replaced(edit stock, Request { failed: "D" }) == "C+F standard"
  expect replaced(edit stock, Request { failed: "C" }) == "F+E premium"
}

test "a driver in another pair is never the replacement" {
  var stock = with_spares("E,88.9")
  expect replaced(edit stock, Request { failed: "B" }) fails :nothing_fits("A")
}

test "a survivor that has drifted is matched as it measures now" {
  var stock = with_spares("E,90 F,88")
  expect replaced(edit stock, Request {
    failed: "B",
    remeasured: batch("B,20"),
  }) fails :survivor_not_measured("A")

  elsewhere = measurements.parse("serial,999\nA,90")
  expect replaced(edit stock, Request {
    failed: "B",
    remeasured: elsewhere,
  }) fails :other_frequencies(_)

  expect replaced(edit stock, Request { failed: "B", remeasured: batch("B,20 A,88.2") })
    == "A+F premium"
  expect stock.drivers["A"].levels == [88.2]
}

test "the fresh file may have other drivers, unless it contradicts a waiting one" {
  var stock = with_spares("E,90 F,88")
  expect replaced(edit stock, Request {
    failed: "B",
    remeasured: batch(each("A,88 F,88.000001", "E,91 A,88")),
  }) fails :measured_differently(_, _)

  // E and F are as on record, C is in another pair, Z is new, and the last row isn't a driver.
  remeasured = batch("E,90 F,88 A,88.2 C,70 Z,88.2 Average,84.88")
  expect replaced(edit stock, Request { failed: "B", remeasured }) == "A+F premium"
  expect stock.drivers["C"].levels == [90] and not stock.drivers.has("Z")
}

test "a survivor's measurement is retired each time that another takes its place" {
  var stock = with_spares("E,90 F,88 G,86 H,90")
  expect replaced(edit stock, Request {
    failed: "B",
    remeasured: batch("A,70"),
  }) fails :nothing_fits("A")

  expect replaced(edit stock, Request { failed: "B", remeasured: batch("A,90") }) == "A+E premium"
  expect stock.retired.is_empty()

  expect replaced(edit stock, Request { failed: "E", remeasured: batch("A,88") }) == "A+F premium"
  expect replaced(edit stock, Request { failed: "F", remeasured: batch("A,86") }) == "A+G premium"
  for level in [90, 88, 86] { expect stock.admit(batch("A,{level}"), years_later) == 0 }
  expect stock.admit(batch("A,70"), years_later) fails :measured_differently("A", _)
  expect stock.drivers["A"].levels == [86]
}

test "a retired row in a fresh file is no use for a spare, or for the survivor" {
  var stock = with_spares("E,70 F,88")
  stock.withdraw("E")
  _ = stock.admit(batch("E,90"), years_later)
  expect replaced(edit stock, Request {
    failed: "B",
    remeasured: batch("A,88 E,70"),
  }) fails :measured_differently("E", _)

  // A drifts, and then its first row is given.
  expect replaced(edit stock, Request { failed: "B", remeasured: batch("A,88") }) == "A+F premium"
  expect replaced(edit stock, Request {
    failed: "F",
    remeasured: batch("A,90"),
  }) fails :retired_row("A")

  expect replaced(edit stock, Request { failed: "F", remeasured: batch("A,90.000001") })
    == "A+E premium"
  expect stock.drivers["A"].levels == [90.000001]
}

test "only a driver in a current pair can be replaced" {
  var stock = with_spares("E,90 F,90")
  expect replaced(edit stock, Request { failed: "A" }) == "B+E premium"
  expect replaced(edit stock, Request { failed: "A" }) fails :already_replaced("A")
  expect replaced(edit stock, Request { failed: "F" }) fails :not_paired("F")
  expect replaced(edit stock, Request { failed: "Z" }) fails :unknown_driver("Z")
}

// Adds drivers, and returns the orders that they fill, such as "1: A+E premium".
fn filled_by(edit stock: Stock, drivers: Str) -> List<Text> {
  _ = stock.admit(batch(drivers), years_later)
  earlier = stock.tickets.size
  workday.fill_orders(edit stock, years_later)
  stock.tickets[earlier..].map(ticket => {
    "{ticket.order else panic("it fills one")}: {short_form(ticket)}"
  })
}

test "the lower order chooses first, even if the other is closer or needs a better grade" {
  var stock = with_spares("")
  expect ordered(edit stock, Request { failed: "C" }) == 1
  expect ordered(edit stock, Request { failed: "B" }) == 2
  expect filled_by(edit stock, "E,90 F,89.4") == ["1: D+E standard"]
  expect stock.open_orders() == [2] and stock.waiting() == ["F"]
}

test "an order that nothing suits delays no other" {
  var stock = with_spares("")
  expect ordered(edit stock, Request { failed: "B" }) == 1
  expect ordered(edit stock, Request { failed: "D" }) == 2
  expect filled_by(edit stock, "E,89.499999") == ["2: C+E standard"]
  expect filled_by(edit stock, "F,89.5") == ["1: A+F premium"]
}

test "a standard order gets the best grade that its driver meets" {
  var stock = with_spares("")
  _ = ordered(edit stock, Request { failed: "B", allows_standard: true })
  expect filled_by(edit stock, "E,90.9 F,90.1") == ["1: A+F premium"]
}

test "an order's fresh levels only go on record once it's filled" {
  var stock = with_spares("")
  sold = stock.drivers
  _ = ordered(edit stock, Request { failed: "B", remeasured: batch("A,80") })
  expect stock.drivers == sold and stock.retired.is_empty()
  expect filled_by(edit stock, "E,90 F,80") == ["1: A+F premium"]
  expect stock.drivers["A"].levels == [80] and stock.is_retired("A", [90])
}

test "cancelling an order retires its measurement, unless that's on record" {
  var stock = with_spares("")
  sold = stock.drivers
  _ = ordered(edit stock, Request { failed: "B", remeasured: batch("A,90") })
  _ = ordered(edit stock, Request { failed: "D", remeasured: batch("C,80") })
  stock.cancel(1)
  expect stock.retired.is_empty() and stock.open_orders() == [2]
  stock.cancel(2)
  expect stock.retired.size == 1 and stock.is_retired("C", [80])
  expect stock.admit(batch("C,80"), years_later) == 0 and stock.drivers == sold
}

// Orders a replacement that nothing suits, and cancels it.
fn order_and_cancel(edit stock: Stock, failed: Serial, rows: Str) {
  request = Request { failed, remeasured: batch(rows) }
  stock.cancel(ordered(edit stock, request) else panic("a spare suits it"))
}

test "a survivor that drifted in a cancelled order needs a fresh file until its next ticket" {
  var stock = with_spares("")
  order_and_cancel(edit stock, "B", "A,80")

  // An order that has the levels on record settles nothing.
  order_and_cancel(edit stock, "B", "A,90")
  expect replaced(edit stock, Request { failed: "B" }) fails :drifted("A")

  // Its new ticket comes at once, or by an order.
  level = each(80, 90, 85)
  _ = stock.admit(batch(each("", "E,{level}")), years_later)
  request = Request { failed: "B", remeasured: batch("A,{level}") }
  _ = ordered(edit stock, request)
  _ = filled_by(edit stock, "E,{level} F,{level}")
  expect replaced(edit stock, Request { failed: "E" }) == "A+F premium"
}

test "a cancelled order's failed driver needs a fresh file to survive, until its next ticket" {
  var stock = with_spares("")
  order_and_cancel(edit stock, "B", "A,90")
  _ = stock.admit(batch("E,90.4 F,90.4"), years_later)
  expect replaced(edit stock, Request { failed: "A" }) fails :reported_failed("B")

  remeasured = batch(each("B,90.4", "B,90.5"))
  expect replaced(edit stock, Request { failed: "A", remeasured }) == "B+E premium"
  expect replaced(edit stock, Request { failed: "E" }) == "B+F premium"
}

test "a cancelled order's row passes as fresh until the survivor's next ticket" {
  var stock = with_spares("")
  for level in [80, 70, 80] { order_and_cancel(edit stock, "B", "A,{level}") }
  _ = stock.admit(batch("E,80 F,70 G,80 H,70 J,90"), years_later)
  (taken, other) = each((80, 70), (70, 80))
  expect replace_driver(
    edit stock,
    Request { failed: "B", remeasured: batch("A,{taken}") },
    years_later,
  ) is none

  failed = stock.partner_of("A")
  for level in [other, 90] {
    request = Request { failed, remeasured: batch("A,{level}") }
    expect ordered(edit stock, request) fails :retired_row("A")
  }

  // This one is still retired, but it's as on record.
  expect replace_driver(edit stock, Request { failed, remeasured: batch("A,{taken}") }, years_later)
    is none
}

test "a cancelled order's row doesn't excuse the same levels for its failed driver" {
  var stock = stock_of("B,80")
  stock.withdraw("B")
  _ = stock.admit(batch("A,90 B,90"), day(1))
  stock.pair("A", "B", day(1))
  order_and_cancel(edit stock, "B", "A,80")
  expect replaced(edit stock, Request {
    failed: "A",
    remeasured: batch("B,80"),
  }) fails :retired_row("B")
}

test "a cancelled order casts no doubt on the levels that it had, or on another pair" {
  var stock = with_spares("")
  order_and_cancel(edit stock, "B", "A,90")
  order_and_cancel(edit stock, "D", "C,80")
  _ = stock.admit(batch("E,90"), years_later)
  expect replaced(edit stock, Request { failed: "B" }) == "A+E premium"
}

test "orders keep their turns when an earlier one is cancelled" {
  var stock = stock_of("A,90 B,90 C,90 D,90 E,90 F,90")
  matching.pair_waiting(edit stock, day(1))
  for failed in ["B", "D", "F"] {
    _ = replace_driver(edit stock, Request { failed, may_order: true }, day(1))
  }

  stock.cancel(1)
  expect filled_by(edit stock, "G,90") == ["2: C+G premium"]
}

fn unrecorded(failed: Serial, survivor: Serial, rows: Str) -> Request {
  Request { failed, survivor, remeasured: batch(rows) }
}

test "a pair with no record needs two new serials, whatever their leading zeros" {
  var stock = with_spares("007,70 8,80")
  for (failed, survivor) in [("7", "Y"), ("X", "08"), ("A", "Y"), ("X", "8"), ("A", "B")] {
    request = unrecorded(Serial(failed), Serial(survivor), "{survivor},80")
    expect replaced(edit stock, request) fails :on_record(_)
  }

  expect replaced(edit stock, unrecorded("Y", "Y", "Y,80")) fails :same_driver(_, _)
  expect replaced(edit stock, unrecorded("09", "9", "9,80")) fails :same_driver(_, _)
  expect replaced(edit stock, unrecorded("09", "A09", "A09,80")) == "A09+8 premium"
  expect stock.admit(batch("9,80"), years_later) fails :second_spelling("9", "09")
}

test "the file for a pair with no record is checked like any other" {
  var stock = with_spares("007,80")
  expect replaced(edit stock, unrecorded("X", "Y", "X,80")) fails :survivor_not_measured("Y")
  expect replaced(edit stock, unrecorded("X", "Y", "Y,80 7,80")) fails :second_spelling(_, _)
  expect replaced(edit stock, unrecorded("X", "Y", "Y,80 007,81")) fails :measured_differently(_, _)
  elsewhere = Request {
    failed: "X",
    survivor: "Y",
    remeasured: measurements.parse("serial,9\nY,80"),
  }

  expect replaced(edit stock, elsewhere) fails :other_frequencies(_)
  expect replaced(edit stock, unrecorded("X", "Y", "X,1 Y,80 Z,80")) == "Y+007 premium"
  expect stock.drivers["X"].levels.is_empty() and not stock.drivers.has("Z")
}

test "a pair with no record may have serials whose measurements are retired" {
  var stock = with_spares("X,70 Y,80 E,80")
  stock.withdraw("X")
  stock.withdraw("Y")
  expect replaced(edit stock, unrecorded("X", "Y", "Y,80")) == "Y+E premium"
  expect stock.admit(batch("X,70 Y,80"), years_later) == 0
  expect stock.admit(batch("X,71"), years_later) fails :never_measured("X")
}

test "the row of a failed driver with no record is retired by a ticket or an order" {
  var stock = with_spares(each("", "E,80"))
  (typed, logged) = each(("X", "X"), ("007", "7"), ("7", "007"))
  rows = "{logged},70 Y,80 Z,60"
  expect replaced(edit stock, unrecorded(Serial(typed), "Z", rows)) fails :nothing_fits("Z")
  expect stock.retired.is_empty()

  _ = ordered(edit stock, unrecorded(Serial(typed), "Y", rows))
  expect stock.retired.size == 1 and stock.admit(batch("{typed},70"), years_later) == 0
}

test "a failed driver's row is retired even as its file changes the shelf's frequencies" {
  var stock = stock_of("A,90")
  stock.withdraw("A")
  remeasured = measurements.parse("serial,999\nX,70\nY,80")
  _ = ordered(edit stock, Request { failed: "X", survivor: "Y", remeasured })
  stock.cancel(1)
  expect stock.admit(remeasured, years_later) == 0
}

test "an order sets the frequencies of a shelf with no drivers, for as long as it has any" {
  var stock = stock_of("A,90")
  stock.withdraw("A")
  hertz = each(1000, 999)
  remeasured = measurements.parse("serial,{hertz}\nY,80")
  request = Request { failed: "X", survivor: "Y", remeasured }
  expect replaced(edit stock, request) fails :nothing_fits("Y")
  expect stock.frequencies == [1000]

  expect ordered(edit stock, request) == 1
  expect stock.frequencies == remeasured.frequencies
  expect stock.is_retired("A", [90]) == (hertz == 1000)

  other = measurements.parse("serial,20,50\nE,80,80")
  expect stock.admit(other, years_later) fails :other_frequencies(_)
  stock.cancel(1)
  expect stock.admit(other, years_later) == 1
}
