import ./samples { batch, day, stock_of }

// Adds a day's drivers, and returns its new tickets, such as "A+B premium".
fn run_day(edit stock: Stock, number: Int, drivers: Str = "") -> List<Text> {
  _ = stock.admit(batch(drivers), day(number))
  written = stock.tickets.size
  pair_waiting(edit stock, day(number))
  stock.tickets[written..].map(ticket => "{ticket.first}+{ticket.second} {ticket.grade.name}")
}

test "a driver waits on the shelf until a partner is made" {
  var stock = stock_of("")
  expect run_day(edit stock, 1, "A,90 B,92").is_empty()
  expect run_day(edit stock, 2, "C,90.3") == ["A+C premium"]
  expect stock.waiting() == ["B"]
}

test "an unusual driver chooses first, even if that costs a closer pair" {
  // Taking the closest pair first, B and C, would leave D and Z with nobody.
  var stock = stock_of("B,90 C,90.2 D,91.1 Z,89.1")
  expect run_day(edit stock, 1) == ["D+C standard", "Z+B standard"]
}

test "a driver takes its closest partner, and the older of two that are as close" {
  var stock = stock_of("Y,90.2")
  _ = stock.admit(batch("B,89.7 C,89.8"), day(2))
  expect closest(stock, [90], stock.waiting(), _ => true) == "Y"
  expect closest(stock, [90], stock.waiting(), other => other != "Y") == "C"
}

test "a ticket stands when a perfect partner turns up" {
  var stock = stock_of("")
  expect run_day(edit stock, 1, "A,90 B,91") == ["A+B standard"]
  expect run_day(edit stock, 2, "C,90").is_empty()
  expect stock.waiting() == ["C"]
}
