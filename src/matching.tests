import ./samples { batch, day, short_form, stock_of }
import ./workday

// Adds a day's drivers, and returns its new tickets, such as "A+B premium".
pub fn run_day(
  edit stock: Stock,
  number: Int,
  drivers: Str = "",
  is_premium_only: Bool = false,
) -> List<Text> {
  written = stock.tickets.size
  _ = workday.run(edit stock, batch(drivers), day(number), is_premium_only)
  stock.tickets[written..].map(ticket => short_form(ticket))
}

test "a driver waits on the shelf until a partner is made" {
  var stock = stock_of("")
  expect run_day(edit stock, 1, "A,90 B,92").is_empty()
  expect run_day(edit stock, 2, "C,90.3") == ["A+C premium"]
  expect stock.waiting() == ["B"]
}

test "an unusual driver chooses first, even if that costs a closer pair" {
  // Taking the closest pair first, B and C, would leave D and Z with nobody.
  var stock = stock_of("B,90 C,90.2 D,91.1 Z,89.1")
  expect run_day(edit stock, 1) == ["D+C standard", "Z+B standard"]
}

test "a driver takes its closest partner, and the older of two that are as close" {
  var stock = stock_of("Y,90.2")
  _ = stock.admit(batch("B,89.7 C,89.8"), day(2))
  expect closest(stock, [90], stock.waiting(), _ => true) == "Y"
  expect closest(stock, [90], stock.waiting(), other => other != "Y") == "C"
}

test "a ticket stands when a perfect partner turns up" {
  var stock = stock_of("")
  expect run_day(edit stock, 1, "A,90 B,91") == ["A+B standard"]
  expect run_day(edit stock, 2, "C,90").is_empty()
  expect stock.waiting() == ["C"]
}

// On day 2, A could pair with B as standard. But day 1 made four drivers just like A, and four that
// fit only B, which makes A the more unusual.
fn stock_holding_a() -> Stock {
  var stock = stock_of("P,90 Q,90 R,90 S,90 T,91.6 U,91.6 V,91.6 W,91.6")
  expect run_day(edit stock, 1).size == 4
  expect run_day(edit stock, 2, "A,90 B,90.8").is_empty()
  stock
}

test "a held driver takes the premium partner that it waited for" {
  var stock = stock_holding_a()

  // They tie for unusual, and A is older.
  expect run_day(edit stock, 3, "C,89.9") == ["A+C premium"]
}

test "a driver is let go once a premium partner isn't expected in time" {
  var stock = stock_holding_a()
  expect run_day(edit stock, 5).is_empty()  // One is made every 2 days, and 2 days are left.
  expect run_day(edit stock, 6) == ["A+B standard"]
}

test "drivers that nobody has looked at for years are paired" {
  var stock = stock_holding_a()
  expect run_day(edit stock, 100_000) == ["A+B standard"]
}

test "an overdue driver takes a held one" {
  var stock = stock_of("P,90 Q,90 R,90 S,90 T,91.9 U,91.9 V,91.9 W,91.9 B,90.95")
  for (first, second) in [("P", "Q"), ("R", "S"), ("T", "U"), ("V", "W")] {
    stock.pair(first, second, day(1))
  }

  expect run_day(edit stock, 5, "A,90").is_empty()
  expect run_day(edit stock, 6) == ["B+A standard"]
}
