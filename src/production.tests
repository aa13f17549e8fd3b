import ./samples { batch, day, stock_of }

test "paired drivers count as lookalikes until they're no longer recent" {
  var stock = stock_of("A,90 B,90.2 C,91 D,91.1")
  stock.pair("B", "C", day(1))
  expect Recent(stock, day(10)).outlook("A", [90]).lookalikes == 2
  expect Recent(stock, day(11)).outlook("A", [90]).lookalikes == 0
}

test "the rate of premium partners is taken over the days that are on record" {
  var stock = stock_of("B,90.2 C,89.5 D,91")
  _ = stock.admit(batch("A,90"), day(5))
  expect Recent(stock, day(5)).outlook("A", [90])
    == Outlook { lookalikes: 3, premium_lookalikes: 2, days: 5 }
  expect Recent(stock, day(5)).outlook("A", [90]).days_to_premium_partner() == 3
  expect Recent(stock, day(12)).outlook("A", [90]).days == 10
  expect Recent(stock, day(12)).outlook("A", [90]).days_to_premium_partner() is none
}

test "a pair that had no record isn't production, and doesn't add to its days" {
  var stock = stock_of("")
  stock.record_pair("X", "Y", batch("Y,90"), day(1))
  _ = stock.admit(batch("A,90 B,90"), day(4))
  if each(false, true) { stock.replace("X", "B", [90], day(4)) }
  expect Recent(stock, day(5)).outlook("A", [90])
    == Outlook { lookalikes: 1, premium_lookalikes: 1, days: 2 }
}
