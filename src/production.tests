import ./samples { day, stock_of }

test "paired drivers count as lookalikes until they're no longer recent" {
  var stock = stock_of("A,90 B,90.2 C,91 D,91.1")
  stock.pair("B", "C", day(1))
  expect Recent(stock, day(10)).outlook("A", [90]).lookalikes == 2
  expect Recent(stock, day(11)).outlook("A", [90]).lookalikes == 0
}
