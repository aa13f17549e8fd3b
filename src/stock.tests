import ./samples { batch, day, stock_of }

test "new drivers join the shelf behind the older ones" {
  var stock = stock_of("D,90 C,91")
  expect stock.admit(batch("B,92 A,93"), day(2)) == 2
  expect stock.waiting() == ["C", "D", "A", "B"]
}

test "a file that's given twice doesn't bring a paired driver back, or restart a wait" {
  var stock = stock_of("A,90 B,90 C,95")
  stock.pair("A", "B", day(1))
  expect stock.admit(batch("A,90 B,90 C,95 D,97"), day(2)) == 1
  expect stock.waiting() == ["C", "D"] and stock.drivers["C"].measured == day(1)
}

test "a known serial with other levels refuses the whole batch" {
  var stock = stock_of("A,90")
  expect stock.admit(batch("B,90 A,90.1"), day(2)) fails :measured_differently("A", _)
  expect stock.waiting() == ["A"]
}

test "a new serial is refused beside another spelling of its number" {
  (one, other) =
    each(("007", "7"), ("7", "07"), ("0", "000"), ("0{"9".repeat(40)}", "9".repeat(40)))
  var stock = stock_of("{one},90")
  expect stock.admit(batch("B,90 {other},{each(90, 95)}"), day(2)) fails :second_spelling(_, _)
  expect stock.waiting() == [one]

  stock = stock_of("")
  expect stock.admit(batch("{one},90 {other},95"), day(2)) fails :second_spelling(_, _)
}

test "only the leading zeros of a serial that's all digits are in doubt" {
  var stock = stock_of("7,90 A7,90 7A,90 -7,90 +7,90 7.0,90 1E1,90")
  expect stock.admit(batch("70,90 A07,90 07A,90 -07,90 +07,90 07.0,90 10,90"), day(2)) == 7
}

test "every batch has the first one's frequencies" {
  var stock = stock_of("A,90")
  other = measurements.parse(each("serial,999\nB,90", "serial,1000,2000\nB,90,90"))
  expect stock.admit(other, day(2)) fails :other_frequencies(_)
}

test "a shelf with no drivers forgets what it retired only if it takes other frequencies" {
  var stock = stock_of("A,90")
  stock.withdraw("A")
  expect stock.admit(batch("A,90"), day(2)) == 0

  refused = measurements.parse("serial,999\n7,90\n07,90")
  expect stock.admit(refused, day(2)) fails :second_spelling(_, _)
  expect stock.admit(batch("A,90"), day(2)) == 0

  expect stock.admit(measurements.parse("serial,999\nA,90"), day(2)) == 1
  expect stock.retired.is_empty()
}

test "a pair leaves the shelf with the best grade that it meets" {
  var stock = stock_of("A,90 B,90.5 C,92 D,93 E,99")
  stock.pair("A", "B", day(1))
  stock.pair("D", "C", day(2))
  expect stock.waiting() == ["E"]
  expect stock.tickets == [
    Ticket { date: day(1), grade: :premium, first: "A", second: "B" },
    Ticket { date: day(2), grade: :standard, first: "D", second: "C" },
  ]
}

// How a spreadsheet may save a serial that it took for a number.
type NumberFormat = padded(width: u8) | scientific(places: u8, is_capital: Bool)

fn formatted(number: u64, format: NumberFormat) -> Text {
  digits = "{number}"
  match format {
    :padded(width) => digits.pad_start(width, '0')
    :scientific(places, is_capital) => {
      point = if places == 0 { "" } else { "." }
      mantissa = "{digits[..1]}{point}{digits[1..].pad_end(places, '0')[..places]}"
      "{mantissa}{if is_capital { "E" } else { "e" }}+{(digits.size - 1).zero_pad(2)}"
    }
  }
}

test "a driver is on record once, however a spreadsheet saves its number" (
  number: u64,
  format: NumberFormat,
) {
  var stock = stock_of("{number},90")
  _ = stock.admit(batch("{formatted(number, format)},90"), day(2)) catch Refusal(_) { 0 }
  expect stock.drivers.keys() == ["{number}"]
}
