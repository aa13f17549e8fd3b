// Reads a file of measurements, which has a column for each frequency and a row for each driver:
//
//     serial,100,1000,10000
//     A-1,86.2,88.05,87.4
import csv
import ./curves { Curve, Decibels, Level }

// Serials are kept in capitals, so that a-1 and A-1 can't pass for two drivers.
pub type Serial = Text where is_serial(it)

pub type Number = Decimal(6)
pub type Hertz = Number where it > 0

pub data Batch { frequencies: List<Hertz>, curves: Map<Serial, Curve> }
  where frequencies.size > 0 and every _, curve in curves { curve.size == frequencies.size }

pub data BadLine { line: Int, problem: Problem }

pub type Problem =
  | not_csv(csv.ErrorKind)
  | no_header
  | second_header
  | bad_frequency(Text)
  | repeated_frequency(Text)
  | wrong_cell_count(expected: Int, found: Int)
  | bad_serial(Text)
  | repeated_serial(Serial)
  | bad_level(Text)

BadLine is Shown {
  fn text(self) -> Text { "line {@line}: {@problem.message()}" }
}

fn Problem.message(self) -> Text {
  match self {
    :not_csv(kind) => "{kind.message()}"
    :no_header => "expected a header such as serial,100,1000,10000"
    :second_header => "this is a second header, so give each file by itself"
    :bad_frequency(cell) => "'{cell}' isn't a frequency in Hz, above 0 and with at most 6 decimals"
    :repeated_frequency(cell) => "{cell} Hz has two columns"
    :wrong_cell_count(expected, found) => "expected {expected} cells, but found {found}"
    :bad_serial(cell) => "'{cell}' isn't a serial, which is printable ASCII with no spaces"
    :repeated_serial(serial) => "{serial} is in this file twice"
    :bad_level(cell) => "'{cell}' isn't a level in dB, from -1000 to 1000 with at most 6 decimals"
  }
}

fn is_serial(text: Str) -> Bool {
  not text.is_empty() and text.bytes.all(byte => byte is '!'..='`' | '{'..='~')
}

pub fn read_serial(text: Str) -> Serial? { Serial.of(text.trim().upper_ascii()) }

const summary_labels: List<Text> = [
  "AVERAGE", "AVG", "MEAN", "MEDIAN", "MIN", "MAX", "STDEV", "SUM", "TOTAL",
]

fn is_digits(text: Str) -> Bool {
  not text.is_empty() and text.bytes.all(byte => byte.is_digit())
}

// A spreadsheet may save a long number such as 202701090001 as 2.02701E+11.
fn is_scientific(serial: Serial) -> Bool {
  (mantissa, some(exponent)) = serial.cut_text("E+") else return false
  (whole, fraction) = mantissa.cut('.')
  if fraction is some(places) and not is_digits(places) { return false }
  is_digits(whole) and is_digits(exponent)
}

// Whether a spreadsheet is likely to have written this, and not the bench.
pub fn is_invented(serial: Serial) -> Bool {
  is_error = serial == "#N/A"
    or (serial.starts_with("#") and (serial.ends_with("!") or serial.ends_with("?")))
  is_error or summary_labels.has(serial) or is_scientific(serial)
}

// `long` is all digits, and is `short` with zeros in front.
spec fn is_padded(long: [u8], short: [u8]) -> Bool {
  zeros = long.size - short.size
  zeros > 0
    and long[zeros..] == short
    and (every byte in long[..zeros] { byte == '0' })
    and every byte in short { byte is '0'..='9' }
}

pub spec fn differ_only_in_zeros(a: Serial, b: Serial) -> Bool {
  is_padded(a.bytes, b.bytes) or is_padded(b.bytes, a.bytes)
}

// A spreadsheet takes a serial that's all digits for a number, and may drop its leading zeros.
pub fn without_leading_zeros(serial: Serial) -> Serial {
  if not serial.bytes.all(byte => byte.is_digit()) { return serial }
  digits = serial.trim_start_chars("0")
  if digits.is_empty() { "0" } else { digits }
}

pub proof fn only_zeros_are_ignored() {
  claim every a: Serial {
    every b: Serial {
      (without_leading_zeros(a) == without_leading_zeros(b))
        == (a == b or differ_only_in_zeros(a, b))
    }
  }
}

fn is_header(row: [Text]) -> Bool {
  row.size >= 2 and row[0].trim().equals_no_case_ascii("serial")
}

fn read_header(row: [Text]) -> List<Hertz> {
  if not is_header(row) { fail Problem.no_header }

  var frequencies = Set<Hertz>()
  for cell in row[1..] {
    number = Number.read(cell.trim()) else fail Problem.bad_frequency(cell)
    frequency = Hertz.of(number) else fail Problem.bad_frequency(cell)
    if frequencies.has(frequency) { fail Problem.repeated_frequency(cell) }
    frequencies.add(frequency)
  }

  frequencies.keys()
}

fn read_level(cell: Str) -> Level {
  number = Decibels.read(cell.trim()) else fail Problem.bad_level(cell)
  Level.of(number) else fail Problem.bad_level(cell)
}

fn read_driver(row: [Text], frequency_count: Size) -> (Serial, Curve) {
  expected = frequency_count + 1
  if row.size != expected { fail Problem.wrong_cell_count(expected, row.size) }
  serial = read_serial(row[0]) else fail Problem.bad_serial(row[0])
  (serial, row[1..].map(cell => read_level(cell)))
}

fn read_rows(edit reader: csv.Reader) -> Batch {
  if not reader.next() { fail Problem.no_header }
  frequencies = read_header(reader.row)

  var by_serial = Map<Serial, Curve>()
  while reader.next() {
    // A spreadsheet may export rows that only have commas.
    if reader.row.all(cell => cell.is_blank()) { continue }

    // Low frequencies would pass for levels, and the rows below may have other columns.
    if is_header(reader.row) { fail Problem.second_header }
    (serial, curve) = read_driver(reader.row, frequencies.size)
    if by_serial.has(serial) { fail Problem.repeated_serial(serial) }
    by_serial[serial] = curve
  }

  Batch { frequencies, curves: by_serial }
}

pub fn parse(text: Str) -> Batch fails BadLine {
  var reader = csv.reader(text, ',')
  read_rows(edit reader) catch e {
    match e {
      csv.ParseError(error) => fail BadLine { line: error.line, problem: :not_csv(error.kind) }
      Problem(problem) => fail BadLine { line: reader.line, problem }
    }
  }
}
