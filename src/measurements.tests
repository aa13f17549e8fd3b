fn complaint(text: Str) -> Text {
  _ = parse(text) catch e { return "{e}" }
  "it was accepted"
}

test "a spreadsheet's export is read" {
  batch = parse("\u{feff}Serial, 31.5,1000\r\n a-1 ,86.2, -3\r\n\r\n\"B2\",0.000001,90\r\n,,\r\n")
  expect batch.frequencies == [31.5, 1000]
  expect batch.curves.keys() == ["A-1", "B2"]
  expect batch.curves["A-1"] == [86.2, -3] and batch.curves["B2"] == [0.000001, 90]
}

expect parse("serial,100\n").curves.is_empty()

test "a file has to begin with its frequencies" {
  expect complaint(each("", "serial\n", "A,88,90\n"))
    == "line 1: expected a header such as serial,100,1000,10000"
  expect complaint("serial,100,100.0\n") == "line 1: 100.0 Hz has two columns"
  cell = each("0", "-5", "1k", "")
  expect parse("serial,{cell}\n") fails BadLine { line: 1, problem: :bad_frequency(_) }
}

test "a level is never guessed or rounded" {
  cell = each("", "NaN", "88 dB", "88.1234567", "1e-7", "1000.1", "-1000.1", "99999999999999999999")
  expect complaint("serial,100\nA,88\n\nB,{cell}\n")
    == "line 4: '{cell}' isn't a level in dB, from -1000 to 1000 with at most 6 decimals"
}

test "a row has one new serial and every level" {
  expect complaint("serial,100,200\nA,88\n") == "line 2: expected 3 cells, but found 2"
  expect complaint("serial,100\nA,88,5\n") == "line 2: expected 2 cells, but found 3"
  expect complaint("serial,100\nA,88\na,88\n") == "line 3: A is in this file twice"
  expect complaint("serial,100\n\"A,88\n") == "line 2: a quote isn't closed"
  cell = each("", "A 1", "É", "A\u{1b}")
  expect parse("serial,100\n{cell},88\n") fails BadLine { line: 2, problem: :bad_serial(_) }
}

test "a row with a blank cell is refused, and isn't skipped as an empty one" {
  expect parse("serial,100,200\n{each("A,88,", "A,,88", "A,,", ",88,88")}\n") fails BadLine {
    line: 2,
    ..,
  }
}

fn looks_invented(cell: Str) -> Bool { is_invented(read_serial(cell) else panic("it's a serial")) }

test "a spreadsheet's summaries and errors are recognised, whatever their case" {
  for cell in "Average avg Mean MEDIAN min Max StDev sum Total".words() {
    expect looks_invented(cell)
  }

  for cell in "#n/a #DIV/0! #Name? #REF! #! #?".words() { expect looks_invented(cell) }
}

test "a serial that only resembles a summary or an error is a serial" {
  for cell in "MAX1 AMIN AVERAGES STDEVP TOTAL: N/A # #7 #N/A1 #!7 REF! 7? A#7!".words() {
    expect not looks_invented(cell)
  }
}

test "a number in scientific notation is recognised, and no other serial with an E" {
  for cell in "2.02701E+11 2.02701e+11 1E+5 007.0E+05".words() { expect looks_invented(cell) }
  for cell in "1E5 1.5E5 1E-5 1.E+5 .5E+5 E+5 1E+ 1.2.3E+5 1E+5.0 1E+5E+5 -1E+5 A1E+5 1E+5A".words() {
    expect not looks_invented(cell)
  }
}

type Millionths = Int where -1_000_000_000 <= it <= 1_000_000_000
type Row = driver([Millionths; 5]) | empty | only_commas

fn level_text(level: Millionths) -> Text {
  "{if level < 0 { "-" } else { "" }}{level.abs() / 1_000_000}.{(level.abs() % 1_000_000).zero_pad(6)}"
}

// Every proof about tolerance starts from these levels.
test "every level is read exactly, for its own driver and frequency" (rows: List<Row>) {
  var file = "serial,50,20,31.5,8000,100\n", expected = List<Text>()
  for at, row in rows + [:empty, :only_commas, :driver([1_000_000_000, -1_000_000_000, 1, -1, 0])] {
    match row {
      :driver(levels) => {
        line = "W{at},{levels.map(level_text).join(",")}"
        expected.push(line)
        file += "{line}\n"
      }
      :empty => file += "\n"
      :only_commas => file += ",,,,,\n"
    }
  }

  batch = parse(file)
  expect batch.frequencies == [50, 20, 31.5, 8000, 100]
  expect batch.curves.map(
    (serial, curve) => "{serial},{curve.map(level => level.text()).join(",")}"
  ) == expected
}

// The ways in which one bench's file may differ from another's.
data Export { title: Title, frequencies: Frequencies, levels: List<[u8; 2]>, ends_last_line: Bool }

table Title | cell: Str {
  lower     | "serial"
  padded    | " Serial "
  quoted    | `"SERIAL"`
}

table Frequencies | left: Int | right: Int {
  bass            | 50        | 500
  swapped         | 500       | 50
  other_bass      | 40        | 1000
  treble          | 500       | 5000
}

test "joined files never invent a driver, or move a level to another frequency" (
  exports: List<Export>,
) {
  var file = "", measured = List<Text>()
  for bench, export in exports {
    (left, right) = (export.frequencies.left, export.frequencies.right)
    file += "{export.title.cell},{left},{right}"
    for at, levels in export.levels {
      serial = "W{bench}-{at}"
      file += "\n{serial},{levels[0]},{levels[1]}"
      measured += ["{serial} {left} Hz {levels[0]} dB", "{serial} {right} Hz {levels[1]} dB"]
    }

    if export.ends_last_line { file += "\n" }
  }

  batch = parse(file) catch _ {
    expect exports.size != 1
    return
  }

  var read = List<Text>()
  for serial, curve in batch.curves {
    for at, level in curve {
      hertz = batch.frequencies[at].text().without_trailing_zeros()
      read.push("{serial} {hertz} Hz {level.text().without_trailing_zeros()} dB")
    }
  }

  expect read == measured
}

test "a damaged file is read or refused, with no panic" (position: u16, new_byte: u8?) {
  var input = copy "serial,100,2000.5\r\n\"A-1\",86.25,-3\nB,1,2\n".bytes
  at = Int(position) % input.size
  if new_byte is some(byte) { input[at] = byte } else { input.truncate(at) }
  _ = complaint(input.utf8_lossy())
}
