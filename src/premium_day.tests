import ./matching { run_day }
import ./samples { batch, day, stock_of }

test "on a premium-only day, a standard partner stays free for a premium pair" {
  var usual = stock_of("C,90 D,90.8 E,91.2 F,80 G,81"), stock = copy usual
  expect run_day(edit usual, 1) == ["C+D standard", "F+G standard"]
  expect run_day(edit stock, 1, is_premium_only: true) == ["E+D premium"]
  expect run_day(edit stock, 1) == ["F+G standard"]
}

test "a premium-only day pairs two drivers as standard once both are overdue, and no sooner" {
  var stock = stock_of("A,90")
  expect run_day(edit stock, 2, "B,91", is_premium_only: true).is_empty()
  expect run_day(edit stock, 6, is_premium_only: true).is_empty()  // Only A is overdue.
  expect run_day(edit stock, each(7, 100_000), is_premium_only: true) == ["A+B standard"]
}

test "on a premium-only day, two overdue drivers aren't paired if that would cost a premium pair" {
  // A chooses first, and B is all that fits it.
  var stock = stock_of("A,90 B,90.8")
  expect run_day(edit stock, 6, "C,91.2", is_premium_only: true) == ["C+B premium"]
}

test "on a premium-only day, an overdue driver passes over a newer standard partner" {
  var stock = stock_of("A,90 B,91")
  expect run_day(edit stock, 6, "M,91.6 N,89.4", is_premium_only: true) == ["A+B standard"]
}

test "on a premium-only day, overdue drivers choose last, the more unusual first" {
  var stock = stock_of("A,90 B,91 C,90.9")
  _ = stock.admit(batch("D,91"), day(2))
  expect run_day(edit stock, 6, "N,89.4 O,88.8", is_premium_only: true)
    == ["B+D premium", "C+A standard"]
  expect stock.waiting() == ["N", "O"]
}
