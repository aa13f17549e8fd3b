// How model.tests and harm.tests draw a request and make it. Each judges the outcome by itself.
import random
import time { Date }
import ./replacement { Request }
import ./stock { Stock }

// Levels are in quarters of a dB, so premium is 2 and standard is 4.
pub type Quarters = Int where 0 <= it <= 11

pub data Terms { allows_standard: Bool, may_order: Bool = false }

pub type Answer = refused | ticket | order(Int)

// One request in `odds` allows a standard partner, and all but one in `odds` may open an order.
pub fn some_terms(edit rng: random.Rng, odds: Int) -> Terms {
  Terms { allows_standard: rng.below(odds) == 0, may_order: rng.below(odds) > 0 }
}

pub fn ask(edit stock: Stock, asked: Request, terms: Terms, today: Date) -> Answer {
  request = Request { ..asked, allows_standard: terms.allows_standard, may_order: terms.may_order }
  opened = replacement.replace_driver(edit stock, request, today) catch _ { return :refused }
  if opened is some(number) { :order(number) } else { :ticket }
}
