// Decides which of the waiting drivers to pair.
import time { Date }
import ./curves { Curve, Tolerance, agree, gap_within }
import ./measurements { Serial }
import ./production { Outlook, Recent }
import ./stock { Stock }

data Turn { serial: Serial, outlook: Outlook }

spec fn fits(stock: Stock, serial: Serial, levels: Curve, tolerance: Tolerance) -> Bool {
  stock.drivers.get(serial) is some(driver) and agree(levels, driver.levels, tolerance)
}

// Returns the waiting driver that's closest to `levels`, of the allowed candidates that are within
// the standard tolerance. A tie goes to the earlier candidate.
fn closest(
  stock: Stock,
  levels: Curve,
  candidates: [Serial],
  is_allowed: fn(Serial) -> Bool,
) -> Serial? {
  claim if result is some(found) {
    stock.is_waiting(found)
      and is_allowed(found)
      and fits(stock, found, levels, stock.policy.tolerances.standard)
  }

  var best: Serial? = none, best_gap = stock.policy.tolerances.standard
  for serial in candidates {
    driver = stock.drivers[serial]
    if driver.place is not :shelf { continue }
    gap = gap_within(levels, driver.levels, best_gap) else continue
    if (best is none or gap < best_gap) and is_allowed(serial) { (best, best_gap) = (serial, gap) }
  }

  best
}

// Returns the order in which drivers choose: the most unusual first, and otherwise as on the shelf.
fn turns(stock: Stock, shelf: [Serial], today: Date) -> List<Turn> {
  recent = Recent(stock, today)
  shelf
    .map(serial => Turn { serial, outlook: recent.outlook(serial, stock.drivers[serial].levels) })
    .sorted_by(turn => turn.outlook.lookalikes)
}

// Gives each waiting driver a turn to take its closest partner.
pub fn pair_waiting(edit stock: Stock, today: Date) {
  shelf = stock.waiting()
  for Turn { serial, .. } in turns(stock, shelf, today) {
    if not stock.is_waiting(serial) { continue }
    levels = stock.drivers[serial].levels
    partner = closest(stock, levels, shelf, other => other != serial) else continue
    stock.pair(serial, partner, today)
  }
}
