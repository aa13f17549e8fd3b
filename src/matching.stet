// Decides which of the waiting drivers to pair. premium_day.stet has the other kind of day.
import time { Date }
import ./curves { Curve, Tolerance, agree, gap_within }
import ./measurements { Serial }
import ./production { Outlook, Recent }
import ./stock { Order, Stock, only_makes_pairs, suits }

pub type WaitReason =
  | no_partner
  | held(offer: Serial, Outlook)
  | partner_held(Serial)
  | premium_only(offer: Serial)

// The waiting driver that's closest to a survivor, and whether it has the grade that's needed.
pub type Substitute = suits(Serial) | only_standard(Serial) | nothing_fits

pub data Turn { serial: Serial, outlook: Outlook }

// Returns the waiting driver that's closest to `levels`, of the allowed candidates that are within
// the standard tolerance. A tie goes to the earlier candidate.
pub fn closest(
  stock: Stock,
  levels: Curve,
  candidates: [Serial],
  is_allowed: fn(Serial) -> Bool,
) -> Serial? {
  claim if result is some(found) {
    stock.is_waiting(found)
      and is_allowed(found)
      and fits(stock, found, levels, stock.policy.tolerances.standard)
  }

  claim every serial in candidates {
    if stock.is_waiting(serial) and is_allowed(serial) {
      is_no_closer(stock, levels, serial, result)
    }
  }

  var best: Serial? = none, best_gap = stock.policy.tolerances.standard
  for at, serial in candidates {
    invariant best_gap <= stock.policy.tolerances.standard
    invariant if best is some(found) {
      every tolerance: Tolerance {
        fits(stock, found, levels, tolerance) == (best_gap <= tolerance)
      }
    } else {
      best_gap == stock.policy.tolerances.standard
    }

    invariant every seen in candidates[..at] {
      if stock.is_waiting(seen) and is_allowed(seen) { is_no_closer(stock, levels, seen, best) }
    }

    driver = stock.drivers[serial]
    if driver.place is not :shelf { continue }
    gap = gap_within(levels, driver.levels, best_gap) else continue
    if (best is none or gap < best_gap) and is_allowed(serial) { (best, best_gap) = (serial, gap) }
  }

  best
}

// A customer comes before a hoped-for pair, so this may choose a driver that's being held.
pub fn find_substitute(stock: Stock, order: Order, shelf: [Serial]) -> Substitute {
  proved require every serial, _ in stock.drivers {
    if stock.is_waiting(serial) { shelf.has(serial) }
  }

  claim if result is :suits(found) {
    stock.is_waiting(found) and suits(order, stock.drivers[found].levels, stock.policy.tolerances)
  }

  claim every spare, driver in stock.drivers {
    if driver.place is :shelf {
      if result is :suits(found) {
        is_no_closer(stock, order.levels, spare, found)
      } else {
        not suits(order, driver.levels, stock.policy.tolerances)
      }
    }
  }

  found = closest(stock, order.levels, shelf, _ => true) else return :nothing_fits
  grade = stock.policy.tolerances.grade(order.levels, stock.drivers[found].levels)
  if order.grade is :premium and grade != :premium { :only_standard(found) } else { :suits(found) }
}

// Returns the order in which drivers choose: the most unusual first, and otherwise as on the shelf.
pub fn turns(stock: Stock, shelf: [Serial], today: Date) -> List<Turn> {
  claim every serial in shelf {
    any turn in result { turn.serial == serial }
  }

  recent = Recent(stock, today)
  shelf
    .map(serial => Turn { serial, outlook: recent.outlook(serial, stock.drivers[serial].levels) })
    .sorted_by(turn => turn.outlook.lookalikes)
}

// Whether a premium partner can be expected by the day that this driver becomes overdue.
fn is_worth_holding(stock: Stock, turn: Turn, today: Date) -> Bool {
  claim if result { not stock.is_overdue(turn.serial, today) }

  days_to_partner = turn.outlook.days_to_premium_partner() else return false
  stock.days_waited(turn.serial, today) + days_to_partner <= stock.policy.wait_days
}

// Pairs the shelf on a usual day. Each waiting driver gets a turn, in which it takes its closest
// partner or is held for a better one. Only an overdue driver may take one that's held.
pub fn pair_waiting(edit stock: Stock, today: Date) {
  claim no_overdue_pair_waits(stock, today) and overdue_have_no_partner(stock, today)
  claim only_makes_pairs(old stock, stock)

  shelf = stock.waiting()
  queue = turns(stock, shelf, today)
  var held = Set<Serial>()
  for at, turn in queue {
    invariant every serial, _ in stock.drivers {
      if stock.is_waiting(serial) { shelf.has(serial) }
    }

    invariant every done in queue[..at] {
      if is_overdue_on_shelf(stock, done.serial, today) {
        has_no_partner(stock, done.serial, stock.policy.tolerances.standard)
      }
    }

    serial = turn.serial
    if not stock.is_waiting(serial) { continue }

    levels = stock.drivers[serial].levels
    is_overdue = stock.is_overdue(serial, today)
    offer = closest(
      stock,
      levels,
      shelf,
      other => other != serial and (is_overdue or not held.has(other)),
    )
    is_premium = offer is some(other)
      and stock.policy.tolerances.grade(levels, stock.drivers[other].levels) == :premium

    if not is_premium and is_worth_holding(stock, turn, today) {
      held.add(serial)
    } else if offer is some(partner) {
      stock.pair(serial, partner, today)
    }
  }
}

// Says why each driver is still on the shelf, after that day's `pair_waiting`.
pub fn wait_reasons(
  stock: Stock,
  today: Date,
  is_premium_only: Bool,
) -> List<(Serial, WaitReason)> {
  shelf = stock.waiting()
  recent = Recent(stock, today)
  shelf.map(serial => {
    levels = stock.drivers[serial].levels
    offer =
      closest(stock, levels, shelf, other => other != serial) else return (serial, :no_partner)
    if is_premium_only { return (serial, :premium_only(offer)) }
    outlook = recent.outlook(serial, levels)
    is_held = is_worth_holding(stock, Turn { serial, outlook }, today)
    (serial, if is_held { :held(offer, outlook) } else { :partner_held(offer) })
  })
}

pub spec fn fits(stock: Stock, serial: Serial, levels: Curve, tolerance: Tolerance) -> Bool {
  stock.drivers.get(serial) is some(driver) and agree(levels, driver.levels, tolerance)
}

// `best` meets every tolerance that `serial` does, up to the standard one.
pub spec fn is_no_closer(stock: Stock, levels: Curve, serial: Serial, best: Serial?) -> Bool {
  every tolerance: Tolerance {
    if tolerance <= stock.policy.tolerances.standard and fits(stock, serial, levels, tolerance) {
      best is some(found) and fits(stock, found, levels, tolerance)
    }
  }
}

// The driver was measured long enough ago to be overdue, whether or not it has been paired since.
pub spec fn is_overdue_by_date(stock: Stock, serial: Serial, today: Date) -> Bool {
  stock.drivers.get(serial) is some(driver)
    and today.day_number() - driver.measured.day_number() >= stock.policy.wait_days
}

pub spec fn is_overdue_on_shelf(stock: Stock, serial: Serial, today: Date) -> Bool {
  stock.drivers.get(serial)?.place is some(:shelf) and is_overdue_by_date(stock, serial, today)
}

pub spec fn has_no_partner(stock: Stock, serial: Serial, tolerance: Tolerance) -> Bool {
  stock.drivers.get(serial) is some(driver) and every other, candidate in stock.drivers {
    if other != serial and candidate.place is :shelf {
      not agree(driver.levels, candidate.levels, tolerance)
    }
  }
}

// An overdue driver is only left waiting if nothing else on the shelf fits it.
pub spec fn overdue_have_no_partner(stock: Stock, today: Date) -> Bool {
  every serial, _ in stock.drivers {
    if is_overdue_on_shelf(stock, serial, today) {
      has_no_partner(stock, serial, stock.policy.tolerances.standard)
    }
  }
}

pub spec fn has_no_overdue_partner(stock: Stock, serial: Serial, today: Date) -> Bool {
  stock.drivers.get(serial) is some(driver) and every other, candidate in stock.drivers {
    if other != serial and is_overdue_on_shelf(stock, other, today) {
      not agree(driver.levels, candidate.levels, stock.policy.tolerances.standard)
    }
  }
}

// Two overdue drivers that could be paired aren't both waiting.
pub spec fn no_overdue_pair_waits(stock: Stock, today: Date) -> Bool {
  every serial, _ in stock.drivers {
    if is_overdue_on_shelf(stock, serial, today) { has_no_overdue_partner(stock, serial, today) }
  }
}
