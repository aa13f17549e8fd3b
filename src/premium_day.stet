// Pairs the shelf on a day when no standard cabinets are built. Nobody is held on such a day.
import time { Date }
import ./matching {
  Turn, closest, has_no_overdue_partner, has_no_partner, is_no_closer, is_overdue_by_date,
  is_overdue_on_shelf, no_overdue_pair_waits,
}
import ./measurements { Serial }
import ./stock { Stock, only_makes_pairs }

// Gives each waiting driver a turn, in which it takes its closest partner if that makes a premium
// pair.
pub fn pair_waiting(edit stock: Stock, today: Date) {
  claim no_overdue_pair_waits(stock, today) and no_premium_pair_waits(stock)
  claim is_premium_day(stock, (old stock.tickets).size, today)
  claim only_makes_pairs(old stock, stock)

  shelf = stock.waiting()
  queue = matching.turns(stock, shelf, today)
  for at, turn in queue {
    invariant every serial, _ in stock.drivers {
      if stock.is_waiting(serial) { shelf.has(serial) }
    }

    invariant every number in (old stock.tickets).size..stock.tickets.size {
      stock.tickets[number].grade is :premium
    }

    invariant every done in queue[..at] {
      if stock.is_waiting(done.serial) {
        has_no_partner(stock, done.serial, stock.policy.tolerances.premium)
      }
    }

    serial = turn.serial
    if not stock.is_waiting(serial) { continue }

    levels = stock.drivers[serial].levels
    partner = closest(stock, levels, shelf, other => other != serial) else continue
    if stock.policy.tolerances.grade(levels, stock.drivers[partner].levels) == :premium {
      stock.pair(serial, partner, today)
    }
  }

  // Two overdue drivers that could be paired are never both left waiting, even on such a day. This
  // comes last, so that it costs no premium pair.
  pair_overdue(edit stock, shelf, queue, today)
}

// Gives each overdue driver that's still waiting another turn, in which it takes the closest one
// that's overdue too.
fn pair_overdue(edit stock: Stock, shelf: [Serial], queue: [Turn], today: Date) {
  proved require every serial, _ in stock.drivers {
    if stock.is_waiting(serial) {
      shelf.has(serial) and any turn in queue { turn.serial == serial }
    }
  }

  claim no_overdue_pair_waits(stock, today)
  claim is_premium_day(stock, (old stock.tickets).size, today)
  claim only_makes_pairs(old stock, stock)

  for at, turn in queue {
    invariant only_makes_pairs(old stock, stock)
    invariant is_premium_day(stock, (old stock.tickets).size, today)
    invariant every serial, _ in stock.drivers {
      if stock.is_waiting(serial) { shelf.has(serial) }
    }

    invariant every done in queue[..at] {
      if is_overdue_on_shelf(stock, done.serial, today) {
        has_no_overdue_partner(stock, done.serial, today)
      }
    }

    serial = turn.serial
    if not stock.is_waiting(serial) or not stock.is_overdue(serial, today) { continue }

    levels = stock.drivers[serial].levels
    offer =
      closest(stock, levels, shelf, other => other != serial and stock.is_overdue(other, today))
    prove every other, _ in stock.drivers {
      if other != serial and is_overdue_on_shelf(stock, other, today) {
        shelf.has(other)
          and stock.is_overdue(other, today)
          and is_no_closer(stock, levels, other, offer)
      }
    }

    if offer is some(partner) { stock.pair(serial, partner, today) }
  }
}

// Two drivers that would make a premium pair aren't both waiting.
pub spec fn no_premium_pair_waits(stock: Stock) -> Bool {
  every serial, driver in stock.drivers {
    if driver.place is :shelf {
      has_no_partner(stock, serial, stock.policy.tolerances.premium)
    }
  }
}

// After the first `earlier_tickets`, a standard ticket fills an order or is for two overdue
// drivers.
pub spec fn is_premium_day(stock: Stock, earlier_tickets: Size, today: Date) -> Bool {
  every at in earlier_tickets..stock.tickets.size {
    ticket = stock.tickets[at]
    ticket.grade is :premium
      or ticket.order is not none
      or (is_overdue_by_date(stock, ticket.first, today)
        and is_overdue_by_date(stock, ticket.second, today))
  }
}
