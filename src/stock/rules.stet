// What every save must keep. Each rule compares the stock as it was with the stock as it is now.
part of stock

// What a command was asked to take away, which is its one exception to the rules.
pub spec type Removal = nothing | withdrawal(Serial) | cancellation(Int)

pub spec fn keeps_rules(was: Stock, now: Stock) -> Bool { keeps_rules_except(was, now, :nothing) }

// main.stet claims this of every save.
pub spec fn keeps_rules_except(was: Stock, now: Stock, asked: Removal) -> Bool {
  opaque
  keeps_records(was, now, asked)
    and keeps_orders(was, now, asked)
    // A new shelf has no orders, and nor has one from before there were any. So this always
    // applies.
    and if customers_come_first(was, was) { customers_come_first(was, now) }
}

// These rules also hold after each step of a command, so Stock claims them of its methods.
pub spec fn keeps_records(was: Stock, now: Stock, asked: Removal) -> Bool {
  // The tolerances that a pair was sold under never move, and nor do the days that a driver waits.
  now.policy == was.policy
    // A level on record never comes to stand for another frequency.
    and (was.drivers.is_empty() or now.frequencies == was.frequencies)
    // A ticket is never changed or taken back.
    and was.tickets.is_prefix_of(now.tickets)
    and keeps_pairs(was, now)
    and (every serial, _ in was.drivers {
      keeps_driver(was, now, serial) or may_leave_record(was, serial, asked)
    })
    and adds_no_second_spelling(was.drivers, now.drivers)
    and invents_no_driver(was.drivers, now.drivers)
    and retires_what_it_drops(was, now)
    and retires_nothing_else(was, now)
    and keeps_retired_out(was, now)
    and keeps_cancellations(was, now, asked)
}

// An order stays open and unchanged until it's filled or cancelled.
spec fn keeps_orders(was: Stock, now: Stock, asked: Removal) -> Bool {
  fills_each_once(was, now) and reuses_no_number(was, now) and every number, order in was.orders {
    now.orders.get(number) == order
      or is_filled(was, now, number, order)
      or asked == :cancellation(number)
  }
}

// No pair has ended, except by a new ticket that replaces one of its drivers.
pub spec fn keeps_pairs(was: Stock, now: Stock) -> Bool {
  every ticket in was.tickets {
    if has_ended(ticket, now.drivers) and not has_ended(ticket, was.drivers) {
      repair_of(was, now, ticket.first)?.replaces == ticket.second
        or repair_of(was, now, ticket.second)?.replaces == ticket.first
    }
  }
}

// The driver is on record as it was measured, though a new ticket's survivor may have fresh levels.
pub spec fn keeps_driver(was: Stock, now: Stock, serial: Serial) -> Bool {
  was.drivers.get(serial) is some(driver)
    and now.drivers.get(serial) is some(kept)
    and kept.measured == driver.measured
    and kept.is_production == driver.is_production
    and (kept.levels == driver.levels or repair_of(was, now, serial) is not none)
}

// The driver's current ticket, if that's a new one on which it's the survivor.
pub spec fn repair_of(was: Stock, now: Stock, survivor: Serial) -> Ticket? {
  some(:paired(number)) = now.drivers.get(survivor)?.place else return none
  written = try now.tickets.get(number - 1)
  is_repair = written.replaces is not none and written.first == survivor
  if is_repair and number > was.tickets.size { written } else { none }
}

// Only a waiting driver can be withdrawn, and a cancellation only removes a pair that had no
// record.
spec fn may_leave_record(was: Stock, serial: Serial, asked: Removal) -> Bool {
  match was.drivers.get(serial)?.place {
    some(:shelf) => asked == :withdrawal(serial)
    some(:unticketed(_)) => order_to_cancel(was, asked) is some(order) and order.has(serial)
    else => false
  }
}

spec fn order_to_cancel(was: Stock, asked: Removal) -> Order? {
  if asked is :cancellation(number) and number >= 1 { was.orders.get(number) } else { none }
}

// No new serial differs only in leading zeros from another on record. An older shelf may already
// have both 007 and 7.
pub spec fn adds_no_second_spelling(was: Map<Serial, Driver>, now: Map<Serial, Driver>) -> Bool {
  every serial, _ in now {
    was.has(serial) or every other, _ in now { not differ_only_in_zeros(serial, other) }
  }
}

// No serial that a spreadsheet invented joins production, which is the only way onto the shelf. An
// older shelf may already have a driver called AVERAGE.
pub spec fn invents_no_driver(was: Map<Serial, Driver>, now: Map<Serial, Driver>) -> Bool {
  every serial, driver in now {
    was.has(serial) or not driver.is_production or not is_invented(serial)
  }
}

// A measurement that leaves the record is retired.
pub spec fn retires_what_it_drops(was: Stock, now: Stock) -> Bool {
  every serial, driver in was.drivers {
    driver.levels.is_empty()
      or now.drivers.get(serial)?.levels == driver.levels
      or now.is_retired(serial, driver.levels)
  }
}

// Nothing else is retired, apart from a closed order's measurement that isn't on record, and the
// row of a failed driver that has just come on record.
pub spec fn retires_nothing_else(was: Stock, now: Stock) -> Bool {
  every past in now.retired {
    was.retired.has(past)
      or is_for_new_failure(was, now, past)
      or (any serial, driver in was.drivers {
        past == Measurement(serial, driver.levels)
          and now.drivers.get(serial)?.levels != driver.levels
      })
      or any number, order in was.orders {
        past == Measurement(order.survivor, order.levels)
          and not now.orders.has(number)
          and now.drivers.get(order.survivor)?.levels != order.levels
      }
  }
}

// The measurement's driver has come on record with no levels, as the failed one of a pair.
spec fn is_for_new_failure(was: Stock, now: Stock, past: Measurement) -> Bool {
  any serial, driver in now.drivers {
    not was.drivers.has(serial)
      and driver.levels.is_empty()
      and past.serial == without_leading_zeros(serial)
  }
}

// A retired measurement stays retired while the shelf keeps its frequencies, and adds no driver
// to production, which is the only way onto the shelf.
pub spec fn keeps_retired_out(was: Stock, now: Stock) -> Bool {
  (now.frequencies != was.frequencies or every past in was.retired { now.retired.has(past) })
    and every serial, driver in now.drivers {
      was.drivers.has(serial)
        or not driver.is_production
        or not now.is_retired(serial, driver.levels)
    }
}

// Cancelling a ticketed pair's order adds it to those that are remembered, which never change.
spec fn keeps_cancellations(was: Stock, now: Stock, asked: Removal) -> Bool {
  if order_to_cancel(was, asked) is some(order)
      and was.drivers.get(order.survivor)?.place is some(:paired(ticket)) {
    now.cancelled == was.cancelled + [Cancellation { ticket, order }]
  } else {
    now.cancelled == was.cancelled
  }
}

// The order is closed, and its survivor is in a new pair, by its levels and at its grade or better.
pub spec fn is_filled(was: Stock, now: Stock, number: OrderNumber, order: Order) -> Bool {
  not now.orders.has(number)
    and repair_of(was, now, order.survivor) is some(written)
    and written.order == number
    and written.replaces == order.failed
    and (written.grade is :premium or order.grade is :standard)
    and now.drivers.get(order.survivor)?.levels == order.levels
    and now.drivers.get(order.failed)?.place is some(:failed)
}

// A new ticket only fills an order that was open and no longer is, and no other fills it too.
pub spec fn fills_each_once(was: Stock, now: Stock) -> Bool {
  every at in was.tickets.size..now.tickets.size {
    if now.tickets[at].order is some(number) {
      was.orders.get(number) is some(order)
        and not now.orders.has(number)
        and now.drivers.get(order.survivor)?.place is some(:paired(current))
        and current == at + 1
    }
  }
}

// A closed order is never opened again, and no other gets its number.
pub spec fn reuses_no_number(was: Stock, now: Stock) -> Bool {
  now.orders_opened >= was.orders_opened
    and every number, _ in now.orders { was.orders.has(number) or number > was.orders_opened }
}

// No open order would be suited by a driver that's waiting, or that has just been paired with
// another from the shelf.
pub spec fn customers_come_first(was: Stock, now: Stock) -> Bool {
  every _, order in now.orders {
    every _, driver in now.drivers {
      is_newly_paired = driver.place is :paired(number)
        and number > was.tickets.size
        and now.tickets[number - 1].replaces is none
      if driver.place is :shelf or is_newly_paired {
        not suits(order, driver.levels, now.policy.tolerances)
      }
    }
  }
}
