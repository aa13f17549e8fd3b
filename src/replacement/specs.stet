// The terms of replacement.stet's claims. They share no code with the checks that they describe.
part of replacement

// The request names a pair that can be repaired, and there are levels to match its survivor by.
spec fn is_valid(stock: Stock, request: Request) -> Bool {
  survivor_of(stock, request) is some(survivor) and levels_now(stock, request, survivor) is not none
}

// This is none unless the request names a pair that can be repaired.
spec fn survivor_of(stock: Stock, request: Request) -> Serial? {
  if request.survivor is some(named) {
    return if is_unrecorded(stock, request.failed, named) { named } else { none }
  }

  ticket = try sold_as(stock, request)
  if is_on_order(stock, request.failed) { return none }
  if ticket.first == request.failed { ticket.second } else { ticket.first }
}

// The ticket of the failed driver's pair, if that's current and on record.
spec fn sold_as(stock: Stock, request: Request) -> Ticket? {
  some(:paired(number)) = stock.drivers.get(request.failed)?.place else return none
  stock.tickets[number - 1]
}

spec fn may_be_standard(stock: Stock, request: Request) -> Bool {
  request.allows_standard or sold_as(stock, request)?.grade == :standard
}

// How the survivor measures: by the fresh file if there's one, and otherwise as on record. It's
// none if that file or record is of no use.
spec fn levels_now(stock: Stock, request: Request, survivor: Serial) -> Curve? {
  batch = request.remeasured else {
    return if is_in_doubt(stock, survivor) { none } else { stock.drivers.get(survivor)?.levels }
  }

  levels = try batch.curves.get(survivor)
  if accepts_for_repair(stock, batch) and not is_outdated(stock, survivor, levels) {
    levels
  } else {
    none
  }
}

// Since the driver's last ticket, an order was cancelled that had it as failed, or at other levels.
spec fn is_in_doubt(stock: Stock, serial: Serial) -> Bool {
  stock.drivers.get(serial) is some(driver) and any past in stock.cancelled {
    driver.place == :paired(past.ticket)
      and (past.order.failed == serial
        or (past.order.survivor == serial and past.order.levels != driver.levels))
  }
}

// The row is retired, and is neither the driver's record nor from an order that was cancelled since
// its last ticket. A driver that isn't on record has no such row.
spec fn is_outdated(stock: Stock, serial: Serial, levels: Curve) -> Bool {
  stock.drivers.get(serial) is some(driver)
    and stock.is_retired(serial, levels)
    and driver.levels != levels
    and not any past in stock.cancelled {
      driver.place == :paired(past.ticket)
        and past.order.survivor == serial
        and past.order.levels == levels
    }
}

// Whether this waiting driver could be the survivor's new partner.
spec fn would_do(stock: Stock, request: Request, spare: Serial) -> Bool {
  tolerances = stock.policy.tolerances
  stock.drivers.get(spare)?.place is some(:shelf)
    and survivor_of(stock, request) is some(survivor)
    and levels_now(stock, request, survivor) is some(levels)
    and fits(
      stock,
      spare,
      levels,
      if may_be_standard(stock, request) { tolerances.standard } else { tolerances.premium },
    )
}

spec fn asks_for(stock: Stock, request: Request, order: Order) -> Bool {
  order.failed == request.failed
    and order.survivor == survivor_of(stock, request)
    and order.levels == levels_now(stock, request, order.survivor)
    and (order.grade is :standard) == may_be_standard(stock, request)
}

// Every new ticket and every new order has levels for its survivor that can be trusted.
pub spec fn goes_by_trusted_levels(was: Stock, now: Stock, fresh: Batch?) -> Bool {
  (every at in was.tickets.size..now.tickets.size {
    survivor = now.tickets[at].first
    now.drivers.get(survivor) is some(driver) and is_trusted(was, fresh, survivor, driver.levels)
  })
    and every number, order in now.orders {
      was.orders.has(number) or is_trusted(was, fresh, order.survivor, order.levels)
    }
}

// The levels are the fresh file's and aren't outdated, or with no file are a record that's in no
// doubt.
spec fn is_trusted(stock: Stock, fresh: Batch?, survivor: Serial, levels: Curve) -> Bool {
  if fresh is some(batch) {
    batch.curves.get(survivor) == levels and not is_outdated(stock, survivor, levels)
  } else {
    stock.drivers.get(survivor)?.levels == levels and not is_in_doubt(stock, survivor)
  }
}

// If the pair had no record, any row that the fresh file has for its failed driver is retired.
spec fn retires_failed_row(stock: Stock, request: Request) -> Bool {
  if request.survivor is not none and request.remeasured is some(batch) {
    retires_rows_of(stock, batch, request.failed)
  }
}

// The order is what the request asked for, and no driver's record has changed.
spec fn opens_order(
  was: Stock,
  now: Stock,
  request: Request,
  number: OrderNumber,
  today: Date,
) -> Bool {
  request.may_order
    and now.orders.get(number) is some(order)
    and asks_for(was, request, order)
    and order.date == today
    and now.tickets == was.tickets
    and every serial, driver in was.drivers { now.drivers.get(serial) == driver }
}

// Only the failed driver's pair has ended, and one ticket has been written in its place.
spec fn repairs_pair(was: Stock, now: Stock, request: Request, today: Date) -> Bool {
  other_pairs_stand(was, now, request.failed)
    and now.drivers.get(request.failed)?.place is some(:failed)
    and now.tickets.size == was.tickets.size + 1
    and now.tickets.last() is some(written)
    and written.first == survivor_of(was, request)
    and was.is_waiting(written.second)
    and written.replaces == request.failed
    and written.order is none
    and written.date == today
    and now.drivers.get(written.first) is some(survivor)
    and survivor.place == :paired(now.tickets.size)
    and survivor.levels == levels_now(was, request, written.first)
    and records_replacement(was.drivers, now.drivers, request.failed, written)
}

// The last ticket gives the survivor the best partner that it could have had.
spec fn chooses_well(was: Stock, now: Stock, request: Request) -> Bool {
  now.tickets.last() is some(written)
    and now.drivers.get(written.first) is some(survivor)
    // Nothing on the shelf was closer.
    and (every spare, driver in was.drivers {
      if driver.place is :shelf { is_no_closer(was, survivor.levels, spare, written.second) }
    })
    // A customer who paid for premium isn't given less by accident.
    and (written.grade is :premium or may_be_standard(was, request))
    // The new pair's grade is judged by its levels on record, so those have to be the freshest.
    and if request.remeasured is some(batch) {
      every serial, levels in batch.curves {
        if written.has(serial) { now.drivers.get(serial)?.levels == levels }
      }
    }
}
