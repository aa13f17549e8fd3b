// Why the longer changes keep the rules. The steps only guide the prover, and add no rule.
part of stock

// Recording a pair first breaks no rule, if what follows keeps its levels and adds nobody else.
pub proof fn rules_hold_after_recording(was: Stock, recorded: Stock, now: Stock) {
  require only_records_pair(was, recorded) and keeps_rules(recorded, now)
  require now.frequencies == recorded.frequencies
  require every serial, _ in now.drivers { recorded.drivers.has(serial) }
  require every serial, driver in recorded.drivers {
    was.drivers.has(serial) or now.drivers.get(serial)?.levels == driver.levels
  }

  claim keeps_rules(was, now)

  prove keeps_pairs(was, now)
  prove every serial, _ in was.drivers { keeps_driver(was, now, serial) }
  prove adds_no_second_spelling(was.drivers, now.drivers)
  prove retires_what_it_drops(was, now)
  prove retires_nothing_else(was, now)
  prove keeps_retired_out(was, now)
  prove if customers_come_first(was, was) { customers_come_first(recorded, recorded) }
  prove if customers_come_first(recorded, now) { customers_come_first(was, now) }
  prove fills_each_once(was, now)
}

// A replacement's ticket breaks no rule. One that fills an order also has to close it.
proof fn rules_hold_after_replacing(was: Stock, now: Stock, failed: Serial, written: Ticket) {
  require identical(now, Stock {
    ..was,
    drivers: now.drivers,
    tickets: now.tickets,
    retired: now.retired,
  })

  require now.tickets == was.tickets + [written] and written.replaces == failed
  require was.is_waiting(written.second)
  require was.drivers.get(failed)?.place is some(:paired(_) | :unticketed(_))
  require written.first == was.partner_of(failed)
  require every serial: Serial {
    serial == failed or written.has(serial) or now.drivers.get(serial) == was.drivers.get(serial)
  }

  require now.drivers.get(failed) == Driver { ..was.drivers[failed], place: :failed }
  require now.drivers.get(written.second)
    == Driver { ..was.drivers[written.second], place: :paired(now.tickets.size) }
  require now.drivers.get(written.first) is some(survivor)
    and survivor == Driver {
      ..was.drivers[written.first],
      levels: survivor.levels,
      place: :paired(now.tickets.size),
    }

  require every past: Measurement {
    earlier = was.drivers[written.first].levels
    now.retired.has(past)
      == (was.retired.has(past)
        or (past == Measurement(written.first, earlier)
          and now.drivers[written.first].levels != earlier))
  }

  claim other_pairs_stand(was, now, failed)
  claim records_replacement(was.drivers, now.drivers, failed, written)
  claim keeps_records(was, now, :nothing)
  claim if written.order is none { keeps_rules(was, now) }

  prove other_pairs_stand(was, now, failed)
  prove repair_of(was, now, written.first) == written
  prove keeps_pairs(was, now)
  prove every serial, _ in was.drivers { keeps_driver(was, now, serial) }
  prove every serial, _ in now.drivers { was.drivers.has(serial) }
  prove retires_what_it_drops(was, now)
  prove retires_nothing_else(was, now)
  prove keeps_retired_out(was, now)
  prove keeps_records(was, now, :nothing)
  prove if written.order is none { keeps_orders(was, now, :nothing) }
  prove if customers_come_first(was, was) { customers_come_first(was, now) }
}

// Filling one more order breaks no rule.
pub proof fn rules_hold_after_filling(was: Stock, before: Stock, now: Stock, number: OrderNumber) {
  require keeps_rules(was, before) and only_fills_orders(was, before)
  require keeps_rules(before, now) and fills_one(before, now, number)
  claim keeps_rules(was, now) and only_fills_orders(was, now)

  prove keeps_records(was, before, :nothing) and keeps_orders(was, before, :nothing) by {
    unfold keeps_rules_except(was, before, :nothing)
  }

  prove keeps_records(before, now, :nothing) and keeps_orders(before, now, :nothing)

  spec order = before.orders[number]
  prove was.orders.get(number) == order
  prove was.drivers.get(order.survivor) == before.drivers[order.survivor]
  prove every past in before.retired {
    every other, _ in was.orders {
      if supersedes(was, before, other, past) { supersedes(was, now, other, past) }
    }
  }

  prove every past in now.retired {
    before.retired.has(past) or supersedes(was, now, number, past)
  }

  prove only_fills_orders(was, now)
  prove keeps_pairs(was, now)
  prove every serial, _ in was.drivers { keeps_driver(was, now, serial) }
  prove retires_what_it_drops(was, now)

  filling_only_retires_survivors(was, now)
  prove retires_nothing_else(was, now)
  prove keeps_retired_out(was, now)
  prove keeps_orders(was, now, :nothing)
}

// What filling orders retires is the earlier record of a driver that had left the shelf.
pub proof fn filling_only_retires_survivors(was: Stock, now: Stock) {
  require retires_only_survivors(was, now)
  require every number, order in was.orders {
    now.orders.has(number) or is_filled(was, now, number, order)
  }

  claim every past in now.retired {
    was.retired.has(past) or any serial, driver in was.drivers {
      past == Measurement(serial, driver.levels)
        and driver.place is not :shelf
        and now.drivers.get(serial)?.levels != driver.levels
    }
  }
}
