// Replacements that the shelf couldn't meet when they were asked for.
part of stock

import ../refusals

// Orders are numbered from 1, in the order that they were opened.
pub type OrderNumber = Int where it >= 1

// What the survivor of a pair needs. The pair's own records don't change until it's filled.
pub data Order {
  date: Date,
  failed: Serial,
  survivor: Serial,
  levels: Curve,  // The survivor's, which may be fresher than its record.
  grade: Grade,   // The lowest that will do.
}

// A cancelled order for a ticketed pair. It counts for as long as that ticket is current.
pub data Cancellation { ticket: TicketNumber, order: Order }

pub fn Order.has(self, serial: Serial) -> Bool { @failed == serial or @survivor == serial }

// Returns the numbers of the open orders, lowest first.
pub fn Stock.open_orders(self) -> List<OrderNumber> {
  claim every number in result { @orders.has(number) }
  claim every number, _ in @orders { result.has(number) }

  @orders.keys().sorted()
}

// Whether an open order has this survivor, with these levels.
pub fn Stock.is_ordered_for(self, serial: Serial, levels: Curve) -> Bool {
  claim result == any _, order in @orders { order.survivor == serial and order.levels == levels }

  @orders.any((_, order) => order.survivor == serial and order.levels == levels)
}

// Returns the orders for this driver's pair that were cancelled since its last ticket.
pub fn Stock.cancelled_orders(self, serial: Serial) -> List<Order> {
  some(:paired(number)) = @drivers.get(serial)?.place else return []
  @cancelled.filter(past => past.ticket == number).map(past => past.order)
}

// Refuses a driver that's in an open order.
pub fn Stock.check_not_on_order(self, serial: Serial) {
  claim fails == is_on_order(self, serial)

  for number, order in @orders {
    if order.has(serial) { fail refusals.Refusal.on_order(serial, number) }
  }
}

pub fn Stock.add_order(edit self, order: Order) -> OrderNumber {
  proved require is_for_current_pair(order, @drivers) and order.levels.size == @frequencies.size
  proved require not is_on_order(self, order.failed)
  proved require every _, driver in @drivers {
    if driver.place is :shelf { not suits(order, driver.levels, @policy.tolerances) }
  }

  claim keeps_rules(old self, self)
  claim result == @orders_opened == old @orders_opened + 1 and @orders.get(result) == order
  claim every other: OrderNumber {
    other == result or @orders.get(other) == (old @orders).get(other)
  }

  claim identical(self, Stock { ..old self, orders: @orders, orders_opened: @orders_opened })

  @orders_opened += 1
  @orders[@orders_opened] = order
  @orders_opened
}

// Closes an order, by making the replacement that it asked for.
pub fn Stock.fill(edit self, number: OrderNumber, substitute: Serial, today: Date) {
  require @orders.has(number) and @is_waiting(substitute)
  proved require suits(@orders[number], @drivers[substitute].levels, @policy.tolerances)
  claim succeeds and fills_one(old self, self, number) and keeps_rules(old self, self)
  claim @tickets.last() is some(written) and written.second == substitute and written.date == today

  order = @orders.swap_remove(number) else panic("the caller found it open")
  @replace(order.failed, substitute, order.levels, today, number)
}

// Closes an order without filling it, and retires its measurement unless that stays on record. A
// ticketed pair's order is remembered, and a pair that had no record has none again.
pub fn Stock.cancel(edit self, asked: Int) {
  claim succeeds == (asked >= 1 and (old @orders).has(asked))
  claim if fails { identical(self, old self) }
  claim every other: OrderNumber {
    @orders.get(other) == if other == asked { none } else { (old @orders).get(other) }
  }

  claim @orders_opened == old @orders_opened and @tickets == old @tickets
  claim keeps_rules_except(old self, self, :cancellation(asked))
  claim if succeeds {
    order = (old @orders)[asked]
    (@drivers.get(order.survivor)?.levels == order.levels
        or @is_retired(order.survivor, order.levels))
      and every serial: Serial {
        was = (old @drivers).get(serial)
        has_no_record = order.has(serial) and was?.place is some(:unticketed(_))
        @drivers.get(serial) == if has_no_record { none } else { was }
      }
  }

  number = OrderNumber.of(asked) else fail refusals.Refusal.not_open(asked)
  order = @orders.swap_remove(number) else fail refusals.Refusal.not_open(asked)
  if @drivers[order.survivor].place is :paired(ticket) {
    @cancelled.push(Cancellation { ticket, order })
  } else {
    _ = @drivers.swap_remove(order.failed)
    _ = @drivers.swap_remove(order.survivor)
  }

  if @drivers.get(order.survivor)?.levels != order.levels {
    @retired.add(Measurement(order.survivor, order.levels))
  }
}

// A pair that had no record has just what its order says, so cancelling that loses nothing else.
spec fn is_for_current_pair(order: Order, drivers: Map<Serial, Driver>) -> Bool {
  order.failed != order.survivor
    and drivers.get(order.failed) is some(failed)
    and drivers.get(order.survivor) is some(survivor)
    and match survivor.place {
      :paired(_) => failed.place == survivor.place
      :unticketed(partner) =>
        partner == order.failed and failed.levels.is_empty() and survivor.levels == order.levels
      :shelf | :failed => false
    }
}

pub spec fn is_on_order(stock: Stock, serial: Serial) -> Bool {
  any _, order in stock.orders { order.failed == serial or order.survivor == serial }
}

pub spec fn suits(order: Order, levels: Curve, tolerances: Tolerances) -> Bool {
  tolerance = if order.grade is :premium { tolerances.premium } else { tolerances.standard }
  agree(order.levels, levels, tolerance)
}

// One ticket has filled this order, and nothing else has happened.
spec fn fills_one(was: Stock, now: Stock, number: OrderNumber) -> Bool {
  was.orders.get(number) is some(order)
    and is_filled(was, now, number, order)
    and (every other: OrderNumber {
      other == number or now.orders.get(other) == was.orders.get(other)
    })
    and only_fills_orders(was, now)
    and other_pairs_stand(was, now, order.failed)
    and (every past in now.retired { was.retired.has(past) or supersedes(was, now, number, past) })
    and now.tickets.size == was.tickets.size + 1
    and now.tickets.last() is some(written)
    and was.is_waiting(written.second)
    and records_replacement(was.drivers, now.drivers, order.failed, written)
}

// Nothing has happened but the filling of orders, each with a driver that was waiting.
pub spec fn only_fills_orders(was: Stock, now: Stock) -> Bool {
  identical(now, Stock {
    ..was,
    drivers: now.drivers,
    tickets: now.tickets,
    retired: now.retired,
    orders: now.orders,
  })
    and (every serial, driver in now.drivers {
      was.drivers.has(serial) and if driver.place is :shelf { was.drivers.get(serial) == driver }
    })
    and (every at in was.tickets.size..now.tickets.size {
      now.tickets[at].replaces is not none and now.tickets[at].order is not none
    })
    and retires_only_survivors(was, now)
    and every number, order in now.orders {
      was.orders.get(number) == order
        and now.drivers.get(order.failed) == was.drivers.get(order.failed)
        and now.drivers.get(order.survivor) == was.drivers.get(order.survivor)
    }
}

// This order has closed, and has other levels than `past`, which was its survivor's record.
pub spec fn supersedes(was: Stock, now: Stock, number: OrderNumber, past: Measurement) -> Bool {
  opaque
  was.orders.get(number) is some(order)
    and not now.orders.has(number)
    and was.drivers.get(order.survivor) is some(driver)
    and past == Measurement(order.survivor, driver.levels)
    and driver.levels != order.levels
}

pub spec fn retires_only_survivors(was: Stock, now: Stock) -> Bool {
  every past in now.retired {
    was.retired.has(past) or any number, _ in was.orders { supersedes(was, now, number, past) }
  }
}
