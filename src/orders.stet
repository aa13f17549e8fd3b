// Replacements that the shelf couldn't meet when they were asked for.
part of stock

// Orders are numbered from 1, in the order that they were opened.
pub type OrderNumber = Int where it >= 1

// What the survivor of a pair needs. The pair's own records don't change until it's filled.
pub data Order {
  date: Date,
  failed: Serial,
  survivor: Serial,
  levels: Curve,  // The survivor's, which may be fresher than its record.
  grade: Grade,   // The lowest that will do.
}

// A pair that had no record has just what its order says, so cancelling that loses nothing else.
spec fn is_for_current_pair(order: Order, drivers: Map<Serial, Driver>) -> Bool {
  order.failed != order.survivor
    and drivers.get(order.failed) is some(failed)
    and drivers.get(order.survivor) is some(survivor)
    and match survivor.place {
      :paired(_) => failed.place == survivor.place
      :unticketed(partner) =>
        partner == order.failed and failed.levels.is_empty() and survivor.levels == order.levels
      :shelf | :failed => false
    }
}

pub fn Order.has(self, serial: Serial) -> Bool { @failed == serial or @survivor == serial }

// Returns the numbers of the open orders, lowest first.
pub fn Stock.open_orders(self) -> List<OrderNumber> { @orders.keys().sorted() }

// Whether an open order has this survivor, with these levels.
pub fn Stock.is_ordered_for(self, serial: Serial, levels: Curve) -> Bool {
  @orders.any((_, order) => order.survivor == serial and order.levels == levels)
}

// Refuses a driver that's in an open order.
pub fn Stock.check_not_on_order(self, serial: Serial) {
  for number, order in @orders {
    if order.has(serial) { fail Refusal.on_order(serial, number) }
  }
}

pub fn Stock.add_order(edit self, order: Order) -> OrderNumber {
  @orders_opened += 1
  @orders[@orders_opened] = order
  @orders_opened
}

// Closes an order, by making the replacement that it asked for.
pub fn Stock.fill(edit self, number: OrderNumber, substitute: Serial, today: Date) {
  order = @orders.swap_remove(number) else panic("the caller found it open")
  @replace(order.failed, substitute, order.levels, today, number)
}

// Closes an order without filling it, and retires its measurement unless that stays on record. A
// pair that had no record has none again.
pub fn Stock.cancel(edit self, asked: Int) {
  number = OrderNumber.of(asked) else fail Refusal.not_open(asked)
  order = @orders.swap_remove(number) else fail Refusal.not_open(asked)
  if @drivers[order.survivor].place is :unticketed(_) {
    _ = @drivers.swap_remove(order.failed)
    _ = @drivers.swap_remove(order.survivor)
  }

  if @drivers.get(order.survivor)?.levels != order.levels {
    @retired.add(Measurement(order.survivor, order.levels))
  }
}
