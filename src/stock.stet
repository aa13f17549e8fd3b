// Every driver that has been measured, every ticket, every open or cancelled order and every
// retired measurement. Only this module can change them, so the rules about pairs are stated here.
part orders

import json { Json }
import time { Date }
import ./curves { Curve, Grade, Tolerances, agree }
import ./measurements {
  Batch, Hertz, Serial, differ_only_in_zeros, is_invented, without_leading_zeros,
}

pub type Days = Int where it >= 0
pub type Period = Int where it >= 1

pub data Policy {
  tolerances: Tolerances,
  wait_days: Days,      // A driver is overdue this long after it was measured.
  recent_days: Period,  // This many days, ending with today, count as recent production.
}

// Tickets are numbered from 1, in the order that they were written.
pub type TicketNumber = Int where it >= 1

pub type Place =
  | shelf
  | paired(TicketNumber)
  | unticketed(partner: Serial)  // In a pair that had no record, until it's repaired.
  | failed

// The drivers of a pair that had no record aren't production. They're dated the day that they came
// on record, and the failed one has no levels.
pub data Driver { measured: Date, levels: Curve, place: Place, is_production: Bool = true }

// A ticket is current until one of its drivers fails.
pub data Ticket {
  date: Date,
  grade: Grade,
  first: Serial,
  second: Serial,
  replaces: Serial? = none,    // The failed driver that `second` takes over from.
  order: OrderNumber? = none,  // The order that it fills.
}

// What's compared to recognise a row. A serial that's all digits has no leading zeros here.
pub data Measurement { serial: Serial, levels: Curve }

pub type Stock {
  pub readonly policy: Policy,
  pub readonly frequencies: List<Hertz>,
  pub readonly drivers: Map<Serial, Driver>,
  pub readonly tickets: List<Ticket>,
  pub readonly retired: Set<Measurement> = Set(),  // Withdrawn, superseded, cancelled or failed.
  pub readonly orders: Map<OrderNumber, Order> = Map(),  // Only the open ones.
  pub readonly orders_opened: Size = 0,  // Counts closed ones too, so that no number is reused.
  pub readonly cancelled: List<Cancellation> = [],
}
  claim every _, driver in @drivers {
    @frequencies.size > 0
      and (driver.levels.size == @frequencies.size
        or (driver.levels.is_empty()
          and not driver.is_production
          and driver.place is :unticketed(_) | :failed))
  },
    "a driver doesn't have one level for each frequency"
  claim every ticket in @tickets {
    has_ended(ticket, @drivers) or meets_grade(ticket, @drivers, @policy.tolerances)
  },
    "a pair is outside its tolerance"
  claim every ticket in @tickets {
    has_left_shelf(ticket.first, @drivers) and has_left_shelf(ticket.second, @drivers)
  },
    "a ticketed driver is missing, or is on the shelf"
  // A driver has just one place, so this keeps it out of a second pair.
  claim every at, ticket in @tickets {
    has_ended(ticket, @drivers) or owns_drivers(ticket, at + 1, @drivers)
  },
    "a ticket's drivers aren't recorded as that pair"
  claim every serial, driver in @drivers {
    if driver.place is :paired(number) {
      number <= @tickets.size
        and @tickets[number - 1].has(serial)
        and not has_ended(@tickets[number - 1], @drivers)
    }
  },
    "a driver isn't on the ticket that it names"
  claim every serial, driver in @drivers {
    (driver.is_production or driver.place is not :shelf)
      and if driver.place is :unticketed(partner) {
        partner != serial
          and @drivers.get(partner)?.place is some(:unticketed(back))
          and back == serial
      }
  },
    "a driver from a pair with no record is out of its place"
  claim every number, order in @orders {
    number <= @orders_opened and order.levels.size == @frequencies.size
  },
    "an order has the wrong number, or doesn't have one level for each frequency"
  claim every _, order in @orders { is_for_current_pair(order, @drivers) },
    "an order's drivers aren't recorded as a pair"
  // allow(slow-guard): Each open order is a customer who's waiting, so there are few.
  claim every i, one in @orders {
    every j, other in @orders {
      i == j or not (other.has(one.failed) or other.has(one.survivor))
    }
  },
    "a driver is in two open orders"
  // The tolerances that a pair was sold under never move, and nor do the days that a driver waits.
  claim every method { @policy == old @policy }
  // A level on record never comes to stand for another frequency.
  claim every method {
    (old @drivers).is_empty() or @frequencies == old @frequencies
  }
  // A ticket is never changed or taken back.
  claim every method { (old @tickets).is_prefix_of(@tickets) }
  // Only a withdrawal or a cancellation takes a driver off the record, and only a replacement
  // measures one again.
  claim every method except [withdraw, cancel, replace, fill] {
    keeps_measurements(old @drivers, @drivers)
  }
  claim every method except [add_order, cancel, fill] {
    identical(@orders, old @orders) and @orders_opened == old @orders_opened
  }
  claim every method except [cancel] { @cancelled == old @cancelled }
  claim every method { retires_what_it_drops(old self, self) }
  claim every method { retires_nothing_else(old self, self) }
  claim every method { keeps_retired_out(old self, self) }
  // This is about each change, since an older shelf may have both 007 and 7.
  claim every method { adds_no_second_spelling(old @drivers, @drivers) }
  // So is this, since an older shelf may have a driver called AVERAGE.
  claim every method { invents_no_driver(old @drivers, @drivers) }
  // Nothing else touches a driver that has left the shelf. These three say which they do.
  claim every method except [replace, fill, cancel] {
    every serial, driver in old @drivers {
      driver.place is :shelf or @drivers.get(serial) == driver
    }
  }

// Reading a Stock tests the claims above, so they hold even if someone has edited the file.
pub Stock is Json { is_saved = true }

pub type Refusal =
  | other_frequencies(expected: List<Hertz>)
  | measured_differently(Serial, Date)
  | never_measured(Serial)
  | second_spelling(given: Serial, other: Serial)
  | invented(Serial)
  | earlier_day(asked: Date, latest: Date)
  | unknown_driver(Serial)
  | not_paired(Serial)
  | not_waiting(Serial)
  | already_replaced(Serial)
  | on_record(Serial)
  | same_driver(failed: Serial, survivor: Serial)
  | no_ticket(Serial)
  | on_order(Serial, OrderNumber)
  | not_open(Int)

Refusal is Shown {
  fn text(self) -> Text {
    match self {
      :other_frequencies(expected) => {
        columns = expected.map(hertz => hertz.text().without_trailing_zeros()).join(",")
        "this shelf's measurements need the header serial,{columns}"
      }
      :measured_differently(serial, date) => "{serial} was measured on {date}, with other levels"
      :never_measured(serial) => "{serial} is on record as a driver that failed"
      :second_spelling(given, other) =>
        "{given} and {other} differ only in leading zeros, so they may be one driver"
      :invented(serial) =>
        "{serial} looks like a spreadsheet's summary, error or rounded number, and not a serial"
      :earlier_day(asked, latest) => "{asked} is before {latest}, which the shelf has work from"
      :unknown_driver(serial) => "there's no record of {serial}"
      :not_paired(serial) => "{serial} is on the shelf, and not in a pair"
      :not_waiting(serial) => "{serial} has been ticketed, so its record has to stay"
      :already_replaced(serial) => "{serial} has been replaced already"
      :on_record(serial) => "{serial} is on record, and --survivor is only for a pair that isn't"
      :same_driver(failed, survivor) => "{failed} and {survivor} are the same driver"
      :no_ticket(serial) => "{serial} is only on record for an open order"
      :on_order(serial, number) => "{serial} is in order {number}, which is still open"
      :not_open(number) => "order {number} isn't open"
    }
  }
}

// Every driver is still on record, with the levels and the date that it was measured with.
pub spec fn keeps_measurements(was: Map<Serial, Driver>, now: Map<Serial, Driver>) -> Bool {
  every serial, driver in was {
    now.get(serial) is some(kept)
      and kept.levels == driver.levels
      and kept.measured == driver.measured
      and kept.is_production == driver.is_production
  }
}

// A measurement that leaves the record is retired.
pub spec fn retires_what_it_drops(was: Stock, now: Stock) -> Bool {
  every serial, driver in was.drivers {
    driver.levels.is_empty()
      or now.drivers.get(serial)?.levels == driver.levels
      or now.is_retired(serial, driver.levels)
  }
}

// Nothing else is retired, apart from a closed order's measurement that isn't on record, and the
// row of a failed driver that has just come on record.
pub spec fn retires_nothing_else(was: Stock, now: Stock) -> Bool {
  every past in now.retired {
    was.retired.has(past)
      or is_for_new_failure(was, now, past)
      or (any serial, driver in was.drivers {
        past == Measurement(serial, driver.levels)
          and now.drivers.get(serial)?.levels != driver.levels
      })
      or any number, order in was.orders {
        past == Measurement(order.survivor, order.levels)
          and not now.orders.has(number)
          and now.drivers.get(order.survivor)?.levels != order.levels
      }
  }
}

// The measurement's driver has come on record with no levels, as the failed one of a pair.
spec fn is_for_new_failure(was: Stock, now: Stock, past: Measurement) -> Bool {
  any serial, driver in now.drivers {
    not was.drivers.has(serial)
      and driver.levels.is_empty()
      and past.serial == without_leading_zeros(serial)
  }
}

// A retired measurement stays retired while the shelf keeps its frequencies, and adds no driver
// to production, which is the only way onto the shelf.
pub spec fn keeps_retired_out(was: Stock, now: Stock) -> Bool {
  (now.frequencies != was.frequencies or every past in was.retired { now.retired.has(past) })
    and every serial, driver in now.drivers {
      was.drivers.has(serial)
        or not driver.is_production
        or not now.is_retired(serial, driver.levels)
    }
}

// No new serial differs only in leading zeros from another on record.
pub spec fn adds_no_second_spelling(was: Map<Serial, Driver>, now: Map<Serial, Driver>) -> Bool {
  every serial, _ in now {
    was.has(serial) or every other, _ in now { not differ_only_in_zeros(serial, other) }
  }
}

// No serial that a spreadsheet invented joins production, which is the only way onto the shelf.
pub spec fn invents_no_driver(was: Map<Serial, Driver>, now: Map<Serial, Driver>) -> Bool {
  every serial, driver in now {
    was.has(serial) or not driver.is_production or not is_invented(serial)
  }
}

// Every pair that was current still is, unless `failed` is in it.
pub spec fn other_pairs_stand(was: Stock, now: Stock, failed: Serial) -> Bool {
  every ticket in was.tickets {
    if has_ended(ticket, now.drivers) {
      has_ended(ticket, was.drivers) or ticket.first == failed or ticket.second == failed
    }
  }
}

// The same drivers are on record, with the same dates, apart from a pair that had no record. Only
// the survivor may have other levels, and only the failed driver and the new ticket's have moved.
pub spec fn records_replacement(
  was: Map<Serial, Driver>,
  now: Map<Serial, Driver>,
  failed: Serial,
  written: Ticket,
) -> Bool {
  (every serial, driver in now {
    was.has(serial) or (not driver.is_production and (serial == failed or serial == written.first))
  })
    and every serial, driver in was {
      now.get(serial) is some(kept)
        and kept.measured == driver.measured
        and kept.is_production == driver.is_production
        and (kept.levels == driver.levels or serial == written.first)
        and (kept.place == driver.place
          or serial == failed
          or serial == written.first
          or serial == written.second)
    }
}

// The driver's current ticket, if that's a new one on which it's the survivor.
pub spec fn repair_of(was: Stock, now: Stock, survivor: Serial) -> Ticket? {
  some(:paired(number)) = now.drivers.get(survivor)?.place else return none
  written = try now.tickets.get(number - 1)
  is_repair = written.replaces is not none and written.first == survivor
  if is_repair and number > was.tickets.size { written } else { none }
}

// No pair has ended, except by a new ticket that replaces one of its drivers.
pub spec fn keeps_pairs(was: Stock, now: Stock) -> Bool {
  every ticket in was.tickets {
    if has_ended(ticket, now.drivers) and not has_ended(ticket, was.drivers) {
      repair_of(was, now, ticket.first)?.replaces == ticket.second
        or repair_of(was, now, ticket.second)?.replaces == ticket.first
    }
  }
}

// The driver is on record as it was measured, though a new ticket's survivor may have fresh levels.
pub spec fn keeps_driver(was: Stock, now: Stock, serial: Serial) -> Bool {
  was.drivers.get(serial) is some(driver)
    and now.drivers.get(serial) is some(kept)
    and kept.measured == driver.measured
    and kept.is_production == driver.is_production
    and (kept.levels == driver.levels or repair_of(was, now, serial) is not none)
}

// The measurement is on record, is retired, or is an open order's.
pub spec fn Stock.accounts_for(self, serial: Serial, levels: Curve) -> Bool {
  @drivers.get(serial)?.levels == levels
    or @is_retired(serial, levels)
    or @is_ordered_for(serial, levels)
}

// What the rules in main.stet ask of a command that neither withdraws nor cancels.
pub spec fn keeps_rules(was: Stock, now: Stock) -> Bool {
  opaque
  now.policy == was.policy
    and (was.drivers.is_empty() or now.frequencies == was.frequencies)
    and was.tickets.is_prefix_of(now.tickets)
    and keeps_pairs(was, now)
    and (every serial, _ in was.drivers { keeps_driver(was, now, serial) })
    and adds_no_second_spelling(was.drivers, now.drivers)
    and retires_what_it_drops(was, now)
    and retires_nothing_else(was, now)
    and keeps_retired_out(was, now)
    and (not customers_come_first(was, was) or customers_come_first(was, now))
    and fills_each_once(was, now)
    and reuses_no_number(was, now)
    and now.cancelled == was.cancelled
    and every number, order in was.orders {
      now.orders.get(number) == order or is_filled(was, now, number, order)
    }
}

// Nothing has changed, except that drivers which aren't production may have come on record, and
// a failed one's row may have been retired.
pub spec fn only_records_pair(was: Stock, now: Stock) -> Bool {
  now.policy == was.policy
    and identical(now.tickets, was.tickets)
    and identical(now.orders, was.orders)
    and now.orders_opened == was.orders_opened
    and now.cancelled == was.cancelled
    and (if now.frequencies == was.frequencies {
      every past in was.retired { now.retired.has(past) }
    } else {
      was.drivers.is_empty()
    })
    and (every past in now.retired {
      (now.frequencies == was.frequencies and was.retired.has(past))
        or is_for_new_failure(was, now, past)
    })
    and adds_no_second_spelling(was.drivers, now.drivers)
    and (every serial, driver in was.drivers { now.drivers.get(serial) == driver })
    and every serial, driver in now.drivers { was.drivers.has(serial) or not driver.is_production }
}

// Recording a pair first breaks no rule, if what follows keeps its levels and adds nobody else.
pub proof fn rules_hold_after_recording(was: Stock, recorded: Stock, now: Stock) {
  require only_records_pair(was, recorded) and keeps_rules(recorded, now)
  require now.frequencies == recorded.frequencies
  require every serial, _ in now.drivers { recorded.drivers.has(serial) }
  require every serial, driver in recorded.drivers {
    was.drivers.has(serial) or now.drivers.get(serial)?.levels == driver.levels
  }

  claim keeps_rules(was, now)

  prove keeps_pairs(was, now)
  prove every serial, _ in was.drivers { keeps_driver(was, now, serial) }
  prove adds_no_second_spelling(was.drivers, now.drivers)
  prove retires_what_it_drops(was, now)
  prove retires_nothing_else(was, now)
  prove keeps_retired_out(was, now)
  prove if customers_come_first(was, was) { customers_come_first(recorded, recorded) }
  prove if customers_come_first(recorded, now) { customers_come_first(was, now) }
  prove fills_each_once(was, now)
}

// Each row that the batch has for this driver is retired, whatever leading zeros it has.
pub spec fn retires_rows_of(stock: Stock, batch: Batch, driver: Serial) -> Bool {
  every serial, levels in batch.curves {
    if without_leading_zeros(serial) == without_leading_zeros(driver) {
      stock.is_retired(serial, levels)
    }
  }
}

// Neither serial is on record, and they aren't the same, whatever leading zeros they have.
pub spec fn is_unrecorded(stock: Stock, failed: Serial, survivor: Serial) -> Bool {
  not may_be_one_driver(failed, survivor) and every known, _ in stock.drivers {
    not may_be_one_driver(failed, known) and not may_be_one_driver(survivor, known)
  }
}

spec fn may_be_one_driver(a: Serial, b: Serial) -> Bool { a == b or differ_only_in_zeros(a, b) }

// No new serial differs only in leading zeros from one that's on record or in the batch.
pub spec fn has_no_second_spelling(stock: Stock, batch: Batch) -> Bool {
  every serial, _ in batch.curves {
    stock.drivers.has(serial)
      or ((every other, _ in stock.drivers { not differ_only_in_zeros(serial, other) })
        and every other, _ in batch.curves { not differ_only_in_zeros(serial, other) })
  }
}

// The batch has the shelf's frequencies, invents no driver, and contradicts nothing on record.
spec fn accepts(stock: Stock, batch: Batch) -> Bool {
  (every serial, _ in batch.curves { stock.drivers.has(serial) or not is_invented(serial) })
    and has_no_second_spelling(stock, batch)
    and (stock.drivers.is_empty() or batch.frequencies == stock.frequencies)
    and every serial, levels in batch.curves {
      if stock.drivers.get(serial) is some(known) {
        known.levels == levels
          or stock.is_retired(serial, levels)
          or stock.is_ordered_for(serial, levels)
      }
    }
}

spec fn has_left_shelf(serial: Serial, drivers: Map<Serial, Driver>) -> Bool {
  drivers.get(serial) is some(driver) and driver.place is :paired(_) | :failed
}

spec fn has_ended(ticket: Ticket, drivers: Map<Serial, Driver>) -> Bool {
  drivers.get(ticket.first) is some(first)
    and drivers.get(ticket.second) is some(second)
    and (first.place is :failed or second.place is :failed)
}

spec fn meets_grade(ticket: Ticket, drivers: Map<Serial, Driver>, tolerances: Tolerances) -> Bool {
  tolerance = if ticket.grade is :premium { tolerances.premium } else { tolerances.standard }
  drivers.get(ticket.first) is some(first)
    and drivers.get(ticket.second) is some(second)
    and agree(first.levels, second.levels, tolerance)
}

spec fn owns_drivers(ticket: Ticket, number: Int, drivers: Map<Serial, Driver>) -> Bool {
  ticket.first != ticket.second
    and drivers.get(ticket.first)?.place is some(:paired(first))
    and first == number
    and drivers.get(ticket.second)?.place is some(:paired(second))
    and second == number
}

// Two current tickets never share a driver.
pub proof fn no_driver_is_in_two_pairs(stock: Stock, serial: Serial) {
  claim every i, one in stock.tickets {
    every j, other in stock.tickets {
      if i != j and one.has(serial) and other.has(serial) {
        has_ended(one, stock.drivers) or has_ended(other, stock.drivers)
      }
    }
  }
}

pub fn Measurement.new(serial: Serial, levels: Curve) -> Measurement {
  Measurement { serial: without_leading_zeros(serial), levels }
}

pub fn Ticket.has(self, serial: Serial) -> Bool { @first == serial or @second == serial }

pub fn Ticket.partner_of(self, serial: Serial) -> Serial {
  claim (result == @first or result == @second) and (result != serial or @first == @second)

  if @first == serial { @second } else { @first }
}

pub fn Stock.new(policy: Policy) -> Stock {
  claim result.policy == policy

  Stock { policy, frequencies: [], drivers: Map(), tickets: [] }
}

pub fn Stock.is_waiting(self, serial: Serial) -> Bool {
  claim result == (@drivers.get(serial)?.place is some(:shelf))

  @drivers.get(serial) is some(driver) and driver.place is :shelf
}

pub fn Stock.is_retired(self, serial: Serial, levels: Curve) -> Bool {
  claim result == any past in @retired {
    past.serial == without_leading_zeros(serial) and past.levels == levels
  }

  @retired.has(Measurement(serial, levels))
}

pub fn Stock.days_waited(self, serial: Serial, today: Date) -> Int {
  time.days_between(@drivers[serial].measured, today)
}

pub fn Stock.is_overdue(self, serial: Serial, today: Date) -> Bool {
  @days_waited(serial, today) >= @policy.wait_days
}

pub fn Stock.current_ticket(self, serial: Serial) -> Ticket {
  claim succeeds == (@drivers.get(serial)?.place is some(:paired(_)))
  claim if succeeds {
    @tickets.has(result)
      and (result.first == serial or result.second == serial)
      and not has_ended(result, @drivers)
  }

  driver = @drivers.get(serial) else fail Refusal.unknown_driver(serial)
  match driver.place {
    :paired(number) => @tickets[number - 1]
    :shelf => fail Refusal.not_paired(serial)
    :unticketed(_) => fail Refusal.no_ticket(serial)
    :failed => fail Refusal.already_replaced(serial)
  }
}

// Returns the other driver in this one's current pair.
pub fn Stock.partner_of(self, serial: Serial) -> Serial {
  claim succeeds == (@drivers.get(serial)?.place is some(:paired(_) | :unticketed(_)))
  claim if succeeds {
    result != serial and @drivers.get(result) is some(partner) and match @drivers[serial].place {
      :unticketed(named) => named == result and partner.place == :unticketed(serial)
      else => partner.place == @drivers[serial].place
    }
  }

  if @drivers.get(serial)?.place is some(:unticketed(partner)) { return partner }
  @current_ticket(serial).partner_of(serial)
}

// Returns the drivers on the shelf, oldest first.
pub fn Stock.waiting(self) -> List<Serial> {
  claim every serial in result { @is_waiting(serial) }
  claim every serial, _ in @drivers {
    if @is_waiting(serial) { result.has(serial) }
  }

  serials = @drivers.keys().filter(serial => @is_waiting(serial))
  serials.sorted_by(serial => (@drivers[serial].measured, serial[..]))
}

// Refuses a day that would date a ticket before its drivers, its order or an older ticket.
pub fn Stock.check_day(self, today: Date) {
  claim succeeds
    == ((every driver in @drivers.values() { driver.measured <= today })
      and (every ticket in @tickets { ticket.date <= today })
      and every order in @orders.values() { order.date <= today })

  dates = @drivers.map((_, driver) => driver.measured)
    + @tickets.map(ticket => ticket.date)
    + @orders.map((_, order) => order.date)
  if dates.max() is some(latest) and today < latest { fail Refusal.earlier_day(today, latest) }
}

// Refuses a batch in which a new serial may be another driver's, with more or fewer leading zeros.
pub fn Stock.check_spellings(self, batch: Batch) {
  claim succeeds == has_no_second_spelling(self, batch)

  proof measurements.only_zeros_are_ignored()
  var spellings = Map.of(@drivers.keys(), serial => (without_leading_zeros(serial), serial))
  for serial, _ in batch.curves {
    invariant every number, spelling in spellings {
      without_leading_zeros(spelling) == number
        and (@drivers.has(spelling) or (batch.curves.has(spelling) and not _rest.has(spelling)))
    }

    invariant every known, _ in @drivers { spellings.has(without_leading_zeros(known)) }
    invariant every given, _ in batch.curves {
      _rest.has(given)
        or @drivers.has(given)
        or (spellings.get(without_leading_zeros(given)) == given
          and every known, _ in @drivers { not differ_only_in_zeros(given, known) })
    }

    if @drivers.has(serial) { continue }
    number = without_leading_zeros(serial)
    if spellings.get(number) is some(other) { fail Refusal.second_spelling(serial, other) }
    spellings[number] = serial
  }
}

// Puts a batch on the shelf, and returns how many of its drivers are new. One that's known already
// with the same levels is skipped, and so is a retired measurement or an open order's, so that it's
// safe to give a file twice.
pub fn Stock.admit(edit self, batch: Batch, today: Date) -> Int {
  claim if fails { identical(self, old self) }
  claim every serial, driver in old @drivers { @drivers.get(serial) == driver }
  claim if succeeds {
    every serial, levels in batch.curves { @accounts_for(serial, levels) }
  }

  // A new driver comes from the batch, and its wait starts today.
  claim every serial, driver in @drivers {
    if not (old @drivers).has(serial) {
      batch.curves.has(serial) and driver.place is :shelf and driver.measured == today
    }
  }

  // Levels are only ever compared at the same frequency.
  claim if succeeds { @frequencies == batch.frequencies }
  claim if @frequencies == old @frequencies {
    identical(@retired, old @retired)
  } else {
    @retired.is_empty()
  }

  claim succeeds == accepts(old self, batch)

  for serial, _ in batch.curves {
    if is_invented(serial) and not @drivers.has(serial) { fail Refusal.invented(serial) }
  }

  @check_spellings(batch)
  if not @drivers.is_empty() and batch.frequencies != @frequencies {
    fail Refusal.other_frequencies(@frequencies)
  }

  for serial, levels in batch.curves {
    if @drivers.get(serial) is some(known)
        and known.levels != levels
        and not @is_retired(serial, levels)
        and not @is_ordered_for(serial, levels) {
      if known.levels.is_empty() { fail Refusal.never_measured(serial) }
      fail Refusal.measured_differently(serial, known.measured)
    }
  }

  known_count = @drivers.size
  if batch.frequencies != @frequencies { @retired.clear() }
  @frequencies = batch.frequencies
  for serial, levels in batch.curves {
    invariant every given, curve in batch.curves {
      @is_retired(given, curve)
        or @is_ordered_for(given, curve)
        or if @drivers.get(given) is some(driver) {
          driver.levels == curve
        } else {
          _rest.has(given)
        }
    }

    if not @drivers.has(serial) and not @is_retired(serial, levels) {
      @drivers[serial] = Driver { measured: today, levels, place: :shelf }
    }
  }

  @drivers.size - known_count
}

// Refuses two serials that can't be a pair with no record, whatever leading zeros they have.
pub fn Stock.check_unrecorded(self, failed: Serial, survivor: Serial) {
  claim succeeds == is_unrecorded(self, failed, survivor)

  proof measurements.only_zeros_are_ignored()
  numbers = [without_leading_zeros(failed), without_leading_zeros(survivor)]
  known = @drivers.keys().filter(serial => numbers.has(without_leading_zeros(serial)))
  for serial in known { @check_not_on_order(serial) }
  if known.first() is some(serial) { fail Refusal.on_record(serial) }
  if numbers[0] == numbers[1] { fail Refusal.same_driver(failed, survivor) }
}

// Puts a pair on record so that it can be repaired, at once or by an order. The batch has its
// survivor, and sets the frequencies of a shelf with no drivers. Any row that it has for the failed
// driver is retired, so that it can't join the shelf if the order is cancelled.
pub fn Stock.record_pair(edit self, failed: Serial, survivor: Serial, batch: Batch, today: Date) {
  require @drivers.is_empty() or batch.frequencies == @frequencies
  proved require is_unrecorded(self, failed, survivor) and batch.curves.has(survivor)
  claim only_records_pair(old self, self) and retires_rows_of(self, batch, failed)

  if batch.frequencies != @frequencies { @retired.clear() }
  @frequencies = batch.frequencies
  number = without_leading_zeros(failed)
  spec earlier = @retired
  for serial, levels in batch.curves {
    invariant every past in earlier { @retired.has(past) }
    invariant every past in @retired { earlier.has(past) or past.serial == number }

    if without_leading_zeros(serial) == number { @retired.add(Measurement(serial, levels)) }
  }

  @drivers[failed] = Driver {
    measured: today,
    levels: [],
    place: :unticketed(survivor),
    is_production: false,
  }

  @drivers[survivor] = Driver {
    measured: today,
    levels: batch.curves[survivor],
    place: :unticketed(failed),
    is_production: false,
  }
}

// Removes a waiting driver that was damaged or badly measured, and retires its measurement. Its
// serial can then be used again, with other levels.
pub fn Stock.withdraw(edit self, serial: Serial) {
  claim succeeds == (old self).is_waiting(serial)
  claim if succeeds { not @drivers.has(serial) } else { identical(self, old self) }
  claim every other: Serial {
    other == serial or @drivers.get(other) == (old @drivers).get(other)
  }

  if not @drivers.has(serial) { fail Refusal.unknown_driver(serial) }
  if @drivers[serial].place is :unticketed(_) { fail Refusal.no_ticket(serial) }
  if not @is_waiting(serial) { fail Refusal.not_waiting(serial) }
  @retired.add(Measurement(serial, @drivers[serial].levels))
  _ = @drivers.swap_remove(serial)
}

// Takes two drivers off the shelf, and writes their ticket at the best grade that they meet.
pub fn Stock.pair(edit self, first: Serial, second: Serial, today: Date) {
  require first != second and @is_waiting(first) and @is_waiting(second)
  proved require agree(@drivers[first].levels, @drivers[second].levels, @policy.tolerances.standard)
  claim @tickets.last() is some(written)
    and written.has(first)
    and written.has(second)
    and written.date == today
    and written.replaces is none
    and written.order is none
    and (written.grade is :premium)
      == agree(@drivers[first].levels, @drivers[second].levels, @policy.tolerances.premium)
    and not has_ended(written, @drivers)
  claim @tickets.size == old @tickets.size + 1
  claim every other: Serial {
    other == first or other == second or @drivers.get(other) == (old @drivers).get(other)
  }

  grade = @policy.tolerances.grade(@drivers[first].levels, @drivers[second].levels)
    else panic("the caller has compared them")
  @tickets.push(Ticket { date: today, grade, first, second })
  @drivers[first].place = :paired(@tickets.size)
  @drivers[second].place = :paired(@tickets.size)
}

// Ends the pair that `failed` is in, and pairs its survivor, which now measures `levels`, with a
// driver from the shelf. If the survivor had other levels, that measurement is retired.
pub fn Stock.replace(
  edit self,
  failed: Serial,
  substitute: Serial,
  levels: Curve,
  today: Date,
  order: OrderNumber? = none,
) {
  require @is_waiting(substitute)
  proved require agree(levels, @drivers[substitute].levels, @policy.tolerances.standard)
  proved require not is_on_order(self, failed)
  claim succeeds == ((old @drivers).get(failed)?.place is some(:paired(_) | :unticketed(_)))
  claim if fails { identical(self, old self) }
  claim if succeeds {
    @drivers[failed].place is :failed
      and @tickets.last() is some(written)
      and not has_ended(written, @drivers)
  }

  claim other_pairs_stand(old self, self, failed)
  claim if order is none { keeps_rules(old self, self) }

  // It writes one ticket, and changes just these things about three drivers.
  claim if succeeds {
    @tickets.size == old @tickets.size + 1
      and @tickets.last() is some(written)
      and written.first == (old self).partner_of(failed)
      and written.second == substitute
      and written.replaces == failed
      and written.order == order
      and written.date == today
      and @drivers[written.first].levels == levels
      and (written.grade is :premium)
        == agree(levels, @drivers[substitute].levels, @policy.tolerances.premium)
      and records_replacement(old @drivers, @drivers, failed, written)
  }

  survivor = @partner_of(failed)

  // No other current pair has any of the three drivers.
  prove every ticket in @tickets {
    has_ended(ticket, @drivers)
      or ticket.has(failed)
      or not (ticket.has(survivor) or ticket.has(substitute))
  }

  grade = @policy.tolerances.grade(levels, @drivers[substitute].levels)
    else panic("the caller has compared them")
  @tickets.push(Ticket {
    date: today,
    grade,
    first: survivor,
    second: substitute,
    replaces: failed,
    order,
  })

  @drivers[failed].place = :failed
  earlier = @drivers[survivor].levels
  if levels != earlier { @retired.add(Measurement(survivor, earlier)) }
  @drivers[survivor].levels = levels
  @drivers[survivor].place = :paired(@tickets.size)
  @drivers[substitute].place = :paired(@tickets.size)
}
