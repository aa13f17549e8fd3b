// Every driver that has been measured, every ticket, every open or cancelled order and every
// retired measurement. This file says what's true of any stock, and stock/rules.stet how one may
// change. Only the methods in the other parts can change it.
part stock/file_checks
part stock/intake
part stock/lemmas
part stock/orders
part stock/pairs
part stock/repairs
part stock/rules

import json { Json }
import time { Date }
import ./curves { Curve, Grade, Tolerances, agree }
import ./measurements {
  Batch, Hertz, Serial, differ_only_in_zeros, is_invented, without_leading_zeros,
}
import ./refusals { Refusal }

pub type Days = Int where it >= 0
pub type Period = Int where it >= 1

pub data Policy {
  tolerances: Tolerances,
  wait_days: Days,      // A driver is overdue this long after it was measured.
  recent_days: Period,  // This many days, ending with today, count as recent production.
}

// Tickets are numbered from 1, in the order that they were written.
pub type TicketNumber = Int where it >= 1

pub type Place =
  | shelf
  | paired(TicketNumber)
  | unticketed(partner: Serial)  // In a pair that had no record, until it's repaired.
  | failed

// The drivers of a pair that had no record aren't production. They're dated the day that they came
// on record, and the failed one has no levels.
pub data Driver { measured: Date, levels: Curve, place: Place, is_production: Bool = true }

// A ticket is current until one of its drivers fails.
pub data Ticket {
  date: Date,
  grade: Grade,
  first: Serial,
  second: Serial,
  replaces: Serial? = none,    // The failed driver that `second` takes over from.
  order: OrderNumber? = none,  // The order that it fills.
}

// What's compared to recognise a row. A serial that's all digits has no leading zeros here.
pub data Measurement { serial: Serial, levels: Curve }

pub type Stock {
  pub readonly policy: Policy,
  pub readonly frequencies: List<Hertz>,
  pub readonly drivers: Map<Serial, Driver>,
  pub readonly tickets: List<Ticket>,
  pub readonly retired: Set<Measurement> = Set(),  // Withdrawn, superseded, cancelled or failed.
  pub readonly orders: Map<OrderNumber, Order> = Map(),  // Only the open ones.
  pub readonly orders_opened: Size = 0,  // Counts closed ones too, so that no number is reused.
  pub readonly cancelled: List<Cancellation> = [],
}
  claim every _, driver in @drivers {
    @frequencies.size > 0
      and (driver.levels.size == @frequencies.size
        or (driver.levels.is_empty()
          and not driver.is_production
          and driver.place is :unticketed(_) | :failed))
  },
    "a driver doesn't have one level for each frequency"
  claim every ticket in @tickets {
    has_ended(ticket, @drivers) or meets_grade(ticket, @drivers, @policy.tolerances)
  },
    "a pair is outside its tolerance"
  claim every ticket in @tickets {
    has_left_shelf(ticket.first, @drivers) and has_left_shelf(ticket.second, @drivers)
  },
    "a ticketed driver is missing, or is on the shelf"
  // A driver has just one place, so this keeps it out of a second pair.
  claim every at, ticket in @tickets {
    has_ended(ticket, @drivers) or owns_drivers(ticket, at + 1, @drivers)
  },
    "a ticket's drivers aren't recorded as that pair"
  claim every serial, driver in @drivers {
    if driver.place is :paired(number) {
      number <= @tickets.size
        and @tickets[number - 1].has(serial)
        and not has_ended(@tickets[number - 1], @drivers)
    }
  },
    "a driver isn't on the ticket that it names"
  claim every serial, driver in @drivers {
    (driver.is_production or driver.place is not :shelf)
      and if driver.place is :unticketed(partner) {
        partner != serial
          and @drivers.get(partner)?.place is some(:unticketed(back))
          and back == serial
      }
  },
    "a driver from a pair with no record is out of its place"
  claim every number, order in @orders {
    number <= @orders_opened and order.levels.size == @frequencies.size
  },
    "an order has the wrong number, or doesn't have one level for each frequency"
  claim every _, order in @orders { is_for_current_pair(order, @drivers) },
    "an order's drivers aren't recorded as a pair"
  // allow(slow-guard): Each open order is a customer who's waiting, so there are few.
  claim every i, one in @orders {
    every j, other in @orders {
      i == j or not (other.has(one.failed) or other.has(one.survivor))
    }
  },
    "a driver is in two open orders"
  // The two exceptions claim these rules themselves, apart from what they're asked to remove.
  claim every method except [withdraw, cancel] { keeps_records(old self, self, :nothing) }
  // Only a withdrawal or a cancellation takes a driver off the record, and only a replacement
  // measures one again.
  claim every method except [withdraw, cancel, replace, fill] {
    keeps_measurements(old @drivers, @drivers)
  }
  claim every method except [add_order, cancel, fill] {
    identical(@orders, old @orders) and @orders_opened == old @orders_opened
  }
  // Nothing else touches a driver that has left the shelf. These three say which they do.
  claim every method except [replace, fill, cancel] {
    every serial, driver in old @drivers {
      driver.place is :shelf or @drivers.get(serial) == driver
    }
  }

// Reading a Stock tests the claims above, so they hold even if someone has edited the file.
pub Stock is Json { is_saved = true }

pub fn Measurement.new(serial: Serial, levels: Curve) -> Measurement {
  Measurement { serial: without_leading_zeros(serial), levels }
}

pub fn Ticket.has(self, serial: Serial) -> Bool { @first == serial or @second == serial }

pub fn Ticket.partner_of(self, serial: Serial) -> Serial {
  claim (result == @first or result == @second) and (result != serial or @first == @second)

  if @first == serial { @second } else { @first }
}

pub fn Stock.new(policy: Policy) -> Stock {
  claim result.policy == policy

  Stock { policy, frequencies: [], drivers: Map(), tickets: [] }
}

pub fn Stock.is_waiting(self, serial: Serial) -> Bool {
  claim result == (@drivers.get(serial)?.place is some(:shelf))

  @drivers.get(serial) is some(driver) and driver.place is :shelf
}

pub fn Stock.is_retired(self, serial: Serial, levels: Curve) -> Bool {
  claim result == any past in @retired {
    past.serial == without_leading_zeros(serial) and past.levels == levels
  }

  @retired.has(Measurement(serial, levels))
}

pub fn Stock.days_waited(self, serial: Serial, today: Date) -> Int {
  time.days_between(@drivers[serial].measured, today)
}

pub fn Stock.is_overdue(self, serial: Serial, today: Date) -> Bool {
  @days_waited(serial, today) >= @policy.wait_days
}

// Returns the drivers on the shelf, oldest first.
pub fn Stock.waiting(self) -> List<Serial> {
  claim every serial in result { @is_waiting(serial) }
  claim every serial, _ in @drivers {
    if @is_waiting(serial) { result.has(serial) }
  }

  serials = @drivers.keys().filter(serial => @is_waiting(serial))
  serials.sorted_by(serial => (@drivers[serial].measured, serial[..]))
}

// Refuses a day that would date a ticket before its drivers, its order or an older ticket.
pub fn Stock.check_day(self, today: Date) {
  claim succeeds
    == ((every driver in @drivers.values() { driver.measured <= today })
      and (every ticket in @tickets { ticket.date <= today })
      and every order in @orders.values() { order.date <= today })

  dates = @drivers.map((_, driver) => driver.measured)
    + @tickets.map(ticket => ticket.date)
    + @orders.map((_, order) => order.date)
  if dates.max() is some(latest) and today < latest { fail Refusal.earlier_day(today, latest) }
}

spec fn has_left_shelf(serial: Serial, drivers: Map<Serial, Driver>) -> Bool {
  drivers.get(serial) is some(driver) and driver.place is :paired(_) | :failed
}

spec fn has_ended(ticket: Ticket, drivers: Map<Serial, Driver>) -> Bool {
  drivers.get(ticket.first) is some(first)
    and drivers.get(ticket.second) is some(second)
    and (first.place is :failed or second.place is :failed)
}

spec fn meets_grade(ticket: Ticket, drivers: Map<Serial, Driver>, tolerances: Tolerances) -> Bool {
  tolerance = if ticket.grade is :premium { tolerances.premium } else { tolerances.standard }
  drivers.get(ticket.first) is some(first)
    and drivers.get(ticket.second) is some(second)
    and agree(first.levels, second.levels, tolerance)
}

spec fn owns_drivers(ticket: Ticket, number: Int, drivers: Map<Serial, Driver>) -> Bool {
  ticket.first != ticket.second
    and drivers.get(ticket.first)?.place is some(:paired(first))
    and first == number
    and drivers.get(ticket.second)?.place is some(:paired(second))
    and second == number
}

// Every driver is still on record, with the levels and the date that it was measured with.
pub spec fn keeps_measurements(was: Map<Serial, Driver>, now: Map<Serial, Driver>) -> Bool {
  every serial, driver in was {
    now.get(serial) is some(kept)
      and kept.levels == driver.levels
      and kept.measured == driver.measured
      and kept.is_production == driver.is_production
  }
}
