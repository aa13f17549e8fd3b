// Small stocks for the tests of several modules.
import time { Date }
import ./curves { Tolerances }
import ./measurements { Batch }
import ./stock { Policy, Stock, Ticket }

pub const usual = Policy {
  tolerances: Tolerances { premium: 0.5, standard: 1 },
  wait_days: 5,
  recent_days: 10,
}

// Day 1 is 2020-01-01.
pub fn day(number: Int) -> Date {
  Date.of(2019, 12, 31)?.plus_days(number) else panic("the tests stay near 2020")
}

// Reads drivers with one frequency, such as "A,90 B,90.5".
pub fn batch(drivers: Str) -> Batch {
  measurements.parse("serial,1000\n{drivers.replace(" ", "\n")}")
}

pub fn stock_of(drivers: Str) -> Stock {
  var stock = Stock.new(usual)
  _ = stock.admit(batch(drivers), day(1))
  stock
}

// Returns a ticket's drivers and grade, such as "A+B premium".
pub fn short_form(ticket: Ticket) -> Text { "{ticket.first}+{ticket.second} {ticket.grade.name}" }
