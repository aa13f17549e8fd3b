// Making a pair from the shelf, and finding the pair that a driver is in.
part of stock

// Takes two drivers off the shelf, and writes their ticket at the best grade that they meet.
pub fn Stock.pair(edit self, first: Serial, second: Serial, today: Date) {
  require first != second and @is_waiting(first) and @is_waiting(second)
  proved require agree(@drivers[first].levels, @drivers[second].levels, @policy.tolerances.standard)
  claim @tickets.last() is some(written)
    and written.has(first)
    and written.has(second)
    and written.date == today
    and written.replaces is none
    and written.order is none
    and (written.grade is :premium)
      == agree(@drivers[first].levels, @drivers[second].levels, @policy.tolerances.premium)
    and not has_ended(written, @drivers)
  claim @tickets.size == old @tickets.size + 1
  claim every other: Serial {
    other == first or other == second or @drivers.get(other) == (old @drivers).get(other)
  }

  grade = @policy.tolerances.grade(@drivers[first].levels, @drivers[second].levels)
    else panic("the caller has compared them")
  @tickets.push(Ticket { date: today, grade, first, second })
  @drivers[first].place = :paired(@tickets.size)
  @drivers[second].place = :paired(@tickets.size)
}

pub fn Stock.current_ticket(self, serial: Serial) -> Ticket {
  claim succeeds == (@drivers.get(serial)?.place is some(:paired(_)))
  claim if succeeds {
    @tickets.has(result)
      and (result.first == serial or result.second == serial)
      and not has_ended(result, @drivers)
  }

  driver = @drivers.get(serial) else fail Refusal.unknown_driver(serial)
  match driver.place {
    :paired(number) => @tickets[number - 1]
    :shelf => fail Refusal.not_paired(serial)
    :unticketed(_) => fail Refusal.no_ticket(serial)
    :failed => fail Refusal.already_replaced(serial)
  }
}

// Returns the other driver in this one's current pair.
pub fn Stock.partner_of(self, serial: Serial) -> Serial {
  claim succeeds == (@drivers.get(serial)?.place is some(:paired(_) | :unticketed(_)))
  claim if succeeds {
    result != serial and @drivers.get(result) is some(partner) and match @drivers[serial].place {
      :unticketed(named) => named == result and partner.place == :unticketed(serial)
      else => partner.place == @drivers[serial].place
    }
  }

  if @drivers.get(serial)?.place is some(:unticketed(partner)) { return partner }
  @current_ticket(serial).partner_of(serial)
}

// Two current tickets never share a driver.
pub proof fn no_driver_is_in_two_pairs(stock: Stock, serial: Serial) {
  claim every i, one in stock.tickets {
    every j, other in stock.tickets {
      if i != j and one.has(serial) and other.has(serial) {
        has_ended(one, stock.drivers) or has_ended(other, stock.drivers)
      }
    }
  }
}

// Nothing has happened but the pairing of waiting drivers. So a rule about what's left on the shelf
// can't be met by dropping a driver, inventing one, or changing what was measured.
pub spec fn only_makes_pairs(was: Stock, now: Stock) -> Bool {
  identical(now, Stock { ..was, drivers: now.drivers, tickets: now.tickets })
    and keeps_measurements(was.drivers, now.drivers)
    and (every serial, _ in now.drivers { was.drivers.has(serial) })
    // A driver only leaves the shelf for a pair.
    and (every serial, driver in now.drivers {
      if was.is_waiting(serial) { driver.place is not :failed }
    })
    // Every new pair is of two drivers from the shelf.
    and (every at in was.tickets.size..now.tickets.size {
      now.tickets[at].replaces is none and now.tickets[at].order is none
    })
    // Every earlier pair stands.
    and was.tickets.is_prefix_of(now.tickets)
    and every serial, driver in was.drivers {
      driver.place is :shelf or now.drivers.get(serial) == driver
    }
}
