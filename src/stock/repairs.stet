// Giving a survivor a new partner, and first putting its pair on record if it had none.
part of stock

// Ends the pair that `failed` is in, and pairs its survivor, which now measures `levels`, with a
// driver from the shelf. If the survivor had other levels, that measurement is retired.
pub fn Stock.replace(
  edit self,
  failed: Serial,
  substitute: Serial,
  levels: Curve,
  today: Date,
  order: OrderNumber? = none,
) {
  require @is_waiting(substitute)
  proved require agree(levels, @drivers[substitute].levels, @policy.tolerances.standard)
  proved require not is_on_order(self, failed)
  claim succeeds == ((old @drivers).get(failed)?.place is some(:paired(_) | :unticketed(_)))
  claim if fails { identical(self, old self) }
  claim if succeeds {
    @drivers[failed].place is :failed
      and @tickets.last() is some(written)
      and not has_ended(written, @drivers)
  }

  claim other_pairs_stand(old self, self, failed)
  claim if order is none { keeps_rules(old self, self) }

  // It writes one ticket, and changes just these things about three drivers.
  claim if succeeds {
    @tickets.size == old @tickets.size + 1
      and @tickets.last() is some(written)
      and written.first == (old self).partner_of(failed)
      and written.second == substitute
      and written.replaces == failed
      and written.order == order
      and written.date == today
      and @drivers[written.first].levels == levels
      and (written.grade is :premium)
        == agree(levels, @drivers[substitute].levels, @policy.tolerances.premium)
      and records_replacement(old @drivers, @drivers, failed, written)
  }

  survivor = @partner_of(failed)

  // No other current pair has any of the three drivers.
  prove every ticket in @tickets {
    has_ended(ticket, @drivers)
      or ticket.has(failed)
      or not (ticket.has(survivor) or ticket.has(substitute))
  }

  grade = @policy.tolerances.grade(levels, @drivers[substitute].levels)
    else panic("the caller has compared them")
  @tickets.push(Ticket {
    date: today,
    grade,
    first: survivor,
    second: substitute,
    replaces: failed,
    order,
  })

  @drivers[failed].place = :failed
  earlier = @drivers[survivor].levels
  if levels != earlier { @retired.add(Measurement(survivor, earlier)) }
  @drivers[survivor].levels = levels
  @drivers[survivor].place = :paired(@tickets.size)
  @drivers[substitute].place = :paired(@tickets.size)
  proof rules_hold_after_replacing(old self, self, failed, @tickets[@tickets.size - 1])
}

// Refuses two serials that can't be a pair with no record, whatever leading zeros they have.
pub fn Stock.check_unrecorded(self, failed: Serial, survivor: Serial) {
  claim succeeds == is_unrecorded(self, failed, survivor)

  proof measurements.only_zeros_are_ignored()
  numbers = [without_leading_zeros(failed), without_leading_zeros(survivor)]
  known = @drivers.keys().filter(serial => numbers.has(without_leading_zeros(serial)))
  for serial in known { @check_not_on_order(serial) }
  if known.first() is some(serial) { fail Refusal.on_record(serial) }
  if numbers[0] == numbers[1] { fail Refusal.same_driver(failed, survivor) }
}

// Puts a pair on record so that it can be repaired, at once or by an order. The batch has its
// survivor, and sets the frequencies of a shelf with no drivers. Any row that it has for the failed
// driver is retired, so that it can't join the shelf if the order is cancelled.
pub fn Stock.record_pair(edit self, failed: Serial, survivor: Serial, batch: Batch, today: Date) {
  require @drivers.is_empty() or batch.frequencies == @frequencies
  proved require is_unrecorded(self, failed, survivor) and batch.curves.has(survivor)
  claim only_records_pair(old self, self) and retires_rows_of(self, batch, failed)

  @take_frequencies(batch)
  number = without_leading_zeros(failed)
  spec earlier = @retired
  for serial, levels in batch.curves {
    invariant every past in earlier { @retired.has(past) }
    invariant every past in @retired { earlier.has(past) or past.serial == number }

    if without_leading_zeros(serial) == number { @retired.add(Measurement(serial, levels)) }
  }

  @drivers[failed] = Driver {
    measured: today,
    levels: [],
    place: :unticketed(survivor),
    is_production: false,
  }

  @drivers[survivor] = Driver {
    measured: today,
    levels: batch.curves[survivor],
    place: :unticketed(failed),
    is_production: false,
  }
}

// Every pair that was current still is, unless `failed` is in it.
pub spec fn other_pairs_stand(was: Stock, now: Stock, failed: Serial) -> Bool {
  every ticket in was.tickets {
    if has_ended(ticket, now.drivers) {
      has_ended(ticket, was.drivers) or ticket.first == failed or ticket.second == failed
    }
  }
}

// The same drivers are on record, with the same dates, apart from a pair that had no record. Only
// the survivor may have other levels, and only the failed driver and the new ticket's have moved.
pub spec fn records_replacement(
  was: Map<Serial, Driver>,
  now: Map<Serial, Driver>,
  failed: Serial,
  written: Ticket,
) -> Bool {
  (every serial, driver in now {
    was.has(serial) or (not driver.is_production and (serial == failed or serial == written.first))
  })
    and every serial, driver in was {
      now.get(serial) is some(kept)
        and kept.measured == driver.measured
        and kept.is_production == driver.is_production
        and (kept.levels == driver.levels or serial == written.first)
        and (kept.place == driver.place
          or serial == failed
          or serial == written.first
          or serial == written.second)
    }
}

// Neither serial is on record, and they aren't the same, whatever leading zeros they have.
pub spec fn is_unrecorded(stock: Stock, failed: Serial, survivor: Serial) -> Bool {
  not may_be_one_driver(failed, survivor) and every known, _ in stock.drivers {
    not may_be_one_driver(failed, known) and not may_be_one_driver(survivor, known)
  }
}

spec fn may_be_one_driver(a: Serial, b: Serial) -> Bool { a == b or differ_only_in_zeros(a, b) }

// Each row that the batch has for this driver is retired, whatever leading zeros it has.
pub spec fn retires_rows_of(stock: Stock, batch: Batch, driver: Serial) -> Bool {
  every serial, levels in batch.curves {
    if without_leading_zeros(serial) == without_leading_zeros(driver) {
      stock.is_retired(serial, levels)
    }
  }
}

// Nothing has changed, except that drivers which aren't production may have come on record, and
// a failed one's row may have been retired.
pub spec fn only_records_pair(was: Stock, now: Stock) -> Bool {
  identical(now, Stock {
    ..was,
    frequencies: now.frequencies,
    drivers: now.drivers,
    retired: now.retired,
  })
    and (if now.frequencies == was.frequencies {
      every past in was.retired { now.retired.has(past) }
    } else {
      was.drivers.is_empty()
    })
    and (every past in now.retired {
      (now.frequencies == was.frequencies and was.retired.has(past))
        or is_for_new_failure(was, now, past)
    })
    and adds_no_second_spelling(was.drivers, now.drivers)
    and (every serial, driver in was.drivers { now.drivers.get(serial) == driver })
    and every serial, driver in now.drivers { was.drivers.has(serial) or not driver.is_production }
}
