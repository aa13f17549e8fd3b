// How a file's drivers join the shelf, and how a waiting one is withdrawn.
part of stock

// Puts a batch on the shelf, and returns how many of its drivers are new. One that's known already
// with the same levels is skipped, and so is a retired measurement or an open order's, so that it's
// safe to give a file twice.
pub fn Stock.admit(edit self, batch: Batch, today: Date) -> Int {
  claim if fails { identical(self, old self) }
  claim every serial, driver in old @drivers { @drivers.get(serial) == driver }
  claim if succeeds {
    every serial, levels in batch.curves { @accounts_for(serial, levels) }
  }

  // A new driver comes from the batch, and its wait starts today.
  claim every serial, driver in @drivers {
    if not (old @drivers).has(serial) {
      batch.curves.has(serial) and driver.place is :shelf and driver.measured == today
    }
  }

  // Levels are only ever compared at the same frequency.
  claim if succeeds { @frequencies == batch.frequencies }
  claim if @frequencies == old @frequencies {
    identical(@retired, old @retired)
  } else {
    @retired.is_empty()
  }

  claim succeeds == accepts(old self, batch)

  for serial, _ in batch.curves {
    if is_invented(serial) and not @drivers.has(serial) { fail Refusal.invented(serial) }
  }

  @check_spellings(batch)
  if not @drivers.is_empty() and batch.frequencies != @frequencies {
    fail Refusal.other_frequencies(@frequencies)
  }

  for serial, levels in batch.curves {
    if @drivers.get(serial) is some(known)
        and known.levels != levels
        and not @is_retired(serial, levels)
        and not @is_ordered_for(serial, levels) {
      if known.levels.is_empty() { fail Refusal.never_measured(serial) }
      fail Refusal.measured_differently(serial, known.measured)
    }
  }

  known_count = @drivers.size
  if batch.frequencies != @frequencies { @retired.clear() }
  @frequencies = batch.frequencies
  for serial, levels in batch.curves {
    invariant every given, curve in batch.curves {
      @is_retired(given, curve)
        or @is_ordered_for(given, curve)
        or if @drivers.get(given) is some(driver) {
          driver.levels == curve
        } else {
          _rest.has(given)
        }
    }

    if not @drivers.has(serial) and not @is_retired(serial, levels) {
      @drivers[serial] = Driver { measured: today, levels, place: :shelf }
    }
  }

  @drivers.size - known_count
}

// Refuses a batch in which a new serial may be another driver's, with more or fewer leading zeros.
pub fn Stock.check_spellings(self, batch: Batch) {
  claim succeeds == has_no_second_spelling(self, batch)

  proof measurements.only_zeros_are_ignored()
  var spellings = Map.of(@drivers.keys(), serial => (without_leading_zeros(serial), serial))
  for serial, _ in batch.curves {
    invariant every number, spelling in spellings {
      without_leading_zeros(spelling) == number
        and (@drivers.has(spelling) or (batch.curves.has(spelling) and not _rest.has(spelling)))
    }

    invariant every known, _ in @drivers { spellings.has(without_leading_zeros(known)) }
    invariant every given, _ in batch.curves {
      _rest.has(given)
        or @drivers.has(given)
        or (spellings.get(without_leading_zeros(given)) == given
          and every known, _ in @drivers { not differ_only_in_zeros(given, known) })
    }

    if @drivers.has(serial) { continue }
    number = without_leading_zeros(serial)
    if spellings.get(number) is some(other) { fail Refusal.second_spelling(serial, other) }
    spellings[number] = serial
  }
}

// Removes a waiting driver that was damaged or badly measured, and retires its measurement. Its
// serial can then be used again, with other levels.
pub fn Stock.withdraw(edit self, serial: Serial) {
  claim succeeds == (old self).is_waiting(serial)
  claim keeps_rules_except(old self, self, :withdrawal(serial))
  claim if succeeds { not @drivers.has(serial) } else { identical(self, old self) }
  claim every other: Serial {
    other == serial or @drivers.get(other) == (old @drivers).get(other)
  }

  if not @drivers.has(serial) { fail Refusal.unknown_driver(serial) }
  if @drivers[serial].place is :unticketed(_) { fail Refusal.no_ticket(serial) }
  if not @is_waiting(serial) { fail Refusal.not_waiting(serial) }
  @retired.add(Measurement(serial, @drivers[serial].levels))
  _ = @drivers.swap_remove(serial)
}

// The batch has the shelf's frequencies, invents no driver, and contradicts nothing on record.
spec fn accepts(stock: Stock, batch: Batch) -> Bool {
  (every serial, _ in batch.curves { stock.drivers.has(serial) or not is_invented(serial) })
    and has_no_second_spelling(stock, batch)
    and (stock.drivers.is_empty() or batch.frequencies == stock.frequencies)
    and every serial, levels in batch.curves {
      if stock.drivers.get(serial) is some(known) {
        known.levels == levels
          or stock.is_retired(serial, levels)
          or stock.is_ordered_for(serial, levels)
      }
    }
}

// No new serial differs only in leading zeros from one that's on record or in the batch.
pub spec fn has_no_second_spelling(stock: Stock, batch: Batch) -> Bool {
  every serial, _ in batch.curves {
    stock.drivers.has(serial)
      or ((every other, _ in stock.drivers { not differ_only_in_zeros(serial, other) })
        and every other, _ in batch.curves { not differ_only_in_zeros(serial, other) })
  }
}

// The measurement is on record, is retired, or is an open order's.
pub spec fn Stock.accounts_for(self, serial: Serial, levels: Curve) -> Bool {
  @drivers.get(serial)?.levels == levels
    or @is_retired(serial, levels)
    or @is_ordered_for(serial, levels)
}
