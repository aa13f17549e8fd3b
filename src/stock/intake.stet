// How a file's drivers join the shelf, and how a waiting one is withdrawn.
part of stock

// Puts a batch on the shelf, and returns how many of its drivers are new. One that's known already
// with the same levels is skipped, and so is a retired measurement or an open order's, so that it's
// safe to give a file twice.
pub fn Stock.admit(edit self, batch: Batch, today: Date) -> Int {
  claim if fails { identical(self, old self) }
  claim every serial, driver in old @drivers { @drivers.get(serial) == driver }
  claim if succeeds {
    every serial, levels in batch.curves { @accounts_for(serial, levels) }
  }

  // A new driver comes from the batch, and its wait starts today.
  claim every serial, driver in @drivers {
    if not (old @drivers).has(serial) {
      batch.curves.has(serial) and driver.place is :shelf and driver.measured == today
    }
  }

  // Levels are only ever compared at the same frequency.
  claim if succeeds { @frequencies == batch.frequencies }
  claim if @frequencies == old @frequencies {
    identical(@retired, old @retired)
  } else {
    @retired.is_empty()
  }

  claim succeeds == accepts_production(old self, batch)

  @check_file(batch, :production)
  @take_frequencies(batch)
  known_count = @drivers.size
  for serial, levels in batch.curves {
    invariant every given, curve in batch.curves {
      @is_retired(given, curve)
        or @is_ordered_for(given, curve)
        or if @drivers.get(given) is some(driver) {
          driver.levels == curve
        } else {
          _rest.has(given)
        }
    }

    if not @drivers.has(serial) and not @is_retired(serial, levels) {
      @drivers[serial] = Driver { measured: today, levels, place: :shelf }
    }
  }

  @drivers.size - known_count
}

// A shelf with no drivers may take other frequencies. What it had retired then means nothing.
fn Stock.take_frequencies(edit self, batch: Batch) {
  require @drivers.is_empty() or batch.frequencies == @frequencies

  if batch.frequencies != @frequencies { @retired.clear() }
  @frequencies = batch.frequencies
}

// Removes a waiting driver that was damaged or badly measured, and retires its measurement. Its
// serial can then be used again, with other levels.
pub fn Stock.withdraw(edit self, serial: Serial) {
  claim succeeds == (old self).is_waiting(serial)
  claim keeps_rules_except(old self, self, :withdrawal(serial))
  claim if succeeds { not @drivers.has(serial) } else { identical(self, old self) }
  claim every other: Serial {
    other == serial or @drivers.get(other) == (old @drivers).get(other)
  }

  if not @drivers.has(serial) { fail Refusal.unknown_driver(serial) }
  if @drivers[serial].place is :unticketed(_) { fail Refusal.no_ticket(serial) }
  if not @is_waiting(serial) { fail Refusal.not_waiting(serial) }
  @retired.add(Measurement(serial, @drivers[serial].levels))
  _ = @drivers.swap_remove(serial)
}

// The measurement is on record, is retired, or is an open order's.
pub spec fn Stock.accounts_for(self, serial: Serial, levels: Curve) -> Bool {
  @drivers.get(serial)?.levels == levels
    or @is_retired(serial, levels)
    or @is_ordered_for(serial, levels)
}
