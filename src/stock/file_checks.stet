// Whether a file of measurements fits the records.
part of stock

// `pair` takes a file's drivers as production, and `replace` only reads it for a repair.
pub type Purpose = production | repair

// The order of these checks decides which fault is reported.
pub fn Stock.check_file(self, batch: Batch, purpose: Purpose) {
  claim if purpose is :production { succeeds == accepts_production(self, batch) }
  claim if purpose is :repair { succeeds == accepts_for_repair(self, batch) }

  // A repair puts no row on the shelf, so an invented one does no harm.
  if purpose is :production { @check_not_invented(batch) }
  @check_spellings(batch)
  @check_frequencies(batch)
  @check_levels(batch, purpose)
}

fn Stock.check_not_invented(self, batch: Batch) {
  for serial, _ in batch.curves {
    if is_invented(serial) and not @drivers.has(serial) { fail Refusal.invented(serial) }
  }
}

// Refuses a batch in which a new serial may be another driver's, with more or fewer leading zeros.
fn Stock.check_spellings(self, batch: Batch) {
  claim succeeds == has_no_second_spelling(self, batch)

  proof measurements.only_zeros_are_ignored()
  var spellings = Map.of(@drivers.keys(), serial => (without_leading_zeros(serial), serial))
  for serial, _ in batch.curves {
    invariant every number, spelling in spellings {
      without_leading_zeros(spelling) == number
        and (@drivers.has(spelling) or (batch.curves.has(spelling) and not _rest.has(spelling)))
    }

    invariant every known, _ in @drivers { spellings.has(without_leading_zeros(known)) }
    invariant every given, _ in batch.curves {
      _rest.has(given)
        or @drivers.has(given)
        or (spellings.get(without_leading_zeros(given)) == given
          and every known, _ in @drivers { not differ_only_in_zeros(given, known) })
    }

    if @drivers.has(serial) { continue }
    number = without_leading_zeros(serial)
    if spellings.get(number) is some(other) { fail Refusal.second_spelling(serial, other) }
    spellings[number] = serial
  }
}

fn Stock.check_frequencies(self, batch: Batch) {
  if not @drivers.is_empty() and batch.frequencies != @frequencies {
    fail Refusal.other_frequencies(@frequencies)
  }
}

// Refuses a row that contradicts a driver's record.
fn Stock.check_levels(self, batch: Batch, purpose: Purpose) {
  for serial, levels in batch.curves {
    known = @drivers.get(serial) else continue
    is_refused = match purpose {
      // `pair` skips a row that the shelf has seen before.
      :production => known.levels != levels
        and not @is_retired(serial, levels)
        and not @is_ordered_for(serial, levels)
      // Spares are chosen by their records, so only theirs have to be right.
      :repair => known.place is :shelf and known.levels != levels
    }

    if not is_refused { continue }
    if known.levels.is_empty() { fail Refusal.never_measured(serial) }
    fail Refusal.measured_differently(serial, known.measured)
  }
}

// The batch invents no driver, and contradicts nothing on record.
spec fn accepts_production(stock: Stock, batch: Batch) -> Bool {
  (every serial, _ in batch.curves { stock.drivers.has(serial) or not is_invented(serial) })
    and is_comparable(stock, batch)
    and every serial, levels in batch.curves {
      if stock.drivers.get(serial) is some(known) {
        known.levels == levels
          or stock.is_retired(serial, levels)
          or stock.is_ordered_for(serial, levels)
      }
    }
}

// Any waiting driver in the batch measures as it's on record.
pub spec fn accepts_for_repair(stock: Stock, batch: Batch) -> Bool {
  is_comparable(stock, batch) and every serial, levels in batch.curves {
    if stock.drivers.get(serial) is some(known) and known.place is :shelf { known.levels == levels }
  }
}

// The batch has the spellings and the frequencies of any drivers on record.
spec fn is_comparable(stock: Stock, batch: Batch) -> Bool {
  has_no_second_spelling(stock, batch)
    and (stock.drivers.is_empty() or batch.frequencies == stock.frequencies)
}

// No new serial differs only in leading zeros from one that's on record or in the batch.
spec fn has_no_second_spelling(stock: Stock, batch: Batch) -> Bool {
  every serial, _ in batch.curves {
    stock.drivers.has(serial)
      or ((every other, _ in stock.drivers { not differ_only_in_zeros(serial, other) })
        and every other, _ in batch.curves { not differ_only_in_zeros(serial, other) })
  }
}
