// What `pair` does to the stock.
import time { Date }
import ./matching
import ./measurements { Batch, is_invented }
import ./premium_day
import ./stock {
  Measurement, Stock, customers_come_first, filling_only_retires_survivors, keeps_records,
  keeps_rules, keeps_rules_except, only_fills_orders, rules_hold_after_filling, suits,
}

// Admits any batch, serves the open orders, and then pairs the shelf. Returns how many drivers are
// new.
pub fn run(edit stock: Stock, batch: Batch?, today: Date, is_premium_only: Bool) -> Int {
  claim if succeeds {
    keeps_rules(old stock, stock) and customers_come_first(old stock, stock)
  }

  claim if succeeds { matching.no_overdue_pair_waits(stock, today) }
  claim if succeeds and not is_premium_only { matching.overdue_have_no_partner(stock, today) }
  claim if succeeds and is_premium_only {
    premium_day.no_premium_pair_waits(stock)
      and premium_day.is_premium_day(stock, (old stock.tickets).size, today)
  }

  claim if succeeds {
    every serial, driver in stock.drivers {
      (old stock.drivers).has(serial) or (driver.measured == today and not is_invented(serial))
    }
  }

  claim if succeeds and batch is some(measured) {
    every serial, levels in measured.curves { stock.accounts_for(serial, levels) }
  }

  // It only ends a pair to fill an order.
  claim every at in (old stock.tickets).size..stock.tickets.size {
    stock.tickets[at].replaces is none or stock.tickets[at].order is not none
  }

  new_drivers = if batch is some(measured) { stock.admit(measured, today) } else { 0 }
  spec admitted = stock
  fill_orders(edit stock, today)
  spec served = stock
  proof filling_only_retires_survivors(admitted, served)
  prove every past in served.retired {
    admitted.retired.has(past) or any serial, driver in old stock.drivers {
      past == Measurement(serial, driver.levels)
        and served.drivers.get(serial)?.levels != driver.levels
    }
  }

  // A new driver's serial is no spelling of a survivor's, so its measurement wasn't just retired.
  prove every serial, _ in admitted.drivers {
    (old stock.drivers).has(serial) or every other, _ in old stock.drivers {
      measurements.without_leading_zeros(serial) != measurements.without_leading_zeros(other)
    }
  } by {
    measurements.only_zeros_are_ignored()
  }

  prove every serial, driver in served.drivers {
    (old stock.drivers).has(serial) or admitted.drivers.get(serial)?.levels == driver.levels
  }

  prove every serial, driver in served.drivers {
    (old stock.drivers).has(serial) or not served.is_retired(serial, driver.levels)
  }

  prove if batch is some(measured) {
    every serial, levels in measured.curves { served.accounts_for(serial, levels) }
  }

  if is_premium_only {
    premium_day.pair_waiting(edit stock, today)
  } else {
    matching.pair_waiting(edit stock, today)
  }

  prove every serial, driver in stock.drivers {
    served.drivers.get(serial) is some(earlier)
      and earlier.levels == driver.levels
      and (earlier.place is :shelf or earlier == driver)
  }

  prove keeps_records(admitted, served, :nothing) by {
    unfold keeps_rules_except(admitted, served, :nothing)
  }

  prove keeps_records(old stock, served, :nothing)
  prove keeps_records(old stock, stock, :nothing)

  new_drivers
}

// Gives each open order its turn at the shelf, lowest number first.
pub fn fill_orders(edit stock: Stock, today: Date) {
  claim customers_come_first(stock, stock)
  claim keeps_rules(old stock, stock) and only_fills_orders(old stock, stock)

  if stock.orders.is_empty() { return }

  shelf = stock.waiting()
  queue = stock.open_orders()
  for at, number in queue {
    invariant keeps_rules(old stock, stock) and only_fills_orders(old stock, stock)
    invariant every done in queue[..at] {
      if stock.orders.get(done) is some(order) {
        every _, driver in stock.drivers {
          if driver.place is :shelf { not suits(order, driver.levels, stock.policy.tolerances) }
        }
      }
    }

    :suits(substitute) = matching.find_substitute(stock, stock.orders[number], shelf) else continue
    spec before = stock
    stock.fill(number, substitute, today)
    proof rules_hold_after_filling(old stock, before, stock, number)
  }
}
