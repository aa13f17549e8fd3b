import ./curves { Tolerances }
import ./measurements
import ./old_shelves { before_cancellations, before_orders, first_release }
import ./replacement { Request }
import ./samples { day }
import ./stock { Driver, Ticket }

test "a shelf from the first release is read with the same meaning" {
  stock = decode(first_release)
  expect stock.policy == Policy {
    tolerances: Tolerances { premium: 0.25, standard: 0.75 },
    wait_days: 3,
    recent_days: 9,
  }

  expect stock.frequencies == [100, 31.5]
  expect stock.drivers.keys() == ["A", "B", "C", "D"]
  expect stock.drivers.values() == [
    Driver { measured: day(1), levels: [85, 90.000001], place: :paired(2) },
    Driver { measured: day(1), levels: [85.1, 90.2], place: :failed },
    Driver { measured: day(2), levels: [85.5, 90], place: :paired(2) },
    Driver { measured: day(3), levels: [-3, 70], place: :shelf },
  ]
  expect stock.tickets == [
    Ticket { date: day(1), grade: :premium, first: "A", second: "B" },
    Ticket { date: day(4), grade: :standard, first: "A", second: "C", replaces: "B" },
  ]
  expect decode(encode(stock)) == stock
}

test "a shelf that breaks a rule is refused, with that rule" {
  (was, now, reason) = each(
    (`"standard","first"`, `"premium","first"`, "a pair is outside its tolerance"),
    ("0.750000", "0.499999", "a pair is outside its tolerance"),
    ("-3.000000,", "", "a driver doesn't have one level for each frequency"),
    (`"B":{`, `"E":{`, "a pair is outside its tolerance"),
    (`"failed"`, `"shelf"`, "a ticketed driver is missing, or is on the shelf"),
    // This would put A in two current pairs.
    (`"failed"`, `{"paired":1}`, "a ticket's drivers aren't recorded as that pair"),
    (`"shelf"`, `{"paired":3}`, "a driver isn't on the ticket that it names"),
    (`"D":{`, `"A":{`, "appears twice"),
  )

  _ = decode(first_release.replace(was, now)) catch e {
    expect "{e}".contains(reason)
    return
  }

  panic("it was accepted")
}

test "a shelf from before orders has none, and all of its drivers are production" {
  stock = decode(before_orders)
  expect stock.orders.is_empty() and stock.orders_opened == 0
  expect stock.drivers.count((_, driver) => driver.is_production) == 3
  expect stock.tickets.map(ticket => ticket.order) == [none, none]
  expect stock.is_retired("007", [70]) and stock.is_retired("A", [90])
  expect decode(encode(stock)) == stock
}

test "a shelf from before cancelled orders were kept has the same drivers, tickets and orders" {
  var stock = decode(before_cancellations)
  expect encode(stock).starts_with(before_cancellations[..before_cancellations.size - 1])
  expect stock.cancelled.is_empty()

  // Order 1 only left a retired row.
  ordered = Request { failed: "B", remeasured: measurements.parse("serial,100\nA,80") }
  expect replacement.replace_driver(edit stock, ordered, day(3)) fails :retired_row("A")
  expect replacement.replace_driver(edit stock, Request { failed: "B" }, day(3)) is none
  expect stock.tickets.last()?.second == "C"
}

test "a shelf with an order that breaks a rule is refused, with that rule" {
  var stock = decode(before_orders)
  remeasured = measurements.parse("serial,100\nY,60")
  for request in [Request { failed: "C" }, Request { failed: "X", survivor: "Y", remeasured }] {
    _ = replacement.replace_driver(edit stock, Request { ..request, may_order: true }, day(3))
  }

  expect decode(encode(stock)) == stock
  (was, now, reason) = each(
    (`"orders_opened":2`, `"orders_opened":1`, "an order has the wrong number"),
    (`80.200000],"grade"`, `],"grade"`, "doesn't have one level for each frequency"),
    (`"failed":"C"`, `"failed":"B"`, "an order's drivers aren't recorded as a pair"),
    (`"failed":"X","survivor":"Y"`, `"failed":"A","survivor":"C"`, "in two open orders"),
    (`{"unticketed":"X"}`, `"shelf"`, "a driver from a pair with no record is out of its place"),
  )

  _ = decode(encode(stock).replace(was, now)) catch e {
    expect "{e}".contains(reason)
    return
  }

  panic("it was accepted")
}
