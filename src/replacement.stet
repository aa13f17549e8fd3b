// Finds a new partner for the survivor of a pair in which one driver has failed.
import time { Date }
import ./curves { Curve, Grade }
import ./matching { fits, is_no_closer }
import ./measurements { Batch, Serial }
import ./stock {
  Order, OrderNumber, Refusal, Stock, Ticket, has_no_second_spelling, other_pairs_stand,
  records_replacement,
}

pub data Request {
  failed: Serial,
  survivor: Serial? = none,   // Only for a pair that has no record.
  remeasured: Batch? = none,  // Has the survivor as it measures now, since drivers drift with age.
  allows_standard: Bool = false,
} where survivor is none or remeasured is not none

pub type Obstacle =
  | survivor_not_measured(Serial)
  | nothing_fits(survivor: Serial)
  | only_standard(survivor: Serial, substitute: Serial)

Obstacle is Shown {
  fn text(self) -> Text {
    match self {
      :survivor_not_measured(survivor) => "the new measurements don't have the survivor, {survivor}"
      :nothing_fits(survivor) => "no driver on the shelf is within tolerance of {survivor}"
      :only_standard(survivor, substitute) =>
        "{survivor} has no premium match: --allow-standard would pair it with {substitute}"
    }
  }
}

// The file has the frequencies and spellings of any drivers on record, and any waiting driver in it
// measures as it's on record.
spec fn agrees_with_shelf(stock: Stock, batch: Batch) -> Bool {
  has_no_second_spelling(stock, batch)
    and (stock.drivers.is_empty() or batch.frequencies == stock.frequencies)
    and every serial, levels in batch.curves {
      if stock.drivers.get(serial) is some(known) and known.place is :shelf {
        known.levels == levels
      }
    }
}

// Spares are judged by their records, so a file that shows one of those to be wrong is refused.
fn check_against_shelf(stock: Stock, batch: Batch) {
  claim succeeds == agrees_with_shelf(stock, batch)

  stock.check_spellings(batch)
  if not stock.drivers.is_empty() and batch.frequencies != stock.frequencies {
    fail Refusal.other_frequencies(stock.frequencies)
  }

  for serial, levels in batch.curves {
    if stock.drivers.get(serial) is some(known)
        and known.place is :shelf
        and known.levels != levels {
      fail Refusal.measured_differently(serial, known.measured)
    }
  }
}

fn survivor_levels(stock: Stock, survivor: Serial, remeasured: Batch?) -> Curve {
  batch = remeasured else return stock.drivers[survivor].levels
  check_against_shelf(stock, batch)
  batch.curves.get(survivor) else fail Obstacle.survivor_not_measured(survivor)
}

// How the survivor measures: by the fresh file if there's one, and otherwise as on record. It's
// none if the file is of no use.
spec fn levels_now(stock: Stock, request: Request, survivor: Serial) -> Curve? {
  batch = request.remeasured else return stock.drivers.get(survivor)?.levels
  if agrees_with_shelf(stock, batch) { batch.curves.get(survivor) } else { none }
}

// Whether this waiting driver could be the survivor's new partner.
spec fn would_do(stock: Stock, request: Request, ticket: Ticket, spare: Serial) -> Bool {
  survivor = if ticket.first == request.failed { ticket.second } else { ticket.first }
  tolerances = stock.policy.tolerances
  may_be_standard = ticket.grade is :standard or request.allows_standard
  stock.drivers.get(spare)?.place is some(:shelf)
    and levels_now(stock, request, survivor) is some(levels)
    and fits(
      stock,
      spare,
      levels,
      if may_be_standard { tolerances.standard } else { tolerances.premium },
    )
}

// Returns the survivor, and the grade of its pair. One with no record counts as premium.
fn broken_pair(stock: Stock, request: Request) -> (Serial, Grade) {
  if request.survivor is some(survivor) {
    stock.check_unrecorded(request.failed, survivor)
    return (survivor, :premium)
  }

  stock.check_not_on_order(request.failed)
  ticket = stock.current_ticket(request.failed)
  (ticket.partner_of(request.failed), ticket.grade)
}

// Checks the request, and says what its survivor needs.
fn order_for(stock: Stock, request: Request, today: Date) -> Order {
  (survivor, sold_grade) = broken_pair(stock, request)
  levels = survivor_levels(stock, survivor, request.remeasured)
  grade: Grade = if request.allows_standard { :standard } else { sold_grade }
  Order { date: today, failed: request.failed, survivor, levels, grade }
}

// A customer comes before a hoped-for pair, so this may choose a driver that's being held.
fn choose_substitute(stock: Stock, order: Order, shelf: [Serial]) -> Serial {
  substitute = matching.closest(stock, order.levels, shelf, _ => true)
    else fail Obstacle.nothing_fits(order.survivor)
  grade = stock.policy.tolerances.grade(order.levels, stock.drivers[substitute].levels)
  if order.grade is :premium and grade != :premium {
    fail Obstacle.only_standard(order.survivor, substitute)
  }

  substitute
}

fn record_if_new(edit stock: Stock, request: Request, today: Date) {
  if request.survivor is some(survivor) and request.remeasured is some(batch) {
    stock.record_pair(request.failed, survivor, batch, today)
  }
}

pub fn replace_driver(edit stock: Stock, request: Request, today: Date) {
  claim if fails { identical(stock, old stock) }
  claim stock.policy == old stock.policy
  claim if succeeds {
    stock.tickets.last() is some(written)
      and written.first == (old stock).current_ticket(request.failed).partner_of(request.failed)
      and (old stock).is_waiting(written.second)
  }

  // Only the failed driver's pair ends, and one ticket is written in its place.
  claim (old stock.tickets).is_prefix_of(stock.tickets)
  claim other_pairs_stand(old stock, stock, request.failed)
  claim if succeeds {
    stock.drivers[request.failed].place is :failed
      and stock.tickets.size == old stock.tickets.size + 1
      and stock.tickets.last() is some(written)
      and written.replaces == request.failed
      and written.date == today
      and stock.drivers[written.first].place == :paired(stock.tickets.size)
      and stock.drivers[written.first].levels == levels_now(old stock, request, written.first)
      and records_replacement(old stock.drivers, stock.drivers, request.failed, written)
  }

  // The new pair's grade is judged by its levels on record, so those have to be the freshest.
  claim if succeeds and request.remeasured is some(batch) {
    stock.tickets.last() is some(written) and every serial, levels in batch.curves {
      if written.has(serial) { stock.drivers[serial].levels == levels }
    }
  }

  // A customer is never turned away while the shelf has a driver that would do.
  claim if (old stock).current_ticket(request.failed) returns sold {
    every spare, _ in old stock.drivers {
      if would_do(old stock, request, sold, spare) { succeeds }
    }
  }

  // Nothing on the shelf was closer.
  claim if succeeds {
    stock.tickets.last() is some(written) and every spare, driver in old stock.drivers {
      if driver.place is :shelf {
        is_no_closer(old stock, stock.drivers[written.first].levels, spare, written.second)
      }
    }
  }

  // A customer who paid for premium isn't given less by accident.
  claim if succeeds and not request.allows_standard {
    (old stock).current_ticket(request.failed).grade is :standard
      or stock.tickets.last()?.grade == :premium
  }

  order = order_for(stock, request, today)
  substitute = choose_substitute(stock, order, stock.waiting())
  record_if_new(edit stock, request, today)
  stock.replace(order.failed, substitute, order.levels, today)
}

// Returns the number of a new order, if nothing on the shelf is close enough.
pub fn replace_or_order(edit stock: Stock, request: Request, today: Date) -> OrderNumber? {
  replace_driver(edit stock, request, today) catch Obstacle(
    :nothing_fits(_) | :only_standard(_, _)
  ) {
    order = order_for(stock, request, today)
    record_if_new(edit stock, request, today)
    return stock.add_order(order)
  }

  none
}

// Gives each open order its turn at the shelf, lowest number first.
pub fn fill_orders(edit stock: Stock, today: Date) {
  if stock.orders.is_empty() { return }

  shelf = stock.waiting()
  for number in stock.open_orders() {
    substitute = choose_substitute(stock, stock.orders[number], shelf) catch Obstacle(_) {
      continue
    }

    stock.fill(number, substitute, today)
  }
}
