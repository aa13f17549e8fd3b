// Finds a new partner for the survivor of a pair in which one driver has failed.
part replacement/specs

import time { Date }
import ./curves { Curve, Grade }
import ./matching { fits, is_no_closer }
import ./measurements { Batch, Serial }
import ./stock {
  Order, OrderNumber, Stock, Ticket, accepts_for_repair, is_on_order, is_unrecorded, keeps_rules,
  only_records_pair, other_pairs_stand, records_replacement, retires_rows_of,
  rules_hold_after_recording,
}

pub data Request {
  failed: Serial,
  survivor: Serial? = none,   // Only for a pair that has no record.
  remeasured: Batch? = none,  // Has the survivor as it measures now, since drivers drift with age.
  allows_standard: Bool = false,
  may_order: Bool = false,
} where survivor is none or remeasured is not none

pub type Obstacle =
  | survivor_not_measured(Serial)
  | retired_row(survivor: Serial)
  | drifted(survivor: Serial)
  | reported_failed(survivor: Serial)
  | nothing_fits(survivor: Serial)
  | only_standard(survivor: Serial, substitute: Serial)

const suggest_order = "Nothing was recorded: add --order to have `pair` find one later"

Obstacle is Shown {
  fn text(self) -> Text {
    match self {
      :survivor_not_measured(survivor) => "the new measurements don't have the survivor, {survivor}"
      :retired_row(survivor) =>
        "the file's row for {survivor} is a retired measurement, so it isn't a fresh one"
      :drifted(survivor) =>
        "{survivor} had other levels in an order that was cancelled, so it needs --remeasured"
      :reported_failed(survivor) =>
        "{survivor} was the failed driver in an order that was cancelled, so it needs --remeasured"
      :nothing_fits(survivor) =>
        "no driver on the shelf is within tolerance of {survivor}. {suggest_order}"
      :only_standard(survivor, substitute) =>
        "{survivor} has no premium match: --allow-standard would pair it with {substitute}. "
          + suggest_order
    }
  }
}

// Writes a ticket for the survivor and the closest waiting driver. If nothing is close enough and
// the request allows it, this opens an order instead, and returns its number.
pub fn replace_driver(edit stock: Stock, request: Request, today: Date) -> OrderNumber? {
  claim keeps_rules(old stock, stock)
  claim if succeeds { is_valid(old stock, request) } else { identical(stock, old stock) }

  // A customer is never turned away, or kept waiting, while the shelf has a driver that would do.
  claim every spare, _ in old stock.drivers {
    if would_do(old stock, request, spare) { succeeds and result is none }
  }

  // A valid request only fails for want of a close enough driver.
  claim if is_valid(old stock, request) {
    succeeds or (not request.may_order and fails Obstacle(:nothing_fits(_) | :only_standard(_, _)))
  }

  claim if succeeds { goes_by_trusted_levels(old stock, stock, request.remeasured) }
  claim if succeeds { retires_failed_row(stock, request) }
  claim if succeeds and result is some(number) {
    opens_order(old stock, stock, request, number, today)
  }

  claim if succeeds and result is none {
    repairs_pair(old stock, stock, request, today) and chooses_well(old stock, stock, request)
  }

  order = order_for(stock, request, today)
  substitute: Serial? = match matching.find_substitute(stock, order, stock.waiting()) {
    :suits(found) => found
    _ if request.may_order => none
    :only_standard(found) => fail Obstacle.only_standard(order.survivor, found)
    :nothing_fits => fail Obstacle.nothing_fits(order.survivor)
  }

  record_unrecorded_pair(edit stock, request, today)
  spec recorded = stock
  opened: OrderNumber? = if substitute is some(found) {
    stock.replace(order.failed, found, order.levels, today)
    none
  } else {
    stock.add_order(order)
  }

  proof rules_hold_after_recording(old stock, recorded, stock)
  opened
}

// Checks the request, and says what its survivor needs.
fn order_for(stock: Stock, request: Request, today: Date) -> Order {
  claim succeeds == is_valid(stock, request)
  claim if succeeds { asks_for(stock, request, result) and result.date == today }

  (survivor, sold_grade) = broken_pair(stock, request)
  levels = survivor_levels(stock, survivor, request)
  grade: Grade = if request.allows_standard { :standard } else { sold_grade }
  Order { date: today, failed: request.failed, survivor, levels, grade }
}

// Returns the survivor, and the grade of its pair. One with no record counts as premium.
fn broken_pair(stock: Stock, request: Request) -> (Serial, Grade) {
  if request.survivor is some(survivor) {
    stock.check_unrecorded(request.failed, survivor)
    return (survivor, :premium)
  }

  stock.check_not_on_order(request.failed)
  ticket = stock.current_ticket(request.failed)
  (ticket.partner_of(request.failed), ticket.grade)
}

fn survivor_levels(stock: Stock, survivor: Serial, request: Request) -> Curve {
  batch = request.remeasured else return levels_on_record(stock, survivor)
  stock.check_file(batch, :repair)
  levels = batch.curves.get(survivor) else fail Obstacle.survivor_not_measured(survivor)
  if request.survivor is none { check_fresh(stock, survivor, levels) }
  levels
}

// Refuses a survivor whose record a cancelled order has put in doubt.
fn levels_on_record(stock: Stock, survivor: Serial) -> Curve {
  levels = stock.drivers[survivor].levels
  for order in stock.cancelled_orders(survivor) {
    if order.failed == survivor { fail Obstacle.reported_failed(survivor) }
    if order.survivor == survivor and order.levels != levels { fail Obstacle.drifted(survivor) }
  }

  levels
}

// Refuses a row from an old file. Cancelling an order retires its row too, but that one is newer
// than the survivor's record.
fn check_fresh(stock: Stock, survivor: Serial, levels: Curve) {
  if stock.is_retired(survivor, levels)
      and stock.drivers[survivor].levels != levels
      and not stock.cancelled_orders(survivor)
        .any(order => order.survivor == survivor and order.levels == levels) {
    fail Obstacle.retired_row(survivor)
  }
}

// A pair that was sold before the shelf was kept has to be on record for its ticket or its order.
fn record_unrecorded_pair(edit stock: Stock, request: Request, today: Date) {
  proved require is_valid(stock, request)
  claim if request.survivor is some(survivor) {
    stock.drivers.get(survivor) is some(recorded)
      and recorded.place == :unticketed(request.failed)
      and recorded.levels == levels_now(old stock, request, survivor)
      and stock.drivers.get(request.failed) is some(failed)
      and failed.levels.is_empty()
  } else {
    identical(stock, old stock)
  }

  claim only_records_pair(old stock, stock) and retires_failed_row(stock, request)
  claim every serial, driver in stock.drivers {
    (old stock.drivers).has(serial)
      or (not driver.is_production and (serial == request.failed or serial == request.survivor))
  }

  if request.survivor is some(survivor) and request.remeasured is some(batch) {
    stock.record_pair(request.failed, survivor, batch, today)
  }
}
