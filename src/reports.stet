// The text of tickets and lists.
import time { Date }
import unicode
import ./curves { Decibels }
import ./matching { WaitReason }
import ./measurements { Batch, Serial }
import ./stock { OrderNumber, Policy, Stock, Ticket, TicketNumber }

fn decibels(amount: Decibels) -> Text { "{amount.text().without_trailing_zeros()} dB" }

fn days(count: Int) -> Text { count.with_noun("day", "days") }

pub fn policy(rules: Policy) -> Text {
  """
    Premium pairs are within {decibels(rules.tolerances.premium)}, and standard pairs within {decibels(rules.tolerances.standard)}.
    A driver is overdue after {days(rules.wait_days)}. Recent production is the last {days(rules.recent_days)}.

    """
}

fn largest_difference(stock: Stock, ticket: Ticket) -> Text {
  first = stock.drivers[ticket.first].levels
  second = stock.drivers[ticket.second].levels
  differences = List.filled_by(first.size, at => (first[at] - second[at]).abs())
  worst = differences.find_max_by(difference => difference) else panic("a curve has a level")
  hertz = stock.frequencies[worst].text().without_trailing_zeros()
  limit = stock.policy.tolerances.of_grade(ticket.grade)
  "largest difference {decibels(differences[worst])} at {hertz} Hz (limit {decibels(limit)})"
}

fn replacement_note(ticket: Ticket) -> Text {
  failed = ticket.replaces else return ""
  order = if ticket.order is some(number) { ", order {number}" } else { "" }
  "  ({ticket.second} replaces {failed}{order})"
}

fn ticket_text(stock: Stock, number: TicketNumber) -> Text {
  ticket = stock.tickets[number - 1]
  drivers = [ticket.first, ticket.second]
  failed = drivers.filter(serial => stock.drivers[serial].place is :failed)

  // An ended pair's survivor may have been measured again, so its difference is no longer known.
  status = if failed.is_empty() {
    largest_difference(stock, ticket)
  } else {
    "ENDED: {failed.join(" and ")} failed"
  }

  """
    Ticket {number}  {ticket.grade.name.upper_ascii()}  {ticket.date}
      {drivers.join(" + ")}{replacement_note(ticket)}
      {status}

    """
}

// Each ticket is followed by a blank line, to cut along.
pub fn tickets(stock: Stock, numbers: [TicketNumber]) -> Text {
  numbers.map(number => ticket_text(stock, number) + "\n").join("")
}

pub fn order_line(stock: Stock, number: OrderNumber) -> Text {
  order = stock.orders[number]
  need = "{order.survivor} needs a {order.grade.name} partner"
  "Order {number}  {order.date}  {need}  ({order.failed} failed)\n"
}

pub fn orders(stock: Stock) -> Text {
  lines = stock.open_orders().map(number => order_line(stock, number))
  "{lines.join("")}{lines.size.with_noun("open order", "open orders")}\n"
}

fn reason_text(reason: WaitReason) -> Text {
  match reason {
    :no_partner => "no partner within tolerance"
    :partner_held(partner) => "fits {partner}, which is held"
    :premium_only(offer) => "fits {offer} as standard, but today is premium only"
    :held(offer, outlook) => {
      made = outlook.premium_lookalikes.with_noun("premium match", "premium matches")
      "held: fits {offer} as standard, but {made} in the last {days(outlook.days)}"
    }
  }
}

fn wait_text(stock: Stock, serial: Serial, today: Date) -> Text {
  waited = days(stock.days_waited(serial, today))
  if stock.is_overdue(serial, today) { "{waited}, overdue" } else { waited }
}

// Names the drivers that still aren't on record after their batch has been admitted.
pub fn skipped(stock: Stock, admitted: Batch?) -> Text {
  batch = admitted else return ""
  withdrawn = batch.curves.keys().filter(serial => not stock.drivers.has(serial))
  if withdrawn.is_empty() { "" } else { "Skipped as withdrawn: {withdrawn.join(", ")}\n\n" }
}

// Reports on a day's matching, which wrote all but the first `earlier_tickets` of the tickets.
pub fn days_work(
  stock: Stock,
  today: Date,
  new_drivers: Int,
  earlier_tickets: Size,
  is_premium_only: Bool = false,
) -> Text {
  written = stock.tickets[earlier_tickets..]
  var report = tickets(stock, List.filled_by(written.size, at => earlier_tickets + at + 1))

  reasons = matching.wait_reasons(stock, today, is_premium_only)
  if not reasons.is_empty() {
    rows: List<List<Text>> = reasons.map(((serial, reason)) => [
      "  {serial}",
      wait_text(stock, serial, today),
      reason_text(reason),
    ])
    report += "Waiting\n{unicode.format_table(rows, [])}\n"
  }

  filled = written.count(ticket => ticket.order is not none)
  premium = written.count(ticket => ticket.order is none and ticket.grade is :premium)
  standard = written.size - filled - premium
  report += "{today}: {new_drivers.with_noun("new driver", "new drivers")}, "
  report += "{premium} premium and {standard} standard pairs, {reasons.size} waiting"
  if filled > 0 or not stock.orders.is_empty() {
    report += "; orders: {filled} filled, {stock.orders.size} open"
  }

  report + "\n"
}

pub fn shelf(stock: Stock, today: Date) -> Text {
  waiting = stock.waiting()
  rows: List<List<Text>> = waiting.map(serial => [
    serial,
    "{stock.drivers[serial].measured}",
    wait_text(stock, serial, today),
  ])
  "{policy(stock.policy)}\n{unicode.format_table(rows, [])}{waiting.size} waiting\n"
}

// Reprints the tickets, or just those that name this driver and are from this day.
pub fn past_tickets(stock: Stock, serial: Serial?, date: Date?) -> Text {
  var numbers = List<TicketNumber>()
  for at, ticket in stock.tickets {
    if serial is some(wanted) and not ticket.has(wanted) and ticket.replaces != wanted { continue }
    if date is some(wanted) and ticket.date != wanted { continue }
    numbers.push(at + 1)
  }

  "{tickets(stock, numbers)}{numbers.size.with_noun("ticket", "tickets")}\n"
}
