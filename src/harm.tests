// Judges every ticket by all that the shelf has been told of its drivers, and not by the records
// that it kept. It knows nothing of which requests have to be refused.
// Levels are in quarters of a dB, so premium is 2 and standard is 4.
import random
import ./measurements { Batch, Serial }
import ./replacement { Request }
import ./samples { day }
import ./stock { Stock, Ticket }
import ./workday

type Quarters = Int where 0 <= it <= 11

data Terms { allows_standard: Bool, may_order: Bool }

type Step =
  | make(Quarters)
  | repair(which: Size, fresh: Quarters?, Terms)  // `which` counts back from the newest ticket.
  | cancel(which: Size)

data Workshop {
  stock: Stock = Stock.new(samples.usual),
  newest: Map<Serial, Quarters> = Map(),  // Each driver's last measurement that was accepted.
}

fn file_of(serial: Serial, level: Quarters) -> Batch {
  samples.batch("{serial},{F64(level) / 4.0}")
}

fn Workshop.make(edit self, serial: Serial, level: Quarters) {
  @newest[serial] = level

  // A premium-only day leaves spares that would do as standard.
  _ = workday.run(edit @stock, file_of(serial, level), day(1), is_premium_only: true)
}

// Returns whether the request got a ticket or an order.
fn Workshop.ask(edit self, failed: Serial, remeasured: Batch?, terms: Terms) -> Bool {
  request = Request { failed, remeasured, allows_standard: terms.allows_standard }
  if terms.may_order {
    _ = replacement.replace_or_order(edit @stock, request, day(1)) catch _ { return false }
  } else {
    replacement.replace_driver(edit @stock, request, day(1)) catch _ { return false }
  }

  true
}

fn Workshop.repair(edit self, which: Size, fresh: Quarters?, terms: Terms) {
  if @stock.tickets.is_empty() { return }
  sold = copy @stock.tickets[@stock.tickets.size - 1 - which / 2 % @stock.tickets.size]
  failed = if which % 2 == 0 { sold.second } else { sold.first }
  survivor = @stock.partner_of(failed) catch _ { return }
  if not @ask(failed, fresh.map(level => file_of(survivor, level)), terms) { return }

  if fresh is some(level) { @newest[survivor] = level }
}

fn Workshop.cancel(edit self, which: Size) {
  open = @stock.open_orders()
  if not open.is_empty() { @stock.cancel(open[which % open.size]) }
}

fn Workshop.expect_buildable(self, ticket: Ticket) {
  gap = (@newest[ticket.first] - @newest[ticket.second]).abs()
  expect gap <= if ticket.grade is :premium { 2 } else { 4 }
}

// Returns how many of the tickets were replacements.
fn work_through(steps: [Step]) -> Int {
  var workshop = Workshop {}
  for number, step in steps {
    earlier_tickets = workshop.stock.tickets.size
    match step {
      :make(level) => workshop.make(Serial("W{number}"), level)
      :repair(which, fresh, terms) => workshop.repair(which, fresh, terms)
      :cancel(which) => workshop.cancel(which)
    }

    for ticket in workshop.stock.tickets[earlier_tickets..] { workshop.expect_buildable(ticket) }
  }

  workshop.stock.tickets.count(ticket => ticket.replaces is not none)
}

test "every ticket can be built" (steps: List<Step>) { _ = work_through(steps) }

// Generated runs seldom come back to the same pair.
test "every ticket can be built, though orders keep being cancelled" {
  var rng = random.new(each(0..40)), steps = List<Step>()
  for _ in 0..60 {
    steps.push(:make(rng.below(12)))
    for _ in 0..3 {
      fresh: Quarters? = if rng.below(2) == 0 { rng.below(12) } else { none }
      terms = Terms { allows_standard: rng.below(3) == 0, may_order: rng.below(3) > 0 }
      steps.push(:repair(rng.below(6), fresh, terms))
      if rng.below(2) == 0 { steps.push(:cancel(rng.below(3))) }
    }
  }

  expect work_through(steps) >= 10
}
