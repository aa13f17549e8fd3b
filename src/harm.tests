// Judges every ticket by all that the shelf has been told of its drivers, and not by the records
// that it kept. It knows nothing of which requests have to be refused.
import random
import ./drawn { Quarters, Terms, ask, some_terms }
import ./measurements { Batch, Serial }
import ./replacement { Request }
import ./samples { batch, day }
import ./stock { Stock, Ticket }
import ./workday

type Step =
  | make(Quarters)
  | repair(which: Size, fresh: Quarters?, Terms)  // `which` counts back from the newest ticket.
  | repair_unrecorded(failed: Quarters, survivor: Quarters, is_padded: Bool, Terms)
  | cancel(which: Size)
  | give_again(which: Size)  // `pair` gets a file that `replace` has had.

data Workshop {
  stock: Stock = Stock.new(samples.usual),
  history: Map<Serial, List<Quarters>> = Map(),  // The measurements that were accepted, in order.
  outdated: Set<(Serial, Quarters)> = Set(),     // A ticket has gone by a later one.
  dead: Set<Serial> = Set(),                     // Reported as failed, and not measured since.
  files: List<Batch> = [],                       // Those that `replace` has accepted.
}

fn row(serial: Serial, level: Quarters) -> Text { "{serial},{F64(level) / 4.0}" }

// A row that's outdated comes from an old file, so it says nothing of the driver today.
fn Workshop.note(edit self, serial: Serial, level: Quarters) {
  if not @outdated.has((serial, level)) { @history.get_or_insert(serial, []).push(level) }
}

fn Workshop.newest(self, serial: Serial) -> Quarters {
  @history[serial].last() else panic("it has been measured")
}

fn Workshop.make(edit self, serial: Serial, level: Quarters) {
  @note(serial, level)

  // A premium-only day leaves spares that would do as standard.
  _ = workday.run(edit @stock, batch(row(serial, level)), day(1), is_premium_only: true)
}

// Returns whether the request got a ticket or an order.
fn Workshop.report_failure(edit self, request: Request, terms: Terms) -> Bool {
  if ask(edit @stock, request, terms, day(1)) is :refused { return false }
  @dead.add(request.failed)
  if request.remeasured is some(file) { @files.push(file) }
  true
}

fn Workshop.repair(edit self, which: Size, fresh: Quarters?, terms: Terms) {
  if @stock.tickets.is_empty() { return }
  sold = copy @stock.tickets[@stock.tickets.size - 1 - which / 2 % @stock.tickets.size]
  failed = if which % 2 == 0 { sold.second } else { sold.first }
  survivor = @stock.partner_of(failed) catch _ { return }
  remeasured = fresh.map(level => batch(row(survivor, level)))
  if @report_failure(Request { failed, remeasured }, terms) and fresh is some(level) {
    @note(survivor, level)
    _ = @dead.swap_remove(survivor)
  }
}

// The bench's log has both drivers, and may give the failed one's serial a leading zero.
fn Workshop.repair_unrecorded(
  edit self,
  number: Size,
  levels: (Quarters, Quarters),
  is_padded: Bool,
  terms: Terms,
) {
  (failed, survivor) = (Serial("{number}"), Serial("Y{number}"))
  logged = if is_padded { Serial("0{failed}") } else { failed }
  remeasured = batch("{row(logged, levels.0)} {row(survivor, levels.1)}")
  if @report_failure(Request { failed, survivor, remeasured }, terms) {
    @note(survivor, levels.1)
    @dead.add(logged)
  }
}

fn Workshop.give_again(edit self, which: Size) {
  if @files.is_empty() { return }
  file = @files[@files.size - 1 - which % @files.size]
  _ = workday.run(edit @stock, file, day(1), is_premium_only: true) catch _ { return }
}

fn Workshop.cancel(edit self, which: Size) {
  open = @stock.open_orders()
  if not open.is_empty() { @stock.cancel(open[which % open.size]) }
}

fn Workshop.build(edit self, ticket: Ticket) {
  expect not @dead.has(ticket.first) and not @dead.has(ticket.second)
  gap = (@newest(ticket.first) - @newest(ticket.second)).abs()
  expect gap <= if ticket.grade is :premium { 2 } else { 4 }

  for level in @history[ticket.first] {
    if level != @newest(ticket.first) { @outdated.add((ticket.first, level)) }
  }
}

// Returns how many of the tickets were replacements.
fn work_through(steps: [Step]) -> Int {
  var workshop = Workshop {}
  for number, step in steps {
    earlier_tickets = workshop.stock.tickets.size
    match step {
      :make(level) => workshop.make(Serial("W{number}"), level)
      :repair(which, fresh, terms) => workshop.repair(which, fresh, terms)
      :repair_unrecorded(failed, survivor, is_padded, terms) =>
        workshop.repair_unrecorded(number, (failed, survivor), is_padded, terms)
      :cancel(which) => workshop.cancel(which)
      :give_again(which) => workshop.give_again(which)
    }

    for ticket in copy workshop.stock.tickets[earlier_tickets..] { workshop.build(ticket) }
  }

  workshop.stock.tickets.count(ticket => ticket.replaces is not none)
}

test "every ticket can be built" (steps: List<Step>) { _ = work_through(steps) }

// Generated runs seldom come back to the same pair.
test "every ticket can be built, though orders keep being cancelled" {
  var rng = random.new(each(0..40)), steps = List<Step>()
  for _ in 0..60 {
    steps.push(:make(rng.below(12)))
    for _ in 0..3 {
      fresh: Quarters? = if rng.below(2) == 0 { rng.below(12) } else { none }
      steps.push(:repair(rng.below(6), fresh, some_terms(edit rng, odds: 3)))
      if rng.below(2) == 0 { steps.push(:cancel(rng.below(3))) }
    }
  }

  expect work_through(steps) >= 10
}

test "every ticket can be built, though the logs of pairs with no record keep coming back" {
  var rng = random.new(each(0..40)), steps = List<Step>()
  for _ in 0..60 {
    steps.push(:make(rng.below(12)))
    terms = some_terms(edit rng, odds: 3)
    steps.push(:repair_unrecorded(rng.below(12), rng.below(12), rng.below(2) == 0, terms))
    if rng.below(2) == 0 { steps.push(:cancel(rng.below(3))) }
    steps.push(:give_again(rng.below(4)))
  }

  expect work_through(steps) >= 10
}
