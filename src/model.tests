// Compares a shelf's life with a slow model of README.md's rules, which shares no code with it.
import json
import random
import ./drawn { Answer, Quarters, Terms, ask, some_terms }
import ./matching
import ./measurements { Batch, Serial }
import ./replacement { Request }
import ./samples { day, short_form }
import ./stock { Policy, Stock }
import ./workday

type Small = Int where 0 <= it <= 6

// An earlier row, perhaps with another number of leading zeros, or measured again.
data Repeat { which: Size, width: Small?, bass: Quarters? }

// `which` counts back from the newest driver, so it may name one that the command has to refuse.
type Step =
  | measure(Quarters, Small)
  | give_again(List<Repeat>)
  | finish_day
  | run_premium_only  // The day goes on, so a usual run may follow it.
  | take_days_off(Small)
  | withdraw(which: Size)
  | replace(which: Size, drifted_bass: Quarters?, Terms, others: List<Repeat>)
  // none is a new serial. With a `width`, the file has the failed driver too, padded to that.
  | replace_unrecorded(failed: Repeat?, survivor: Repeat?, Quarters, Terms, width: Small?)
  | cancel(which: Small)

type State = waiting | sold(partner: Text, is_premium: Bool) | broken

data Unit {
  serial: Text,
  day: Int,
  bass: Int,
  treble: Int,
  state: State = :waiting,
  is_production: Bool = true,
  needs_fresh_file: Bool = false,
}

// No row has this level, so it stands for a driver that has none.
const unmeasured = -1

data Need { failed: Text, survivor: Unit, is_premium: Bool, has_record: Bool }
type Withdrawal = withdrawn | only_on_order | ticketed

data Model {
  wait_days: Int,
  recent_days: Int,
  units: List<Unit> = [],
  tickets: List<Text> = [],
  retired: List<Unit> = [],
  cancelled: List<Unit> = [],  // The rows of orders that were cancelled since their last ticket.
  orders: List<Need?> = [],  // A closed order leaves a gap.
  log: List<Unit> = [],  // Every row that has been accepted, which is what `Repeat` picks from.
}

// The model's serials are all digits.
fn Unit.number(self) -> Int { @serial.to_int() else panic("it's all digits") }

fn distance(a: Unit, b: Unit) -> Int { max((a.bass - b.bass).abs(), (a.treble - b.treble).abs()) }

fn Need.has(self, unit: Unit) -> Bool { unit.serial == @failed or unit.serial == @survivor.serial }

fn Model.on_record(self, serial: Str) -> Unit? { @units.first_where(unit => unit.serial == serial) }

fn Model.position(self, serial: Str) -> Int {
  @units.find_where(unit => unit.serial == serial) else panic("a sold driver is never withdrawn")
}

fn Model.needs(self) -> List<Need> { @orders.filter_map(need => need) }

fn Model.add(edit self, units: [Unit]) {
  @units.extend(units)
  @units.sort_by(unit => (unit.day, unit.serial[..]))
}

// Makes a file of `first` and the repeated rows, with no serial in it twice.
fn Model.file(self, first: [Unit], repeats: [Repeat], today: Int) -> List<Unit> {
  var rows = copy first
  for repeat in repeats {
    logged = @log[@log.size - 1 - repeat.which % @log.size]
    serial = repeat.width.map(width => logged.number().zero_pad(width)) else logged.serial
    if rows.any(row => row.serial == serial) { continue }
    rows.push(Unit {
      serial,
      day: today,
      bass: repeat.bass else logged.bass,
      treble: logged.treble,
    })
  }

  rows
}

fn Model.has_second_spelling(self, rows: [Unit]) -> Bool {
  rows.any(row => {
    @on_record(row.serial) is none
      and (@units + rows).any(
        other => other.number() == row.number() and other.serial != row.serial
      )
  })
}

fn Model.is_retired(self, row: Unit) -> Bool {
  @retired.any(past => past.number() == row.number() and distance(past, row) == 0)
}

// Returns how many drivers are new, or none if the file is refused.
fn Model.admit(edit self, rows: [Unit]) -> Int? {
  if @has_second_spelling(rows) { return none }

  var joining = List<Unit>()
  for row in rows {
    if @is_retired(row) { continue }
    if @needs()
        .any(need => need.survivor.serial == row.serial and distance(need.survivor, row) == 0) {
      continue
    }

    if @on_record(row.serial) is some(known) {
      if distance(known, row) > 0 { return none }
    } else {
      joining.push(row)
    }
  }

  @log += joining
  @add(joining)
  joining.size
}

fn Model.recent_within(self, unit: Unit, limit: Int, today: Int) -> Int {
  @units.count(other => {
    other.serial != unit.serial
      and other.is_production
      and other.day > today - @recent_days
      and distance(unit, other) <= limit
  })
}

fn Model.expects_premium(self, unit: Unit, today: Int) -> Bool {
  first = @units.first_where(other => other.is_production) else panic("this one is")
  days_on_record = min(@recent_days, today - first.day + 1)
  @recent_within(unit, 2, today) * (unit.day + @wait_days - today) >= days_on_record
}

// Returns the waiting driver that's closest to this one, if any is within tolerance.
fn Model.closest(self, unit: Unit) -> Int? {
  List
    .filled_by(@units.size, at => at)
    .filter(at => {
      @units[at].serial != unit.serial
        and @units[at].state is :waiting
        and distance(unit, @units[at]) <= 4
    })
    .sorted_by(at => (distance(unit, @units[at]), at))
    .first()
}

fn Model.sell(edit self, first: Int, second: Int, order: Int = 0) {
  is_premium = distance(@units[first], @units[second]) <= 2
  grade = if is_premium { "premium" } else { "standard" }
  @tickets.push("{@units[first].serial}+{@units[second].serial} {grade} {order}")
  @units[first].state = :sold(@units[second].serial, is_premium)
  @units[second].state = :sold(@units[first].serial, is_premium)
  @units[first].needs_fresh_file = false
  sold = [@units[first].serial, @units[second].serial]
  @cancelled.retain(row => not sold.has(row.serial))
}

// Returns a waiting driver's distance from each other overdue one that it fits, with its position.
fn Model.overdue_offers(self, at: Int, today: Int) -> List<(Int, Int)> {
  overdue = List.filled_by(@units.size, other => other).filter(other => {
    @units[other].state is :waiting and @units[other].day + @wait_days <= today
  })

  if not overdue.has(at) { return [] }
  overdue
    .map(other => (distance(@units[at], @units[other]), other))
    .filter(((gap, other)) => other != at and gap <= 4)
}

fn Model.match_day(edit self, today: Int, is_premium_only: Bool) {
  for at in 0..@orders.size {
    if @orders[at] is some(need) and @suits(need) {
      @repair(need, at + 1)
      @orders[at] = none
    }
  }

  var turns = List.filled_by(@units.size, at => at), held = List<Int>()
  turns.sort_by(at => (@recent_within(@units[at], 4, today), at))

  for at in turns {
    unit = @units[at]
    if unit.state is not :waiting { continue }
    days_left = unit.day + @wait_days - today
    offers = List.filled_by(@units.size, other => other).filter(other => {
      other != at
        and @units[other].state is :waiting
        and distance(unit, @units[other]) <= 4
        and (days_left <= 0 or not held.has(other))
    })

    best = offers.sorted_by(other => (distance(unit, @units[other]), other)).first()
    is_premium = offers.any(other => distance(unit, @units[other]) <= 2)
    if not is_premium and @expects_premium(unit, today) {
      held.push(at)
    } else if best is some(other) and (is_premium or not is_premium_only) {
      @sell(at, other)
    }
  }

  // Whatever the day, two overdue drivers that could be paired are never both left waiting.
  for at in turns {
    if @overdue_offers(at, today).min() is some((_, other)) { @sell(at, other) }
  }
}

fn Model.wait_reasons(self, today: Int, is_premium_only: Bool) -> List<Text> {
  @units.filter(unit => unit.state is :waiting).map(unit => {
    offer = @closest(unit) else return "{unit.serial} has no partner"
    if is_premium_only { return "{unit.serial} is kept from {@units[offer].serial}" }
    verb = if @expects_premium(unit, today) { "is held from" } else { "waits for" }
    "{unit.serial} {verb} {@units[offer].serial}"
  })
}

// Returns this driver's partner, or the driver itself if it has none.
fn Model.partner(self, unit: Unit) -> Unit {
  :sold(partner, _) = unit.state else return unit
  @units[@position(partner)]
}

fn Model.refuses_fresh_file(self, rows: [Unit]) -> Bool {
  @has_second_spelling(rows) or rows.any(row => {
    @on_record(row.serial) is some(known) and known.state is :waiting and distance(known, row) > 0
  })
}

fn Model.refuses_survivor(self, row: Unit) -> Bool {
  @is_retired(row)
    and not (@units + @cancelled).any(
      known => known.serial == row.serial and distance(known, row) == 0
    )
}

fn Model.suits(self, need: Need) -> Bool {
  limit = if need.is_premium { 2 } else { 4 }
  @units.any(unit => unit.state is :waiting and distance(unit, need.survivor) <= limit)
}

fn Model.repair(edit self, need: Need, order: Int) {
  spare = @closest(need.survivor) else panic("one suits it")
  at = @position(need.survivor.serial)
  if distance(@units[at], need.survivor) > 0 { @retired.push(@units[at]) }
  @units[at] = need.survivor
  @units[@position(need.failed)].state = :broken
  @sell(at, spare, order)
}

fn Model.serve(edit self, need: Need, may_order: Bool) -> Answer {
  if not @suits(need) and not may_order { return :refused }

  @log.push(need.survivor)
  if not need.has_record {
    failed = Unit { ..need.survivor, serial: need.failed, state: :sold(need.survivor.serial, true) }
    @log.push(failed)
    @add([need.survivor, Unit { ..failed, bass: unmeasured }])
  }

  if @suits(need) {
    @repair(need, 0)
    return :ticket
  }

  @orders.push(need)
  :order(@orders.size)
}

// A fresh file has the survivor in its first row.
fn Model.replace(edit self, failed: Unit, fresh: List<Unit>?, terms: Terms) -> Answer {
  :sold(_, was_premium) = failed.state else return :refused
  if @needs().any(need => need.has(failed)) { return :refused }

  survivor = if fresh is some(rows) { rows[0] } else { @partner(failed) }
  if fresh is some(rows) {
    if @refuses_fresh_file(rows) or @refuses_survivor(survivor) { return :refused }
  } else if survivor.needs_fresh_file {
    return :refused
  }

  is_premium = was_premium and not terms.allows_standard
  @serve(Need { failed: failed.serial, survivor, is_premium, has_record: true }, terms.may_order)
}

fn Model.replace_unrecorded(edit self, failed: Unit, rows: [Unit], terms: Terms) -> Answer {
  row = rows[0]
  if failed.number() == row.number()
      or @units.any(unit => unit.number() == failed.number() or unit.number() == row.number()) {
    return :refused
  }

  survivor = Unit { ..row, state: :sold(failed.serial, true), is_production: false }
  is_premium = not terms.allows_standard
  need = Need { failed: failed.serial, survivor, is_premium, has_record: false }
  answer = @serve(need, terms.may_order)
  if answer is not :refused {
    failed_rows = rows.filter(other => other.number() == failed.number())
    @retired += failed_rows
    @log += failed_rows
  }

  answer
}

// Returns false if that order isn't open.
fn Model.cancel(edit self, number: Int) -> Bool {
  some(some(need)) = @orders.get(number - 1) else return false
  if need.has_record {
    @units[@position(need.failed)].needs_fresh_file = true
  } else {
    @units.retain(unit => not need.has(unit))
  }

  if not @units.any(
    unit => unit.serial == need.survivor.serial and distance(unit, need.survivor) == 0
  ) {
    @retired.push(need.survivor)
    if need.has_record {
      @units[@position(need.survivor.serial)].needs_fresh_file = true
    }
  }

  @cancelled.push(need.survivor)
  @orders[number - 1] = none
  true
}

fn Model.withdraw(edit self, unit: Unit) -> Withdrawal {
  if unit.state is :waiting {
    @retired.push(@units.remove(@position(unit.serial)))
    return :withdrawn
  }

  if @needs().any(need => not need.has_record and need.has(unit)) {
    :only_on_order
  } else {
    :ticketed
  }
}

fn Model.pick(self, which: Size) -> Unit { @units[@units.size - 1 - which % @units.size] }

// Returns an earlier row if one is asked for, and otherwise `fresh`.
fn Model.row(self, repeat: Repeat?, fresh: Unit) -> Unit {
  if repeat is some(asked) and not @log.is_empty() {
    @file([], [asked], fresh.day)[0]
  } else {
    fresh
  }
}

fn measured(rows: [Unit]) -> Batch {
  lines = rows.map(row => "{row.serial},{F64(row.bass) / 4.0},{F64(row.treble) / 4.0}")
  measurements.parse("serial,100,5000\n{lines.join("\n")}")
}

fn wait_reasons(stock: Stock, today: Int, is_premium_only: Bool) -> List<Text> {
  matching.wait_reasons(stock, day(today), is_premium_only).map(((serial, reason)) => match reason {
    :no_partner => "{serial} has no partner"
    :held(offer, _) => "{serial} is held from {offer}"
    :partner_held(offer) => "{serial} waits for {offer}"
    :premium_only(offer) => "{serial} is kept from {offer}"
  })
}

fn expect_same(stock: Stock, model: Model) {
  expect stock.tickets.map(ticket => "{short_form(ticket)} {ticket.order else 0}") == model.tickets
  expect stock.waiting()
    == model.units.filter(unit => unit.state is :waiting).map(unit => unit.serial)
  expect stock.open_orders().map(number => stock.orders[number].failed)
    == model.needs().map(need => need.failed)
  expect stock.drivers.size == model.units.size
}

// Each method takes one step in both the program and the model, and expects the same answer.
data Trial { stock: Stock, model: Model, today: Int = 1 }

fn Trial.give(edit self, rows: [Unit]) {
  if @model.admit(rows) is some(new_drivers) {
    expect @stock.admit(measured(rows), day(@today)) == new_drivers
  } else {
    expect @stock.admit(measured(rows), day(@today)) fails _
  }
}

fn Trial.pair(edit self, is_premium_only: Bool) {
  @model.match_day(@today, is_premium_only)

  // A second run on the same day has nothing left to do.
  for _ in 0..2 {
    _ = workday.run(edit @stock, none, day(@today), is_premium_only)
    expect_same(@stock, @model)
  }

  expect wait_reasons(@stock, @today, is_premium_only)
    == @model.wait_reasons(@today, is_premium_only)
}

fn Trial.withdraw(edit self, unit: Unit) {
  match @model.withdraw(unit) {
    :withdrawn => @stock.withdraw(unit.serial)
    :only_on_order => expect @stock.withdraw(unit.serial) fails :no_ticket(_)
    :ticketed => expect @stock.withdraw(unit.serial) fails :not_waiting(_)
  }
}

fn Trial.replace(edit self, failed: Unit, drifted_bass: Quarters?, terms: Terms, others: [Repeat]) {
  fresh =
    drifted_bass.map(bass => @model.file([Unit { ..@model.partner(failed), bass }], others, @today))
  request = Request { failed: failed.serial, remeasured: fresh.map(rows => measured(rows)) }
  expect ask(edit @stock, request, terms, day(@today)) == @model.replace(failed, fresh, terms)
}

fn Trial.replace_unrecorded(edit self, failed: Unit, survivor: Unit, terms: Terms, width: Small?) {
  var rows: List<Unit> = [survivor]
  if width is some(digits) and failed.number() != survivor.number() {
    rows.push(Unit { ..failed, serial: failed.number().zero_pad(digits), treble: 4 })
  }

  request = Request {
    failed: failed.serial,
    survivor: Serial(survivor.serial),
    remeasured: measured(rows),
  }

  expect ask(edit @stock, request, terms, day(@today))
    == @model.replace_unrecorded(failed, rows, terms)
}

fn Trial.cancel(edit self, order: Int) {
  if @model.cancel(order) {
    @stock.cancel(order)
  } else {
    expect @stock.cancel(order) fails :not_open(_)
  }
}

// `serial` is for any new driver that the step needs.
fn Trial.take_step(edit self, step: Step, serial: Str) {
  match step {
    :measure(bass, treble) => @give([Unit { serial, day: @today, bass, treble }])
    :give_again(_) if @model.log.is_empty() => {}
    :give_again(repeats) => @give(@model.file([], repeats, @today))
    :take_days_off(days) => @today += days
    :run_premium_only => @pair(is_premium_only: true)
    :finish_day => {
      @pair(is_premium_only: false)
      @today += 1
    }
    :withdraw(_) | :replace(_, _, _, _) if @model.units.is_empty() => {}
    :withdraw(which) => @withdraw(@model.pick(which))
    :replace(which, drifted_bass, terms, others) =>
      @replace(@model.pick(which), drifted_bass, terms, others)
    :replace_unrecorded(known_failed, known_survivor, bass, terms, width) => {
      fresh = Unit { serial, day: @today, bass, treble: 3 }
      failed = @model.row(known_failed, Unit { ..fresh, serial: "9{serial}" })
      @replace_unrecorded(failed, @model.row(known_survivor, fresh), terms, width)
    }
    :cancel(which) => @cancel(@model.orders.size - which)
  }
}

fn compare(steps: [Step], wait_days: Small, recent_days: Int) {
  var trial = Trial {
    stock: Stock.new(Policy { ..samples.usual, wait_days, recent_days }),
    model: Model { wait_days, recent_days },
  }

  for number, step in steps {
    trial.take_step(step, number.zero_pad(6))
    expect_same(trial.stock, trial.model)
  }

  expect json.decode_saved<Stock>(json.encode(trial.stock)) == trial.stock
}

test "any run of days matches the model" (steps: List<Step>, wait_days: Small, recent: Small) {
  compare(steps + [:finish_day], wait_days, recent + 1)
}

// Generated runs are mostly too quiet for a driver to be held.
test "a month of steady production matches the model" {
  var rng = random.new(each(0..10)), steps = List<Step>()
  for _ in 0..30 {
    for _ in 0..rng.below(6) { steps.push(:measure(rng.below(12), rng.below(7))) }
    steps.push(:finish_day)
  }

  compare(steps, each(0, 2, 6), each(1, 4, 20))
}

// Generated runs seldom have both a sold pair and a spare that fits it.
test "a month with failures and withdrawals matches the model" {
  var rng = random.new(each(0..10)), steps = List<Step>()
  for _ in 0..30 {
    for _ in 0..rng.below(6) { steps.push(:measure(rng.below(12), rng.below(7))) }
    steps.push(:finish_day)
    drifted_bass: Quarters? = if rng.below(2) == 0 { rng.below(12) } else { none }
    steps.push(
      :replace(rng.below(20), drifted_bass, Terms { allows_standard: rng.below(2) == 0 }, [])
    )
    steps.push(:withdraw(rng.below(10)))
  }

  compare(steps, each(2, 6), each(4, 20))
}

// Most rows are as they were, or nearly every file would be refused.
fn some_repeats(edit rng: random.Rng) -> List<Repeat> {
  List.filled_by(rng.below(5), _ => Repeat {
    which: rng.below(15),
    width: if rng.below(6) == 0 { rng.below(7) } else { none },
    bass: if rng.below(6) == 0 { rng.below(12) } else { none },
  })
}

test "a month in which old rows keep coming back matches the model" {
  var rng = random.new(each(0..30)), steps = List<Step>()
  for _ in 0..30 {
    for _ in 0..rng.below(4) { steps.push(:measure(rng.below(12), rng.below(7))) }
    for _ in 0..3 { steps.push(:give_again(some_repeats(edit rng))) }
    steps.push(:finish_day)
    steps.push(
      :replace(
        rng.below(10),
        rng.below(12),
        Terms { allows_standard: true },
        some_repeats(edit rng),
      )
    )
    steps.push(:withdraw(rng.below(5)))
  }

  compare(steps, 6, 4)
}

test "a month of orders, some for pairs with no record, matches the model" {
  var rng = random.new(each(0..30)), steps = List<Step>()
  for _ in 0..30 {
    failed = if rng.below(3) == 0 { some_repeats(edit rng).first() } else { none }
    survivor = if rng.below(2) == 0 { some_repeats(edit rng).first() } else { none }
    width: Small? = if rng.below(2) == 0 { rng.below(7) } else { none }
    steps.push(
      :replace_unrecorded(failed, survivor, rng.below(12), some_terms(edit rng, odds: 4), width)
    )
    for _ in 0..rng.below(7) { steps.push(:measure(rng.below(12), rng.below(7))) }
    for _ in 0..2 { steps.push(:give_again(some_repeats(edit rng))) }
    steps.push(:finish_day)
    drifted_bass: Quarters? = if rng.below(2) == 0 { rng.below(12) } else { none }
    steps.push(:replace(rng.below(20), drifted_bass, some_terms(edit rng, odds: 4), []))
    steps.push(:cancel(rng.below(4)))
    steps.push(:withdraw(rng.below(5)))
  }

  compare(steps, 6, each(4, 20))
}

// With few pairs and few levels, a survivor's earlier rows keep coming back.
test "repeated orders and cancellations for the same pairs match the model" {
  var rng = random.new(each(0..30)), steps = List<Step>()
  for _ in 0..30 {
    steps += [:measure(rng.below(12), 3), :run_premium_only]
    for _ in 0..4 {
      drifted_bass: Quarters? = if rng.below(3) > 0 { rng.below(4) * 3 } else { none }
      steps.push(:replace(rng.below(6), drifted_bass, some_terms(edit rng, odds: 4), []))
      steps.push(:cancel(rng.below(2)))
    }
  }

  compare(steps, 6, 4)
}

test "a month of mostly premium-only days, with orders, matches the model" {
  var rng = random.new(each(0..20)), steps = List<Step>()
  for _ in 0..30 {
    for _ in 0..rng.below(6) { steps.push(:measure(rng.below(12), rng.below(7))) }
    steps.push(:run_premium_only)
    steps.push(if rng.below(5) == 0 { :finish_day } else { :take_days_off(rng.below(4)) })
    if rng.below(3) == 0 {
      steps.push(:replace(rng.below(20), rng.below(12), some_terms(edit rng, odds: 4), []))
    }
  }

  compare(steps, each(0, 2, 6), each(4, 20))
}
