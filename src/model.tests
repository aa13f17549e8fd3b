// Compares the matching with a slow model of README.md's rules, which shares no code with it.
// Levels are in quarters of a dB, so premium is 2 and standard is 4.
import random
import ./matching
import ./measurements
import ./samples { day }
import ./stock { Policy, Stock }

type Quarters = Int where 0 <= it <= 11
type Small = Int where 0 <= it <= 6
type Step = measure(Quarters, Small) | finish_day | take_days_off(Small)

data Unit { serial: Text, day: Int, bass: Int, treble: Int, is_paired: Bool = false }
data Model { wait_days: Int, recent_days: Int, units: List<Unit> = [], tickets: List<Text> = [] }

fn distance(a: Unit, b: Unit) -> Int { max((a.bass - b.bass).abs(), (a.treble - b.treble).abs()) }

fn Model.recent_within(self, unit: Unit, limit: Int, today: Int) -> Int {
  @units.count(other => {
    other.serial != unit.serial
      and other.day > today - @recent_days
      and distance(unit, other) <= limit
  })
}

fn Model.match_day(edit self, today: Int) {
  var order = List.filled_by(@units.size, at => at), held = List<Int>()
  order.sort_by(at => (@recent_within(@units[at], 4, today), at))

  for at in order {
    unit = @units[at]
    if unit.is_paired { continue }
    days_left = unit.day + @wait_days - today
    offers = List.filled_by(@units.size, other => other).filter(other => {
      other != at
        and not @units[other].is_paired
        and distance(unit, @units[other]) <= 4
        and (days_left <= 0 or not held.has(other))
    })

    best = offers.sorted_by(other => (distance(unit, @units[other]), other)).first()
    is_premium = offers.any(other => distance(unit, @units[other]) <= 2)
    days_on_record = min(@recent_days, today - @units[0].day + 1)
    if not is_premium and @recent_within(unit, 2, today) * days_left >= days_on_record {
      held.push(at)
    } else if best is some(other) {
      grade = if is_premium { "premium" } else { "standard" }
      @tickets.push("{unit.serial}+{@units[other].serial} {grade}")
      @units[at].is_paired = true
      @units[other].is_paired = true
    }
  }
}

fn compare(steps: [Step], wait_days: Small, recent_days: Int) {
  var model = Model { wait_days, recent_days }, today = 1
  var stock = Stock.new(Policy { ..samples.usual, wait_days, recent_days })
  for step in steps {
    match step {
      :measure(bass, treble) => {
        serial = model.units.size.zero_pad(6)
        model.units.push(Unit { serial, day: today, bass, treble })
        file = "serial,100,5000\n{serial},{F64(bass) / 4.0},{F64(treble) / 4.0}"
        _ = stock.admit(measurements.parse(file), day(today))
      }
      :take_days_off(days) => today += days
      :finish_day => {
        model.match_day(today)

        // A second run on the same day has nothing left to do.
        for _ in 0..2 {
          matching.pair_waiting(edit stock, day(today))
          expect stock.tickets.map(ticket => "{ticket.first}+{ticket.second} {ticket.grade.name}")
            == model.tickets
        }

        today += 1
      }
    }
  }
}

test "any run of days matches the model" (steps: List<Step>, wait_days: Small, recent: Small) {
  compare(steps + [:finish_day], wait_days, recent + 1)
}

// Generated runs are mostly too quiet for a driver to be held.
test "a month of steady production matches the model" {
  var rng = random.new(each(0..10)), steps = List<Step>()
  for _ in 0..30 {
    for _ in 0..rng.below(6) { steps.push(:measure(rng.below(12), rng.below(7))) }
    steps.push(:finish_day)
  }

  compare(steps, each(0, 2, 6), each(1, 4, 20))
}
