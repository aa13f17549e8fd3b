// The command line. Each command returns its whole report, which is printed after any save.
import cli
import io
import system
import time { Date }
import zone
import ./curves { Tolerance, Tolerances }
import ./matching
import ./measurements { Batch, Serial, is_invented }
import ./premium_day
import ./refusals { Refusal }
import ./replacement
import ./reports
import ./shelf_file
import ./stock { Days, Period, Policy, Stock, keeps_rules, keeps_rules_except, retires_rows_of }
import ./workday

// Matches loudspeaker drivers into stereo pairs.
data Options {
  shelf: cli.File?,  // the file that remembers one model's drivers (default: shelf.json)
  command: Command,
}

type Command =
  | init(Init)                       // make an empty shelf
  | pair(file: cli.File?, Pair)      // add a CSV file of measurements, if any, and pair the shelf
  | replace(Replace)                 // find a new partner for the survivor of a pair
  | orders(Orders)                   // list the replacements that are on order, or cancel one
  | withdraw(serial: Text)           // remove a waiting driver that's damaged or was badly measured
  | waiting                          // list the drivers on the shelf
  | tickets(serial: Text?, Tickets)  // print tickets again: all of them, or one driver's

data Init {
  premium: Tolerance = 0.5,  // the most that a premium pair may differ
  standard: Tolerance = 1,   // the most that a standard pair may differ
  wait: Days = 14,           // how long until a driver is overdue
  recent: Period = 28,       // how much production to judge a driver's chances by
} where premium <= standard, "--premium is above --standard"

data Pair {
  date: Date?,         // the day of this work (default: today)
  premium_only: Bool,  // make no standard pair, except for an order or of two overdue drivers
  dry_run: Bool,       // show the result, and save nothing
}

data Replace {
  failed: Text,           // the driver that no longer works
  survivor: Text?,        // its partner, if the pair has no record
  remeasured: cli.File?,  // a CSV file with the survivor as it measures now
  allow_standard: Bool,   // let a premium pair become a standard one
  order: Bool,            // if nothing on the shelf is close enough, have `pair` find one later
  date: Date?,            // the day of this work (default: today)
  dry_run: Bool,          // show the result, and save nothing
} where survivor is none or remeasured is not none, "--survivor needs --remeasured"

data Orders {
  cancel: Int?,  // close this order without filling it
}

data Tickets {
  date: Date?,  // only this day's
}

Options is cli.Cli { shelf as "--shelf FILE", command as "COMMAND" }

Init is cli.Cli {
  premium as "--premium DB",
  standard as "--standard DB",
  wait as "--wait DAYS",
  recent as "--recent DAYS"
}

Pair is cli.Cli { date as "--date YYYY-MM-DD" }

Replace is cli.Cli {
  failed as "--failed SERIAL", survivor as "--survivor SERIAL", date as "--date YYYY-MM-DD"
}

Orders is cli.Cli { cancel as "--cancel NUMBER" }
Tickets is cli.Cli { date as "--date YYYY-MM-DD" }

// Nothing else writes to the shelf, so every save is of a Stock, and is whole or not at all.
claim never uses files except [files.read, shelf_file.create, shelf_file.change]

// This compares each save with the shelf that was read for it. So it covers a command that's added
// later, even one that swaps the whole stock for another.
claim before shelf_file.encode(now) {
  last shelf_file.decode returned was
    and (keeps_rules(was, now)
      or (last Stock.withdraw(_, serial) returned _
        and keeps_rules_except(was, now, :withdrawal(serial)))
      or (last Stock.cancel(_, number) returned _
        and keeps_rules_except(was, now, :cancellation(number))))
}

// Only these commands may make a shelf, remove a driver, end a pair, or open or close an order.
claim never uses shelf_file.create except [init]
claim never uses Stock.withdraw except [withdraw]
claim never uses Stock.replace except [replace_failed, Stock.fill]
claim never uses Stock.add_order except [replace_failed]
claim never uses Stock.fill except [pair]
claim never uses Stock.cancel except [orders]

type BadInput { message: Text }

// A mistyped year would make every driver overdue, and lock the shelf until then.
fn working_day(asked: Date?) -> Date {
  today = zone.local(system.time_zone()).to_local(Clock.now()).date
  day = asked else today
  if day > today { fail BadInput { message: "{day} is in the future" } }
  day
}

fn read_batch(named: cli.File?) -> Batch? {
  file = try named
  text = io.read_text(file.path())
  measurements.parse(text) catch e { fail BadInput { message: "{file.text()}: {e}" } }
}

fn read_serial(typed: Str) -> Serial {
  measurements.read_serial(typed) else fail BadInput { message: "'{typed}' isn't a serial" }
}

fn init(shelf: Path, options: Init) -> Text {
  tolerances = Tolerances { premium: options.premium, standard: options.standard }
  policy = Policy { tolerances, wait_days: options.wait, recent_days: options.recent }
  shelf_file.create(shelf, policy)
  reports.policy(policy)
}

fn pair(shelf: Path, file: cli.File?, options: Pair) -> Text {
  claim if options.dry_run { io.update never called } else if succeeds { io.update returned _ }
  claim before shelf_file.encode(now) {
    last working_day returned day
      and matching.no_overdue_pair_waits(now, day)
      and (options.premium_only or matching.overdue_have_no_partner(now, day))
  }

  claim before shelf_file.encode(now) {
    last working_day returned day
      and last shelf_file.decode returned was
      and if options.premium_only {
        premium_day.no_premium_pair_waits(now)
          and premium_day.is_premium_day(now, was.tickets.size, day)
      }
  }

  // A new driver's wait starts on the day of this work.
  claim before shelf_file.encode(now) {
    last working_day returned day
      and last shelf_file.decode returned was
      and every serial, driver in now.drivers { was.drivers.has(serial) or driver.measured == day }
  }

  claim before shelf_file.encode(now) {
    last shelf_file.decode returned was
      and every serial, _ in now.drivers { was.drivers.has(serial) or not is_invented(serial) }
  }

  // Every driver in the file is saved, as it was measured, unless that measurement is retired or is
  // an open order's.
  claim before shelf_file.encode(now) {
    last read_batch returned given
      and if given is some(measured) {
        every serial, levels in measured.curves { now.accounts_for(serial, levels) }
      }
  }

  today = working_day(options.date)
  batch = read_batch(file)
  shelf_file.change(shelf, options.dry_run, (edit stock) => {
    stock.check_day(today)
    earlier_tickets = stock.tickets.size
    new_drivers = workday.run(edit stock, batch, today, options.premium_only)
    reports.skipped(stock, batch)
      + reports.days_work(stock, today, new_drivers, earlier_tickets, options.premium_only)
  })
}

fn replace_failed(shelf: Path, options: Replace) -> Text {
  claim if options.dry_run { io.update never called } else if succeeds { io.update returned _ }
  claim before shelf_file.encode(now) {
    measurements.read_serial(options.failed) is some(named)
      and last shelf_file.decode returned was
      and if now.tickets.size > was.tickets.size {
        now.tickets.last()?.replaces == named
      } else {
        options.order and any _, order in now.orders { order.failed == named }
      }
  }

  claim before shelf_file.encode(now) {
    last read_batch returned fresh
      and last shelf_file.decode returned was
      and replacement.goes_by_trusted_levels(was, now, fresh)
  }

  claim before shelf_file.encode(now) {
    measurements.read_serial(options.failed) is some(named)
      and last read_batch returned fresh
      and if options.survivor is not none and fresh is some(batch) {
        retires_rows_of(now, batch, named)
      }
  }

  // If several of these are wrong, the first is the one that's reported.
  today = working_day(options.date)
  request = replacement.Request {
    survivor: options.survivor.map(typed => read_serial(typed)),
    failed: read_serial(options.failed),
    remeasured: read_batch(options.remeasured),
    allows_standard: options.allow_standard,
    may_order: options.order,
  }

  shelf_file.change(shelf, options.dry_run, (edit stock) => {
    stock.check_day(today)
    match replacement.replace_driver(edit stock, request, today) {
      some(number) => reports.order_line(stock, number)
      none => reports.tickets(stock, [stock.tickets.size])
    }
  })
}

fn orders(shelf: Path, options: Orders) -> Text {
  number = options.cancel else return reports.orders(shelf_file.load(shelf))
  shelf_file.change(shelf, is_dry_run: false, (edit stock) => {
    stock.cancel(number)
    "Order {number} was cancelled\n"
  })
}

fn withdraw(shelf: Path, serial: Serial) -> Text {
  shelf_file.change(shelf, is_dry_run: false, (edit stock) => {
    stock.withdraw(serial)
    "{serial} was withdrawn\n"
  })
}

fn tickets(shelf: Path, typed: Text?, options: Tickets) -> Text {
  stock = shelf_file.load(shelf)
  serial: Serial? = if typed is some(text) { read_serial(text) } else { none }
  if serial is some(wanted) and not stock.drivers.has(wanted) {
    fail Refusal.unknown_driver(wanted)
  }

  reports.past_tickets(stock, serial, options.date)
}

fn run(options: Options) -> Text {
  claim never uses Stdout

  shelf: Path = options.shelf?.path() else "shelf.json"
  match options.command {
    :init(given) => init(shelf, given)
    :pair(file, given) => pair(shelf, file, given)
    :replace(given) => replace_failed(shelf, given)
    :orders(given) => orders(shelf, given)
    :withdraw(serial) => withdraw(shelf, read_serial(serial))
    :waiting => reports.shelf(shelf_file.load(shelf), working_day(none))
    :tickets(serial, given) => tickets(shelf, serial, given)
  }
}

fn complain(exit_code: u8, message: Str) -> u8 {
  io.report(exit_code, "partners: {system.unquoted_line(message)}")
}

fn main() -> u8 {
  // A ticket is saved before it's printed.
  claim before io.write_stdout(text) { last run returned finished and text == finished }

  options = cli.read<Options>("partners", reject_repeats: true) catch e { return cli.report(e) }
  report = run(options) catch e {
    return match e {
      BadInput(input) => complain(1, input.message)
      Refusal(refusal) => complain(1, "{refusal}")
      replacement.Obstacle(obstacle) => complain(1, "{obstacle}")
      shelf_file.Trouble(trouble) => complain(2, "{trouble}")
      io.Error(error) => complain(2, error.unquoted())
      zone.UnknownZone(unknown) => complain(2, "{unknown}")
    }
  }

  io.write_stdout(report) catch e {
    return complain(3, "any change was saved, but the report wasn't printed: {e}")
  }

  0
}
