// What recent production says about a driver.
import time { Date }
import ./curves { Curve, Tolerances }
import ./measurements { Serial }
import ./stock { Period, Stock }

// The drivers that were measured lately, whether or not they've been paired since.
pub type Recent { tolerances: Tolerances, days: Period, drivers: List<(Serial, Curve)> }

pub data Outlook {
  lookalikes: Size,  // The other recent drivers that it could pair with. An unusual one has few.
  premium_lookalikes: Size,
  days: Period,  // How long it took to make the recent drivers.
}

pub fn Recent.new(stock: Stock, today: Date) -> Recent {
  // A new shelf has fewer days behind it than the policy asks for.
  var drivers = List<(Serial, Curve)>(), days_on_record = 1
  for serial, driver in stock.drivers {
    if not driver.is_production { continue }
    age = time.days_between(driver.measured, today)
    days_on_record = max(days_on_record, age + 1)
    if age < stock.policy.recent_days { drivers.push((serial, driver.levels)) }
  }

  days = min(days_on_record, stock.policy.recent_days)
  Recent { tolerances: stock.policy.tolerances, days, drivers }
}

pub fn Recent.outlook(self, serial: Serial, levels: Curve) -> Outlook {
  var outlook = Outlook { lookalikes: 0, premium_lookalikes: 0, days: @days }
  for (other, other_levels) in @drivers {
    grade = @tolerances.grade(levels, other_levels) else continue
    if other == serial { continue }
    outlook.lookalikes += 1
    if grade is :premium { outlook.premium_lookalikes += 1 }
  }

  outlook
}

// Returns how long production takes to make one premium partner, in whole days, or none if it
// hasn't made any lately.
pub fn Outlook.days_to_premium_partner(self) -> Period? {
  if @premium_lookalikes == 0 { return none }
  @days.ceil_div(@premium_lookalikes)
}
