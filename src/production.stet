// What recent production says about a driver.
import time { Date }
import ./curves { Curve, Tolerances }
import ./measurements { Serial }
import ./stock { Stock }

// The drivers that were measured lately, whether or not they've been paired since.
pub type Recent { tolerances: Tolerances, drivers: List<(Serial, Curve)> }

pub data Outlook {
  lookalikes: Int,  // The other recent drivers that it could pair with. An unusual one has few.
}

pub fn Recent.new(stock: Stock, today: Date) -> Recent {
  var drivers = List<(Serial, Curve)>()
  for serial, driver in stock.drivers {
    age = time.days_between(driver.measured, today)
    if age < stock.policy.recent_days { drivers.push((serial, driver.levels)) }
  }

  Recent { tolerances: stock.policy.tolerances, drivers }
}

pub fn Recent.outlook(self, serial: Serial, levels: Curve) -> Outlook {
  var lookalikes = 0
  for (other, other_levels) in @drivers {
    if @tolerances.grade(levels, other_levels) is not none and other != serial { lookalikes += 1 }
  }

  Outlook { lookalikes }
}
