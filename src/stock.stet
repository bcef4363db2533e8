// How a vault's notes would last through a plan's days, with those that are on their way to it.
import json { Json }
import sql { Row }
import time { Date }
import ./books { Count, Quantity }
import ./directory { TransitDays }
import ./projection { Outlook }
import ./shortage { Turnover }

// A shipment or a printing that's in transit, or what's outstanding of an order's delivery.
pub data Awaited is Json, Row {
  branch_id: Int,
  due_day: Date,
  notes: Quantity,
  movement_id: Int? = none,
  order_id: Int? = none,
}

pub type PlanDays = Int where 1 <= it <= 365

// The days that a plan covers, from tomorrow, and the demand that the vaults share on them.
pub data Horizon { today: Date, days: PlanDays, outlook: Outlook, issued_by_all: Size }
  where days < outlook.uplifts.size

// Returns the notes that fall due on each day, starting with today. Overdue ones are left out.
fn due_each_day(awaited: [Awaited], horizon: Horizon) -> List<Int> {
  var due = List.filled(horizon.days + 1, 0)
  for item in awaited {
    day = item.due_day.day_number() - horizon.today.day_number()
    if 0 <= day <= horizon.days { due[day] += item.notes }
  }

  due
}

// Returns the notes that a vault would have left over on each day, which is negative on one that
// it's short. The first is today's, and has only the ready notes.
pub fn surpluses(
  ready: Count,
  turnover: Turnover,
  awaited: [Awaited],
  horizon: Horizon,
) -> List<Int> {
  require turnover.issued <= horizon.issued_by_all

  due = due_each_day(awaited, horizon)
  var left: List<Int> = [ready], supplied = ready + due[0]
  for day in 1..due.size {
    supplied += due[day]
    left.push(supplied - shortage.drain(turnover, horizon.issued_by_all, horizon.outlook, day))
  }

  left
}

pub data Stock { branch_id: Int, transit_days: TransitDays, surpluses: List<Int> }
  where not surpluses.is_empty()

// Returns how many days from today it's first short, if `shipped` notes set out for it today.
pub fn Stock.days_until_short(self, shipped: Size) -> Int? {
  for day, surplus in @surpluses {
    arrived = if day >= @transit_days { shipped } else { 0 }
    if surplus < -arrived { return day }
  }

  none
}

pub fn Stock.needs(self, bundle_size: Quantity) -> Size {
  if @transit_days >= @surpluses.size { return 0 }  // Nothing could arrive in time.

  lowest = @surpluses[@transit_days..].min() else never
  max(-lowest, 0).round_up(bundle_size)
}

pub fn Stock.spare(self, bundle_size: Quantity) -> Size {
  lowest = max(@surpluses.min() else never, 0)
  lowest - lowest % bundle_size
}
