// How a vault's notes would last through a plan's days, with those that are on their way to it.
import json { Json }
import sql { Row }
import time { Date }
import ./books { Count, Quantity }
import ./calendar { count_days, days_between }
import ./directory { TransitDays }
import ./projection { Outlook }
import ./shortage { Turnover, is_short_on }

// A shipment or a printing that's in transit, or what's outstanding of an order's delivery.
pub data Awaited is Json, Row {
  branch_id: Int,
  due_day: Date,
  notes: Quantity,
  movement_id: Int? = none,
  order_id: Int? = none,
}

pub type PlanDays = Int where 1 <= it <= 365

// The days that a plan covers, from tomorrow, and the demand that the vaults share on them.
pub data Horizon { today: Date, days: PlanDays, outlook: Outlook, issued_by_all: Size }
  where days < outlook.uplifts.size

// The notes that are due from today through that many days ahead.
pub spec fn due_by(awaited: [Awaited], today: Date, day: Int) -> Int {
  awaited.sum(item => if 0 <= days_between(today, item.due_day) <= day { item.notes } else { 0 })
}

// Returns the notes that fall due on each day, starting with today. Overdue ones are left out.
fn due_each_day(awaited: [Awaited], horizon: Horizon) -> List<Int> {
  claim result.size == horizon.days + 1
  claim every day, notes in result {
    notes == due_by(awaited, horizon.today, day) - due_by(awaited, horizon.today, day - 1)
  }

  var due = List.filled(horizon.days + 1, 0)
  for item in awaited {
    day = count_days(horizon.today, item.due_day)
    if 0 <= day <= horizon.days { due[day] += item.notes }
  }

  due
}

// Whether `surplus` says just when a vault is short that day, by the shortages' own rule with `due`
// more notes. That's however many others it's given, or however many ready ones it gives up.
pub spec fn is_surplus(
  surplus: Int,
  day: Int,
  ready: Int,
  due: Int,
  turnover: Turnover,
  horizon: Horizon,
) -> Bool {
  every change: Int {
    if ready + change >= 0 {
      (surplus + change < 0)
        == is_short_on(day, ready + change + due, turnover, horizon.issued_by_all, horizon.outlook)
    }
  }
}

fn surplus_on(day: Int, ready: Count, due: Size, turnover: Turnover, horizon: Horizon) -> Int {
  claim is_surplus(result, day, ready, due, turnover, horizon)

  ready + due - shortage.drain(turnover, horizon.issued_by_all, horizon.outlook, day)
}

// Returns the notes that a vault would have left over on each day, which is negative on one that
// it's short. The first is today's, and has only the ready notes.
pub fn surpluses(
  ready: Count,
  turnover: Turnover,
  awaited: [Awaited],
  horizon: Horizon,
) -> List<Int> {
  require turnover.issued <= horizon.issued_by_all

  claim result.size == horizon.days + 1 and result[0] == ready
  claim every day in 1..result.size {
    is_surplus(result[day], day, ready, due_by(awaited, horizon.today, day), turnover, horizon)
  }

  due = due_each_day(awaited, horizon)
  var left: List<Int> = [ready], arrived = due[0]
  for day in 1..due.size {
    invariant arrived == due_by(awaited, horizon.today, day - 1)

    arrived += due[day]
    left.push(surplus_on(day, ready, arrived, turnover, horizon))
  }

  left
}

// `surpluses` has what the vault would have left over on each day, starting with today.
pub data Runway { branch_id: Int, transit_days: TransitDays, surpluses: List<Int> }
  where not surpluses.is_empty()

pub spec fn Runway.is_short(self, day: Int, shipped: Int) -> Bool {
  0 <= day < @surpluses.size
    and @surpluses[day] + (if day < @transit_days { 0 } else { shipped }) < 0
}

// Returns how many days from today it's first short, if `shipped` notes set out for it today.
pub fn Runway.days_until_short(self, shipped: Size) -> Int? {
  claim if result is some(day) { @is_short(day, shipped) }
  claim every day in 0..(result else @surpluses.size) { not @is_short(day, shipped) }

  for day, surplus in @surpluses {
    arrived = if day >= @transit_days { shipped } else { 0 }
    if surplus < -arrived { return day }
  }

  none
}

pub fn Runway.needs(self, bundle_size: Quantity) -> Size {
  // They're enough from their due day on, and a bundle fewer wouldn't be.
  claim result % bundle_size == 0
  claim every day in @transit_days..@surpluses.size { not @is_short(day, result) }
  claim result == 0
    or any day in @transit_days..@surpluses.size { @is_short(day, result - bundle_size) }

  if @transit_days >= @surpluses.size { return 0 }  // Nothing could arrive in time.

  lowest = @surpluses[@transit_days..].min() else never
  max(-lowest, 0).round_up(bundle_size)
}

pub fn Runway.spare(self, bundle_size: Quantity) -> Size {
  // It wouldn't miss them on any day, and would miss a bundle more.
  claim result % bundle_size == 0
  claim result == 0 or every surplus in @surpluses { result <= surplus }
  claim any surplus in @surpluses { result + bundle_size > surplus }

  lowest = max(@surpluses.min() else never, 0)
  lowest - lowest % bundle_size
}
