// What to ship between the vaults today. It reads one snapshot of the database, and saves nothing.
import json { Json }
import time { Date }
import server/db { Tx }
import server/http
import server/verbs { Verbs }
import ./access { Economist }
import ./basis
import ./deliveries
import ./denominations
import ./directory
import ./print_orders
import ./runway { Awaited, Horizon, PlanDays, Runway }
import ./sharing { Shipment, VaultPlan }
import ./shortage { Turnover }
import ./trade
import ./wire

pub fn add_routes(edit router: http.Router<access.Login>) {
  router.query("GET /denominations/:id/supply-plan", show_plan)
}

data Asked is http.Query { days: PlanDays = 90 }

data SupplyPlan is Json {
  vaults: List<VaultPlan>,
  shipments: List<Shipment>,
  overdue: List<Awaited>,
  unscheduled: Int,
}

fn show_plan(economist: Economist, edit tx: Tx, id: Int, asked: Asked) -> SupplyPlan {
  today = wire.today()
  bundle_size = denominations.find(edit tx, id).bundle_size
  (scheduled, unscheduled) = unprinted(edit tx, economist, id)
  awaited = in_transit(edit tx, economist, id) + scheduled

  runways = read_runways(edit tx, economist, id, awaited, today, asked.days)
  shared = sharing.plan(runways, bundle_size, today)
  SupplyPlan {
    vaults: shared.vaults,
    shipments: shared.shipments,
    overdue: overdue(awaited, today),
    unscheduled,
  }
}

fn in_transit(edit tx: Tx, economist: Economist, denomination_id: Int) -> List<Awaited> {
  tx.all<Awaited>("""
    select branch.id as branch_id, day + transit_days::int as due_day, notes,
      movement.id as movement_id, null::bigint as order_id
    from {access.live_journal(economist)} join {access.branches()} on branch.id = branch_id
    where denomination_id = {denomination_id} and status = 'pending'
      and kind in ('shipment', 'printing')
    """)
}

// Returns the outstanding deliveries, and how many more notes are on order.
fn unprinted(edit tx: Tx, economist: Economist, denomination_id: Int) -> (List<Awaited>, Int) {
  var scheduled = List<Awaited>(), unscheduled = 0
  for order in print_orders.unfinished(edit tx, economist, denomination_id) {
    schedule = deliveries.read(edit tx, economist, order)
    unscheduled += schedule.unscheduled
    for line in schedule.lines {
      if line.outstanding == 0 { continue }
      scheduled.push(Awaited {
        branch_id: line.to_branch_id,
        due_day: line.due_day,
        notes: line.outstanding,
        order_id: order.id,
      })
    }
  }

  (scheduled, unscheduled)
}

const no_trade = Turnover { issued: 0, reusable: 0, days: 1 }

fn read_runways(
  edit tx: Tx,
  economist: Economist,
  id: Int,
  awaited: [Awaited],
  today: Date,
  days: PlanDays,
) -> List<Runway> {
  own = basis.read(edit tx, economist, id, today)
  traded = trade.read(edit tx, economist, id, today)
  horizon = Horizon { today, days, outlook: own.outlook(), issued_by_all: traded.issued_by_all }

  turnovers = Map.of(traded.branches, branch => (branch.id, branch.turnover))
  awaited_at = awaited.group_by(item => item.branch_id)
  directory.all_branches(edit tx).map(branch => {
    branch_id = branch.id.value
    ready = own.books.vault(branch_id).ready
    turnover = turnovers.get(branch_id) else no_trade
    surpluses = runway.surpluses(ready, turnover, awaited_at.get(branch_id) else [], horizon)
    Runway { branch_id, transit_days: branch.transit_days, surpluses }
  })
}

fn overdue(awaited: [Awaited], today: Date) -> List<Awaited> {
  // A movement has no order id here, so it comes before any delivery.
  awaited
    .filter(item => item.due_day < today)
    .sorted_by(
      item => (item.due_day, item.branch_id, item.order_id else 0, item.movement_id else 0)
    )
}
