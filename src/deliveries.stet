// Each print order's schedule, which says when its notes are due at which branches.
import error
import json { Json }
import sql { Row }
import server/db { Tx }
import server/http
import server/verbs { Verbs }
import ./access { Economist }
import ./books { Count }
import ./directory
import ./print_orders { PrintOrder }
import ./schedule { Delivery, Line, Schedule }
import ./wire

pub fn add_routes(edit router: http.Router<access.Login>) {
  router.change("PUT /print-orders/:id/deliveries", replace_schedule)
  router.query("GET /print-orders/:id/deliveries", show_schedule)
}

type Deliveries = List<Delivery> where it.size <= 500

data NewSchedule is Json { items: Deliveries }
data Lines is Json { items: List<Line> }
data DeliveryRow is Row { order_id: Int, delivery: Delivery }

fn replace_schedule(economist: Economist, edit tx: Tx, id: Int, new: NewSchedule) -> Lines {
  check_deliveries(edit tx, new.items)

  order = error.found(print_orders.lock_uncanceled(edit tx, economist, id))
  if new.items.sum(delivery => Int(delivery.notes)) > order.notes {
    fail error.conflict("That order is for only {order.notes} notes.", code: "over_order")
  }

  rows = access.deliveries(economist)
  tx.execute("delete from {rows} where order_id = {id}")
  _ = tx.insert_all(rows, new.items.map(delivery => DeliveryRow { order_id: id, delivery }))
  Lines { items: read(edit tx, economist, order).lines }
}

fn check_deliveries(edit tx: Tx, items: [Delivery]) {
  for item in items { wire.check_day(item.due_day) }
  if Set.of(items.map(item => (item.to_branch_id, item.due_day))).size < items.size {
    fail error.bad_request("Two deliveries are for the same branch and day.")
  }

  for id in Set.of(items.map(item => item.to_branch_id)) { directory.require_branch(edit tx, id) }
}

fn show_schedule(economist: Economist, edit tx: Tx, id: Int) -> Lines {
  order = error.found(tx.find<PrintOrder>(access.print_orders(economist), id))
  Lines { items: read(edit tx, economist, order).lines }
}

data Printed is Row { branch_id: Int, notes: Count }

pub fn read(edit tx: Tx, economist: Economist, order: PrintOrder) -> Schedule {
  listed = tx.all<Delivery>("""
    select to_branch_id, due_day, notes from {access.deliveries(economist)}
    where order_id = {order.id} order by due_day, to_branch_id
    """)

  // A void doesn't wait for the order's lock, so this has to be the only read of the printings.
  printed = tx.all<Printed>("""
    select branch_id, sum(notes)::bigint as notes from {access.live_journal(economist)}
    where order_id = {order.id} and branch_id is not null group by branch_id
    """)
  schedule.fill(order, listed, Map.of(printed, sent => (sent.branch_id, sent.notes)))
}
