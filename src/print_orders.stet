// Orders that have been placed with the printer, and the printings that fill them.
import error
import json { Json }
import sql { Row }
import time { Date }
import server/db { Page, Tx }
import server/http { Created }
import server/row
import server/verbs { Verbs }
import ./access { Economist }
import ./books { Count, Quantity }
import ./denominations
import ./directory
import ./entry { Entry }
import ./ledger
import ./movement { Movement }
import ./wire { Paging, Year }

pub fn add_routes(edit router: http.Router<access.Login>) {
  router.change("POST /print-orders", place)
  router.read("GET /print-orders", list)
  router.change("POST /print-orders/:id/cancel", cancel)
  router.change("POST /printings", add_printing)
}

// An order as it's stored. What has been printed is read from the journal, so the two can't
// disagree.
pub data PrintOrder is Row {
  id: Int,
  denomination_id: Int,
  year: Int,
  notes: Quantity,
  is_canceled: Bool,
}

// The JSON of an order. The code works from a PrintOrder, since a void doesn't wait for the order's
// lock, and could make `printed` stale by the next statement.
data OrderReply is Json, Row {
  id: Int,
  denomination_id: Int,
  year: Int,
  notes: Quantity,
  printed: Count,
  is_canceled: Bool,
}

fn with_printed(economist: Economist) -> sql.Rows<OrderReply> {
  """
    select id, denomination_id, year, notes, is_canceled,
      (select coalesce(sum(movement.notes), 0)::bigint from {access.live_journal(economist)}
       where movement.order_id = print_order.id) as printed
    from {access.print_orders(economist)}
    """
}

// Returns how many notes are still to be printed for `year` and the years before it.
pub fn unprinted_through(
  edit tx: Tx,
  economist: Economist,
  denomination_id: Int,
  year: Int,
) -> Size {
  row.required(tx.one<Size>("""
    select coalesce(sum(notes - printed), 0)::bigint from {with_printed(economist)} placed
    where denomination_id = {denomination_id} and year <= {year} and not is_canceled
    """))
}

// Returns the orders, of any year, that the printer still owes some notes of.
pub fn unfinished(edit tx: Tx, economist: Economist, denomination_id: Int) -> List<PrintOrder> {
  tx.all<PrintOrder>("""
    select id, denomination_id, year, notes, is_canceled from {with_printed(economist)} placed
    where denomination_id = {denomination_id} and printed < notes and not is_canceled
    """)
}

// An order's printings, its schedules and its cancellation take turns on this lock. Returns none if
// there's no such order, and fails if it's canceled.
pub fn lock_uncanceled(edit tx: Tx, economist: Economist, id: Int) -> PrintOrder? {
  order = try tx.find_for_update<PrintOrder>(access.print_orders(economist), id)
  if order.is_canceled {
    fail error.conflict("That order was canceled.", code: "canceled")
  }

  order
}

fn list(economist: Economist, paging: Paging) -> Page<OrderReply> {
  db.page<OrderReply>(with_printed(economist), "id", paging.page())
}

data NewOrder is Json { denomination_id: Int, year: Year, batches: Quantity }

fn place(economist: Economist, edit tx: Tx, new: NewOrder) -> Created<OrderReply> {
  batch_size = denominations.find(edit tx, new.denomination_id).policy.batch_size
  notes = wire.notes_in(new.batches, batch_size)
  Created(row.required(tx.execute_one<OrderReply>("""
    insert into {access.print_orders(economist)} (denomination_id, year, notes)
    values ({new.denomination_id}, {new.year}, {notes}) returning *, 0 as printed
    """)))
}

// This cancels whatever hasn't been printed yet.
fn cancel(economist: Economist, edit tx: Tx, id: Int) {
  tx.must_change("update {access.print_orders(economist)} set is_canceled = true where id = {id}")
}

data NewPrinting is Json { order_id: Int, to_branch_id: Int, notes: Quantity, day: Date? }

fn add_printing(economist: Economist, edit tx: Tx, new: NewPrinting) -> Created<Entry> {
  directory.require_branch(edit tx, new.to_branch_id)
  order = lock_uncanceled(edit tx, economist, new.order_id)
    else fail error.not_found("There's no such order.")

  // This is a statement of its own, so that it sees the printings that the lock waited for.
  left = row.required(tx.one<Int>("""
    select notes - printed from {with_printed(economist)} placed where id = {order.id}
    """))
  if new.notes > left {
    fail error.conflict("That order has only {left} notes left to print.", code: "over_order")
  }

  Created(ledger.record_for_economist(edit tx, economist, Movement {
    kind: :printing,
    denomination_id: order.denomination_id,
    day: wire.day_or_today(new.day),
    notes: new.notes,
    branch_id: new.to_branch_id,
    order_id: order.id,
  }))
}
