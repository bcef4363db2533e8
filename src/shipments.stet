// Notes that travel between branches. They're in transit until the receiving cashier signs for
// them.
import error
import json { Json }
import time { Date }
import server/db { Tx }
import server/http { Created }
import server/verbs { Verbs }
import ./access { Cashier }
import ./books { Quantity }
import ./directory
import ./entry { Entry }
import ./ledger
import ./movement { Movement }
import ./wire

pub fn add_routes(edit router: http.Router<access.Login>) {
  router.change("POST /shipments", send)
  router.change("POST /arrivals", receive)
}

data NewShipment is Json { denomination_id: Int, to_branch_id: Int, notes: Quantity, day: Date? }

fn send(cashier: Cashier, edit tx: Tx, new: NewShipment) -> Created<Entry> {
  if new.to_branch_id == cashier.branch_id {
    fail error.bad_request("A branch can't ship to itself.")
  }

  directory.require_branch(edit tx, new.to_branch_id)
  Created(ledger.record_for_cashier(edit tx, cashier, Movement {
    kind: :shipment,
    denomination_id: new.denomination_id,
    day: wire.day_or_today(new.day),
    notes: new.notes,
    branch_id: new.to_branch_id,
    from_branch_id: cashier.branch_id,
  }))
}

data NewArrival is Json { movement_id: Int, day: Date? }

fn receive(cashier: Cashier, edit tx: Tx, new: NewArrival) -> Created<Entry> {
  sent_here = access.journal_at(cashier).where("kind in ('shipment', 'printing')")
  sent = tx.find<Entry>(sent_here, new.movement_id)
    else fail error.not_found("Nothing with that id was sent to this branch.")
  Created(ledger.record_for_cashier(edit tx, cashier, Movement {
    kind: :arrival,
    denomination_id: sent.movement.denomination_id,
    day: wire.day_or_today(new.day),
    notes: sent.movement.notes,
    branch_id: cashier.branch_id,
    settles_id: sent.id,
  }))
}
