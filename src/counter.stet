// What a cashier records at their own branch: issues, deposits, sortings and destructions.
import error
import json { Json }
import time { Date }
import server/db { Tx }
import server/http { Created }
import server/verbs { Verbs }
import ./access { Cashier }
import ./books { Count, Quantity }
import ./denominations
import ./directory
import ./entry { Entry }
import ./ledger
import ./movement { Movement }
import ./wire

pub fn add_routes(edit router: http.Router<access.Login>) {
  router.change("POST /issues", issue)
  router.change("POST /deposits", deposit)
  router.change("POST /sortings", sort)
  router.change("POST /destructions", destroy)
}

data NewIssue is Json { denomination_id: Int, bank_id: Int, bundles: Quantity, day: Date? }

fn issue(cashier: Cashier, edit tx: Tx, new: NewIssue) -> Created<Entry> {
  directory.require_bank(edit tx, new.bank_id)
  bundle_size = denominations.find(edit tx, new.denomination_id).bundle_size
  Created(ledger.record_for_cashier(edit tx, cashier, Movement {
    kind: :issue,
    denomination_id: new.denomination_id,
    day: wire.day_or_today(new.day),
    notes: wire.notes_in(new.bundles, bundle_size),
    branch_id: cashier.branch_id,
    bank_id: new.bank_id,
  }))
}

data NewDeposit is Json { denomination_id: Int, bank_id: Int, notes: Quantity, day: Date? }

fn deposit(cashier: Cashier, edit tx: Tx, new: NewDeposit) -> Created<Entry> {
  directory.require_bank(edit tx, new.bank_id)
  Created(ledger.record_for_cashier(edit tx, cashier, Movement {
    kind: :deposit,
    denomination_id: new.denomination_id,
    day: wire.day_or_today(new.day),
    notes: new.notes,
    branch_id: cashier.branch_id,
    bank_id: new.bank_id,
  }))
}

data NewSorting is Json { deposit_id: Int, reusable: Count, worn: Count, day: Date? }

fn sort(cashier: Cashier, edit tx: Tx, new: NewSorting) -> Created<Entry> {
  deposits = access.journal_at(cashier).where("kind = 'deposit'")
  entry = tx.find<Entry>(deposits, new.deposit_id)
    else fail error.not_found("This branch has no such deposit.")
  notes = entry.movement.notes
  if new.reusable + new.worn != notes {
    fail error.conflict(
      "The reusable and worn notes have to add up to {notes}.",
      code: "miscounted",
    )
  }

  Created(ledger.record_for_cashier(edit tx, cashier, Movement {
    ..entry.movement,
    kind: :sorting,
    day: wire.day_or_today(new.day),
    branch_id: cashier.branch_id,
    worn: new.worn,
    settles_id: entry.id,
  }))
}

data NewDestruction is Json { denomination_id: Int, notes: Quantity, day: Date? }

fn destroy(cashier: Cashier, edit tx: Tx, new: NewDestruction) -> Created<Entry> {
  Created(ledger.record_for_cashier(edit tx, cashier, Movement {
    kind: :destruction,
    denomination_id: new.denomination_id,
    day: wire.day_or_today(new.day),
    notes: new.notes,
    branch_id: cashier.branch_id,
  }))
}
