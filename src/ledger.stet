// Keeps the books and the journal of movements in the database. No other module writes to them.
import error
import json { Json }
import sql { Row }
import time { Date }
import server/db { Tx }
import server/row
import ./access { Admin, Cashier, Economist, Voider }
import ./books { Books, Count, Quantity, Vault }
import ./entry { Entry, first_status }
import ./movement { Movement, only_recalls_from_others }
import ./past { Period }
import ./refusals { Refusal }
import ./voiding { Obstacle }
import ./wire

data Supply is Row { id: Int, printed: Count, circulating: Count, destroyed: Count }
pub data VaultRow is Json, Row { denomination_id: Int, branch_id: Int, notes: Vault }

pub fn open_books(edit tx: Tx, denomination_id: Int) {
  tx.execute("insert into {access.supplies_for_ledger()} (id) values ({denomination_id})")
}

// The books have every branch's figures, so a cashier's route can't ask for them.
pub fn read_books(edit tx: Tx, _: Economist, denomination_id: Int) -> Books {
  load_books(edit tx, denomination_id)
}

fn load_books(edit tx: Tx, denomination_id: Int) -> Books {
  supply = error.found(tx.find<Supply>(access.supplies_for_ledger(), denomination_id))
  rows = tx.all<VaultRow>(
    "select * from {access.vaults_for_ledger()} where denomination_id = {denomination_id}"
  )
  vaults = Map.of(rows, vault => (vault.branch_id, vault.notes))
  Books.of(supply.printed, supply.circulating, supply.destroyed, vaults)
    else panic("the database only commits books that balance")
}

// All changes to a denomination's books and journal take turns, by taking this lock first.
fn lock_books(edit tx: Tx, denomination_id: Int) -> Books {
  if tx.find_for_update<Supply>(access.supplies_for_ledger(), denomination_id) is none {
    fail error.not_found("There's no such denomination.")
  }

  load_books(edit tx, denomination_id)
}

// This runs before the books are checked, so that how long a refusal takes doesn't say which check
// made it.
fn read_since(edit tx: Tx, movement: Movement, now: Books) -> Period {
  past.since(edit tx, access.journal_for_ledger().read_only(), movement, now)
}

fn save_books(edit tx: Tx, denomination_id: Int, before: Books, after: Books) {
  tx.execute("""
    update {access.supplies_for_ledger()}
    set printed = {after.printed}, circulating = {after.circulating}, destroyed = {after.destroyed}
    where id = {denomination_id}
    """)

  for branch_id, vault in after.vaults {
    if vault == before.vault(branch_id) { continue }
    tx.execute("""
      insert into {access.vaults_for_ledger()}
        (denomination_id, branch_id, in_transit, ready, unsorted, worn)
      values ({denomination_id}, {branch_id},
        {vault.in_transit}, {vault.ready}, {vault.unsorted}, {vault.worn})
      on conflict (denomination_id, branch_id) do update
      set in_transit = excluded.in_transit, ready = excluded.ready,
        unsorted = excluded.unsorted, worn = excluded.worn
      """)
  }
}

fn read_entry(edit tx: Tx, id: Int) -> Entry {
  error.found(tx.find<Entry>(access.journal_for_ledger(), id))
}

fn settle(edit tx: Tx, id: Int, day: Date) {
  entry = read_entry(edit tx, id)
  if entry.status != :pending {
    fail error.conflict("Movement {id} is no longer pending.", code: "not_pending")
  }

  if day < entry.movement.day {
    fail error.conflict("That day is before movement {id}.", code: "too_early")
  }

  tx.execute("update {access.journal_for_ledger()} set status = 'done' where id = {id}")
}

fn require_unopened(edit tx: Tx, opening: Movement) {
  first_id = tx.one<Int>("""
    select id from {access.journal_for_ledger()}
    where denomination_id = {opening.denomination_id} and kind = 'opening' and status = 'done'
      and branch_id is not distinct from {opening.branch_id}
    """)
    else return

  fail error.conflict(
    "That place has an opening balance. An admin can correct it with POST /movements/{first_id}/correct.",
    code: "already_opened",
  )
}

pub fn record_for_cashier(edit tx: Tx, cashier: Cashier, movement: Movement) -> Entry {
  proved require movement.is_work_of(cashier.branch_id)

  record(edit tx, cashier.id, movement) catch Refusal(refusal) {
    fail refusal.for_cashier(cashier.branch_id)
  }
}

pub fn record_for_economist(edit tx: Tx, economist: Economist, movement: Movement) -> Entry {
  record(edit tx, economist.id, movement) catch Refusal(refusal) { fail refusal.in_full() }
}

fn record(edit tx: Tx, account_id: Int, movement: Movement) -> Entry {
  before = lock_books(edit tx, movement.denomination_id)
  if movement.kind == :opening { require_unopened(edit tx, movement) }
  if movement.settles_id is some(id) { settle(edit tx, id, movement.day) }

  since = read_since(edit tx, movement, before)
  save_books(edit tx, movement.denomination_id, before, refusals.apply(movement, before, since))
  add_entry(edit tx, account_id, movement)
}

fn add_entry(edit tx: Tx, account_id: Int, movement: Movement) -> Entry {
  status = first_status(movement.kind)
  row.required(tx.execute_one<Entry>("""
    insert into {access.journal_for_ledger()}
      (status, kind, denomination_id, day, notes, branch_id, from_branch_id, bank_id, worn,
       settles_id, order_id, recorded_by)
    values ({status}, {movement.kind}, {movement.denomination_id}, {movement.day}, {movement.notes},
      {movement.branch_id}, {movement.from_branch_id}, {movement.bank_id}, {movement.worn},
      {movement.settles_id}, {movement.order_id}, {account_id})
    returning *
    """))
}

// Undoes a movement that was recorded by mistake. It stays in the journal, but counts for nothing.
pub fn void(edit tx: Tx, voider: Voider, id: Int) -> Entry {
  // Nothing is undone unless this caller may void it.
  claim before refusals.undo(undone, _, _) {
    any voiding.obstacle(judged, cashier_at, _) returned none {
      judged.movement == undone and cashier_at == voider.branch_id
    }
  }

  // All that a cashier's void can do to another vault is to take back notes on their way to it.
  claim before save_books(_, _, was, now) {
    if voider.branch_id is some(own) { only_recalls_from_others(own, was, now) }
  }

  var entry = error.found(tx.find<Entry>(access.visible_journal(voider.as_viewer()), id))
  movement = entry.movement
  before = lock_books(edit tx, movement.denomination_id)

  // Its status may have changed during the wait for the lock.
  entry.status = read_entry(edit tx, id).status
  if voiding.obstacle(entry, voider.branch_id, wire.today()) is some(obstacle) {
    fail obstacle.error()
  }

  since = read_since(edit tx, movement, before)
  after = refusals.undo(movement, before, since) catch refusal {
    branch_id = voider.branch_id else fail refusal.in_full()
    fail refusal.for_cashier(branch_id)
  }

  save_books(edit tx, movement.denomination_id, before, after)

  if movement.settles_id is some(settled_id) {
    tx.execute(
      "update {access.journal_for_ledger()} set status = 'pending' where id = {settled_id}"
    )
  }

  mark_void(edit tx, voider.id, id)
}

// Voids an opening, and returns another that has the true count and day. The books go straight from
// the one to the other, so nothing between them is judged or saved.
pub fn correct(edit tx: Tx, admin: Admin, id: Int, notes: Quantity, new_day: Date?) -> Entry {
  opening = read_entry(edit tx, id).movement
  if opening.kind != :opening {
    fail error.conflict("Only an opening balance can be corrected.", code: "not_an_opening")
  }

  before = lock_books(edit tx, opening.denomination_id)

  // Its status may have changed during the wait for the lock.
  if read_entry(edit tx, id).status == :void { fail Obstacle.already_void.error() }

  day = new_day else opening.day
  journal = access.journal_for_ledger().read_only()
  periods = past.of_correction(edit tx, journal, opening, before, day)
  after = refusals.correct(opening, notes, day, before, periods) catch refusal {
    fail refusal.in_full()
  }

  save_books(edit tx, opening.denomination_id, before, after)

  _ = mark_void(edit tx, admin.id, id)
  add_entry(edit tx, admin.id, Movement { ..opening, notes, day })
}

fn mark_void(edit tx: Tx, account_id: Int, id: Int) -> Entry {
  row.required(tx.execute_one<Entry>("""
    update {access.journal_for_ledger()}
    set status = 'void', voided_by = {account_id}, voided_at = now()
    where id = {id} returning *
    """))
}
