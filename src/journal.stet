// Looking through the movements that have been recorded, and voiding or correcting mistakes.
import json { Json }
import time { Date }
import server/db { Page, Tx }
import server/http { Created }
import server/verbs { Verbs }
import ./access { Admin, Viewer, Voider }
import ./books { Quantity }
import ./entry { Entry, Status }
import ./ledger
import ./movement { Kind }
import ./wire { Paging }

pub fn add_routes(edit router: http.Router<access.Login>) {
  router.read("GET /movements", list)
  router.change("POST /movements/:id/void", void_movement)
  router.change("POST /movements/:id/correct", correct_opening)
}

data Filter is http.Query {
  denomination_id: Int?,
  branch_id: Int?,
  bank_id: Int?,
  kind: Kind?,
  status: Status?,
}

fn list(viewer: Viewer, filter: Filter, paging: Paging) -> Page<Entry> {
  var rows = access.visible_journal(viewer)
  if filter.denomination_id is some(id) { rows = rows.where("denomination_id = {id}") }
  if filter.branch_id is some(id) {
    rows = rows.where("branch_id = {id} or from_branch_id = {id}")
  }

  if filter.bank_id is some(id) { rows = rows.where("bank_id = {id}") }
  if filter.kind is some(kind) { rows = rows.where("kind = {kind}") }
  if filter.status is some(status) { rows = rows.where("status = {status}") }
  db.page<Entry>(rows, "id desc", paging.page())
}

fn void_movement(voider: Voider, edit tx: Tx, id: Int) -> Entry { ledger.void(edit tx, voider, id) }

// Without a day, the opening keeps its own.
data Correction is Json { notes: Quantity, day: Date? }

fn correct_opening(admin: Admin, edit tx: Tx, id: Int, correction: Correction) -> Created<Entry> {
  if correction.day is some(day) { wire.check_movement_day(day) }
  Created(ledger.correct(edit tx, admin, id, correction.notes, correction.day))
}
