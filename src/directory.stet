// The central bank's branches, and the commercial banks that they serve.
import error
import json { Json }
import sql { Row }
import server/db { Page, Tx }
import server/http { Created }
import server/verbs { Verbs }
import ./access { Admin, Viewer }
import ./wire { Added, Name, Paging }

pub fn add_routes(edit router: http.Router<access.Login>) {
  router.change("POST /branches", add_branch)
  router.read("GET /branches", list_branches)
  router.change("POST /banks", add_bank)
  router.read("GET /banks", list_banks)
}

data NewEntry is Json { name: Name }
data Entry is Json, Row { id: Int, name: Text }

fn add_branch(admin: Admin, edit tx: Tx, new: NewEntry) -> Created<Added> {
  added = tx.execute_one<Added>("""
    insert into {access.branches_to_edit(admin)} (name) values ({new.name})
    on conflict (name) do nothing returning id
    """)
  Created(added else fail error.conflict("A branch has that name.", code: "name_taken"))
}

fn list_branches(_: Viewer, paging: Paging) -> Page<Entry> {
  db.page<Entry>(access.branches(), "id", paging.page())
}

pub fn require_branch(edit tx: Tx, id: Int) {
  if tx.find<Entry>(access.branches(), id) is none {
    fail error.not_found("There's no such branch.")
  }
}

fn add_bank(admin: Admin, edit tx: Tx, new: NewEntry) -> Created<Added> {
  added = tx.execute_one<Added>("""
    insert into {access.banks_to_edit(admin)} (name) values ({new.name})
    on conflict (name) do nothing returning id
    """)
  Created(added else fail error.conflict("A bank has that name.", code: "name_taken"))
}

fn list_banks(_: Viewer, paging: Paging) -> Page<Entry> {
  db.page<Entry>(access.banks(), "id", paging.page())
}

pub fn require_bank(edit tx: Tx, id: Int) {
  if tx.find<Entry>(access.banks(), id) is none { fail error.not_found("There's no such bank.") }
}
