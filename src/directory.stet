// The central bank's branches, and the commercial banks that they serve.
import error
import json { Json }
import sql { Row }
import server/db { Page, Tx }
import server/http { Created }
import server/row_ids { Id }
import server/verbs { Verbs }
import ./access { Admin, Viewer }
import ./wire { Added, Name, Paging }

pub fn add_routes(edit router: http.Router<access.Login>) {
  router.change("POST /branches", add_branch)
  router.read("GET /branches", list_branches)
  router.change("PATCH /branches/:id", change_branch)
  router.change("POST /banks", add_bank)
  router.read("GET /banks", list_banks)
}

data NewEntry is Json { name: Name }

// How long notes take to reach a branch, from the printer or from another branch.
pub type TransitDays = Int where 1 <= it <= 60

pub data Branch is Json, Row { id: Id<access.Branches>, name: Text, transit_days: TransitDays }

fn add_branch(admin: Admin, edit tx: Tx, new: NewEntry) -> Created<Added> {
  added = tx.execute_one<Added>("""
    insert into {access.branches_to_edit(admin)} (name) values ({new.name})
    on conflict (name) do nothing returning id
    """)
  Created(added else fail error.conflict("A branch has that name.", code: "name_taken"))
}

fn list_branches(_: Viewer, paging: Paging) -> Page<Branch> {
  db.page<Branch>(access.branches(), "id", paging.page())
}

data Travel is Json { transit_days: TransitDays }

fn change_branch(admin: Admin, edit tx: Tx, id: Int, patch: http.Patch<Travel>) -> Branch {
  rows = access.branches_to_edit(admin)
  before = error.found(tx.find_for_update<Branch>(rows, id))
  travel = patch.applied_to(Travel { transit_days: before.transit_days })
  after = Branch { ..before, transit_days: travel.transit_days }
  tx.save(rows, before, after)
  after
}

pub fn all_branches(edit tx: Tx) -> List<Branch> {
  tx.all<Branch>("select id, name, transit_days from {access.branches()} order by id")
}

pub fn require_branch(edit tx: Tx, id: Int) {
  if tx.find<Branch>(access.branches(), id) is none {
    fail error.not_found("There's no such branch.")
  }
}

data Bank is Json, Row { id: Int, name: Text }

fn add_bank(admin: Admin, edit tx: Tx, new: NewEntry) -> Created<Added> {
  added = tx.execute_one<Added>("""
    insert into {access.banks_to_edit(admin)} (name) values ({new.name})
    on conflict (name) do nothing returning id
    """)
  Created(added else fail error.conflict("A bank has that name.", code: "name_taken"))
}

fn list_banks(_: Viewer, paging: Paging) -> Page<Bank> {
  db.page<Bank>(access.banks(), "id", paging.page())
}

pub fn require_bank(edit tx: Tx, id: Int) {
  if tx.find<Bank>(access.banks(), id) is none { fail error.not_found("There's no such bank.") }
}
