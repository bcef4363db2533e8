// Who is calling, and which rows they may reach. A statement takes each table from one of these
// functions, and the library adds the owner's condition, so a handler can't forget it.

import error
import json { Json }
import keys
import sql { Row }
import server/auth
import server/db { Tx }
import server/http { SignedIn, Staff }
import server/row
import server/tables
import server/verbs

// ## Callers

// In order of rank, since the library knows a role by its number.
pub type Role = cashier | economist | admin
pub Role is Json
pub Role is Row

pub type Admin = Staff<Text>

// An economist or an admin.
pub type Economist = verbs.HasRole<Text, 1>
expect Int(Role.economist) == 1

// The first migration adds this account, which is an admin.
const admin_id: Str = "1"

data TokenOwner is Row { id: Int, role: Role }

// The admin's token is a setting. Every other is stored, as its hash.
pub fn sign_in(request: http.SignInRequest, admin_token: keys.Key) -> auth.SignIn<Text> {
  proof = auth.verify_key("ADMIN_TOKEN", request.bearer(), admin_token) catch e {
    return auth.key_unavailable(e)
  }

  if proof is not none {
    return auth.by_proof_lookup(proof, _ => :found(copy admin_id, Int(Role.admin)))
  }

  auth.by_hash(request.bearer(), hash => {
    owner = Accounts.whole().find_by_token<TokenOwner>("token_hash", hash) else return :unknown
    :found("{owner.id}", Int(owner.role))
  })
}

pub fn account_id(caller: SignedIn<Text>) -> Int {
  caller.id.to_int() else panic("sign_in names each caller by their account's id")
}

data Posting is Row { branch_id: Int? }

// A constraint gives every cashier a branch, and nobody else.
fn branch_of(caller: SignedIn<Text>, edit tx: Tx) -> Int? {
  row.required(
    tx.one<Posting>("select branch_id from {Accounts.readable(caller.owner())}")
  ).branch_id
}

pub check Cashier { pub readonly id: Int, pub readonly branch_id: Int }

pub Cashier is verbs.Caller<Text> {
  checks = ["cashier"]
  fn admit(take by: SignedIn<Text>, _given: (), edit tx: Tx) -> Cashier {
    branch_id = branch_of(by, edit tx) else fail error.forbidden("Only a cashier may do that.")
    Cashier { id: account_id(by), branch_id }
  }
}

// Anyone who's signed in. If they have a branch, it's the only one that they see.
pub check Viewer { branch_id: Int? }

pub Viewer is verbs.Caller<Text> {
  checks = ["own branch"]
  fn admit(take by: SignedIn<Text>, _given: (), edit tx: Tx) -> Viewer {
    Viewer { branch_id: branch_of(by, edit tx) }
  }
}

// ## Tables

pub type Accounts {}

Accounts is tables.OfMember {
  name = "account"
  member_column = "id"
}

pub fn accounts(admin: Admin) -> sql.Writable<Accounts, sql.Everyone> {
  Accounts.whole().for_staff(admin)
}

pub type Branches {}
Branches is tables.Shared { name = "branch" }

pub fn branches() -> sql.Rows<Branches> { Branches.rows().read_only() }
pub fn branches_to_edit(_: Admin) -> sql.Writable<Branches, sql.Everyone> { Branches.rows() }

pub type Banks {}
Banks is tables.Shared { name = "bank" }

pub fn banks() -> sql.Rows<Banks> { Banks.rows().read_only() }
pub fn banks_to_edit(_: Admin) -> sql.Writable<Banks, sql.Everyone> { Banks.rows() }

pub type Denominations {}
Denominations is tables.Shared { name = "denomination" }

pub fn denominations() -> sql.Rows<Denominations> { Denominations.rows().read_only() }

pub fn denominations_to_edit(_: Economist) -> sql.Writable<Denominations, sql.Everyone> {
  Denominations.rows()
}

pub type Holidays {}
Holidays is tables.Shared { name = "holiday" }

pub fn holidays(_: Economist) -> sql.Writable<Holidays, sql.Everyone> { Holidays.rows() }

pub type PrintOrders {}
PrintOrders is tables.Shared { name = "print_order" }

pub fn print_orders(_: Economist) -> sql.Writable<PrintOrders, sql.Everyone> { PrintOrders.rows() }

pub type Supplies {}
Supplies is tables.Shared { name = "supply" }

pub type Vaults {}
Vaults is tables.Shared { name = "vault" }

pub fn visible_vaults(viewer: Viewer) -> sql.Rows<Vaults> {
  id = viewer.branch_id else return Vaults.rows().read_only()
  Vaults.rows().where("branch_id = {id}").read_only()
}

pub type Journal {}
Journal is tables.Shared { name = "movement" }

// Every movement that counts, which is each one that isn't void.
pub fn live_journal(_: Economist) -> sql.Rows<Journal> {
  Journal.rows().where("status <> 'void'").read_only()
}

pub fn visible_journal(viewer: Viewer) -> sql.Rows<Journal> {
  id = viewer.branch_id else return Journal.rows().read_only()
  Journal.rows().where_any(["branch_id = {id}", "from_branch_id = {id}"]).read_only()
}

// What came to the cashier's branch, or happened there.
pub fn journal_at(cashier: Cashier) -> sql.Rows<Journal> {
  Journal.rows().read_only().where("branch_id = {cashier.branch_id}")
}

// package.stet lets only ledger.stet call these three.
pub fn supplies_for_ledger() -> sql.Writable<Supplies, sql.Everyone> { Supplies.rows() }
pub fn vaults_for_ledger() -> sql.Writable<Vaults, sql.Everyone> { Vaults.rows() }
pub fn journal_for_ledger() -> sql.Writable<Journal, sql.Everyone> { Journal.rows() }
