// Who is calling, and which rows they may reach. A statement takes each table from one of these
// functions, and the library adds the owner's condition, so a handler can't forget it.

import error
import json { Json }
import keys
import sql { Row }
import server/auth
import server/db { Tx }
import server/http { SignedIn, Staff }
import server/row
import server/row_ids
import server/tables
import server/verbs

// ## Callers

// In order of rank, since the library knows a role by its number.
pub type Role = cashier | economist | admin
pub Role is Json
pub Role is Row

// The first migration adds this account, which is an admin.
const first_admin_id = 1

// The first admin's token is a setting. Every other is stored, as its hash.
pub type Login { account_id: Int, token_hash: [u8; 32]? }

fn Login.name(self) -> Text { "{@account_id}" }

data TokenOwner is Row { id: Int, role: Role }

pub fn sign_in(request: http.SignInRequest, admin_token: keys.Key) -> auth.SignIn<Login> {
  proof = auth.verify_key("ADMIN_TOKEN", request.bearer(), admin_token) catch e {
    return auth.key_unavailable(e)
  }

  if proof is not none {
    first_admin = Login { account_id: first_admin_id, token_hash: none }
    return auth.by_proof_lookup_with_id(
      proof,
      _ => :found(first_admin, Int(Role.admin)),
      Login.name,
    )
  }

  auth.by_hash_with_id(request.bearer(), hash => {
    owner = Accounts.whole().find_by_token<TokenOwner>("token_hash", hash) else return :unknown
    :found(Login { account_id: owner.id, token_hash: hash }, Int(owner.role))
  }, Login.name)
}

// `sign_in` runs before a request's body arrives, so its token may since have ended. In a write,
// this also holds the lock that `set_token` needs, so the token lasts until the commit.
fn confirm_token(caller: SignedIn<Login>, edit tx: Tx) {
  hash = caller.id.token_hash else return
  tx.lock(caller.owner())
  own_account = Accounts.readable(caller.owner())
  if tx.one<Int>("select id from {own_account} where token_hash = {hash}") is none {
    fail error.new(401, "That token no longer works.")
  }
}

// Ends the account's token, once any write that's using it has finished. Fails with 404 if there's
// no such account.
pub fn set_token(edit tx: Tx, admin: Admin, account_id: Int, hash: [u8; 32]?) {
  if account_id == first_admin_id {
    fail error.conflict(
      "To end that token, change the ADMIN_TOKEN setting.",
      code: "token_is_setting",
    )
  }

  tx.lock(http.owner_for(admin.staff, "{account_id}"))
  tx.must_change("update {accounts(admin)} set token_hash = {hash} where id = {account_id}")
}

pub check Admin { pub readonly id: Int, staff: Staff<Login> }

pub Admin is verbs.Caller<Login> {
  checks = ["admin"]
  fn admit(take by: Staff<Login>, _given: (), edit tx: Tx) -> Admin {
    confirm_token(http.caller_of_staff(by), edit tx)
    Admin { id: by.id.account_id, staff: by }
  }
}

// An economist or an admin.
pub check Economist { pub readonly id: Int }

pub Economist is verbs.Caller<Login> {
  checks = ["economist"]
  role = Int(Role.economist)
  fn admit(take by: SignedIn<Login>, _given: (), edit tx: Tx) -> Economist {
    confirm_token(by, edit tx)
    Economist { id: by.id.account_id }
  }
}

data Posting is Row { branch_id: Int? }

// A constraint gives every cashier a branch, and nobody else.
fn branch_of(caller: SignedIn<Login>, edit tx: Tx) -> Int? {
  row.required(
    tx.one<Posting>("select branch_id from {Accounts.readable(caller.owner())}")
  ).branch_id
}

pub check Cashier { pub readonly id: Int, pub readonly branch_id: Int }

pub Cashier is verbs.Caller<Login> {
  checks = ["cashier"]
  fn admit(take by: SignedIn<Login>, _given: (), edit tx: Tx) -> Cashier {
    confirm_token(by, edit tx)
    branch_id = branch_of(by, edit tx) else fail error.forbidden("Only a cashier may do that.")
    Cashier { id: by.id.account_id, branch_id }
  }
}

// Anyone who's signed in. If they have a branch, it's the only one that they see.
pub check Viewer { branch_id: Int? }

pub Viewer is verbs.Caller<Login> {
  checks = ["own branch"]
  may_write = false
  fn admit(take by: SignedIn<Login>, _given: (), edit tx: Tx) -> Viewer {
    Viewer { branch_id: branch_of(by, edit tx) }
  }
}

// An admin, or a cashier, who has a branch.
pub check Voider { pub readonly id: Int, pub readonly branch_id: Int? }

pub Voider is verbs.Caller<Login> {
  checks = ["admin or cashier"]
  fn admit(take by: SignedIn<Login>, _given: (), edit tx: Tx) -> Voider {
    confirm_token(by, edit tx)
    if by.role == Int(Role.admin) { return Voider { id: by.id.account_id, branch_id: none } }

    branch_id =
      branch_of(by, edit tx) else fail error.forbidden("Only an admin or a cashier may do that.")
    Voider { id: by.id.account_id, branch_id }
  }
}

pub fn Voider.as_viewer(self) -> Viewer { Viewer { branch_id: @branch_id } }

// ## Tables

pub type Accounts {}

Accounts is tables.OfMember {
  name = "account"
  member_column = "id"
}

pub fn accounts(admin: Admin) -> sql.Writable<Accounts, sql.Everyone> {
  Accounts.whole().for_staff(admin.staff)
}

pub type Branches {}
Branches is tables.Shared { name = "branch" }

pub Branches is row_ids.Table {
  Key = Int
  fn column() -> row_ids.Column { Branches.whole().ids_in("id") }
}

pub fn branches() -> sql.Rows<Branches> { Branches.rows().read_only() }
pub fn branches_to_edit(_: Admin) -> sql.Writable<Branches, sql.Everyone> { Branches.rows() }

pub type Banks {}
Banks is tables.Shared { name = "bank" }

pub fn banks() -> sql.Rows<Banks> { Banks.rows().read_only() }
pub fn banks_to_edit(_: Admin) -> sql.Writable<Banks, sql.Everyone> { Banks.rows() }

pub type Denominations {}
Denominations is tables.Shared { name = "denomination" }

pub fn denominations() -> sql.Rows<Denominations> { Denominations.rows().read_only() }

pub fn denominations_to_edit(_: Economist) -> sql.Writable<Denominations, sql.Everyone> {
  Denominations.rows()
}

pub type Holidays {}
Holidays is tables.Shared { name = "holiday" }

pub fn holidays(_: Economist) -> sql.Writable<Holidays, sql.Everyone> { Holidays.rows() }

pub type PrintOrders {}
PrintOrders is tables.Shared { name = "print_order" }

pub fn print_orders(_: Economist) -> sql.Writable<PrintOrders, sql.Everyone> { PrintOrders.rows() }

pub type Deliveries {}
Deliveries is tables.Shared { name = "delivery" }

pub fn deliveries(_: Economist) -> sql.Writable<Deliveries, sql.Everyone> { Deliveries.rows() }

pub type Supplies {}
Supplies is tables.Shared { name = "supply" }

pub type Vaults {}
Vaults is tables.Shared { name = "vault" }

pub fn visible_vaults(viewer: Viewer) -> sql.Rows<Vaults> {
  id = viewer.branch_id else return Vaults.rows().read_only()
  Vaults.rows().where("branch_id = {id}").read_only()
}

pub type Journal {}
Journal is tables.Shared { name = "movement" }

// Every movement that counts, which is each one that isn't void.
pub fn live_journal(_: Economist) -> sql.Rows<Journal> {
  Journal.rows().where("status <> 'void'").read_only()
}

pub fn visible_journal(viewer: Viewer) -> sql.Rows<Journal> {
  id = viewer.branch_id else return Journal.rows().read_only()
  Journal.rows().where_any(["branch_id = {id}", "from_branch_id = {id}"]).read_only()
}

// What came to the cashier's branch, or happened there.
pub fn journal_at(cashier: Cashier) -> sql.Rows<Journal> {
  Journal.rows().read_only().where("branch_id = {cashier.branch_id}")
}

// package.stet lets only ledger.stet call these three.
pub fn supplies_for_ledger() -> sql.Writable<Supplies, sql.Everyone> { Supplies.rows() }
pub fn vaults_for_ledger() -> sql.Writable<Vaults, sql.Everyone> { Vaults.rows() }
pub fn journal_for_ledger() -> sql.Writable<Journal, sql.Everyone> { Journal.rows() }
