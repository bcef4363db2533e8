// Admins add accounts, and hand out their tokens.
import error
import json { Json }
import sql { Row }
import server/auth
import server/db { Page, Tx }
import server/http { Created }
import server/row
import server/verbs { Verbs }
import ./access { Admin, Role }
import ./directory
import ./wire { Added, Name, Paging }

pub fn add_routes(edit router: http.Router<access.Login>) {
  router.change("POST /accounts", add_account)
  router.read("GET /accounts", list_accounts)
  router.change("DELETE /accounts/:id/token", revoke_token)

  // A token is never stored, so a retry can't be sent the same one. It gets a new one.
  router.change("POST /accounts/:id/token", replace_token, key: :ignored)
}

data NewAccount is Json { name: Name, role: Role, branch_id: Int? }
data Account is Json, Row { id: Int, name: Text, role: Role, branch_id: Int? }

fn add_account(admin: Admin, edit tx: Tx, new: NewAccount) -> Created<Added> {
  if (new.role == :cashier) != (new.branch_id is not none) {
    fail error.bad_request("A cashier needs a branch_id, and nobody else has one.")
  }

  if new.branch_id is some(id) { directory.require_branch(edit tx, id) }
  Created(row.required(tx.execute_one<Added>("""
    insert into {access.accounts(admin)} (name, role, branch_id)
    values ({new.name}, {new.role}, {new.branch_id}) returning id
    """)))
}

fn list_accounts(admin: Admin, paging: Paging) -> Page<Account> {
  db.page<Account>(access.accounts(admin), "id", paging.page())
}

fn revoke_token(admin: Admin, edit tx: Tx, id: Int) { access.set_token(edit tx, admin, id, none) }

// The account's last token stops working.
fn replace_token(admin: Admin, edit tx: Tx, id: Int) -> http.Response {
  token = auth.new_token()
  access.set_token(edit tx, admin, id, token.hash)
  http.json_with_token(201, "token", token)
}
