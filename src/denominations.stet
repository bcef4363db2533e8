// The denominations, and each one's policy.
import error
import json { Json }
import sql { Row }
import server/db { Page, Tx }
import server/http { Created }
import server/verbs { Verbs }
import ./access { Economist, Viewer }
import ./books { Quantity }
import ./ledger
import ./policy { Policy }
import ./wire { Paging }

pub fn add_routes(edit router: http.Router<access.Login>) {
  router.change("POST /denominations", add)
  router.read("GET /denominations", list)
  router.change("PATCH /denominations/:id/policy", change_policy)
}

pub type Money = Decimal(2)
pub type FaceValue = Money where 0 < it <= 1_000_000_000_000

data NewDenomination is Json { face_value: FaceValue, bundle_size: Quantity, policy: Policy }

pub data Denomination is Json, Row {
  id: Int,
  face_value: FaceValue,
  bundle_size: Quantity,
  policy: Policy,
}

pub fn find(edit tx: Tx, id: Int) -> Denomination {
  tx.find<Denomination>(access.denominations(), id)
    else fail error.not_found("There's no such denomination.")
}

pub fn all(edit tx: Tx) -> List<Denomination> {
  tx.all<Denomination>("select * from {access.denominations()} order by face_value")
}

fn add(economist: Economist, edit tx: Tx, new: NewDenomination) -> Created<Denomination> {
  added = tx.execute_one<Denomination>("""
    insert into {access.denominations_to_edit(economist)}
      (face_value, bundle_size, batch_size, reserve_percent, yearly_growth_percent,
       assumed_life_days)
    values
      ({new.face_value}, {new.bundle_size}, {new.policy.batch_size}, {new.policy.reserve_percent},
       {new.policy.yearly_growth_percent}, {new.policy.assumed_life_days})
    on conflict (face_value) do nothing returning *
    """)
    else fail error.conflict("That denomination exists.", code: "face_value_taken")

  ledger.open_books(edit tx, added.id)
  Created(added)
}

fn list(_: Viewer, paging: Paging) -> Page<Denomination> {
  db.page<Denomination>(access.denominations(), "id", paging.page())
}

fn change_policy(
  economist: Economist,
  edit tx: Tx,
  id: Int,
  patch: http.Patch<Policy>,
) -> Denomination {
  rows = access.denominations_to_edit(economist)
  before = error.found(tx.find_for_update<Denomination>(rows, id))
  after = Denomination { ..before, policy: patch.applied_to(before.policy) }
  tx.save(rows, before, after)
  after
}
