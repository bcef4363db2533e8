import keys
import tasks
import server/scenarios
import ./scene { created, open_for_business, with_server }

with scenarios
with Keys, keys.KeyChecks = scene.secrets()

test "notes go out to a bank and back to the shredder" {
  with_server(() => {
    staff = open_for_business()
    expect scene.issue(staff.ann, bundles: 15).int_at("movement.notes") == 1500
    deposit_id = created(scene.deposit(staff.ann, 700))
    _ = created(scene.deposit(staff.bo, 33))
    _ = created(scene.sort(staff.ann, deposit_id, reusable: 450, worn: 250))
    _ = created(scene.destroy(staff.ann, 200))
    expect staff.eve.get("/denominations/1/position").body
      == `{"printed":12000,"in_vaults":{"ready":950,"unsorted":33,"worn":50},`
        + `"in_transit":0,"in_circulation":10767,"destroyed":200}`
  })
}

test "a deposit can't be issued or shredded until it's sorted" {
  with_server(() => {
    bo = open_for_business().bo
    deposit_id = created(scene.deposit(bo, 500))
    expect scene.issue(bo, bundles: 1).contains("only 0 notes ready")
    expect scene.destroy(bo, 1).status() == 409

    _ = created(scene.sort(bo, deposit_id, reusable: 399, worn: 101))
    expect scene.issue(bo, bundles: 4).status() == 409
    expect scene.issue(bo, bundles: 3).status() == 201
    expect scene.destroy(bo, 102).status() == 409
    expect scene.destroy(bo, 101).status() == 201
  })
}

test "a deposit is sorted once, in full, by its own branch, after it came in" {
  with_server(() => {
    staff = open_for_business()
    (id, _) = (created(scene.deposit(staff.ann, 500)), created(scene.deposit(staff.ann, 500)))
    expect scene.sort(staff.bo, id, reusable: 500, worn: 0).status() == 404
    expect scene.sort(staff.ann, 2, reusable: 2000, worn: 0).status() == 404  // an opening
    expect scene.sort(staff.ann, id, reusable: 400, worn: 99).status() == 409
    expect scene.sort(staff.ann, id, reusable: 500, worn: 0, day: "2027-02-28").status() == 409
    expect scene.sort(staff.ann, id, reusable: 500, worn: 0).status() == 201
    expect scene.sort(staff.ann, id, reusable: 500, worn: 0).contains("not_pending")
  })
}

test "impossible amounts, unknown banks and other roles are refused" {
  with_server(() => {
    staff = open_for_business()
    expect scene.deposit(staff.ann, 10_001).status() == 409
    expect scene.deposit(staff.ann, 0).status() == 400
    expect scene.issue(staff.ann, bundles: books.max_notes).status() == 400
    expect scene.issue(staff.eve, bundles: 1).status() == 403
    expect staff.ann.post("/issues", `{"denomination_id":1,"bank_id":2,"bundles":1}`).status()
      == 404
  })
}

test "cashiers who act at once can't overdraw a vault, sort twice or lose a movement" {
  with_server(() => {
    staff = open_for_business()
    cashiers = [
      staff.ann,
      scene.add_cashier("cy", 1),
      scene.add_cashier("di", 1),
      scene.add_cashier("ed", 1),
    ]
    issues = tasks.map_index(4, i => scene.issue(cashiers[i], bundles: 8).status())
    expect issues.sorted() == [201, 201, 409, 409]

    ids = tasks.map_index(
      4,
      i => created(scene.deposit(if i < 3 { cashiers[i] } else { staff.bo }, 10)),
    )
    sortings =
      tasks.map_index(2, i => scene.sort(cashiers[i], ids[0], reusable: 10, worn: 0).status())
    expect sortings.sorted() == [201, 409]

    position = staff.eve.get("/denominations/1/position")
    expect position.json_at("in_vaults") == `{"ready":410,"unsorted":30,"worn":0}`
    expect position.int_at("in_circulation") == 11_560
  })
}

test "a retry doesn't issue twice, even if a reply is lost" {
  set_time_limit(120s)
  with_server(() => {
    staff = open_for_business()
    ann = staff.ann.with_header("idempotency-key", "k")
    _ = simulate(only: [:lost_reply], () => scene.issue(ann, bundles: 1))
    expect scene.issue(ann, bundles: 1).status() == 201
    expect staff.eve.get("/denominations/1/position").int_at("in_circulation") == 10_100
  })
}
