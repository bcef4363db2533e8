import keys
import server/scenarios
import ./scene { created, open_for_business, ship, with_server }

with scenarios
with Keys, keys.KeyChecks = scene.secrets()

test "neither branch can issue a shipment until it arrives" {
  with_server(() => {
    staff = open_for_business()
    id = created(ship(staff.ann, to_branch_id: 2, notes: 2000))
    expect staff.eve.get("/denominations/1/position").int_at("in_transit") == 2000
    expect scene.issue(staff.ann, bundles: 1).status() == 409
    expect scene.issue(staff.bo, bundles: 1).status() == 409

    _ = created(scene.receive(staff.bo, id))
    expect staff.eve.get("/denominations/1/position").int_at("in_transit") == 0
    expect scene.issue(staff.bo, bundles: 20).status() == 201
  })
}

test "a shipment arrives once, where it was sent" {
  with_server(() => {
    staff = open_for_business()
    (id, _) = (created(ship(staff.ann, 2, notes: 500)), created(ship(staff.ann, 2, notes: 500)))
    expect scene.receive(staff.ann, id).status() == 404
    expect scene.receive(staff.bo, id).status() == 201
    expect scene.receive(staff.bo, id).status() == 409
  })
}

test "only ready notes travel, and only to another branch" {
  with_server(() => {
    staff = open_for_business()
    deposit_id = created(scene.deposit(staff.bo, 100))
    expect scene.receive(staff.bo, deposit_id).status() == 404
    expect ship(staff.bo, to_branch_id: 1, notes: 1).status() == 409
    expect ship(staff.ann, to_branch_id: 1, notes: 1).status() == 400
    expect ship(staff.ann, to_branch_id: 3, notes: 1).status() == 404
  })
}
