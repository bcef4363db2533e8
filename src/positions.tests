import keys
import server/scenarios
import ./books
import ./scene { open_for_business, with_server }

with scenarios
with Keys, keys.KeyChecks = scene.secrets()

test "opening balances count as printed" {
  with_server(() => {
    staff = open_for_business()
    expect staff.eve.get("/denominations/1/position").body
      == `{"printed":12000,"in_vaults":{"ready":2000,"unsorted":0,"worn":0},`
        + `"in_transit":0,"in_circulation":10000,"destroyed":0}`
    expect staff.eve.get("/denominations/2/position").status() == 404
  })
}

test "a place has one opening balance, on a day that has come" {
  with_server(() => {
    eve = open_for_business().eve
    expect scene.add_opening(eve, 5).status() == 409
    expect scene.add_opening(eve, 5, branch_id: 1).status() == 409
    expect scene.add_opening(eve, 5, denomination_id: 2).status() == 404

    for (day, status) in [("2027-03-02", 400), ("0000-01-01", 400), ("2027-03-01", 201)] {
      expect scene.add_opening(eve, 5, day, branch_id: 2).status() == status
    }
  })
}

test "a cashier sees only their own vault" {
  with_server(() => {
    staff = open_for_business()
    _ = scene.created(scene.deposit(staff.bo, 7))
    expect staff.eve.get("/vaults").int_at("items.size") == 2
    expect staff.bo.get("/vaults").json_at("items")
      == `[{"denomination_id":1,"branch_id":2,`
        + `"notes":{"in_transit":0,"ready":0,"unsorted":7,"worn":0}}]`
  })
}

test "a second opening is told how to correct the first, whatever its count" {
  (id, branch_id) = each((1, none), (2, some(1)))
  with_server(() => {
    eve = open_for_business().eve
    live_id = scene.created(scene.correct(id, 300))
    for notes in [5, books.max_notes] {
      refusal = scene.add_opening(eve, notes, "2027-03-01", branch_id)
      expect refusal.status() == 409 and refusal.text_at("code") == "already_opened"
      expect refusal.contains("An admin can correct it with POST /movements/{live_id}/correct")
    }

    expect scene.void(live_id).status() == 200
    _ = scene.created(scene.add_opening(eve, 5, "2027-03-01", branch_id))
  })
}
