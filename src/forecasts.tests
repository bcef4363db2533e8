import keys
import server/scenarios { TestClient }
import ./scene { created, open_for_business, with_server }

with scenarios
with Keys, keys.KeyChecks = scene.secrets()

// Swaps worn notes for ready ones, so circulation stays level. Returns the destruction's id.
fn replace_worn(cashier: TestClient, bundles: Int, day: Str) -> Int {
  notes = bundles * 100
  _ = created(scene.issue(cashier, bundles, day))
  _ = created(scene.sort(cashier, created(scene.deposit(cashier, notes, day)), 0, notes, day))
  created(scene.destroy(cashier, notes, day))
}

test "life is measured from the last 365 days' destructions, leaving out void ones" {
  with_server(() => {
    staff = open_for_business()
    _ = replace_worn(staff.ann, bundles: 3, day: "2026-03-01")
    expect staff.eve.get("/denominations/1/life").body
      == `{"days":1000,"source":"assumed","days_observed":365,"notes_destroyed":0}`

    _ = replace_worn(staff.ann, bundles: 5, day: "2026-03-02")
    mistake = replace_worn(staff.ann, bundles: 5, day: "2027-03-01")
    expect staff.eve.get("/denominations/1/life").body
      == `{"days":3650,"source":"measured","days_observed":365,"notes_destroyed":1000}`

    expect scene.void(mistake).status() == 200
    expect staff.eve.get("/denominations/1/life").int_at("days") == 7300
  })
}

test "the days before the opening balance aren't observed" {
  with_server(() => {
    staff = open_for_business()
    expect scene.void(1).status() == 200
    _ = created(
      staff.eve.post("/openings", `{"denomination_id":1,"notes":9000,"day":"2027-02-28"}`)
    )
    _ = created(scene.issue(staff.ann, bundles: 1, day: "2026-06-01"))
    expect staff.eve.get("/denominations/1/life").int_at("days_observed") == 2
  })
}
