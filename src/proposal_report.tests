import keys
import server/scenarios
import ./reports { replace_worn }
import ./scene { created, open_for_business, with_server }

with scenarios
with Keys, keys.KeyChecks = scene.secrets()

// 672 days remain. 10,000 notes are out on each, and 2,000 more on 10 of them, which makes
// 6,740,000 days of wear on notes that last 3,650.
test "the proposal covers the holiday peak, the reserve and wear, in whole batches" {
  with_server(() => {
    staff = open_for_business()
    _ = replace_worn(staff.ann, bundles: 10, day: "2026-09-01")
    _ = created(scene.add_holiday(staff.eve, "2028-12-20", "2028-12-29", percent: 20))

    reply = staff.eve.get("/proposal")
    expect reply.int_at("year") == 2028
    expect reply.text_at("items.0.peak_day") == "2028-12-20"
    expect reply.json_at("items.0.order")
      == `{"needed":{"peak":12000,"reserve":1200,"wear":1847},`
        + `"available":{"in_circulation":10000,"ready":1000,"in_transit":0,"on_order":0},`
        + `"batches":5,"notes":5000}`
  })
}

test "notes that are on order aren't ordered again, before or after they're printed" {
  with_server(() => {
    eve = open_for_business().eve
    expect eve.get("/proposal").int_at("items.0.order.batches") == 6

    _ = created(scene.place_order(eve, 2029, batches: 9))
    _ = created(scene.place_order(eve, 2028, batches: 1))
    id = created(scene.place_order(eve, 2027, batches: 3))
    expect eve.get("/proposal").int_at("items.0.order.batches") == 2

    _ = created(scene.print_notes(eve, id, 1000))
    expect eve.get("/proposal").int_at("items.0.order.batches") == 2

    expect scene.cancel_order(eve, id).status() == 204
    expect eve.get("/proposal").int_at("items.0.order.batches") == 4
  })
}

test "each denomination has its own growth and holidays" {
  with_server(() => {
    eve = open_for_business().eve
    fifties = created(scene.add_denomination(eve, 50))
    _ = created(scene.add_holiday(eve, "2028-02-01", "2028-02-02", 50, denomination_id: fifties))
    expect eve.get("/proposal").int_at("items.1.order.notes") == 0

    _ = created(scene.add_opening(eve, 400, denomination_id: 2))
    expect eve.patch("/denominations/1/policy", `{"yearly_growth_percent":7.3}`).status() == 200
    reply = eve.get("/proposal")
    expect reply.int_at("items.0.order.needed.peak") == 10_000 + 2 * 671
    expect reply.int_at("items.1.order.needed.peak") == 600
  })
}

test "one denomination's orders and movements don't count toward another's" {
  with_server(() => {
    staff = open_for_business()
    before = staff.eve.get("/proposal").json_at("items.0")
    _ = created(scene.add_denomination(staff.eve, 50))
    _ = created(scene.add_opening(staff.eve, 50_000, denomination_id: 2))
    _ = created(scene.place_order(staff.eve, 2028, batches: 9, denomination_id: 2))
    expect staff.eve.get("/proposal").json_at("items.0") == before
    expect scene.deposit(staff.ann, 10_000, day: "2027-02-01").status() == 201
  })
}
