import keys
import tasks
import server/scenarios { TestClient }
import ./scene {
  created, open_for_business, place_order, print_notes, refused, set_schedule, with_server,
}

with scenarios
with Keys, keys.KeyChecks = scene.secrets()

test "ordered notes enter the books as they're printed, and travel to a branch" {
  with_server(() => {
    staff = open_for_business()
    expect place_order(staff.ann, 2027, batches: 3).status() == 403
    order_id = created(place_order(staff.eve, 2027, batches: 3))
    printing_id = created(print_notes(staff.eve, order_id, 1200))
    expect staff.eve.get("/print-orders").json_at("items.0")
      == `{"id":1,"denomination_id":1,"year":2027,"notes":3000,"printed":1200,"is_canceled":false}`

    position = staff.eve.get("/denominations/1/position")
    expect (position.int_at("printed"), position.int_at("in_transit")) == (13_200, 1200)
    _ = created(scene.receive(staff.bo, printing_id))
    expect scene.issue(staff.bo, bundles: 12).status() == 201
  })
}

test "printings recorded at once can't exceed their order" {
  with_server(() => {
    eve = open_for_business().eve
    order_id = created(place_order(eve, 2027, batches: 2))
    economists = [eve, scene.add_economist("flo"), scene.add_economist("gus")]
    statuses = tasks.map_index(3, i => print_notes(economists[i], order_id, 1000).status())
    expect statuses.sorted() == [201, 201, 409]
  })
}

test "nothing is printed without a live order" {
  with_server(() => {
    eve = open_for_business().eve
    expect print_notes(eve, 1, 1).status() == 404
    order_id = created(place_order(eve, 2027, batches: 2))
    expect scene.cancel_order(eve, order_id).status() == 204
    expect print_notes(eve, order_id, 1).status() == 409
  })
}

fn in_transit_and_on_order(economist: TestClient) -> (Int, Int) {
  proposal = economist.get("/proposal")
  (
    proposal.int_at("items.0.order.available.in_transit"),
    proposal.int_at("items.0.order.available.on_order"),
  )
}

test "an order keeps its size, which limits its printings and its schedule until it's canceled" {
  scene.in_january(() => {
    eve = scene.start_empty_books().eve
    (north, south, nowhere) = (1, 2, 99)
    id = created(place_order(eve, 2028, batches: 2))
    expect eve.patch("/denominations/1/policy", `{"batch_size":5000}`).status() == 200
    expect eve.get("/print-orders").int_at("items.0.notes") == 2000

    _ = created(print_notes(eve, id, 1500, north))
    expect refused(409, "over_order", () => print_notes(eve, id, 501, north))
      == "That order has only 500 notes left to print."
    expect refused(409, "over_order", () => set_schedule(eve, id, [(south, 1, 2001)]))
      == "That order is for only 2000 notes."
    scheduled = set_schedule(eve, id, [(south, 1, 2000)])
    expect (scheduled.status(), scheduled.int_at("items.0.outstanding")) == (200, 500)
    expect in_transit_and_on_order(eve) == (1500, 500)

    for _ in 0..2 { expect scene.cancel_order(eve, id).status() == 204 }
    expect eve.get("/print-orders").json_at("items.0")
      == `{"id":1,"denomination_id":1,"year":2028,"notes":2000,"printed":1500,"is_canceled":true}`
    expect in_transit_and_on_order(eve) == (1500, 0)

    // Each of these is also for too many notes, which is the last thing to be checked.
    _ = refused(400, () => set_schedule(eve, id, [(nowhere, 1, 2000), (nowhere, 1, 1)]))
    _ = refused(404, () => set_schedule(eve, id, [(nowhere, 1, 2001)]))
    _ = refused(409, "canceled", () => set_schedule(eve, id, [(north, 1, 2001)]))
    _ = refused(404, () => print_notes(eve, id, 501, nowhere))
    _ = refused(409, "canceled", () => print_notes(eve, id, 501, north))
  })
}

test "a printing and a schedule each have their own words for an unknown order" {
  with_server(() => {
    eve = scene.start_empty_books().eve
    expect refused(404, () => print_notes(eve, 1, 1)) == "There's no such order."
    expect refused(404, () => set_schedule(eve, 1, [])) == "it wasn't found"
  })
}

test "an order's year is checked for a slip, as a day's is" {
  with_server(() => {
    eve = open_for_business().eve
    for year in [0, 29, 209, 1899, 20_299] { expect place_order(eve, year, 6).status() == 400 }
    expect eve.get("/proposal").int_at("items.0.order.batches") == 6
    for year in [1900, 2029] { expect place_order(eve, year, 6).status() == 201 }
  })
}
