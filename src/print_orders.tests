import keys
import tasks
import server/scenarios
import ./scene { created, open_for_business, place_order, print_notes, with_server }

with scenarios
with Keys, keys.KeyChecks = scene.secrets()

test "ordered notes enter the books as they're printed, and travel to a branch" {
  with_server(() => {
    staff = open_for_business()
    expect place_order(staff.ann, 2027, batches: 3).status() == 403
    order_id = created(place_order(staff.eve, 2027, batches: 3))
    printing_id = created(print_notes(staff.eve, order_id, 1200))
    expect staff.eve.get("/print-orders").json_at("items.0")
      == `{"id":1,"denomination_id":1,"year":2027,"notes":3000,"printed":1200,"is_canceled":false}`

    position = staff.eve.get("/denominations/1/position")
    expect (position.int_at("printed"), position.int_at("in_transit")) == (13_200, 1200)
    _ = created(scene.receive(staff.bo, printing_id))
    expect scene.issue(staff.bo, bundles: 12).status() == 201
  })
}

test "printings recorded at once can't exceed their order" {
  with_server(() => {
    eve = open_for_business().eve
    order_id = created(place_order(eve, 2027, batches: 2))
    economists = [eve, scene.add_economist("flo"), scene.add_economist("gus")]
    statuses = tasks.map_index(3, i => print_notes(economists[i], order_id, 1000).status())
    expect statuses.sorted() == [201, 201, 409]
  })
}

test "nothing is printed without a live order" {
  with_server(() => {
    eve = open_for_business().eve
    expect print_notes(eve, 1, 1).status() == 404
    order_id = created(place_order(eve, 2027, batches: 2))
    expect scene.cancel_order(eve, order_id).status() == 204
    expect print_notes(eve, order_id, 1).status() == 409
  })
}

test "an order's year is checked for a slip, as a day's is" {
  with_server(() => {
    eve = open_for_business().eve
    for year in [0, 29, 209, 1899, 20_299] { expect place_order(eve, year, 6).status() == 400 }
    expect eve.get("/proposal").int_at("items.0.order.batches") == 6
    for year in [1900, 2029] { expect place_order(eve, year, 6).status() == 201 }
  })
}
