import keys
import tasks
import server/scenarios { Reply }
import ./scene { created, days_ahead, place_order, print_notes, set_schedule, with_server }

with scenarios
with Keys, keys.KeyChecks = scene.secrets()

const path: Str = "/print-orders/1/deliveries"

// Order 1 is for 5,000 notes, of which 1,000 are due at branch 1, and then 2,000 at branch 2.
fn schedule_an_order() -> scene.Staff {
  staff = scene.start_empty_books()
  id = created(place_order(staff.eve, 2028, batches: 5))
  reply = set_schedule(staff.eve, id, [(2, 21, 2000), (1, 15, 1000)])
  expect reply.status() == 200 and reply.body == staff.eve.get(path).body
  staff
}

fn outstanding(reply: Reply) -> List<Int> {
  List.filled_by(reply.int_at("items.size"), i => reply.int_at("items.{i}.outstanding"))
}

test "a schedule is replaced whole, and listed by day and then by branch" {
  with_server(() => {
    eve = schedule_an_order().eve
    expect eve.get(path).json_at("items")
      == `[{"to_branch_id":1,"due_day":"2027-03-16","notes":1000,"outstanding":1000},`
        + `{"to_branch_id":2,"due_day":"2027-03-22","notes":2000,"outstanding":2000}]`

    expect outstanding(set_schedule(eve, 1, [(2, 9, 1), (1, 9, 2), (2, -5, 4997)])) == [4997, 2, 1]
    expect set_schedule(eve, 1, []).body == `{"items":[]}`
  })
}

test "what's outstanding follows the order's own printings, their voids and its cancellation" {
  with_server(() => {
    staff = schedule_an_order()
    eve = staff.eve
    other_id = created(place_order(eve, 2028, batches: 1))
    _ = created(print_notes(eve, other_id, 1000))
    expect outstanding(set_schedule(eve, other_id, [(2, 1, 1000)])) == [0]

    _ = created(scene.receive(staff.bo, created(print_notes(eve, 1, 500))))
    to_west = created(print_notes(eve, 1, 2600, to_branch_id: scene.add_branch("West")))
    expect outstanding(eve.get(path)) == [1000, 900]

    expect scene.void(to_west).status() == 200
    expect outstanding(eve.get(path)) == [1000, 1500]

    expect scene.cancel_order(eve, 1).status() == 204
    for reply in [set_schedule(eve, 1, [(1, 1, 1)]), set_schedule(eve, 1, [])] {
      expect (reply.status(), reply.text_at("code")) == (409, "canceled")
    }

    expect outstanding(eve.get(path)) == [0, 0]
  })
}

test "a schedule that's refused leaves the old one in place" {
  with_server(() => {
    eve = schedule_an_order().eve
    before = eve.get(path).body
    too_many = set_schedule(eve, 1, [(1, 1, 5000), (2, 1, 1)])
    expect (too_many.status(), too_many.text_at("code")) == (409, "over_order")
    expect set_schedule(eve, 1, [(1, 1, 5), (2, 1, 5), (1, 1, 6)]).status() == 400
    expect set_schedule(eve, 1, [(1, 1, 0)]).status() == 400
    expect eve.put(path, `{}`).status() == 400
    expect set_schedule(eve, 1, [(1, 1, 5), (3, 1, 5)]).status() == 404
    expect set_schedule(eve, 2, []).status() == 404
    expect eve.get("/print-orders/2/deliveries").status() == 404
    expect eve.get(path).body == before
  })
}

test "a schedule has up to 500 deliveries, on any days from 1900" {
  with_server(() => {
    eve = schedule_an_order().eve
    expect set_schedule(eve, 1, List.filled_by(501, day => (1, day, 1))).status() == 400
    expect set_schedule(eve, 1, List.filled_by(500, day => (1, day, 1))).int_at("items.size") == 500

    body = `{"items":[{"to_branch_id":1,"due_day":"DAY","notes":1}]}`
    for (day, status) in [("1899-12-31", 400), ("1900-01-01", 200), ("9999-12-31", 200)] {
      expect eve.put(path, body.replace("DAY", day)).status() == status
    }
  })
}

test "of two schedules that are sent at once, one replaces the other" {
  set_time_limit(120s)
  with_server(() => {
    (eve, flo) = (schedule_an_order().eve, scene.add_economist("flo"))
    replies = simulate(
      only: [],
      () => tasks.all(
        () => outstanding(set_schedule(eve, 1, [(1, 1, 4000), (1, 2, 1000)])),
        () => outstanding(set_schedule(flo, 1, [(1, 2, 2000), (2, 3, 3000)])),
      ),
    )

    expect replies == ([4000, 1000], [2000, 3000])
    expect outstanding(eve.get(path)) is [4000, 1000] | [2000, 3000]
  })
}

test "a new schedule's reply has all or none of a printing or a void that's made meanwhile" {
  set_time_limit(120s)
  with_server(() => {
    (eve, flo) = (schedule_an_order().eve, scene.add_economist("flo"))
    mistake = created(print_notes(eve, 1, 4000, to_branch_id: 1))
    (reply, _, voided) = simulate(
      only: [],
      () => tasks.all(
        () => set_schedule(eve, 1, [(1, 1, 1500), (2, 2, 3000)]),
        () => created(print_notes(flo, 1, 500, to_branch_id: 2)),
        () => scene.void(mistake),
      ),
    )

    expect voided.status() == 200
    expect outstanding(reply) is [0, 1000] | [0, 500] | [1500, 3000] | [1500, 2500]
    expect outstanding(eve.get(path)) == [1500, 2500]
  })
}

test "a retry gets the first reply, and doesn't undo a later schedule" {
  set_time_limit(120s)
  with_server(() => {
    eve = schedule_an_order().eve
    retrier = eve.with_header("idempotency-key", "k")
    _ = simulate(only: [:lost_reply], () => set_schedule(retrier, 1, [(1, 1, 7)]))
    expect outstanding(set_schedule(retrier, 1, [(1, 1, 7)])) == [7]

    expect set_schedule(eve, 1, [(2, 2, 8)]).status() == 200
    expect outstanding(set_schedule(retrier, 1, [(1, 1, 7)])) == [7]
    expect outstanding(eve.get(path)) == [8]
  })
}
