import keys
import server/scenarios
import ./scene { add_economist, admin, set_transit_days, with_server }

with scenarios
with Keys, keys.KeyChecks = scene.secrets()

test "an admin adds a branch, under a name that's free" {
  with_server(() => {
    expect add_economist("eve").post("/branches", `{"name":"North"}`).status() == 403
    expect admin().post("/branches", `{"name":"North"}`).status() == 201
    expect admin().post("/branches", `{"name":"North"}`).status() == 409
    expect admin().post("/branches", `{"name":" "}`).status() == 400
  })
}

test "everyone sees the banks that an admin adds" {
  with_server(() => {
    expect admin().post("/banks", `{"name":"Harbour"}`).status() == 201
    expect admin().post("/banks", `{"name":"Harbour"}`).status() == 409
    expect add_economist("eve").get("/banks").json_at("items") == `[{"id":1,"name":"Harbour"}]`
  })
}

test "notes take two days to reach a branch, until an admin says otherwise" {
  with_server(() => {
    staff = scene.start_empty_books()
    for days in [1, 60, 14] {
      expect set_transit_days(1, days).int_at("transit_days") == days
    }

    for days in [0, 61] { expect set_transit_days(1, days).status() == 400 }
    for client in [staff.ann, staff.eve] { expect set_transit_days(1, 5, client).status() == 403 }
    expect set_transit_days(3, 5).status() == 404
    for body in [`{"name":"Far North"}`, `{"transit_days":null}`] {
      expect admin().patch("/branches/1", body).status() == 400
    }

    expect admin().patch("/branches/1", `{}`).body == `{"id":1,"name":"North","transit_days":14}`
    expect staff.ann.get("/branches").json_at("items")
      == `[{"id":1,"name":"North","transit_days":14},{"id":2,"name":"South","transit_days":2}]`
  })
}

test "a retry doesn't undo a later change of a branch's transit days" {
  with_server(() => {
    (id, retrier) = (scene.add_branch("North"), admin().with_header("idempotency-key", "k"))
    first = set_transit_days(id, 14, retrier)
    expect (first.status(), set_transit_days(id, 5).status()) == (200, 200)
    expect set_transit_days(id, 14, retrier).body == first.body
    expect admin().get("/branches").int_at("items.0.transit_days") == 5
  })
}
