import keys
import server/scenarios
import ./scene { add_economist, add_holiday, created, with_server }

with scenarios
with Keys, keys.KeyChecks = scene.secrets()

test "an economist keeps a calendar of holidays" {
  with_server(() => {
    eve = add_economist("eve")
    expect add_holiday(eve, "2027-12-20", "2027-12-19", percent: 20).status() == 400
    expect add_holiday(eve, "2027-12-20", "2027-12-26", percent: -1).status() == 400
    expect add_holiday(eve, "2027-12-20", "2027-12-26", 20, denomination_id: 1).status() == 404

    _ = created(add_holiday(eve, "2027-12-20", "2027-12-26", percent: 20))
    id = created(add_holiday(eve, "2027-05-01", "2027-05-01", percent: 5))
    expect eve.get("/holidays").text_at("items.0.first_day") == "2027-05-01"
    expect eve.delete("/holidays/{id}").status() == 204
    expect eve.get("/holidays").int_at("items.size") == 1
  })
}
