import keys
import server/scenarios
import ./scene { add_branch, add_cashier, add_denomination, add_economist, with_server }

with scenarios
with Keys, keys.KeyChecks = scene.secrets()

test "an economist adds each denomination once" {
  with_server(() => {
    (eve, ann) = (add_economist("eve"), add_cashier("ann", add_branch("North")))
    expect add_denomination(ann, 10).status() == 403
    expect add_denomination(eve, 10).status() == 201
    expect add_denomination(eve, 10).status() == 409
    expect ann.get("/denominations").int_at("items.0.bundle_size") == 100
  })
}

test "a change to a policy keeps what it leaves out" {
  with_server(() => {
    eve = add_economist("eve")
    path = "/denominations/{scene.created(add_denomination(eve, 10))}/policy"
    expect eve.patch(path, `{"batch_size":0}`).status() == 400
    expect eve.patch(path, `{"reserve_percent":-1}`).status() == 400
    expect eve.patch(path, `{"yearly_growth_percent":-2.5}`).status() == 200
    expect eve.get("/denominations").json_at("items.0.policy")
      == `{"batch_size":1000,"reserve_percent":10.0,"yearly_growth_percent":-2.5,"assumed_life_days":1000}`
  })
}
