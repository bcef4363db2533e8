import keys
import server/scenarios { anonymous }
import ./scene { add_economist, admin, with_server }

with scenarios
with Keys, keys.KeyChecks = scene.secrets()

test "only admins hand out tokens, and a new token ends the last one" {
  with_server(() => {
    eve = add_economist("eve")
    expect anonymous().post("/accounts/2/token", "").status() == 401
    expect eve.post("/accounts/2/token", "").status() == 403
    expect admin().post("/accounts/2/token", "").status() == 201
    expect eve.post("/accounts/2/token", "").status() == 401
  })
}
