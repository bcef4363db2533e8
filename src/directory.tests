import keys
import server/scenarios
import ./scene { add_economist, admin, with_server }

with scenarios
with Keys, keys.KeyChecks = scene.secrets()

test "an admin adds a branch, under a name that's free" {
  with_server(() => {
    expect add_economist("eve").post("/branches", `{"name":"North"}`).status() == 403
    expect admin().post("/branches", `{"name":"North"}`).status() == 201
    expect admin().post("/branches", `{"name":"North"}`).status() == 409
    expect admin().post("/branches", `{"name":" "}`).status() == 400
  })
}
