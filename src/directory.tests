import keys
import server/scenarios
import ./scene { add_economist, admin, with_server }

with scenarios
with Keys, keys.KeyChecks = scene.secrets()

test "an admin adds a branch, under a name that's free" {
  with_server(() => {
    expect add_economist("eve").post("/branches", `{"name":"North"}`).status() == 403
    expect admin().post("/branches", `{"name":"North"}`).status() == 201
    expect admin().post("/branches", `{"name":"North"}`).status() == 409
    expect admin().post("/branches", `{"name":" "}`).status() == 400
  })
}

test "everyone sees the banks that an admin adds" {
  with_server(() => {
    expect admin().post("/banks", `{"name":"Harbour"}`).status() == 201
    expect admin().post("/banks", `{"name":"Harbour"}`).status() == 409
    expect add_economist("eve").get("/banks").json_at("items") == `[{"id":1,"name":"Harbour"}]`
  })
}
