import keys
import tasks
import server/scenarios { anonymous, wait }
import server/test_db
import ./scene { add_branch, add_cashier, add_economist, admin, with_server }

with scenarios
with Keys, keys.KeyChecks = scene.secrets()

test "only admins hand out tokens, and a new token ends the last one" {
  with_server(() => {
    eve = add_economist("eve")
    expect anonymous().post("/accounts/2/token", "").status() == 401
    expect eve.post("/accounts/2/token", "").status() == 403
    expect admin().post("/accounts/2/token", "").status() == 201
    expect eve.post("/accounts/2/token", "").status() == 401
  })
}

test "asking for a token again under the same idempotency key makes a new one, and ends the last" {
  with_server(() => {
    _ = add_economist("eve")
    with_key = admin().with_header("idempotency-key", "k")
    tokens = List.filled_by(2, _ => with_key.post("/accounts/2/token", "").text_at("token"))
    holders = tokens.map(token => anonymous().with_header("authorization", "Bearer {token}"))
    expect holders.map(holder => holder.get("/banks").status()) == [401, 200]
  })
}

test "a cashier, and only a cashier, belongs to a branch" {
  with_server(() => {
    _ = add_cashier("ann", add_branch("North"))
    expect admin().get("/accounts").json_at("items.1")
      == `{"id":2,"name":"ann","role":"cashier","branch_id":1}`
    expect admin().post("/accounts", `{"name":"bo","role":"cashier"}`).status() == 400
    expect admin().post("/accounts", `{"name":"bo","role":"admin","branch_id":1}`).status() == 400
    expect admin().post("/accounts", `{"name":"bo","role":"cashier","branch_id":9}`).status() == 404
  })
}

test "a revoked token stops working" {
  with_server(() => {
    eve = add_economist("eve")
    expect eve.get("/branches").status() == 200
    expect admin().delete("/accounts/2/token").status() == 204
    expect eve.get("/branches").status() == 401
  })
}

test "a dismissed admin can't get a new token from a request that they had begun" {
  with_server(() => {
    mal = scene.add_admin("mal").with_slow_body(2s)
    (held, revoked) = tasks.all(
      () => mal.post("/accounts/2/token", `{}`).status(),
      () => {
        wait(1s)
        admin().delete("/accounts/2/token").status()
      },
    )

    expect (held, revoked) == (401, 204)
  })
}

test "an admin who replaces their token just as it's revoked is left with none" {
  set_time_limit(120s)
  with_server(() => {
    mal = scene.add_admin("mal")
    (_, revoked) = simulate(
      only: [],
      () => tasks.all(
        () => mal.post("/accounts/2/token", ""),
        () => admin().delete("/accounts/2/token"),
      ),
    )

    expect revoked.status() == 204
    expect test_db.rows("select id from account where token_hash is not null").is_empty()
  })
}

test "the first admin's token is a setting, so no route can revoke or replace it" {
  with_server(() => {
    for method in ["DELETE", "POST"] {
      reply = admin().call(method, "/accounts/1/token", "")
      expect reply.status() == 409 and reply.contains("ADMIN_TOKEN")
    }
  })
}

test "an account's token stops working just when the reply says that it has" {
  method = each("DELETE", "POST")
  with_server(() => {
    holders = [
      admin(),
      scene.add_admin("al"),
      add_economist("eve"),
      add_cashier("ann", add_branch("North")),
    ]
    for index, holder in reverse holders {
      has_ended = admin().call(method, "/accounts/{index + 1}/token", "").status() < 300
      expect holder.get("/banks").status() == if has_ended { 401 } else { 200 }
    }
  })
}
