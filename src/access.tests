import tasks
import server/access_test { Customer }
import server/request_search
import server/scenarios { TestClient, anonymous, wait }
import ./scene { created, open_for_business, with_server }

with scenarios
with Keys, keys.KeyChecks = scene.secrets()

const for_cashiers: List<Text> = [
  "POST /issues", "POST /deposits", "POST /sortings", "POST /destructions", "POST /shipments",
  "POST /arrivals",
]

const for_economists: List<Text> = [
  "POST /denominations",
  "PATCH /denominations/1/policy",
  "GET /denominations/1/position",
  "GET /denominations/1/life",
  "POST /openings",
  "POST /holidays",
  "GET /holidays",
  "DELETE /holidays/1",
  "POST /print-orders",
  "GET /print-orders",
  "POST /print-orders/1/cancel",
  "PUT /print-orders/1/deliveries",
  "GET /print-orders/1/deliveries",
  "POST /printings",
  "GET /proposal",
  "GET /shortages",
  "GET /denominations/1/supply-plan",
]

const for_admins: List<Text> = [
  "POST /accounts",
  "GET /accounts",
  "POST /accounts/2/token",
  "DELETE /accounts/2/token",
  "POST /branches",
  "PATCH /branches/1",
  "POST /banks",
  "POST /movements/1/correct",
]

const for_admins_and_cashiers: List<Text> = ["POST /movements/1/void"]

const for_everyone: List<Text> = [
  "GET /branches", "GET /banks", "GET /denominations", "GET /vaults", "GET /movements",
]

fn status_of(client: TestClient, route: Str) -> Int {
  reply = match route.words().list() {
    ["GET", path] => client.get(path)
    ["POST", path] => client.post(path, `{}`)
    ["PUT", path] => client.put(path, `{}`)
    ["PATCH", path] => client.patch(path, `{}`)
    ["DELETE", path] => client.delete(path)
    else => panic("that's not a route")
  }

  reply.status()
}

test "each route refuses strangers, and the roles that it isn't for" {
  with_server(() => {
    staff = open_for_business()
    for route in for_economists + for_admins { expect status_of(staff.ann, route) == 403 }
    for route in for_cashiers + for_admins + for_admins_and_cashiers {
      expect status_of(staff.eve, route) == 403
    }

    for route in for_cashiers { expect status_of(scene.admin(), route) == 403 }
    for route in for_cashiers
        + for_economists
        + for_admins
        + for_admins_and_cashiers
        + for_everyone {
      expect status_of(anonymous(), route) == 401
    }
  })
}

// The body is still on its way when the token ends, so sign-in has already accepted that.
test "no write goes through once its token has been revoked or replaced" {
  method = each("DELETE", "POST")
  with_server(() => {
    _ = open_for_business()
    var account_id = 4
    by_cashiers = for_cashiers + for_admins_and_cashiers
    for i, route in by_cashiers + for_economists + for_admins + for_admins_and_cashiers {
      [verb, path] = route.words().list() else panic("that's not a route")
      if verb == "GET" { continue }

      account_id += 1
      leaver = if i < by_cashiers.size { scene.add_cashier("cy", 1) } else { scene.add_admin("al") }

      (held, _) = tasks.all(
        () => leaver.with_slow_body(2s).call(verb, path, `{}`),
        () => {
          wait(1s)
          scene.admin().call(method, "/accounts/{account_id}/token", "")
        },
      )

      expect (route, held.status()) == (route, 401)
    }
  })
}

fn set_up_branch(name: Str) -> Customer {
  cashier = scene.add_cashier("{name}'s cashier", scene.add_branch(name))
  _ = scene.add_economist("{name}'s economist")
  _ = scene.add_admin("{name}'s admin")
  Customer {
    people: [cashier],
    staff: [scene.admin()],
    refused: [
      (cashier, "GET /* except /branches /banks /denominations /vaults /movements /healthz"),
      (
        cashier,
        "POST PUT PATCH DELETE /* except /issues /deposits /sortings /destructions /shipments /arrivals /movements/:id/void",
      ),
    ],
  }
}

// This finds the routes for itself, so it also covers one that's missing from the lists above.
test "a cashier is refused every route that isn't meant for them" {
  set_time_limit(5m)
  access_test.run(with_server, set_up_branch, [:shared("/*")])
}

fn set_up_trade(_name: Str) -> Customer {
  if scene.admin().get("/banks").int_at("items.size") > 0 {
    return Customer { people: [scene.add_cashier("cy", 2)] }  // The first call did the rest.
  }

  staff = open_for_business()
  _ = created(scene.add_holiday(staff.eve, "2027-02-27", "2027-03-02", 20, denomination_id: 1))
  order_id = created(scene.place_order(staff.eve, 2027, batches: 1))
  expect scene.set_schedule(staff.eve, order_id, [(1, -1, 300), (2, 5, 300)]).status() == 200
  expect scene.set_transit_days(1, 3).status() == 200
  _ = created(scene.receive(staff.bo, created(scene.print_notes(staff.eve, order_id, 200))))
  _ = created(scene.ship(staff.bo, to_branch_id: 1, notes: 2))
  _ = created(scene.sort(staff.bo, created(scene.deposit(staff.bo, 4)), reusable: 2, worn: 2))
  _ = created(scene.destroy(staff.bo, 1))
  expect scene.void(created(scene.issue(staff.bo, bundles: 1))).status() == 200
  _ = created(scene.correct(2, notes: 2500))
  Customer { people: [scene.admin(), staff.eve, staff.ann, staff.bo] }
}

test "no run of requests breaks one of the database's rules, or gets a 500" (
  seed: request_search.Seed,
) {
  set_time_limit(5m)
  request_search.run(with_server, seed, set_up_trade, requests: 150)
}
