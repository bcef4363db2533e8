// Helpers for tests that run the real server beside an empty database.
import json
import keys { FakeKeys }
import server/db { Schema }
import server/scenarios { Reply, TestClient, as_user, move_clock }
import server/test_db
import ./calendar
import ./database
import ./main
import ./wire

const admin_token: Str = "the admin's token for tests"

// The test database accepts any client, so its password is empty.
pub fn secrets() -> FakeKeys {
  FakeKeys.with_keys([("DATABASE_URL", "".bytes), ("ADMIN_TOKEN", admin_token.bytes)])
}

// Today is 2027-03-01, just after 09:00 in UTC.
pub fn with_server(scene: fn()) { test_db.run(main.main, database.Migrations.steps, scene) }

// Today is 2027-01-08, which leaves 724 days to plan for.
pub fn in_january(scene: fn()) {
  with_server(() => {
    move_clock(24h * -52)
    expect days_ago(0) == "2027-01-08"
    scene()
  })
}

fn with_token(name: Str, token: Str) -> TestClient {
  as_user(name).with_header("authorization", "Bearer {token}")
}

pub fn admin() -> TestClient { with_token("admin", admin_token) }

pub fn created(reply: Reply) -> Int {
  expect reply.status() == 201
  reply.int_at("id")
}

fn add_account(name: Str, body: Str) -> TestClient {
  id = created(admin().post("/accounts", body))
  with_token(name, admin().post("/accounts/{id}/token", "").text_at("token"))
}

pub fn add_admin(name: Str) -> TestClient {
  add_account(name, json.object().put("name", name).put("role", "admin").finish())
}

pub fn add_economist(name: Str) -> TestClient {
  add_account(name, json.object().put("name", name).put("role", "economist").finish())
}

pub fn add_cashier(name: Str, branch_id: Int) -> TestClient {
  body = json.object().put("name", name).put("role", "cashier").put("branch_id", branch_id)
  add_account(name, body.finish())
}

pub fn add_branch(name: Str) -> Int {
  created(admin().post("/branches", json.object().put("name", name).finish()))
}

pub fn set_transit_days(branch_id: Int, days: Int, client: TestClient = admin()) -> Reply {
  client.patch("/branches/{branch_id}", json.object().put("transit_days", days).finish())
}

pub fn add_denomination(economist: TestClient, face_value: Int) -> Reply {
  policy =
    json.object().put("batch_size", 1000).put("reserve_percent", 10).put("assumed_life_days", 1000)
  body = json.object().put("face_value", face_value).put("bundle_size", 100)
  economist.post("/denominations", body.object("policy", policy).finish())
}

// Eve is an economist. Ann is the cashier at branch 1, and Bo at branch 2.
pub data Staff { eve: TestClient, ann: TestClient, bo: TestClient }

// Adds bank 1 and denomination 1, which has no notes yet.
pub fn start_empty_books() -> Staff {
  eve = add_economist("eve")
  (ann, bo) = (add_cashier("ann", add_branch("North")), add_cashier("bo", add_branch("South")))
  _ = created(admin().post("/banks", `{"name":"Harbour"}`))
  _ = created(add_denomination(eve, 10))
  Staff { eve, ann, bo }
}

// For over a year, denomination 1 has had 10,000 notes in circulation, and 2,000 ready at branch 1.
pub fn open_for_business() -> Staff {
  staff = start_empty_books()
  _ = created(add_opening(staff.eve, 10_000, "2026-01-01"))
  _ = created(add_opening(staff.eve, 2000, "2026-01-01", branch_id: 1))
  staff
}

pub fn days_ahead(days: Int) -> Text { "{calendar.days_after(wire.today(), days)}" }
pub fn days_ago(days: Int) -> Text { days_ahead(-days) }

// Starts the body of a movement. Without a day, it's dated today by the scene's clock.
fn dated(day: Str?) -> json.Writer { json.object().put("day", day else days_ago(0)) }

pub fn add_opening(
  economist: TestClient,
  notes: Int,
  day: Str? = none,
  branch_id: Int? = none,
  denomination_id: Int = 1,
) -> Reply {
  body = dated(day).put("denomination_id", denomination_id).put("branch_id", branch_id)
  economist.post("/openings", body.put("notes", notes).finish())
}

pub fn issue(
  cashier: TestClient,
  bundles: Int,
  day: Str? = none,
  denomination_id: Int = 1,
) -> Reply {
  body = dated(day).put("denomination_id", denomination_id).put("bank_id", 1)
  cashier.post("/issues", body.put("bundles", bundles).finish())
}

pub fn deposit(
  cashier: TestClient,
  notes: Int,
  day: Str? = none,
  denomination_id: Int = 1,
) -> Reply {
  body = dated(day).put("denomination_id", denomination_id).put("bank_id", 1)
  cashier.post("/deposits", body.put("notes", notes).finish())
}

pub fn sort(
  cashier: TestClient,
  deposit_id: Int,
  reusable: Int,
  worn: Int,
  day: Str? = none,
) -> Reply {
  body = dated(day).put("deposit_id", deposit_id).put("reusable", reusable)
  cashier.post("/sortings", body.put("worn", worn).finish())
}

pub fn destroy(
  cashier: TestClient,
  notes: Int,
  day: Str? = none,
  denomination_id: Int = 1,
) -> Reply {
  body = dated(day).put("denomination_id", denomination_id)
  cashier.post("/destructions", body.put("notes", notes).finish())
}

pub fn ship(
  cashier: TestClient,
  to_branch_id: Int,
  notes: Int,
  day: Str? = none,
  denomination_id: Int = 1,
) -> Reply {
  body = dated(day).put("denomination_id", denomination_id).put("to_branch_id", to_branch_id)
  cashier.post("/shipments", body.put("notes", notes).finish())
}

pub fn receive(cashier: TestClient, movement_id: Int, day: Str? = none) -> Reply {
  cashier.post("/arrivals", dated(day).put("movement_id", movement_id).finish())
}

pub fn place_order(
  economist: TestClient,
  year: Int,
  batches: Int,
  denomination_id: Int = 1,
) -> Reply {
  body = json.object().put("denomination_id", denomination_id).put("year", year)
  economist.post("/print-orders", body.put("batches", batches).finish())
}

pub fn cancel_order(economist: TestClient, order_id: Int) -> Reply {
  economist.post("/print-orders/{order_id}/cancel", "")
}

pub fn print_notes(
  economist: TestClient,
  order_id: Int,
  notes: Int,
  to_branch_id: Int = 2,
  day: Str? = none,
) -> Reply {
  body = dated(day).put("order_id", order_id).put("to_branch_id", to_branch_id)
  economist.post("/printings", body.put("notes", notes).finish())
}

// Each delivery is its branch, how many days from today it's due, and its notes.
pub fn set_schedule(economist: TestClient, order_id: Int, deliveries: [(Int, Int, Int)]) -> Reply {
  items = deliveries.map(((branch_id, days, notes)) => {
    item = json.object().put("to_branch_id", branch_id).put("due_day", days_ahead(days))
    item.put("notes", notes).finish()
  })

  economist.put("/print-orders/{order_id}/deliveries", `{"items":[` + items.join(",") + "]}")
}

pub fn void(movement_id: Int, client: TestClient = admin()) -> Reply {
  client.post("/movements/{movement_id}/void", "")
}

// Without a day, the opening keeps its own.
pub fn correct(
  movement_id: Int,
  notes: Int,
  day: Str? = none,
  client: TestClient = admin(),
) -> Reply {
  var body = json.object().put("notes", notes)
  if day is some(new_day) { body = body.put("day", new_day) }
  client.post("/movements/{movement_id}/correct", body.finish())
}

fn all_records() -> List<Text> {
  ["/movements", "/vaults", "/denominations/1/position"].map(path => admin().get(path).body)
}

// Expects a request to get that status and code, and to change no record. Returns its message.
pub fn refused(status: Int, code: Str? = none, request: fn() -> Reply) -> Text {
  before = all_records()
  reply = request()
  expect reply.status() == status
  if code is some(wanted) { expect reply.text_at("code") == wanted }
  expect all_records() == before
  reply.text_at("error")
}

pub fn add_holiday(
  economist: TestClient,
  from: Str,
  through: Str,
  percent: Int,
  denomination_id: Int? = none,
) -> Reply {
  body = json.object()
    .put("name", "Festival")
    .put("denomination_id", denomination_id)
    .put("first_day", from)
    .put("last_day", through)
    .put("uplift_percent", percent)
  economist.post("/holidays", body.finish())
}
