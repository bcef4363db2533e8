import keys
import tasks
import server/scenarios { TestClient }
import ./calendar
import ./scene {
  created, days_ago, days_ahead, place_order, print_notes, set_schedule, with_server,
}

with scenarios
with Keys, keys.KeyChecks = scene.secrets()

const north = 1
const south = 2
const east = 3
const west = 4

// Each cashier is under their branch's id.
data Team { eve: TestClient, cashiers: Map<Int, TestClient> }

fn Team.at(self, branch_id: Int) -> TestClient {
  @cashiers.get(branch_id) else panic("every branch has a cashier")
}

fn four_empty_vaults() -> Team {
  staff = scene.start_empty_books()
  cy = scene.add_cashier("cy", scene.add_branch("East"))
  di = scene.add_cashier("di", scene.add_branch("West"))
  cashiers = Map.of_pairs([(north, staff.ann), (south, staff.bo), (east, cy), (west, di)])
  Team { eve: staff.eve, cashiers }
}

// They have 1,050, 4,000, 4,500 and 1,250 ready, and issue 100, 200, 100 and 0 a day.
fn four_vaults() -> Team {
  (team, day) = (four_empty_vaults(), days_ago(364))
  _ = created(scene.add_opening(team.eve, 1_000_000, day))
  for (id, notes) in [(north, 37_550), (south, 77_000), (east, 41_000), (west, 1250)] {
    _ = created(scene.add_opening(team.eve, notes, day, branch_id: id))
  }

  for (id, bundles) in [(north, 365), (south, 730), (east, 365)] {
    _ = created(scene.issue(team.at(id), bundles, day))
  }

  team
}

fn Team.plan(self, days: Int = 30) -> SupplyPlan {
  json.decode_strict<SupplyPlan>(@eve.get("/denominations/1/supply-plan?days={days}").body)
}

fn Team.record_shipments(self, plan: SupplyPlan) {
  for (from, to, notes) in plan.sent() { _ = created(scene.ship(@at(from), to, notes)) }
}

fn SupplyPlan.sent(self) -> List<(Int, Int, Size)> {
  @shipments.map(sent => (sent.from_branch_id, sent.to_branch_id, sent.notes))
}

fn SupplyPlan.spares(self) -> List<Size> { @vaults.map(vault => vault.spare) }

fn from_today(day: Date?) -> Int? { calendar.count_days(wire.today(), try day) }

// Returns a vault's short day, its needs, what's unmet, and the day that it's still short.
fn SupplyPlan.lack(self, branch_id: Int) -> (Int?, Int, Int, Int?) {
  vault = @vaults[branch_id - 1]
  (from_today(vault.short_on), vault.needs, vault.unmet, from_today(vault.still_short_on))
}

const never_short: (Int?, Int, Int, Int?) = (none, 0, 0, none)

test "the plan ships spare notes to the vaults that run short in its days" {
  with_server(() => {
    team = four_vaults()
    expect team.eve.get("/denominations/1/supply-plan?days=30").body
      == `{"vaults":[{"branch_id":1,"short_on":"2027-03-12","needs":2000,"spare":0,"unmet":0},`
        + `{"branch_id":2,"short_on":"2027-03-22","needs":2000,"spare":0,"unmet":1300,`
        + `"still_short_on":"2027-03-25"},`
        + `{"branch_id":3,"needs":0,"spare":1500,"unmet":0},`
        + `{"branch_id":4,"needs":0,"spare":1200,"unmet":0}],`
        + `"shipments":[{"from_branch_id":3,"to_branch_id":1,"notes":1500},`
        + `{"from_branch_id":4,"to_branch_id":1,"notes":500},`
        + `{"from_branch_id":4,"to_branch_id":2,"notes":700}],"overdue":[],"unscheduled":0}`

    brief = team.plan(days: 10)
    for id in north..=west { expect brief.lack(id) == never_short }
    expect brief.shipments.is_empty() and brief.spares() == [0, 2000, 3500, 1200]

    usual = json.decode<SupplyPlan>(team.eve.get("/denominations/1/supply-plan").body)
    expect usual.lack(east) == (46, 4500, 4500, 46)
    expect usual.sent() == [(west, north, 1200)]
  })
}

test "once its shipments are recorded, the plan counts on them and the shortages don't" {
  with_server(() => {
    team = four_vaults()
    team.record_shipments(team.plan())
    plan = team.plan()
    expect plan.shipments.is_empty() and plan.spares() == [0, 0, 0, 0]
    for id in [north, east, west] { expect plan.lack(id) == never_short }
    expect plan.lack(south) == (24, 1300, 1300, 24)

    shortages = team.eve.get("/shortages")
    for i, (id, day) in [(north, 11), (south, 21), (east, 31)] {
      expect shortages.int_at("items.{i}.branch_id") == id
      expect shortages.text_at("items.{i}.short_on") == days_ahead(day)
    }
  })
}

test "the plan counts each of an order's notes once, as it's scheduled, printed and canceled" {
  with_server(() => {
    team = four_vaults()
    id = created(place_order(team.eve, 2028, batches: 5))
    expect set_schedule(team.eve, id, [(south, 21, 2000), (north, 15, 1000)]).status() == 200
    scheduled = team.plan()
    expect scheduled.unscheduled == 2000
    expect scheduled.lack(south) == never_short and scheduled.spares() == [0, 0, 1500, 1200]
    expect scheduled.lack(north) == (11, 1000, 0, none)
    expect scheduled.sent() == [(east, north, 1000)]

    _ = created(print_notes(team.eve, id, 500, south))
    to_west = created(print_notes(team.eve, id, 2600, west))
    printed = team.plan()
    expect printed.unscheduled == 0 and printed.spares() == [0, 0, 1500, 1200]
    expect printed.lack(south) == (28, 600, 0, none)
    expect printed.sent() == [(east, north, 1000), (west, south, 600)]

    expect scene.void(to_west).status() == 200
    expect team.plan().unscheduled == 2000

    expect scene.cancel_order(team.eve, id).status() == 204
    canceled = team.plan()
    expect canceled.unscheduled == 0 and canceled.lack(south) == (23, 1500, 800, 27)
  })
}

test "a distant vault is only shipped notes for the days after they'd arrive" {
  with_server(() => {
    team = four_vaults()
    var expected = team.plan()
    expected.vaults[0].still_short_on = expected.vaults[0].short_on
    expect scene.set_transit_days(north, 14).status() == 200
    expect team.plan() == expected

    expect scene.set_transit_days(north, 31).status() == 200
    plan = team.plan()
    expect plan.lack(north) == (11, 0, 0, 11)
    expect plan.sent() == [(east, south, 1500), (west, south, 500)]
  })
}

test "overdue notes are listed, and don't count until they arrive" {
  with_server(() => {
    team = four_vaults()
    late_id = created(scene.ship(team.at(west), north, 300, days_ago(3)))
    _ = created(scene.ship(team.at(west), north, 200, days_ago(2)))
    order_id = created(place_order(team.eve, 2027, batches: 1))
    expect set_schedule(team.eve, order_id, [(south, -5, 1000)]).status() == 200

    expect team.eve.get("/denominations/1/supply-plan").json_at("overdue")
      == `[{"branch_id":2,"due_day":"2027-02-24","notes":1000,"order_id":1},`
        + `{"branch_id":1,"due_day":"2027-02-28","notes":300,"movement_id":9}]`
    before = team.plan()
    expect before.lack(north).0 == 13 and before.lack(south).0 == 21 and before.unscheduled == 0

    _ = created(scene.receive(team.at(north), late_id))
    after = team.plan()
    expect after.overdue == before.overdue[..1] and after.lack(north).0 == 16
  })
}

test "the plan allows for a holiday on its last day, and never ships unsorted notes" {
  with_server(() => {
    team = four_vaults()
    before = team.plan()
    _ = created(scene.deposit(team.at(east), 6000))
    expect team.plan() == before

    holiday = `{"name":"Fair","first_day":"DAY","last_day":"DAY","uplift_percent":0.1}`
    _ = created(team.eve.post("/holidays", holiday.replace("DAY", days_ahead(30))))
    plan = team.plan()
    expect plan.lack(north) == (11, 2300, 0, none) and plan.lack(south) == (21, 2600, 2500, 21)
    expect plan.spares() == [0, 0, 1200, 1200]
    expect plan.sent() == [(east, north, 1200), (west, north, 1100), (west, south, 100)]
  })
}

test "an order of any year is unscheduled until it has deliveries, in its own denomination" {
  with_server(() => {
    team = four_empty_vaults()
    _ = created(scene.add_denomination(team.eve, 50))
    _ = created(place_order(team.eve, 2028, batches: 9, denomination_id: 2))
    id = created(place_order(team.eve, 2040, batches: 5))
    expect set_schedule(team.eve, id, [(north, 4000, 5000)]).status() == 200
    expect team.plan().unscheduled == 0

    expect set_schedule(team.eve, id, []).status() == 200
    expect team.plan().unscheduled == 5000
    expect team.eve.get("/denominations/2/supply-plan").int_at("unscheduled") == 9000
  })
}

test "a plan covers 1 to 365 days, even on the last day of a year" {
  with_server(() => {
    team = four_vaults()
    expect team.eve.get("/denominations/2/supply-plan").status() == 404
    for (days, status) in [(0, 400), (1, 200), (366, 400)] {
      expect team.eve.get("/denominations/1/supply-plan?days={days}").status() == status
    }

    scenarios.move_clock(671 * 24h)
    expect days_ahead(0) == "2028-12-31"
    expect team.plan(days: 365).spares() == [1000, 4000, 4500, 1200]
  })
}

test "what's overdue goes by day, branch, movements and then orders, at today's transit days" {
  with_server(() => {
    team = four_vaults()
    for _ in 0..2 { _ = created(place_order(team.eve, 2027, batches: 1)) }
    expect set_schedule(team.eve, 2, [(north, -1, 8), (east, -2, 1)]).status() == 200
    expect set_schedule(team.eve, 1, [(north, -1, 4), (north, 0, 99)]).status() == 200
    _ = created(scene.ship(team.at(west), south, 6, days_ago(3)))
    _ = created(scene.ship(team.at(west), north, 2, days_ago(3)))
    _ = created(print_notes(team.eve, 2, 3, north, days_ago(3)))
    expect team.plan().overdue.map(item => item.notes) == [1, 2, 3, 4, 5, 6]

    expect scene.set_transit_days(north, 3).status() == 200
    expect team.plan().overdue.map(item => item.notes) == [1, 4, 5, 6]
  })
}

// The printings and the deliveries are all overdue, so one reply shows where every note is.
test "a plan counts each of an order's notes once, while they're being printed and voided" {
  set_time_limit(120s)
  with_server(() => {
    (team, flo) = (four_empty_vaults(), scene.add_economist("flo"))
    id = created(place_order(flo, 2027, batches: 5))
    expect set_schedule(flo, id, [(north, -2, 1000), (south, -1, 2000)]).status() == 200
    to_west = created(print_notes(flo, id, 2600, west, days_ago(9)))
    _ = simulate(
      only: [],
      () => tasks.all(
        () => created(print_notes(flo, id, 500, south, days_ago(9))),
        () => { expect scene.void(to_west).status() == 200 },
        () => for _ in 0..3 {
          plan = team.plan()
          expect plan.overdue.sum(item => Int(item.notes)) + plan.unscheduled == 5000
        },
      ),
    )
  })
}
