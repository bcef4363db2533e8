import json
import keys
import random
import server/scenarios { TestClient }
import ./life { Life }
import ./scene { created, days_ago, days_ahead, in_january, open_for_business, with_server }

with scenarios
with Keys, keys.KeyChecks = scene.secrets()

// Swaps worn notes for ready ones, so circulation stays level. Returns the ids of the sorting and
// the destruction.
fn replace_worn(cashier: TestClient, bundles: Int, day: Str) -> (Int, Int) {
  notes = bundles * 100
  _ = created(scene.issue(cashier, bundles, day))
  sorting = scene.sort(cashier, created(scene.deposit(cashier, notes, day)), 0, notes, day)
  (created(sorting), created(scene.destroy(cashier, notes, day)))
}

test "life is measured from the last 365 days' sortings, leaving out void ones" {
  with_server(() => {
    staff = open_for_business()
    _ = replace_worn(staff.ann, bundles: 3, day: "2026-03-01")
    expect staff.eve.get("/denominations/1/life").body
      == `{"days":1000,"source":"assumed","days_observed":365,"notes_worn":0,"notes_destroyed":0}`

    _ = replace_worn(staff.ann, bundles: 5, day: "2026-03-02")
    (sorting_id, destruction_id) = replace_worn(staff.ann, bundles: 5, day: "2027-03-01")
    expect staff.eve.get("/denominations/1/life").body
      == `{"days":3650,"source":"measured","days_observed":365,`
        + `"notes_worn":1000,"notes_destroyed":1000}`

    for id in [destruction_id, sorting_id] { expect scene.void(id).status() == 200 }
    expect staff.eve.get("/denominations/1/life").body
      == `{"days":7300,"source":"measured","days_observed":365,`
        + `"notes_worn":500,"notes_destroyed":500}`
  })
}

// Expects the proposal to show the same life as the denomination does.
fn life_and_batches(economist: TestClient) -> (Life, Int) {
  (life, proposal) = (economist.get("/denominations/1/life").body, economist.get("/proposal"))
  expect proposal.json_at("items.0.life") == life
  (json.decode<Life>(life), proposal.int_at("items.0.order.batches"))
}

test "shredding a few of the worn notes, or all of them, leaves the life and the order alone" {
  in_january(() => {
    staff = scene.start_empty_books()
    (ann, day) = (staff.ann, days_ago(10))
    _ = created(scene.add_opening(staff.eve, 1_000_000, days_ago(364)))
    _ = created(scene.add_opening(staff.eve, 365_000, days_ago(364), branch_id: 1))
    _ = created(scene.issue(ann, bundles: 3650, day))
    _ = created(scene.sort(ann, created(scene.deposit(ann, 365_000, day)), 0, worn: 365_000, day))
    (first, batches) = life_and_batches(staff.eve)
    expect (first.days, first.notes_destroyed, batches) == (1000, 0, 824)

    _ = created(scene.destroy(ann, 100))
    expect life_and_batches(staff.eve) == (Life { ..first, notes_destroyed: 100 }, 824)

    _ = created(scene.destroy(ann, 364_900))
    expect staff.eve.get("/denominations/1/life").body
      == `{"days":1000,"source":"measured","days_observed":365,`
        + `"notes_worn":365000,"notes_destroyed":365000}`
    expect life_and_batches(staff.eve) == (Life { ..first, notes_destroyed: 365_000 }, 824)
  })
}

test "the days before the opening balance aren't observed" {
  with_server(() => {
    staff = open_for_business()
    expect scene.void(1).status() == 200
    _ = created(scene.add_opening(staff.eve, 9000, "2027-02-28"))
    _ = created(scene.issue(staff.ann, bundles: 1, day: "2026-06-01"))
    expect staff.eve.get("/denominations/1/life").int_at("days_observed") == 2
  })
}

test "a history leaves out the days at its start that end with nothing circulating" {
  with_server(() => {
    staff = scene.start_empty_books()
    _ = created(scene.add_opening(staff.eve, 1000, days_ago(100)))
    _ = created(scene.add_opening(staff.eve, 50_000, days_ago(100), branch_id: 1))
    _ = created(scene.deposit(staff.ann, 1000, days_ago(100)))
    _ = replace_worn(staff.ann, bundles: 2, day: days_ago(31))
    _ = created(scene.issue(staff.ann, bundles: 100, day: days_ago(30)))
    _ = replace_worn(staff.ann, bundles: 5, day: days_ago(30))
    expect staff.eve.get("/denominations/1/life").body
      == `{"days":1000,"source":"assumed","days_observed":31,`
        + `"notes_worn":500,"notes_destroyed":700}`
  })
}

// 672 days remain. 10,000 notes are out on each, and 2,000 more on 10 of them, which makes
// 6,740,000 days of wear on notes that last 3,650.
test "the proposal covers the holiday peak, the reserve and wear, in whole batches" {
  with_server(() => {
    staff = open_for_business()
    _ = replace_worn(staff.ann, bundles: 10, day: "2026-09-01")
    _ = created(scene.add_holiday(staff.eve, "2028-12-20", "2028-12-29", percent: 20))

    reply = staff.eve.get("/proposal")
    expect reply.int_at("year") == 2028
    expect reply.text_at("items.0.peak_day") == "2028-12-20"
    expect reply.json_at("items.0.order")
      == `{"needed":{"peak":12000,"reserve":1200,"wear":1847},`
        + `"available":{"in_circulation":10000,"ready":1000,"in_transit":0,"on_order":0},`
        + `"batches":5,"notes":5000}`
  })
}

test "notes that are on order aren't ordered again, before or after they're printed" {
  with_server(() => {
    eve = open_for_business().eve
    expect eve.get("/proposal").int_at("items.0.order.batches") == 6

    _ = created(scene.place_order(eve, 2029, batches: 9))
    _ = created(scene.place_order(eve, 2028, batches: 1))
    id = created(scene.place_order(eve, 2027, batches: 3))
    expect eve.get("/proposal").int_at("items.0.order.batches") == 2

    _ = created(scene.print_notes(eve, id, 1000))
    expect eve.get("/proposal").int_at("items.0.order.batches") == 2

    expect scene.cancel_order(eve, id).status() == 204
    expect eve.get("/proposal").int_at("items.0.order.batches") == 4
  })
}

test "each denomination has its own growth and holidays" {
  with_server(() => {
    eve = open_for_business().eve
    fifties = created(scene.add_denomination(eve, 50))
    _ = created(scene.add_holiday(eve, "2028-02-01", "2028-02-02", 50, denomination_id: fifties))
    expect eve.get("/proposal").int_at("items.1.order.notes") == 0

    _ = created(scene.add_opening(eve, 400, denomination_id: 2))
    expect eve.patch("/denominations/1/policy", `{"yearly_growth_percent":7.3}`).status() == 200
    reply = eve.get("/proposal")
    expect reply.int_at("items.0.order.needed.peak") == 10_000 + 2 * 671
    expect reply.int_at("items.1.order.needed.peak") == 600
  })
}

// Circulation falls by 2 notes a day, so by 1 March 2028 it's 9,268.
test "a holiday can be the peak even while circulation falls" {
  with_server(() => {
    eve = open_for_business().eve
    expect eve.patch("/denominations/1/policy", `{"yearly_growth_percent":-7.3}`).status() == 200
    expect eve.get("/proposal").text_at("items.0.peak_day") == "2027-03-01"

    _ = created(scene.add_holiday(eve, "2028-03-01", "2029-06-01", percent: 25))
    reply = eve.get("/proposal")
    expect reply.text_at("items.0.peak_day") == "2028-03-01"
    expect reply.int_at("items.0.order.needed.peak") == 11_585
  })
}

fn shortages(economist: TestClient) -> List<Text> {
  reply = economist.get("/shortages")
  List.filled_by(reply.int_at("items.size"), i => {
    reply.text_at("items.{i}.branch") + " " + reply.text_at("items.{i}.short_on")
  })
}

test "vaults are ranked by when their ready notes run out" {
  with_server(() => {
    staff = open_for_business()
    expect shortages(staff.eve).is_empty()

    // Each has issued 100 notes in 10 days. That leaves 1,700 at North, and 100 at South.
    first_id = created(scene.ship(staff.ann, 2, notes: 200, day: "2027-02-20"))
    _ = created(scene.receive(staff.bo, first_id, day: "2027-02-20"))
    for cashier in [staff.ann, staff.bo] { _ = created(scene.issue(cashier, 1, day: "2027-02-20")) }
    expect shortages(staff.eve) == ["South 2027-03-12", "North 2027-08-19"]

    // Notes that are unsorted or in transit don't help South.
    _ = created(scene.deposit(staff.bo, 5000))
    shipment_id = created(scene.ship(staff.ann, 2, notes: 1000))
    expect shortages(staff.eve) == ["South 2027-03-12", "North 2027-05-11"]

    _ = created(scene.receive(staff.bo, shipment_id))
    expect shortages(staff.eve) == ["North 2027-05-11", "South 2027-06-20"]

    // This draws 500 more notes from each, which only South has.
    _ = created(scene.add_holiday(staff.eve, "2027-04-01", "2027-04-05", percent: 20))
    expect shortages(staff.eve) == ["North 2027-04-01", "South 2027-06-20"]
  })
}

test "a vault lasts longer for the reusable notes that it sorts, but not the worn ones" {
  with_server(() => {
    staff = open_for_business()
    _ = created(scene.issue(staff.ann, bundles: 20, day: "2027-02-20"))
    _ = created(scene.sort(staff.ann, created(scene.deposit(staff.ann, 3000)), 1000, worn: 2000))

    // It has 1,000 ready, pays out 200 a day, and gets 100 back from the second day.
    expect shortages(staff.eve) == ["North 2027-03-11"]
  })
}

test "shortages of all the denominations are ranked together, and ties go by branch" {
  with_server(() => {
    staff = open_for_business()
    _ = created(scene.add_denomination(staff.eve, 50))
    _ = created(scene.add_opening(staff.eve, 100, branch_id: 2, denomination_id: 2))
    _ = created(scene.add_opening(staff.eve, 100, branch_id: 1, denomination_id: 2))
    _ = created(scene.issue(staff.ann, bundles: 1))
    for cashier in [staff.bo, staff.ann] {
      _ = created(scene.issue(cashier, bundles: 1, denomination_id: 2))
    }

    expect shortages(staff.eve) == ["North 2027-03-02", "South 2027-03-02", "North 2027-03-21"]
  })
}

test "a new vault's rates start at its first issue or sorting" {
  with_server(() => {
    staff = open_for_business()
    _ = created(scene.ship(staff.ann, 2, notes: 1800, day: "2026-03-01"))
    for day in ["2026-03-01", "2026-06-01"] { _ = created(scene.deposit(staff.ann, 5, day)) }
    expect scene.void(created(scene.issue(staff.ann, 1, day: "2026-07-01"))).status() == 200
    _ = created(scene.issue(staff.ann, bundles: 1))
    expect shortages(staff.eve) == ["North 2027-03-03"]

    // South's last 100 notes go as slowly as its first, which took 365 days.
    _ = created(scene.add_opening(staff.eve, 200, "2026-01-01", branch_id: 2))
    _ = created(scene.issue(staff.bo, bundles: 1, day: "2026-03-02"))
    expect shortages(staff.eve) == ["North 2027-03-03", "South 2028-03-01"]
  })
}

test "one denomination's orders and movements don't count toward another's" {
  with_server(() => {
    staff = open_for_business()
    before = staff.eve.get("/proposal").json_at("items.0")
    _ = created(scene.add_denomination(staff.eve, 50))
    _ = created(scene.add_opening(staff.eve, 50_000, denomination_id: 2))
    _ = created(scene.place_order(staff.eve, 2028, batches: 9, denomination_id: 2))
    expect staff.eve.get("/proposal").json_at("items.0") == before
    expect scene.deposit(staff.ann, 10_000, day: "2027-02-01").status() == 201
  })
}

test "a holiday that's under way doesn't hide notes that it can't account for" {
  with_server(() => {
    staff = open_for_business()
    _ = created(scene.issue(staff.ann, bundles: 20, day: "2027-02-20"))
    _ = created(scene.add_holiday(staff.eve, "2028-12-20", "2028-12-29", percent: 50))
    before = staff.eve.get("/proposal")
    expect before.int_at("items.0.order.needed.peak") == 18_000

    _ = created(scene.add_holiday(staff.eve, "2027-02-01", "2027-03-31", percent: 0))
    expect staff.eve.get("/proposal").body == before.body

    // Of the 12,000 notes that are out, this accounts for all but 11,428.
    _ = created(scene.add_holiday(staff.eve, "2027-02-01", "2027-03-31", percent: 5))
    expect staff.eve.get("/proposal").int_at("items.0.order.needed.peak") == 17_142
  })
}

test "a quiet vault isn't ranked ahead of one that's running short" {
  with_server(() => {
    staff = scene.start_empty_books()
    _ = created(scene.add_opening(staff.eve, 1_000_000, days_ago(800)))
    _ = created(scene.add_opening(staff.eve, 12_000, days_ago(800), branch_id: 1))
    _ = created(scene.add_opening(staff.eve, 39_500, days_ago(800), branch_id: 2))
    old_id = created(scene.issue(staff.ann, bundles: 10, day: days_ago(400)))
    _ = created(scene.issue(staff.ann, bundles: 10))
    _ = created(scene.issue(staff.bo, bundles: 365, day: days_ago(364)))
    expect shortages(staff.eve) == ["South {days_ahead(31)}"]

    // Without that issue, North counts as new.
    expect scene.void(old_id).status() == 200
    expect shortages(staff.eve) == ["North {days_ahead(12)}", "South {days_ahead(31)}"]
  })
}

test "books that are opened during a holiday don't count its uplift twice" {
  with_server(() => {
    eve = scene.start_empty_books().eve
    _ = created(scene.add_holiday(eve, days_ago(5), days_ahead(5), percent: 20))
    _ = created(scene.add_opening(eve, 12_000))
    first = eve.get("/proposal")
    expect first.int_at("items.0.order.needed.peak") == 12_000
    expect first.int_at("items.0.order.needed.reserve") == 1200

    _ = created(scene.add_holiday(eve, days_ahead(100), days_ahead(110), percent: 50))
    second = eve.get("/proposal")
    expect second.int_at("items.0.order.needed.peak") == 15_000
    expect second.text_at("items.0.peak_day") == days_ahead(100)
  })
}

test "a vault needs no notes for the holiday that the books were opened in" {
  with_server(() => {
    staff = scene.start_empty_books()
    _ = created(scene.add_holiday(staff.eve, days_ago(5), days_ahead(5), percent: 20))
    _ = created(scene.add_opening(staff.eve, 11_900, days_ago(2)))
    _ = created(scene.add_opening(staff.eve, 1100, days_ago(2), branch_id: 1))
    _ = created(scene.issue(staff.ann, bundles: 1))
    expect shortages(staff.eve) == ["North {days_ahead(11)}"]
  })
}

test "each denomination's shortages use its own holidays" {
  with_server(() => {
    staff = scene.start_empty_books()
    (eve, day) = (staff.eve, days_ago(364))
    _ = created(scene.add_denomination(eve, 50))
    for id in [1, 2] {
      _ = created(scene.add_opening(eve, 63_500, day, denomination_id: id))
      _ = created(scene.add_opening(eve, 46_500, day, branch_id: 1, denomination_id: id))
      _ = created(scene.issue(staff.ann, bundles: 365, day, denomination_id: id))
    }

    _ = created(scene.add_holiday(eve, days_ahead(10), days_ahead(10), 20, denomination_id: 2))
    expect shortages(eve) == ["North {days_ahead(10)}", "North {days_ahead(101)}"]
    reply = eve.get("/shortages")
    expect [0, 1].map(i => reply.int_at("items.{i}.denomination_id")) == [2, 1]
  })
}

test "each report gives a denomination its own holidays, and those that are for all" {
  in_january(() => {
    staff = scene.start_empty_books()
    (eve, day, holiday) = (staff.eve, days_ago(364), days_ahead(10))
    (tens, fives) = (1, created(scene.add_denomination(eve, 5)))
    for id in [tens, fives] {
      _ = created(scene.add_opening(eve, 63_500, day, denomination_id: id))
      _ = created(scene.add_opening(eve, 46_500, day, branch_id: 1, denomination_id: id))
      _ = created(scene.issue(staff.ann, bundles: 365, day, denomination_id: id))
    }

    _ = created(scene.add_holiday(eve, holiday, holiday, percent: 5))
    _ = created(scene.add_holiday(eve, holiday, holiday, percent: 20, denomination_id: fives))

    (proposal, short) = (eve.get("/proposal"), eve.get("/shortages"))
    expect shortages(eve) == ["North {days_ahead(10)}", "North {days_ahead(101)}"]
    for i, (id, peak, batches, needs, spare) in [
      (fives, 120_000, 95, 11_000, 0),
      (tens, 105_000, 78, 0, 4000),
    ] {
      expect proposal.int_at("items.{i}.denomination_id") == id
      expect proposal.int_at("items.{i}.order.needed.peak") == peak
      expect proposal.int_at("items.{i}.order.batches") == batches
      expect short.int_at("items.{i}.denomination_id") == id

      plan = eve.get("/denominations/{id}/supply-plan?days=30")
      expect (plan.int_at("vaults.0.needs"), plan.int_at("vaults.0.spare")) == (needs, spare)
    }
  })
}

// ## Holidays that have just ended

// 10,000 notes were circulating until 20 days ago, when a 20% holiday began and North issued all
// that it had. The next holiday starts 340 days ahead.
fn after_a_holiday(bundles: Int, ended_ago: Int, next_percent: Int) -> scene.Staff {
  staff = scene.start_empty_books()
  _ = created(scene.add_opening(staff.eve, 10_000, days_ago(50)))
  _ = created(scene.add_opening(staff.eve, bundles * 100, days_ago(50), branch_id: 1))
  _ = created(scene.issue(staff.ann, bundles, days_ago(20)))
  _ = created(scene.add_holiday(staff.eve, days_ago(20), days_ago(ended_ago), percent: 20))
  _ = created(scene.add_holiday(staff.eve, days_ahead(340), days_ahead(350), next_percent))
  staff
}

fn peak_and_batches(economist: TestClient) -> (Int, Int) {
  proposal = economist.get("/proposal")
  (proposal.int_at("items.0.order.needed.peak"), proposal.int_at("items.0.order.batches"))
}

test "a holiday's notes aren't taken for growth until they've stayed out for 14 days after it" {
  ended_ago = each(0, 1, 14, 15)
  in_january(() => {
    eve = after_a_holiday(bundles: 20, ended_ago, next_percent: 20).eve
    expect peak_and_batches(eve) == if ended_ago <= 14 { (12_000, 9) } else { (14_400, 13) }
  })
}

test "a holiday that has just ended accounts for no more than its uplift, even once notes return" {
  in_january(() => {
    staff = after_a_holiday(bundles: 32, ended_ago: 1, next_percent: 50)
    expect peak_and_batches(staff.eve) == (16_500, 13)

    id = created(scene.deposit(staff.ann, 3200))
    _ = created(scene.sort(staff.ann, id, reusable: 3200, worn: 0))
    expect peak_and_batches(staff.eve) == (15_000, 11)
  })
}

// North has 1,000 ready and pays out 2,000 in 21 days, so it's short on day 11. A holiday on day 5
// draws out 2,400 more, but only if the last one's notes are taken for growth.
test "the shortages and the plan don't count a holiday twice just after it ends" {
  ended_ago = each(1, 14, 15)
  in_january(() => {
    staff = after_a_holiday(bundles: 20, ended_ago, next_percent: 20)
    _ = created(scene.correct(2, notes: 3000))
    _ = created(scene.add_holiday(staff.eve, days_ahead(5), days_ahead(5), percent: 20))
    (day, needs) = if ended_ago <= 14 { (days_ahead(11), 0) } else { (days_ahead(5), 1900) }
    expect shortages(staff.eve) == ["North {day}"]
    expect staff.eve.get("/denominations/1/supply-plan?days=10").int_at("vaults.0.needs") == needs
  })
}

// ## Starting stock

test "starting stock that's worn doesn't count as wear, whenever it's sorted" {
  sorted_ago = each(99, 50)
  in_january(() => {
    staff = scene.start_empty_books()
    (ann, day) = (staff.ann, days_ago(99))
    _ = created(scene.add_opening(staff.eve, 1_200_000, day))
    _ = created(scene.add_opening(staff.eve, 150_000, day, branch_id: 1))
    stock_id = created(scene.deposit(ann, 200_000, day))
    _ = created(scene.sort(ann, stock_id, reusable: 0, worn: 200_000, day: days_ago(sorted_ago)))
    _ = created(scene.destroy(ann, 200_000, days_ago(sorted_ago)))
    _ = replace_worn(ann, bundles: 1000, day: days_ago(1))

    wanted = Life {
      days: 1000,
      source: :measured,
      days_observed: 100,
      notes_worn: 100_000,
      notes_destroyed: 300_000,
    }

    expect life_and_batches(staff.eve) == (wanted, 774)
  })
}

test "nothing is starting stock once circulation's opening is void" {
  in_january(() => {
    staff = scene.start_empty_books()
    (eve, day) = (staff.eve, days_ago(99))
    opening_id = created(scene.add_opening(eve, 1000, day))
    _ = created(scene.add_opening(eve, 20_000, day, branch_id: 1))
    _ = created(scene.issue(staff.ann, bundles: 100, day))
    _ = created(scene.sort(staff.ann, created(scene.deposit(staff.ann, 1000, day)), 0, 1000, day))
    expect eve.get("/denominations/1/life").body
      == `{"days":1000,"source":"assumed","days_observed":100,"notes_worn":0,"notes_destroyed":0}`

    expect scene.void(opening_id).status() == 200
    expect eve.get("/denominations/1/life").body
      == `{"days":900,"source":"measured","days_observed":100,`
        + `"notes_worn":1000,"notes_destroyed":0}`
  })
}

// The books opened 29 days ago, and North has issued 1,000 notes on each day since. It has 5,000
// left, having sorted one deposit of 30,000. Returns the economist.
fn a_month_with_one_deposit(deposited_ago: Int, sorted_ago: Int) -> TestClient {
  staff = scene.start_empty_books()
  _ = created(scene.add_opening(staff.eve, 1_030_000, days_ago(29)))
  _ = created(scene.add_opening(staff.eve, 5000, days_ago(29), branch_id: 1))
  id = created(scene.deposit(staff.ann, 30_000, days_ago(deposited_ago)))
  _ = created(scene.sort(staff.ann, id, reusable: 30_000, worn: 0, day: days_ago(sorted_ago)))
  for ago in reverse 0..30 {
    _ = created(scene.issue(staff.ann, bundles: 10, day: days_ago(ago)))
  }

  staff.eve
}

fn north_needs_and_spare(economist: TestClient) -> (Int, Int) {
  plan = economist.get("/denominations/1/supply-plan?days=90")
  (plan.int_at("vaults.0.needs"), plan.int_at("vaults.0.spare"))
}

test "starting stock that's unsorted doesn't hide a shortage, whenever it's sorted" {
  sorted_ago = each(29, 26)
  in_january(() => {
    eve = a_month_with_one_deposit(deposited_ago: 29, sorted_ago)
    expect shortages(eve) == ["North 2027-01-14"]
    expect north_needs_and_spare(eve) == (85_000, 0)
  })
}

test "a deposit on the day after the opening is ordinary trade" {
  in_january(() => {
    eve = a_month_with_one_deposit(deposited_ago: 28, sorted_ago: 26)
    expect shortages(eve).is_empty()
    expect north_needs_and_spare(eve) == (0, 4000)
  })
}

// Returns the forecasts of random books whose vaults began with unsorted notes. Unless those are
// deposited, the reusable ones are opened as ready, and the worn ones are left out of the books.
fn forecasts_after_starting(seed: u32, is_deposited: Bool) -> List<Text> {
  var rng = random.new(seed), forecasts = List<Text>()
  with_server(() => {
    staff = scene.start_empty_books()
    (eve, opened_ago) = (staff.eve, [1, 30, 120, 364, 365, 500][rng.below(6)])
    (opened_on, traded_ago) = (days_ago(opened_ago), rng.below(opened_ago))
    stocks = List.filled_by(2, _ => (900 * rng.below(3), 700 * rng.below(3) + 1))
    var circulating = 50_000
    if is_deposited {
      circulating += stocks.sum(((reusable, worn)) => reusable + worn)

      // No other opening makes that day's deposits starting stock.
      expect scene.void(created(scene.add_opening(eve, 5, days_ago(traded_ago)))).status() == 200
      _ = created(scene.add_denomination(eve, 50))
      _ = created(scene.add_opening(eve, 5, days_ago(traded_ago), denomination_id: 2))
    }

    _ = created(scene.add_opening(eve, circulating, opened_on))
    for index, cashier in [staff.ann, staff.bo] {
      (reusable, worn) = stocks[index]
      sorted_on = days_ago(rng.below(opened_ago + 1))
      ready = if is_deposited { 5000 } else { 5000 + reusable }
      _ = created(scene.add_opening(eve, ready, days_ago(traded_ago), branch_id: index + 1))
      if is_deposited {
        stock_id = created(scene.deposit(cashier, reusable + worn, opened_on))
        _ = created(scene.sort(cashier, stock_id, reusable, worn, sorted_on))
      }

      _ = created(scene.issue(cashier, 1 + rng.below(50), days_ago(rng.below(traded_ago + 1))))
      id = created(scene.deposit(cashier, 300, days_ago(traded_ago)))
      _ = created(scene.sort(cashier, id, 100, 200, days_ago(rng.below(traded_ago + 1))))
    }

    plan = eve.get("/denominations/1/supply-plan?days=365").body
    forecasts = shortages(eve) + [eve.get("/proposal").json_at("items.0"), plan]
  })

  forecasts
}

test "the forecasts are the same whether a vault began with its notes sorted or not" (seed: u32) {
  set_time_limit(120s)
  expect forecasts_after_starting(seed, true) == forecasts_after_starting(seed, false)
}

// ## A plain model of the shortages

data Trade { days_ago: Int, issued: Int = 0, reusable: Int = 0 }

// Records a few movements on both sides of the start of the last year, and returns the issues and
// sortings that stand.
fn trade_at_random(edit rng: random.Rng, cashier: TestClient, denomination_id: Int) -> List<Trade> {
  var trades = List<Trade>()
  for _ in 0..5 {
    var trade = Trade { days_ago: [0, 0, 1, 30, 200, 364, 365, 800][rng.below(8)] }
    day = days_ago(trade.days_ago)
    id = if rng.below(2) == 0 {
      trade.issued = 400
      created(scene.issue(cashier, bundles: 4, day, denomination_id))
    } else {
      deposit_id = created(scene.deposit(cashier, 90, day, denomination_id))
      trade.reusable = 45 * rng.below(3)
      created(scene.sort(cashier, deposit_id, trade.reusable, worn: 90 - trade.reusable, day))
    }

    if rng.below(3) == 0 { expect scene.void(id).status() == 200 } else { trades.push(trade) }
  }

  trades
}

// Returns how many days from today a vault runs short, if it does in the 671 that are planned for.
fn first_short_day(ready: Int, trades: [Trade]) -> Int? {
  days_trading = min((try trades.map(trade => trade.days_ago).max()) + 1, 365)
  recent = trades.filter(trade => trade.days_ago < 365)

  // What it has is in parts of a note, so that a day's share of the year's trade is whole.
  var on_hand = ready * days_trading
  for day in 1..=671 {
    on_hand -= recent.sum(trade => trade.issued)
    if on_hand < 0 { return day }
    on_hand += recent.sum(trade => trade.reusable)
  }

  none
}

test "each vault's rates are spread over as much of the last year as it has traded for" (
  seed: u32,
) {
  set_time_limit(120s)
  with_server(() => {
    staff = scene.start_empty_books()
    _ = created(scene.add_denomination(staff.eve, 50))
    var rng = random.new(seed), due = List<(Int, Text)>()
    for id in [1, 2] {
      _ = created(scene.add_opening(staff.eve, 10_000, days_ago(900), denomination_id: id))
      for (branch_id, name, cashier) in [(1, "North", staff.ann), (2, "South", staff.bo)] {
        _ = created(scene.add_opening(staff.eve, 3000, days_ago(900), branch_id, id))
        trades = trade_at_random(edit rng, cashier, id)

        // It keeps just 500 notes, so that even one issue a year would leave it short.
        sent = 2500 + trades.sum(trade => trade.reusable - trade.issued)
        _ = created(scene.ship(cashier, 3 - branch_id, sent, denomination_id: id))
        if first_short_day(500, trades) is some(day) { due.push((day, name)) }
      }
    }

    expect shortages(staff.eve) == due.sorted().map(((day, name)) => "{name} {days_ahead(day)}")
  })
}
