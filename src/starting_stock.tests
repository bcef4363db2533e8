import keys
import random
import server/scenarios { TestClient }
import ./life { Life }
import ./reports { life_and_batches, replace_worn, shortages }
import ./scene { created, days_ago, in_january, with_server }

with scenarios
with Keys, keys.KeyChecks = scene.secrets()

test "starting stock that's worn doesn't count as wear, whenever it's sorted" {
  sorted_ago = each(99, 50)
  in_january(() => {
    staff = scene.start_empty_books()
    (ann, day) = (staff.ann, days_ago(99))
    _ = created(scene.add_opening(staff.eve, 1_200_000, day))
    _ = created(scene.add_opening(staff.eve, 150_000, day, branch_id: 1))
    stock_id = created(scene.deposit(ann, 200_000, day))
    _ = created(scene.sort(ann, stock_id, reusable: 0, worn: 200_000, day: days_ago(sorted_ago)))
    _ = created(scene.destroy(ann, 200_000, days_ago(sorted_ago)))
    _ = replace_worn(ann, bundles: 1000, day: days_ago(1))

    wanted = Life {
      days: 1000,
      source: :measured,
      days_observed: 100,
      notes_worn: 100_000,
      notes_destroyed: 300_000,
    }

    expect life_and_batches(staff.eve) == (wanted, 774)
  })
}

test "nothing is starting stock once circulation's opening is void" {
  in_january(() => {
    staff = scene.start_empty_books()
    (eve, day) = (staff.eve, days_ago(99))
    opening_id = created(scene.add_opening(eve, 1000, day))
    _ = created(scene.add_opening(eve, 20_000, day, branch_id: 1))
    _ = created(scene.issue(staff.ann, bundles: 100, day))
    _ = created(scene.sort(staff.ann, created(scene.deposit(staff.ann, 1000, day)), 0, 1000, day))
    expect eve.get("/denominations/1/life").body
      == `{"days":1000,"source":"assumed","days_observed":100,"notes_worn":0,"notes_destroyed":0}`

    expect scene.void(opening_id).status() == 200
    expect eve.get("/denominations/1/life").body
      == `{"days":900,"source":"measured","days_observed":100,`
        + `"notes_worn":1000,"notes_destroyed":0}`
  })
}

// The books opened 29 days ago, and North has issued 1,000 notes on each day since. It has 5,000
// left, having sorted one deposit of 30,000. Returns the economist.
fn a_month_with_one_deposit(deposited_ago: Int, sorted_ago: Int) -> TestClient {
  staff = scene.start_empty_books()
  _ = created(scene.add_opening(staff.eve, 1_030_000, days_ago(29)))
  _ = created(scene.add_opening(staff.eve, 5000, days_ago(29), branch_id: 1))
  id = created(scene.deposit(staff.ann, 30_000, days_ago(deposited_ago)))
  _ = created(scene.sort(staff.ann, id, reusable: 30_000, worn: 0, day: days_ago(sorted_ago)))
  for ago in reverse 0..30 {
    _ = created(scene.issue(staff.ann, bundles: 10, day: days_ago(ago)))
  }

  staff.eve
}

fn north_needs_and_spare(economist: TestClient) -> (Int, Int) {
  plan = economist.get("/denominations/1/supply-plan?days=90")
  (plan.int_at("vaults.0.needs"), plan.int_at("vaults.0.spare"))
}

test "starting stock that's unsorted doesn't hide a shortage, whenever it's sorted" {
  sorted_ago = each(29, 26)
  in_january(() => {
    eve = a_month_with_one_deposit(deposited_ago: 29, sorted_ago)
    expect shortages(eve) == ["North 2027-01-14"]
    expect north_needs_and_spare(eve) == (85_000, 0)
  })
}

test "a deposit on the day after the opening is ordinary trade" {
  in_january(() => {
    eve = a_month_with_one_deposit(deposited_ago: 28, sorted_ago: 26)
    expect shortages(eve).is_empty()
    expect north_needs_and_spare(eve) == (0, 4000)
  })
}

// Returns the forecasts of random books whose vaults began with unsorted notes. Unless those are
// deposited, the reusable ones are opened as ready, and the worn ones are left out of the books.
fn forecasts_after_starting(seed: u32, is_deposited: Bool) -> List<Text> {
  var rng = random.new(seed), forecasts = List<Text>()
  with_server(() => {
    staff = scene.start_empty_books()
    (eve, opened_ago) = (staff.eve, [1, 30, 120, 364, 365, 500][rng.below(6)])
    (opened_on, traded_ago) = (days_ago(opened_ago), rng.below(opened_ago))
    stocks = List.filled_by(2, _ => (900 * rng.below(3), 700 * rng.below(3) + 1))
    var circulating = 50_000
    if is_deposited {
      circulating += stocks.sum(((reusable, worn)) => reusable + worn)

      // No other opening makes that day's deposits starting stock.
      expect scene.void(created(scene.add_opening(eve, 5, days_ago(traded_ago)))).status() == 200
      _ = created(scene.add_denomination(eve, 50))
      _ = created(scene.add_opening(eve, 5, days_ago(traded_ago), denomination_id: 2))
    }

    _ = created(scene.add_opening(eve, circulating, opened_on))
    for index, cashier in [staff.ann, staff.bo] {
      (reusable, worn) = stocks[index]
      sorted_on = days_ago(rng.below(opened_ago + 1))
      ready = if is_deposited { 5000 } else { 5000 + reusable }
      _ = created(scene.add_opening(eve, ready, days_ago(traded_ago), branch_id: index + 1))
      if is_deposited {
        stock_id = created(scene.deposit(cashier, reusable + worn, opened_on))
        _ = created(scene.sort(cashier, stock_id, reusable, worn, sorted_on))
      }

      _ = created(scene.issue(cashier, 1 + rng.below(50), days_ago(rng.below(traded_ago + 1))))
      id = created(scene.deposit(cashier, 300, days_ago(traded_ago)))
      _ = created(scene.sort(cashier, id, 100, 200, days_ago(rng.below(traded_ago + 1))))
    }

    plan = eve.get("/denominations/1/supply-plan?days=365").body
    forecasts = shortages(eve) + [eve.get("/proposal").json_at("items.0"), plan]
  })

  forecasts
}

test "the forecasts are the same whether a vault began with its notes sorted or not" (seed: u32) {
  set_time_limit(120s)
  expect forecasts_after_starting(seed, true) == forecasts_after_starting(seed, false)
}
