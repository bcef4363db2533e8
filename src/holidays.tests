import keys
import server/scenarios { TestClient }
import ./reports { shortages }
import ./scene {
  add_holiday, created, days_ago, days_ahead, in_january, open_for_business, with_server,
}

with scenarios
with Keys, keys.KeyChecks = scene.secrets()

test "an economist keeps a calendar of holidays" {
  with_server(() => {
    eve = scene.add_economist("eve")
    expect add_holiday(eve, "2027-12-20", "2027-12-19", percent: 20).status() == 400
    expect add_holiday(eve, "2027-12-20", "2027-12-26", percent: -1).status() == 400
    expect add_holiday(eve, "2027-12-20", "2027-12-26", 20, denomination_id: 1).status() == 404

    _ = created(add_holiday(eve, "2027-12-20", "2027-12-26", percent: 20))
    id = created(add_holiday(eve, "2027-05-01", "2027-05-01", percent: 5))
    expect eve.get("/holidays").text_at("items.0.first_day") == "2027-05-01"
    expect eve.delete("/holidays/{id}").status() == 204
    expect eve.get("/holidays").int_at("items.size") == 1
  })
}

// ## Holidays that are ahead

// Circulation falls by 2 notes a day, so by 1 March 2028 it's 9,268.
test "a holiday can be the peak even while circulation falls" {
  with_server(() => {
    eve = open_for_business().eve
    expect eve.patch("/denominations/1/policy", `{"yearly_growth_percent":-7.3}`).status() == 200
    expect eve.get("/proposal").text_at("items.0.peak_day") == "2027-03-01"

    _ = created(add_holiday(eve, "2028-03-01", "2029-06-01", percent: 25))
    reply = eve.get("/proposal")
    expect reply.text_at("items.0.peak_day") == "2028-03-01"
    expect reply.int_at("items.0.order.needed.peak") == 11_585
  })
}

test "each denomination's shortages use its own holidays" {
  with_server(() => {
    staff = scene.start_empty_books()
    (eve, day) = (staff.eve, days_ago(364))
    _ = created(scene.add_denomination(eve, 50))
    for id in [1, 2] {
      _ = created(scene.add_opening(eve, 63_500, day, denomination_id: id))
      _ = created(scene.add_opening(eve, 46_500, day, branch_id: 1, denomination_id: id))
      _ = created(scene.issue(staff.ann, bundles: 365, day, denomination_id: id))
    }

    _ = created(add_holiday(eve, days_ahead(10), days_ahead(10), 20, denomination_id: 2))
    expect shortages(eve) == ["North {days_ahead(10)}", "North {days_ahead(101)}"]
    reply = eve.get("/shortages")
    expect [0, 1].map(i => reply.int_at("items.{i}.denomination_id")) == [2, 1]
  })
}

test "each report gives a denomination its own holidays, and those that are for all" {
  in_january(() => {
    staff = scene.start_empty_books()
    (eve, day, holiday) = (staff.eve, days_ago(364), days_ahead(10))
    (tens, fives) = (1, created(scene.add_denomination(eve, 5)))
    for id in [tens, fives] {
      _ = created(scene.add_opening(eve, 63_500, day, denomination_id: id))
      _ = created(scene.add_opening(eve, 46_500, day, branch_id: 1, denomination_id: id))
      _ = created(scene.issue(staff.ann, bundles: 365, day, denomination_id: id))
    }

    _ = created(add_holiday(eve, holiday, holiday, percent: 5))
    _ = created(add_holiday(eve, holiday, holiday, percent: 20, denomination_id: fives))

    (proposal, short) = (eve.get("/proposal"), eve.get("/shortages"))
    expect shortages(eve) == ["North {days_ahead(10)}", "North {days_ahead(101)}"]
    for i, (id, peak, batches, needs, spare) in [
      (fives, 120_000, 95, 11_000, 0),
      (tens, 105_000, 78, 0, 4000),
    ] {
      expect proposal.int_at("items.{i}.denomination_id") == id
      expect proposal.int_at("items.{i}.order.needed.peak") == peak
      expect proposal.int_at("items.{i}.order.batches") == batches
      expect short.int_at("items.{i}.denomination_id") == id

      plan = eve.get("/denominations/{id}/supply-plan?days=30")
      expect (plan.int_at("vaults.0.needs"), plan.int_at("vaults.0.spare")) == (needs, spare)
    }
  })
}

// ## Holidays that are under way

test "a holiday that's under way doesn't hide notes that it can't account for" {
  with_server(() => {
    staff = open_for_business()
    _ = created(scene.issue(staff.ann, bundles: 20, day: "2027-02-20"))
    _ = created(add_holiday(staff.eve, "2028-12-20", "2028-12-29", percent: 50))
    before = staff.eve.get("/proposal")
    expect before.int_at("items.0.order.needed.peak") == 18_000

    _ = created(add_holiday(staff.eve, "2027-02-01", "2027-03-31", percent: 0))
    expect staff.eve.get("/proposal").body == before.body

    // Of the 12,000 notes that are out, this accounts for all but 11,428.
    _ = created(add_holiday(staff.eve, "2027-02-01", "2027-03-31", percent: 5))
    expect staff.eve.get("/proposal").int_at("items.0.order.needed.peak") == 17_142
  })
}

test "books that are opened during a holiday don't count its uplift twice" {
  with_server(() => {
    eve = scene.start_empty_books().eve
    _ = created(add_holiday(eve, days_ago(5), days_ahead(5), percent: 20))
    _ = created(scene.add_opening(eve, 12_000))
    first = eve.get("/proposal")
    expect first.int_at("items.0.order.needed.peak") == 12_000
    expect first.int_at("items.0.order.needed.reserve") == 1200

    _ = created(add_holiday(eve, days_ahead(100), days_ahead(110), percent: 50))
    second = eve.get("/proposal")
    expect second.int_at("items.0.order.needed.peak") == 15_000
    expect second.text_at("items.0.peak_day") == days_ahead(100)
  })
}

test "a vault needs no notes for the holiday that the books were opened in" {
  with_server(() => {
    staff = scene.start_empty_books()
    _ = created(add_holiday(staff.eve, days_ago(5), days_ahead(5), percent: 20))
    _ = created(scene.add_opening(staff.eve, 11_900, days_ago(2)))
    _ = created(scene.add_opening(staff.eve, 1100, days_ago(2), branch_id: 1))
    _ = created(scene.issue(staff.ann, bundles: 1))
    expect shortages(staff.eve) == ["North {days_ahead(11)}"]
  })
}

// ## Holidays that have just ended

// 10,000 notes were circulating until 20 days ago, when a 20% holiday began and North issued all
// that it had. The next holiday starts 340 days ahead.
fn after_a_holiday(bundles: Int, ended_ago: Int, next_percent: Int) -> scene.Staff {
  staff = scene.start_empty_books()
  _ = created(scene.add_opening(staff.eve, 10_000, days_ago(50)))
  _ = created(scene.add_opening(staff.eve, bundles * 100, days_ago(50), branch_id: 1))
  _ = created(scene.issue(staff.ann, bundles, days_ago(20)))
  _ = created(add_holiday(staff.eve, days_ago(20), days_ago(ended_ago), percent: 20))
  _ = created(add_holiday(staff.eve, days_ahead(340), days_ahead(350), next_percent))
  staff
}

fn peak_and_batches(economist: TestClient) -> (Int, Int) {
  proposal = economist.get("/proposal")
  (proposal.int_at("items.0.order.needed.peak"), proposal.int_at("items.0.order.batches"))
}

test "a holiday's notes aren't taken for growth until they've stayed out for 14 days after it" {
  ended_ago = each(0, 1, 14, 15)
  in_january(() => {
    eve = after_a_holiday(bundles: 20, ended_ago, next_percent: 20).eve
    expect peak_and_batches(eve) == if ended_ago <= 14 { (12_000, 9) } else { (14_400, 13) }
  })
}

test "a holiday that has just ended accounts for no more than its uplift, even once notes return" {
  in_january(() => {
    staff = after_a_holiday(bundles: 32, ended_ago: 1, next_percent: 50)
    expect peak_and_batches(staff.eve) == (16_500, 13)

    id = created(scene.deposit(staff.ann, 3200))
    _ = created(scene.sort(staff.ann, id, reusable: 3200, worn: 0))
    expect peak_and_batches(staff.eve) == (15_000, 11)
  })
}

// North has 1,000 ready and pays out 2,000 in 21 days, so it's short on day 11. A holiday on day 5
// draws out 2,400 more, but only if the last one's notes are taken for growth.
test "the shortages and the plan don't count a holiday twice just after it ends" {
  ended_ago = each(1, 14, 15)
  in_january(() => {
    staff = after_a_holiday(bundles: 20, ended_ago, next_percent: 20)
    _ = created(scene.correct(2, notes: 3000))
    _ = created(add_holiday(staff.eve, days_ahead(5), days_ahead(5), percent: 20))
    (day, needs) = if ended_ago <= 14 { (days_ahead(11), 0) } else { (days_ahead(5), 1900) }
    expect shortages(staff.eve) == ["North {day}"]
    expect staff.eve.get("/denominations/1/supply-plan?days=10").int_at("vaults.0.needs") == needs
  })
}
