import keys
import random
import server/scenarios { TestClient }
import ./reports { shortages }
import ./scene { created, days_ago, days_ahead, open_for_business, with_server }

with scenarios
with Keys, keys.KeyChecks = scene.secrets()

test "vaults are ranked by when their ready notes run out" {
  with_server(() => {
    staff = open_for_business()
    expect shortages(staff.eve).is_empty()

    // Each has issued 100 notes in 10 days. That leaves 1,700 at North, and 100 at South.
    first_id = created(scene.ship(staff.ann, 2, notes: 200, day: "2027-02-20"))
    _ = created(scene.receive(staff.bo, first_id, day: "2027-02-20"))
    for cashier in [staff.ann, staff.bo] { _ = created(scene.issue(cashier, 1, day: "2027-02-20")) }
    expect shortages(staff.eve) == ["South 2027-03-12", "North 2027-08-19"]

    // Notes that are unsorted or in transit don't help South.
    _ = created(scene.deposit(staff.bo, 5000))
    shipment_id = created(scene.ship(staff.ann, 2, notes: 1000))
    expect shortages(staff.eve) == ["South 2027-03-12", "North 2027-05-11"]

    _ = created(scene.receive(staff.bo, shipment_id))
    expect shortages(staff.eve) == ["North 2027-05-11", "South 2027-06-20"]

    // This draws 500 more notes from each, which only South has.
    _ = created(scene.add_holiday(staff.eve, "2027-04-01", "2027-04-05", percent: 20))
    expect shortages(staff.eve) == ["North 2027-04-01", "South 2027-06-20"]
  })
}

test "a vault lasts longer for the reusable notes that it sorts, but not the worn ones" {
  with_server(() => {
    staff = open_for_business()
    _ = created(scene.issue(staff.ann, bundles: 20, day: "2027-02-20"))
    _ = created(scene.sort(staff.ann, created(scene.deposit(staff.ann, 3000)), 1000, worn: 2000))

    // It has 1,000 ready, pays out 200 a day, and gets 100 back from the second day.
    expect shortages(staff.eve) == ["North 2027-03-11"]
  })
}

test "shortages of all the denominations are ranked together, and ties go by branch" {
  with_server(() => {
    staff = open_for_business()
    _ = created(scene.add_denomination(staff.eve, 50))
    _ = created(scene.add_opening(staff.eve, 100, branch_id: 2, denomination_id: 2))
    _ = created(scene.add_opening(staff.eve, 100, branch_id: 1, denomination_id: 2))
    _ = created(scene.issue(staff.ann, bundles: 1))
    for cashier in [staff.bo, staff.ann] {
      _ = created(scene.issue(cashier, bundles: 1, denomination_id: 2))
    }

    expect shortages(staff.eve) == ["North 2027-03-02", "South 2027-03-02", "North 2027-03-21"]
  })
}

test "a new vault's rates start at its first issue or sorting" {
  with_server(() => {
    staff = open_for_business()
    _ = created(scene.ship(staff.ann, 2, notes: 1800, day: "2026-03-01"))
    for day in ["2026-03-01", "2026-06-01"] { _ = created(scene.deposit(staff.ann, 5, day)) }
    expect scene.void(created(scene.issue(staff.ann, 1, day: "2026-07-01"))).status() == 200
    _ = created(scene.issue(staff.ann, bundles: 1))
    expect shortages(staff.eve) == ["North 2027-03-03"]

    // South's last 100 notes go as slowly as its first, which took 365 days.
    _ = created(scene.add_opening(staff.eve, 200, "2026-01-01", branch_id: 2))
    _ = created(scene.issue(staff.bo, bundles: 1, day: "2026-03-02"))
    expect shortages(staff.eve) == ["North 2027-03-03", "South 2028-03-01"]
  })
}

test "a quiet vault isn't ranked ahead of one that's running short" {
  with_server(() => {
    staff = scene.start_empty_books()
    _ = created(scene.add_opening(staff.eve, 1_000_000, days_ago(800)))
    _ = created(scene.add_opening(staff.eve, 12_000, days_ago(800), branch_id: 1))
    _ = created(scene.add_opening(staff.eve, 39_500, days_ago(800), branch_id: 2))
    old_id = created(scene.issue(staff.ann, bundles: 10, day: days_ago(400)))
    _ = created(scene.issue(staff.ann, bundles: 10))
    _ = created(scene.issue(staff.bo, bundles: 365, day: days_ago(364)))
    expect shortages(staff.eve) == ["South {days_ahead(31)}"]

    // Without that issue, North counts as new.
    expect scene.void(old_id).status() == 200
    expect shortages(staff.eve) == ["North {days_ahead(12)}", "South {days_ahead(31)}"]
  })
}

// ## A plain model

data Traded { days_ago: Int, issued: Int = 0, reusable: Int = 0 }

// Records a few movements on both sides of the start of the last year, and returns the issues and
// sortings that stand.
fn trade_at_random(
  edit rng: random.Rng,
  cashier: TestClient,
  denomination_id: Int,
) -> List<Traded> {
  var trades = List<Traded>()
  for _ in 0..5 {
    var trade = Traded { days_ago: [0, 0, 1, 30, 200, 364, 365, 800][rng.below(8)] }
    day = days_ago(trade.days_ago)
    id = if rng.below(2) == 0 {
      trade.issued = 400
      created(scene.issue(cashier, bundles: 4, day, denomination_id))
    } else {
      deposit_id = created(scene.deposit(cashier, 90, day, denomination_id))
      trade.reusable = 45 * rng.below(3)
      created(scene.sort(cashier, deposit_id, trade.reusable, worn: 90 - trade.reusable, day))
    }

    if rng.below(3) == 0 { expect scene.void(id).status() == 200 } else { trades.push(trade) }
  }

  trades
}

// Returns how many days from today a vault runs short, if it does in the 671 that are planned for.
fn first_short_day(ready: Int, trades: [Traded]) -> Int? {
  days_trading = min((try trades.map(trade => trade.days_ago).max()) + 1, 365)
  recent = trades.filter(trade => trade.days_ago < 365)

  // What it has is in parts of a note, so that a day's share of the year's trade is whole.
  var on_hand = ready * days_trading
  for day in 1..=671 {
    on_hand -= recent.sum(trade => trade.issued)
    if on_hand < 0 { return day }
    on_hand += recent.sum(trade => trade.reusable)
  }

  none
}

test "each vault's rates are spread over as much of the last year as it has traded for" (
  seed: u32,
) {
  set_time_limit(120s)
  with_server(() => {
    staff = scene.start_empty_books()
    _ = created(scene.add_denomination(staff.eve, 50))
    var rng = random.new(seed), due = List<(Int, Text)>()
    for id in [1, 2] {
      _ = created(scene.add_opening(staff.eve, 10_000, days_ago(900), denomination_id: id))
      for (branch_id, name, cashier) in [(1, "North", staff.ann), (2, "South", staff.bo)] {
        _ = created(scene.add_opening(staff.eve, 3000, days_ago(900), branch_id, id))
        trades = trade_at_random(edit rng, cashier, id)

        // It keeps just 500 notes, so that even one issue a year would leave it short.
        sent = 2500 + trades.sum(trade => trade.reusable - trade.issued)
        _ = created(scene.ship(cashier, 3 - branch_id, sent, denomination_id: id))
        if first_short_day(500, trades) is some(day) { due.push((day, name)) }
      }
    }

    expect shortages(staff.eve) == due.sorted().map(((day, name)) => "{name} {days_ahead(day)}")
  })
}
