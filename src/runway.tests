import ./calendar { days_after }
import ./policy { Margin }

const today = Date { year: 2027, month: 3, day: 1 }

// A vault that's 3 days away, over 10 days. Each of `due` is a day and the notes that are due then.
fn vault(
  ready: Count,
  due: [(Int, Quantity)] = [],
  issued: Size = 10,
  reusable: Size = 0,
) -> Runway {
  no_uplift: Margin = 0
  outlook = Outlook { circulating: 10_000, baseline: 10_000, uplifts: List.filled(31, no_uplift) }
  horizon = Horizon { today, days: 10, outlook, issued_by_all: issued }
  awaited = due.map(((day, notes)) => {
    Awaited { branch_id: 1, due_day: days_after(today, day), notes }
  })

  turnover = Turnover { issued, reusable, days: 1 }
  Runway { branch_id: 1, transit_days: 3, surpluses: surpluses(ready, turnover, awaited, horizon) }
}

test "notes meet demand from their due day on, unless they're overdue" {
  for (due_in, short_in) in [(-1, 5), (0, 7), (5, 7), (6, 5), (11, 5)] {
    expect vault(40, due: [(due_in, 20)]).days_until_short(0) == short_in
  }

  expect vault(90, due: [(10, 4), (10, 6)]).days_until_short(0) is none
}

test "a shipment can't help a vault before it's due" {
  expect vault(19).days_until_short(1000) == 2
  expect vault(20).days_until_short(79) == 10
  expect vault(20).days_until_short(80) is none
}

test "a vault needs whole bundles for its worst day, from when they could arrive" {
  expect [100, 99, 75, 74].map(ready => vault(ready).needs(25)) == [0, 25, 25, 50]
  expect vault(0, due: [(6, 1000)]).needs(25) == 50
  expect vault(0, due: [(3, 1000)]).needs(25) == 0
  expect Runway { ..vault(0), transit_days: 10 }.needs(25) == 100
  expect Runway { ..vault(0), transit_days: 11 }.needs(25) == 0
}

test "a vault can spare the whole bundles that it has ready, and wouldn't miss on any day" {
  expect [0, 124, 125].map(ready => vault(ready).spare(25)) == [0, 0, 25]
  expect vault(80, due: [(6, 1000)]).spare(25) == 25
  expect vault(80, due: [(0, 1000)]).spare(25) == 75
  expect vault(80, issued: 0, reusable: 1000).spare(25) == 75
  expect vault(80, reusable: 1000).spare(25) == 50
}
