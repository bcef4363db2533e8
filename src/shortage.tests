import ./policy { Margin }

fn quiet_month() -> Outlook {
  no_uplift: Margin = 0
  Outlook { circulating: 10_000, baseline: 10_000, uplifts: List.filled(31, no_uplift) }
}

// The vault issues 10 notes a day, which is a quarter of what all of them do.
fn lasts(ready: Count, reusable_per_day: Size, outlook: Outlook) -> Int? {
  days_until_short(
    ready,
    Turnover { issued: 1000, reusable: reusable_per_day * 100, days: 100 },
    4000,
    outlook,
  )
}

expect lasts(0, 0, quiet_month()) == 1
expect lasts(49, 0, quiet_month()) == 5
expect lasts(50, 0, quiet_month()) == 6
expect lasts(299, 0, quiet_month()) == 30
expect lasts(300, 0, quiet_month()) is none
expect lasts(50, 5, quiet_month()) == 10
expect days_until_short(0, Turnover { issued: 0, reusable: 5, days: 1 }, 0, quiet_month()) is none

test "a vault needs a day's notes ready, however many come back" {
  expect lasts(9, 500, quiet_month()) == 1
  expect lasts(10, 10, quiet_month()) is none
}

test "a vault has to meet its share of what a holiday has still to draw out" {
  var outlook = quiet_month()
  outlook.uplifts[20] = 10
  expect lasts(259, 10, outlook) == 20
  expect lasts(260, 10, outlook) is none

  outlook.circulating = 10_600
  expect lasts(109, 10, outlook) == 20
  expect lasts(110, 10, outlook) is none
}
