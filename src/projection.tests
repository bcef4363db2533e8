fn on(text: Str) -> Date { Date.parse(text) else panic("that's a date") }

fn holiday(first_day: Str, last_day: Str, uplift_percent: Margin) -> Holiday {
  Holiday { first_day: on(first_day), last_day: on(last_day), uplift_percent }
}

// Circulation has risen from 1,000 to 1,300 over the three days to 21 December.
fn outlook_with(holidays: [Holiday]) -> Outlook {
  past = History {
    first_day: on("2027-12-19"),
    circulation: [1000, 1100, 1300],
    worn: 0,
    destroyed: 0,
  }

  outlook(1300, past, holidays, on("2027-12-21"))
}

expect level(1000, growth: 10, days_ahead: 365, uplift: 20) == 1320
expect level(1000, growth: 10, days_ahead: 1, uplift: 0) == 1001
expect level(1000, growth: -50, days_ahead: 730, uplift: 0) == 0
expect level(books.max_notes, growth: 500, days_ahead: 730, uplift: 500) == 66 * books.max_notes

test "a holiday includes both its ends, and the higher of two applies" {
  holidays = [holiday("2027-12-23", "2027-12-23", 50), holiday("2027-12-22", "2027-12-24", 10)]
  expect outlook_with(holidays).levels(0)[..5] == [1300, 1430, 1950, 1430, 1300]
}

test "a holiday that's under way isn't counted twice, or below what's out" {
  expect outlook_with([holiday("2027-12-20", "2027-12-22", 50)]).levels(0)[..3]
    == [1500, 1500, 1000]
  expect outlook_with([holiday("2027-12-20", "2027-12-22", 30)]).levels(0)[..3]
    == [1300, 1300, 1000]
  expect outlook_with([holiday("2027-12-20", "2027-12-22", 20)]).levels(0)[..3]
    == [1300, 1300, 1083]
}

test "with no ordinary day on record, the baseline is today's circulation without its uplift" {
  expect outlook_with([holiday("2000-01-01", "9999-12-31", 20)]).baseline == 1083

  // A higher holiday applies until 14 days after it, and then takes nothing off.
  (last_day, baseline) = each(("2027-12-20", 866), ("2027-12-07", 866), ("2027-12-06", 1181))
  holidays = [holiday("2027-12-01", last_day, 50), holiday("2027-12-21", "2027-12-21", 10)]
  expect outlook_with(holidays).baseline == baseline
}

test "the 14 days after a holiday move where the projection starts, but get no uplift" {
  expect outlook_with([holiday("2027-12-20", "2027-12-20", 50)]).levels(0)[..3]
    == [1300, 1000, 1000]

  // An ordinary day is the 15th after one holiday, and before the next.
  holidays = [holiday("2027-12-01", "2027-12-05", 50), holiday("2027-12-21", "2027-12-21", 50)]
  expect outlook_with(holidays).baseline == 1100
}

test "the outlook runs through the end of next year" {
  (today, days) = each((on("2027-01-01"), 731), (on("2028-01-01"), 731), (on("2028-12-31"), 366))
  past = History { first_day: today, circulation: [], worn: 0, destroyed: 0 }
  expect outlook(0, past, [], today).levels(5).size == days
}

test "a holiday on the last day of next year counts, and one that's later or over doesn't" {
  levels = outlook_with([
    holiday("2029-01-01", "9999-12-31", 90),
    holiday("2028-12-31", "2028-12-31", 10),
    holiday("1900-01-01", "2027-12-06", 90),
  ]).levels(0)

  expect levels.last() == 1430 and levels.count(notes => notes != 1300) == 1
}
