fn march(day: Int) -> Date { Date.of(2027, 3, day) else panic("that's a day in March") }

test "a history starts with the first notes out, and carries over quiet days" {
  totals = [
    DayTotals { day: march(5), circulation_change: -100, worn: 20, destroyed: 8 },
    DayTotals { day: march(3), circulation_change: 100, worn: 3, destroyed: 0 },
    DayTotals { day: march(2), circulation_change: 0, worn: 400, destroyed: 400 },
    DayTotals { day: march(6), circulation_change: 30, worn: 0, destroyed: 1 },
  ]

  expect replay(totals, 30, march(1), march(7))
    == History { first_day: march(3), circulation: [100, 100, 0, 30, 30], worn: 23, destroyed: 409 }
}

expect replay([], 0, march(1), march(3)).circulation.is_empty()
expect replay([], 5, march(1), march(3)).circulation == [5, 5, 5]
