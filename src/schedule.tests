// An order of 5,000 has 1,000 for branch 1, then 2,000 for branch 2, then 500 more for branch 1.
// Returns what's outstanding of each, and then what's unscheduled.
fn left_after(printings: [(Int, Count)], is_canceled: Bool = false) -> List<Count> {
  deliveries = [(1, 1, 1000), (2, 2, 2000), (3, 1, 500)].map(((day, to_branch_id, notes)) => {
    Delivery { to_branch_id, due_day: Date { year: 2027, month: 3, day }, notes }
  })

  order = PrintOrder { id: 1, denomination_id: 1, year: 2027, notes: 5000, is_canceled }
  filled = fill(order, deliveries, Map.of_pairs(printings))
  filled.lines.map(line => line.outstanding) + [filled.unscheduled]
}

test "printings fill their own branch's deliveries, earliest first" {
  expect left_after([]) == [1000, 2000, 500, 1500]
  expect left_after([(1, 999)]) == [1, 2000, 500, 1500]
  expect left_after([(1, 1200), (2, 500)]) == [0, 1500, 300, 1500]
}

test "other printings use up the unscheduled notes, and then the end of the list" {
  expect left_after([(1, 1600)]) == [0, 2000, 0, 1400]
  expect left_after([(3, 1500)]) == [1000, 2000, 500, 0]
  expect left_after([(3, 2100)]) == [1000, 1900, 0, 0]
  expect left_after([(2, 4500)]) == [500, 0, 0, 0]
  expect left_after([(3, 5000)]) == [0, 0, 0, 0]
}

test "nothing is left of a canceled order" {
  expect left_after([(1, 999)], is_canceled: true) == [0, 0, 0, 0]
}
