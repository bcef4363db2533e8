import ./books { Vault }

const tenth_in_reserve = Policy { batch_size: 100, reserve_percent: 10, assumed_life_days: 1 }

// With 1,000 notes out, this needs 1,500 at the peak, 150 in reserve and 350 for wear.
fn order_for(vault: Vault, on_order: Size = 0) -> Int {
  held =
    Books.of(1000 + vault.total(), 1000, 0, Map.of_pairs([(1, vault)])) else panic("they balance")
  propose(held, on_order, [1000, 1500, 1000], life_days: 10, rules: tenth_in_reserve).notes
}

expect order_for(Vault {}) == 1000
expect order_for(Vault { ready: 99 }) == 1000
expect order_for(Vault { ready: 100 }) == 900
expect order_for(Vault { ready: 300, in_transit: 300 }, on_order: 399) == 100
expect order_for(Vault { ready: 5000 }) == 0
expect order_for(Vault { unsorted: 5000, worn: 5000 }) == 1000

expect needed_for([11], 10, tenth_in_reserve) == Needed { peak: 11, reserve: 2, wear: 2 }

test "the largest figures don't overflow" {
  empty = Books.of(0, 0, 0, Map()) else panic("empty books balance")
  highest: Level = 66 * books.max_notes
  rules = Policy { batch_size: 1, reserve_percent: 500, assumed_life_days: 1 }
  expect propose(empty, 0, List.filled(731, highest), 1, rules).notes == (1 + 5 + 731) * highest
}
