expect Books.of(10, 4, 3, Map.of_pairs([(1, Vault { ready: 2, worn: 1 })])) is not none
expect Books.of(10, 4, 3, Map.of_pairs([(1, Vault { ready: 2 })])) is none

test "a place gives up all that it holds, and no more" {
  var books = Books {}
  books.apply(Transfer { from: :press, to: :ready(1), notes: 100 })
  expect books.apply(Transfer { from: :ready(1), to: :circulation, notes: 101 }) fails TooFew {
    held: 100,
    ..,
  }

  expect books.apply(Transfer { from: :ready(2), to: :circulation, notes: 1 }) fails TooFew {
    held: 0,
    ..,
  }

  books.apply(Transfer { from: :ready(1), to: :circulation, notes: 100 })
  expect (books.printed, books.circulating, books.vault(1)) == (100, 100, Vault {})
}

test "the press stops at the limit" {
  var books = Books {}
  books.apply(Transfer { from: :press, to: :circulation, notes: max_notes })
  expect books.apply(Transfer { from: :press, to: :transit(1), notes: 1 }) fails TooFew {
    place: :press,
    ..,
  }
}
