import ./books { TooFew }

fn at_branch(kind: Kind, notes: Quantity, worn: Count? = none) -> Movement {
  Movement {
    kind,
    denomination_id: 1,
    day: Date { year: 2027, month: 3, day: 1 },
    notes,
    branch_id: 1,
    worn,
  }
}

fn after_all(movements: [Movement]) -> Books {
  var books = Books.of(0, 0, 0, Map()) else panic("empty books balance")
  for movement in movements { books = movement.applied_to(books) }
  books
}

test "notes go from the printer to the shredder" {
  books = after_all([
    at_branch(:printing, 1000),
    at_branch(:arrival, 1000),
    at_branch(:issue, 700),
    at_branch(:deposit, 300),
    at_branch(:deposit, 5),
    at_branch(:sorting, 300, worn: 80),
    at_branch(:destruction, 50),
    Movement { ..at_branch(:issue, 20), kind: :shipment, from_branch_id: 1, branch_id: 2 },
  ])

  expect (books.printed, books.circulating, books.destroyed) == (1000, 395, 50)
  expect books.vault(1) == Vault { ready: 500, unsorted: 5, worn: 30 }
  expect books.vault(2) == Vault { in_transit: 20 }
}

test "notes that are unsorted, worn or in transit can't be issued" {
  books = after_all([
    Movement { ..at_branch(:opening, 500), branch_id: none },
    at_branch(:printing, 500),
    at_branch(:deposit, 500),
    at_branch(:sorting, 200, worn: 200),
  ])

  expect at_branch(:issue, 1).applied_to(books) fails TooFew { place: :ready(1), held: 0 }
}

test "a sorting can't be undone once any of its notes have moved on" {
  sorting = at_branch(:sorting, 200, worn: 80)
  opening = Movement { ..at_branch(:opening, 500), branch_id: none }
  books = after_all([opening, at_branch(:deposit, 200), sorting])
  expect sorting.undone_from(books).vault(1) == Vault { unsorted: 200 }

  later = at_branch(each(Kind.issue, Kind.destruction), 1).applied_to(books)
  expect sorting.undone_from(later) fails TooFew { .. }
}
