fn needy(branch_id: Int, short_in: Int, needs: Size) -> Standing {
  Standing { branch_id, short_in, needs, spare: 0 }
}

fn rich(branch_id: Int, spare: Size) -> Standing {
  Standing { branch_id, short_in: none, needs: 0, spare }
}

fn shipments_among(vaults: [Standing]) -> List<(Int, Int, Size)> {
  share_out(vaults).0.map(sent => (sent.from_branch_id, sent.to_branch_id, sent.notes))
}

expect shipments_among([]).is_empty()
expect shipments_among([needy(1, 5, 100)]).is_empty()

test "the vault that's short soonest is served first, by whichever has the most spare left" {
  vaults = [needy(1, 9, 500), needy(2, 8, 200), rich(3, 200), rich(4, 300)]
  expect shipments_among(vaults) == [(4, 2, 200), (3, 1, 200), (4, 1, 100)]
  expect share_out(vaults).1 == [200, 0, 0, 0]
}

test "ties go to the lower branch id" {
  vaults = [rich(1, 200), needy(2, 5, 100), rich(3, 200), needy(4, 5, 900)]
  expect shipments_among(vaults) == [(1, 2, 100), (3, 4, 200), (1, 4, 100)]
}

test "a vault is still short once what it's shipped runs out" {
  runways = [
    Runway { branch_id: 4, transit_days: 1, surpluses: [0, -10, -20, -30] },
    Runway { branch_id: 7, transit_days: 1, surpluses: [29, 29, 29, 29] },
  ]
  shared = plan(runways, 10, Date { year: 2027, month: 3, day: 1 })
  expect shared.shipments == [Shipment { from_branch_id: 7, to_branch_id: 4, notes: 20 }]

  vault = shared.vaults[0]
  expect (vault.needs, vault.spare, vault.unmet) == (30, 0, 10)
  expect (vault.short_on, vault.still_short_on) == (Date.of(2027, 3, 2), Date.of(2027, 3, 4))
}
