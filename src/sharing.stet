// Shares out the vaults' spare notes among those that need them.
import time { Date }
import ./books { Quantity }
import ./calendar { days_after, days_between }
import ./runway { Runway }

pub data Shipment { from_branch_id: Int, to_branch_id: Int, notes: Size }

pub data VaultPlan {
  branch_id: Int,
  short_on: Date?,
  needs: Size,
  spare: Size,
  unmet: Size,
  still_short_on: Date?,
}

pub data Sharing { vaults: List<VaultPlan>, shipments: List<Shipment> }

pub spec fn sent(shipments: [Shipment], branch_id: Int) -> Int {
  shipments.sum(each => if each.from_branch_id == branch_id { each.notes } else { 0 })
}

spec fn received(shipments: [Shipment], branch_id: Int) -> Int {
  shipments.sum(each => if each.to_branch_id == branch_id { each.notes } else { 0 })
}

spec fn is_date_of(date: Date?, days_ahead: Int?, today: Date) -> Bool {
  day = date else return days_ahead is none
  days_ahead is some(days) and days == days_between(today, day)
}

spec fn VaultPlan.reports(self, runway: Runway, bundle_size: Quantity, today: Date) -> Bool {
  (@branch_id, @needs, @spare)
      == (runway.branch_id, runway.needs(bundle_size), runway.spare(bundle_size))
    and is_date_of(@short_on, runway.days_until_short(0), today)
    and @unmet <= @needs
    and is_date_of(@still_short_on, runway.days_until_short(@needs - @unmet), today)
}

// `runways` are in order of branch id, which is what settles a tie.
pub fn plan(runways: [Runway], bundle_size: Quantity, today: Date) -> Sharing {
  require every i in 1..runways.size { runways[i - 1].branch_id < runways[i].branch_id }

  claim result.vaults.size == runways.size
  claim every i, vault in result.vaults { vault.reports(runways[i], bundle_size, today) }
  claim every vault in result.vaults {
    vault.unmet == vault.needs - received(result.shipments, vault.branch_id)
  }

  // A sender would miss its notes on no day. That includes today, so they're all ready.
  claim every sender in runways {
    notes = sent(result.shipments, sender.branch_id)
    notes == 0 or every surplus in sender.surpluses { notes <= surplus }
  }

  // No vault goes without while another has notes to spare.
  claim (every vault in result.vaults { vault.unmet == 0 })
    or (every vault in result.vaults { sent(result.shipments, vault.branch_id) == vault.spare })

  standings = runways.map(runway => Standing {
    branch_id: runway.branch_id,
    short_in: runway.days_until_short(0),
    needs: runway.needs(bundle_size),
    spare: runway.spare(bundle_size),
  })

  (shipments, unmet) = share_out(standings)
  var vaults = List<VaultPlan>()
  for i, vault in standings {
    invariant vaults.size == i
    invariant every at, done in vaults {
      (done.branch_id, done.needs, done.spare, done.unmet)
        == (standings[at].branch_id, standings[at].needs, standings[at].spare, unmet[at])
    }

    still_short_in = runways[i].days_until_short(vault.needs - unmet[i])
    vaults.push(VaultPlan {
      branch_id: vault.branch_id,
      short_on: vault.short_in.map(days => days_after(today, days)),
      needs: vault.needs,
      spare: vault.spare,
      unmet: unmet[i],
      still_short_on: still_short_in.map(days => days_after(today, days)),
    })
  }

  Sharing { vaults, shipments }
}

data Standing { branch_id: Int, short_in: Int?, needs: Size, spare: Size }

// Whether `unmet` and `spare` are what the shipments leave of each vault's.
spec fn is_tally(vaults: [Standing], shipments: [Shipment], unmet: [Size], spare: [Size]) -> Bool {
  unmet.size == vaults.size and spare.size == vaults.size and every i, vault in vaults {
    unmet[i] == vault.needs - received(shipments, vault.branch_id)
      and spare[i] == vault.spare - sent(shipments, vault.branch_id)
  }
}

// Returns the shipments, and what they leave unmet of each vault's needs.
fn share_out(vaults: [Standing]) -> (List<Shipment>, List<Size>) {
  proved require every i, a in vaults {
    every j, b in vaults { i == j or a.branch_id != b.branch_id }
  }

  claim result.1.size == vaults.size
  claim every i, vault in vaults {
    result.1[i] == vault.needs - received(result.0, vault.branch_id)
  }

  claim every vault in vaults { sent(result.0, vault.branch_id) <= vault.spare }
  claim (every notes in result.1 { notes == 0 })
    or (every vault in vaults { sent(result.0, vault.branch_id) == vault.spare })

  var unmet = vaults.map(vault => vault.needs), spare = vaults.map(vault => vault.spare)
  var shipments = List<Shipment>()

  // A vault that's never short needs nothing, so its turn may come anywhere.
  turns = List.filled_by(vaults.size, i => i).sorted_by(i => vaults[i].short_in else 0)
  prove every i in 0..vaults.size { turns.has(i) }
  for turn, to in turns {
    invariant is_tally(vaults, shipments, unmet, spare)
    invariant every served in turns[..turn] { unmet[served] == 0 }

    while unmet[to] > 0 {
      from = spare.find_max_by(notes => notes) else never
      if spare[from] == 0 { return (shipments, unmet) }

      notes = min(unmet[to], spare[from])
      unmet[to] -= notes
      spare[from] -= notes
      shipments.push(Shipment {
        from_branch_id: vaults[from].branch_id,
        to_branch_id: vaults[to].branch_id,
        notes,
      })
    }
  }

  (shipments, unmet)
}
