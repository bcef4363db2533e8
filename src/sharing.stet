// Shares out the vaults' spare notes among those that need them.
import time { Date }
import ./books { Quantity }
import ./history { days_after }
import ./stock { Stock }

pub data Shipment { from_branch_id: Int, to_branch_id: Int, notes: Size }

pub data VaultPlan {
  branch_id: Int,
  short_on: Date?,
  needs: Size,
  spare: Size,
  unmet: Size,
  still_short_on: Date?,
}

pub data Sharing { vaults: List<VaultPlan>, shipments: List<Shipment> }

// `stocks` are in order of branch id, which is what settles a tie.
pub fn plan(stocks: [Stock], bundle_size: Quantity, today: Date) -> Sharing {
  require every i in 1..stocks.size { stocks[i - 1].branch_id < stocks[i].branch_id }

  standings = stocks.map(stock => Standing {
    branch_id: stock.branch_id,
    short_in: stock.days_until_short(0),
    needs: stock.needs(bundle_size),
    spare: stock.spare(bundle_size),
  })

  (shipments, unmet) = share_out(standings)
  var vaults = List<VaultPlan>()
  for i, vault in standings {
    still_short_in = stocks[i].days_until_short(vault.needs - unmet[i])
    vaults.push(VaultPlan {
      branch_id: vault.branch_id,
      short_on: vault.short_in.map(days => days_after(today, days)),
      needs: vault.needs,
      spare: vault.spare,
      unmet: unmet[i],
      still_short_on: still_short_in.map(days => days_after(today, days)),
    })
  }

  Sharing { vaults, shipments }
}

data Standing { branch_id: Int, short_in: Int?, needs: Size, spare: Size }

// Returns the shipments, and what they leave unmet of each vault's needs.
fn share_out(vaults: [Standing]) -> (List<Shipment>, List<Size>) {
  var unmet = vaults.map(vault => vault.needs), spare = vaults.map(vault => vault.spare)
  var shipments = List<Shipment>()

  // A vault that's never short needs nothing, so its turn may come anywhere.
  turns = List.filled_by(vaults.size, i => i).sorted_by(i => vaults[i].short_in else 0)
  for to in turns {
    while unmet[to] > 0 {
      from = spare.find_max_by(notes => notes) else never
      if spare[from] == 0 { return (shipments, unmet) }

      notes = min(unmet[to], spare[from])
      unmet[to] -= notes
      spare[from] -= notes
      shipments.push(Shipment {
        from_branch_id: vaults[from].branch_id,
        to_branch_id: vaults[to].branch_id,
        notes,
      })
    }
  }

  (shipments, unmet)
}
