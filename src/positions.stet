// Where a denomination's notes are, and the opening balances that its books start from.
import json { Json }
import time { Date }
import server/db { Page, Tx }
import server/http { Created }
import server/verbs { Verbs }
import ./access { Economist, Viewer }
import ./books { Books, Quantity }
import ./directory
import ./entry { Entry }
import ./ledger { VaultRow }
import ./movement { Movement }
import ./wire { Paging }

pub fn add_routes(edit router: http.Router<access.Login>) {
  router.change("POST /openings", add_opening)
  router.query("GET /denominations/:id/position", show_position)
  router.read("GET /vaults", list_vaults)
}

// Without a branch, the notes are in circulation.
data NewOpening is Json { denomination_id: Int, branch_id: Int?, notes: Quantity, day: Date? }

fn add_opening(economist: Economist, edit tx: Tx, new: NewOpening) -> Created<Entry> {
  if new.branch_id is some(id) { directory.require_branch(edit tx, id) }
  Created(ledger.record_for_economist(edit tx, economist, Movement {
    kind: :opening,
    denomination_id: new.denomination_id,
    day: wire.day_or_today(new.day),
    notes: new.notes,
    branch_id: new.branch_id,
  }))
}

data InVaults { ready: Int, unsorted: Int, worn: Int }

data Position is Json {
  printed: Int,
  in_vaults: InVaults,
  in_transit: Int,
  in_circulation: Int,
  destroyed: Int,
}

fn position_of(books: Books) -> Position {
  claim result.printed
    == result.in_vaults.ready
      + result.in_vaults.unsorted
      + result.in_vaults.worn
      + result.in_transit
      + result.in_circulation
      + result.destroyed

  vaults = books.vaults.values()
  Position {
    printed: books.printed,
    in_vaults: InVaults {
      ready: vaults.sum(vault => Int(vault.ready)),
      unsorted: vaults.sum(vault => Int(vault.unsorted)),
      worn: vaults.sum(vault => Int(vault.worn)),
    },
    in_transit: vaults.sum(vault => Int(vault.in_transit)),
    in_circulation: books.circulating,
    destroyed: books.destroyed,
  }
}

fn show_position(economist: Economist, edit tx: Tx, id: Int) -> Position {
  position_of(ledger.read_books(edit tx, economist, id))
}

fn list_vaults(viewer: Viewer, paging: Paging) -> Page<VaultRow> {
  db.page<VaultRow>(access.visible_vaults(viewer), "denomination_id, branch_id", paging.page())
}
