// The things that happen to notes, and what each does to the books.
import json { Json }
import sql { Row }
import time { Date }
import ./books { Books, Count, Place, Quantity, Transfer }

pub type Kind =
  | opening      // Notes that were in circulation or in a vault before the records began.
  | printing     // New notes leave the printer for a branch.
  | shipment     // Ready notes leave one branch for another.
  | arrival      // A printing or a shipment reaches its branch.
  | issue        // Bundles go out to a bank.
  | deposit      // Notes come back from a bank.
  | sorting      // A deposit is divided into reusable and worn notes.
  | destruction  // Worn notes are shredded.

pub Kind is Json
pub Kind is Row

pub data Movement {
  kind: Kind,
  denomination_id: Int,
  day: Date,
  notes: Quantity,
  branch_id: Int? = none,  // For notes that travel, this is where they're going.
  from_branch_id: Int? = none,
  bank_id: Int? = none,
  order_id: Int? = none,    // The print order that a printing fills.
  worn: Count? = none,      // How many of a sorting's notes aren't reusable.
  settles_id: Int? = none,  // What an arrival receives, or a sorting sorts.
}
  where (kind == :opening or branch_id is not none)
    and (kind == :shipment) == (from_branch_id is not none)
    and (kind == :sorting) == (worn is not none)
    and (worn else 0) <= notes

pub Movement is Json
pub Movement is Row

fn Movement.transfers(self) -> List<Transfer> {
  notes = @notes
  branch = @branch_id else return [Transfer { from: :press, to: :circulation, notes }]
  match @kind {
    :opening => [Transfer { from: :press, to: :ready(branch), notes }]
    :printing => [Transfer { from: :press, to: :transit(branch), notes }]
    :shipment => [
      Transfer { from: :ready(@from_branch_id else never), to: :transit(branch), notes },
    ]
    :arrival => [Transfer { from: :transit(branch), to: :ready(branch), notes }]
    :issue => [Transfer { from: :ready(branch), to: :circulation, notes }]
    :deposit => [Transfer { from: :circulation, to: :unsorted(branch), notes }]
    :sorting => {
      worn = @worn else never
      [
        Transfer { from: :unsorted(branch), to: :ready(branch), notes: notes - worn },
        Transfer { from: :unsorted(branch), to: :worn(branch), notes: worn },
      ]
    }
    :destruction => [Transfer { from: :worn(branch), to: :shredder, notes }]
  }
}

pub fn Movement.applied_to(self, before: Books) -> Books {
  claim every place: Place {
    if succeeds {
      result.held(place)
        == before.held(place) + @transfers().sum(transfer => books.gain(transfer, place))
    }
  }

  // An issue succeeds just when the vault has enough ready notes, whatever else it holds.
  claim if @kind == :issue and @branch_id is some(branch) {
    succeeds == (@notes <= before.vault(branch).ready)
  }

  // A deposit makes no note ready, in any vault.
  claim every branch: Int {
    if succeeds and @kind == :deposit { result.vault(branch).ready == before.vault(branch).ready }
  }

  // Notes only stop being unsorted by being sorted, and only the reusable ones become ready.
  claim every branch: Int {
    if succeeds and @kind != :sorting {
      result.vault(branch).unsorted >= before.vault(branch).unsorted
    }
  }

  claim if succeeds and @branch_id is some(branch) and @worn is some(worn) {
    result.vault(branch).ready == before.vault(branch).ready + @notes - worn
  }

  // Worn notes only leave for the shredder.
  claim every branch: Int {
    if succeeds {
      before.vault(branch).worn - result.vault(branch).worn <= result.destroyed - before.destroyed
    }
  }

  var after = copy before
  for transfer in @transfers() { after.apply(transfer) }
  after
}

// Puts the notes back where they came from, or fails if they've since moved on.
pub fn Movement.undone_from(self, before: Books) -> Books {
  claim every place: Place {
    if succeeds {
      result.held(place)
        == before.held(place) - @transfers().sum(transfer => books.gain(transfer, place))
    }
  }

  var after = copy before
  for transfer in @transfers() { after.apply(transfer.reversed()) }
  after
}
