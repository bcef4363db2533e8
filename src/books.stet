// One denomination's books, which say where each note that was ever printed is now. They only
// change by moving notes from one place to another.
import json { Json }
import sql { Row }

// The most notes of one denomination that the books hold, counting those destroyed.
pub const max_notes = 1_000_000_000_000

pub type Count = Int where 0 <= it <= max_notes
pub type Quantity = Int where 1 <= it <= max_notes

// A branch's notes. Those in transit are on their way to it.
pub data Vault { in_transit: Count = 0, ready: Count = 0, unsorted: Count = 0, worn: Count = 0 }
pub Vault is Json
pub Vault is Row

pub fn Vault.total(self) -> Int { @in_transit + @ready + @unsorted + @worn }

// Each Int is a branch's id. Notes are printed by moving them out of the press.
pub type Place =
  | press
  | transit(Int)
  | ready(Int)
  | unsorted(Int)
  | worn(Int)
  | circulation
  | shredder

pub fn Place.branch(self) -> Int? {
  match self {
    :transit(branch) | :ready(branch) | :unsorted(branch) | :worn(branch) => branch
    :press | :circulation | :shredder => none
  }
}

pub data Transfer { from: Place, to: Place, notes: Count }

pub fn Transfer.reversed(self) -> Transfer { Transfer { from: @to, to: @from, notes: @notes } }

pub data TooFew { place: Place, held: Int }

pub type Books {
  pub readonly printed: Count = 0,
  pub readonly circulating: Count = 0,
  pub readonly destroyed: Count = 0,
  pub readonly vaults: Map<Int, Vault> = Map(),
}
  claim @printed == @vaults.values().sum(vault => vault.total()) + @circulating + @destroyed

// Returns none if the figures don't balance.
pub fn Books.of(
  printed: Count,
  circulating: Count,
  destroyed: Count,
  take vaults: Map<Int, Vault>,
) -> Books? {
  claim (result is none)
    == (printed
      != circulating
        + destroyed
        + vaults.values()
          .sum(vault => vault.in_transit + vault.ready + vault.unsorted + vault.worn))
  claim if result is some(books) {
    (books.printed, books.circulating, books.destroyed) == (printed, circulating, destroyed)
      and identical(books.vaults, old vaults)
  }

  if printed != vaults.values().sum(vault => vault.total()) + circulating + destroyed {
    return none
  }

  Books { printed, circulating, destroyed, vaults }
}

pub fn Books.vault(self, branch: Int) -> Vault { @vaults.get(branch) else Vault {} }

// The press holds the notes that could still be printed.
pub fn Books.held(self, place: Place) -> Count {
  match place {
    :press => max_notes - @printed
    :transit(branch) => @vault(branch).in_transit
    :ready(branch) => @vault(branch).ready
    :unsorted(branch) => @vault(branch).unsorted
    :worn(branch) => @vault(branch).worn
    :circulation => @circulating
    :shredder => @destroyed
  }
}

pub spec fn gain(transfer: Transfer, place: Place) -> Int {
  (if place == transfer.to { transfer.notes } else { 0 })
    - (if place == transfer.from { transfer.notes } else { 0 })
}

pub fn Books.apply(edit self, transfer: Transfer) {
  claim fails == ((old self).held(transfer.from) < transfer.notes)
  claim if fails { identical(self, old self) }
  claim every place: Place {
    if succeeds {
      @held(place) == (old self).held(place) + gain(transfer, place)
    }
  }

  notes = transfer.notes
  held = @held(transfer.from)
  if held < notes { fail TooFew { place: transfer.from, held } }

  match transfer.from {
    :press => @printed += notes
    :transit(branch) => @vaults.get_or_insert(branch, Vault {}).in_transit -= notes
    :ready(branch) => @vaults.get_or_insert(branch, Vault {}).ready -= notes
    :unsorted(branch) => @vaults.get_or_insert(branch, Vault {}).unsorted -= notes
    :worn(branch) => @vaults.get_or_insert(branch, Vault {}).worn -= notes
    :circulation => @circulating -= notes
    :shredder => @destroyed -= notes
  }

  match transfer.to {
    :press => @printed -= notes
    :transit(branch) => @vaults.get_or_insert(branch, Vault {}).in_transit += notes
    :ready(branch) => @vaults.get_or_insert(branch, Vault {}).ready += notes
    :unsorted(branch) => @vaults.get_or_insert(branch, Vault {}).unsorted += notes
    :worn(branch) => @vaults.get_or_insert(branch, Vault {}).worn += notes
    :circulation => @circulating += notes
    :shredder => @destroyed += notes
  }
}
