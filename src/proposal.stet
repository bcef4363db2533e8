// Sizes one denomination's print order.
import json { Json }
import ./books { Books }
import ./life
import ./policy { Policy }
import ./projection { Level }

pub data Needed { peak: Level, reserve: Int, wear: Int }
pub data Available { in_circulation: Int, ready: Int, in_transit: Int, on_order: Int }
pub data Proposal { needed: Needed, available: Available, batches: Int, notes: Int }
pub Proposal is Json

fn Needed.total(self) -> Int { @peak + @reserve + @wear }
fn Available.total(self) -> Int { @in_circulation + @ready + @in_transit + @on_order }

// Every note printed or ordered, less those that are destroyed, worn or unsorted.
pub spec fn usable(books: Books, on_order: Int) -> Int {
  books.printed
    + on_order
    - books.destroyed
    - books.vaults.values().sum(vault => vault.worn + vault.unsorted)
}

// `levels` is the projected circulation on each day that the order has to last for.
fn needed_for(levels: [Level], life_days: life.Days, rules: Policy) -> Needed {
  require 1 <= levels.size <= projection.max_days

  claim levels.has(result.peak) and every level in levels { level <= result.peak }

  // The reserve and the wear are each rounded up, by less than one note.
  claim 0 <= result.reserve * 1000 - result.peak * rules.reserve_percent.units < 1000
  claim 0 <= result.wear * life_days - levels.sum() < life_days

  peak = levels.max() else panic("there's a level for today")
  Needed {
    peak,
    reserve: (peak * rules.reserve_percent.units).ceil_div(policy.whole),
    wear: levels.sum().ceil_div(life_days),
  }
}

pub fn propose(
  books: Books,
  on_order: Size,
  levels: [Level],
  life_days: life.Days,
  rules: Policy,
) -> Proposal {
  require 1 <= levels.size <= projection.max_days

  claim result.needed == needed_for(levels, life_days, rules)
  claim result.batches >= 0 and result.notes == result.batches * rules.batch_size

  // Even after all the wear, no day's demand eats into the reserve.
  claim every level in levels {
    usable(books, on_order) + result.notes - result.needed.wear >= level + result.needed.reserve
  }

  // One batch fewer wouldn't do.
  claim result.batches == 0
    or usable(books, on_order) + result.notes - rules.batch_size - result.needed.wear
      < result.needed.peak + result.needed.reserve

  needed = needed_for(levels, life_days, rules)
  vaults = books.vaults.values()
  available = Available {
    in_circulation: books.circulating,
    ready: vaults.sum(vault => Int(vault.ready)),
    in_transit: vaults.sum(vault => Int(vault.in_transit)),
    on_order,
  }

  batches = max(needed.total() - available.total(), 0).ceil_div(rules.batch_size)
  Proposal { needed, available, batches, notes: batches * rules.batch_size }
}
