// How long a denomination's notes last. If N notes circulate and W wear out each day, a note
// lasts N / W days on average.
import json { Json }
import ./books { Count }
import ./policy { AssumedLife }

// A whole year takes in every season once.
pub const window_days = 365

// A shorter record says little about the rate.
const fewest_days = 90

pub type Days = Int where 1 <= it <= window_days * books.max_notes
pub type Source = measured | assumed

pub data Life {
  days: Days,
  source: Source,
  days_observed: Int,
  notes_worn: Count,
  notes_destroyed: Count,
}

pub Life is Json

// `circulation` has a figure for each day of the period in which `worn` notes were sorted as worn.
// They're then bound for the shredder, so `destroyed` is only shown.
pub fn estimate(circulation: [Count], worn: Count, destroyed: Count, assumed: AssumedLife) -> Life {
  require circulation.size <= window_days

  claim (result.source == :measured) == (circulation.size >= 90 and worn > 0)
  claim if result.source == :assumed { result.days == assumed }

  // A measured life is rounded down to whole days, but not to zero.
  claim if result.source == :measured {
    circulation.sum() < (result.days + 1) * worn
      and (result.days == 1 or result.days * worn <= circulation.sum())
  }

  is_measurable = circulation.size >= fewest_days and worn > 0
  Life {
    days: if is_measurable { max(circulation.sum() / worn, 1) } else { assumed },
    source: if is_measurable { :measured } else { :assumed },
    days_observed: circulation.size,
    notes_worn: worn,
    notes_destroyed: destroyed,
  }
}
