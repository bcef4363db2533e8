// How long a denomination's notes last. If N notes circulate and D are destroyed each day, a note
// lasts N / D days on average.
import json { Json }
import ./books { Count }
import ./policy { AssumedLife }

// A whole year takes in every season once.
pub const window_days = 365

// Worn notes are shredded in occasional lots, so a shorter record says little about the rate.
const fewest_days = 90

pub type Days = Int where 1 <= it <= window_days * books.max_notes
pub type Source = measured | assumed

pub data Life { days: Days, source: Source, days_observed: Int, notes_destroyed: Count }
pub Life is Json

// `circulation` has a figure for each day of the period in which `destroyed` notes were shredded.
pub fn estimate(circulation: [Count], destroyed: Count, assumed: AssumedLife) -> Life {
  require circulation.size <= window_days

  claim (result.source == :measured) == (circulation.size >= 90 and destroyed > 0)
  claim if result.source == :assumed { result.days == assumed }

  // A measured life is rounded down to whole days, but not to zero.
  claim if result.source == :measured {
    circulation.sum() < (result.days + 1) * destroyed
      and (result.days == 1 or result.days * destroyed <= circulation.sum())
  }

  is_measurable = circulation.size >= fewest_days and destroyed > 0
  Life {
    days: if is_measurable { max(circulation.sum() / destroyed, 1) } else { assumed },
    source: if is_measurable { :measured } else { :assumed },
    days_observed: circulation.size,
    notes_destroyed: destroyed,
  }
}
