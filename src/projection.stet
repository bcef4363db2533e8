// How many notes will be in circulation on each day from today through the end of next year.
import sql { Row }
import time { Date }
import ./books { Count }
import ./history { History, days_after }
import ./policy { Growth, Margin }

// Days on which circulation stands above its ordinary level.
pub data Season { first_day: Date, last_day: Date, uplift_percent: Margin }
pub Season is Row

fn Season.covers(self, day: Date) -> Bool { @first_day <= day <= @last_day }

// Where seasons overlap, the highest applies.
fn uplift_on(seasons: [Season], day: Date) -> Margin {
  claim every season in seasons {
    if season.first_day <= day <= season.last_day { result >= season.uplift_percent }
  }

  var highest: Margin = 0
  for season in seasons {
    if season.covers(day) and season.uplift_percent > highest { highest = season.uplift_percent }
  }

  highest
}

// Two years have at most this many days.
pub const max_days = 731

pub data Outlook {
  circulating: Count,
  baseline: Count,        // what circulates when there's no holiday
  uplifts: List<Margin>,  // for each day, starting with today
} where 1 <= uplifts.size <= max_days

pub fn outlook(circulating: Count, past: History, seasons: [Season], today: Date) -> Outlook {
  last_day = Date { year: today.year + 1, month: 12, day: 31 }
  Outlook {
    circulating,
    baseline: last_ordinary_level(past, seasons) else circulating,
    uplifts: today.through(last_day).map(day => uplift_on(seasons, day)),
  }
}

// Projecting from the middle of a holiday would count its peak twice.
fn last_ordinary_level(past: History, seasons: [Season]) -> Count? {
  for index, level in reverse past.circulation {
    day = days_after(past.first_day, index)
    if not seasons.any(season => season.covers(day)) { return level }
  }

  none
}

// The highest growth multiplies circulation by 11 in two years, and the highest uplift by 6.
pub type Level = Int where 0 <= it <= 66 * books.max_notes

// Growth is in a straight line, and the result is rounded up.
pub fn level(baseline: Count, growth: Growth, days_ahead: Int, uplift: Margin) -> Level {
  require 0 <= days_ahead < max_days

  // Unless circulation is expected to fall, a holiday gets at least its whole uplift.
  claim if growth >= 0 { result * 1000 >= baseline * (1000 + uplift.units) }

  trend = 365 * policy.whole + growth.units * days_ahead
  season = policy.whole + uplift.units
  baseline.mul_div(trend * season, 365 * policy.whole * policy.whole, :ceiling)
    else panic("a Level fits in an Int")
}

pub fn Outlook.levels(self, growth: Growth) -> List<Level> {
  // Nobody plans for fewer notes than are already out.
  claim result.size == @uplifts.size and result[0] >= @circulating

  var levels = List.filled_by(@uplifts.size, day => level(@baseline, growth, day, @uplifts[day]))

  // A holiday may have drawn out more notes than was expected.
  levels[0] = max(levels[0], @circulating)
  levels
}
