// How many notes will be in circulation on each day from today through the end of next year.
import sql { Row }
import time { Date }
import ./books { Count }
import ./calendar { count_days, days_after, days_between }
import ./history { History }
import ./policy { Growth, Margin }

// Days on which circulation stands above its ordinary level.
pub data Season { first_day: Date, last_day: Date, uplift_percent: Margin }
pub Season is Row

// A holiday's notes may take this many days after it to come back.
const days_to_return = 14

fn Season.covers(self, day: Date, extra_days: Size) -> Bool {
  @first_day <= day and count_days(@last_day, day) <= extra_days
}

// Where seasons overlap, the highest applies. Each is taken to last `extra_days` longer.
fn uplift_on(seasons: [Season], day: Date, extra_days: Size = 0) -> Margin {
  claim every season in seasons {
    if season.first_day <= day and days_between(season.last_day, day) <= extra_days {
      result >= season.uplift_percent
    }
  }

  claim result == 0 or any season in seasons {
    season.first_day <= day
      and days_between(season.last_day, day) <= extra_days
      and result == season.uplift_percent
  }

  var highest: Margin = 0
  for season in seasons {
    if season.covers(day, extra_days) and season.uplift_percent > highest {
      highest = season.uplift_percent
    }
  }

  highest
}

// Two years have at most this many days.
pub const max_days = 731

pub data Outlook {
  circulating: Count,
  baseline: Count,        // what circulates when there's no holiday
  uplifts: List<Margin>,  // for each day, starting with today
} where 1 <= uplifts.size <= max_days

pub spec fn is_planned_for(day: Date, today: Date) -> Bool {
  today <= day and day.year <= today.year + 1
}

pub fn outlook(circulating: Count, past: History, seasons: [Season], today: Date) -> Outlook {
  claim result.circulating == circulating

  // No more notes are expected back than a recent holiday accounts for, to the nearest note.
  spec recent = uplift_on(seasons, today, extra_days: 14)
  claim (result.baseline + 1) * (1000 + recent.units) > circulating * 1000

  // No uplift is counted twice. Today is only projected above what's out if that starts from the
  // count of an ordinary day. Otherwise the baseline has none of a recent holiday's notes.
  spec is_counted = any index, notes in past.circulation {
    notes == result.baseline and not was_holiday(past, index, seasons)
  }

  claim is_counted or level(result.baseline, 0, 0, result.uplifts[0]) <= circulating
  claim is_counted or every season in seasons {
    if season.may_have_notes_out(today) {
      result.baseline * (1000 + season.uplift_percent.units) <= circulating * 1000
    }
  }

  // The baseline is the latest ordinary day's circulation, if there is one, raised no further than
  // to today's without that holiday.
  spec ordinary = last_ordinary_level(past, seasons) else 0
  claim result.baseline >= ordinary
  claim result.baseline == ordinary or result.baseline * (1000 + recent.units) <= circulating * 1000

  // It has just the days from today through the end of next year, each with its own uplift.
  claim every day: Date {
    (0 <= days_between(today, day) < result.uplifts.size) == is_planned_for(day, today)
  }

  claim every day: Date {
    if is_planned_for(day, today) {
      result.uplifts[days_between(today, day)] == uplift_on(seasons, day)
    }
  }

  last_day = Date { year: today.year + 1, month: 12, day: 31 }
  still_out = uplift_on(seasons, today, days_to_return)
  without_holiday = circulating * policy.whole / (policy.whole + still_out.units)
  Outlook {
    circulating,
    baseline: max(last_ordinary_level(past, seasons) else without_holiday, without_holiday),
    uplifts: today.through(last_day).map(day => uplift_on(seasons, day)),
  }
}

spec fn Season.may_have_notes_out(self, day: Date) -> Bool {
  @first_day <= day and days_between(@last_day, day) <= 14
}

spec fn was_holiday(past: History, index: Int, seasons: [Season]) -> Bool {
  day = time.date_of_epoch_day(time.epoch_day(past.first_day) + index)
  any season in seasons { season.may_have_notes_out(day) }
}

// Projecting from a holiday, or from the days just after it, would count its peak twice.
fn last_ordinary_level(past: History, seasons: [Season]) -> Count? {
  spec days = past.circulation.size
  claim (result is none) == every index in 0..days { was_holiday(past, index, seasons) }
  claim every index, notes in past.circulation {
    if not was_holiday(past, index, seasons)
        and every later in index + 1..days { was_holiday(past, later, seasons) } {
      result == notes
    }
  }

  for index, level in reverse past.circulation {
    day = days_after(past.first_day, index)
    if not seasons.any(season => season.covers(day, days_to_return)) { return level }
  }

  none
}

// The highest growth multiplies circulation by 11 in two years, and the highest uplift by 6.
pub type Level = Int where 0 <= it <= 66 * books.max_notes

// A year has 365 days, and the growth and the uplift are each in thousandths.
pub const parts_of_a_note = 365 * 1000 * 1000

// The notes that are wanted on a day, exactly, in `parts_of_a_note`.
pub spec fn demand(baseline: Int, growth: Growth, days_ahead: Int, uplift: Margin) -> Int {
  baseline * (365 * 1000 + growth.units * days_ahead) * (1000 + uplift.units)
}

// Growth is in a straight line, and the result is rounded up.
pub fn level(baseline: Count, growth: Growth, days_ahead: Int, uplift: Margin) -> Level {
  require 0 <= days_ahead < max_days

  claim 0
    <= result * parts_of_a_note - demand(baseline, growth, days_ahead, uplift)
    < parts_of_a_note

  // Unless circulation is expected to fall, a holiday gets at least its whole uplift.
  claim if growth >= 0 { result * 1000 >= baseline * (1000 + uplift.units) }

  trend = 365 * policy.whole + growth.units * days_ahead
  season = policy.whole + uplift.units
  baseline.mul_div(trend * season, 365 * policy.whole * policy.whole, :ceiling)
    else panic("a Level fits in an Int")
}

pub fn Outlook.levels(self, growth: Growth) -> List<Level> {
  // Nobody plans for fewer notes than are already out.
  claim result.size == @uplifts.size and result[0] >= @circulating

  claim every day, notes in result {
    projected = level(@baseline, growth, day, @uplifts[day])
    notes == if day == 0 { max(projected, @circulating) } else { projected }
  }

  // A day's level is also enough for any smaller holiday that falls on it.
  claim every day, notes in result {
    every uplift: Margin {
      if uplift <= @uplifts[day] {
        notes * parts_of_a_note >= demand(@baseline, growth, day, uplift)
      }
    }
  }

  var levels = List.filled_by(@uplifts.size, day => level(@baseline, growth, day, @uplifts[day]))

  // A holiday may have drawn out more notes than was expected.
  levels[0] = max(levels[0], @circulating)
  levels
}
