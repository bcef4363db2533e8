// How many notes will be in circulation on each day from today through the end of next year.
import sql { Row }
import time { Date }
import ./books { Count }
import ./calendar { count_days, days_after, days_between }
import ./history { History }
import ./policy { Growth, Margin }

// Days on which circulation stands above its ordinary level.
pub data Holiday { first_day: Date, last_day: Date, uplift_percent: Margin }
pub Holiday is Row

fn Holiday.falls_on(self, day: Date) -> Bool { @first_day <= day <= @last_day }

// A holiday's notes may take this many days after it to come back.
const days_to_return = 14

fn Holiday.has_notes_out_on(self, day: Date) -> Bool {
  @first_day <= day and count_days(@last_day, day) <= days_to_return
}

// The same rule for claims, which don't share the code's.
spec fn Holiday.may_have_notes_out(self, day: Date) -> Bool {
  @first_day <= day and days_between(@last_day, day) <= 14
}

// How far above the baseline a day is projected to be.
fn uplift_on(holidays: [Holiday], day: Date) -> Margin {
  claim every holiday in holidays {
    if holiday.first_day <= day <= holiday.last_day { result >= holiday.uplift_percent }
  }

  claim result == 0 or any holiday in holidays {
    holiday.first_day <= day <= holiday.last_day and result == holiday.uplift_percent
  }

  highest_uplift(holidays, holiday => holiday.falls_on(day))
}

// How far above the baseline today's circulation may be, for a holiday that's under way or has just
// ended. This only decides where the projection starts.
fn recent_uplift(holidays: [Holiday], today: Date) -> Margin {
  claim every holiday in holidays {
    if holiday.may_have_notes_out(today) { result >= holiday.uplift_percent }
  }

  claim result == 0 or any holiday in holidays {
    holiday.may_have_notes_out(today) and result == holiday.uplift_percent
  }

  highest_uplift(holidays, holiday => holiday.has_notes_out_on(today))
}

// Where holidays overlap, their uplifts don't add up.
fn highest_uplift(holidays: [Holiday], applies: fn(Holiday) -> Bool) -> Margin {
  var highest: Margin = 0
  for holiday in holidays {
    if applies(holiday) and holiday.uplift_percent > highest { highest = holiday.uplift_percent }
  }

  highest
}

// Two years have at most this many days.
pub const max_days = 731

pub data Outlook {
  circulating: Count,
  baseline: Count,        // what circulates when there's no holiday
  uplifts: List<Margin>,  // for each day, starting with today
} where 1 <= uplifts.size <= max_days

pub spec fn is_planned_for(day: Date, today: Date) -> Bool {
  today <= day and day.year <= today.year + 1
}

pub fn outlook(circulating: Count, past: History, holidays: [Holiday], today: Date) -> Outlook {
  claim result.circulating == circulating

  // No more notes are expected back than a recent holiday accounts for, to the nearest note.
  spec recent = recent_uplift(holidays, today)
  claim (result.baseline + 1) * (1000 + recent.units) > circulating * 1000

  // No uplift is counted twice. Today is only projected above what's out if that starts from the
  // count of an ordinary day. Otherwise the baseline has none of a recent holiday's notes.
  spec is_counted = any index, notes in past.circulation {
    notes == result.baseline and not was_holiday(past, index, holidays)
  }

  claim is_counted or level(result.baseline, 0, 0, result.uplifts[0]) <= circulating
  claim is_counted or every holiday in holidays {
    if holiday.may_have_notes_out(today) {
      result.baseline * (1000 + holiday.uplift_percent.units) <= circulating * 1000
    }
  }

  // The baseline is the latest ordinary day's circulation, if there is one, raised no further than
  // to today's without that holiday.
  spec ordinary = last_ordinary_level(past, holidays) else 0
  claim result.baseline >= ordinary
  claim result.baseline == ordinary or result.baseline * (1000 + recent.units) <= circulating * 1000

  // It has just the days from today through the end of next year, each with its own uplift.
  claim every day: Date {
    (0 <= days_between(today, day) < result.uplifts.size) == is_planned_for(day, today)
  }

  claim every day: Date {
    if is_planned_for(day, today) {
      result.uplifts[days_between(today, day)] == uplift_on(holidays, day)
    }
  }

  last_day = Date { year: today.year + 1, month: 12, day: 31 }
  Outlook {
    circulating,
    baseline: find_baseline(circulating, past, holidays, today),
    uplifts: today.through(last_day).map(day => uplift_on(holidays, day)),
  }
}

// The latest ordinary day may be long ago, so this is never less than today's circulation without a
// recent holiday's notes.
fn find_baseline(circulating: Count, past: History, holidays: [Holiday], today: Date) -> Count {
  uplift = recent_uplift(holidays, today)
  without_holiday = circulating * policy.whole / (policy.whole + uplift.units)
  ordinary = last_ordinary_level(past, holidays) else return without_holiday
  max(ordinary, without_holiday)
}

spec fn was_holiday(past: History, index: Int, holidays: [Holiday]) -> Bool {
  day = time.date_of_epoch_day(time.epoch_day(past.first_day) + index)
  any holiday in holidays { holiday.may_have_notes_out(day) }
}

// Projecting from a holiday, or from the days just after it, would count its peak twice.
fn last_ordinary_level(past: History, holidays: [Holiday]) -> Count? {
  spec days = past.circulation.size
  claim (result is none) == every index in 0..days { was_holiday(past, index, holidays) }
  claim every index, notes in past.circulation {
    if not was_holiday(past, index, holidays)
        and every later in index + 1..days { was_holiday(past, later, holidays) } {
      result == notes
    }
  }

  for index, level in reverse past.circulation {
    day = days_after(past.first_day, index)
    if not holidays.any(holiday => holiday.has_notes_out_on(day)) { return level }
  }

  none
}

// The highest growth multiplies circulation by 11 in two years, and the highest uplift by 6.
pub type Level = Int where 0 <= it <= 66 * books.max_notes

// A year has 365 days, and the growth and the uplift are each in thousandths.
pub const parts_of_a_note = 365 * 1000 * 1000

// The notes that are wanted on a day, exactly, in `parts_of_a_note`.
pub spec fn demand(baseline: Int, growth: Growth, days_ahead: Int, uplift: Margin) -> Int {
  baseline * (365 * 1000 + growth.units * days_ahead) * (1000 + uplift.units)
}

// Growth is in a straight line, and the result is rounded up.
pub fn level(baseline: Count, growth: Growth, days_ahead: Int, uplift: Margin) -> Level {
  require 0 <= days_ahead < max_days

  claim 0
    <= result * parts_of_a_note - demand(baseline, growth, days_ahead, uplift)
    < parts_of_a_note

  // Unless circulation is expected to fall, a holiday gets at least its whole uplift.
  claim if growth >= 0 { result * 1000 >= baseline * (1000 + uplift.units) }

  trend = 365 * policy.whole + growth.units * days_ahead
  with_uplift = policy.whole + uplift.units
  baseline.mul_div(trend * with_uplift, 365 * policy.whole * policy.whole, :ceiling)
    else panic("a Level fits in an Int")
}

pub fn Outlook.levels(self, growth: Growth) -> List<Level> {
  // Nobody plans for fewer notes than are already out.
  claim result.size == @uplifts.size and result[0] >= @circulating

  claim every day, notes in result {
    projected = level(@baseline, growth, day, @uplifts[day])
    notes == if day == 0 { max(projected, @circulating) } else { projected }
  }

  // A day's level is also enough for any smaller holiday that falls on it.
  claim every day, notes in result {
    every uplift: Margin {
      if uplift <= @uplifts[day] {
        notes * parts_of_a_note >= demand(@baseline, growth, day, uplift)
      }
    }
  }

  var levels = List.filled_by(@uplifts.size, day => level(@baseline, growth, day, @uplifts[day]))

  // A holiday may have drawn out more notes than was expected.
  levels[0] = max(levels[0], @circulating)
  levels
}
