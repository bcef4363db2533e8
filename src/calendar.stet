// Counting days.
import time { Date }

pub fn days_after(day: Date, days: Int) -> Date {
  day.plus_days(days) else panic("today is years away from the ends of the calendar")
}

// It's negative if `to` is the earlier.
pub fn count_days(from: Date, to: Date) -> Int {
  claim result == days_between(from, to)

  to.day_number() - from.day_number()
}

// The same count for claims, which don't share the code's.
pub spec fn days_between(from: Date, to: Date) -> Int { time.epoch_day(to) - time.epoch_day(from) }
