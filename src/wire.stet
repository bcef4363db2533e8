// The parts of requests and replies that several routes share.
import error
import json { Json }
import sql { Row }
import time { Date }
import server/owned
import ./books { Quantity }

pub type Name = Text where 1 <= it.char_count() <= 100 and not it.is_blank()

pub data Added is Json, Row { id: Int }

// Reads a list's `after` and `limit` from the query string.
pub type Paging = owned.Wanted<100>

pub fn today() -> Date { time.date(Clock.now()) }

// This catches a mistyped year, and the year 0, which Postgres doesn't have.
const first_year = 1900

pub type Year = Int where first_year <= it <= 9999

pub fn check_day(day: Date) {
  if day.year < first_year { fail error.bad_request("That day is before {first_year}.") }
}

// A movement may be recorded late, but not early.
pub fn check_movement_day(day: Date) {
  if day > today() { fail error.bad_request("That day hasn't come yet.") }
  check_day(day)
}

pub fn day_or_today(sent: Date?) -> Date {
  day = sent else return today()
  check_movement_day(day)
  day
}

// Returns how many notes are in some bundles or batches.
pub fn notes_in(packs: Quantity, pack_size: Quantity) -> Quantity {
  if packs > books.max_notes / pack_size {
    fail error.bad_request("That's more notes than the books can hold.")
  }

  packs * pack_size
}
