// The calendar of holidays. Each has its own dates, since many move from year to year.
import error
import json { Json }
import sql { Row }
import time { Date }
import server/db { Page, Tx }
import server/http { Created }
import server/row
import server/verbs { Verbs }
import ./access { Economist }
import ./denominations
import ./policy { Margin }
import ./projection { Holiday }
import ./wire { Added, Name, Paging }

pub fn add_routes(edit router: http.Router<access.Login>) {
  router.change("POST /holidays", add)
  router.read("GET /holidays", list)
  router.change("DELETE /holidays/:id", remove)
}

// Without a denomination, it applies to them all.
data NewHoliday is Json {
  name: Name,
  denomination_id: Int?,
  first_day: Date,
  last_day: Date,
  uplift_percent: Margin,
}

data CalendarEntry is Json, Row {
  id: Int,
  name: Text,
  denomination_id: Int?,
  first_day: Date,
  last_day: Date,
  uplift_percent: Margin,
}

fn add(economist: Economist, edit tx: Tx, new: NewHoliday) -> Created<Added> {
  wire.check_day(new.first_day)
  if new.last_day < new.first_day { fail error.bad_request("It ends before it starts.") }
  if new.denomination_id is some(id) { _ = denominations.find(edit tx, id) }

  Created(row.required(tx.execute_one<Added>("""
    insert into {access.holidays(economist)}
      (name, denomination_id, first_day, last_day, uplift_percent)
    values
      ({new.name}, {new.denomination_id}, {new.first_day}, {new.last_day}, {new.uplift_percent})
    returning id
    """)))
}

fn list(economist: Economist, paging: Paging) -> Page<CalendarEntry> {
  db.page<CalendarEntry>(access.holidays(economist), "first_day, id", paging.page())
}

fn remove(economist: Economist, edit tx: Tx, id: Int) {
  tx.must_change("delete from {access.holidays(economist)} where id = {id}")
}

// Returns the denomination's own holidays, and those that are for all.
pub fn of_denomination(edit tx: Tx, economist: Economist, denomination_id: Int) -> List<Holiday> {
  tx.all<Holiday>("""
    select first_day, last_day, uplift_percent from {access.holidays(economist)}
    where denomination_id is null or denomination_id = {denomination_id}
    """)
}
