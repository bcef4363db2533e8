// A denomination's last year, worked out from the journal.
import sql { Row }
import time { Date }
import server/db { Tx }
import ./access { Economist }
import ./books { Count }
import ./calendar { days_after }
import ./life { Life }
import ./policy { AssumedLife }
import ./starting_stock

pub data History {
  first_day: Date,
  circulation: List<Count>,  // at the end of each day from `first_day`, and so far today
  worn: Count,               // sorted as worn on those days, apart from starting stock
  destroyed: Count,          // on those days, and on any empty ones before them
}

pub fn History.life(self, assumed: AssumedLife) -> Life {
  life.estimate(@circulation, @worn, @destroyed, assumed)
}

data DayTotals is Row { day: Date, circulation_change: Int, worn: Count, destroyed: Count }

// The first of the last 365 days.
pub fn window_start(today: Date) -> Date { days_after(today, 1 - life.window_days) }

pub fn read(
  edit tx: Tx,
  economist: Economist,
  denomination_id: Int,
  circulating: Count,
  today: Date,
) -> History {
  journal = access.live_journal(economist).where("denomination_id = {denomination_id}")

  // Before its opening balance, the journal doesn't know what was circulating.
  opened_on = starting_stock.opening_day(edit tx, journal)
  year_start = window_start(today)
  since = max(year_start, opened_on else year_start)

  stock = starting_stock.deposits(journal, opened_on)
  totals = tx.all<DayTotals>("""
    select day, sum(circulation_change)::bigint as circulation_change,
      coalesce(sum(worn) filter (where deposit_id is null), 0)::bigint as worn,
      coalesce(sum(notes) filter (where kind = 'destruction'), 0)::bigint as destroyed
    from {journal} left join {stock} on deposit_id = settles_id
    where day >= {since} group by day
    """)
  replay(totals, circulating, since, today)
}

// The history begins when notes first circulate, so that a new denomination's is short.
fn replay(totals: [DayTotals], circulating: Count, since: Date, today: Date) -> History {
  by_day = Map.of(totals, each_day => (each_day.day, each_day))
  var level = circulating - totals.sum(each_day => each_day.circulation_change)
  var circulation = List<Count>()
  for day in since.through(today) {
    if by_day.get(day) is some(found) { level += found.circulation_change }
    if level > 0 or not circulation.is_empty() { circulation.push(level) }
  }

  first_day = days_after(today, 1 - circulation.size)

  // These two start on different days on purpose. The life divides the circulation by the worn
  // notes, so both have the same days. The destroyed notes are only shown, and include those of the
  // empty days that the circulation leaves out.
  worn = totals.filter(found => first_day <= found.day <= today).sum(found => Int(found.worn))
  destroyed = totals.filter(found => since <= found.day <= today).sum(found => Int(found.destroyed))
  History { first_day, circulation, worn, destroyed }
}
