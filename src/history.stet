// A denomination's last year, worked out from the journal.
import sql { Row }
import time { Date }
import server/db { Tx }
import ./access { Economist }
import ./books { Count }
import ./calendar { days_after }
import ./life
import ./shortage { Turnover }
import ./starting_stock

pub data History {
  first_day: Date,
  circulation: List<Count>,  // at the end of each day from `first_day`, and so far today
  worn: Count,               // sorted as worn on those days, apart from starting stock
  destroyed: Count,          // on those days, and on any empty ones before them
}

data DayTotals is Row { day: Date, circulation_change: Int, worn: Count, destroyed: Count }

fn window_start(today: Date) -> Date { days_after(today, 1 - life.window_days) }

pub fn read(
  edit tx: Tx,
  economist: Economist,
  denomination_id: Int,
  circulating: Count,
  today: Date,
) -> History {
  journal = access.live_journal(economist).where("denomination_id = {denomination_id}")

  // Before its opening balance, the journal doesn't know what was circulating.
  opened_on = starting_stock.opening_day(edit tx, journal)
  year_start = window_start(today)
  since = max(year_start, opened_on else year_start)

  stock = starting_stock.deposits(journal, opened_on)
  totals = tx.all<DayTotals>("""
    select day, sum(circulation_change)::bigint as circulation_change,
      coalesce(sum(worn) filter (where deposit_id is null), 0)::bigint as worn,
      coalesce(sum(notes) filter (where kind = 'destruction'), 0)::bigint as destroyed
    from {journal} left join {stock} on deposit_id = settles_id
    where day >= {since} group by day
    """)
  replay(totals, circulating, since, today)
}

// The history begins when notes first circulate, so that a new denomination's is short.
fn replay(totals: [DayTotals], circulating: Count, since: Date, today: Date) -> History {
  by_day = Map.of(totals, each_day => (each_day.day, each_day))
  var level = circulating - totals.sum(each_day => each_day.circulation_change)
  var circulation = List<Count>()
  for day in since.through(today) {
    if by_day.get(day) is some(found) { level += found.circulation_change }
    if level > 0 or not circulation.is_empty() { circulation.push(level) }
  }

  first_day = days_after(today, 1 - circulation.size)

  // These two start on different days on purpose. The life divides the circulation by the worn
  // notes, so both have the same days. The destroyed notes are only shown, and include those of the
  // empty days that the circulation leaves out.
  worn = totals.filter(found => first_day <= found.day <= today).sum(found => Int(found.worn))
  destroyed = totals.filter(found => since <= found.day <= today).sum(found => Int(found.destroyed))
  History { first_day, circulation, worn, destroyed }
}

pub data BranchTurnover is Row { id: Int, name: Text, turnover: Turnover }

// A vault that traded before the last year has all of its days. Any other's run from its first
// issue or sorting, so that a new branch's rates aren't spread over the time before it opened.
pub fn turnovers(
  edit tx: Tx,
  economist: Economist,
  denomination_id: Int,
  today: Date,
) -> List<BranchTurnover> {
  journal = access.live_journal(economist).where("denomination_id = {denomination_id}")
  stock = starting_stock.deposits(journal, starting_stock.opening_day(edit tx, journal))
  trade = journal.where("""
    kind in ('issue', 'sorting')
      and not exists (select from {stock} where deposit_id = movement.settles_id)
    """)
  year_start = window_start(today)
  tx.all<BranchTurnover>("""
    select branch.id, branch.name, issued, reusable,
      {today}::date + 1 - greatest({year_start}::date,
        (select day from {trade} where branch_id = totals.branch_id order by day limit 1)) as days
    from (
      select branch_id,
        coalesce(sum(notes) filter (where kind = 'issue'), 0)::bigint as issued,
        coalesce(sum(notes - worn) filter (where kind = 'sorting'), 0)::bigint as reusable
      from {trade} where day between {year_start} and {today}
      group by branch_id) totals
    join {access.branches()} on branch.id = totals.branch_id
    """)
}
