// What each vault has issued and sorted in the last year, which gives it its rates.
import sql { Row }
import time { Date }
import server/db { Tx }
import ./access { Economist }
import ./history
import ./shortage { Turnover }
import ./starting_stock

pub data BranchTurnover is Row { id: Int, name: Text, turnover: Turnover }

// It has each branch that has issued or sorted some notes in the last year.
pub type Trade { pub readonly branches: List<BranchTurnover>, pub readonly issued_by_all: Size }
  claim @issued_by_all == @branches.sum(branch => branch.turnover.issued)

// A vault that traded before the last year has all of its days. Any other's run from its first
// issue or sorting, so that a new branch's rates aren't spread over the time before it opened.
pub fn read(edit tx: Tx, economist: Economist, denomination_id: Int, today: Date) -> Trade {
  journal = access.live_journal(economist).where("denomination_id = {denomination_id}")
  stock = starting_stock.deposits(journal, starting_stock.opening_day(edit tx, journal))
  trade = journal.where("""
    kind in ('issue', 'sorting')
      and not exists (select from {stock} where deposit_id = movement.settles_id)
    """)
  year_start = history.window_start(today)
  branches = tx.all<BranchTurnover>("""
    select branch.id, branch.name, issued, reusable,
      {today}::date + 1 - greatest({year_start}::date,
        (select day from {trade} where branch_id = totals.branch_id order by day limit 1)) as days
    from (
      select branch_id,
        coalesce(sum(notes) filter (where kind = 'issue'), 0)::bigint as issued,
        coalesce(sum(notes - worn) filter (where kind = 'sorting'), 0)::bigint as reusable
      from {trade} where day between {year_start} and {today}
      group by branch_id) totals
    join {access.branches()} on branch.id = totals.branch_id
    """)
  Trade { branches, issued_by_all: branches.sum(branch => Int(branch.turnover.issued)) }
}
