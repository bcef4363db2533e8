// Starting stock is the unsorted and worn notes that the vaults held before the books began. It's
// entered as deposits that are dated on the day of circulation's opening. Sorting those says
// nothing of how fast notes wear out or come back, so the forecasts leave their sortings out.
import sql { Row }
import time { Date }
import server/db { Tx }
import ./access { Journal }

// The day of circulation's opening balance. Here and below, `journal` is one denomination's.
pub fn opening_day(edit tx: Tx, journal: sql.Rows<Journal>) -> Date? {
  tx.one<Date>("""
    select day from {journal} where kind = 'opening' and status = 'done' and branch_id is null
    """)
}

pub data StockDeposit is Row { deposit_id: Int }

// Without an opening, there are none.
pub fn deposits(journal: sql.Rows<Journal>, opened_on: Date?) -> sql.Rows<StockDeposit> {
  "select id as deposit_id from {journal} where kind = 'deposit' and day = {opened_on}"
}
