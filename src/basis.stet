// What the proposal, the shortages and the supply plan all start from, for one denomination.
import time { Date }
import server/db { Tx }
import ./access { Economist }
import ./books { Books }
import ./history { History }
import ./holidays
import ./ledger
import ./projection { Holiday, Outlook }

pub data Basis { today: Date, books: Books, past: History, holidays: List<Holiday> }

pub fn read(edit tx: Tx, economist: Economist, denomination_id: Int, today: Date) -> Basis {
  books = ledger.read_books(edit tx, economist, denomination_id)
  past = history.read(edit tx, economist, denomination_id, books.circulating, today)
  Basis {
    today,
    books,
    past,
    holidays: holidays.of_denomination(edit tx, economist, denomination_id),
  }
}

pub fn Basis.outlook(self) -> Outlook {
  projection.outlook(@books.circulating, @past, @holidays, @today)
}
