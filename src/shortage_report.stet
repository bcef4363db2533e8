// The report on which vaults would run short, soonest first.
import json { Json }
import time { Date }
import server/db { Tx }
import server/http
import server/verbs { Verbs }
import ./access { Economist }
import ./basis
import ./books { Books, Vault }
import ./calendar { days_after, days_between }
import ./denominations { Denomination, FaceValue }
import ./history
import ./holidays
import ./ledger
import ./projection { Outlook }
import ./shortage { is_short_on }
import ./trade { Trade }
import ./wire

pub fn add_routes(edit router: http.Router<access.Login>) {
  router.query("GET /shortages", list_shortages)
}

data Shortage {
  short_on: Date,
  branch_id: Int,
  branch: Text,
  denomination_id: Int,
  face_value: FaceValue,
  notes: Vault,
}

data Shortages is Json { items: List<Shortage> }

fn list_shortages(economist: Economist, edit tx: Tx) -> Shortages {
  today = wire.today()
  var items = List<Shortage>()
  for denomination in denominations.all(edit tx) {
    items.append(shortages_of(edit tx, economist, denomination, today))
  }

  Shortages { items: soonest_first(items) }
}

fn soonest_first(items: [Shortage]) -> List<Shortage> {
  claim is_permutation(result, items)
  claim every i in 1..result.size { result[i - 1].short_on <= result[i].short_on }

  items.sorted_by(item => (item.short_on, item.branch_id))
}

fn shortages_of(
  edit tx: Tx,
  economist: Economist,
  denomination: Denomination,
  today: Date,
) -> List<Shortage> {
  // Nothing is read for another denomination.
  claim before ledger.read_books(_, _, asked) { asked == denomination.id }
  claim before history.read(_, _, asked, _, _) { asked == denomination.id }
  claim before holidays.of_denomination(_, _, asked) { asked == denomination.id }
  claim before trade.read(_, _, asked, _) { asked == denomination.id }

  // The holidays that were read are the ones that are planned for.
  claim before projection.outlook(_, _, given, _) {
    any holidays.of_denomination(_, _, _) returned own { given == own }
  }

  claim before shortages_among(_, _, _, given, _) {
    any projection.outlook(_, _, _, _) returned own { given == own }
  }

  own = basis.read(edit tx, economist, denomination.id, today)
  traded = trade.read(edit tx, economist, denomination.id, today)
  shortages_among(traded, denomination, own.books, own.outlook(), today)
}

fn shortages_among(
  traded: Trade,
  denomination: Denomination,
  books: Books,
  outlook: Outlook,
  today: Date,
) -> List<Shortage> {
  spec issued = traded.branches.sum(branch => branch.turnover.issued)

  // Each vault whose ready notes would fall short on some day is listed, for that day or sooner.
  claim every branch in traded.branches {
    every day in 1..outlook.uplifts.size {
      if is_short_on(day, books.vault(branch.id).ready, branch.turnover, issued, outlook) {
        any item in result {
          item.branch_id == branch.id and days_between(today, item.short_on) <= day
        }
      }
    }
  }

  // Each one that's listed would be short on the day that's given.
  claim every item in result {
    day = days_between(today, item.short_on)
    any branch in traded.branches {
      item.branch_id == branch.id
        and is_short_on(day, books.vault(branch.id).ready, branch.turnover, issued, outlook)
    }
  }

  traded.branches.filter_map(branch => {
    vault = books.vault(branch.id)
    days =
      try shortage.days_until_short(vault.ready, branch.turnover, traded.issued_by_all, outlook)
    Shortage {
      short_on: days_after(today, days),
      branch_id: branch.id,
      branch: branch.name,
      denomination_id: denomination.id,
      face_value: denomination.face_value,
      notes: vault,
    }
  })
}
