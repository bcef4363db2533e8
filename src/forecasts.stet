// The economists' reports. Each reads one snapshot of the database, and saves nothing.
import json { Json }
import time { Date }
import server/db { Tx }
import server/http
import server/verbs { Verbs }
import ./access { Economist }
import ./books { Books, Count, Vault }
import ./calendar { days_after, days_between }
import ./denominations { Denomination, FaceValue }
import ./history { BranchTurnover, History }
import ./holidays
import ./ledger
import ./life { Life }
import ./print_orders
import ./projection { Outlook, Holiday, demand, is_planned_for, parts_of_a_note }
import ./proposal { Proposal }
import ./shortage { is_short_on }
import ./wire

pub fn add_routes(edit router: http.Router<access.Login>) {
  router.query("GET /denominations/:id/life", show_life)
  router.query("GET /proposal", show_proposal)
  router.query("GET /shortages", list_shortages)
}

fn show_life(economist: Economist, edit tx: Tx, id: Int) -> Life {
  policy = denominations.find(edit tx, id).policy
  circulating = ledger.read_books(edit tx, economist, id).circulating
  past = history.read(edit tx, economist, id, circulating, wire.today())
  life.estimate(past.circulation, past.worn, past.destroyed, policy.assumed_life_days)
}

data ProposalLine {
  denomination_id: Int,
  face_value: FaceValue,
  life: Life,
  peak_day: Date,
  order: Proposal,
}

data YearProposal is Json { year: Int, items: List<ProposalLine> }

fn show_proposal(economist: Economist, edit tx: Tx) -> YearProposal {
  today = wire.today()
  var items = List<ProposalLine>()
  for denomination in denominations.all(edit tx) {
    items.push(propose_for(edit tx, economist, denomination, today))
  }

  YearProposal { year: today.year + 1, items }
}

fn propose_for(
  edit tx: Tx,
  economist: Economist,
  denomination: Denomination,
  today: Date,
) -> ProposalLine {
  id = denomination.id
  books = ledger.read_books(edit tx, economist, id)
  past = history.read(edit tx, economist, id, books.circulating, today)
  own_holidays = holidays.of_denomination(edit tx, economist, id)
  on_order = print_orders.outstanding(edit tx, economist, id, today.year + 1)
  proposal_line(denomination, books, past, own_holidays, on_order, today)
}

spec fn lacking(needed: proposal.Needed, books: Books, on_order: Int) -> Int {
  max(needed.peak + needed.reserve + needed.wear - proposal.usable(books, on_order), 0)
}

fn proposal_line(
  denomination: Denomination,
  books: Books,
  past: History,
  own_holidays: [Holiday],
  on_order: Size,
  today: Date,
) -> ProposalLine {
  spec rules = denomination.policy
  spec growth = rules.yearly_growth_percent
  spec ahead = projection.outlook(books.circulating, past, own_holidays, today)

  // The peak is enough for today, for each day through the end of next year, and for each holiday
  // that falls on one of those.
  claim result.order.needed.peak >= books.circulating
  claim every day: Date {
    if is_planned_for(day, today) {
      (peak, days) = (result.order.needed.peak * parts_of_a_note, days_between(today, day))
      peak >= demand(ahead.baseline, growth, days, 0) and every holiday in own_holidays {
        if holiday.first_day <= day <= holiday.last_day {
          peak >= demand(ahead.baseline, growth, days, holiday.uplift_percent)
        }
      }
    }
  }

  // It's no more than is projected for the day that's named.
  claim is_planned_for(result.peak_day, today)
    and result.order.needed.peak == ahead.levels(growth)[days_between(today, result.peak_day)]

  claim result.life
    == life.estimate(past.circulation, past.worn, past.destroyed, rules.assumed_life_days)
  claim 0
    <= result.order.needed.wear * result.life.days - ahead.levels(growth).sum()
    < result.life.days
  claim 0
    <= result.order.needed.reserve * 1000 - result.order.needed.peak * rules.reserve_percent.units
    < 1000

  // The order makes up what's lacking, with less than a batch to spare.
  claim result.order.notes == result.order.batches * rules.batch_size
  claim 0 <= result.order.notes - lacking(result.order.needed, books, on_order) < rules.batch_size

  policy = denomination.policy
  estimate = life.estimate(past.circulation, past.worn, past.destroyed, policy.assumed_life_days)
  outlook = projection.outlook(books.circulating, past, own_holidays, today)
  levels = outlook.levels(policy.yearly_growth_percent)
  order = proposal.propose(books, on_order, levels, estimate.days, policy)
  days_to_peak = levels.find(order.needed.peak) else panic("the peak is one of the levels")

  ProposalLine {
    denomination_id: denomination.id,
    face_value: denomination.face_value,
    life: estimate,
    peak_day: days_after(today, days_to_peak),
    order,
  }
}

// The two sets of books and histories may differ in how many of their worn notes are destroyed.
pub proof fn shredding_changes_no_life_or_order(
  denomination: Denomination,
  one: Books,
  other: Books,
  past: History,
  destroyed: Count,
  own_holidays: [Holiday],
  on_order: Size,
  today: Date,
) {
  require one.circulating == other.circulating
  require proposal.usable(one, on_order) == proposal.usable(other, on_order)

  spec other_past = History { ..past, destroyed }
  claim if proposal_line(denomination, one, past, own_holidays, on_order, today) returns first
      and proposal_line(
        denomination, other, other_past, own_holidays, on_order, today,
      ) returns second {
    first.life.days == second.life.days and first.order.notes == second.order.notes
  }
}

data Shortage {
  short_on: Date,
  branch_id: Int,
  branch: Text,
  denomination_id: Int,
  face_value: FaceValue,
  notes: Vault,
}

data Shortages is Json { items: List<Shortage> }

fn list_shortages(economist: Economist, edit tx: Tx) -> Shortages {
  today = wire.today()
  var items = List<Shortage>()
  for denomination in denominations.all(edit tx) {
    items.append(shortages_of(edit tx, economist, denomination, today))
  }

  Shortages { items: soonest_first(items) }
}

fn soonest_first(items: [Shortage]) -> List<Shortage> {
  claim is_permutation(result, items)
  claim every i in 1..result.size { result[i - 1].short_on <= result[i].short_on }

  items.sorted_by(item => (item.short_on, item.branch_id))
}

fn shortages_of(
  edit tx: Tx,
  economist: Economist,
  denomination: Denomination,
  today: Date,
) -> List<Shortage> {
  // Nothing is read for another denomination.
  claim before ledger.read_books(_, _, asked) { asked == denomination.id }
  claim before history.read(_, _, asked, _, _) { asked == denomination.id }
  claim before holidays.of_denomination(_, _, asked) { asked == denomination.id }
  claim before history.turnovers(_, _, asked, _) { asked == denomination.id }

  // The holidays that were read are the ones that are planned for.
  claim before projection.outlook(_, _, given, _) {
    any holidays.of_denomination(_, _, _) returned own { given == own }
  }

  claim before shortages_among(_, _, _, given, _) {
    any projection.outlook(_, _, _, _) returned own { given == own }
  }

  id = denomination.id
  books = ledger.read_books(edit tx, economist, id)
  past = history.read(edit tx, economist, id, books.circulating, today)
  own_holidays = holidays.of_denomination(edit tx, economist, id)
  branches = history.turnovers(edit tx, economist, id, today)
  outlook = projection.outlook(books.circulating, past, own_holidays, today)
  shortages_among(branches, denomination, books, outlook, today)
}

fn shortages_among(
  branches: [BranchTurnover],
  denomination: Denomination,
  books: Books,
  outlook: Outlook,
  today: Date,
) -> List<Shortage> {
  spec issued = branches.sum(branch => branch.turnover.issued)

  // Each vault whose ready notes would fall short on some day is listed, for that day or sooner.
  claim every branch in branches {
    every day in 1..outlook.uplifts.size {
      if is_short_on(day, books.vault(branch.id).ready, branch.turnover, issued, outlook) {
        any item in result {
          item.branch_id == branch.id and days_between(today, item.short_on) <= day
        }
      }
    }
  }

  // Each one that's listed would be short on the day that's given.
  claim every item in result {
    day = days_between(today, item.short_on)
    any branch in branches {
      item.branch_id == branch.id
        and is_short_on(day, books.vault(branch.id).ready, branch.turnover, issued, outlook)
    }
  }

  issued_by_all = branches.sum(branch => Int(branch.turnover.issued))
  branches.filter_map(branch => {
    vault = books.vault(branch.id)
    days = try shortage.days_until_short(vault.ready, branch.turnover, issued_by_all, outlook)
    Shortage {
      short_on: days_after(today, days),
      branch_id: branch.id,
      branch: branch.name,
      denomination_id: denomination.id,
      face_value: denomination.face_value,
      notes: vault,
    }
  })
}
