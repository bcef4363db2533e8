// The report that proposes next year's order for each denomination.
import json { Json }
import time { Date }
import server/db { Tx }
import server/http
import server/verbs { Verbs }
import ./access { Economist }
import ./basis { Basis }
import ./books { Books, Count }
import ./calendar { days_after, days_between }
import ./denominations { Denomination, FaceValue }
import ./history { History }
import ./life { Life }
import ./print_orders
import ./projection { demand, is_planned_for, parts_of_a_note }
import ./proposal { Proposal }
import ./wire

pub fn add_routes(edit router: http.Router<access.Login>) {
  router.query("GET /proposal", show_proposal)
}

data ProposalLine {
  denomination_id: Int,
  face_value: FaceValue,
  life: Life,
  peak_day: Date,
  order: Proposal,
}

data YearProposal is Json { year: Int, items: List<ProposalLine> }

fn show_proposal(economist: Economist, edit tx: Tx) -> YearProposal {
  today = wire.today()
  var items = List<ProposalLine>()
  for denomination in denominations.all(edit tx) {
    own = basis.read(edit tx, economist, denomination.id, today)
    on_order = print_orders.unprinted_through(edit tx, economist, denomination.id, today.year + 1)
    items.push(proposal_line(denomination, own, on_order))
  }

  YearProposal { year: today.year + 1, items }
}

spec fn lacking(needed: proposal.Needed, books: Books, on_order: Int) -> Int {
  max(needed.peak + needed.reserve + needed.wear - proposal.usable(books, on_order), 0)
}

fn proposal_line(denomination: Denomination, given: Basis, on_order: Size) -> ProposalLine {
  spec today = given.today
  spec past = given.past
  spec rules = denomination.policy
  spec growth = rules.yearly_growth_percent
  spec ahead = projection.outlook(given.books.circulating, past, given.holidays, today)

  // The peak is enough for today, for each day through the end of next year, and for each holiday
  // that falls on one of those.
  claim result.order.needed.peak >= given.books.circulating
  claim every day: Date {
    if is_planned_for(day, today) {
      (peak, days) = (result.order.needed.peak * parts_of_a_note, days_between(today, day))
      peak >= demand(ahead.baseline, growth, days, 0) and every holiday in given.holidays {
        if holiday.first_day <= day <= holiday.last_day {
          peak >= demand(ahead.baseline, growth, days, holiday.uplift_percent)
        }
      }
    }
  }

  // It's no more than is projected for the day that's named.
  claim is_planned_for(result.peak_day, today)
    and result.order.needed.peak == ahead.levels(growth)[days_between(today, result.peak_day)]

  claim result.life
    == life.estimate(past.circulation, past.worn, past.destroyed, rules.assumed_life_days)
  claim 0
    <= result.order.needed.wear * result.life.days - ahead.levels(growth).sum()
    < result.life.days
  claim 0
    <= result.order.needed.reserve * 1000 - result.order.needed.peak * rules.reserve_percent.units
    < 1000

  // The order makes up what's lacking, with less than a batch to spare.
  claim result.order.notes == result.order.batches * rules.batch_size
  claim 0
    <= result.order.notes - lacking(result.order.needed, given.books, on_order)
    < rules.batch_size

  policy = denomination.policy
  estimate = given.past.life(policy.assumed_life_days)
  levels = given.outlook().levels(policy.yearly_growth_percent)
  order = proposal.propose(given.books, on_order, levels, estimate.days, policy)
  days_to_peak = levels.find(order.needed.peak) else panic("the peak is one of the levels")

  ProposalLine {
    denomination_id: denomination.id,
    face_value: denomination.face_value,
    life: estimate,
    peak_day: days_after(given.today, days_to_peak),
    order,
  }
}

// The two sets of books and histories may differ in how many of their worn notes are destroyed.
pub proof fn shredding_changes_no_life_or_order(
  denomination: Denomination,
  one: Basis,
  books: Books,
  destroyed: Count,
  on_order: Size,
) {
  require one.books.circulating == books.circulating
  require proposal.usable(one.books, on_order) == proposal.usable(books, on_order)

  spec other = Basis { ..one, books, past: History { ..one.past, destroyed } }
  claim if proposal_line(denomination, one, on_order) returns first
      and proposal_line(denomination, other, on_order) returns second {
    first.life.days == second.life.days and first.order.notes == second.order.notes
  }

  prove one.outlook().baseline == other.outlook().baseline
  prove one.outlook() == other.outlook()
}
