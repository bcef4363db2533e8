// When a vault would run out of ready notes, if nothing were sent to it.
import ./books { Count }
import ./projection { Outlook }

// What a vault has issued, and what its sortings have found reusable, over some days.
pub data Turnover { issued: Size, reusable: Size, days: Int } where 1 <= days <= 365

// Returns the notes that a vault must have had in order to meet a day's demand. `issued_by_all` is
// what every vault has issued. A vault meets the same share of a holiday as it has met of that.
pub fn drain(turnover: Turnover, issued_by_all: Size, outlook: Outlook, days_ahead: Int) -> Int {
  require turnover.issued <= issued_by_all
  require 1 <= days_ahead < outlook.uplifts.size

  claim every ready: Int {
    if turnover.issued > 0 {
      (result > ready) == is_short_on(days_ahead, ready, turnover, issued_by_all, outlook)
    }
  }

  claim if turnover.issued == 0 { result == 0 }

  if turnover.issued == 0 { return 0 }

  // Notes that come back are unsorted at first, so they can only meet the next day's demand.
  paid_out = turnover.issued * days_ahead - turnover.reusable * (days_ahead - 1)

  // Growth is left out, since it's already in the difference between those two rates.
  wanted = projection.level(outlook.baseline, 0, days_ahead, outlook.uplifts[days_ahead])
  holiday_share = max(wanted - outlook.circulating, 0)
      .mul_div(turnover.issued, issued_by_all, :ceiling)
    else panic("a share is no more than the whole")

  paid_out.ceil_div(turnover.days) + holiday_share
}

// The vault's share of the notes that a day's holiday has still to draw out, in whole notes.
spec fn kept_for_holiday(
  turnover: Turnover,
  issued_by_all: Int,
  outlook: Outlook,
  day: Int,
) -> Int {
  require issued_by_all > 0 and 0 <= day < outlook.uplifts.size

  wanted = (outlook.baseline * (1000 + outlook.uplifts[day].units)).ceil_div(1000)
  (max(wanted - outlook.circulating, 0) * turnover.issued).ceil_div(issued_by_all)
}

// Whether the issues through that day, and its holiday, come to more than the notes that are ready
// now or sorted by the day before.
pub spec fn is_short_on(
  day: Int,
  ready: Int,
  turnover: Turnover,
  issued_by_all: Int,
  outlook: Outlook,
) -> Bool {
  if not (1 <= day < outlook.uplifts.size and 0 < turnover.issued <= issued_by_all) { return false }
  spare = ready - kept_for_holiday(turnover, issued_by_all, outlook, day)
  turnover.issued * day > spare * turnover.days + turnover.reusable * (day - 1)
}

// Returns 1 if the vault can't meet tomorrow's demand, and none if it lasts through the outlook.
pub fn days_until_short(
  ready: Count,
  turnover: Turnover,
  issued_by_all: Size,
  outlook: Outlook,
) -> Int? {
  require turnover.issued <= issued_by_all

  // The warning is never false, late or missing.
  claim if result is some(day) { is_short_on(day, ready, turnover, issued_by_all, outlook) }
  claim every day in 1..(result else outlook.uplifts.size) {
    not is_short_on(day, ready, turnover, issued_by_all, outlook)
  }

  // Notes that have yet to come back never hide that a vault lacks one day's issues.
  claim if outlook.uplifts.size > 1 and ready * turnover.days < turnover.issued { result == 1 }

  if turnover.issued == 0 { return none }
  for days_ahead in 1..outlook.uplifts.size {
    if drain(turnover, issued_by_all, outlook, days_ahead) > ready { return days_ahead }
  }

  none
}

pub proof fn more_ready_notes_never_bring_a_shortage_forward(
  fewer: Count,
  more: Count,
  turnover: Turnover,
  issued_by_all: Size,
  outlook: Outlook,
) {
  require fewer <= more and turnover.issued <= issued_by_all

  claim if days_until_short(more, turnover, issued_by_all, outlook) is some(later) {
    days_until_short(fewer, turnover, issued_by_all, outlook) is some(sooner) and sooner <= later
  }
}
