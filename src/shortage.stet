// When a vault would run out of ready notes, if nothing were sent to it.
import ./books { Count }
import ./projection { Outlook }

// What a vault has issued, and what its sortings have found reusable, over some days.
pub data Turnover { issued: Size, reusable: Size, days: Int } where 1 <= days <= 365

// `issued_by_all` is what every vault has issued. A vault meets the same share of a holiday's
// demand as it has met of that.
fn drain(turnover: Turnover, issued_by_all: Size, outlook: Outlook, days_ahead: Int) -> Int {
  require 0 < turnover.issued <= issued_by_all
  require 1 <= days_ahead < outlook.uplifts.size

  // Notes that come back are unsorted at first, so they can only meet the next day's demand.
  paid_out = turnover.issued * days_ahead - turnover.reusable * (days_ahead - 1)

  // Growth is left out, since it's already in the difference between those two rates.
  wanted = projection.level(outlook.baseline, 0, days_ahead, outlook.uplifts[days_ahead])
  holiday_share = max(wanted - outlook.circulating, 0)
      .mul_div(turnover.issued, issued_by_all, :ceiling)
    else panic("a share is no more than the whole")

  paid_out.ceil_div(turnover.days) + holiday_share
}

// Returns 1 if the vault can't meet tomorrow's demand, and none if it lasts through the outlook.
pub fn days_until_short(
  ready: Count,
  turnover: Turnover,
  issued_by_all: Size,
  outlook: Outlook,
) -> Int? {
  require turnover.issued <= issued_by_all

  if turnover.issued == 0 { return none }
  for days_ahead in 1..outlook.uplifts.size {
    if drain(turnover, issued_by_all, outlook, days_ahead) > ready { return days_ahead }
  }

  none
}
