// What places held on past days, worked back from today's books through the journal. A change
// that's dated in the past alters every day since, so refusals.stet judges it by these figures.
import sql { Row }
import time { Date }
import server/db { Tx }
import server/row
import ./access { Journal }
import ./books { Books, Vault }
import ./movement { Movement }

// The places whose past can stand in a change's way: circulation, and the ready and worn notes in
// the movement's own vault. Its other notes can't, since a sorting or an arrival is never dated
// before what it settles.
pub type Tracked = circulation | ready | worn

// The fewest and the most notes that a place held.
pub data Extremes { lowest: Int, highest: Int } where lowest <= highest

// What each place held at the end of some days in a row. If they run through today, that includes
// what it holds now.
pub data Period { first_day: Date, circulation: Extremes, ready: Extremes, worn: Extremes }

pub fn Period.held(self, place: Tracked) -> Extremes {
  match place {
    :circulation => @circulation
    :ready => @ready
    :worn => @worn
  }
}

// The days from a movement's through today.
pub fn since(edit tx: Tx, journal: sql.Rows<Journal>, movement: Movement, now: Books) -> Period {
  read(edit tx, journal, movement, now, movement.day, until: none)
}

// Whether these are the days that correcting an opening can change, latest first. If its day moves,
// they're those from the later of its two days, and then those on which only the earlier counts.
pub spec fn are_periods_of_correction(periods: [Period], old_day: Date, new_day: Date) -> Bool {
  periods.size == (if old_day == new_day { 1 } else { 2 })
    and periods[0].first_day == max(old_day, new_day)
    and periods[periods.size - 1].first_day == min(old_day, new_day)
}

pub fn of_correction(
  edit tx: Tx,
  journal: sql.Rows<Journal>,
  opening: Movement,
  now: Books,
  new_day: Date,
) -> List<Period> {
  claim if succeeds { are_periods_of_correction(result, opening.day, new_day) }

  (earlier, later) = (min(opening.day, new_day), max(opening.day, new_day))
  latest = read(edit tx, journal, opening, now, later, until: none)
  if earlier == later { return [latest] }
  [latest, read(edit tx, journal, opening, now, earlier, until: later)]
}

// What a movement adds to its own vault's ready notes, and to its worn ones.
const ready_change: Sql = """
  case
    when kind in ('opening', 'arrival') then notes
    when kind = 'sorting' then notes - worn
    when kind in ('issue', 'shipment') then -notes
    else 0 end
  """

const worn_change: Sql = """
  case when kind = 'sorting' then worn when kind = 'destruction' then -notes else 0 end
  """

type Condition = sql.Fragment<Journal>

// None of these is ever null, but the check of the SQL can't tell that `min` has a row to go by.
data Figures is Row {
  least_circulating: Int?,
  most_circulating: Int?,
  least_ready: Int?,
  most_ready: Int?,
  least_worn: Int?,
  most_worn: Int?,
}

// Reads the days from `first_day` that are before `until`, or through today if that's none. Other
// movements wait meanwhile, so it makes one pass, over just the places that `movement` can change.
// Any other place gets today's figure.
fn read(
  edit tx: Tx,
  journal: sql.Rows<Journal>,
  movement: Movement,
  now: Books,
  first_day: Date,
  until: Date?,
) -> Period {
  vault = if movement.own_branch() is some(id) { now.vault(id) } else { Vault {} }
  reads_circulation = movement.circulation_change() != 0

  // A printing or a deposit changes no vault's ready or worn notes.
  branch_id = if movement.kind is :printing | :deposit { none } else { movement.own_branch() }
  if not reads_circulation and branch_id is none {
    return Period {
      first_day,
      circulation: extremes(now.circulating, now.circulating),
      ready: extremes(vault.ready, vault.ready),
      worn: extremes(vault.worn, vault.worn),
    }
  }

  // Postgres plans each of these choices as a statement of its own, which a parameter would
  // prevent.
  var in_circulation: Condition = "false", in_vault: Condition = "false"
  if reads_circulation { in_circulation = "circulation_change <> 0" }
  if branch_id is some(id) { in_vault = "coalesce(from_branch_id, branch_id) = {id}" }

  // Taking away the changes from a day on gives what was held at the end of the day before. The row
  // that changes nothing gives the period's last day a figure, even if no movement follows it.
  found = row.required(tx.one<Figures>("""
    select
      min(circulating)::bigint as least_circulating, max(circulating)::bigint as most_circulating,
      min(ready)::bigint as least_ready, max(ready)::bigint as most_ready,
      min(worn)::bigint as least_worn, max(worn)::bigint as most_worn
    from (
      select day, {now.circulating} - sum(circulating) over from_then_on as circulating,
        {vault.ready} - sum(ready) over from_then_on as ready,
        {vault.worn} - sum(worn) over from_then_on as worn
      from (
        select day, sum(circulation_change) filter (where {in_circulation}) as circulating,
          sum({ready_change}) filter (where {in_vault}) as ready,
          sum({worn_change}) filter (where {in_vault}) as worn
        from {journal}
        where denomination_id = {movement.denomination_id} and day > {first_day}
          and ({in_circulation} or ({in_vault} and kind <> 'deposit')) and status <> 'void'
        group by day
        union all select coalesce({until}::date, 'infinity'), 0, 0, 0) changes
      window from_then_on as (order by day desc)) day_before
    where day <= coalesce({until}::date, 'infinity')
    """))

  Period {
    first_day,
    circulation: extremes(found.least_circulating, found.most_circulating),
    ready: extremes(found.least_ready, found.most_ready),
    worn: extremes(found.least_worn, found.most_worn),
  }
}

fn extremes(least: Int?, most: Int?) -> Extremes {
  (some(lowest), some(highest)) = (least, most) else panic("a period's last day has a figure")
  Extremes { lowest, highest }
}
