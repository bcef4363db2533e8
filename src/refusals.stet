// Whether the books allow a movement, a void or a correction, and how much a refusal tells.
import error
import sql { Row }
import time { Date }
import ./books { Books, Count, Place, Quantity, TooFew, Transfer }
import ./movement { Movement }

// The fewest and the most notes that a place has held at the end of some days.
pub data Extremes { lowest: Int, highest: Int } where lowest <= highest
pub Extremes is Row

// The fewest notes that a movement's own vault has held. Its other places need no figure, since a
// sorting or an arrival can't be dated before what it settles.
pub data Lows { ready: Int, worn: Int }
pub Lows is Row

// These go by the end of each day from a movement's, and by now.
pub data Since { circulation: Extremes, vault: Lows }

// Each Int is how many notes that place would be left with on an earlier day.
pub type Refusal =
  | too_few(TooFew)
  | ready_overdrawn(Int)
  | worn_overdrawn(Int)
  | impossible_history(Int)

pub fn apply(movement: Movement, before: Books, since: Since) -> Books {
  claim succeeds
    == (movement.notes <= before.held(movement.source())
      and had_enough(movement, since.vault)
      and stays_possible(since.circulation, movement.circulation_change()))
  claim if succeeds { identical(result, movement.applied_to(before)) }

  // A refusal has the right figure, and is about the vault's past before it's about circulation's.
  claim if fails refusal {
    has_enough = movement.notes <= before.held(movement.source())
    match refusal {
      :too_few(too_few) => movement.applied_to(before) fails found and found == too_few
      :ready_overdrawn(left) => has_enough
        and movement.source() is :ready(_)
        and left == since.vault.ready - movement.notes < 0
      :worn_overdrawn(left) => has_enough
        and movement.source() is :worn(_)
        and left == since.vault.worn - movement.notes < 0
      :impossible_history(_) => has_enough and had_enough(movement, since.vault)
    }
  }

  after = movement.applied_to(before) catch too_few { fail Refusal.too_few(too_few) }
  check_lows(movement, since.vault, before, after)
  check_history(since.circulation, after.circulating - before.circulating)
  after
}

pub fn undo(movement: Movement, before: Books, since: Since) -> Books {
  claim succeeds
    == (movement.can_be_taken_back(before)
      and could_do_without(movement, since.vault)
      and stays_possible(since.circulation, -movement.circulation_change()))
  claim if succeeds { identical(result, movement.undone_from(before)) }

  // A refusal is about today's notes first, then the vault's past, and then circulation's.
  claim if fails refusal {
    (is_held, worn) = (movement.can_be_taken_back(before), movement.worn else 0)
    ready = movement.notes - worn
    match refusal {
      :too_few(too_few) => not is_held
        and too_few.place == movement.place_in_the_way(before)
        and too_few.held == before.held(too_few.place)
      :ready_overdrawn(left) => is_held
        and not could_do_without(movement, since.vault)
        and ready > 0
        and left == since.vault.ready - ready < 0
      :worn_overdrawn(left) => is_held
        and worn > 0
        and ready <= max(since.vault.ready, 0)
        and left == since.vault.worn - worn < 0
      :impossible_history(_) => is_held and could_do_without(movement, since.vault)
    }
  }

  after = movement.undone_from(before) catch too_few { fail Refusal.too_few(too_few) }
  check_lows(movement, since.vault, before, after)
  check_history(since.circulation, after.circulating - before.circulating)
  after
}

// What an opening's place gains on the day `on`, if the opening has that count and day instead.
spec fn gained_on(on: Date, opening: Movement, notes: Int, day: Date) -> Int {
  (if day <= on { notes } else { 0 }) - (if opening.day <= on { opening.notes } else { 0 })
}

// Gives an opening another count and day. Only the difference in notes moves, since later movements
// may rest on the others. `since` runs from the later of its two days, and `between` is what its
// place held from the earlier until then.
pub fn correct(
  opening: Movement,
  notes: Quantity,
  day: Date,
  before: Books,
  since: Since,
  between: Extremes?,
) -> Books {
  proved require opening.kind == :opening and (between is none) == (day == opening.day)

  spec gained = notes - opening.notes
  spec gained_between = gained_on(min(day, opening.day), opening, notes, day)
  claim succeeds
    == (before.printed + gained <= books.max_notes
      and if opening.branch_id is some(branch) {
        min(before.vault(branch).ready, since.vault.ready) + gained >= 0
      } else {
        before.circulating + gained >= 0 and stays_possible(since.circulation, gained)
      }
      and if between is some(held) {
        held.lowest + gained_between >= 0
          and (opening.branch_id is not none or stays_possible(held, gained_between))
      })

  // Moving it leaves no day between the two with fewer than no notes.
  claim every on: Date {
    if succeeds and between is some(held) and min(day, opening.day) <= on < max(day, opening.day) {
      held.lowest + gained_on(on, opening, notes, day) >= 0
    }
  }

  // Each place changes by just the difference that the true count would have made at first.
  claim every first: Books {
    every place: Place {
      if succeeds
          and opening.applied_to(first) returns mistyped
          and (Movement { ..opening, notes, day }).applied_to(first) returns intended {
        result.held(place) - before.held(place) == intended.held(place) - mistyped.held(place)
      }
    }
  }

  change = notes - opening.notes
  opened = opening.opened_place()
  difference = Transfer { from: :press, to: opened, notes: change.abs() }
  var after = copy before
  after.apply(if change < 0 { difference.reversed() } else { difference }) catch too_few {
    fail Refusal.too_few(too_few)
  }

  // Between the two days, only the earlier opening counts.
  change_between: Int = if day < opening.day { notes } else { -opening.notes }
  if opened == :circulation {
    check_history(since.circulation, change)
    if between is some(held) { check_history(held, change_between) }
  } else {
    check_ready(since.vault.ready + change)
    if between is some(held) { check_ready(held.lowest + change_between) }
  }

  after
}

fn check_ready(lowest: Int) {
  if lowest < 0 { fail Refusal.ready_overdrawn(lowest) }
}

spec fn had_enough(movement: Movement, lows: Lows) -> Bool {
  match movement.kind {
    :issue | :shipment => movement.notes <= lows.ready
    :destruction => movement.notes <= lows.worn
    :opening | :printing | :arrival | :deposit | :sorting => true
  }
}

spec fn could_do_without(movement: Movement, lows: Lows) -> Bool {
  worn = movement.worn else 0
  match movement.kind {
    :opening | :arrival => movement.branch_id is none or movement.notes <= lows.ready
    :sorting => movement.notes - worn <= max(lows.ready, 0) and worn <= max(lows.worn, 0)
    :printing | :shipment | :issue | :deposit | :destruction => true
  }
}

// An old journal may already have a day below zero, so only a change that takes notes is refused.
fn check_lows(movement: Movement, lows: Lows, before: Books, after: Books) {
  branch = movement.own_branch() else return
  (was, now) = (before.vault(branch), after.vault(branch))
  (ready, worn) = (lows.ready + now.ready - was.ready, lows.worn + now.worn - was.worn)
  if now.ready < was.ready and ready < 0 { fail Refusal.ready_overdrawn(ready) }
  if now.worn < was.worn and worn < 0 { fail Refusal.worn_overdrawn(worn) }
}

spec fn stays_possible(since: Extremes, change: Int) -> Bool {
  change == 0 or (since.lowest + change >= 0 and since.highest + change <= books.max_notes)
}

// A change that's dated in the past alters what was circulating on each day since. The forecasts
// read those figures, so they have to stay possible.
fn check_history(since: Extremes, change: Int) {
  if change == 0 { return }
  for notes in [since.lowest + change, since.highest + change] {
    if Count.of(notes) is none { fail Refusal.impossible_history(notes) }
  }
}

// Economists and admins may see every figure.
pub fn Refusal.in_full(self) -> error.Error {
  match self {
    :too_few(too_few) => error.conflict(describe(too_few), code: "too_few_notes")
    :ready_overdrawn(notes) => error.conflict(
      "That would leave {notes} ready notes in the vault on an earlier day.",
      code: "impossible_history",
    )
    :worn_overdrawn(notes) => error.conflict(
      "That would leave {notes} worn notes in the vault on an earlier day.",
      code: "impossible_history",
    )
    :impossible_history(notes) => error.conflict(
      "That would leave {notes} notes in circulation on an earlier day.",
      code: "impossible_history",
    )
  }
}

fn describe(too_few: TooFew) -> error.Sentence {
  held = too_few.held
  match too_few.place {
    :press => "The books only have room for {held} more notes."
    :transit(_) => "Only {held} notes are on their way to that branch."
    :ready(_) => "The vault has only {held} notes ready to issue."
    :unsorted(_) => "The vault has only {held} unsorted notes."
    :worn(_) => "The vault has only {held} worn notes."
    :circulation => "Only {held} notes are in circulation."
    :shredder => "Only {held} notes have been destroyed."
  }
}

// Every refusal that's about circulation reads the same. If today's differed from an earlier day's,
// a cashier could find the figure by backdating deposits, without ever having one recorded.
pub fn Refusal.for_cashier(self, own_branch: Int) -> error.Error {
  if self is :too_few(too_few) and too_few.place.branch() == own_branch { return @in_full() }
  if self is :ready_overdrawn(_) | :worn_overdrawn(_) { return @in_full() }
  error.conflict(
    "That doesn't fit with the notes that have been in circulation since that day.",
    code: "impossible_circulation",
  )
}

fn told_to_cashier(branch: Int, movement: Movement, before: Books, since: Since) -> error.Error? {
  _ = apply(movement, before, since) catch refusal { return refusal.for_cashier(branch) }
  none
}

// The two sets of books may differ in any way outside the cashier's vault.
pub proof fn a_refusal_hides_other_figures(
  branch: Int,
  movement: Movement,
  one: Books,
  since_one: Since,
  other: Books,
  since_other: Since,
) {
  require movement.is_work_of(branch) and one.vault(branch) == other.vault(branch)
  require since_one.vault == since_other.vault

  spec change = movement.circulation_change()

  // If both refuse it, they do so in the same words.
  claim if told_to_cashier(branch, movement, one, since_one) returns some(in_one)
      and told_to_cashier(branch, movement, other, since_other) returns some(in_other) {
    identical(in_one, in_other)
  }

  // If just one does, that's because it doesn't fit with circulation there.
  claim if told_to_cashier(branch, movement, one, since_one) returns some(_)
      and told_to_cashier(branch, movement, other, since_other) returns none {
    one.circulating + change < 0 or not stays_possible(since_one.circulation, change)
  }
}

fn told_of_void(branch: Int, movement: Movement, before: Books, since: Since) -> error.Error? {
  _ = undo(movement, before, since) catch refusal { return refusal.for_cashier(branch) }
  none
}

// The same holds for a void.
pub proof fn a_refused_void_hides_other_figures(
  branch: Int,
  movement: Movement,
  one: Books,
  since_one: Since,
  other: Books,
  since_other: Since,
) {
  require movement.is_work_of(branch) and one.vault(branch) == other.vault(branch)
  require since_one.vault == since_other.vault

  // The database keeps a pending shipment's notes in transit, and a destruction's destroyed.
  require if movement.kind is :shipment | :destruction {
    movement.can_be_taken_back(one) and movement.can_be_taken_back(other)
  }

  spec change = -movement.circulation_change()

  claim if told_of_void(branch, movement, one, since_one) returns some(in_one)
      and told_of_void(branch, movement, other, since_other) returns some(in_other) {
    identical(in_one, in_other)
  }

  claim if told_of_void(branch, movement, one, since_one) returns some(_)
      and told_of_void(branch, movement, other, since_other) returns none {
    one.circulating + change < 0 or not stays_possible(since_one.circulation, change)
  }
}
