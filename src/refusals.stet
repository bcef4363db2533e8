// Whether the books allow a movement, a void or a correction, and how much a refusal tells.
import error
import time { Date }
import ./books { Books, Place, Quantity, TooFew, Transfer }
import ./movement { Movement }
import ./past { Extremes, Period, Tracked, are_periods_of_correction }

pub type Refusal =
  | too_few(TooFew)                   // A place hasn't enough notes now.
  | impossible_history(Tracked, Int)  // It would be left with that many on an earlier day.

pub fn apply(movement: Movement, before: Books, since: Period) -> Books {
  claim succeeds
    == (movement.notes <= before.held(movement.source())
      and had_enough(movement, since)
      and stays_possible(since.circulation, movement.circulation_change()))
  claim if succeeds { identical(result, movement.applied_to(before)) }

  // A refusal has the right figure, and is about the vault's past before it's about circulation's.
  claim if fails refusal {
    has_enough = movement.notes <= before.held(movement.source())
    match refusal {
      :too_few(too_few) => movement.applied_to(before) fails found and found == too_few
      :impossible_history(:ready, left) => has_enough
        and movement.source() is :ready(_)
        and left == since.ready.lowest - movement.notes < 0
      :impossible_history(:worn, left) => has_enough
        and movement.source() is :worn(_)
        and left == since.worn.lowest - movement.notes < 0
      :impossible_history(:circulation, _) => has_enough and had_enough(movement, since)
    }
  }

  after = movement.applied_to(before) catch too_few { fail Refusal.too_few(too_few) }
  check_days_since(movement, since, before, after)
  after
}

pub fn undo(movement: Movement, before: Books, since: Period) -> Books {
  claim succeeds
    == (movement.can_be_taken_back(before)
      and could_do_without(movement, since)
      and stays_possible(since.circulation, -movement.circulation_change()))
  claim if succeeds { identical(result, movement.undone_from(before)) }

  // A refusal is about today's notes first, then the vault's past, and then circulation's.
  claim if fails refusal {
    (is_held, worn) = (movement.can_be_taken_back(before), movement.worn else 0)
    ready = movement.notes - worn
    match refusal {
      :too_few(too_few) => not is_held
        and too_few.place == movement.place_in_the_way(before)
        and too_few.held == before.held(too_few.place)
      :impossible_history(:ready, left) => is_held
        and not could_do_without(movement, since)
        and ready > 0
        and left == since.ready.lowest - ready < 0
      :impossible_history(:worn, left) => is_held
        and worn > 0
        and ready <= max(since.ready.lowest, 0)
        and left == since.worn.lowest - worn < 0
      :impossible_history(:circulation, _) => is_held and could_do_without(movement, since)
    }
  }

  after = movement.undone_from(before) catch too_few { fail Refusal.too_few(too_few) }
  check_days_since(movement, since, before, after)
  after
}

// What an opening's place gains on the day `on`, if the opening has that count and day instead.
spec fn gained_on(on: Date, opening: Movement, notes: Int, day: Date) -> Int {
  (if day <= on { notes } else { 0 }) - (if opening.day <= on { opening.notes } else { 0 })
}

// Gives an opening another count and day. Only the difference in notes moves, since later movements
// may rest on the others.
pub fn correct(
  opening: Movement,
  notes: Quantity,
  day: Date,
  before: Books,
  periods: [Period],
) -> Books {
  proved require opening.kind == :opening and are_periods_of_correction(periods, opening.day, day)

  spec gained = notes - opening.notes
  spec held_now = if opening.branch_id is some(branch) {
    before.vault(branch).ready
  } else {
    before.circulating
  }

  claim succeeds
    == (before.printed + gained <= books.max_notes
      and held_now + gained >= 0
      and every period in periods {
        gained_then = gained_on(period.first_day, opening, notes, day)
        if opening.branch_id is none {
          stays_possible(period.circulation, gained_then)
        } else {
          period.ready.lowest + gained_then >= 0
        }
      })

  // Moving it leaves no day between the two with fewer than no notes.
  claim every on: Date {
    if succeeds and min(day, opening.day) <= on < max(day, opening.day) {
      held = if opening.branch_id is none { periods[1].circulation } else { periods[1].ready }
      held.lowest + gained_on(on, opening, notes, day) >= 0
    }
  }

  // Each place changes by just the difference that the true count would have made at first.
  claim every first: Books {
    every place: Place {
      if succeeds
          and opening.applied_to(first) returns mistyped
          and (Movement { ..opening, notes, day }).applied_to(first) returns intended {
        result.held(place) - before.held(place) == intended.held(place) - mistyped.held(place)
      }
    }
  }

  change = notes - opening.notes
  opened = opening.opened_place()
  difference = Transfer { from: :press, to: opened, notes: change.abs() }
  var after = copy before
  after.apply(if change < 0 { difference.reversed() } else { difference }) catch too_few {
    fail Refusal.too_few(too_few)
  }

  // Each opening counts from its own day on.
  for period in periods {
    added: Int = if day <= period.first_day { notes } else { 0 }
    removed: Int = if opening.day <= period.first_day { opening.notes } else { 0 }
    check_past(if opened == :circulation { :circulation } else { :ready }, period, added - removed)
  }

  after
}

spec fn had_enough(movement: Movement, since: Period) -> Bool {
  match movement.kind {
    :issue | :shipment => movement.notes <= since.ready.lowest
    :destruction => movement.notes <= since.worn.lowest
    :opening | :printing | :arrival | :deposit | :sorting => true
  }
}

spec fn could_do_without(movement: Movement, since: Period) -> Bool {
  worn = movement.worn else 0
  match movement.kind {
    :opening | :arrival => movement.branch_id is none or movement.notes <= since.ready.lowest
    :sorting =>
      movement.notes - worn <= max(since.ready.lowest, 0) and worn <= max(since.worn.lowest, 0)
    :printing | :shipment | :issue | :deposit | :destruction => true
  }
}

spec fn stays_possible(since: Extremes, change: Int) -> Bool {
  change == 0 or (since.lowest + change >= 0 and since.highest + change <= books.max_notes)
}

fn check_days_since(movement: Movement, since: Period, before: Books, after: Books) {
  // An old journal may already have a day below zero, so a vault is only refused if it loses notes.
  if movement.own_branch() is some(branch) {
    (was, now) = (before.vault(branch), after.vault(branch))
    if now.ready < was.ready { check_past(:ready, since, now.ready - was.ready) }
    if now.worn < was.worn { check_past(:worn, since, now.worn - was.worn) }
  }

  check_past(:circulation, since, after.circulating - before.circulating)
}

// Refuses a change that would leave a place below zero on one of a period's days. The forecasts
// read each day's circulation as a Count, so that can't go over the limit either.
fn check_past(place: Tracked, period: Period, change: Int) {
  if place == :circulation and change == 0 { return }

  held = period.held(place)
  for notes in [held.lowest + change, held.highest + change] {
    if notes < 0 or (place == :circulation and notes > books.max_notes) {
      fail Refusal.impossible_history(place, notes)
    }
  }
}

// Economists and admins may see every figure.
pub fn Refusal.in_full(self) -> error.Error {
  match self {
    :too_few(too_few) => error.conflict(describe(too_few), code: "too_few_notes")
    :impossible_history(place, notes) =>
      error.conflict(describe_past(place, notes), code: "impossible_history")
  }
}

fn describe_past(place: Tracked, notes: Int) -> error.Sentence {
  match place {
    :circulation => "That would leave {notes} notes in circulation on an earlier day."
    :ready => "That would leave {notes} ready notes in the vault on an earlier day."
    :worn => "That would leave {notes} worn notes in the vault on an earlier day."
  }
}

fn describe(too_few: TooFew) -> error.Sentence {
  held = too_few.held
  match too_few.place {
    :press => "The books only have room for {held} more notes."
    :transit(_) => "Only {held} notes are on their way to that branch."
    :ready(_) => "The vault has only {held} notes ready to issue."
    :unsorted(_) => "The vault has only {held} unsorted notes."
    :worn(_) => "The vault has only {held} worn notes."
    :circulation => "Only {held} notes are in circulation."
    :shredder => "Only {held} notes have been destroyed."
  }
}

// Every refusal that's about circulation reads the same. If today's differed from an earlier day's,
// a cashier could find the figure by backdating deposits, without ever having one recorded.
pub fn Refusal.for_cashier(self, own_branch: Int) -> error.Error {
  if self is :too_few(too_few) and too_few.place.branch() == own_branch { return @in_full() }
  if self is :impossible_history(:ready | :worn, _) { return @in_full() }
  error.conflict(
    "That doesn't fit with the notes that have been in circulation since that day.",
    code: "impossible_circulation",
  )
}

fn told_to_cashier(branch: Int, movement: Movement, before: Books, since: Period) -> error.Error? {
  _ = apply(movement, before, since) catch refusal { return refusal.for_cashier(branch) }
  none
}

// The two sets of books may differ in any way outside the cashier's vault.
pub proof fn a_refusal_hides_other_figures(
  branch: Int,
  movement: Movement,
  one: Books,
  since_one: Period,
  other: Books,
  since_other: Period,
) {
  require movement.is_work_of(branch) and one.vault(branch) == other.vault(branch)
  require since_one.ready.lowest == since_other.ready.lowest
  require since_one.worn.lowest == since_other.worn.lowest

  spec change = movement.circulation_change()

  // If both refuse it, they do so in the same words.
  claim if told_to_cashier(branch, movement, one, since_one) returns some(in_one)
      and told_to_cashier(branch, movement, other, since_other) returns some(in_other) {
    identical(in_one, in_other)
  }

  // If just one does, that's because it doesn't fit with circulation there.
  claim if told_to_cashier(branch, movement, one, since_one) returns some(_)
      and told_to_cashier(branch, movement, other, since_other) returns none {
    one.circulating + change < 0 or not stays_possible(since_one.circulation, change)
  }
}

fn told_of_void(branch: Int, movement: Movement, before: Books, since: Period) -> error.Error? {
  _ = undo(movement, before, since) catch refusal { return refusal.for_cashier(branch) }
  none
}

// The same holds for a void.
pub proof fn a_refused_void_hides_other_figures(
  branch: Int,
  movement: Movement,
  one: Books,
  since_one: Period,
  other: Books,
  since_other: Period,
) {
  require movement.is_work_of(branch) and one.vault(branch) == other.vault(branch)
  require since_one.ready.lowest == since_other.ready.lowest
  require since_one.worn.lowest == since_other.worn.lowest

  // The database keeps a pending shipment's notes in transit, and a destruction's destroyed.
  require if movement.kind is :shipment | :destruction {
    movement.can_be_taken_back(one) and movement.can_be_taken_back(other)
  }

  spec change = -movement.circulation_change()

  claim if told_of_void(branch, movement, one, since_one) returns some(in_one)
      and told_of_void(branch, movement, other, since_other) returns some(in_other) {
    identical(in_one, in_other)
  }

  claim if told_of_void(branch, movement, one, since_one) returns some(_)
      and told_of_void(branch, movement, other, since_other) returns none {
    one.circulating + change < 0 or not stays_possible(since_one.circulation, change)
  }
}
