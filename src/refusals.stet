// Whether the books allow a movement or a void, and how much a refusal tells.
import error
import sql { Row }
import ./books { Books, Count, TooFew }
import ./movement { Movement }

// The fewest and the most notes that have circulated since the end of a movement's day, going by
// the end of each day and by now.
pub data Extremes { lowest: Int, highest: Int } where lowest <= highest
pub Extremes is Row

// An impossible history has the number of notes that it would leave in circulation on some day.
pub type Refusal = too_few(TooFew) | impossible_history(Int)

pub fn apply(movement: Movement, before: Books, since: Extremes) -> Books {
  claim succeeds
    == (movement.notes <= before.held(movement.source())
      and stays_possible(since, movement.circulation_change()))
  claim if succeeds { identical(result, movement.applied_to(before)) }

  after = movement.applied_to(before) catch too_few { fail Refusal.too_few(too_few) }
  check_history(since, after.circulating - before.circulating)
  after
}

pub fn undo(movement: Movement, before: Books, since: Extremes) -> Books {
  claim succeeds
    == (movement.can_be_taken_back(before)
      and stays_possible(since, -movement.circulation_change()))
  claim if succeeds { identical(result, movement.undone_from(before)) }

  after = movement.undone_from(before) catch too_few { fail Refusal.too_few(too_few) }
  check_history(since, after.circulating - before.circulating)
  after
}

spec fn stays_possible(since: Extremes, change: Int) -> Bool {
  change == 0 or (since.lowest + change >= 0 and since.highest + change <= books.max_notes)
}

// A change that's dated in the past alters what was circulating on each day since. The forecasts
// read those figures, so they have to stay possible.
fn check_history(since: Extremes, change: Int) {
  if change == 0 { return }
  for notes in [since.lowest + change, since.highest + change] {
    if Count.of(notes) is none { fail Refusal.impossible_history(notes) }
  }
}

// Economists and admins may see every figure.
pub fn Refusal.in_full(self) -> error.Error {
  match self {
    :too_few(too_few) => error.conflict(describe(too_few), code: "too_few_notes")
    :impossible_history(notes) => error.conflict(
      "That would leave {notes} notes in circulation on an earlier day.",
      code: "impossible_history",
    )
  }
}

fn describe(too_few: TooFew) -> error.Sentence {
  held = too_few.held
  match too_few.place {
    :press => "The books only have room for {held} more notes."
    :transit(_) => "Only {held} notes are on their way to that branch."
    :ready(_) => "The vault has only {held} notes ready to issue."
    :unsorted(_) => "The vault has only {held} unsorted notes."
    :worn(_) => "The vault has only {held} worn notes."
    :circulation => "Only {held} notes are in circulation."
    :shredder => "Only {held} notes have been destroyed."
  }
}

// Every refusal that's about circulation reads the same. If today's differed from an earlier day's,
// a cashier could find the figure by backdating deposits, without ever having one recorded.
pub fn Refusal.for_cashier(self, own_branch: Int) -> error.Error {
  if self is :too_few(too_few) and too_few.place.branch() == own_branch { return @in_full() }
  error.conflict(
    "That doesn't fit with the notes that have been in circulation since that day.",
    code: "impossible_circulation",
  )
}

fn told_to_cashier(
  branch: Int,
  movement: Movement,
  before: Books,
  since: Extremes,
) -> error.Error? {
  _ = apply(movement, before, since) catch refusal { return refusal.for_cashier(branch) }
  none
}

// The two sets of books may differ in any way outside the cashier's vault.
pub proof fn a_refusal_hides_other_figures(
  branch: Int,
  movement: Movement,
  one: Books,
  since_one: Extremes,
  other: Books,
  since_other: Extremes,
) {
  require movement.is_work_of(branch) and one.vault(branch) == other.vault(branch)

  spec change = movement.circulation_change()

  // If both refuse it, they do so in the same words.
  claim if told_to_cashier(branch, movement, one, since_one) returns some(in_one)
      and told_to_cashier(branch, movement, other, since_other) returns some(in_other) {
    identical(in_one, in_other)
  }

  // If just one does, that's because it doesn't fit with circulation there.
  claim if told_to_cashier(branch, movement, one, since_one) returns some(_)
      and told_to_cashier(branch, movement, other, since_other) returns none {
    one.circulating + change < 0 or not stays_possible(since_one, change)
  }
}
