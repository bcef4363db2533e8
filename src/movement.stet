// The things that happen to notes, and what each does to the books.
import json { Json }
import sql { Row }
import time { Date }
import ./books { Books, Count, Place, Quantity, Transfer, Vault }

pub type Kind =
  | opening      // Notes that were in circulation or in a vault before the records began.
  | printing     // New notes leave the printer for a branch.
  | shipment     // Ready notes leave one branch for another.
  | arrival      // A printing or a shipment reaches its branch.
  | issue        // Bundles go out to a bank.
  | deposit      // Notes come back from a bank.
  | sorting      // A deposit is divided into reusable and worn notes.
  | destruction  // Worn notes are shredded.

pub Kind is Json
pub Kind is Row

pub data Movement {
  kind: Kind,
  denomination_id: Int,
  day: Date,
  notes: Quantity,
  branch_id: Int? = none,  // For notes that travel, this is where they're going.
  from_branch_id: Int? = none,
  bank_id: Int? = none,
  order_id: Int? = none,    // The print order that a printing fills.
  worn: Count? = none,      // How many of a sorting's notes aren't reusable.
  settles_id: Int? = none,  // What an arrival receives, or a sorting sorts.
}
  where (kind == :opening or branch_id is not none)
    and (kind == :shipment) == (from_branch_id is not none)
    and (kind == :sorting) == (worn is not none)
    and (worn else 0) <= notes

pub Movement is Json
pub Movement is Row

fn Movement.transfers(self) -> List<Transfer> {
  notes = @notes
  branch = @branch_id else return [Transfer { from: :press, to: :circulation, notes }]
  match @kind {
    :opening => [Transfer { from: :press, to: :ready(branch), notes }]
    :printing => [Transfer { from: :press, to: :transit(branch), notes }]
    :shipment => [
      Transfer { from: :ready(@from_branch_id else never), to: :transit(branch), notes },
    ]
    :arrival => [Transfer { from: :transit(branch), to: :ready(branch), notes }]
    :issue => [Transfer { from: :ready(branch), to: :circulation, notes }]
    :deposit => [Transfer { from: :circulation, to: :unsorted(branch), notes }]
    :sorting => {
      worn = @worn else never
      [
        Transfer { from: :unsorted(branch), to: :ready(branch), notes: notes - worn },
        Transfer { from: :unsorted(branch), to: :worn(branch), notes: worn },
      ]
    }
    :destruction => [Transfer { from: :worn(branch), to: :shredder, notes }]
  }
}

pub fn Movement.circulation_change(self) -> Int {
  match @kind {
    :issue => @notes
    :deposit => -@notes
    :opening => if @branch_id is none { @notes } else { 0 }
    :printing | :shipment | :arrival | :sorting | :destruction => 0
  }
}

// The only vault whose ready or worn notes this can change.
pub fn Movement.own_branch(self) -> Int? { @from_branch_id else @branch_id }

// Where an opening's notes are.
pub fn Movement.opened_place(self) -> Place {
  if @branch_id is some(branch) { :ready(branch) } else { :circulation }
}

// Where the notes come from. Like the other specs here, it's written without `transfers`, so that a
// slip there can't change the claims too.
pub spec fn Movement.source(self) -> Place {
  branch = @branch_id else return :press
  match @kind {
    :opening | :printing => :press
    :shipment | :issue => :ready(@from_branch_id else branch)
    :arrival => :transit(branch)
    :deposit => :circulation
    :sorting => :unsorted(branch)
    :destruction => :worn(branch)
  }
}

// Whether each place that this gave notes to still holds that many.
pub spec fn Movement.can_be_taken_back(self, held: Books) -> Bool {
  branch = @branch_id else return @notes <= held.circulating
  (vault, worn) = (held.vault(branch), @worn else 0)
  match @kind {
    :opening | :arrival => @notes <= vault.ready
    :printing | :shipment => @notes <= vault.in_transit
    :issue => @notes <= held.circulating
    :deposit => @notes <= vault.unsorted
    :sorting => @notes - worn <= vault.ready and worn <= vault.worn
    :destruction => @notes <= held.destroyed
  }
}

// If it can't be taken back, this is the place that a refusal names.
pub spec fn Movement.place_in_the_way(self, held: Books) -> Place {
  branch = @branch_id else return :circulation
  match @kind {
    :opening | :arrival => :ready(branch)
    :printing | :shipment => :transit(branch)
    :issue => :circulation
    :deposit => :unsorted(branch)
    :sorting => if held.vault(branch).ready < @notes - (@worn else 0) {
      :ready(branch)
    } else {
      :worn(branch)
    }
    :destruction => :shredder
  }
}

// Whether it's for a cashier of that branch to record.
pub spec fn Movement.is_work_of(self, branch: Int) -> Bool {
  match @kind {
    :opening | :printing => false
    :shipment => @from_branch_id == branch
    :arrival | :issue | :deposit | :sorting | :destruction => @branch_id == branch
  }
}

// These claims say when it succeeds and what it does. The two proofs below it say what follows.
pub fn Movement.applied_to(self, before: Books) -> Books {
  claim succeeds == (@notes <= before.held(@source()))

  // Only ready notes can be issued. The claim above goes by `Books.held`, as the code does, so it
  // wouldn't notice if that counted other notes as ready.
  claim if @kind == :issue and @branch_id is some(branch) {
    succeeds == (@notes <= before.vault(branch).ready)
  }

  // A refusal says what's left there, which for a sorting may be after its reusable notes have
  // gone.
  claim if fails too_few {
    (held, reusable) = (before.held(@source()), @notes - (@worn else 0))
    too_few.place == @source()
      and too_few.held == if held < reusable { held } else { held - reusable }
  }

  claim every place: Place {
    if succeeds {
      result.held(place)
        == before.held(place) + @transfers().sum(transfer => books.gain(transfer, place))
    }
  }

  claim if succeeds {
    result.circulating == before.circulating + @circulation_change()
  }

  var after = copy before
  for transfer in @transfers() { after.apply(transfer) }
  after
}

pub proof fn a_cashier_only_sends_to_others(
  movement: Movement,
  before: Books,
  own: Int,
  other: Int,
) {
  require movement.is_work_of(own) and other != own

  // All that a cashier can do to another branch's vault is to send it notes.
  claim if movement.applied_to(before) returns after {
    (was, now) = (before.vault(other), after.vault(other))
    now.in_transit >= was.in_transit and now == Vault { ..was, in_transit: now.in_transit }
  }

  vault_follows_transfers(movement, before, other)
}

// How notes may come to each place in any one vault, and leave it.
pub proof fn notes_skip_no_stage(movement: Movement, before: Books, after: Books, branch: Int) {
  require movement.applied_to(before) returns applied and identical(applied, after)

  spec kind = movement.kind
  spec was = before.vault(branch)
  spec now = after.vault(branch)
  spec sent_here = if movement.branch_id == branch { movement.notes } else { 0 }
  spec sent_away = if movement.from_branch_id == branch { movement.notes } else { 0 }

  // In transit: notes that are sent go into transit, and the sender's ready notes fall. They only
  // leave transit by arriving where they were sent, and are then ready there alone.
  claim if kind is :printing | :shipment {
    now.in_transit == was.in_transit + sent_here and now.ready == was.ready - sent_away
  }

  claim if kind != :arrival { now.in_transit >= was.in_transit }
  claim if kind == :arrival {
    now.in_transit == was.in_transit - sent_here and now.ready == was.ready + sent_here
  }

  // Unsorted: a deposit makes no note ready. Notes only stop being unsorted by being sorted, and
  // only the reusable ones become ready.
  claim if kind == :deposit { now.ready == was.ready }
  claim if kind != :sorting { now.unsorted >= was.unsorted }
  claim if movement.branch_id == branch and movement.worn is some(worn) {
    now.ready == was.ready + movement.notes - worn
  }

  // Ready: nothing else makes a note ready, but for an opening.
  claim if now.ready > was.ready {
    movement.branch_id == branch and kind is :opening | :arrival | :sorting
  }

  // Worn: these only leave for the shredder.
  claim was.worn - now.worn <= after.destroyed - before.destroyed

  vault_follows_transfers(movement, before, branch)
}

spec fn Movement.gain(self, place: Place) -> Int {
  @transfers().sum(transfer => books.gain(transfer, place))
}

// Spells out what `applied_to` claims of every place, for one vault and the shredder.
proof fn vault_follows_transfers(movement: Movement, before: Books, branch: Int) {
  claim if movement.applied_to(before) returns after {
    after.held(:transit(branch)) == before.held(:transit(branch)) + movement.gain(:transit(branch))
      and after.held(:ready(branch)) == before.held(:ready(branch)) + movement.gain(:ready(branch))
      and after.held(:unsorted(branch))
        == before.held(:unsorted(branch)) + movement.gain(:unsorted(branch))
      and after.held(:worn(branch)) == before.held(:worn(branch)) + movement.gain(:worn(branch))
      and after.held(:shredder) == before.held(:shredder) + movement.gain(:shredder)
  }
}

// Whether every other branch's vault is as it was, but for having fewer notes on their way to it.
pub spec fn only_recalls_from_others(own: Int, before: Books, after: Books) -> Bool {
  every other: Int {
    (was, now) = (before.vault(other), after.vault(other))
    other == own
      or (now.in_transit <= was.in_transit and now == Vault { ..was, in_transit: now.in_transit })
  }
}

// Puts the notes back where they came from, or fails if they've since moved on.
pub fn Movement.undone_from(self, before: Books) -> Books {
  claim succeeds == @can_be_taken_back(before)
  claim if fails too_few {
    too_few.place == @place_in_the_way(before) and too_few.held == before.held(too_few.place)
  }

  claim if succeeds {
    result.circulating == before.circulating - @circulation_change()
  }

  claim every own: Int {
    if succeeds and @is_work_of(own) { only_recalls_from_others(own, before, result) }
  }

  claim every place: Place {
    if succeeds {
      result.held(place)
        == before.held(place) - @transfers().sum(transfer => books.gain(transfer, place))
    }
  }

  var after = copy before
  for transfer in @transfers() { after.apply(transfer.reversed()) }
  after
}

// A mistake that's noticed at once can always be undone, and leaves every place as it was. Nothing
// calls this: it's here to be proved.
pub fn a_void_restores_the_books(movement: Movement, before: Books, place: Place) -> Bool {
  claim succeeds and result

  after = movement.applied_to(before) catch _ { return true }
  movement.undone_from(after).held(place) == before.held(place)
}
