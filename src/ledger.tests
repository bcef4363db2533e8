import json
import keys
import random
import server/scenarios { Reply, wait }
import ./books
import ./life { Life }
import ./movement { Kind }
import ./scene { Staff, created, open_for_business, with_server }

with scenarios
with Keys, keys.KeyChecks = scene.secrets()

test "a movement that's sent without a day is dated today" {
  with_server(() => {
    Staff { eve, ann, bo } = open_for_business()
    _ = created(scene.place_order(eve, 2027, batches: 1))
    for (client, path, body) in [
      (eve, "/openings", `{"denomination_id":1,"branch_id":2,"notes":5}`),
      (eve, "/printings", `{"order_id":1,"to_branch_id":2,"notes":5}`),
      (bo, "/arrivals", `{"movement_id":4}`),
      (bo, "/deposits", `{"denomination_id":1,"bank_id":1,"notes":5}`),
      (bo, "/sortings", `{"deposit_id":6,"reusable":3,"worn":2}`),
      (bo, "/destructions", `{"denomination_id":1,"notes":2}`),
      (ann, "/issues", `{"denomination_id":1,"bank_id":1,"bundles":1}`),
      (ann, "/shipments", `{"denomination_id":1,"to_branch_id":2,"notes":5}`),
    ] {
      expect client.post(path, body).text_at("movement.day") == "2027-03-01"
    }
  })
}

test "notes can't have come back before they went out" {
  with_server(() => {
    ann = open_for_business().ann
    issue_id = created(scene.issue(ann, bundles: 5, day: "2027-02-10"))
    expect scene.deposit(ann, 1, day: "2025-12-31").contains("impossible_circulation")
    expect scene.deposit(ann, 10_001, day: "2027-02-09").contains("impossible_circulation")
    _ = created(scene.deposit(ann, 10_001, day: "2027-02-10"))

    _ = created(scene.issue(ann, bundles: 5))
    refusal = scene.void(issue_id)
    expect refusal.contains("impossible_history") and refusal.contains("leave -1 notes")
  })
}

test "a late entry can't draw on notes that were still unsorted on its day" {
  with_server(() => {
    bo = open_for_business().bo
    deposit_id = created(scene.deposit(bo, 500, day: "2027-02-01"))
    _ = created(scene.sort(bo, deposit_id, reusable: 400, worn: 100, day: "2027-02-20"))
    expect scene.issue(bo, bundles: 3, day: "2027-02-19").contains("leave -300 ready notes")
    expect scene.destroy(bo, 100, day: "2026-02-20").contains("leave -100 worn notes")
    _ = created(scene.issue(bo, bundles: 4, day: "2027-02-20"))
    _ = created(scene.destroy(bo, 100, day: "2027-02-20"))
  })
}

test "a void can't leave an issue that was made from unsorted notes" {
  with_server(() => {
    staff = open_for_business()
    deposit_id = created(scene.deposit(staff.bo, 100, day: "2027-02-01"))
    sorting_id = created(scene.sort(staff.bo, deposit_id, 100, worn: 0, day: "2027-02-01"))
    _ = created(scene.issue(staff.bo, bundles: 1, day: "2027-02-02"))
    _ = created(scene.receive(staff.bo, created(scene.ship(staff.ann, 2, notes: 500))))
    expect scene.void(sorting_id).contains("leave -100 ready notes")
  })
}

test "a vault's past is worked back through every kind of movement, of that denomination alone" {
  with_server(() => {
    Staff { eve, ann, bo } = open_for_business()
    _ = created(scene.add_denomination(eve, 50))
    _ = created(scene.add_opening(eve, 77, branch_id: 2, denomination_id: 2))
    _ = created(scene.add_opening(eve, 900, branch_id: 2))
    _ = created(scene.print_notes(eve, created(scene.place_order(eve, 2027, batches: 1)), 11))
    _ = created(scene.receive(bo, created(scene.ship(ann, to_branch_id: 2, notes: 30))))
    _ = created(scene.ship(bo, to_branch_id: 1, notes: 7))
    _ = created(scene.issue(bo, bundles: 2))
    expect scene.void(created(scene.issue(bo, bundles: 1))).status() == 200
    _ = created(scene.sort(bo, created(scene.deposit(bo, 90)), reusable: 50, worn: 40))
    _ = created(scene.destroy(bo, 15))

    // All of that was today, so yesterday the vault was empty.
    expect scene.issue(bo, bundles: 1, day: "2027-02-28").contains("leave -100 ready notes")
    expect scene.destroy(bo, 1, day: "2027-02-28").contains("leave -1 worn notes")
  })
}

// ## A plain model
// It keeps only the journal, and allows whatever leaves that making sense as a whole.

data Line {
  id: Int = 0,
  kind: Kind,
  branch: Int,  // It's 0 for circulation's opening. A shipment comes from the other branch.
  days_ago: Int,
  notes: Int,
  worn: Int = 0,
  settles: Int? = none,
  is_recorded_today: Bool = true,
}

fn Line.settled_id(self) -> Int { @settles else panic("it's an arrival or a sorting") }

fn total(lines: [Line], kind: Kind, branch: Int? = none) -> Int {
  lines
    .filter(line => line.kind == kind and (branch is none or branch == line.branch))
    .sum(line => line.notes)
}

fn printed(lines: [Line]) -> Int { total(lines, :opening) + total(lines, :printing) }

fn circulating(lines: [Line], days_ago: Int) -> Int {
  by_then = lines.filter(line => line.days_ago >= days_ago)
  total(by_then, :opening, 0) + total(by_then, :issue) - total(by_then, :deposit)
}

// Returns the notes that are in transit, ready, unsorted and worn.
fn vault_counts(lines: [Line], at: Int) -> List<Int> {
  worn = lines.filter(line => line.branch == at).sum(line => line.worn)
  gained = total(lines, :opening, at) + total(lines, :arrival, at) + total(lines, :sorting, at)
  [
    total(lines, :printing, at) + total(lines, :shipment, at) - total(lines, :arrival, at),
    gained - worn - total(lines, :issue, at) - total(lines, :shipment, 3 - at),
    total(lines, :deposit, at) - total(lines, :sorting, at),
    worn - total(lines, :destruction, at),
  ]
}

fn was_any_place_overdrawn(lines: [Line], days_ago: Int) -> Bool {
  by_then = lines.filter(line => line.days_ago >= days_ago)
  circulating(lines, days_ago) < 0
    or (vault_counts(by_then, 1) + vault_counts(by_then, 2)).any(notes => notes < 0)
}

fn makes_sense(lines: [Line]) -> Bool {
  if printed(lines) > books.max_notes { return false }
  lines.all(line => not was_any_place_overdrawn(lines, line.days_ago)) and lines.all(line => {
    id = line.settles else return true
    lines.count(other => other.settles == id) == 1
      and lines.any(settled => settled.id == id and settled.days_ago >= line.days_ago)
  })
}

fn life_of(lines: [Line]) -> Life {
  opened = lines.first_where(line => line.branch == 0)?.days_ago
  on_record = min((opened else 364) + 1, 365)
  levels = List.filled_by(on_record, days_ago => circulating(lines, days_ago))
  days_observed = (levels.find_last_where(notes => notes > 0) else -1) + 1

  // A sorting of starting stock isn't trade.
  trade = lines.filter(
    line => not lines.any(sorted => sorted.id == line.settles and sorted.days_ago == opened)
  )
  worn = trade.filter(line => line.days_ago < days_observed).sum(line => line.worn)
  is_measured = days_observed >= 90 and worn > 0
  Life {
    days: if is_measured { max(levels.sum() / worn, 1) } else { 1000 },
    source: if is_measured { :measured } else { :assumed },
    days_observed,
    notes_worn: worn,
    notes_destroyed: total(lines.filter(line => line.days_ago < on_record), :destruction),
  }
}

// The days fall on and around that of the opening balances, and the start of the last year.
fn random_line(edit rng: random.Rng, lines: [Line]) -> Line {
  days_ago = [0, 0, 1, 200, 364, 365, 424, 425][rng.below(8)]
  sent = lines.filter(line => line.kind is :deposit | :shipment | :printing)
  if rng.below(3) == 0 and rng.choice(sent.last_items(3)) is some(line) {
    settling = Line {
      ..line,
      id: 0,
      kind: :arrival,
      days_ago,
      settles: line.id,
      is_recorded_today: true,
    }

    if line.kind != :deposit { return settling }
    return Line { ..settling, kind: :sorting, worn: line.notes * rng.below(5) / 4 }
  }

  Line {
    kind: [Kind.issue, :deposit, :destruction, :shipment, :printing][rng.below(5)],
    branch: 1 + rng.below(2),
    days_ago,
    notes: [100, 500, 2000, 5000][rng.below(4)],
  }
}

fn send(staff: Staff, line: Line) -> Reply {
  cashiers = [staff.ann, staff.bo]
  (here, there) = (cashiers[line.branch - 1], cashiers[2 - line.branch])
  day = scene.days_ago(line.days_ago)
  match line.kind {
    :issue => scene.issue(here, line.notes / 100, day)
    :deposit => scene.deposit(here, line.notes, day)
    :destruction => scene.destroy(here, line.notes, day)
    :shipment => scene.ship(there, line.branch, line.notes, day)
    :printing => scene.print_notes(staff.eve, order_id: 1, line.notes, line.branch, day)
    :arrival => scene.receive(here, line.settled_id(), day)
    :sorting => scene.sort(here, line.settled_id(), line.notes - line.worn, line.worn, day)
    :opening => panic("the scene has recorded those")
  }
}

fn expect_figures(staff: Staff, lines: [Line]) {
  position = staff.eve.get("/denominations/1/position")
  expect position.int_at("printed") == printed(lines)
  expect position.int_at("in_circulation") == circulating(lines, 0)
  expect position.int_at("destroyed") == total(lines, :destruction)
  expect staff.eve.get("/denominations/1/life").body == json.encode(life_of(lines))

  vaults = staff.eve.get("/vaults")
  for i in 0..vaults.int_at("items.size") {
    expect ["in_transit", "ready", "unsorted", "worn"].map(
      name => vaults.int_at("items.{i}.notes.{name}")
    ) == vault_counts(lines, vaults.int_at("items.{i}.branch_id"))
  }
}

// Tries the counts on each side of the fewest and the most that an opening could have had, and then
// an ordinary one. A new day is on or beside some movement's.
fn correct_an_opening(edit rng: random.Rng, edit lines: List<Line>, is_redated: Bool) {
  var opening = copy (rng.choice(lines.filter(line => line.kind == :opening)) else return)
  at = lines.find(opening) else panic("it's one of the lines")
  var new_day: Text? = none
  if is_redated {
    opening.days_ago = max(lines[rng.below(lines.size)].days_ago + rng.below(3) - 1, 0)
    new_day = scene.days_ago(opening.days_ago)
  }

  var amended = copy lines
  amended[at] = opening
  held = amended.filter(line => line.days_ago <= opening.days_ago).map(line => {
    if opening.branch == 0 { return circulating(amended, line.days_ago) }
    vault_counts(amended.filter(other => other.days_ago >= line.days_ago), opening.branch)[1]
  })

  fewest = opening.notes - (held.min() else panic("its own day is one of those"))
  most = opening.notes + books.max_notes - printed(lines)
  for notes in [fewest - 1, fewest, most + 1, most, fewest + [0, 2000, 10_000][rng.below(3)]] {
    amended[at].notes = notes
    reply = scene.correct(lines[at].id, notes, new_day)
    if not (1 <= notes <= books.max_notes) {
      expect reply.status() == 400
    } else if makes_sense(amended) {
      amended[at].id = created(reply)
      lines = copy amended
    } else {
      expect reply.status() == 409
    }
  }
}

fn record_a_line(edit rng: random.Rng, staff: Staff, edit lines: List<Line>) {
  line = random_line(edit rng, lines)
  reply = send(staff, line)
  if makes_sense(lines + [line]) {
    lines.push(Line { ..line, id: created(reply) })
  } else {
    expect reply.status() == 409
  }
}

const openings: List<Line> = [
  Line { id: 1, kind: :opening, branch: 0, days_ago: 424, notes: 10_000 },
  Line { id: 2, kind: :opening, branch: 1, days_ago: 424, notes: 2000 },
]

test "the server takes just the movements, voids and corrections that a plain journal does" (
  seed: u32,
) {
  set_time_limit(120s)
  with_server(() => {
    staff = open_for_business()
    _ = created(scene.place_order(staff.eve, 2027, batches: 1000))
    var rng = random.new(seed)
    var lines = copy openings
    for step in 1..=60 {
      if rng.below(4) == 0 and rng.choice(lines.last_items(6))?.id is some(id) {
        rest = lines.filter(line => line.id != id)
        expect scene.void(id).status() == if makes_sense(rest) { 200 } else { 409 }
        if makes_sense(rest) { lines = rest }
      } else {
        record_a_line(edit rng, staff, edit lines)
      }

      if step % 10 is 5 | 9 {
        correct_an_opening(edit rng, edit lines, is_redated: step % 10 == 9)
      }

      if step % 10 == 0 { expect_figures(staff, lines) }
    }
  })
}

fn life_and_order(staff: Staff) -> (Int, Text) {
  days = staff.eve.get("/denominations/1/life").int_at("days")
  (days, staff.eve.get("/proposal").json_at("items.0.order"))
}

test "recording or voiding a destruction never changes the life's days, or the order" (seed: u32) {
  set_time_limit(120s)
  with_server(() => {
    staff = open_for_business()
    _ = created(scene.place_order(staff.eve, 2029, batches: 1000))
    var rng = random.new(seed)
    var lines = copy openings
    for _ in 0..30 { record_a_line(edit rng, staff, edit lines) }

    before = life_and_order(staff)
    for line in lines.filter(line => line.kind == :destruction) {
      expect scene.void(line.id).status() == 200
      expect life_and_order(staff) == before
    }

    for line in lines.filter(line => line.worn > 0) {
      (days_ago, notes) = (rng.below(line.days_ago + 1), 1 + rng.below(line.worn))
      _ = created(send(staff, Line { kind: :destruction, branch: line.branch, days_ago, notes }))
      expect life_and_order(staff) == before
    }
  })
}

// Returns the status of a void by a cashier of the branch `at`.
fn void_status(lines: [Line], line: Line, at: Int) -> Int {
  if line.branch != at and line.kind != :shipment { return 404 }
  if line.kind is :opening | :printing { return 403 }

  is_unsorted = line.kind == :deposit and not lines.any(other => other.settles == line.id)
  if not (line.is_recorded_today or is_unsorted) { return 409 }
  if not makes_sense(lines.filter(other => other.id != line.id)) { return 409 }
  if line.kind == :shipment and line.branch == at { 403 } else { 200 }
}

test "as days pass, cashiers can void just what a plain journal lets them" (seed: u32) {
  set_time_limit(120s)
  with_server(() => {
    staff = open_for_business()
    _ = created(scene.place_order(staff.eve, 2027, batches: 1000))
    var rng = random.new(seed)
    var lines = copy openings
    for step in 1..=60 {
      record_a_line(edit rng, staff, edit lines)
      if rng.below(2) == 0 and rng.choice(lines.last_items(6)) is some(line) {
        (id, at) = (line.id, 1 + rng.below(2))
        status = void_status(lines, line, at)
        expect scene.void(id, [staff.ann, staff.bo][at - 1]).status() == status
        if status == 200 { lines.retain(other => other.id != id) }
      }

      if step % 15 == 0 {
        expect_figures(staff, lines)
        wait(24h)
        lines =
          lines.map(line => Line { ..line, days_ago: line.days_ago + 1, is_recorded_today: false })
      }
    }
  })
}
