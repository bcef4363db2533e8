import json
import keys
import tasks
import server/scenarios { Reply, TestClient, wait }
import ./books { Vault }
import ./scene { Staff, correct, created, days_ago, open_for_business, refused, void, with_server }

with scenarios
with Keys, keys.KeyChecks = scene.secrets()

fn kinds(client: TestClient, query: Str = "") -> List<Text> {
  page = client.get("/movements?{query}")
  List.filled_by(page.int_at("items.size"), i => page.text_at("items.{i}.movement.kind"))
}

test "a cashier sees their own branch's movements, and an economist sees all" {
  with_server(() => {
    staff = open_for_business()
    _ = created(scene.ship(staff.ann, to_branch_id: 2, notes: 100))
    _ = created(scene.deposit(staff.bo, 10))
    expect kinds(staff.eve) == ["deposit", "shipment", "opening", "opening"]
    expect kinds(staff.ann) == ["shipment", "opening"]
    expect kinds(staff.bo) == ["deposit", "shipment"]
    expect kinds(staff.bo, "branch_id=1") == ["shipment"]
  })
}

test "the journal can be narrowed, as to what's still to be sorted or received" {
  with_server(() => {
    staff = open_for_business()
    _ = created(scene.ship(staff.ann, to_branch_id: 2, notes: 100))
    deposit_id = created(scene.deposit(staff.bo, 10))
    expect kinds(staff.bo, "status=pending") == ["deposit", "shipment"]
    _ = created(scene.sort(staff.bo, deposit_id, reusable: 10, worn: 0))
    expect kinds(staff.bo, "status=pending") == ["shipment"]
    expect kinds(staff.eve, "bank_id=1") == ["sorting", "deposit"]
    expect kinds(staff.eve, "kind=deposit") == ["deposit"]
    expect kinds(staff.eve, "denomination_id=2").is_empty()
  })
}

fn notes_on(page: Reply) -> List<Int> {
  List.filled_by(page.int_at("items.size"), i => page.int_at("items.{i}.movement.notes"))
}

test "a cashier's pages skip another branch's movements, and the last has no `next`" {
  scene.in_january(() => {
    Staff { eve, ann, bo } = scene.start_empty_books()
    _ = created(scene.add_opening(eve, 10_000, days_ago(10)))
    for notes in 1..=5 {
      _ = created(scene.deposit(ann, notes))
      _ = created(scene.deposit(bo, notes * 10))
    }

    first = ann.get("/movements?limit=2")
    second = ann.get("/movements?limit=2&after={first.text_at("next")}")
    last = ann.get("/movements?limit=2&after={second.text_at("next")}")
    expect notes_on(first) == [5, 4] and notes_on(second) == [3, 2] and notes_on(last) == [1]
    expect not last.contains(`"next"`)
  })
}

test "voiding every kind of movement, latest first, restores the books" {
  with_server(() => {
    staff = open_for_business()
    before = staff.eve.get("/denominations/1/position").body
    order_id = created(scene.place_order(staff.eve, 2027, batches: 1))
    first = created(scene.print_notes(staff.eve, order_id, 1000))
    _ = created(scene.receive(staff.bo, first))
    _ = created(scene.ship(staff.bo, to_branch_id: 1, notes: 300))
    _ = created(scene.issue(staff.bo, bundles: 7))
    _ = created(scene.sort(staff.bo, created(scene.deposit(staff.bo, 90)), reusable: 50, worn: 40))
    last = created(scene.destroy(staff.bo, 40))

    for id in reverse first..last + 1 { expect void(id).int_at("voided_by") == 1 }
    expect staff.eve.get("/denominations/1/position").body == before
    expect staff.eve.get("/print-orders").int_at("items.0.printed") == 0
    expect kinds(staff.eve, "status=void").size == 7
  })
}

test "a movement that others depend on can't be voided" {
  with_server(() => {
    bo = open_for_business().bo
    (deposit_id, spare_id) = (created(scene.deposit(bo, 100)), created(scene.deposit(bo, 100)))
    sorting_id = created(scene.sort(bo, deposit_id, reusable: 100, worn: 0))
    issue_id = created(scene.issue(bo, bundles: 1))
    expect void(deposit_id).contains("settled")
    expect void(sorting_id).contains("too_few_notes")

    for id in [issue_id, sorting_id, spare_id] { expect void(id).status() == 200 }
    expect scene.sort(bo, spare_id, reusable: 100, worn: 0).status() == 409
    expect scene.sort(bo, deposit_id, reusable: 60, worn: 40).status() == 201
  })
}

test "a deposit is voided once or sorted, even if all are tried at the same time" {
  with_server(() => {
    bo = open_for_business().bo
    (id, _) = (created(scene.deposit(bo, 100)), created(scene.deposit(bo, 500)))
    statuses = tasks.map_index(3, i => if i == 1 {
      scene.sort(bo, id, 100, 0).status()
    } else {
      void(id).status()
    })

    expect statuses.count(status => status == 409) == 2
    expect bo.get("/vaults").int_at("items.0.notes.unsorted") == 500
  })
}

// ## Correcting an opening

// Returns the notes that are printed, in circulation and ready.
fn figures(economist: TestClient) -> List<Int> {
  position = economist.get("/denominations/1/position")
  ["printed", "in_circulation", "in_vaults.ready"].map(name => position.int_at(name))
}

fn vault_of(cashier: TestClient) -> Vault {
  json.decode<Vault>(cashier.get("/vaults").json_at("items.0.notes"))
}

test "an admin corrects mistyped openings that later movements rest on" {
  with_server(() => {
    staff = scene.start_empty_books()
    (eve, ann) = (staff.eve, staff.ann)
    circulation_id = created(scene.add_opening(eve, 100_000, days_ago(10)))
    north_id = created(scene.add_opening(eve, 5000, days_ago(10), branch_id: 1))
    deposit_id = created(scene.deposit(ann, 5, days_ago(5)))
    issue_id = created(scene.issue(ann, bundles: 3, day: days_ago(4)))
    _ = created(scene.sort(ann, deposit_id, reusable: 5, worn: 0))

    corrected = correct(circulation_id, 10_000)
    live_id = created(corrected)
    expect corrected.json_at("movement")
      == `{"kind":"opening","denomination_id":1,"day":"2027-02-19","notes":10000}`
    expect kinds(eve, "status=void") == ["opening"]
    expect eve.get("/movements?status=void").int_at("items.0.id") == circulation_id
    expect figures(eve) == [15_000, 10_295, 4705]

    expect refused(409, () => correct(north_id, 299)).contains("leave -1 ready notes")
    _ = created(correct(north_id, 300))
    expect figures(eve) == [10_300, 10_295, 5]

    for (id, code) in [
      (circulation_id, "already_void"),
      (north_id, "already_void"),
      (issue_id, "not_an_opening"),
    ] {
      _ = refused(409, code, () => correct(id, 20_000))
    }

    for notes in [0, books.max_notes + 1] { _ = refused(400, () => correct(live_id, notes)) }
    for client in [eve, ann] {
      _ = refused(403, () => correct(live_id, 20_000, client: client))
    }

    _ = refused(404, () => correct(99, 20_000))
  })
}

// Returns the life's days, its days observed, its worn and destroyed notes, and the order's
// batches.
fn forecast(economist: TestClient) -> List<Int> {
  proposal = economist.get("/proposal")
  [
    "life.days", "life.days_observed", "life.notes_worn", "life.notes_destroyed", "order.batches",
  ].map(name => proposal.int_at("items.0.{name}"))
}

test "an admin corrects the days of openings that later movements rest on" {
  scene.in_january(() => {
    Staff { eve, ann, .. } = scene.start_empty_books()
    mistyped_id = created(scene.add_opening(eve, 1_000_000, days_ago(371)))
    north_id = created(scene.add_opening(eve, 7000, days_ago(6), branch_id: 1))
    deposit_id = created(scene.deposit(ann, 7000, days_ago(5)))
    _ = created(scene.sort(ann, deposit_id, reusable: 0, worn: 7000, day: days_ago(5)))
    _ = created(scene.destroy(ann, 7000, days_ago(5)))
    _ = created(scene.issue(ann, bundles: 70, day: days_ago(4)))
    expect forecast(eve) == [52_141, 365, 7000, 7000, 114]

    _ = refused(409, "impossible_history", () => correct(mistyped_id, 1_000_000, days_ago(4)))
    for day in [scene.days_ahead(1), "1899-12-31", "2027-02-30"] {
      _ = refused(400, () => correct(mistyped_id, 1_000_000, day))
    }

    corrected = correct(mistyped_id, 1_000_000, days_ago(6))
    live_id = created(corrected)
    expect corrected.json_at("movement")
      == `{"kind":"opening","denomination_id":1,"day":"2027-01-02","notes":1000000}`
    expect kinds(eve, "status=void") == ["opening"]
    expect eve.get("/movements?status=void").int_at("items.0.id") == mistyped_id
    expect forecast(eve) == [1000, 7, 7000, 7000, 824]
    expect eve.get("/denominations/1/life").text_at("source") == "assumed"

    _ = refused(409, "impossible_history", () => correct(north_id, 7000, days_ago(3)))
    _ = refused(409, "too_few_notes", () => correct(north_id, 6999, days_ago(3)))
    _ = refused(409, "already_void", () => correct(mistyped_id, 7000, days_ago(6)))
    _ = refused(409, "not_an_opening", () => correct(deposit_id, 7000, days_ago(6)))
    _ = created(correct(north_id, 7500, days_ago(4)))
    expect figures(eve) == [1_007_500, 1_000_000, 500]

    // This makes the deposit starting stock.
    _ = created(correct(live_id, 1_000_000, days_ago(5)))
    expect forecast(eve)[..4] == [1000, 6, 0, 7000]
  })
}

test "an opening can move as far as the first day that needs its notes, but not past today" {
  scene.in_january(() => {
    Staff { eve, ann, bo } = scene.start_empty_books()
    north_id = created(scene.add_opening(eve, 1000, days_ago(10), branch_id: 1))
    south_id = created(scene.add_opening(eve, 1000, days_ago(10), branch_id: 2))
    _ = created(scene.receive(bo, created(scene.ship(ann, 2, 300, days_ago(8))), days_ago(6)))
    issue_id = created(scene.issue(bo, bundles: 3, day: days_ago(5)))

    expect refused(409, "impossible_history", () => correct(north_id, 1000, days_ago(7)))
      == "That would leave -300 ready notes in the vault on an earlier day."
    _ = created(correct(north_id, 1000, days_ago(8)))
    _ = created(correct(south_id, 1000, days_ago(0)))
    expect (vault_of(ann).ready, vault_of(bo).ready) == (700, 1000)

    // A day that hasn't come is refused before anything else is.
    for id in [99, issue_id, north_id] {
      _ = refused(400, () => correct(id, 1000, scene.days_ahead(1)))
    }

    _ = refused(404, () => correct(99, 1000, days_ago(0)))
    _ = refused(409, "not_an_opening", () => correct(issue_id, 1000, days_ago(0)))
    _ = refused(409, "already_void", () => correct(north_id, 1000, days_ago(0)))
  })
}

// Returns the reports on half a year's trade, from books that were opened with these counts, and
// that many days early.
fn reports_after_opening(circulating: Int, ready: Int, days_early: Int = 0) -> List<Text> {
  var reports = List<Text>()
  with_server(() => {
    staff = scene.start_empty_books()
    (eve, ann, day) = (staff.eve, staff.ann, days_ago(100))
    _ = created(scene.add_opening(eve, circulating, days_ago(180 + days_early)))
    _ = created(scene.add_opening(eve, ready, days_ago(max(170 + days_early, 100)), branch_id: 1))
    _ = created(scene.issue(ann, bundles: 9, day))
    _ = created(scene.sort(ann, created(scene.deposit(ann, 700, day)), 200, worn: 500, day))
    _ = created(scene.destroy(ann, 500, day))
    _ = created(scene.add_holiday(eve, days_ago(3), scene.days_ahead(3), percent: 10))
    for (id, sent, notes, ago) in [(1, circulating, 10_000, 180), (2, ready, 2000, 170)] {
      if days_early != 0 {
        _ = created(correct(id, notes, days_ago(ago)))
      } else if sent != notes {
        _ = created(correct(id, notes))
      }
    }

    paths = [
      "/vaults", "/denominations/1/position", "/denominations/1/life", "/proposal", "/shortages",
      "/denominations/1/supply-plan",
    ]
    reports = paths.map(path => eve.get(path).body)
  })

  reports
}

test "after a correction, every report is what the true count and day would have given" {
  (circulating, ready) = each((100_000, 900), (1, 20_000))
  days_early = each(0, 365, -80)
  expect reports_after_opening(circulating, ready, days_early)
    == reports_after_opening(10_000, 2000)
}

fn outcome(reply: Reply) -> Text {
  if reply.status() == 201 { "saved" } else { reply.text_at("code") }
}

test "an opening is corrected once, and not below an issue that's made at the same time" {
  set_time_limit(120s)
  with_server(() => {
    (staff, al, cy) = (open_for_business(), scene.add_admin("al"), scene.add_admin("cy"))
    outcomes = simulate(
      only: [],
      () => tasks.all(
        () => outcome(correct(2, 500, client: al)),
        () => outcome(correct(2, 600, client: cy)),
        () => outcome(scene.issue(staff.ann, bundles: 10)),
      ),
    )

    match figures(staff.eve)[2] {
      500 => expect outcomes == ("saved", "already_void", "too_few_notes")
      600 => expect outcomes == ("already_void", "saved", "too_few_notes")
      ready => expect ready == 1000 and outcomes == ("too_few_notes", "too_few_notes", "saved")
    }
  })
}

test "nobody sees both openings counted, or neither" {
  set_time_limit(120s)
  with_server(() => {
    eve = open_for_business().eve
    _ = simulate(
      only: [],
      () => tasks.all(
        () => created(correct(1, 3000)),
        () => for _ in 0..3 {
          expect figures(eve) is [12_000, 10_000, 2000] | [5000, 3000, 2000]
        },
        () => for _ in 0..3 { expect kinds(eve, "status=done") == ["opening", "opening"] },
      ),
    )
  })
}

test "a retry doesn't correct twice, even if a reply is lost" {
  set_time_limit(120s)
  with_server(() => {
    eve = open_for_business().eve
    al = scene.add_admin("al").with_header("idempotency-key", "k")
    _ = simulate(only: [:lost_reply], () => correct(1, 3000, client: al))
    expect created(correct(1, 3000, client: al)) == eve.get("/movements").int_at("items.0.id")
    expect figures(eve) == [5000, 3000, 2000]

    journal = eve.get("/movements")
    expect journal.int_at("items.size") == 3
    expect (journal.int_at("items.0.recorded_by"), journal.int_at("items.2.voided_by")) == (5, 5)
  })
}

// ## Cashiers' voids

// Ten days ago, circulation opened at 1,000,000, North at 10,000 and South at 5,000.
fn open_both_branches() -> Staff {
  staff = scene.start_empty_books()
  _ = created(scene.add_opening(staff.eve, 1_000_000, days_ago(10)))
  _ = created(scene.add_opening(staff.eve, 10_000, days_ago(10), branch_id: 1))
  _ = created(scene.add_opening(staff.eve, 5000, days_ago(10), branch_id: 2))
  staff
}

fn circulating() -> Int { figures(scene.admin())[1] }

test "a cashier voids a colleague's issue, and a retry gets the same reply" {
  with_server(() => {
    ann = open_both_branches().ann
    al = scene.add_cashier("al", 1).with_header("idempotency-key", "k")
    id = created(scene.issue(ann, bundles: 50))
    voided = void(id, al)
    expect voided.status() == 200 and voided.text_at("status") == "void"
    expect (voided.int_at("recorded_by"), voided.int_at("voided_by")) == (3, 5)
    expect ann.get("/movements").json_at("items.0") == voided.body
    expect vault_of(ann) == Vault { ready: 10_000 } and circulating() == 1_000_000

    retried = void(id, al)
    expect retried.status() == 200 and retried.body == voided.body
    _ = refused(409, "already_void", () => void(id, ann))
  })
}

test "a cashier voids a sorting before its deposit" {
  with_server(() => {
    ann = open_both_branches().ann
    deposit_id = created(scene.deposit(ann, 3000))
    sorting_id = created(scene.sort(ann, deposit_id, reusable: 2000, worn: 1000))
    _ = refused(409, "settled", () => void(deposit_id, ann))
    expect void(sorting_id, ann).status() == 200
    expect vault_of(ann) == Vault { ready: 10_000, unsorted: 3000 }
    expect void(deposit_id, ann).status() == 200
    expect circulating() == 1_000_000
  })
}

test "a cashier is told which of their vault's notes stand in a void's way" {
  with_server(() => {
    ann = open_both_branches().ann
    sorting_id = created(scene.sort(ann, created(scene.deposit(ann, 3000)), 2000, worn: 1000))
    destruction_id = created(scene.destroy(ann, 1000))
    issue_id = created(scene.issue(ann, bundles: 115))
    expect refused(409, "too_few_notes", () => void(sorting_id, ann))
      .contains("only 500 notes ready")
    expect void(issue_id, ann).status() == 200
    expect refused(409, "too_few_notes", () => void(sorting_id, ann)).contains("only 0 worn notes")
    for id in [destruction_id, sorting_id] { expect void(id, ann).status() == 200 }
  })
}

test "the receiver voids an arrival, and then the sender its shipment" {
  with_server(() => {
    Staff { eve, ann, bo } = open_both_branches()
    shipment_id = created(scene.ship(ann, to_branch_id: 2, notes: 1500))
    arrival_id = created(scene.receive(bo, shipment_id))
    _ = refused(409, "settled", () => void(shipment_id, ann))
    _ = refused(404, () => void(arrival_id, ann))
    expect void(arrival_id, bo).status() == 200
    expect vault_of(bo) == Vault { ready: 5000, in_transit: 1500 }
    expect void(shipment_id, ann).status() == 200
    expect vault_of(ann) == Vault { ready: 10_000 }
    expect eve.get("/denominations/1/position").int_at("in_transit") == 0
  })
}

test "a shipment's receiver can't put its notes back in the sender's vault" {
  with_server(() => {
    Staff { ann, bo, .. } = open_both_branches()
    id = created(scene.ship(ann, to_branch_id: 2, notes: 1500))
    expect refused(403, () => void(id, bo)).contains("the branch that sent it")

    // Every other refusal comes before that one.
    arrival_id = created(scene.receive(bo, id))
    _ = refused(409, "settled", () => void(id, bo))
    expect void(arrival_id, bo).status() == 200
    wait(24h)
    _ = refused(409, "too_late", () => void(id, bo))
    expect void(id).status() == 200
    _ = refused(409, "already_void", () => void(id, bo))
  })
}

test "of yesterday's movements, a cashier can only void an unsorted deposit" {
  with_server(() => {
    ann = open_both_branches().ann
    issue_id = created(scene.issue(ann, bundles: 10))
    (short_id, sorted_id) = (created(scene.deposit(ann, 3000)), created(scene.deposit(ann, 400)))
    sorting_id = created(scene.sort(ann, sorted_id, reusable: 400, worn: 0))

    wait(24h)
    for id in [issue_id, sorted_id, sorting_id] {
      expect refused(409, "too_late", () => void(id, ann)).contains("an admin can void it")
    }

    expect void(short_id, ann).status() == 200
    _ = created(scene.deposit(ann, 2990))
    expect void(issue_id).status() == 200
    _ = refused(409, "already_void", () => void(issue_id, ann))
    expect vault_of(ann) == Vault { ready: 10_400, unsorted: 2990 } and circulating() == 996_610
  })
}

test "a cashier's time runs from when a movement was recorded, whatever its day" {
  with_server(() => {
    ann = open_both_branches().ann
    deposit_id = created(scene.deposit(ann, 3000))

    wait(24h)
    issue_id = created(scene.issue(ann, bundles: 5, day: days_ago(5)))
    sorting_id = created(scene.sort(ann, deposit_id, 2000, worn: 1000))
    for id in [issue_id, sorting_id, deposit_id] { expect void(id, ann).status() == 200 }
    expect vault_of(ann) == Vault { ready: 10_000 } and circulating() == 1_000_000
  })
}

test "a cashier's time ends at midnight in UTC" {
  with_server(() => {
    ann = open_both_branches().ann
    morning_id = created(scene.issue(ann, bundles: 1))

    wait(14h + 59m)  // The scene began at 09:00.
    expect void(morning_id, ann).status() == 200
    night_id = created(scene.issue(ann, bundles: 1))

    wait(1m)
    _ = refused(409, "too_late", () => void(night_id, ann))
  })
}

test "a cashier can't void what they aren't shown, an opening or a printing" {
  with_server(() => {
    Staff { eve, ann, bo } = open_both_branches()
    issue_id = created(scene.issue(bo, bundles: 5))
    order_id = created(scene.place_order(eve, 2027, batches: 1))
    printing_id = created(scene.print_notes(eve, order_id, 1000, to_branch_id: 1))
    expect correct(2, 9000, client: ann).status() == 403
    _ = refused(403, () => void(issue_id, eve))

    // Those refusals come before `too_late` and `already_void`.
    if each(false, true) { wait(24h) }
    if each(false, true) {
      for id in [issue_id, printing_id, 1, 2] { expect void(id).status() == 200 }
    }

    for id in [2, printing_id] { _ = refused(403, () => void(id, ann)) }
    for id in [issue_id, 1, 99] {
      _ = refused(404, () => void(id, ann))
      expect void(id, ann).body == void(99).body
    }
  })
}

test "a cashier's void is refused over circulation with no figure, whichever day's it is" {
  with_server(() => {
    Staff { ann, bo, .. } = open_both_branches()
    id = created(scene.issue(ann, bundles: 5, day: days_ago(5)))
    _ = created(scene.deposit(bo, 1_000_077, days_ago(4)))
    told = "That doesn't fit with the notes that have been in circulation since that day."
    expect refused(409, "too_few_notes", () => void(id)).contains("Only 423 notes")
    expect refused(409, "impossible_circulation", () => void(id, ann)) == told

    _ = created(scene.issue(bo, bundles: 5))
    expect refused(409, "impossible_history", () => void(id)).contains("leave -77 notes")
    expect refused(409, "impossible_circulation", () => void(id, ann)) == told
  })
}

test "an old deposit is voided once or sorted, however many people try at the same time" {
  set_time_limit(120s)
  head_start = each(0ms, 1ms, 1s)  // With none, the sorting loses in every order that's tried.
  with_server(() => {
    ann = open_both_branches().ann
    (al, cy) = (scene.add_cashier("al", 1), scene.add_cashier("cy", 1))
    (id, _) = (created(scene.deposit(ann, 100)), created(scene.deposit(ann, 500)))

    wait(24h)
    outcomes = simulate(only: [], () => tasks.map_index(4, i => {
      if i == 0 {
        return outcome(scene.sort(cy, id, 100, worn: 0, day: days_ago(1)))
      }

      wait(head_start)
      reply = void(id, [ann, al, scene.admin()][i - 1])
      if reply.status() == 200 { "by {reply.int_at("voided_by")}" } else { reply.text_at("code") }
    }))

    if outcomes[0] == "saved" {
      expect outcomes == ["saved", "too_late", "too_late", "settled"]
      expect vault_of(ann) == Vault { ready: 10_100, unsorted: 500 } and circulating() == 999_400
    } else {
      winner = ann.get("/movements?status=void").int_at("items.0.voided_by")
      expect outcomes.sorted() == ["already_void", "already_void", "by {winner}", "not_pending"]
      expect vault_of(ann) == Vault { ready: 10_000, unsorted: 500 } and circulating() == 999_500
    }
  })
}

test "a cashier whose reply was lost gets it by retrying, even after midnight" {
  set_time_limit(120s)
  with_server(() => {
    ann = open_both_branches().ann
    id = created(scene.issue(ann, bundles: 50))
    with_key = ann.with_header("idempotency-key", "k")
    _ = simulate(only: [:lost_reply], () => void(id, with_key))
    retried = void(id, with_key)
    expect retried.status() == 200 and retried.int_at("voided_by") == 3

    wait(16h)
    expect void(id, with_key).body == retried.body
    expect vault_of(ann) == Vault { ready: 10_000 }
  })
}
