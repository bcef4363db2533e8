import keys
import tasks
import server/scenarios { Reply, TestClient }
import ./books
import ./scene { correct, created, days_ago, open_for_business, void, with_server }

with scenarios
with Keys, keys.KeyChecks = scene.secrets()

fn kinds(client: TestClient, query: Str = "") -> List<Text> {
  page = client.get("/movements?{query}")
  List.filled_by(page.int_at("items.size"), i => page.text_at("items.{i}.movement.kind"))
}

test "a cashier sees their own branch's movements, and an economist sees all" {
  with_server(() => {
    staff = open_for_business()
    _ = created(scene.ship(staff.ann, to_branch_id: 2, notes: 100))
    _ = created(scene.deposit(staff.bo, 10))
    expect kinds(staff.eve) == ["deposit", "shipment", "opening", "opening"]
    expect kinds(staff.ann) == ["shipment", "opening"]
    expect kinds(staff.bo) == ["deposit", "shipment"]
    expect kinds(staff.bo, "branch_id=1") == ["shipment"]
  })
}

test "the journal can be narrowed, as to what's still to be sorted or received" {
  with_server(() => {
    staff = open_for_business()
    _ = created(scene.ship(staff.ann, to_branch_id: 2, notes: 100))
    deposit_id = created(scene.deposit(staff.bo, 10))
    expect kinds(staff.bo, "status=pending") == ["deposit", "shipment"]
    _ = created(scene.sort(staff.bo, deposit_id, reusable: 10, worn: 0))
    expect kinds(staff.bo, "status=pending") == ["shipment"]
    expect kinds(staff.eve, "bank_id=1") == ["sorting", "deposit"]
    expect kinds(staff.eve, "kind=deposit") == ["deposit"]
    expect kinds(staff.eve, "denomination_id=2").is_empty()
  })
}

test "voiding every kind of movement, latest first, restores the books" {
  with_server(() => {
    staff = open_for_business()
    before = staff.eve.get("/denominations/1/position").body
    order_id = created(scene.place_order(staff.eve, 2027, batches: 1))
    first = created(scene.print_notes(staff.eve, order_id, 1000))
    _ = created(scene.receive(staff.bo, first))
    _ = created(scene.ship(staff.bo, to_branch_id: 1, notes: 300))
    _ = created(scene.issue(staff.bo, bundles: 7))
    _ = created(scene.sort(staff.bo, created(scene.deposit(staff.bo, 90)), reusable: 50, worn: 40))
    last = created(scene.destroy(staff.bo, 40))

    for id in reverse first..last + 1 { expect void(id).int_at("voided_by") == 1 }
    expect staff.eve.get("/denominations/1/position").body == before
    expect staff.eve.get("/print-orders").int_at("items.0.printed") == 0
    expect kinds(staff.eve, "status=void").size == 7
  })
}

test "a movement that others depend on can't be voided" {
  with_server(() => {
    bo = open_for_business().bo
    (deposit_id, spare_id) = (created(scene.deposit(bo, 100)), created(scene.deposit(bo, 100)))
    sorting_id = created(scene.sort(bo, deposit_id, reusable: 100, worn: 0))
    issue_id = created(scene.issue(bo, bundles: 1))
    expect void(deposit_id).contains("settled")
    expect void(sorting_id).contains("too_few_notes")
    expect bo.post("/movements/{issue_id}/void", "").status() == 403

    for id in [issue_id, sorting_id, spare_id] { expect void(id).status() == 200 }
    expect scene.sort(bo, spare_id, reusable: 100, worn: 0).status() == 409
    expect scene.sort(bo, deposit_id, reusable: 60, worn: 40).status() == 201
  })
}

test "a deposit is voided once or sorted, even if all are tried at the same time" {
  with_server(() => {
    bo = open_for_business().bo
    (id, _) = (created(scene.deposit(bo, 100)), created(scene.deposit(bo, 500)))
    statuses = tasks.map_index(3, i => if i == 1 {
      scene.sort(bo, id, 100, 0).status()
    } else {
      void(id).status()
    })

    expect statuses.count(status => status == 409) == 2
    expect bo.get("/vaults").int_at("items.0.notes.unsorted") == 500
  })
}

// ## Correcting an opening

// Returns the notes that are printed, in circulation and ready.
fn figures(economist: TestClient) -> List<Int> {
  position = economist.get("/denominations/1/position")
  ["printed", "in_circulation", "in_vaults.ready"].map(name => position.int_at(name))
}

fn all_records(economist: TestClient) -> List<Text> {
  ["/movements", "/vaults", "/denominations/1/position"].map(path => economist.get(path).body)
}

test "an admin corrects mistyped openings that later movements rest on" {
  with_server(() => {
    staff = scene.start_empty_books()
    (eve, ann) = (staff.eve, staff.ann)
    circulation_id = created(scene.add_opening(eve, 100_000, days_ago(10)))
    north_id = created(scene.add_opening(eve, 5000, days_ago(10), branch_id: 1))
    deposit_id = created(scene.deposit(ann, 5, days_ago(5)))
    issue_id = created(scene.issue(ann, bundles: 3, day: days_ago(4)))
    _ = created(scene.sort(ann, deposit_id, reusable: 5, worn: 0))

    corrected = correct(circulation_id, 10_000)
    live_id = created(corrected)
    expect corrected.json_at("movement")
      == `{"kind":"opening","denomination_id":1,"day":"2027-02-19","notes":10000}`
    expect kinds(eve, "status=void") == ["opening"]
    expect eve.get("/movements?status=void").int_at("items.0.id") == circulation_id
    expect figures(eve) == [15_000, 10_295, 4705]

    before = all_records(eve)
    refusal = correct(north_id, 299)
    expect refusal.status() == 409 and refusal.contains("leave -1 ready notes")
    expect all_records(eve) == before
    _ = created(correct(north_id, 300))
    expect figures(eve) == [10_300, 10_295, 5]

    after = all_records(eve)
    for (id, code) in [
      (circulation_id, "already_void"),
      (north_id, "already_void"),
      (issue_id, "not_an_opening"),
    ] {
      reply = correct(id, 20_000)
      expect reply.status() == 409 and reply.text_at("code") == code
    }

    for notes in [0, books.max_notes + 1] { expect correct(live_id, notes).status() == 400 }
    for client in [eve, ann] { expect correct(live_id, 20_000, client).status() == 403 }
    expect correct(99, 20_000).status() == 404
    expect all_records(eve) == after
  })
}

// Returns the reports on half a year's trade, from books that were opened with these counts.
fn reports_after_opening(circulating: Int, ready: Int) -> List<Text> {
  var reports = List<Text>()
  with_server(() => {
    staff = scene.start_empty_books()
    (eve, ann, day) = (staff.eve, staff.ann, days_ago(100))
    _ = created(scene.add_opening(eve, circulating, days_ago(180)))
    _ = created(scene.add_opening(eve, ready, days_ago(170), branch_id: 1))
    _ = created(scene.issue(ann, bundles: 9, day))
    _ = created(scene.sort(ann, created(scene.deposit(ann, 700, day)), 200, worn: 500, day))
    _ = created(scene.destroy(ann, 500, day))
    _ = created(scene.add_holiday(eve, days_ago(3), scene.days_ahead(3), percent: 10))
    if circulating != 10_000 { _ = created(correct(1, 10_000)) }
    if ready != 2000 { _ = created(correct(2, 2000)) }

    paths = [
      "/vaults", "/denominations/1/position", "/denominations/1/life", "/proposal", "/shortages",
    ]
    reports = paths.map(path => eve.get(path).body)
  })

  reports
}

test "after a correction, every report is what the true count would have given" {
  (circulating, ready) = each((100_000, 900), (1, 20_000))
  expect reports_after_opening(circulating, ready) == reports_after_opening(10_000, 2000)
}

fn outcome(reply: Reply) -> Text {
  if reply.status() == 201 { "saved" } else { reply.text_at("code") }
}

test "an opening is corrected once, and not below an issue that's made at the same time" {
  set_time_limit(120s)
  with_server(() => {
    (staff, al, cy) = (open_for_business(), scene.add_admin("al"), scene.add_admin("cy"))
    outcomes = simulate(
      only: [],
      () => tasks.all(
        () => outcome(correct(2, 500, al)),
        () => outcome(correct(2, 600, cy)),
        () => outcome(scene.issue(staff.ann, bundles: 10)),
      ),
    )

    match figures(staff.eve)[2] {
      500 => expect outcomes == ("saved", "already_void", "too_few_notes")
      600 => expect outcomes == ("already_void", "saved", "too_few_notes")
      ready => expect ready == 1000 and outcomes == ("too_few_notes", "too_few_notes", "saved")
    }
  })
}

test "nobody sees both openings counted, or neither" {
  set_time_limit(120s)
  with_server(() => {
    eve = open_for_business().eve
    _ = simulate(
      only: [],
      () => tasks.all(
        () => created(correct(1, 3000)),
        () => for _ in 0..3 {
          expect figures(eve) is [12_000, 10_000, 2000] | [5000, 3000, 2000]
        },
        () => for _ in 0..3 { expect kinds(eve, "status=done") == ["opening", "opening"] },
      ),
    )
  })
}

test "a retry doesn't correct twice, even if a reply is lost" {
  set_time_limit(120s)
  with_server(() => {
    eve = open_for_business().eve
    al = scene.add_admin("al").with_header("idempotency-key", "k")
    _ = simulate(only: [:lost_reply], () => correct(1, 3000, al))
    expect created(correct(1, 3000, al)) == eve.get("/movements").int_at("items.0.id")
    expect figures(eve) == [5000, 3000, 2000]

    journal = eve.get("/movements")
    expect journal.int_at("items.size") == 3
    expect (journal.int_at("items.0.recorded_by"), journal.int_at("items.2.voided_by")) == (5, 5)
  })
}
