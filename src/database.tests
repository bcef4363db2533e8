import keys
import sql
import server/scenarios
import server/test_db
import ./main
import ./scene { created, open_for_business, with_server }

with scenarios
with Keys, keys.KeyChecks = scene.secrets()

// Commits a statement as another program would, and returns why the database refused it.
fn outcome_of(statement: sql.Statement) -> Text {
  with db.Pool = db.new_pool(), db.Db = test_db.of_scene() {
    db.transaction(tx => tx.execute(statement)) catch e { return "{e.detail()}" }
  }

  "committed"
}

fn expect_broken(rule: Str, statement: sql.Statement) {
  expect outcome_of(statement).contains(rule)
}

test "the database refuses books that don't balance" {
  with_server(() => {
    _ = open_for_business()
    expect_broken("books_balance", "update vault set ready = ready + 1")
    expect_broken("books_balance", "update supply set destroyed = 1")
    expect_broken("vault_ready_check", "update vault set ready = -1, worn = 2001")
    expect_broken("pending_notes_are_held", "update vault set ready = 0, unsorted = 2000")
  })
}

test "the database refuses to move notes with no movement, even if the books balance" {
  with_server(() => {
    _ = created(scene.deposit(open_for_business().bo, 5))
    expect_broken(
      "vault_follows_journal",
      "update vault set ready = 1999, worn = 1 where branch_id = 1",
    )
    expect_broken("vault_follows_journal", "update vault set ready = 1000")
    expect_broken(
      "supply_follows_journal",
      "update supply set circulating = circulating - 1, destroyed = 1",
    )
    expect_broken(
      "supply_follows_journal",
      "update supply set circulating = circulating + 1, printed = printed + 1",
    )
    expect_broken("only_movements_change_totals", "update journal_total set ready = 1000")
  })
}

test "the database only takes a movement together with what it does to the books" {
  with_server(() => {
    _ = open_for_business()
    expect_broken(
      "supply_follows_journal",
      "update movement set status = 'void', voided_by = 1 where id = 1",
    )

    // Neither of these branches has a vault yet.
    _ = scene.add_branch("East")
    expect_broken(
      "journal_total",
      """
        insert into movement
          (status, kind, denomination_id, day, notes, from_branch_id, branch_id, recorded_by)
        values ('pending', 'shipment', 1, '2027-03-01', 5, 2, 3, 1)
        """,
    )

    for (issued, outcome) in [(99, "follows_journal"), (100, "committed")] {
      expect outcome_of("""
        with taken as (update vault set ready = ready - 100),
          given as (update supply set circulating = circulating + 100)
        insert into movement (status, kind, denomination_id, day, notes, branch_id, recorded_by)
        values ('done', 'issue', 1, '2027-03-01', {issued}, 1, 1)
        """)
        .contains(outcome)
    }
  })
}

test "the database refuses to rewrite the journal" {
  with_server(() => {
    id = created(scene.issue(open_for_business().ann, bundles: 1))
    expect_broken("only_a_status_changes", "update movement set day = day - 1 where id = {id}")

    expect scene.void(id).status() == 200
    expect_broken("only_a_status_changes", "update movement set voided_by = 2 where id = {id}")
    expect_broken("movements_are_kept", "delete from movement where id = {id}")
  })
}

// Marks one deposit of 5 notes as sorted, and records a sorting that names `settles_id`.
fn sort_by_hand(deposit_id: Int, settles_id: Int?) -> Text {
  outcome_of("""
    with moved as (update vault set unsorted = unsorted - 5, ready = ready + 5),
      marked as (update movement set status = 'done' where id = {deposit_id})
    insert into movement
      (status, kind, denomination_id, day, notes, worn, branch_id, settles_id, recorded_by)
    values ('done', 'sorting', 1, '2027-03-01', 5, 0, 1, {settles_id}, 1)
    """)
}

test "the database takes one sorting for each deposit" {
  with_server(() => {
    ann = open_for_business().ann
    (first, second) = (created(scene.deposit(ann, 5)), created(scene.deposit(ann, 5)))
    expect sort_by_hand(first, none).contains("settles_a_whole_movement")
    expect sort_by_hand(first, second).contains("settles_a_whole_movement")
    expect sort_by_hand(first, first) == "committed"
    expect sort_by_hand(second, first).contains("settled_once")
  })
}

// Returns the migrations that come before the first whose SQL has those words.
fn steps_before(words: Str) -> List<db.Step> {
  at = Migrations.steps.find_where(step => step.statement().with_placeholders().contains(words))
  copy Migrations.steps[..(at else panic("no migration has those words"))]
}

const every_kind_of_movement: Sql = """
  insert into branch (name) values ('North'), ('South');
  insert into denomination values (1, 10, 100, 1000, 10, 0, 1000);
  with supplies as (insert into supply values (1, 13000, 10410, 30)),
    vaults as (insert into vault values (1, 1, 0, 1250, 0, 10), (1, 2, 300, 1000, 0, 0))
  insert into movement
    (status, kind, notes, branch_id, from_branch_id, worn, settles_id, voided_by,
     denomination_id, day, recorded_by)
  select *, 1, '2027-01-01', 1 from (values
    ('done', 'opening', 10000, null, null, null, null, null),
    ('done', 'opening', 2000, 1, null, null, null, null),
    ('done', 'printing', 1000, 2, null, null, null, null),
    ('done', 'arrival', 1000, 2, null, null, 3, null),
    ('pending', 'shipment', 300, 2, 1, null, null, null),
    ('done', 'issue', 500, 1, null, null, null, null),
    ('void', 'issue', 700, 1, null, null, null, 1),
    ('done', 'deposit', 90, 1, null, null, null, null),
    ('done', 'sorting', 90, 1, null, 40, 8, null),
    ('done', 'destruction', 30, 1, null, null, null, null)) recorded
  """

test "a database from before the journal's totals gets them from its movements" {
  steps = steps_before("create table journal_total")
  test_db.run(main.main, steps, inserts: [every_kind_of_movement], () => {
    for id in [10, 9, 8, 6, 5, 4, 3, 2, 1] { expect scene.void(id).status() == 200 }
    expect scene.admin().get("/denominations/1/position").int_at("printed") == 0
  })
}

// All of those were on the opening's day, which is 60 days on record.
test "saved books keep their position, and their starting stock is left out of the forecasts" {
  steps = steps_before("create table journal_total")
  test_db.run(main.main, steps, inserts: [every_kind_of_movement], () => {
    expect scene.admin().get("/denominations/1/position").body
      == `{"printed":13000,"in_vaults":{"ready":2250,"unsorted":0,"worn":10},`
        + `"in_transit":300,"in_circulation":10410,"destroyed":30}`
    expect scene.admin().get("/denominations/1/life").body
      == `{"days":1000,"source":"assumed","days_observed":60,"notes_worn":0,"notes_destroyed":30}`

    // North's 1,250 notes last 150 days, as it has issued 500 and has had none back.
    expect scene.admin().get("/shortages").text_at("items.0.short_on") == scene.days_ahead(151)
  })
}

test "a token that was stored for the first admin ends with the upgrade" {
  stored: Sql = "update account set token_hash = sha256('a second token')"
  test_db.run(main.main, steps_before("first_admin_has_no_stored_token"), inserts: [stored], () => {
    holder = scenarios.as_user("holder").with_header("authorization", "Bearer a second token")
    expect holder.get("/banks").status() == 401
    expect scene.admin().get("/banks").status() == 200
    expect_broken("first_admin_has_no_stored_token", "update account set token_hash = 'x'")
  })
}

// An earlier version took this issue, which is dated before the vault had any notes.
const overdrawn_in_january: Sql = """
  insert into branch (name) values ('North');
  insert into bank (name) values ('Harbour');
  insert into denomination values (1, 10, 100, 1000, 10, 0, 1000);
  with supplies as (insert into supply values (1, 2000, 500, 0)),
    vaults as (insert into vault values (1, 1, 0, 1500, 0, 0))
  insert into movement (status, kind, denomination_id, day, notes, branch_id, recorded_by)
  values ('done', 'opening', 1, '2027-02-01', 2000, 1, 1),
    ('done', 'issue', 1, '2027-01-01', 500, 1, 1)
  """

test "a vault that an old journal overdraws can still trade, but not be overdrawn further" {
  test_db.run(main.main, Migrations.steps, inserts: [overdrawn_in_january], () => {
    ann = scene.add_cashier("ann", 1)
    deposit_id = created(scene.deposit(ann, 200, day: "2027-01-02"))
    _ = created(scene.sort(ann, deposit_id, reusable: 150, worn: 50, day: "2027-01-02"))
    _ = created(scene.destroy(ann, 50, day: "2027-01-02"))
    expect scene.issue(ann, bundles: 1, day: "2027-01-31").contains("leave -450 ready notes")
    _ = created(scene.issue(ann, bundles: 16, day: "2027-02-01"))
  })
}

test "an old overdraft only stops a correction whose count leaves it there" {
  overdrawn_again: Sql = """
    with taken as (update vault set ready = 2000), given as (update supply set circulating = 0)
    insert into movement
      (kind, day, notes, worn, settles_id, status, denomination_id, branch_id, recorded_by)
    select *, 'done', 1, 1, 1 from (values
      ('issue', date '2027-02-10', 1800, null, null),
      ('deposit', '2027-02-20', 2300, null, null),
      ('sorting', '2027-02-20', 2300, 0, 4)) recorded
    """
  test_db.run(main.main, Migrations.steps, inserts: [overdrawn_in_january, overdrawn_again], () => {
    expect scene.correct(1, notes: 2299).contains("leave -1 ready notes")
    _ = created(scene.correct(1, notes: 2300))
  })
}

test "an opening that's moved is judged from the earlier of its days, old overdrafts and all" {
  test_db.run(main.main, Migrations.steps, inserts: [overdrawn_in_january], () => {
    expect scene.correct(1, 2000, "2027-02-02").contains("leave -500 ready notes")

    // The earlier day makes good the overdraft.
    id = created(scene.correct(1, 500, "2027-01-01"))
    expect scene.correct(id, 2000, "2027-01-02").contains("leave -500 ready notes")
  })
}
