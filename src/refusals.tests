import keys
import sql
import server/db { Schema }
import server/scenarios
import server/test_db
import server/two_worlds
import ./database
import ./main
import ./scene { created, open_for_business, with_server }

with scenarios
with Keys, keys.KeyChecks = scene.secrets()

test "a cashier's refusal has their own vault's figures, and none of circulation" {
  with_server(() => {
    ann = open_for_business().ann
    expect scene.issue(ann, bundles: 21).contains("only 2000 notes ready")

    for (notes, day) in [(1_000_000_000_000, "2027-03-01"), (1, "1900-01-01")] {
      expect scene.deposit(ann, notes, day).body
        == `{"error":"That doesn't fit with the notes that have been in circulation since that day.",`
          + `"code":"impossible_circulation"}`
    }

    _ = created(scene.deposit(ann, 9999))
    expect scene.void(1).contains("Only 1 notes are in circulation")
  })
}

// South issued 100 notes a month before it had them, which an earlier version allowed. Only such a
// journal can have more notes out on some day than were ever printed.
const nearly_full: Sql = """
  insert into branch (name) values ('North'), ('South');
  insert into bank (name) values ('Harbour');
  insert into denomination values (1, 10, 100, 1000, 10, 0, 1000);
  with supplies as (insert into supply values (1, 1000000000000, 999999998000, 0)),
    vaults as (insert into vault values (1, 1, 0, 2000, 0, 0), (1, 2, 0, 0, 0, 0))
  insert into movement
    (kind, day, notes, branch_id, worn, settles_id, status, denomination_id, recorded_by)
  select *, 'done', 1, 1 from (values
    ('opening', date '2027-01-01', 999999998000, null, null, null),
    ('opening', '2027-01-01', 2000, 1, null, null),
    ('issue', '2027-02-01', 100, 2, null, null),
    ('deposit', '2027-03-01', 100, 2, null, null),
    ('sorting', '2027-03-01', 100, 2, 0, 4)) recorded
  """

test "a late issue can't take an earlier day's circulation past the limit" {
  test_db.run(main.main, database.Migrations.steps, inserts: [nearly_full], () => {
    ann = scene.add_cashier("ann", 1)
    expect scene.issue(ann, bundles: 20, day: "2027-02-01").contains("impossible_circulation")
    _ = created(scene.issue(ann, bundles: 19, day: "2027-02-01"))
    expect scene.admin().get("/proposal").status() == 200
  })
}

test "a cashier can't tell how many notes another branch has issued" {
  set_time_limit(5m)
  two_worlds.run(with_server, worlds => {
    staff = open_for_business()
    _ = created(scene.receive(staff.bo, created(scene.ship(staff.ann, 2, notes: 200))))
    _ = created(scene.sort(staff.bo, created(scene.deposit(staff.bo, 50)), reusable: 0, worn: 50))
    secret = worlds.secretly_either(
      owner: staff.ann,
      outsiders: [staff.bo],
      () => scene.issue(staff.ann, bundles: 1, day: "2027-02-01"),
      () => scene.issue(staff.ann, bundles: 9, day: "2027-02-01"),
    )

    expect scene.deposit(staff.bo, 1_000_000_000_000).status() == 409

    // That many are out now in one of the worlds, but weren't on that day in either.
    expect scene.deposit(staff.bo, 10_500, day: "2027-01-01").status() == 409
    expect scene.issue(staff.bo, bundles: 3).status() == 409
    expect scene.issue(staff.bo, bundles: 1, day: "2027-01-01").status() == 409
    expect scene.ship(staff.bo, to_branch_id: 1, notes: 1, day: "2027-01-01").status() == 409
    expect scene.destroy(staff.bo, 51).status() == 409
    expect scene.destroy(staff.bo, 1).status() == 201
    expect scene.ship(staff.bo, to_branch_id: 1, notes: 1500).status() == 409
    expect scene.sort(staff.bo, created(secret), reusable: 100, worn: 0).status() == 404
    expect scene.receive(staff.bo, created(secret)).status() == 404
    expect scene.void(created(secret), staff.bo).status() == 404
  })
}
