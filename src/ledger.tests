import keys
import server/scenarios
import server/test_db
import ./scene { created, open_for_business, with_server }

with scenarios
with Keys, keys.KeyChecks = scene.secrets()

test "the database refuses books that don't balance" {
  with_server(() => {
    _ = open_for_business()
    with db.Pool = db.new_pool(), db.Db = test_db.of_scene() {
      expect db.transaction(tx => tx.execute("update vault set ready = ready + 1")) fails _
      expect db.transaction(tx => tx.execute("update supply set destroyed = 1")) fails _
      expect db.transaction(tx => tx.execute("update vault set ready = -1, worn = 2001")) fails _
      expect db.transaction(tx => tx.execute("update vault set ready = 0, unsorted = 2000")) fails _
      db.transaction(tx => tx.execute("update vault set ready = 1999, worn = 1"))
    }
  })
}

test "notes can't have come back before they went out" {
  with_server(() => {
    ann = open_for_business().ann
    issue_id = created(scene.issue(ann, bundles: 5, day: "2027-02-10"))
    expect scene.deposit(ann, 1, day: "2025-12-31").contains("impossible_history")
    expect scene.deposit(ann, 10_001, day: "2027-02-09").contains("leave -1 notes")
    _ = created(scene.deposit(ann, 10_001, day: "2027-02-10"))

    _ = created(scene.issue(ann, bundles: 5))
    expect scene.void(issue_id).contains("impossible_history")
  })
}
