import keys
import server/scenarios
import server/test_db
import ./scene { open_for_business, with_server }

with scenarios
with Keys, keys.KeyChecks = scene.secrets()

test "the database refuses books that don't balance" {
  with_server(() => {
    _ = open_for_business()
    with db.Pool = db.new_pool(), db.Db = test_db.of_scene() {
      expect db.transaction(tx => tx.execute("update vault set ready = ready + 1")) fails _
      expect db.transaction(tx => tx.execute("update supply set destroyed = 1")) fails _
      expect db.transaction(tx => tx.execute("update vault set ready = -1, worn = 2001")) fails _
      expect db.transaction(tx => tx.execute("update vault set ready = 0, unsorted = 2000")) fails _
      db.transaction(tx => tx.execute("update vault set ready = 1999, worn = 1"))
    }
  })
}
