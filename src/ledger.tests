import keys
import server/scenarios
import ./scene { created, open_for_business, with_server }

with scenarios
with Keys, keys.KeyChecks = scene.secrets()

test "notes can't have come back before they went out" {
  with_server(() => {
    ann = open_for_business().ann
    issue_id = created(scene.issue(ann, bundles: 5, day: "2027-02-10"))
    expect scene.deposit(ann, 1, day: "2025-12-31").contains("impossible_circulation")
    expect scene.deposit(ann, 10_001, day: "2027-02-09").contains("impossible_circulation")
    _ = created(scene.deposit(ann, 10_001, day: "2027-02-10"))

    _ = created(scene.issue(ann, bundles: 5))
    refusal = scene.void(issue_id)
    expect refusal.contains("impossible_history") and refusal.contains("leave -1 notes")
  })
}
