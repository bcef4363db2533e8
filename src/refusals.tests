import keys
import server/scenarios
import server/two_worlds
import ./scene { created, open_for_business, with_server }

with scenarios
with Keys, keys.KeyChecks = scene.secrets()

test "a cashier's refusal has their own vault's figures, and none of circulation" {
  with_server(() => {
    ann = open_for_business().ann
    expect scene.issue(ann, bundles: 21).contains("only 2000 notes ready")

    for (notes, day) in [(1_000_000_000_000, "2027-03-01"), (1, "1900-01-01")] {
      expect scene.deposit(ann, notes, day).body
        == `{"error":"That doesn't fit with the notes that have been in circulation since that day.",`
          + `"code":"impossible_circulation"}`
    }

    _ = created(scene.deposit(ann, 9999))
    expect scene.void(1).contains("Only 1 notes are in circulation")
  })
}

test "a late issue can't take an earlier day's circulation past the limit" {
  with_server(() => {
    staff = open_for_business()
    expect scene.void(1).status() == 200
    _ = created(
      staff.eve.post("/openings", `{"denomination_id":1,"notes":999999998000,"day":"2027-01-01"}`)
    )
    _ = created(scene.sort(staff.ann, created(scene.deposit(staff.ann, 100)), 100, worn: 0))
    expect scene.issue(staff.ann, bundles: 21, day: "2027-02-01").contains("impossible_circulation")
    _ = created(scene.issue(staff.ann, bundles: 20, day: "2027-02-01"))
    expect staff.eve.get("/proposal").status() == 200
  })
}

test "a cashier can't tell how many notes another branch has issued" {
  set_time_limit(5m)
  two_worlds.run(with_server, worlds => {
    staff = open_for_business()
    _ = created(scene.receive(staff.bo, created(scene.ship(staff.ann, 2, notes: 200))))
    _ = created(scene.sort(staff.bo, created(scene.deposit(staff.bo, 50)), reusable: 0, worn: 50))
    secret = worlds.secretly_either(
      owner: staff.ann,
      outsiders: [staff.bo],
      () => scene.issue(staff.ann, bundles: 1, day: "2027-02-01"),
      () => scene.issue(staff.ann, bundles: 9, day: "2027-02-01"),
    )

    expect scene.deposit(staff.bo, 1_000_000_000_000).status() == 409

    // That many are out now in one of the worlds, but weren't on that day in either.
    expect scene.deposit(staff.bo, 10_500, day: "2027-01-01").status() == 409
    expect scene.issue(staff.bo, bundles: 3).status() == 409
    expect scene.destroy(staff.bo, 51).status() == 409
    expect scene.destroy(staff.bo, 1).status() == 201
    expect scene.ship(staff.bo, to_branch_id: 1, notes: 1500).status() == 409
    expect scene.sort(staff.bo, created(secret), reusable: 100, worn: 0).status() == 404
    expect scene.receive(staff.bo, created(secret)).status() == 404
  })
}
