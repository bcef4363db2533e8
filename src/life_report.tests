import keys
import server/scenarios
import ./reports { life_and_batches, replace_worn }
import ./scene { created, days_ago, in_january, open_for_business, with_server }

with scenarios
with Keys, keys.KeyChecks = scene.secrets()

test "life is measured from the last 365 days' sortings, leaving out void ones" {
  with_server(() => {
    staff = open_for_business()
    _ = replace_worn(staff.ann, bundles: 3, day: "2026-03-01")
    expect staff.eve.get("/denominations/1/life").body
      == `{"days":1000,"source":"assumed","days_observed":365,"notes_worn":0,"notes_destroyed":0}`

    _ = replace_worn(staff.ann, bundles: 5, day: "2026-03-02")
    (sorting_id, destruction_id) = replace_worn(staff.ann, bundles: 5, day: "2027-03-01")
    expect staff.eve.get("/denominations/1/life").body
      == `{"days":3650,"source":"measured","days_observed":365,`
        + `"notes_worn":1000,"notes_destroyed":1000}`

    for id in [destruction_id, sorting_id] { expect scene.void(id).status() == 200 }
    expect staff.eve.get("/denominations/1/life").body
      == `{"days":7300,"source":"measured","days_observed":365,`
        + `"notes_worn":500,"notes_destroyed":500}`
  })
}

test "the days before the opening balance aren't observed" {
  with_server(() => {
    staff = open_for_business()
    expect scene.void(1).status() == 200
    _ = created(scene.add_opening(staff.eve, 9000, "2027-02-28"))
    _ = created(scene.issue(staff.ann, bundles: 1, day: "2026-06-01"))
    expect staff.eve.get("/denominations/1/life").int_at("days_observed") == 2
  })
}

test "a history leaves out the days at its start that end with nothing circulating" {
  with_server(() => {
    staff = scene.start_empty_books()
    _ = created(scene.add_opening(staff.eve, 1000, days_ago(100)))
    _ = created(scene.add_opening(staff.eve, 50_000, days_ago(100), branch_id: 1))
    _ = created(scene.deposit(staff.ann, 1000, days_ago(100)))
    _ = replace_worn(staff.ann, bundles: 2, day: days_ago(31))
    _ = created(scene.issue(staff.ann, bundles: 100, day: days_ago(30)))
    _ = replace_worn(staff.ann, bundles: 5, day: days_ago(30))
    expect staff.eve.get("/denominations/1/life").body
      == `{"days":1000,"source":"assumed","days_observed":31,`
        + `"notes_worn":500,"notes_destroyed":700}`
  })
}

test "shredding a few of the worn notes, or all of them, leaves the life and the order alone" {
  in_january(() => {
    staff = scene.start_empty_books()
    (ann, day) = (staff.ann, days_ago(10))
    _ = created(scene.add_opening(staff.eve, 1_000_000, days_ago(364)))
    _ = created(scene.add_opening(staff.eve, 365_000, days_ago(364), branch_id: 1))
    _ = created(scene.issue(ann, bundles: 3650, day))
    _ = created(scene.sort(ann, created(scene.deposit(ann, 365_000, day)), 0, worn: 365_000, day))
    (first, batches) = life_and_batches(staff.eve)
    expect (first.days, first.notes_destroyed, batches) == (1000, 0, 824)

    _ = created(scene.destroy(ann, 100))
    expect life_and_batches(staff.eve) == (Life { ..first, notes_destroyed: 100 }, 824)

    _ = created(scene.destroy(ann, 364_900))
    expect staff.eve.get("/denominations/1/life").body
      == `{"days":1000,"source":"measured","days_observed":365,`
        + `"notes_worn":365000,"notes_destroyed":365000}`
    expect life_and_batches(staff.eve) == (Life { ..first, notes_destroyed: 365_000 }, 824)
  })
}
