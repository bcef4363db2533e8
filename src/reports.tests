// Helpers that the tests of several reports share.
import json
import server/scenarios { TestClient }
import ./life { Life }
import ./scene { created }

// Swaps worn notes for ready ones, so circulation stays level. Returns the ids of the sorting and
// the destruction.
pub fn replace_worn(cashier: TestClient, bundles: Int, day: Str) -> (Int, Int) {
  notes = bundles * 100
  _ = created(scene.issue(cashier, bundles, day))
  sorting = scene.sort(cashier, created(scene.deposit(cashier, notes, day)), 0, notes, day)
  (created(sorting), created(scene.destroy(cashier, notes, day)))
}

// Expects the proposal to show the same life as the denomination does.
pub fn life_and_batches(economist: TestClient) -> (Life, Int) {
  (life, proposal) = (economist.get("/denominations/1/life").body, economist.get("/proposal"))
  expect proposal.json_at("items.0.life") == life
  (json.decode<Life>(life), proposal.int_at("items.0.order.batches"))
}

// Returns each line of the report as its branch and its day.
pub fn shortages(economist: TestClient) -> List<Text> {
  reply = economist.get("/shortages")
  List.filled_by(reply.int_at("items.size"), i => {
    reply.text_at("items.{i}.branch") + " " + reply.text_at("items.{i}.short_on")
  })
}
