import keys
import server/scenarios { TestClient }
import ./scene { created, open_for_business, with_server }

with scenarios
with Keys, keys.KeyChecks = scene.secrets()

fn kinds(client: TestClient, query: Str = "") -> List<Text> {
  page = client.get("/movements?{query}")
  List.filled_by(page.int_at("items.size"), i => page.text_at("items.{i}.movement.kind"))
}

test "a cashier sees their own branch's movements, and an economist sees all" {
  with_server(() => {
    staff = open_for_business()
    _ = created(scene.ship(staff.ann, to_branch_id: 2, notes: 100))
    _ = created(scene.deposit(staff.bo, 10))
    expect kinds(staff.eve) == ["deposit", "shipment", "opening", "opening"]
    expect kinds(staff.ann) == ["shipment", "opening"]
    expect kinds(staff.bo) == ["deposit", "shipment"]
    expect kinds(staff.bo, "branch_id=1") == ["shipment"]
  })
}

test "the journal can be narrowed, as to what's still to be sorted or received" {
  with_server(() => {
    staff = open_for_business()
    _ = created(scene.ship(staff.ann, to_branch_id: 2, notes: 100))
    deposit_id = created(scene.deposit(staff.bo, 10))
    expect kinds(staff.bo, "status=pending") == ["deposit", "shipment"]
    _ = created(scene.sort(staff.bo, deposit_id, reusable: 10, worn: 0))
    expect kinds(staff.bo, "status=pending") == ["shipment"]
    expect kinds(staff.eve, "bank_id=1") == ["sorting", "deposit"]
    expect kinds(staff.eve, "kind=deposit") == ["deposit"]
    expect kinds(staff.eve, "denomination_id=2").is_empty()
  })
}
