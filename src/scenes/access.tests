// What no route may do: let one cooperative's clerk see or change another's records.
import json
import server/access_test { Customer }
import server/scenarios { anonymous }
import server/two_worlds
import ../main
import ../model { Element }
import ./districts { add_grower, dap, urea, with_catalog }
import ./requests { add_lot, add_valley, announce, change_valley, office, put }

with main

// It uses only DAP, which can be divided by either nutrient. With a second product, both clerks'
// stock would have the same cursor, after product 1, and that would look like a leak.
fn set_up_cooperative(name: Str) -> Customer {
  store = add_grower(name, 9)
  officer = json.object().put("name", "officer for {name}").put("role", "officer")
  expect office().post("/accounts", officer.finish()).status() == 201

  for new_season in [true, false] {
    valley_id = add_valley("{name} {new_season}", -1)
    expect change_valley(valley_id, "{name} {new_season}", 9, new_season).status() == 200
    move = json.object()
      .put("name", name)
      .put("valley_id", valley_id)
      .put("travel_days", 2)
      .put("new_season", new_season)
    put("/cooperatives/{store.id}", move.finish())
  }

  announcement_id = announce("letter for {name}", dap, 40, 5).int_at("id")
  lot_id = add_lot("lot for {name}", dap, 30, of: announcement_id).int_at("lot.id")
  for nutrient in Element.all {
    expect office().post("/lots/{lot_id}/divide?nutrient={nutrient.name}", "").status() == 200
  }

  id = store.clerk.get(store.path("shipments")).int_at("items.0.id")
  expect store.record("received", bags: 10, shipment_id: id).status() == 201
  _ = store.void(store.record("sold", dap, 1, season: 2))
  for kind in ["sold", "damaged"] { _ = store.record(kind, dap, 2) }

  // If it were left short, the next one's lot would rightly reach it too, and look like a leak.
  _ = store.record("brought_in", dap, 100)
  Customer {
    people: [store.clerk],
    staff: [office()],
    staff_only: [
      "POST /cooperatives",
      "PUT /cooperatives/:id",
      "PUT /cooperatives/:cooperative/areas/:crop",
      "/accounts/*",
      "/announcements/*",
      "/lots/*",
      "/shipments/*",
      "/transfers",
      "/coverage",
      "/spare-bags",
    ],
    refused: [
      (store.clerk, "POST PUT PATCH DELETE /* except /cooperatives/:cooperative/entries/*"),
    ],
  }
}

// This finds each route by itself, and fails if one clerk can see or change another's records.
test "each route keeps cooperatives apart" {
  set_time_limit(5m)
  access_test.run(with_catalog, set_up_cooperative, [
    :shared("/valleys/*"),
    :shared("/products/*"),
    :shared("/crops/*"),
    :shared_reply("GET /cooperatives"),
    :shared_input("POST /cooperatives/:cooperative/entries", "product_id"),
  ])
}

// Entries are numbered across the district, so Bo can tell that there was one, but no more.
test "no reply or refusal tells a clerk what another cooperative recorded" {
  set_time_limit(5m)
  two_worlds.run(with_catalog, worlds => {
    (ann, bo) = (add_grower("ann", 9), add_grower("bo", 19))
    lot = add_lot("A", urea, 20)
    (anns, bos) = (lot.int_at("shipments.0.id"), lot.int_at("shipments.1.id"))
    entry = worlds.secretly_either(
      owner: ann.clerk,
      outsiders: [bo.clerk, anonymous()],
      () => ann.record("received", bags: 10, shipment_id: anns),
      () => ann.record("brought_in", dap, 3),
    )

    _ = (
      bo.record("received", bags: 4, shipment_id: bos),
      bo.record("received", bags: 1, shipment_id: anns),
      bo.void(entry),
    )
    _ = (bo.record("sold", urea, 5), bo.record("sold", dap, 1))
  })
}
