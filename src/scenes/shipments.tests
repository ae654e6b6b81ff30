// Bags on the road, and how they arrive, get lost or run late.
import ../main
import ../model
import ./districts { add_grower, high_valley, low_valley, urea, with_catalog, with_two_valleys }
import ./requests {
  Store, add_lot, change_valley, let_days_pass, nitrogen, office, on_day, preview_lot, read, shares,
  transfer,
}

with main

test "a shipment may arrive in parts, and a bag that's lost is needed again" {
  with_catalog(() => {
    ann = add_grower("ann", 9)
    id = add_lot("A", urea, 20).int_at("shipments.0.id")
    expect ann.record("received", bags: 12, shipment_id: id).status() == 201
    expect nitrogen("percent") == "100.0" and nitrogen("in_transit_kg") == "184.000"
    expect ann.record("received", bags: 9, shipment_id: id).text_at("code") == "not_in_transit"
    expect office().get("/shipments?is_in_transit=true").int_at("items.0.in_transit") == 8

    expect ann.record("lost", bags: 3, shipment_id: id).status() == 201
      and ann.record("received", bags: 5, shipment_id: id).status() == 201
    expect ann.stock() == (17, 0) and nitrogen("percent") == "85.0"
    expect office().get("/shipments?is_in_transit=true").int_at("items.size") == 0
    expect shares(add_lot("B", urea, 20)) == [(ann.id, 3)]
  })
}

test "only its receiver takes a shipment in, and a voided receipt is back on the road" {
  with_catalog(() => {
    ann = add_grower("ann", 9)
    id = add_lot("A", urea, 20).int_at("shipments.0.id")
    bo = add_grower("bo", 19)
    expect bo.record("received", bags: 1, shipment_id: id).text_at("field") == "shipment_id"
    expect bo.clerk.get(bo.path("shipments")).int_at("items.size") == 0
    expect ann.record("received", urea, 1).status() == 400
    expect ann.record("sold", bags: 1, shipment_id: id).status() == 400

    expect ann.void(ann.record("received", bags: 20, shipment_id: id)).status() == 200
    expect ann.stock() == (0, 0) and nitrogen("in_transit_kg") == "460.000"
  })
}

// ## Late bags

// Ridge's percent of nitrogen, and its kilograms in transit and late, which are also High's.
fn ridges_nitrogen() -> List<Text> {
  report = office().get("/coverage")
  expect report.json_at("valleys.1.cooperatives.0.nitrogen") == report.json_at("valleys.1.nitrogen")
  ["percent", "in_transit_kg", "late_kg"].map(field => report.json_at("valleys.1.nitrogen.{field}"))
}

// The shipments that a filter lists, which are the same for the officer and this one's clerk.
fn Store.shipment_ids(self, filter: Str) -> List<Int> {
  items = read<model.Truck>(@clerk.get(@path("shipments?{filter}")), "items")
  expect items == read<model.Truck>(office().get("/shipments?{filter}"), "items")
  items.map(each => each.id)
}

test "bags that are due after a moved planting date still count, and show as late" {
  with_two_valleys((_, ridge) => {
    expect add_lot("A", urea, 20).text_at("shipments.0.due_on") == on_day(1)
    expect ridge.shipment_ids("is_late=true").is_empty()
    expect ridges_nitrogen() == ["100.0", "460.000", "0.000"]

    expect change_valley(high_valley, "High", 1).status() == 200
    expect ridge.shipment_ids("is_late=true").is_empty()
    expect ridges_nitrogen() == ["100.0", "460.000", "0.000"]

    expect change_valley(high_valley, "High", 0).status() == 200
    expect ridge.shipment_ids("is_late=true") == [1]
      and ridge.shipment_ids("is_late=false").is_empty()
    expect ridges_nitrogen() == ["100.0", "460.000", "460.000"]

    expect ridge.record("received", bags: 5, shipment_id: 1).status() == 201
    expect ridges_nitrogen() == ["100.0", "345.000", "345.000"]
  })
}

test "overdue bags count, and show as late, until they're recorded as lost" {
  with_two_valleys((_, ridge) => {
    _ = add_lot("A", urea, 20)
    let_days_pass(1)
    expect ridges_nitrogen() == ["100.0", "460.000", "0.000"]

    let_days_pass(1)
    expect ridges_nitrogen() == ["100.0", "460.000", "460.000"]
    expect shares(preview_lot(urea, 20), "allocations").is_empty()

    expect ridge.record("lost", bags: 20, shipment_id: 1).status() == 201
    expect ridges_nitrogen() == ["0.0", "0.000", "0.000"]
    expect ridge.shipment_ids("is_late=false") == [1]
      and ridge.shipment_ids("is_late=true").is_empty()
  })
}

test "a transfer is late by its receiver's planting date, even in its giver's list" {
  with_two_valleys((ford, ridge) => {
    _ = (ford.record("brought_in", urea, 5), transfer(ford, urea, 5))
    expect ford.shipment_ids("is_late=false") == [1]
      and ford.shipment_ids("is_late=true").is_empty()
    expect ridge.move(low_valley).status() == 200 and ford.shipment_ids("is_late=true") == [1]
  })
}

test "the filter for late shipments combines with the others" {
  with_two_valleys((_, ridge) => {
    for reference in ["A", "B", "C"] { _ = add_lot(reference, urea, 5) }

    let_days_pass(2)
    _ = (ridge.record("received", bags: 5, shipment_id: 3), add_lot("D", urea, 5))
    expect ridge.shipment_ids("is_late=true") == [2, 1]
      and ridge.shipment_ids("is_late=true&limit=1") == [2]
    expect ridge.shipment_ids("is_late=true&lot_id=1") == [1]
    expect ridge.shipment_ids("is_late=true&is_in_transit=false").is_empty()
    expect ridge.shipment_ids("is_late=false&is_in_transit=true") == [4]
  })
}
