// Bags on their way to a cooperative, from a lot or from another cooperative.
import error
import json { Json }
import sql { Row }
import time { Date }
import server/db { Page, Tx }
import server/http
import server/verbs { Verbs }
import ./access { Keeper, Login, Officer, Shipments }
import ./district { Allocation, Offer }
import ./fields { Paging }
import ./nutrients { Label, Nutrient }
import ./rules
import ./spare
import ./stock
import ./survey

pub fn add_routes(edit router: http.Router<Login>) {
  router.read("GET /shipments", list_all)
  router.query("GET /cooperatives/:cooperative/shipments", list_own)
}

pub data Shipment is Json, Row {
  id: Int,
  lot_id: Int?,
  giver_id: Int?,
  cooperative_id: Int,
  product_id: Int,
  bags: Int,
  in_transit: Int,
  recalled: Int,
  sent_on: Date,
  due_on: Date,
}

data Filter is http.Query {
  lot_id: Int? = none,
  is_in_transit: Bool? = none,
  is_late: Bool? = none,
}

fn list_all(officer: Officer, filter: Filter, paging: Paging) -> Page<Shipment> {
  db.page<Shipment>(filtered(access.all_shipments(officer), filter), "id desc", paging.page())
}

fn list_own(keeper: Keeper, edit tx: Tx, filter: Filter, paging: Paging) -> Page<Shipment> {
  tx.page<Shipment>(filtered(access.own_shipments(keeper), filter), "id desc", paging.page())
}

fn filtered(take shipments: sql.Rows<Shipments>, filter: Filter) -> sql.Rows<Shipments> {
  var rows = take shipments
  if filter.lot_id is some(id) { rows = rows.where("lot_id = {id}") }
  if filter.is_in_transit is some(wanted) { rows = rows.where("(in_transit > 0) = {wanted}") }
  if filter.is_late is some(wanted) {
    rows = rows.where("""
      (in_transit > 0 and exists (
        select 1
        from {access.cooperatives()} join {access.valleys()} on valley.id = cooperative.valley_id
        where cooperative.id = shipment.cooperative_id and {survey.is_late(survey.today())}
      )) = {wanted}
      """)
  }

  rows
}

// Makes an offer of a product's bags from the depot. It's divided by the product's main nutrient,
// unless the officer chose one.
pub fn offer(edit tx: Tx, product_id: Int, bags: Size, chosen: Nutrient?) -> Offer {
  claim if succeeds {
    result.bags == bags and result.nutrient == (chosen else rules.main_nutrient(result.label))
  }

  found = tx.one<Label>("select * from {access.products()} where id = {product_id}")
  label = error.check_field("product_id", found, "isn't a product")
  nutrient = chosen else label.main_nutrient()
  if label.percent(nutrient) == 0 {
    fail error.with_field(error.bad_request("the product has none of that nutrient"), "nutrient")
  }

  Offer { label, nutrient, bags }
}

// Divides an offer of a lot's bags among the cooperatives, and puts them on the road.
pub fn send_lot(
  officer: Officer,
  edit tx: Tx,
  lot_id: Int,
  product_id: Int,
  offer: Offer,
) -> List<Shipment> {
  state = survey.read(officer, edit tx, survey.today())
  allocations = state.allocate(offer)
  put_on_road(officer, edit tx, :lot(lot_id), product_id, allocations, state.today)
}

// Does the same with a cooperative's bags, if it can spare them.
pub fn send_spare(
  officer: Officer,
  edit tx: Tx,
  giver_id: Int,
  product_id: Int,
  offer: Offer,
) -> List<Shipment> {
  state = survey.read(officer, edit tx, survey.today())
  allocations =
    spare.transfer(giver_id, product_id, offer, state.cooperatives, state.forecast(), state.today)
  put_on_road(officer, edit tx, :cooperative(giver_id), product_id, allocations, state.today)
}

pub type Source = lot(Int) | cooperative(Int)

// Every shipment is added here, and main's claims say what it may be given.
fn put_on_road(
  officer: Officer,
  edit tx: Tx,
  source: Source,
  product_id: Int,
  allocations: [Allocation],
  today: Date,
) -> List<Shipment> {
  receivers = allocations.map(each => each.cooperative_id)
  bags = allocations.map(each => each.bags)
  due_dates = allocations.map(each => each.due_on)
  lot_id: Int? = if source is :lot(id) { id } else { none }
  giver_id: Int? = if source is :cooperative(id) { id } else { none }
  if giver_id is some(giver) {
    stock.add_on_hand(officer, edit tx, giver, product_id, -bags.sum())
  }

  tx.execute("""
    insert into {access.all_stock(officer)} (cooperative_id, product_id)
    select unnest({receivers}::bigint[]), {product_id} on conflict do nothing
    """)
  tx.execute_all<Shipment>("""
    insert into {access.writable_shipments(officer)}
      (lot_id, giver_id, product_id, sent_on, cooperative_id, bags, in_transit, due_on)
    select {lot_id}, {giver_id}, {product_id}, {today}::date, receiver, bags, bags, due_on
    from unnest({receivers}::bigint[], {bags}::bigint[], {due_dates}::date[])
      as allocation (receiver, bags, due_on)
    returning *
    """)
}
