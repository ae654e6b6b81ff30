// Lists the bags that were sent to a cooperative, from a lot or from another cooperative.
import json { Json }
import sql { Row }
import time { Date }
import server/db { Page, Tx }
import server/http
import server/verbs { Verbs }
import ./access { Keeper, Login, Officer, Shipments }
import ./fields { Paging }
import ./survey

pub fn add_routes(edit router: http.Router<Login>) {
  router.read("GET /shipments", list_all)
  router.query("GET /cooperatives/:cooperative/shipments", list_own)
}

pub data Shipment is Json, Row {
  id: Int,
  lot_id: Int?,
  giver_id: Int?,
  cooperative_id: Int,
  product_id: Int,
  bags: Int,
  in_transit: Int,
  recalled: Int,
  sent_on: Date,
  due_on: Date,
}

data Filter is http.Query {
  lot_id: Int? = none,
  is_in_transit: Bool? = none,
  is_late: Bool? = none,
}

fn list_all(officer: Officer, filter: Filter, paging: Paging) -> Page<Shipment> {
  db.page<Shipment>(filtered(access.all_shipments(officer), filter), "id desc", paging.page())
}

fn list_own(keeper: Keeper, edit tx: Tx, filter: Filter, paging: Paging) -> Page<Shipment> {
  tx.page<Shipment>(filtered(access.own_shipments(keeper), filter), "id desc", paging.page())
}

fn filtered(take shipments: sql.Rows<Shipments>, filter: Filter) -> sql.Rows<Shipments> {
  var rows = take shipments
  if filter.lot_id is some(id) { rows = rows.where("lot_id = {id}") }
  if filter.is_in_transit is some(wanted) { rows = rows.where("(in_transit > 0) = {wanted}") }
  if filter.is_late is some(wanted) {
    rows = rows.where("""
      (in_transit > 0 and exists (
        select 1
        from {access.cooperatives()} join {access.valleys()} on valley.id = cooperative.valley_id
        where cooperative.id = shipment.cooperative_id and {survey.is_late(survey.today())}
      )) = {wanted}
      """)
  }

  rows
}
