// Lots that reach the district's depot. Each is divided as it's entered, and bags that nobody can
// use stay there until the officer divides them.
import error
import json { Json }
import sql { Row }
import server/db { Page, Tx }
import server/http { Created }
import server/row
import server/row_ids { Id }
import server/verbs { Verbs }
import ./access { Login, Lots, Officer }
import ./depot { Leftover }
import ./dispatch
import ./district { Allocation }
import ./exact
import ./fields { Bags, Count, Name, Paging }
import ./forecast
import ./nutrients { Nutrient }
import ./rules
import ./shipments { Shipment }
import ./survey

pub fn add_routes(edit router: http.Router<Login>) {
  router.read("GET /lots", list_lots)
  router.query("GET /lots/preview", preview)
  router.change("POST /lots", add_lot)
  router.change("POST /lots/:id/divide", divide_rest)
  router.change("PATCH /lots/:id", recount)
}

pub data Lot is Json, Row {
  id: Id<Lots>,
  reference: Text,
  product_id: Int,
  bags: Int,
  at_depot: Size,
  announcement_id: Int?,
}

// A lot as it is after a division, and the shipments that the division made.
data Division is Json { lot: Lot, shipments: List<Shipment> }

fn lots(officer: Officer) -> sql.Rows<Lot> {
  """
    select lot.*, lot.bags - (
      select coalesce(sum(shipment.bags - shipment.recalled), 0)::bigint
      from {access.all_shipments(officer)} where shipment.lot_id = lot.id) as at_depot
    from {access.lots(officer)}
    """
}

pub fn find_lot(officer: Officer, edit tx: Tx, id: Int) -> Lot {
  error.found(tx.find<Lot>(lots(officer), id))
}

// Returns the lots that have bags at the depot, oldest first.
pub fn leftovers(officer: Officer, edit tx: Tx) -> List<Leftover> {
  tx.all<Leftover>("""
    select lot.id as lot_id, lot.product_id, lot.at_depot, product.*
    from {lots(officer)} join {access.products()} on product.id = lot.product_id
    where lot.at_depot > 0 order by lot.id
    """)
}

fn list_lots(officer: Officer, paging: Paging) -> Page<Lot> {
  db.page<Lot>(lots(officer), "id desc", paging.page())
}

data Proposed is http.Query {
  product_id: Int,
  bags: Bags,
  nutrient: Nutrient? = none,
  announcement_id: Int? = none,
}

data Preview is Json { allocations: List<Allocation> }

// Shows how a lot would be divided today, and saves nothing.
fn preview(
  officer: Officer,
  edit tx: Tx,
  query: exact.Query<Proposed>,
  _body: exact.NoBody,
) -> Preview {
  // It's held to the same rule as a lot that's entered, in main.
  claim if succeeds {
    asked = query.value
    last survey.today returned day
      and last survey.cooperatives returned all
      and last dispatch.offer(_, asked.product_id, asked.bags, asked.nutrient) returned made
      and made.days_to_depot == 0
      and last survey.outstanding returned outstanding
      and last forecast.after_lot returned rest
      and rules.is_rest(rest, outstanding, asked.announcement_id, asked.bags)
      and last forecast.of returned expected
      and rules.is_forecast(expected.by_announcement, rest, all, day)
      and rules.is_fair(result.allocations, made, all, expected.by_announcement, day)
  }

  lot = query.value
  offer = dispatch.offer(edit tx, lot.product_id, lot.bags, lot.nutrient)
  check_announcement(officer, edit tx, lot.announcement_id, lot.product_id)
  var state = survey.read(officer, edit tx, survey.today())
  state.suppose_lot(lot.announcement_id, lot.bags)
  Preview { allocations: state.allocate(offer) }
}

// The reference is unique, so that two officers can't both enter one delivery.
data NewLot is Json {
  reference: Name,
  product_id: Int,
  bags: Bags,
  nutrient: Nutrient? = none,
  announcement_id: Int? = none,
}

fn add_lot(officer: Officer, edit tx: Tx, _query: exact.NoQuery, new: NewLot) -> Created<Division> {
  claim before dispatch.offer(_, product, count, chosen) {
    product == new.product_id and count == new.bags and chosen == new.nutrient
  }

  offer = dispatch.offer(edit tx, new.product_id, new.bags, new.nutrient)
  check_announcement(officer, edit tx, new.announcement_id, new.product_id)
  taken = tx.all<Text>("select reference from {access.lots(officer)}")
  if fields.has_reference(taken, new.reference) {
    fail error.conflict("that lot has already been entered", code: "reference_taken")
  }

  // It's saved first, so that its bags are no longer outstanding when it's divided.
  id = row.required(tx.execute_one<Int>("""
    insert into {access.lots(officer)} (reference, product_id, bags, announcement_id)
    values ({new.reference}, {new.product_id}, {new.bags}, {new.announcement_id}) returning id
    """))
  sent = dispatch.send(officer, edit tx, :lot(id), new.product_id, offer)
  Created(Division { lot: find_lot(officer, edit tx, id), shipments: sent })
}

fn check_announcement(officer: Officer, edit tx: Tx, named: Int?, product_id: Int) {
  id = named else return
  found = tx.one<Int>(
    "select id from {access.announcements(officer)} where id = {id} and product_id = {product_id}"
  )
  _ = error.check_field("announcement_id", found, "isn't an announcement of that product")
}

data DivideBy is http.Query { nutrient: Nutrient? = none }

fn divide_rest(
  officer: Officer,
  edit tx: Tx,
  id: Int,
  by: exact.Query<DivideBy>,
  _body: exact.NoBody,
) -> Division {
  claim before dispatch.offer(_, _, _, chosen) { chosen == by.value.nutrient }

  lot = find_lot(officer, edit tx, id)
  offer = dispatch.offer(edit tx, lot.product_id, lot.at_depot, by.value.nutrient)
  sent = dispatch.send(officer, edit tx, :lot(id), lot.product_id, offer)
  Division { lot: find_lot(officer, edit tx, id), shipments: sent }
}

data Recount is Json { bags: Count }

fn recount(officer: Officer, edit tx: Tx, id: Int, new: Recount) -> Lot {
  lot = find_lot(officer, edit tx, id)
  if new.bags < lot.bags - lot.at_depot {
    fail error.conflict("more than that has been sent, so recall some first", code: "already_sent")
  }

  tx.must_change("update {access.lots(officer)} set bags = {new.bags} where id = {id}")
  find_lot(officer, edit tx, id)
}
