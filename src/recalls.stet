// Takes a shipment's bags back off the road, and restores them if that was a mistake.
import error
import server/db { Tx }
import server/http
import server/verbs { Verbs }
import ./access { Login, Officer }
import ./exact
import ./lots
import ./shipments { Shipment }
import ./spare
import ./stock
import ./survey

pub fn add_routes(edit router: http.Router<Login>) {
  router.change("POST /shipments/:id/recall", recall)
  router.with(survey.limits, group => group.change("POST /shipments/:id/restore", restore))
}

// Takes the bags that are still on the road back to where they came from.
fn recall(
  officer: Officer,
  edit tx: Tx,
  id: Int,
  _query: exact.NoQuery,
  _body: exact.NoBody,
) -> Shipment {
  shipment = error.found(tx.find<Shipment>(access.all_shipments(officer), id))
  if shipment.in_transit == 0 {
    fail error.conflict("none of its bags are on the road", code: "not_in_transit")
  }

  after = Shipment { ..shipment, in_transit: 0, recalled: shipment.recalled + shipment.in_transit }
  tx.save(access.writable_shipments(officer), shipment, after)
  if shipment.giver_id is some(giver) {
    stock.add_on_hand(officer, edit tx, giver, shipment.product_id, shipment.in_transit)
  }

  after
}

// The truck never turned round, so nothing is divided and the receiver isn't looked at. But the
// bags have been free to use since, so their lot or their giver has to have them still.
fn restore(
  officer: Officer,
  edit tx: Tx,
  id: Int,
  _query: exact.NoQuery,
  _body: exact.NoBody,
) -> Shipment {
  shipment = error.found(tx.find<Shipment>(access.all_shipments(officer), id))
  bags = shipment.recalled
  if bags == 0 {
    fail error.conflict("none of its bags are recalled", code: "not_recalled")
  }

  if shipment.lot_id is some(lot_id) { check_depot(officer, edit tx, lot_id, bags) }
  if shipment.giver_id is some(giver_id) {
    check_giver(officer, edit tx, giver_id, shipment.product_id, bags)
  }

  put_back_on_road(officer, edit tx, shipment)
}

fn check_depot(officer: Officer, edit tx: Tx, lot_id: Int, bags: Size) {
  at_depot = lots.find_lot(officer, edit tx, lot_id).at_depot
  if bags > at_depot {
    fail error.conflict(
      "its lot now has only {at_depot} at the depot, of the {bags} recalled",
      code: "not_at_depot",
    )
  }
}

// The bags have to be spare today, as a new transfer's would.
fn check_giver(officer: Officer, edit tx: Tx, giver_id: Int, product_id: Int, bags: Size) {
  today = survey.today()
  cooperatives = survey.cooperatives(officer, edit tx, today)
  giver = spare.find_giver(giver_id, product_id, cooperatives, today) catch _ {
    panic("a shipment refers to its giver's stock")
  }

  if bags > giver.on_hand {
    fail error.conflict(
      "its giver now has only {giver.on_hand} on hand, of the {bags} recalled",
      code: "not_on_hand",
    )
  }

  if bags > giver.spare_bags {
    fail error.conflict(
      "its giver has yet to plant, and can now spare only {giver.spare_bags} of the {bags} recalled",
      code: "not_spare",
    )
  }
}

// The reverse of a recall, for all of a shipment's recalled bags.
fn put_back_on_road(officer: Officer, edit tx: Tx, shipment: Shipment) -> Shipment {
  after = Shipment { ..shipment, in_transit: shipment.in_transit + shipment.recalled, recalled: 0 }
  tx.save(access.writable_shipments(officer), shipment, after)
  if shipment.giver_id is some(giver) {
    stock.add_on_hand(officer, edit tx, giver, shipment.product_id, -shipment.recalled)
  }

  after
}
