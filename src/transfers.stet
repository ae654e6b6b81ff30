// Sends one cooperative's spare bags on. The officer says whose and how many, and they're divided
// by the same rules as a lot.
import error
import json { Json }
import server/db { Tx }
import server/http { Created }
import server/verbs { Verbs }
import ./access { Officer }
import ./district { Offer }
import ./fields { Bags }
import ./nutrients { Nutrient }
import ./shipments { Shipment }
import ./spare
import ./survey

pub fn add_routes(edit router: http.Router<Text>) { router.change("POST /transfers", transfer) }

data NewTransfer is Json {
  cooperative_id: Int,
  product_id: Int,
  bags: Bags,
  nutrient: Nutrient? = none,
}

data Transfer is Json { shipments: List<Shipment> }

// Any of the bags that nobody can use stay where they are.
fn transfer(officer: Officer, edit tx: Tx, new: NewTransfer) -> Created<Transfer> {
  offer = shipments.offer(edit tx, new.product_id, new.bags, new.nutrient)
  (cooperatives, today) = (survey.cooperatives(officer, edit tx), survey.today())
  giver = cooperatives.first_where(each => each.id == new.cooperative_id)
    else fail error.with_field(error.bad_request("there's no such cooperative"), "cooperative_id")

  held = giver.holdings.first_where(each => each.product_id == new.product_id)
  if held is not some(holding) or new.bags > spare.bags(giver, holding, today) {
    fail error.conflict("it can't spare that many bags", code: "not_spare")
  }

  from_giver = Offer { ..offer, days_to_depot: giver.travel_days }
  sent = shipments.send(officer, edit tx, :cooperative(giver.id), new.product_id, from_giver)
  if sent.is_empty() {
    fail error.conflict("nobody can use them in time", code: "no_receiver")
  }

  Created(Transfer { shipments: sent })
}
