// Sends one cooperative's spare bags on. The officer says whose and how many, and they're divided
// by the same rules as a lot.
import error
import json { Json }
import server/db { Tx }
import server/http { Created }
import server/verbs { Verbs }
import ./access { Login, Officer }
import ./exact
import ./fields { Bags }
import ./nutrients { Nutrient }
import ./shipments { Shipment }
import ./spare

pub fn add_routes(edit router: http.Router<Login>) { router.change("POST /transfers", transfer) }

data NewTransfer is Json {
  cooperative_id: Int,
  product_id: Int,
  bags: Bags,
  nutrient: Nutrient? = none,
}

data Transfer is Json { shipments: List<Shipment> }

// Any of the bags that nobody can use stay where they are.
fn transfer(
  officer: Officer,
  edit tx: Tx,
  _query: exact.NoQuery,
  new: NewTransfer,
) -> Created<Transfer> {
  claim before shipments.offer(_, product, count, chosen) {
    product == new.product_id and count == new.bags and chosen == new.nutrient
  }

  NewTransfer { cooperative_id: giver, product_id, bags, nutrient } = new
  offer = shipments.offer(edit tx, product_id, bags, nutrient)
  sent = shipments.send_spare(officer, edit tx, giver, product_id, offer) catch spare.Refusal(why) {
    fail explain(why)
  }

  if sent.is_empty() {
    fail error.conflict("nobody can use them in time", code: "no_receiver")
  }

  Created(Transfer { shipments: sent })
}

fn explain(refusal: spare.Refusal) -> error.Error {
  match refusal {
    :no_such_giver =>
      error.with_field(error.bad_request("there's no such cooperative"), "cooperative_id")
    :not_spare => error.conflict("it can't spare that many bags", code: "not_spare")
  }
}
