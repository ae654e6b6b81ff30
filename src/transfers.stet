// Sends one cooperative's spare bags on. The officer says whose and how many, and they're divided
// by the same rules as a lot.
import error
import json { Json }
import server/db { Tx }
import server/http { Created }
import server/verbs { Verbs }
import ./access { Login, Officer }
import ./dispatch
import ./exact
import ./fields { Bags }
import ./nutrients { Nutrient }
import ./shipments { Shipment }

pub fn add_routes(edit router: http.Router<Login>) { router.change("POST /transfers", transfer) }

data NewTransfer is Json {
  cooperative_id: Int,
  product_id: Int,
  bags: Bags,
  nutrient: Nutrient? = none,
}

data Transfer is Json { shipments: List<Shipment> }

// Any of the bags that nobody can use stay where they are.
fn transfer(
  officer: Officer,
  edit tx: Tx,
  _query: exact.NoQuery,
  new: NewTransfer,
) -> Created<Transfer> {
  claim before dispatch.offer(_, product, count, chosen) {
    product == new.product_id and count == new.bags and chosen == new.nutrient
  }

  NewTransfer { cooperative_id: giver, product_id, bags, nutrient } = new
  offer = dispatch.offer(edit tx, product_id, bags, nutrient)
  sent = dispatch.send(officer, edit tx, :cooperative(giver), product_id, offer)
  if sent.is_empty() {
    fail error.conflict("nobody can use them in time", code: "no_receiver")
  }

  Created(Transfer { shipments: sent })
}
