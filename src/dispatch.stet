// Divides bags and puts them on the road, whether they're a lot's or a cooperative's.
import error
import time { Date }
import server/db { Tx }
import ./access { Officer }
import ./district { Allocation, Offer }
import ./nutrients { Label, Nutrient }
import ./rules
import ./shipments { Shipment }
import ./spare
import ./stock
import ./survey

// Makes an offer of a product's bags from the depot. It's divided by the product's main nutrient,
// unless the officer chose one.
pub fn offer(edit tx: Tx, product_id: Int, bags: Size, chosen: Nutrient?) -> Offer {
  claim if succeeds {
    result.bags == bags and result.nutrient == (chosen else rules.main_nutrient(result.label))
  }

  found = tx.one<Label>("select * from {access.products()} where id = {product_id}")
  label = error.check_field("product_id", found, "isn't a product")
  nutrient = chosen else label.main_nutrient()
  if label.percent(nutrient) == 0 {
    fail error.with_field(error.bad_request("the product has none of that nutrient"), "nutrient")
  }

  Offer { label, nutrient, bags }
}

// Whose bags are sent, by its id.
pub type Source = lot(Int) | cooperative(Int)

// Divides an offer among the cooperatives, and sends their shares. If the bags are a cooperative's,
// it has to be able to spare them all.
pub fn send(
  officer: Officer,
  edit tx: Tx,
  source: Source,
  product_id: Int,
  offer: Offer,
) -> List<Shipment> {
  today = survey.today()
  state = survey.read(officer, edit tx, today)
  allocations = match source {
    :lot(_) => state.allocate(offer)
    :cooperative(id) => spare.transfer(
      id,
      product_id,
      offer,
      state.cooperatives,
      state.forecast(),
      today,
    ) catch why {
      fail explain(why)
    }
  }

  put_on_road(officer, edit tx, source, product_id, allocations, today)
}

fn explain(refusal: spare.Refusal) -> error.Error {
  match refusal {
    :no_such_giver =>
      error.with_field(error.bad_request("there's no such cooperative"), "cooperative_id")
    :not_spare => error.conflict("it can't spare that many bags", code: "not_spare")
  }
}

// Every shipment is added here, and main's claims say what it may be given.
fn put_on_road(
  officer: Officer,
  edit tx: Tx,
  source: Source,
  product_id: Int,
  allocations: [Allocation],
  today: Date,
) -> List<Shipment> {
  receivers = allocations.map(each => each.cooperative_id)
  bags = allocations.map(each => each.bags)
  due_dates = allocations.map(each => each.due_on)
  lot_id: Int? = if source is :lot(id) { id } else { none }
  giver_id: Int? = if source is :cooperative(id) { id } else { none }
  if giver_id is some(giver) {
    stock.add_on_hand(officer, edit tx, giver, product_id, -bags.sum())
  }

  tx.execute("""
    insert into {access.all_stock(officer)} (cooperative_id, product_id)
    select unnest({receivers}::bigint[]), {product_id} on conflict do nothing
    """)
  tx.execute_all<Shipment>("""
    insert into {access.writable_shipments(officer)}
      (lot_id, giver_id, product_id, sent_on, cooperative_id, bags, in_transit, due_on)
    select {lot_id}, {giver_id}, {product_id}, {today}::date, receiver, bags, bags, due_on
    from unnest({receivers}::bigint[], {bags}::bigint[], {due_dates}::date[])
      as allocation (receiver, bags, due_on)
    returning *
    """)
}
