// Bags that could help if the officer sent them. `/spare-bags` looks for them in the cooperatives'
// stores (spare.stet) and at the depot (depot.stet).
import time { Date }
import ./district { Allocation, Cooperative, Offer }
import ./forecast { Forecast }

pub data Suggestion {
  source_id: Int,  // the cooperative or the lot that has the bags
  product_id: Int,
  offer: Offer,  // all that it could send
  bags: Size,    // those that somebody could use in time
  allocations: List<Allocation>,
}

// Divides an offer, unless nobody could use any of it.
pub fn of(
  source_id: Int,
  product_id: Int,
  offer: Offer,
  cooperatives: [Cooperative],
  expected: Forecast,
  today: Date,
) -> Suggestion? {
  allocations = district.allocate(offer, cooperatives, expected, today)
  if allocations.is_empty() { return none }
  Suggestion { source_id, product_id, offer, bags: allocations.sum(each => each.bags), allocations }
}
