// Bags that wait at the depot, and where they could help now.
import json { Json }
import sql { Row }
import time { Date }
import ./district { Allocation, Cooperative, Offer }
import ./forecast { Forecast }
import ./nutrients { Label }

// What's still at the depot of a lot.
pub data Leftover { lot_id: Int, product_id: Int, label: Label, at_depot: Size }
  where label.nitrogen_percent > 0 or label.phosphorus_percent > 0

pub Leftover is Row

pub data UsefulLot is Json {
  lot_id: Int,
  product_id: Int,
  at_depot: Size,
  bags: Size,  // those that somebody could use in time
  allocations: List<Allocation>,
}

// Returns the lots that a divide would send bags from, in the same order. Each is worked out alone,
// so two of them may fill the same need.
pub fn useful_lots(
  leftovers: [Leftover],
  cooperatives: [Cooperative],
  expected: Forecast,
  today: Date,
) -> List<UsefulLot> {
  var useful = List<UsefulLot>()
  for leftover in leftovers {
    Leftover { lot_id, product_id, label, at_depot } = leftover
    offer = Offer { label, nutrient: label.main_nutrient(), bags: at_depot }
    allocations = district.allocate(offer, cooperatives, expected, today)
    bags = allocations.sum(each => each.bags)
    if bags > 0 {
      useful.push(UsefulLot { lot_id, product_id, at_depot, bags, allocations })
    }
  }

  useful
}
