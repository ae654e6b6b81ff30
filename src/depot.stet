// Bags that wait at the depot, and where they could help now.
import json { Json }
import sql { Row }
import time { Date }
import ./district { Allocation, Cooperative }
import ./forecast { Forecast }
import ./nutrients { Label }
import ./rules
import ./suggestions

// What's still at the depot of a lot.
pub data Leftover { lot_id: Int, product_id: Int, label: Label, at_depot: Size }
pub Leftover is Row

// A lot's suggestion, as the reply has it.
pub data UsefulLot is Json {
  lot_id: Int,
  product_id: Int,
  at_depot: Size,
  bags: Size,
  allocations: List<Allocation>,
}

// Returns the lots that a divide would send bags from, in the same order. Each is worked out alone,
// so two of them may fill the same need.
pub fn useful_lots(
  leftovers: [Leftover],
  cooperatives: [Cooperative],
  expected: Forecast,
  today: Date,
) -> List<UsefulLot> {
  claim rules.shows_useful_lots(result, leftovers, cooperatives, expected.by_announcement, today)

  leftovers.filter_map(leftover => useful_lot(leftover, cooperatives, expected, today))
}

// Divides what's left of a lot, unless nobody could use any of it.
fn useful_lot(
  leftover: Leftover,
  cooperatives: [Cooperative],
  expected: Forecast,
  today: Date,
) -> UsefulLot? {
  claim (result is not none) == rules.is_useful(leftover, cooperatives, today)
  claim if result is some(lot) {
    rules.shows_divide(lot, leftover, cooperatives, expected.by_announcement, today)
  }

  Leftover { lot_id, product_id, label, at_depot } = leftover
  offer = district.offer_by_main_nutrient(label, at_depot)
  found = try suggestions.of(lot_id, product_id, offer, cooperatives, expected, today)
  UsefulLot { lot_id, product_id, at_depot, bags: found.bags, allocations: take found.allocations }
}
