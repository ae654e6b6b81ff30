// Divides some bags of one product, a bag at a time, to whoever is least covered at that moment.
import ./nutrients { Grams }

// A cooperative that might get bags. Its need and supply are of the nutrient being divided.
pub data Candidate { need: Grams, supply: Grams, travel_days: Int, days_to_planting: Int }

// A candidate's place in the queue for its next bag.
data Turn { at: Size, need: Grams, supply: Grams, days_to_planting: Int } where supply < need

// Coverages are compared as exact fractions. A tie goes to the earlier planting, and then to
// whoever is listed first.
fn comes_before(a: Turn, b: Turn) -> Bool {
  left = i128(a.supply) * i128(b.need)
  right = i128(b.supply) * i128(a.need)
  if left != right { return left < right }
  if a.days_to_planting != b.days_to_planting { return a.days_to_planting < b.days_to_planting }
  a.at < b.at
}

// Returns how many bags each candidate gets, in their order.
pub fn divide(bags: Size, per_bag: Grams, candidates: [Candidate]) -> List<Size> {
  require per_bag > 0

  var shares = List<Size>(), queue = Heap<Turn>()
  for at, candidate in candidates {
    Candidate { need, supply, travel_days, days_to_planting } = candidate
    shares.push(0)
    if travel_days <= days_to_planting and supply < need {
      queue.push(Turn { at, need, supply, days_to_planting }, comes_before)
    }
  }

  for _ in 0..bags {
    turn = queue.pop(comes_before) else break
    shares[turn.at] += 1
    if turn.need - turn.supply > per_bag {
      queue.push(Turn { ..turn, supply: turn.supply + per_bag }, comes_before)
    }
  }

  shares
}
