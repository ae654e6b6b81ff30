// Unsold bags that one cooperative can do without, and where they could still help.
import json { Json }
import time { Date }
import ./district { Allocation, Cooperative, Holding, Offer }
import ./nutrients { Grams, Nutrient }
import ./rules

// What's in the cooperative's store or with its farmers. A truck may never come, so nobody has to
// give up bags because of one.
fn delivered(cooperative: Cooperative, nutrient: Nutrient) -> Grams {
  claim result == rules.delivered(cooperative, nutrient)

  cooperative.grams_in(nutrient, holding => holding.on_hand + holding.sold)
}

// Returns how many of a holding's bags may be sent elsewhere. Once its valley has planted, that's
// all that are on hand.
pub fn bags(cooperative: Cooperative, holding: Holding, today: Date) -> Size {
  claim every count: Size {
    rules.may_give(cooperative, holding, count, today) == (count <= result)
  }

  if today > cooperative.plants_on { return holding.on_hand }
  min(
    bags_beyond_need(cooperative, holding, :nitrogen),
    bags_beyond_need(cooperative, holding, :phosphorus),
  )
}

fn bags_beyond_need(cooperative: Cooperative, holding: Holding, nutrient: Nutrient) -> Size {
  per_bag = holding.label.grams_per_bag(nutrient)
  if per_bag == 0 { return holding.on_hand }
  surplus = max(delivered(cooperative, nutrient) - cooperative.need(nutrient), 0)
  min(surplus / per_bag, holding.on_hand)
}

pub type Refusal = no_such_giver | not_spare

// Divides some of a cooperative's bags of a product among the others, if it can spare them all.
pub fn transfer(
  giver_id: Int,
  product_id: Int,
  offer: Offer,
  cooperatives: [Cooperative],
  today: Date,
) -> List<Allocation> {
  claim succeeds == rules.has_spare(giver_id, product_id, offer.bags, cooperatives, today)
  claim if succeeds {
    rules.is_fair_transfer(result, giver_id, product_id, offer, cooperatives, today)
  }

  giver = cooperatives.first_where(each => each.id == giver_id) else fail Refusal.no_such_giver
  held = giver.holdings.first_where(each => each.product_id == product_id)
  if held is not some(holding) or offer.bags > bags(giver, holding, today) {
    fail Refusal.not_spare
  }

  district.allocate(Offer { ..offer, days_to_depot: giver.travel_days }, cooperatives, today)
}

pub data Suggestion is Json {
  cooperative_id: Int,
  product_id: Int,
  spare_bags: Size,
  bags: Size,  // those that somebody could use in time
  allocations: List<Allocation>,
}

// Returns the transfers that would help, starting from the valleys that plant first. Each supposes
// that those before it are made, so that no need is filled twice and no surplus is given twice.
pub fn suggest(take cooperatives: List<Cooperative>, today: Date) -> List<Suggestion> {
  var after = take cooperatives, suggestions = List<Suggestion>()
  var positions = Map<Int, Int>()
  for at, cooperative in after { positions[cooperative.id] = at }

  givers = List.filled_by(after.size, at => at).sorted_by(at => after[at].plants_on)
  for giver in givers {
    for held in 0..after[giver].holdings.size {
      holding = after[giver].holdings[held]
      spare_bags = bags(after[giver], holding, today)
      if spare_bags == 0 { continue }

      // Bags go by way of the depot, since that's the only road whose length is known.
      offer = Offer {
        label: holding.label,
        nutrient: holding.label.main_nutrient(),
        bags: spare_bags,
        days_to_depot: after[giver].travel_days,
      }

      allocations = district.allocate(offer, after, today)
      if allocations.is_empty() { continue }

      for each in allocations {
        expect_bags(edit after[positions[each.cooperative_id]], holding, each.bags)
      }

      sent = allocations.sum(each => each.bags)
      after[giver].holdings[held].on_hand -= sent
      suggestions.push(Suggestion {
        cooperative_id: after[giver].id,
        product_id: holding.product_id,
        spare_bags,
        bags: sent,
        allocations,
      })
    }
  }

  suggestions
}

// Counts some bags of a product as on their way to a cooperative.
fn expect_bags(edit receiver: Cooperative, product: Holding, count: Size) {
  if edit receiver.holdings.first_where(each => each.product_id == product.product_id)
      is some(held) {
    held.in_transit += count
  } else {
    receiver.holdings.push(Holding { ..product, on_hand: 0, sold: 0, in_transit: count })
  }
}
