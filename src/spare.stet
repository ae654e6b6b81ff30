// Unsold bags that one cooperative can do without, and where they could still help.
import json { Json }
import time { Date }
import ./district { Allocation, Cooperative, Holding, Offer, TravelDays }
import ./forecast { Forecast, Outstanding }
import ./nutrients { Grams, Label, Nutrient }
import ./rules
import ./suggestions { Suggestion }

part proofs/spare

// What's in the cooperative's store or with its farmers. A truck may never come, so nobody has to
// give up bags because of one.
fn delivered(cooperative: Cooperative, nutrient: Nutrient) -> Grams {
  claim result == rules.delivered(cooperative, nutrient)

  cooperative.grams_in(nutrient, holding => holding.on_hand + holding.sold)
}

// Returns how many of a holding's bags may be sent elsewhere. Once its valley has planted, that's
// all that are on hand. Before then, it's none until an area has been entered for it.
fn bags(cooperative: Cooperative, holding: Holding, today: Date) -> Size {
  claim every count: Size {
    rules.may_give(cooperative, holding, count, today) == (count <= result)
  }

  // Whoever has yet to plant doesn't lose a bag because the office is behind with its areas.
  claim if result > 0 {
    rules.has_planted(cooperative, today) or not cooperative.areas.is_empty()
  }

  if today > cooperative.plants_on { return holding.on_hand }
  if cooperative.areas.is_empty() { return 0 }
  min(
    bags_beyond_need(cooperative, holding, :nitrogen),
    bags_beyond_need(cooperative, holding, :phosphorus),
  )
}

fn bags_beyond_need(cooperative: Cooperative, holding: Holding, nutrient: Nutrient) -> Size {
  per_bag = holding.label.grams_per_bag(nutrient)
  if per_bag == 0 { return holding.on_hand }
  surplus = max(delivered(cooperative, nutrient) - cooperative.need(nutrient), 0)
  min(surplus / per_bag, holding.on_hand)
}

pub type Refusal = no_such_giver | not_spare

// What a cooperative has of one product, to send or to restore a shipment from.
pub data Giver { on_hand: Size, spare_bags: Size, travel_days: TravelDays }

pub fn find_giver(id: Int, product_id: Int, cooperatives: [Cooperative], today: Date) -> Giver {
  found = cooperatives.first_where(each => each.id == id) else fail Refusal.no_such_giver
  holding =
    found.holdings.first_where(each => each.product_id == product_id) else fail Refusal.not_spare
  Giver {
    on_hand: holding.on_hand,
    spare_bags: bags(found, holding, today),
    travel_days: found.travel_days,
  }
}

// Divides some of a cooperative's bags of a product among the others, if it can spare them all.
pub fn transfer(
  giver_id: Int,
  product_id: Int,
  offer: Offer,
  cooperatives: [Cooperative],
  expected: Forecast,
  today: Date,
) -> List<Allocation> {
  claim succeeds == rules.has_spare(giver_id, product_id, offer.bags, cooperatives, today)
  claim if succeeds {
    rules.is_fair_transfer(
      result, giver_id, product_id, offer, cooperatives, expected.by_announcement, today,
    )
  }

  giver = find_giver(giver_id, product_id, cooperatives, today)
  if offer.bags > giver.spare_bags { fail Refusal.not_spare }
  district.allocate(
    Offer { ..offer, days_to_depot: giver.travel_days },
    cooperatives,
    expected,
    today,
  )
}

// A cooperative's suggestion, as the reply has it.
pub data UsefulTransfer is Json {
  cooperative_id: Int,
  product_id: Int,
  spare_bags: Size,
  bags: Size,
  allocations: List<Allocation>,
}

pub fn useful_transfers(
  cooperatives: [Cooperative],
  outstanding: [Outstanding],
  today: Date,
) -> List<UsefulTransfer> {
  suggest(cooperatives, outstanding, today).map(each => UsefulTransfer {
    cooperative_id: each.source_id,
    product_id: each.product_id,
    spare_bags: each.offer.bags,
    bags: each.bags,
    allocations: each.allocations,
  })
}

// Returns the transfers that would help, starting from the valleys that plant first. Each supposes
// that those before it are made, so that no need is filled twice and no surplus is given twice.
fn suggest(
  cooperatives: [Cooperative],
  outstanding: [Outstanding],
  today: Date,
) -> List<Suggestion> {
  require every at in 1..cooperatives.size { cooperatives[at - 1].id < cooperatives[at].id }
  claim rules.are_sound(result, cooperatives, outstanding, today)
  claim if result.is_empty() {
    every giver in cooperatives { rules.cannot_help(giver, cooperatives, today) }
  }

  // If the officer makes them all, nobody is asked for bags that it doesn't have, or still needs.
  claim every cooperative in cooperatives {
    every product_id: Int {
      rules.bags_taken(result, cooperative.id, product_id)
        <= rules.bags_on_hand(cooperative, product_id)
    }
  }

  claim every cooperative in cooperatives {
    rules.has_planted(cooperative, today) or rules.keeps_its_need(cooperative, result)
  }

  var after = copy cooperatives, made = List<Suggestion>()
  givers = List.filled_by(after.size, at => at).sorted_by(at => after[at].plants_on)
  prove every at in 0..after.size { givers.has(at) }
  for done, giver in givers {
    // The copy is the district as the suggestions so far would leave it, and they're all sound.
    invariant is_on_track(after, cooperatives, outstanding, made, today)
    invariant if made.is_empty() {
      after == cooperatives and every at in givers[..done] {
        0 <= at < after.size and rules.cannot_help(after[at], after, today)
      }
    }

    for held in 0..after[giver].holdings.size {
      // Each holding's suggestion keeps that true.
      invariant is_on_track(after, cooperatives, outstanding, made, today)
      invariant if made.is_empty() {
        after == cooperatives and every at in 0..held {
          not rules.could_help(after[giver], after[giver].holdings[at], after, today)
        }
      }

      suggestion = suggest_one(after, outstanding, giver, held, today) else continue
      spec before = after
      suppose_made(edit after, giver, held, suggestion)
      proof stays_on_track(after, before, cooperatives, outstanding, made, suggestion, today)
      made.push(suggestion)
    }
  }

  made
}

// Divides a holding's spare bags, unless there are none that anybody could use.
fn suggest_one(
  cooperatives: [Cooperative],
  outstanding: [Outstanding],
  giver: Size,
  held: Size,
  today: Date,
) -> Suggestion? {
  claim if result is some(suggestion) {
    rules.is_sound(suggestion, cooperatives, outstanding, today)
  }

  claim if result is some(suggestion) { is_about(suggestion, cooperatives, giver, held) }
  claim if result is none {
    not rules.could_help(
      cooperatives[giver],
      cooperatives[giver].holdings[held],
      cooperatives,
      today,
    )
  }

  holding = cooperatives[giver].holdings[held]
  spare_bags = bags(cooperatives[giver], holding, today)
  if spare_bags == 0 { return none }

  // Bags go by way of the depot, since that's the only road whose length is known.
  offer =
    district.offer_by_main_nutrient(holding.label, spare_bags, cooperatives[giver].travel_days)

  // Each transfer changes who lacks what, and so where the announced bags would go.
  expected = forecast.of(outstanding, cooperatives, today)
  suggestions.of(cooperatives[giver].id, holding.product_id, offer, cooperatives, expected, today)
}

// Moves a suggestion's bags from the giver's holding to the road.
fn suppose_made(edit cooperatives: List<Cooperative>, giver: Size, held: Size, made: Suggestion) {
  proved require rules.is_oldest_first(cooperatives), is_about(made, cooperatives, giver, held)
  claim rules.are_after(cooperatives, old cooperatives, [made])

  holding = cooperatives[giver].holdings[held]
  cooperatives[giver].holdings[held].on_hand -= made.bags
  spec start = cooperatives
  for done, each in made.allocations {
    invariant have_more_in_transit(cooperatives, start, holding.label, made.allocations[..done])

    at = cooperatives.partition_point(other => other.id < each.cooperative_id)
    prove at < start.size and start[at].id == each.cooperative_id
    spec before = cooperatives
    add_in_transit(edit cooperatives[at], holding, each.bags)
    proof one_more_is_in_transit(
      cooperatives,
      before,
      start,
      holding.label,
      made.allocations[..done],
      each,
      at,
    )
    prove made.allocations[..done + 1] == made.allocations[..done] + [each]
  }
}

// Counts some bags of a product as on their way to a cooperative. On the road, only their label
// matters.
fn add_in_transit(edit receiver: Cooperative, product: Holding, count: Size) {
  claim has_more_in_transit(receiver, old receiver, product.label, count)

  if edit receiver.holdings.first_where(each => each.label == product.label) is some(held) {
    held.in_transit += count
  } else {
    receiver.holdings.push(Holding { ..product, on_hand: 0, sold: 0, in_transit: count, late: 0 })
  }
}
