// The rules of NOTES.md, in terms of cooperatives, for claims to use. They read only what was
// entered, and call none of the code that they judge, so one slip can't change both.
import time { Date }
import ./coverage { Tenths }
import ./depot { Leftover, UsefulLot }
import ./district { Allocation, Cooperative, Holding, Offer }
import ./forecast { Expected, Outstanding }
import ./nutrients { CropArea, Label, Nutrient }
import ./suggestions { Suggestion }

// ## Amounts, in grams

// A percentage is kept in thousandths of the whole, and so in grams to the kilogram.
pub spec fn in_bag(label: Label, nutrient: Nutrient) -> Int {
  match nutrient {
    :nitrogen => label.bag_kg * label.nitrogen_percent.units
    :phosphorus => label.bag_kg * label.phosphorus_percent.units
  }
}

pub spec fn main_nutrient(label: Label) -> Nutrient {
  if in_bag(label, :nitrogen) > in_bag(label, :phosphorus) { :nitrogen } else { :phosphorus }
}

// Hundredths of a hectare times tenths of a kilogram are grams.
pub spec fn for_crop(area: CropArea, nutrient: Nutrient) -> Int {
  match nutrient {
    :nitrogen => area.hectares.units * area.nitrogen_kg_per_ha.units
    :phosphorus => area.hectares.units * area.phosphorus_kg_per_ha.units
  }
}

pub spec fn need(cooperative: Cooperative, nutrient: Nutrient) -> Int {
  cooperative.areas.sum(area => for_crop(area, nutrient))
}

// What's in its store or with its farmers.
pub spec fn delivered(cooperative: Cooperative, nutrient: Nutrient) -> Int {
  cooperative.holdings.sum(held => (held.on_hand + held.sold) * in_bag(held.label, nutrient))
}

// That, and what's on the road to it.
pub spec fn supply(cooperative: Cooperative, nutrient: Nutrient) -> Int {
  cooperative.holdings.sum(held => {
    (held.on_hand + held.sold + held.in_transit) * in_bag(held.label, nutrient)
  })
}

// What's in the announced bags that it expects.
pub spec fn grams_expected(expected: [Expected], id: Int, nutrient: Nutrient) -> Int {
  expected.sum(each => share(each.allocations, id) * in_bag(each.outstanding.label, nutrient))
}

// ## Coverage

// The part of its need that's covered.
pub spec fn met(cooperative: Cooperative, nutrient: Nutrient) -> Int {
  min(supply(cooperative, nutrient), need(cooperative, nutrient))
}

pub spec fn met_with_expected(
  cooperative: Cooperative,
  expected: [Expected],
  nutrient: Nutrient,
) -> Int {
  min(
    supply(cooperative, nutrient) + grams_expected(expected, cooperative.id, nutrient),
    need(cooperative, nutrient),
  )
}

// The nutrient in some of the bags of all these cooperatives.
pub spec fn in_all(
  cooperatives: [Cooperative],
  nutrient: Nutrient,
  bags: fn(Holding) -> Int,
) -> Int {
  cooperatives.sum(each => each.holdings.sum(held => bags(held) * in_bag(held.label, nutrient)))
}

// It's rounded down to a tenth, and there's none of nothing.
pub spec fn is_percent(shown: Tenths?, part: Int, whole: Int) -> Bool {
  percent = shown else return whole == 0
  percent.units * whole <= part * 1_000 < (percent.units + 1) * whole
}

// ## Dividing an offer
// The `expected` bags count as supply. Where that's [], only real bags do.

pub spec fn is_oldest_first(cooperatives: [Cooperative]) -> Bool {
  every j in 0..cooperatives.size {
    every i in 0..j { cooperatives[i].id < cooperatives[j].id }
  }
}

// The bags that are addressed to a cooperative.
pub spec fn share(allocations: [Allocation], id: Int) -> Int {
  allocations.sum(each => if each.cooperative_id == id { each.bags } else { 0 })
}

pub spec fn arrival_day(cooperative: Cooperative, offer: Offer, today: Date) -> Int {
  today.day_number() + offer.days_to_depot + cooperative.travel_days
}

// Its supply of the offer's nutrient, with this many of the offer's bags.
pub spec fn supply_with(
  cooperative: Cooperative,
  bags: Int,
  offer: Offer,
  expected: [Expected],
) -> Int {
  supply(cooperative, offer.nutrient)
    + grams_expected(expected, cooperative.id, offer.nutrient)
    + bags * in_bag(offer.label, offer.nutrient)
}

// Whether a cooperative that has this many of the offer's bags could use another, in time.
pub spec fn can_use_more(
  cooperative: Cooperative,
  bags: Int,
  offer: Offer,
  expected: [Expected],
  today: Date,
) -> Bool {
  arrival_day(cooperative, offer, today) <= cooperative.plants_on.day_number()
    and supply_with(cooperative, bags, offer, expected) < need(cooperative, offer.nutrient)
}

// Whether `a` is less covered than `b`, or as covered and planting sooner, or else the older.
pub spec fn is_ahead(
  a: Cooperative,
  a_bags: Int,
  b: Cooperative,
  b_bags: Int,
  offer: Offer,
  expected: [Expected],
) -> Bool {
  a_coverage = supply_with(a, a_bags, offer, expected) * need(b, offer.nutrient)
  b_coverage = supply_with(b, b_bags, offer, expected) * need(a, offer.nutrient)
  (a_day, b_day) = (a.plants_on.day_number(), b.plants_on.day_number())
  a_coverage < b_coverage
    or (a_coverage == b_coverage and (a_day < b_day or (a_day == b_day and a.id < b.id)))
}

// Rules 1 and 2 for real bags, with those on the road counted as rule 3 says. What's expected has a
// say in who is served first, and in nothing else.
pub spec fn is_fair(
  allocations: [Allocation],
  offer: Offer,
  cooperatives: [Cooperative],
  expected: [Expected],
  today: Date,
) -> Bool {
  total = allocations.sum(each => each.bags)
  total <= offer.bags
    and is_addressed(allocations, offer, cooperatives, today)
    and wastes_none(allocations, offer, cooperatives, [], today)
    and passes_nobody_over(allocations, offer, cooperatives, expected, today)
    and real_bags_decide_the_rest(allocations, offer, cooperatives, expected, today)
    and (total == offer.bags or leaves_nobody_short(allocations, offer, cooperatives, [], today))
}

// Rules 1 and 2 in one step, which takes the expected bags to be as good as real.
pub spec fn is_fair_in_one_step(
  allocations: [Allocation],
  offer: Offer,
  cooperatives: [Cooperative],
  expected: [Expected],
  today: Date,
) -> Bool {
  total = allocations.sum(each => each.bags)
  total <= offer.bags
    and is_addressed(allocations, offer, cooperatives, today)
    and wastes_none(allocations, offer, cooperatives, expected, today)
    and passes_nobody_over(allocations, offer, cooperatives, expected, today)
    and (total == offer.bags
      or leaves_nobody_short(allocations, offer, cooperatives, expected, today))
}

// Each allocation has some bags, is one cooperative's whole share, and is due when it would arrive.
pub spec fn is_addressed(
  allocations: [Allocation],
  offer: Offer,
  cooperatives: [Cooperative],
  today: Date,
) -> Bool {
  every allocation in allocations {
    allocation.bags > 0
      and allocation.bags == share(allocations, allocation.cooperative_id)
      and any cooperative in cooperatives {
        cooperative.id == allocation.cooperative_id
          and allocation.due_on.day_number() == arrival_day(cooperative, offer, today)
      }
  }
}

// Even a cooperative's last bag is needed, and in time.
pub spec fn wastes_none(
  allocations: [Allocation],
  offer: Offer,
  cooperatives: [Cooperative],
  expected: [Expected],
  today: Date,
) -> Bool {
  every cooperative in cooperatives {
    bags = share(allocations, cooperative.id)
    if bags > 0 { can_use_more(cooperative, bags - 1, offer, expected, today) }
  }
}

// Nobody who could still use a bag is ahead of where another was before its last one.
pub spec fn passes_nobody_over(
  allocations: [Allocation],
  offer: Offer,
  cooperatives: [Cooperative],
  expected: [Expected],
  today: Date,
) -> Bool {
  every served in cooperatives {
    every other in cooperatives {
      served_bags = share(allocations, served.id)
      other_bags = share(allocations, other.id)
      if served_bags > 0 and can_use_more(other, other_bags, offer, expected, today) {
        not is_ahead(other, other_bags, served, served_bags - 1, offer, expected)
      }
    }
  }
}

// If expected bags would have done in place of a cooperative's last one, then nobody who could
// still use a bag is ahead of where it was, by real bags alone.
pub spec fn real_bags_decide_the_rest(
  allocations: [Allocation],
  offer: Offer,
  cooperatives: [Cooperative],
  expected: [Expected],
  today: Date,
) -> Bool {
  every served in cooperatives {
    every other in cooperatives {
      served_bags = share(allocations, served.id)
      other_bags = share(allocations, other.id)
      if served_bags > 0
          and not can_use_more(served, served_bags - 1, offer, expected, today)
          and can_use_more(other, other_bags, offer, [], today) {
        not is_ahead(other, other_bags, served, served_bags - 1, offer, [])
      }
    }
  }
}

pub spec fn leaves_nobody_short(
  allocations: [Allocation],
  offer: Offer,
  cooperatives: [Cooperative],
  expected: [Expected],
  today: Date,
) -> Bool {
  every cooperative in cooperatives {
    not can_use_more(cooperative, share(allocations, cooperative.id), offer, expected, today)
  }
}

// The bags that it would take to meet its need, if they can come in time. Nothing expected counts.
pub spec fn room(cooperative: Cooperative, offer: Offer, today: Date) -> Int {
  lacking = need(cooperative, offer.nutrient) - supply(cooperative, offer.nutrient)
  is_in_time = arrival_day(cooperative, offer, today) <= cooperative.plants_on.day_number()
  if is_in_time and lacking > 0 { lacking.ceil_div(in_bag(offer.label, offer.nutrient)) } else { 0 }
}

// ## Expected bags

// Latest date first, and on a tie oldest first.
pub spec fn may_precede(a: Outstanding, b: Outstanding) -> Bool {
  (a_day, b_day) = (a.expected_on.day_number(), b.expected_on.day_number())
  a_day > b_day or (a_day == b_day and a.announcement_id <= b.announcement_id)
}

// Its outstanding bags are divided by their main nutrient, as if they left the depot on its date.
pub spec fn is_fairly_expected(
  expected: Expected,
  earlier: [Expected],
  cooperatives: [Cooperative],
) -> Bool {
  Outstanding { label, bags, expected_on, .. } = expected.outstanding
  offer = Offer { label, nutrient: main_nutrient(label), bags }
  is_fair_in_one_step(expected.allocations, offer, cooperatives, earlier, expected_on)
}

// Rule 10. Each announcement that isn't overdue is divided once, in its turn.
pub spec fn is_forecast(
  expected: [Expected],
  outstanding: [Outstanding],
  cooperatives: [Cooperative],
  today: Date,
) -> Bool {
  current = outstanding.filter(each => each.expected_on.day_number() >= today.day_number())
  is_permutation(expected.map(each => each.outstanding), current)
    and every j in 0..expected.size {
      every i in 0..j {
        may_precede(expected[i].outstanding, expected[j].outstanding)
      }
    }
    and every at in 0..expected.size {
      is_fairly_expected(expected[at], expected[..at], cooperatives)
    }
}

// It has no more bags than are outstanding, each for someone who's short and has yet to plant.
pub spec fn is_credible(expected: Expected, cooperatives: [Cooperative]) -> Bool {
  nutrient = main_nutrient(expected.outstanding.label)
  expected.allocations.sum(each => each.bags) <= expected.outstanding.bags
    and every allocation in expected.allocations {
      any cooperative in cooperatives {
        cooperative.id == allocation.cooperative_id
          and allocation.due_on.day_number() <= cooperative.plants_on.day_number()
          and supply(cooperative, nutrient) < need(cooperative, nutrient)
      }
    }
}

// Whether `rest` is what's still outstanding once a lot has come, which may name an announcement.
pub spec fn is_rest(
  rest: [Outstanding],
  outstanding: [Outstanding],
  named: Int?,
  bags: Int,
) -> Bool {
  rest.size == outstanding.size and every at in 0..outstanding.size {
    (now, was) = (rest[at], outstanding[at])
    now.announcement_id == was.announcement_id
      and now.label == was.label
      and now.expected_on == was.expected_on
      and now.bags == if named == was.announcement_id { max(was.bags - bags, 0) } else { was.bags }
  }
}

// ## Spare bags

// Until an area is entered, even one of 0 hectares, nobody has said what it needs.
pub spec fn is_need_known(cooperative: Cooperative) -> Bool { cooperative.areas.size > 0 }

// Whether it would still have all that it needs, of each nutrient in these bags, without them.
pub spec fn can_do_without(cooperative: Cooperative, label: Label, bags: Int) -> Bool {
  is_need_known(cooperative) and every nutrient: Nutrient {
    in_bag(label, nutrient) == 0
      or delivered(cooperative, nutrient) - bags * in_bag(label, nutrient)
        >= need(cooperative, nutrient)
  }
}

pub spec fn has_planted(cooperative: Cooperative, today: Date) -> Bool {
  today.day_number() > cooperative.plants_on.day_number()
}

// Rule 5, and rule 3's "can't be sent to anyone else".
pub spec fn may_give(giver: Cooperative, holding: Holding, bags: Int, today: Date) -> Bool {
  bags <= holding.on_hand
    and (bags == 0 or has_planted(giver, today) or can_do_without(giver, holding.label, bags))
}

// Whether there's such a cooperative, and it may give this many bags of the product.
pub spec fn has_spare(
  giver_id: Int,
  product_id: Int,
  bags: Int,
  cooperatives: [Cooperative],
  today: Date,
) -> Bool {
  giver = cooperatives.first_where(each => each.id == giver_id) else return false
  holding = giver.holdings.first_where(each => each.product_id == product_id) else return false
  may_give(giver, holding, bags, today)
}

// The offer's bags are spare, and are divided as a lot is, by way of the depot.
pub spec fn is_fair_transfer(
  allocations: [Allocation],
  giver_id: Int,
  product_id: Int,
  offer: Offer,
  cooperatives: [Cooperative],
  expected: [Expected],
  today: Date,
) -> Bool {
  giver = cooperatives.first_where(each => each.id == giver_id) else return false
  from_giver = Offer { ..offer, days_to_depot: giver.travel_days }
  has_spare(giver_id, product_id, offer.bags, cooperatives, today)
    and is_fair(allocations, from_giver, cooperatives, expected, today)
}

// ## Suggested transfers

// The nutrient that these suggestions take from a cooperative.
pub spec fn given(suggestions: [Suggestion], id: Int, nutrient: Nutrient) -> Int {
  suggestions.sum(each => {
    if each.source_id == id { each.bags * in_bag(each.offer.label, nutrient) } else { 0 }
  })
}

// The nutrient that they send to it.
pub spec fn coming(suggestions: [Suggestion], id: Int, nutrient: Nutrient) -> Int {
  suggestions.sum(each => share(each.allocations, id) * in_bag(each.offer.label, nutrient))
}

pub spec fn bags_taken(suggestions: [Suggestion], id: Int, product_id: Int) -> Int {
  suggestions.sum(each => {
    if each.source_id == id and each.product_id == product_id { each.bags } else { 0 }
  })
}

pub spec fn bags_on_hand(cooperative: Cooperative, product_id: Int) -> Int {
  cooperative.holdings.sum(held => if held.product_id == product_id { held.on_hand } else { 0 })
}

// Each holding keeps its product and its label, and no bags appear on hand.
pub spec fn keeps_its_holdings(now: Cooperative, was: Cooperative) -> Bool {
  now.holdings.size >= was.holdings.size
    and every at in 0..was.holdings.size {
      (held, earlier) = (now.holdings[at], was.holdings[at])
      held.product_id == earlier.product_id
        and held.label == earlier.label
        and held.on_hand <= earlier.on_hand
    }
    and every at in was.holdings.size..now.holdings.size { now.holdings[at].on_hand == 0 }
}

// Whether `now` is what a cooperative would be once these transfers were on the road.
pub spec fn is_after(now: Cooperative, was: Cooperative, made: [Suggestion]) -> Bool {
  now.id == was.id
    and now.plants_on == was.plants_on
    and now.travel_days == was.travel_days
    and now.areas == was.areas
    and keeps_its_holdings(now, was)
    and every nutrient: Nutrient {
      delivered(now, nutrient) == delivered(was, nutrient) - given(made, was.id, nutrient)
        and supply(now, nutrient)
          == supply(was, nutrient) - given(made, was.id, nutrient) + coming(made, was.id, nutrient)
    }
    and every product_id: Int {
      bags_on_hand(now, product_id)
        == bags_on_hand(was, product_id) - bags_taken(made, was.id, product_id)
    }
}

pub spec fn are_after(now: [Cooperative], was: [Cooperative], made: [Suggestion]) -> Bool {
  now.size == was.size and every at in 0..was.size { is_after(now[at], was[at], made) }
}

// It offers all that its giver can spare of a holding, and moves what a fair division would.
pub spec fn is_sound(
  suggestion: Suggestion,
  cooperatives: [Cooperative],
  outstanding: [Outstanding],
  today: Date,
) -> Bool {
  offer = suggestion.offer
  suggestion.bags == suggestion.allocations.sum(each => each.bags)
    and suggestion.bags > 0
    and offer.nutrient == main_nutrient(offer.label)
    and any expected: [Expected] {
      is_forecast(expected, outstanding, cooperatives, today)
        and is_fair(suggestion.allocations, offer, cooperatives, expected, today)
    }
    and any giver in cooperatives {
      giver.id == suggestion.source_id
        and giver.travel_days == offer.days_to_depot
        and any holding in giver.holdings {
          holding.product_id == suggestion.product_id
            and holding.label == offer.label
            and may_give(giver, holding, offer.bags, today)
            and not may_give(giver, holding, offer.bags + 1, today)
        }
    }
}

// Each is sound once those before it have been made.
pub spec fn are_sound(
  suggestions: [Suggestion],
  cooperatives: [Cooperative],
  outstanding: [Outstanding],
  today: Date,
) -> Bool {
  latest = suggestions.last() else return true
  earlier = suggestions[..suggestions.size - 1]
  are_sound(earlier, cooperatives, outstanding, today)
    and is_sound_after(latest, earlier, cooperatives, outstanding, today)
}

pub spec fn is_sound_after(
  suggestion: Suggestion,
  made: [Suggestion],
  cooperatives: [Cooperative],
  outstanding: [Outstanding],
  today: Date,
) -> Bool {
  opaque

  any now: [Cooperative] {
    are_after(now, cooperatives, made) and is_sound(suggestion, now, outstanding, today)
  }
}

// Whether it would still have all that it needs of each nutrient that these would take from it.
pub spec fn keeps_its_need(cooperative: Cooperative, made: [Suggestion]) -> Bool {
  every nutrient: Nutrient {
    lost = given(made, cooperative.id, nutrient)
    lost == 0
      or (is_need_known(cooperative)
        and delivered(cooperative, nutrient) - lost >= need(cooperative, nutrient))
  }
}

// Whether a bag of this holding is spare, and somebody that it would reach in time is short.
pub spec fn could_help(
  giver: Cooperative,
  holding: Holding,
  cooperatives: [Cooperative],
  today: Date,
) -> Bool {
  nutrient = main_nutrient(holding.label)
  may_give(giver, holding, 1, today) and any other in cooperatives {
    today.day_number() + giver.travel_days + other.travel_days <= other.plants_on.day_number()
      and supply(other, nutrient) < need(other, nutrient)
  }
}

pub spec fn cannot_help(giver: Cooperative, cooperatives: [Cooperative], today: Date) -> Bool {
  every holding in giver.holdings { not could_help(giver, holding, cooperatives, today) }
}

// ## Lots at the depot

// Whether it has a bag left, and somebody that it would reach in time lacks its main nutrient.
pub spec fn is_useful(leftover: Leftover, cooperatives: [Cooperative], today: Date) -> Bool {
  nutrient = main_nutrient(leftover.label)
  leftover.at_depot > 0 and any other in cooperatives {
    today.day_number() + other.travel_days <= other.plants_on.day_number()
      and supply(other, nutrient) < need(other, nutrient)
  }
}

// Whether it shows a fair division of all that's left of this lot, by its main nutrient.
pub spec fn shows_divide(
  shown: UsefulLot,
  leftover: Leftover,
  cooperatives: [Cooperative],
  expected: [Expected],
  today: Date,
) -> Bool {
  Leftover { lot_id, product_id, label, at_depot } = leftover
  offer = Offer { label, nutrient: main_nutrient(label), bags: at_depot }
  shown.lot_id == lot_id
    and shown.product_id == product_id
    and shown.at_depot == at_depot
    and shown.bags == shown.allocations.sum(each => each.bags)
    and is_fair(shown.allocations, offer, cooperatives, expected, today)
}

// Rule 12. Just the useful lots are shown, in their order, and each as if there were no others.
pub spec fn shows_useful_lots(
  shown: [UsefulLot],
  leftovers: [Leftover],
  cooperatives: [Cooperative],
  expected: [Expected],
  today: Date,
) -> Bool {
  useful = leftovers.filter(each => is_useful(each, cooperatives, today))
  shown.size == useful.size and every at in 0..useful.size {
    shows_divide(shown[at], useful[at], cooperatives, expected, today)
  }
}
