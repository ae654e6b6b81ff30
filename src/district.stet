// What each cooperative needs and has, and so who gets the bags of an offer. Nothing here reads
// the database or the clock.
import json { Json }
import sql { Row }
import time { Date }
import ./division { Candidate }
import ./forecast { Forecast, Expected }
import ./nutrients { CropArea, Grams, Label, Nutrient }
import ./rules

part proofs/district

// Days on the road between the depot and a cooperative.
pub type TravelDays = Int where 0 <= it <= 365

// One cooperative's bags of one product. Damaged and lost bags are in none of these counts.
pub data Holding {
  product_id: Int,
  label: Label,
  on_hand: Size,
  sold: Size,  // this season
  in_transit: Size,
  late: Size,  // of those in transit
}

pub Holding is Row

pub data Cooperative {
  id: Int,
  name: Text,
  valley_id: Int,
  plants_on: Date,
  travel_days: TravelDays,
  areas: List<CropArea> = [],
  holdings: List<Holding> = [],
}

pub Cooperative is Row {
  skip areas
  skip holdings
}

pub fn Cooperative.need(self, nutrient: Nutrient) -> Grams {
  claim result == rules.need(self, nutrient)

  @areas.sum(area => area.need(nutrient))
}

// A sold bag is with a farmer, so it still counts.
pub fn Cooperative.supply(self, nutrient: Nutrient) -> Grams {
  claim result == rules.supply(self, nutrient)

  @grams_in(nutrient, holding => holding.on_hand + holding.sold + holding.in_transit)
}

// Adds up the nutrient in some of each holding's bags.
pub fn Cooperative.grams_in(self, nutrient: Nutrient, bags: fn(Holding) -> Size) -> Grams {
  @holdings.sum(holding => bags(holding) * holding.label.grams_per_bag(nutrient))
}

// Bags of one product that are ready to leave today, and the nutrient to divide them by.
pub data Offer { label: Label, nutrient: Nutrient, bags: Size, days_to_depot: TravelDays = 0 }
  where label.percent(nutrient) > 0

pub fn offer_by_main_nutrient(label: Label, bags: Size, days_to_depot: TravelDays = 0) -> Offer {
  Offer { label, nutrient: label.main_nutrient(), bags, days_to_depot }
}

pub data Allocation is Json { cooperative_id: Int, bags: Size, due_on: Date }

fn as_candidates(cooperatives: [Cooperative], offer: Offer, leaves_on: Date) -> List<Candidate> {
  claim stand_for(result, cooperatives, offer, [], leaves_on)

  cooperatives.map(cooperative => Candidate {
    need: cooperative.need(offer.nutrient),
    supply: cooperative.supply(offer.nutrient),
    travel_days: offer.days_to_depot + cooperative.travel_days,
    days_to_planting: time.days_between(leaves_on, cooperative.plants_on),
  })
}

// Adds what each cooperative expects to its candidate's supply.
fn add_expected(
  expected: Forecast,
  nutrient: Nutrient,
  candidates: [Candidate],
  cooperatives: [Cooperative],
) -> List<Candidate> {
  require candidates.size == cooperatives.size
  claim result.size == candidates.size and every at in 0..candidates.size {
    division.has_more(
      result[at],
      candidates[at],
      rules.grams_expected(expected.by_announcement, cooperatives[at].id, nutrient),
    )
  }

  claim division.have_no_less(result, candidates)

  List.filled_by(candidates.size, at => {
    candidates[at].with_more(expected.grams(cooperatives[at].id, nutrient))
  })
}

// Returns an allocation for each cooperative that gets any bags. They have to be oldest first,
// which is how ties are broken, and means that an id names just one of them.
pub fn allocate(
  offer: Offer,
  cooperatives: [Cooperative],
  expected: Forecast,
  today: Date,
) -> List<Allocation> {
  require every at in 1..cooperatives.size { cooperatives[at - 1].id < cooperatives[at].id }
  claim rules.is_fair(result, offer, cooperatives, expected.by_announcement, today)

  // An announcement that never comes has kept no bag at the depot, and sent none too many.
  claim result.sum(allocation => allocation.bags)
    == min(offer.bags, cooperatives.sum(each => rules.room(each, offer, today)))

  // With nothing expected, it's one step by real bags.
  claim if every each in cooperatives {
    rules.grams_expected(expected.by_announcement, each.id, offer.nutrient) == 0
  } {
    rules.is_fair_in_one_step(result, offer, cooperatives, [], today)
  }

  // Nobody is sent an empty truck, or one that's due after planting.
  claim every allocation in result {
    allocation.bags > 0 and any cooperative in cooperatives {
      cooperative.id == allocation.cooperative_id
        and allocation.due_on.day_number() <= cooperative.plants_on.day_number()
    }
  }

  prove rules.is_oldest_first(cooperatives)
  candidates = as_candidates(cooperatives, offer, today)
  with_expected = add_expected(expected, offer.nutrient, candidates, cooperatives)
  prove stand_for(with_expected, cooperatives, offer, expected.by_announcement, today)
  per_bag = offer.label.grams_per_bag(offer.nutrient)
  shares = division.divide_expecting(offer.bags, per_bag, candidates, with_expected)
  allocations = address(shares, offer, cooperatives, today)
  proof nobody_is_passed_over(
    allocations, shares, with_expected, cooperatives, offer, expected.by_announcement, today,
  )
  proof all_that_fit_are_sent(shares, candidates, cooperatives, offer, today)
  proof real_bags_decide(
    allocations, shares, candidates, with_expected, cooperatives, offer, expected.by_announcement,
    today,
  )
  allocations
}

// Divides bags that have yet to come, counting those that are already expected as supply.
pub fn allocate_outstanding(
  offer: Offer,
  cooperatives: [Cooperative],
  expected: Forecast,
  leaves_on: Date,
) -> List<Allocation> {
  require every at in 1..cooperatives.size { cooperatives[at - 1].id < cooperatives[at].id }
  claim rules.is_fair_in_one_step(result, offer, cooperatives, expected.by_announcement, leaves_on)

  candidates = as_candidates(cooperatives, offer, leaves_on)
  with_expected = add_expected(expected, offer.nutrient, candidates, cooperatives)
  shares = division.divide(offer.bags, offer.label.grams_per_bag(offer.nutrient), with_expected)
  allocations = address(shares, offer, cooperatives, leaves_on)
  proof nobody_is_passed_over(
    allocations, shares, with_expected, cooperatives, offer, expected.by_announcement, leaves_on,
  )
  allocations
}

// Turns a share for each cooperative into an allocation for each that has any bags.
fn address(
  shares: [Size],
  offer: Offer,
  cooperatives: [Cooperative],
  leaves_on: Date,
) -> List<Allocation> {
  proved require rules.is_oldest_first(cooperatives), shares.size == cooperatives.size
  claim result.sum(allocation => allocation.bags) == shares.sum()
  claim has_shares(result, shares, cooperatives)
  claim rules.is_addressed(result, offer, cooperatives, leaves_on)

  var allocations = List<Allocation>()
  for at, bags in shares {
    invariant allocations.sum(allocation => allocation.bags) == shares[..at].sum()
    invariant every i in 0..cooperatives.size {
      rules.share(allocations, cooperatives[i].id) == if i < at { shares[i] } else { 0 }
    }

    if bags == 0 { continue }
    travel_days = offer.days_to_depot + cooperatives[at].travel_days
    due_on = leaves_on.plus_days(travel_days) else panic("it's due before planting")
    allocations.push(Allocation { cooperative_id: cooperatives[at].id, bags, due_on })
  }

  allocations
}
