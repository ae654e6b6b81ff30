part of district

// Whether each candidate has its cooperative's need and dates, and its supply with what's expected.
spec fn stand_for(
  candidates: [Candidate],
  cooperatives: [Cooperative],
  offer: Offer,
  expected: [Expected],
  leaves_on: Date,
) -> Bool {
  candidates.size == cooperatives.size and every at in 0..cooperatives.size {
    (candidate, cooperative) = (candidates[at], cooperatives[at])
    candidate.need == rules.need(cooperative, offer.nutrient)
      and candidate.supply
        == rules.supply(cooperative, offer.nutrient)
          + rules.grams_expected(expected, cooperative.id, offer.nutrient)
      and candidate.travel_days == offer.days_to_depot + cooperative.travel_days
      and candidate.days_to_planting == cooperative.plants_on.day_number() - leaves_on.day_number()
  }
}

// So the division's words mean the same of the candidates as the rules' do of the cooperatives.
proof fn terms_agree(
  candidates: [Candidate],
  cooperatives: [Cooperative],
  offer: Offer,
  expected: [Expected],
  leaves_on: Date,
  i: Size,
  i_bags: Int,
  j: Size,
  j_bags: Int,
) {
  require rules.is_oldest_first(cooperatives),
    stand_for(candidates, cooperatives, offer, expected, leaves_on)
  require i < cooperatives.size, j < cooperatives.size

  spec per_bag = rules.in_bag(offer.label, offer.nutrient)
  claim division.can_use_more(candidates[i], i_bags, per_bag)
    == rules.can_use_more(cooperatives[i], i_bags, offer, expected, leaves_on)
  claim division.can_use_more(candidates[j], j_bags, per_bag)
    == rules.can_use_more(cooperatives[j], j_bags, offer, expected, leaves_on)
  claim division.is_needier(candidates, i, i_bags, j, j_bags, per_bag)
    == rules.is_ahead(cooperatives[i], i_bags, cooperatives[j], j_bags, offer, expected)
}

spec fn has_shares(allocations: [Allocation], shares: [Size], cooperatives: [Cooperative]) -> Bool {
  shares.size == cooperatives.size and every at in 0..cooperatives.size {
    rules.share(allocations, cooperatives[at].id) == shares[at]
  }
}

proof fn nobody_is_passed_over(
  allocations: [Allocation],
  shares: [Size],
  candidates: [Candidate],
  cooperatives: [Cooperative],
  offer: Offer,
  expected: [Expected],
  leaves_on: Date,
) {
  require rules.is_oldest_first(cooperatives), has_shares(allocations, shares, cooperatives)
  require stand_for(candidates, cooperatives, offer, expected, leaves_on)
  require division.passes_nobody_over(shares, rules.in_bag(offer.label, offer.nutrient), candidates)
  claim rules.passes_nobody_over(allocations, offer, cooperatives, expected, leaves_on)
}

proof fn real_bags_decide(
  allocations: [Allocation],
  shares: [Size],
  candidates: [Candidate],
  with_expected: [Candidate],
  cooperatives: [Cooperative],
  offer: Offer,
  expected: [Expected],
  today: Date,
) {
  require rules.is_oldest_first(cooperatives), has_shares(allocations, shares, cooperatives)
  require stand_for(candidates, cooperatives, offer, [], today),
    stand_for(with_expected, cooperatives, offer, expected, today)
  require division.real_bags_decide_the_rest(
    shares,
    rules.in_bag(offer.label, offer.nutrient),
    candidates,
    with_expected,
  )
  claim rules.real_bags_decide_the_rest(allocations, offer, cooperatives, expected, today)

  prove every i in 0..shares.size {
    every j in 0..shares.size {
      if shares[i] > 0
          and not rules.can_use_more(cooperatives[i], shares[i] - 1, offer, expected, today)
          and rules.can_use_more(cooperatives[j], shares[j], offer, [], today) {
        not rules.is_ahead(cooperatives[j], shares[j], cooperatives[i], shares[i] - 1, offer, [])
      }
    }
  } by {
    terms_agree(candidates, cooperatives, offer, [], today, j, shares[j], i, shares[i] - 1)
  }
}

proof fn all_that_fit_are_sent(
  shares: [Size],
  candidates: [Candidate],
  cooperatives: [Cooperative],
  offer: Offer,
  today: Date,
) {
  spec per_bag = rules.in_bag(offer.label, offer.nutrient)

  require shares.size == cooperatives.size, stand_for(candidates, cooperatives, offer, [], today)
  require division.wastes_none(shares, per_bag, candidates)

  spec room = cooperatives.sum(each => rules.room(each, offer, today))
  claim shares.sum() <= room
  claim if division.leaves_nobody_short(shares, per_bag, candidates) { shares.sum() == room }

  prove every at in 0..shares.size { shares[at] <= rules.room(cooperatives[at], offer, today) }
}
