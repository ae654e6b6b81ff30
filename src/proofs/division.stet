part of division

// Whether this is the turn of a candidate that's waiting for another bag.
spec fn is_due(turn: Turn, shares: [Size], per_bag: Int, candidates: [Candidate]) -> Bool {
  turn.at < shares.size
    and turn.at < candidates.size
    and can_use_more(candidates[turn.at], shares[turn.at], per_bag)
    and turn.need == candidates[turn.at].need
    and turn.supply == candidates[turn.at].supply + shares[turn.at] * per_bag
    and turn.days_to_planting == candidates[turn.at].days_to_planting
}

// The queue has each turn that's due once, and nothing else.
spec fn is_queue(turns: [Turn], shares: [Size], per_bag: Int, candidates: [Candidate]) -> Bool {
  every turn: Turn {
    turns.count_of(turn) == if is_due(turn, shares, per_bag, candidates) { 1 } else { 0 }
  }
}

proof fn turns_are_ordered() {
  claim every turns: [Turn] { is_strict_weak_order(turns, comes_before) }
}

proof fn queue_has_one(
  turns: [Turn],
  shares: [Size],
  per_bag: Int,
  candidates: [Candidate],
  i: Size,
) {
  require is_queue(turns, shares, per_bag, candidates), shares.size == candidates.size, per_bag > 0
  require i < candidates.size
  claim if can_use_more(candidates[i], shares[i], per_bag) {
    any turn in turns { turn.at == i and is_due(turn, shares, per_bag, candidates) }
  }

  if can_use_more(candidates[i], shares[i], per_bag) {
    Candidate { need, supply, days_to_planting, .. } = candidates[i]
    turn = Turn { at: i, need, supply: supply + shares[i] * per_bag, days_to_planting }
    prove turns.count_of(turn) == 1
  }
}

proof fn queue_has_everyone(turns: [Turn], shares: [Size], per_bag: Int, candidates: [Candidate]) {
  require is_queue(turns, shares, per_bag, candidates), shares.size == candidates.size, per_bag > 0
  claim every i in 0..candidates.size {
    if can_use_more(candidates[i], shares[i], per_bag) {
      any turn in turns { turn.at == i and is_due(turn, shares, per_bag, candidates) }
    }
  } by {
    queue_has_one(turns, shares, per_bag, candidates, i)
  }
}

spec fn is_neediest(at: Int, shares: [Size], per_bag: Int, candidates: [Candidate]) -> Bool {
  0 <= at < candidates.size
    and can_use_more(candidates[at], shares[at], per_bag)
    and every j in 0..candidates.size {
      if can_use_more(candidates[j], shares[j], per_bag) {
        not is_needier(candidates, j, shares[j], at, shares[at], per_bag)
      }
    }
}

proof fn first_is_neediest(
  first: Turn,
  turns: [Turn],
  shares: [Size],
  per_bag: Int,
  candidates: [Candidate],
) {
  require is_queue(turns, shares, per_bag, candidates), shares.size == candidates.size, per_bag > 0
  require turns.has(first), is_minimum(first, turns, comes_before)
  claim is_due(first, shares, per_bag, candidates)
  claim is_neediest(first.at, shares, per_bag, candidates)

  queue_has_everyone(turns, shares, per_bag, candidates)
}
