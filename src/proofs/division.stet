part of division

// Whether this is the turn of a candidate that's waiting for another bag.
spec fn is_due(turn: Turn, shares: [Size], per_bag: Int, candidates: [Candidate]) -> Bool {
  turn.at < shares.size
    and turn.at < candidates.size
    and can_use_more(candidates[turn.at], shares[turn.at], per_bag)
    and turn.need == candidates[turn.at].need
    and turn.supply == candidates[turn.at].supply + shares[turn.at] * per_bag
    and turn.days_to_planting == candidates[turn.at].days_to_planting
}

// The queue has each turn that's due once, and nothing else.
spec fn is_queue(turns: [Turn], shares: [Size], per_bag: Int, candidates: [Candidate]) -> Bool {
  every turn: Turn {
    turns.count_of(turn) == if is_due(turn, shares, per_bag, candidates) { 1 } else { 0 }
  }
}

proof fn queue_has_one(
  turns: [Turn],
  shares: [Size],
  per_bag: Int,
  candidates: [Candidate],
  i: Size,
) {
  require is_queue(turns, shares, per_bag, candidates), shares.size == candidates.size, per_bag > 0
  require i < candidates.size
  claim if can_use_more(candidates[i], shares[i], per_bag) {
    any turn in turns { turn.at == i and is_due(turn, shares, per_bag, candidates) }
  }

  if can_use_more(candidates[i], shares[i], per_bag) {
    Candidate { need, supply, days_to_planting, .. } = candidates[i]
    turn = Turn { at: i, need, supply: supply + shares[i] * per_bag, days_to_planting }
    prove turns.count_of(turn) == 1
  }
}

proof fn queue_has_everyone(turns: [Turn], shares: [Size], per_bag: Int, candidates: [Candidate]) {
  require is_queue(turns, shares, per_bag, candidates), shares.size == candidates.size, per_bag > 0
  claim every i in 0..candidates.size {
    if can_use_more(candidates[i], shares[i], per_bag) {
      any turn in turns { turn.at == i and is_due(turn, shares, per_bag, candidates) }
    }
  } by {
    queue_has_one(turns, shares, per_bag, candidates, i)
  }
}

spec fn is_neediest(at: Int, shares: [Size], per_bag: Int, candidates: [Candidate]) -> Bool {
  0 <= at < candidates.size
    and can_use_more(candidates[at], shares[at], per_bag)
    and every j in 0..candidates.size {
      if can_use_more(candidates[j], shares[j], per_bag) {
        not is_needier(candidates, j, shares[j], at, shares[at], per_bag)
      }
    }
}

proof fn first_is_neediest(
  first: Turn,
  turns: [Turn],
  shares: [Size],
  per_bag: Int,
  candidates: [Candidate],
) {
  require is_queue(turns, shares, per_bag, candidates), shares.size == candidates.size, per_bag > 0
  require turns.has(first), is_minimum(first, turns, comes_before)
  claim is_due(first, shares, per_bag, candidates)
  claim is_neediest(first.at, shares, per_bag, candidates)

  queue_has_everyone(turns, shares, per_bag, candidates)
}

// Whether a candidate that's in time is below a level before its last bag, and not after it.
spec fn just_reaches(candidate: Candidate, share: Int, level: Int, per_bag: Int) -> Bool {
  if candidate.travel_days > candidate.days_to_planting { return share == 0 }
  (candidate.supply + share * per_bag) * full >= candidate.need * level
    and (share == 0 or (candidate.supply + (share - 1) * per_bag) * full < candidate.need * level)
}

spec data Ratio { part: Int, whole: Int }

proof fn level_divides(below: Ratio, above: Ratio, level: Level) {
  require below.whole > 0, above.whole > 0
  require below.part * full < below.whole * level, above.part * full >= above.whole * level
  claim below.part * above.whole < above.part * below.whole
}

// Everyone was below the level before their last bag, and nobody in time is below it now.
proof fn level_is_fair(shares: [Size], level: Level, per_bag: Grams, candidates: [Candidate]) {
  require shares.size == candidates.size, per_bag > 0
  require every at in 0..shares.size { just_reaches(candidates[at], shares[at], level, per_bag) }
  claim wastes_none(shares, per_bag, candidates)
  claim every i in 0..shares.size {
    every j in 0..shares.size {
      if shares[i] > 0 and can_use_more(candidates[j], shares[j], per_bag) {
        not is_needier(candidates, j, shares[j], i, shares[i] - 1, per_bag)
      }
    }
  } by {
    level_divides(
      Ratio { part: candidates[i].supply + (shares[i] - 1) * per_bag, whole: candidates[i].need },
      Ratio { part: candidates[j].supply + shares[j] * per_bag, whole: candidates[j].need },
      level,
    )
  }
}

spec fn is_both(shares: [Size], first: [Size], second: [Size]) -> Bool {
  first.size == shares.size
    and second.size == shares.size
    and every at in 0..shares.size { shares[at] == first[at] + second[at] }
}

// There's a second step only if the first left nobody short with the expected bags. So a last bag
// that those could have stood in for is one of the second's.
proof fn steps_add_up(
  shares: [Size],
  first: [Size],
  second: [Size],
  per_bag: Grams,
  candidates: [Candidate],
  with_expected: [Candidate],
  served: [Candidate],
) {
  require per_bag > 0, is_both(shares, first, second), have_no_less(with_expected, candidates)
  require shares.size == candidates.size, served.size == candidates.size
  require every at in 0..shares.size { has_more(served[at], candidates[at], first[at] * per_bag) }
  require wastes_none(first, per_bag, with_expected),
    leaves_nobody_short(first, per_bag, with_expected)
  require wastes_none(second, per_bag, served), passes_nobody_over(second, per_bag, served)
  claim wastes_none(shares, per_bag, candidates)
  claim leaves_nobody_short(shares, per_bag, with_expected)
  claim real_bags_decide_the_rest(shares, per_bag, candidates, with_expected)
  claim if leaves_nobody_short(second, per_bag, served) {
    leaves_nobody_short(shares, per_bag, candidates)
  }
}
