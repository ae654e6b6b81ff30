// Divides some bags of one product, a bag at a time, to whoever is least covered at that moment.
import ./nutrients { Grams }

part proofs/division

// A cooperative that might get bags. Its need and supply are of the nutrient being divided.
pub data Candidate { need: Grams, supply: Grams, travel_days: Int, days_to_planting: Int }

pub spec fn has_more(now: Candidate, was: Candidate, grams: Int) -> Bool {
  now.need == was.need
    and now.supply == was.supply + grams
    and now.travel_days == was.travel_days
    and now.days_to_planting == was.days_to_planting
}

// Whether these are the same candidates, but for any more supply.
pub spec fn have_no_less(now: [Candidate], was: [Candidate]) -> Bool {
  now.size == was.size and every at in 0..was.size {
    now[at].supply >= was[at].supply and has_more(now[at], was[at], now[at].supply - was[at].supply)
  }
}

pub fn Candidate.with_more(self, grams: Grams) -> Candidate {
  Candidate { ..self, supply: @supply + grams }
}

// Whether a candidate that has been given `share` bags could use another, in time.
pub spec fn can_use_more(candidate: Candidate, share: Int, per_bag: Int) -> Bool {
  candidate.travel_days <= candidate.days_to_planting
    and candidate.supply + share * per_bag < candidate.need
}

// Whether the candidate at `i` is less covered than the one at `j`, given these shares. A tie goes
// to the earlier planting, and then to the first listed.
pub spec fn is_needier(
  candidates: [Candidate],
  i: Int,
  i_share: Int,
  j: Int,
  j_share: Int,
  per_bag: Int,
) -> Bool {
  (a, b) = (candidates[i], candidates[j])
  a_coverage = (a.supply + i_share * per_bag) * b.need
  b_coverage = (b.supply + j_share * per_bag) * a.need
  if a_coverage != b_coverage { return a_coverage < b_coverage }
  if a.days_to_planting != b.days_to_planting { return a.days_to_planting < b.days_to_planting }
  i < j
}

// What the spec asks of a division.
pub spec fn is_fair(shares: [Size], bags: Int, per_bag: Int, candidates: [Candidate]) -> Bool {
  shares.size == candidates.size
    and shares.sum() <= bags
    and wastes_none(shares, per_bag, candidates)
    and passes_nobody_over(shares, per_bag, candidates)
    and (shares.sum() == bags or leaves_nobody_short(shares, per_bag, candidates))
}

// Even a candidate's last bag is needed, and in time.
pub spec fn wastes_none(shares: [Size], per_bag: Int, candidates: [Candidate]) -> Bool {
  every i in 0..candidates.size {
    if shares[i] > 0 { can_use_more(candidates[i], shares[i] - 1, per_bag) }
  }
}

// Nobody who could still use a bag is needier than another was before its last one.
pub spec fn passes_nobody_over(shares: [Size], per_bag: Int, candidates: [Candidate]) -> Bool {
  every i in 0..candidates.size {
    every j in 0..candidates.size {
      if shares[i] > 0 and can_use_more(candidates[j], shares[j], per_bag) {
        not is_needier(candidates, j, shares[j], i, shares[i] - 1, per_bag)
      }
    }
  }
}

// A last bag that expected ones could have stood in for went to the neediest by real bags alone.
pub spec fn real_bags_decide_the_rest(
  shares: [Size],
  per_bag: Int,
  candidates: [Candidate],
  with_expected: [Candidate],
) -> Bool {
  every i in 0..candidates.size {
    every j in 0..candidates.size {
      if shares[i] > 0
          and not can_use_more(with_expected[i], shares[i] - 1, per_bag)
          and can_use_more(candidates[j], shares[j], per_bag) {
        not is_needier(candidates, j, shares[j], i, shares[i] - 1, per_bag)
      }
    }
  }
}

pub spec fn leaves_nobody_short(shares: [Size], per_bag: Int, candidates: [Candidate]) -> Bool {
  every i in 0..candidates.size { not can_use_more(candidates[i], shares[i], per_bag) }
}

// A candidate's place in the queue for its next bag.
data Turn { at: Size, need: Grams, supply: Grams, days_to_planting: Int } where supply < need

// Coverages are compared as exact fractions. A tie goes to the earlier planting, and then to
// whoever is listed first.
fn comes_before(a: Turn, b: Turn) -> Bool {
  left = i128(a.supply) * i128(b.need)
  right = i128(b.supply) * i128(a.need)
  if left != right { return left < right }
  if a.days_to_planting != b.days_to_planting { return a.days_to_planting < b.days_to_planting }
  a.at < b.at
}

// A coverage, in parts of `full`.
const full = 1 << 32
type Level = Int where 0 <= it <= full

// Returns the fewest bags that would cover it up to a level, or 0 if they'd come too late.
fn Candidate.bags_to_reach(self, level: Level, per_bag: Grams) -> Int {
  require per_bag > 0
  claim result >= 0 and just_reaches(self, result, level, per_bag)

  if @travel_days > @days_to_planting { return 0 }
  target = Int((i128(@need) * level + full - 1) / full)
  if @supply < target { (target - @supply).ceil_div(per_bag) } else { 0 }
}

// Giving out bags one by one raises everyone to each level in turn. This skips to a level that
// leaves only about a bag for each candidate, so that a large lot costs little more than a small
// one. That matters because each suggested transfer divides every announcement again.
fn head_start(bags: Size, per_bag: Grams, candidates: [Candidate]) -> List<Size> {
  require per_bag > 0
  claim result.size == candidates.size and result.sum() <= bags
  claim wastes_none(result, per_bag, candidates) and passes_nobody_over(result, per_bag, candidates)

  var level = 0, step = full, given = 0
  while step > 0 and level + step <= full and bags - given > candidates.size {
    needed = candidates.sum(each => each.bags_to_reach(level + step, per_bag))
    if needed <= bags {
      level += step
      given = needed
    }

    step /= 2
  }

  shares = candidates.map(each => Size(each.bags_to_reach(level, per_bag)))
  proof level_is_fair(shares, level, per_bag, candidates)
  shares
}

// Returns how many bags each candidate gets, in their order.
pub fn divide(bags: Size, per_bag: Grams, candidates: [Candidate]) -> List<Size> {
  require per_bag > 0
  claim is_fair(result, bags, per_bag, candidates)

  var shares = head_start(bags, per_bag, candidates), queue = Heap<Turn>()
  for at, candidate in candidates {
    Candidate { need, supply, travel_days, days_to_planting } =
      candidate.with_more(shares[at] * per_bag)
    if travel_days <= days_to_planting and supply < need {
      queue.push(Turn { at, need, supply, days_to_planting }, comes_before)
    }
  }

  for given in shares.sum()..bags {
    invariant shares.size == candidates.size and shares.sum() == given
    invariant is_heap(queue.items(), comes_before)

    // The queue has just those who can use a bag.
    invariant is_queue(queue.items(), shares, per_bag, candidates)

    // So no bag that it hands out is wasted.
    invariant wastes_none(shares, per_bag, candidates)

    // Each bag goes to the neediest, and shares only grow, so nobody becomes needier later.
    invariant passes_nobody_over(shares, per_bag, candidates)

    spec waiting = queue.items()
    proof queue_has_everyone(waiting, shares, per_bag, candidates)
    turn = queue.pop(comes_before) else break
    proof first_is_neediest(turn, waiting, shares, per_bag, candidates)
    shares[turn.at] += 1
    if turn.need - turn.supply > per_bag {
      queue.push(Turn { ..turn, supply: turn.supply + per_bag }, comes_before)
    }
  }

  shares
}

// Divides real bags. `with_expected` is the same candidates with their expected bags as supply. The
// bags go by that until it has nobody short, and then by real supply, so that none is held back.
pub fn divide_expecting(
  bags: Size,
  per_bag: Grams,
  candidates: [Candidate],
  with_expected: [Candidate],
) -> List<Size> {
  require per_bag > 0
  proved require have_no_less(with_expected, candidates)
  claim result.size == candidates.size and result.sum() <= bags
  claim wastes_none(result, per_bag, candidates)
  claim passes_nobody_over(result, per_bag, with_expected)
  claim real_bags_decide_the_rest(result, per_bag, candidates, with_expected)
  claim result.sum() == bags or leaves_nobody_short(result, per_bag, candidates)

  first = divide(bags, per_bag, with_expected)
  left = bags - first.sum()
  if left == 0 { return first }

  served = List.filled_by(candidates.size, at => candidates[at].with_more(first[at] * per_bag))
  second = divide(left, per_bag, served)
  shares = List.filled_by(candidates.size, at => Size(first[at] + second[at]))
  proof steps_add_up(shares, first, second, per_bag, candidates, with_expected, served)
  shares
}
