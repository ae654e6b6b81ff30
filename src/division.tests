fn in_time(need: Grams, supply: Grams, days_to_planting: Int = 10) -> Candidate {
  Candidate { need, supply, travel_days: 2, days_to_planting }
}

test "the least covered is served until it catches up, and then they take turns" {
  candidates = [in_time(100, 50), in_time(100, 10)]
  expect divide(4, 10, candidates) == [0, 4]
  expect divide(8, 10, candidates) == [2, 6]
}

test "coverage is a share of the need, so a larger cooperative gets more" {
  expect divide(20, 10, [in_time(300, 0), in_time(100, 0)]) == [15, 5]
}

test "a tie goes to the earlier planting, and then to the first listed" {
  expect divide(1, 10, [in_time(100, 0, 9), in_time(100, 0, 8), in_time(100, 0, 8)]) == [0, 1, 0]
}

test "a bag may arrive on the day of planting, and no later" {
  expect divide(9, 10, [in_time(30, 0, 2), in_time(30, 0, 1), in_time(30, 0, -400)]) == [3, 0, 0]
}

test "the last bag may go past the need, and the rest are left over" {
  expect divide(9, 10, [in_time(21, 0), in_time(20, 0), in_time(0, 0), in_time(5, 9)])
    == [3, 2, 0, 0]
  expect divide(9, 10, []).is_empty()
}

test "coverages too close for a float are still told apart" {
  need = 1 << 60
  expect divide(1, 10, [in_time(need, need - 1), in_time(need, need - 2)]) == [0, 1]
}

test "the largest lot is divided exactly, even where it's a tiny part of the need" {
  expect divide(1_000_000, 10, [in_time(30_000_000, 0), in_time(10_000_000, 0)])
    == [750_000, 250_000]
  expect divide(1_000_000, 1, [in_time(1 << 56, 2), in_time(1 << 56, 0)]) == [499_999, 500_001]
}

// Small, so that ties and full cooperatives are common.
type Few = Int where 0 <= it <= 12

// The spec's words, followed slowly.
fn divide_by_hand(bags: Int, per_bag: Int, candidates: [Candidate]) -> List<Int> {
  var shares = List.filled(candidates.size, 0)
  for _ in 0..bags {
    var usable = List<(F64, Int, Int)>()
    for at, c in candidates {
      supply = c.supply + shares[at] * per_bag
      if c.travel_days > c.days_to_planting or supply >= c.need { continue }
      usable.push((F64(supply) / F64(c.need), c.days_to_planting, at))
    }

    if usable.min_by(each => each) is some((_, _, at)) { shares[at] += 1 }
  }

  shares
}

test "it matches a division by hand" (bags: u8, size: Few, drawn: List<(Few, Few, Few, Few)>) {
  candidates = drawn.map(((need, supply, travel_days, days_to_planting)) => {
    Candidate { need: need * 5, supply, travel_days, days_to_planting }
  })

  expect divide(bags, size + 1, candidates).map(share => Int(share))
    == divide_by_hand(bags, size + 1, candidates)
}

test "what's expected changes who gets bags, and never how many are sent" (
  bags: u8,
  size: Few,
  drawn: List<(Few, Few, Few)>,
) {
  candidates = drawn.map(((need, supply, _)) => in_time(need * 5, supply))
  with_expected = List.filled_by(drawn.size, at => candidates[at].with_more(drawn[at].2 * 5))
  unannounced = divide(bags, size + 1, candidates)
  expect divide_expecting(bags, size + 1, candidates, with_expected).sum() == unannounced.sum()
  expect divide_expecting(bags, size + 1, candidates, candidates) == unannounced
}
