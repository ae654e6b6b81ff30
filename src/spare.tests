import ./forecast { Outstanding }
import ./model { Advice, Area, District, Entry, Grower, Share }
import ./nutrients { Hectares }
import ./samples { cooperative, dap, march, nothing_expected, urea }

// The spare bags of its first holding, in a valley that plants on the 10th.
fn spare_on(day: Int, holdings: [Holding]) -> Int {
  bags(cooperative(1, march(10), holdings), holdings[0], march(day))
}

test "every unsold bag is spare from the day after planting" {
  holdings = [Holding { ..urea, on_hand: 7, sold: 3, in_transit: 2 }]
  expect spare_on(10, holdings) == 0 and spare_on(11, holdings) == 7
}

test "before planting, a bag is spare only if neither of its nutrients would be missed" {
  expect spare_on(1, [Holding { ..urea, on_hand: 8, sold: 15 }]) == 3
  expect spare_on(1, [Holding { ..urea, on_hand: 8, sold: 30 }]) == 8
  expect spare_on(1, [Holding { ..urea, on_hand: 20, in_transit: 5 }]) == 0
  expect spare_on(1, [Holding { ..dap, on_hand: 14 }]) == 0
  expect spare_on(1, [Holding { ..dap, on_hand: 14 }, Holding { ..urea, sold: 20 }]) == 4
}

// Each suggestion's giver, product and bags.
fn moves(cooperatives: [Cooperative], day: Int) -> List<(Int, Int, Size)> {
  suggest(cooperatives, [], march(day)).map(each => (each.source_id, each.product_id, each.bags))
}

test "two early valleys don't both fill a later one's need" {
  unsold = [Holding { ..urea, on_hand: 15 }]
  cooperatives = [
    cooperative(1, march(3), unsold),
    cooperative(2, march(2), unsold),
    cooperative(3, march(20)),
  ]

  expect moves(cooperatives, 16) == [(2, urea.product_id, 15), (1, urea.product_id, 5)]
  expect moves(cooperatives, 17).is_empty()
}

test "one surplus isn't given away twice, as two products" {
  giver =
    cooperative(1, march(10), [Holding { ..urea, on_hand: 20 }, Holding { ..dap, on_hand: 23 }])
  expect moves([giver, cooperative(2, march(20))], 1) == [(1, urea.product_id, 9)]
}

fn transfer_of(count: Size, giver_id: Int, cooperatives: [Cooperative]) -> List<Allocation> {
  offer = Offer { label: urea.label, nutrient: :nitrogen, bags: count }
  transfer(giver_id, urea.product_id, offer, cooperatives, nothing_expected(), march(1))
}

test "a transfer takes only spare bags, and its giver's road and its receiver's" {
  cooperatives = [
    cooperative(1, march(20), [Holding { ..urea, on_hand: 23 }], travel_days: 5),
    cooperative(2, march(7), travel_days: 1),
    cooperative(3, march(7), travel_days: 2),
  ]

  expect transfer_of(3, 1, cooperatives)
    == [Allocation { cooperative_id: 2, bags: 3, due_on: march(7) }]
  expect transfer_of(4, 1, cooperatives) fails :not_spare
  expect transfer_of(1, 2, cooperatives) fails :not_spare
  expect transfer_of(1, 9, cooperatives) fails :no_such_giver
}

// ## Against the plain district

type Few = Int where 0 <= it <= 6
data Counts { on_hand: Few, sold: Few, in_transit: Few }

// A cooperative with a valley of its own, and its urea and DAP.
data Drawn { plants_in: Few, travel_days: Few, hectares: Few?, bags: [Counts; 2] }
type Draws = List<Drawn> where it.size <= 6

// An announcement, which may be overdue.
data Letter { is_dap: Bool, bags: Few, comes_in: Few }
type Letters = List<Letter> where it.size <= 4

// The 3rd is today, so some have planted.
fn Drawn.plants_on(self) -> Date { march(1 + 2 * @plants_in) }

fn Drawn.as_cooperative(self, id: Int) -> Cooperative {
  var holdings = List<Holding>()
  for at, product in [urea, dap] {
    Counts { on_hand, sold, in_transit } = @bags[at]
    holdings.push(Holding { ..product, on_hand: on_hand * 3, sold, in_transit })
  }

  var real = cooperative(id, @plants_on(), holdings, @travel_days)
  if @hectares is some(count) {
    real.areas[0].hectares = Hectares.units(count * 100)
  } else {
    real.areas.clear()
  }

  real
}

fn Drawn.add_to(self, edit plain: District) {
  plain.plants_on.push(@plants_on())
  id = plain.plants_on.size
  hectares: [Area?; 2] = [@hectares.map(count => Area.units(count * 100)), none]
  plain.growers.push(Grower { valley_id: id, travel_days: @travel_days, hectares })
  for at, counts in @bags {
    sale = Entry { grower_id: id, kind: :sold, product_id: at + 1, bags: counts.sold, season: 1 }
    plain.entries.push(Entry { ..sale, kind: :brought_in, bags: counts.on_hand * 3 + counts.sold })
    plain.entries.push(sale)
    plain.send(none, none, at + 1, [
      Share { cooperative_id: id, bags: counts.in_transit, due_on: plain.today },
    ])
  }
}

test "it suggests what the plain district does, in the same order" (
  draws: Draws,
  letters: Letters,
) {
  var plain = model.with_catalog(march(3), []), cooperatives = List<Cooperative>()
  for at, drawn in draws {
    drawn.add_to(edit plain)
    cooperatives.push(drawn.as_cooperative(at + 1))
  }

  var outstanding = List<Outstanding>()
  for at, letter in letters {
    Holding { product_id, label, .. } = if letter.is_dap { dap } else { urea }
    (count, expected_on) = (letter.bags * 5, march(2 + letter.comes_in))
    plain.announcements.push(model.Announcement { product_id, bags: count, expected_on })
    outstanding.push(Outstanding { announcement_id: at + 1, label, bags: count, expected_on })
  }

  expect plain.advise()
    == useful_transfers(cooperatives, outstanding, march(3)).map(each => Advice {
      cooperative_id: each.cooperative_id,
      product_id: each.product_id,
      spare_bags: each.spare_bags,
      bags: each.bags,
      allocations: each.allocations.map(sent => {
        Share { cooperative_id: sent.cooperative_id, bags: sent.bags, due_on: sent.due_on }
      }),
    })
}
