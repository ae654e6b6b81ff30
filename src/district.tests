import ./samples { cooperative, dap, march, nothing_expected, urea }

fn offer_of(product: Holding, bags: Size) -> Offer {
  Offer { label: product.label, nutrient: product.label.main_nutrient(), bags }
}

fn shares(offer: Offer, cooperatives: [Cooperative]) -> List<(Int, Size)> {
  allocate(offer, cooperatives, nothing_expected(), march(1))
    .map(each => (each.cooperative_id, each.bags))
}

test "bags on hand, sold and on the road all count, whatever their product" {
  stocked = cooperative(1, march(9), [
    Holding { ..urea, on_hand: 1, sold: 2, in_transit: 4 },
    Holding { ..dap, in_transit: 10 },
  ])

  expect stocked.supply(:nitrogen) == 7 * 23_000 + 10 * 9_000
  expect stocked.supply(:phosphorus) == 10 * 23_000
  expect shares(offer_of(urea, 12), [stocked, cooperative(2, march(9))]) == [(1, 1), (2, 11)]
}

test "DAP goes to whoever lacks phosphorus, unless it's divided by nitrogen" {
  cooperatives = [
    cooperative(1, march(9), [Holding { ..dap, on_hand: 10 }]),
    cooperative(2, march(9), [Holding { ..urea, on_hand: 20 }]),
  ]

  expect shares(offer_of(dap, 30), cooperatives) == [(2, 10)]
  expect shares(Offer { ..offer_of(dap, 30), nutrient: :nitrogen }, cooperatives) == [(1, 30)]
}

test "both legs of the road have to fit before planting" {
  cooperatives = [cooperative(1, march(5)), cooperative(2, march(6))]
  from_afar = Offer { ..offer_of(urea, 6), days_to_depot: 3 }
  expect shares(offer_of(urea, 6), cooperatives) == [(1, 3), (2, 3)]
  expect allocate(from_afar, cooperatives, nothing_expected(), march(1))
    == [Allocation { cooperative_id: 2, bags: 6, due_on: march(6) }]
}

test "a planting date may be centuries away, in either direction" {
  (past, future) =
    (Date.of(1, 1, 1) else panic("a date"), Date.of(9999, 12, 31) else panic("a date"))
  expect shares(offer_of(urea, 3), [cooperative(1, past), cooperative(2, future)]) == [(2, 3)]
}
