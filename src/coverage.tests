import ./district { Holding }
import ./forecast { Outstanding }
import ./samples { cooperative, march, nothing_expected, urea }

test "one cooperative's surplus doesn't hide its neighbor's lack" {
  rich = cooperative(1, march(9), [Holding { ..urea, on_hand: 30, sold: 10 }])
  poor = cooperative(2, march(9), [Holding { ..urea, in_transit: 5, late: 2 }])
  outstanding = Outstanding {
    announcement_id: 1,
    label: urea.label,
    bags: 4,
    expected_on: march(2),
  }

  expected = forecast.of([outstanding], [rich, poor], march(1))
  expect of([rich, poor], expected, :nitrogen) == Coverage {
    percent: 62.5,
    expected_percent: 72.5,
    expected_kg: 92,
    need_kg: 920,
    short_kg: 345,
    on_hand_kg: 690,
    sold_kg: 230,
    in_transit_kg: 115,
    late_kg: 46,
  }
}

expect percent_covered(1_000_000, 1) == 99.9

expect of([], nothing_expected(), :phosphorus)
  is Coverage { percent: none, expected_percent: none, .. }
