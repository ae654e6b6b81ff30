// How much of a need is met, for one cooperative or for a whole valley.
import json { Json }
import ./district { Cooperative }
import ./forecast { Forecast }
import ./nutrients { Grams, Nutrient }
import ./rules

pub type Kg = Decimal(3)
pub type Tenths = Decimal(1)

pub data Coverage {
  percent: Tenths?,           // none if nothing is needed
  expected_percent: Tenths?,  // the only figure that counts expected bags with the real ones
  expected_kg: Kg,
  need_kg: Kg,
  short_kg: Kg,
  on_hand_kg: Kg,
  sold_kg: Kg,
  in_transit_kg: Kg,
  late_kg: Kg,  // of what's in transit
}

pub Coverage is Json { writes_null = true }

// Each cooperative counts only up to its own need, so one's surplus doesn't hide another's lack.
pub fn of(cooperatives: [Cooperative], expected: Forecast, nutrient: Nutrient) -> Coverage {
  claim result.need_kg.units == cooperatives.sum(each => rules.need(each, nutrient))
  claim result.short_kg.units
    == result.need_kg.units - cooperatives.sum(each => rules.met(each, nutrient))
  claim rules.is_percent(
    result.percent,
    cooperatives.sum(each => rules.met(each, nutrient)),
    result.need_kg.units,
  )
  claim result.on_hand_kg.units == rules.in_all(cooperatives, nutrient, bags => bags.on_hand)
  claim result.sold_kg.units == rules.in_all(cooperatives, nutrient, bags => bags.sold)
  claim result.in_transit_kg.units == rules.in_all(cooperatives, nutrient, bags => bags.in_transit)
  claim result.late_kg.units == rules.in_all(cooperatives, nutrient, bags => bags.late)
  claim result.expected_kg.units
    == cooperatives.sum(each => rules.grams_expected(expected.by_announcement, each.id, nutrient))
  claim rules.is_percent(
    result.expected_percent,
    cooperatives.sum(each => rules.met_with_expected(each, expected.by_announcement, nutrient)),
    result.need_kg.units,
  )

  // A valley never looks fully covered while one of its cooperatives is short.
  claim if result.percent == 100 {
    every each in cooperatives { rules.supply(each, nutrient) >= rules.need(each, nutrient) }
  }

  need = cooperatives.sum(each => each.need(nutrient))
  short = cooperatives.sum(each => max(each.need(nutrient) - each.supply(nutrient), 0))
  still_short = short_with_expected(cooperatives, expected, nutrient)
  Coverage {
    percent: percent_covered(need, short),
    expected_percent: percent_covered(need, still_short),
    expected_kg: Kg.units(cooperatives.sum(each => expected.grams(each.id, nutrient))),
    need_kg: Kg.units(need),
    short_kg: Kg.units(short),
    on_hand_kg: Kg.units(cooperatives.sum(each => each.grams_in(nutrient, bags => bags.on_hand))),
    sold_kg: Kg.units(cooperatives.sum(each => each.grams_in(nutrient, bags => bags.sold))),
    in_transit_kg: Kg.units(
      cooperatives.sum(each => each.grams_in(nutrient, bags => bags.in_transit))
    ),
    late_kg: Kg.units(cooperatives.sum(each => each.grams_in(nutrient, bags => bags.late))),
  }
}

// What they'd still lack once the expected bags had come.
fn short_with_expected(
  cooperatives: [Cooperative],
  expected: Forecast,
  nutrient: Nutrient,
) -> Grams {
  claim result
    == cooperatives.sum(each => rules.need(each, nutrient))
      - cooperatives.sum(each => rules.met_with_expected(each, expected.by_announcement, nutrient))

  cooperatives.sum(each => {
    max(each.need(nutrient) - each.supply(nutrient) - expected.grams(each.id, nutrient), 0)
  })
}

// Rounds down, so that it's never shown as 100% while anything is lacking.
fn percent_covered(need: Grams, short: Grams) -> Tenths? {
  require short <= need
  claim rules.is_percent(result, need - short, need)
  claim if result is some(percent) { 0 <= percent <= 100 and (percent == 100) == (short == 0) }

  if need == 0 { return none }
  Tenths.units(Int(i128(need - short) * 1_000 / i128(need)))
}
