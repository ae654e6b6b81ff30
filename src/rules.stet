// The rules of NOTES.md, in terms of cooperatives, for claims to use. They read only what was
// entered, and call none of the code that they judge, so one slip can't change both.
import ./district { Cooperative }
import ./nutrients { CropArea, Label, Nutrient }

// ## Amounts, in grams

// A percentage is kept in thousandths of the whole, and so in grams to the kilogram.
pub spec fn in_bag(label: Label, nutrient: Nutrient) -> Int {
  match nutrient {
    :nitrogen => label.bag_kg * label.nitrogen_percent.units
    :phosphorus => label.bag_kg * label.phosphorus_percent.units
  }
}

// Hundredths of a hectare times tenths of a kilogram are grams.
pub spec fn for_crop(area: CropArea, nutrient: Nutrient) -> Int {
  match nutrient {
    :nitrogen => area.hectares.units * area.nitrogen_kg_per_ha.units
    :phosphorus => area.hectares.units * area.phosphorus_kg_per_ha.units
  }
}

pub spec fn need(cooperative: Cooperative, nutrient: Nutrient) -> Int {
  cooperative.areas.sum(area => for_crop(area, nutrient))
}

// What's in its store or with its farmers.
pub spec fn delivered(cooperative: Cooperative, nutrient: Nutrient) -> Int {
  cooperative.holdings.sum(held => (held.on_hand + held.sold) * in_bag(held.label, nutrient))
}

// That, and what's on the road to it.
pub spec fn supply(cooperative: Cooperative, nutrient: Nutrient) -> Int {
  cooperative.holdings.sum(held => {
    (held.on_hand + held.sold + held.in_transit) * in_bag(held.label, nutrient)
  })
}

// ## Spare bags

// Whether it would still have all that it needs, of each nutrient in these bags, without them.
pub spec fn can_do_without(cooperative: Cooperative, label: Label, bags: Int) -> Bool {
  every nutrient: Nutrient {
    in_bag(label, nutrient) == 0
      or delivered(cooperative, nutrient) - bags * in_bag(label, nutrient)
        >= need(cooperative, nutrient)
  }
}
