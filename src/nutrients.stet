// Turns bags and hectares into nitrogen and phosphorus. Phosphorus is P2O5, as on a bag's label.
// Every amount is a whole number of grams, so nothing is rounded.
import json { Json }
import sql { Row }
import ./rules

pub type Nutrient = nitrogen | phosphorus
pub Nutrient is Json

pub type Grams = Int where it >= 0
pub type BagKg = Int where 1 <= it <= 100
pub type Percent = Decimal(1) where 0 <= it <= 100
pub type Hectares = Decimal(2) where 0 <= it <= 100_000
pub type KgPerHectare = Decimal(1) where 0 <= it <= 1_000

// What a product's bag says. The catalog takes no product without a nutrient, so there's always a
// main one to divide it by.
pub data Label { bag_kg: BagKg, nitrogen_percent: Percent, phosphorus_percent: Percent }
  where nitrogen_percent > 0 or phosphorus_percent > 0

pub Label is Row

pub fn Label.percent(self, nutrient: Nutrient) -> Percent {
  match nutrient {
    :nitrogen => @nitrogen_percent
    :phosphorus => @phosphorus_percent
  }
}

pub fn Label.grams_per_bag(self, nutrient: Nutrient) -> Grams {
  claim result == rules.in_bag(self, nutrient)

  @bag_kg * @percent(nutrient).units
}

// The nutrient that a product is divided by. Growers dose a balanced compound by its phosphorus,
// and top up the nitrogen with urea, so a tie goes to phosphorus.
pub fn Label.main_nutrient(self) -> Nutrient {
  claim every nutrient: Nutrient { rules.in_bag(self, result) >= rules.in_bag(self, nutrient) }
  claim result == rules.main_nutrient(self)

  if @nitrogen_percent > @phosphorus_percent { :nitrogen } else { :phosphorus }
}

// One cooperative's area of one crop, with what's recommended for that crop.
pub data CropArea {
  hectares: Hectares,
  nitrogen_kg_per_ha: KgPerHectare,
  phosphorus_kg_per_ha: KgPerHectare,
}

pub CropArea is Row

pub fn CropArea.need(self, nutrient: Nutrient) -> Grams {
  claim result == rules.for_crop(self, nutrient)

  recommended = match nutrient {
    :nitrogen => @nitrogen_kg_per_ha
    :phosphorus => @phosphorus_kg_per_ha
  }

  // Hundredths of a hectare times tenths of a kilogram are grams.
  @hectares.units * recommended.units
}
