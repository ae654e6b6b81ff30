const urea = Label { bag_kg: 50, nitrogen_percent: 46, phosphorus_percent: 0 }
const dap = Label { bag_kg: 50, nitrogen_percent: 18, phosphorus_percent: 46 }

test "a bag is converted by its weight and its label" {
  expect urea.grams_per_bag(:nitrogen) == 23_000 and urea.grams_per_bag(:phosphorus) == 0
  expect dap.grams_per_bag(:nitrogen) == 9_000 and dap.grams_per_bag(:phosphorus) == 23_000

  sulphate = Label { bag_kg: 25, nitrogen_percent: 20.6, phosphorus_percent: 0 }
  expect sulphate.grams_per_bag(:nitrogen) == 5_150
}

test "a product's main nutrient is the one it has more of, or phosphorus in a tie" {
  compound = Label { bag_kg: 50, nitrogen_percent: 20, phosphorus_percent: 20 }
  expect urea.main_nutrient() == :nitrogen
  expect dap.main_nutrient() == :phosphorus
  expect compound.main_nutrient() == :phosphorus
}

test "a crop's need is its area times what's recommended" {
  maize = CropArea { hectares: 12.25, nitrogen_kg_per_ha: 120, phosphorus_kg_per_ha: 40.5 }
  expect maize.need(:nitrogen) == 1_470_000
  expect maize.need(:phosphorus) == 496_125
}
