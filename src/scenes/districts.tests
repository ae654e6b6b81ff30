// The districts that scenes start from. Wherever they appear, Ford plants first and Ridge last.
import json
import ../main { with_server }
import ./requests { Store, add_store, add_valley, next_season, office, product, put }

pub const urea = 1
pub const dap = 2
pub const maize = 1

// Starts with two products and a crop. A hectare of it needs the nitrogen of 4 bags of urea, and
// the phosphorus of 2 bags of DAP.
pub fn with_catalog(scene: fn()) {
  with_server(() => {
    expect office().post("/products", product("Urea", "46", "0")).int_at("id") == urea
    expect office().post("/products", product("DAP", "18", "46")).int_at("id") == dap
    crop = `{"name":"Maize","nitrogen_kg_per_ha":92,"phosphorus_kg_per_ha":46}`
    expect office().post("/crops", crop).int_at("id") == maize
    scene()
  })
}

// Adds a valley with one cooperative, which needs 20 bags of urea unless its area is given.
pub fn add_grower(name: Str, for_day: Int, hectares: Int = 5) -> Store {
  store = add_store(name, add_valley(name, for_day))
  area = json.object().put("hectares", hectares).finish()
  expect office().put(store.path("areas/{maize}"), area).status() == 200
  store
}

// ## Three valleys that have yet to plant

// It's day 0. Ford plants on day 5, Mill on day 20 and Ridge on day 40. Each needs 20 bags of urea,
// and is a day from the depot unless that's given.
pub fn with_three_valleys(travel_days: Int = 1, scene: fn(Store, Store, Store)) {
  with_catalog(() => {
    sites = [("Ford", "Low", 5), ("Mill", "Mid", 20), ("Ridge", "High", 40)]
    stores =
      sites.map(((name, valley, days)) => add_store(name, add_valley(valley, days), travel_days))
    for store in stores { put(store.path("areas/{maize}"), `{"hectares":5}`) }

    scene(stores[0], stores[1], stores[2])
  })
}

// ## Two valleys, of which one has planted

pub const low_valley = 1
pub const high_valley = 2

// Ford is in Low, which planted 100 days ago, and has sold all of its 20 bags of urea. Ridge has no
// bags, and is in High, whose next season plants in 30 days. Each is a day from the depot.
pub fn with_two_valleys(scene: fn(Store, Store)) {
  with_catalog(() => {
    expect add_valley("Low", -100) == low_valley
    expect add_valley("High", -90) == high_valley
    expect next_season(high_valley, 30).status() == 200
    (ford, ridge) = (add_store("Ford", low_valley, 1), add_store("Ridge", high_valley, 1))
    for store in [ford, ridge] { put(store.path("areas/{maize}"), `{"hectares":5}`) }

    expect ford.record("brought_in", urea, 20).status() == 201
    expect ford.record("sold", urea, 20).int_at("id") == 2
    scene(ford, ridge)
  })
}

pub const void_fords_sale: Str = "/cooperatives/1/entries/2/void"
