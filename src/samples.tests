// Products and cooperatives for the tests that need no server.
import time { Date }
import ./district { Cooperative, Holding, TravelDays }
import ./forecast { Forecast }
import ./nutrients { CropArea, Label }

pub const urea = Holding {
  product_id: 1,
  label: Label { bag_kg: 50, nitrogen_percent: 46, phosphorus_percent: 0 },
  on_hand: 0,
  sold: 0,
  in_transit: 0,
  late: 0,
}

pub const dap = Holding {
  ..urea,
  product_id: 2,
  label: Label { bag_kg: 50, nitrogen_percent: 18, phosphorus_percent: 46 },
}

pub fn march(day: Int) -> Date { Date.of(2027, 3, day) else panic("March has that day") }

pub fn nothing_expected() -> Forecast { forecast.of([], [], march(1)) }

// It needs the nitrogen of 20 bags of urea, and the phosphorus of 10 bags of DAP.
pub fn cooperative(
  id: Int,
  plants_on: Date,
  holdings: [Holding] = [],
  travel_days: TravelDays = 2,
) -> Cooperative {
  maize = CropArea { hectares: 5, nitrogen_kg_per_ha: 92, phosphorus_kg_per_ha: 46 }
  Cooperative {
    id,
    name: "number {id}",
    valley_id: id,
    plants_on,
    travel_days,
    areas: [maize],
    holdings,
  }
}
