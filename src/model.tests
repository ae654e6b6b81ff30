// A slow, plain district, written from the spec and the notes, for the server to be compared with.
// It calls none of the program's code. Amounts are kilograms, and dates are days from today.

// The nitrogen and phosphorus in a bag of urea and of DAP. Each is divided by the nutrient that has
// its own position.
const kg_per_bag = [[23, 0], [9, 23]]
const kg_per_hectare = [92, 46]

pub data Grower {
  hectares: Int,
  plants_in: Int,
  travel_days: Int,
  on_hand: [Int; 2] = [0, 0],
  sold: [Int; 2] = [0, 0],
}

pub type Origin = lot(Int) | grower(Int)
pub data Truck { origin: Origin, grower: Int, product: Int, bags: Int }
pub data Pile { product: Int, bags: Int }
pub data District { growers: List<Grower>, lots: List<Pile> = [], trucks: List<Truck> = [] }

fn Grower.need(self, nutrient: Int) -> Int { @hectares * kg_per_hectare[nutrient] }

fn Grower.has(self, nutrient: Int) -> Int {
  [0, 1].sum(product => (@on_hand[product] + @sold[product]) * kg_per_bag[product][nutrient])
}

pub fn District.lacks(self, at: Int, nutrient: Int) -> Int {
  coming = @trucks
    .filter(truck => truck.grower == at)
    .sum(truck => truck.bags * kg_per_bag[truck.product][nutrient])
  max(@growers[at].need(nutrient) - @growers[at].has(nutrient) - coming, 0)
}

pub fn District.can_spare(self, at: Int, product: Int, bags: Int) -> Bool {
  var without = copy @growers[at]
  without.on_hand[product] -= bags
  if without.on_hand[product] < 0 { return false }
  without.plants_in < 0 or [0, 1].all(nutrient => {
    kg_per_bag[product][nutrient] == 0 or without.has(nutrient) >= without.need(nutrient)
  })
}

// Hands out bags one by one, and returns the trucks that leave.
pub fn District.send(edit self, origin: Origin, product: Int, bags: Int) -> List<Truck> {
  first_leg = if origin is :grower(at) { @growers[at].travel_days } else { 0 }
  first = @trucks.size
  for grower in 0..@growers.size { @trucks.push(Truck { origin, grower, product, bags: 0 }) }

  for _ in 0..bags {
    var takers = List<(F64, Int, Int)>()
    for at, grower in @growers {
      lack = @lacks(at, product)
      if lack > 0 and first_leg + grower.travel_days <= grower.plants_in {
        takers.push((-F64(lack) / F64(grower.need(product)), grower.plants_in, at))
      }
    }

    (_, _, neediest) = takers.min_by(taker => taker) else break
    @trucks[first + neediest].bags += 1
    @add_to(origin, product, -1)
  }

  leaving = @trucks.split_off(first).filter(truck => truck.bags > 0)
  @trucks.extend(leaving)
  leaving
}

pub fn District.add_to(edit self, origin: Origin, product: Int, bags: Int) {
  match origin {
    :lot(at) => @lots[at].bags += bags
    :grower(at) => @growers[at].on_hand[product] += bags
  }
}
