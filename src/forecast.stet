// Pencils in announced bags for the cooperatives that they'd go to. None of this is saved, so an
// expected bag is in no stock or shipment.
import sql { Row }
import time { Date }
import ./district { Allocation, Cooperative, Offer }
import ./nutrients { Grams, Label, Nutrient }
import ./rules

// What has yet to come of an announcement.
pub data Promise { id: Int, label: Label, outstanding: Size, expected_on: Date }
  where label.nitrogen_percent > 0 or label.phosphorus_percent > 0

pub Promise is Row

// Returns what would still be promised once a lot had come, which may name an announcement.
pub fn after_lot(promises: [Promise], named: Int?, bags: Size) -> List<Promise> {
  claim rules.is_rest(result, promises, named, bags)

  promises.map(each => {
    come = if named == each.id { min(bags, each.outstanding) } else { 0 }
    Promise { ..each, outstanding: each.outstanding - come }
  })
}

pub data Pencilled { promise: Promise, allocations: List<Allocation> }

// `totals` is by cooperative, so that a division needn't search every allocation for each of them.
pub type Forecast {
  pub readonly lots: List<Pencilled> = [],
  totals: Map<(Int, Nutrient), Grams> = Map(),
}
  claim every id: Int {
    every nutrient: Nutrient {
      (@totals.get((id, nutrient)) else 0) == rules.expected(@lots, id, nutrient)
    }
  }

// The nutrient in the bags that a cooperative can expect.
pub fn Forecast.grams(self, cooperative_id: Int, nutrient: Nutrient) -> Grams {
  claim result == rules.expected(@lots, cooperative_id, nutrient)

  @totals.get((cooperative_id, nutrient)) else 0
}

pub fn Forecast.allocations(self, announcement_id: Int) -> List<Allocation> {
  lot = @lots.first_where(each => each.promise.id == announcement_id) else return []
  lot.allocations
}

fn Forecast.add(edit self, take lot: Pencilled) {
  claim @lots == old @lots + [lot]

  label = lot.promise.label
  for done, each in lot.allocations {
    invariant every id: Int {
      every nutrient: Nutrient {
        (@totals.get((id, nutrient)) else 0)
          == rules.expected(@lots, id, nutrient)
            + rules.share(lot.allocations[..done], id) * rules.in_bag(label, nutrient)
      }
    }

    Allocation { cooperative_id, bags, .. } = each
    @totals.get_or_insert((cooperative_id, :nitrogen), 0) += bags * label.grams_per_bag(:nitrogen)
    @totals.get_or_insert((cooperative_id, :phosphorus), 0) += bags
      * label.grams_per_bag(:phosphorus)
  }

  @lots.push(lot)
}

// The latest goes first, since it can reach the fewest. That leaves the earlier ones for the
// valleys that can't wait.
pub fn of(promises: [Promise], cooperatives: [Cooperative], today: Date) -> Forecast {
  claim rules.is_forecast(result.lots, promises, cooperatives, today)

  // Nobody is told to count on bags that aren't coming, or that would be of no use to it.
  claim every lot in result.lots {
    promises.has(lot.promise)
      and lot.promise.expected_on >= today
      and rules.is_credible(lot, cooperatives)
  }

  in_turn = promises
    .filter(promise => promise.expected_on >= today)
    .sorted_by(promise => (-promise.expected_on.day_number(), promise.id))
  var forecast = Forecast {}
  prove every j in 0..in_turn.size {
    every i in 0..j { rules.may_precede(in_turn[i], in_turn[j]) }
  }

  for done, promise in in_turn {
    invariant forecast.lots.map(lot => lot.promise) == in_turn[..done]
    invariant every at in 0..forecast.lots.size {
      rules.is_pencilled(forecast.lots[at], forecast.lots[..at], cooperatives)
    }

    invariant every lot in forecast.lots { rules.is_credible(lot, cooperatives) }

    label = promise.label
    offer = Offer { label, nutrient: label.main_nutrient(), bags: promise.outstanding }
    allocations = district.pencil_in(offer, cooperatives, forecast, promise.expected_on)
    forecast.add(Pencilled { promise, allocations })
  }

  forecast
}
