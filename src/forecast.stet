// Works out who would get the bags that have been announced. The words are those of the replies:
// - An *announcement* is the officer's record that a lot is coming. It alone is saved.
// - Its *outstanding* bags are those that have yet to reach the depot.
// - Of those, the *expected* bags are the ones that a division on its date would give to somebody.
// - The *forecast* is the expected bags of every announcement that isn't overdue.
//
// An expected bag is in no stock or shipment. A bag that has reached the district is *real*, and
// while it's on the road it's *in transit*, never expected.
import sql { Row }
import time { Date }
import ./district { Allocation, Cooperative }
import ./nutrients { Grams, Label, Nutrient }
import ./rules

// What has yet to come of an announcement.
pub data Outstanding { announcement_id: Int, label: Label, bags: Size, expected_on: Date }
pub Outstanding is Row

// Returns what would still be outstanding once a lot had come, which may name an announcement.
pub fn after_lot(outstanding: [Outstanding], named: Int?, bags: Size) -> List<Outstanding> {
  claim rules.is_rest(result, outstanding, named, bags)

  outstanding.map(each => {
    come = if named == each.announcement_id { min(bags, each.bags) } else { 0 }
    Outstanding { ..each, bags: each.bags - come }
  })
}

// Who would get an announcement's outstanding bags.
pub data Expected { outstanding: Outstanding, allocations: List<Allocation> }

// `by_cooperative` has the totals, so that a division needn't search every allocation for each of
// them.
pub type Forecast {
  pub readonly by_announcement: List<Expected> = [],
  by_cooperative: Map<(Int, Nutrient), Grams> = Map(),
}
  claim every id: Int {
    every nutrient: Nutrient {
      (@by_cooperative.get((id, nutrient)) else 0)
        == rules.grams_expected(@by_announcement, id, nutrient)
    }
  }

// The nutrient in the bags that a cooperative can expect.
pub fn Forecast.grams(self, cooperative_id: Int, nutrient: Nutrient) -> Grams {
  claim result == rules.grams_expected(@by_announcement, cooperative_id, nutrient)

  @by_cooperative.get((cooperative_id, nutrient)) else 0
}

pub fn Forecast.allocations(self, announcement_id: Int) -> List<Allocation> {
  found = @by_announcement.first_where(each => each.outstanding.announcement_id == announcement_id)
    else return []
  found.allocations
}

fn Forecast.add(edit self, take added: Expected) {
  claim @by_announcement == old @by_announcement + [added]

  label = added.outstanding.label
  for done, each in added.allocations {
    invariant every id: Int {
      every nutrient: Nutrient {
        (@by_cooperative.get((id, nutrient)) else 0)
          == rules.grams_expected(@by_announcement, id, nutrient)
            + rules.share(added.allocations[..done], id) * rules.in_bag(label, nutrient)
      }
    }

    Allocation { cooperative_id, bags, .. } = each
    @by_cooperative.get_or_insert((cooperative_id, :nitrogen), 0) += bags
      * label.grams_per_bag(:nitrogen)
    @by_cooperative.get_or_insert((cooperative_id, :phosphorus), 0) += bags
      * label.grams_per_bag(:phosphorus)
  }

  @by_announcement.push(added)
}

// The latest goes first, since it can reach the fewest. That leaves the earlier ones for the
// valleys that can't wait.
pub fn of(outstanding: [Outstanding], cooperatives: [Cooperative], today: Date) -> Forecast {
  claim rules.is_forecast(result.by_announcement, outstanding, cooperatives, today)

  // Nobody is told to count on bags that aren't coming, or that would be of no use to it.
  claim every each in result.by_announcement {
    outstanding.has(each.outstanding)
      and each.outstanding.expected_on >= today
      and rules.is_credible(each, cooperatives)
  }

  in_turn = outstanding
    .filter(each => each.expected_on >= today)
    .sorted_by(each => (-each.expected_on.day_number(), each.announcement_id))
  var forecast = Forecast {}
  prove every j in 0..in_turn.size {
    every i in 0..j { rules.may_precede(in_turn[i], in_turn[j]) }
  }

  for done, next in in_turn {
    invariant forecast.by_announcement.map(each => each.outstanding) == in_turn[..done]
    invariant every at in 0..forecast.by_announcement.size {
      rules.is_fairly_expected(
        forecast.by_announcement[at],
        forecast.by_announcement[..at],
        cooperatives,
      )
    }

    invariant every each in forecast.by_announcement { rules.is_credible(each, cooperatives) }

    offer = district.offer_by_main_nutrient(next.label, next.bags)
    allocations = district.allocate_outstanding(offer, cooperatives, forecast, next.expected_on)
    forecast.add(Expected { outstanding: next, allocations })
  }

  forecast
}
