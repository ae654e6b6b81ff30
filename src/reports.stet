// What the officer sees of the whole district.
import json { Json }
import sql { Row }
import time { Date }
import server/db { Tx }
import server/http
import server/verbs { Verbs }
import ./access { Login, Officer }
import ./coverage { Coverage }
import ./depot { UsefulLot }
import ./district { Cooperative }
import ./exact
import ./forecast { Forecast }
import ./lots
import ./spare { UsefulTransfer }
import ./survey

pub fn add_routes(edit router: http.Router<Login>) {
  router.query("GET /coverage", show_coverage)
  router.read("GET /spare-bags", show_spare_bags)
}

data CoverageReport is Json { today: Date, valleys: List<ValleyCoverage> }

data ValleyCoverage is Json {
  id: Int,
  name: Text,
  plants_on: Date,
  days_to_planting: Int,
  nitrogen: Coverage,
  phosphorus: Coverage,
  without_areas: List<Int>,
  cooperatives: List<CooperativeCoverage>,
}

data CooperativeCoverage is Json { id: Int, name: Text, nitrogen: Coverage, phosphorus: Coverage }

data Valley is Row { id: Int, name: Text, plants_on: Date }

fn show_coverage(officer: Officer, edit tx: Tx) -> CoverageReport {
  today = survey.today()
  valleys = tx.all<Valley>("select * from {access.valleys()} order by plants_on, id")
  state = survey.read(officer, edit tx, today)
  expected = state.forecast()
  by_valley = state.cooperatives.group_by(cooperative => cooperative.valley_id)
  CoverageReport {
    today,
    valleys: valleys.map(
      valley => valley_coverage(valley, by_valley.get(valley.id) else [], expected, today)
    ),
  }
}

fn valley_coverage(
  valley: Valley,
  cooperatives: [Cooperative],
  expected: Forecast,
  today: Date,
) -> ValleyCoverage {
  ValleyCoverage {
    id: valley.id,
    name: valley.name,
    plants_on: valley.plants_on,
    days_to_planting: time.days_between(today, valley.plants_on),
    nitrogen: coverage.of(cooperatives, expected, :nitrogen),
    phosphorus: coverage.of(cooperatives, expected, :phosphorus),
    without_areas: cooperatives.filter(each => each.areas.is_empty()).map(each => each.id),
    cooperatives: cooperatives.map(cooperative => CooperativeCoverage {
      id: cooperative.id,
      name: cooperative.name,
      nitrogen: coverage.of([cooperative], expected, :nitrogen),
      phosphorus: coverage.of([cooperative], expected, :phosphorus),
    }),
  }
}

data SpareReport is Json { today: Date, transfers: List<UsefulTransfer>, lots: List<UsefulLot> }

// This makes a division for each spare holding and lot, so it lets other requests run meanwhile.
fn show_spare_bags(officer: Officer, request: http.Request, _query: exact.NoQuery) -> SpareReport {
  today = survey.today()
  (state, leftovers) = db.snapshot(tx => {
    (survey.read(officer, edit tx, today), lots.leftovers(officer, edit tx))
  })

  SpareReport {
    today,
    transfers: request.compute(() => {
      spare.useful_transfers(state.cooperatives, state.outstanding, today)
    }),
    lots: request.compute(() => {
      depot.useful_lots(leftovers, state.cooperatives, state.forecast(), today)
    }),
  }
}
