// Valleys, and when each one plants.
import error
import json { Json }
import sql { Row }
import time { Date }
import server/db { Page, Tx }
import server/http { Created, SignedIn }
import server/row
import server/row_ids { Id }
import server/verbs { Verbs }
import ./access { Login, Officer, Valleys }
import ./fields { Name, Paging }
import ./seasons

pub fn add_routes(edit router: http.Router<Login>) {
  router.read("GET /valleys", list_valleys)
  router.change("POST /valleys", add_valley)
  router.change("PUT /valleys/:id", change_valley)
  router.change("POST /valleys/:id/next-season", start_next_season)
}

data Valley is Json, Row { id: Id<Valleys>, name: Text, plants_on: Date }
data ValleyDetails is Json { name: Name, plants_on: Date }

fn list_valleys(_: SignedIn<Login>, paging: Paging) -> Page<Valley> {
  db.page<Valley>(access.valleys(), "id", paging.page())
}

fn add_valley(officer: Officer, edit tx: Tx, new: ValleyDetails) -> Created<Valley> {
  Created(row.required(tx.execute_one<Valley>("""
    insert into {access.writable_valleys(officer)} (name, plants_on)
    values ({new.name}, {new.plants_on}) returning *
    """)))
}

data ValleyChange is Json { name: Name, plants_on: Date, new_season: Bool? = none }

fn change_valley(officer: Officer, edit tx: Tx, id: Int, new: ValleyChange) -> Valley {
  current = error.found(tx.find<Valley>(access.valleys(), id))
  seasons.follow_date(officer, edit tx, id, current.plants_on, new.plants_on, new.new_season)
  error.found(tx.execute_one<Valley>("""
    update {access.writable_valleys(officer)} set name = {new.name}, plants_on = {new.plants_on}
    where id = {id} returning *
    """))
}

data NextSeason is Json { plants_on: Date }

fn start_next_season(officer: Officer, edit tx: Tx, id: Int, next: NextSeason) -> Valley {
  valley = error.found(tx.find<Valley>(access.valleys(), id))
  seasons.start_in_valley(officer, edit tx, id, valley.plants_on, next.plants_on)
  after = Valley { ..valley, plants_on: next.plants_on }
  tx.save(access.writable_valleys(officer), valley, after)
  after
}
