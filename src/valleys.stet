// Valleys, and when each one plants.
import error
import json { Json }
import sql { Row }
import time { Date }
import server/db { Page, Tx }
import server/http { Created, SignedIn }
import server/row
import server/row_ids { Id }
import server/verbs { Verbs }
import ./access { Login, Officer, Valleys }
import ./cooperatives
import ./fields { Name, Paging }
import ./survey

pub fn add_routes(edit router: http.Router<Login>) {
  router.read("GET /valleys", list_valleys)
  router.change("POST /valleys", add_valley)
  router.change("PUT /valleys/:id", change_valley)
  router.change("POST /valleys/:id/next-season", start_season)
}

data Valley is Json, Row { id: Id<Valleys>, name: Text, plants_on: Date }
data ValleyDetails is Json { name: Name, plants_on: Date }

fn list_valleys(_: SignedIn<Login>, paging: Paging) -> Page<Valley> {
  db.page<Valley>(access.valleys(), "id", paging.page())
}

fn add_valley(officer: Officer, edit tx: Tx, new: ValleyDetails) -> Created<Valley> {
  Created(row.required(tx.execute_one<Valley>("""
    insert into {access.writable_valleys(officer)} (name, plants_on)
    values ({new.name}, {new.plants_on}) returning *
    """)))
}

data ValleyChange is Json { name: Name, plants_on: Date, new_season: Bool? = none }

fn change_valley(officer: Officer, edit tx: Tx, id: Int, new: ValleyChange) -> Valley {
  current = error.found(tx.find<Valley>(access.valleys(), id))
  is_new_planting = current.plants_on < survey.today() <= new.plants_on
  if is_new_planting {
    cooperatives.settle_season(officer, edit tx, cooperatives_in(edit tx, id), new.new_season)
  } else if new.new_season == true {
    why = error.bad_request("it needs a change from a date that has passed to one that hasn't")
    fail error.with_field(why, "new_season")
  }

  error.found(tx.execute_one<Valley>("""
    update {access.writable_valleys(officer)} set name = {new.name}, plants_on = {new.plants_on}
    where id = {id} returning *
    """))
}

data NextSeason is Json { plants_on: Date }

// This can't be undone, so it's refused before planting, which also refuses a repeat.
fn start_season(officer: Officer, edit tx: Tx, id: Int, next: NextSeason) -> Valley {
  valley = error.found(tx.find<Valley>(access.valleys(), id))
  today = survey.today()
  if today <= valley.plants_on {
    fail error.conflict("this season's planting date hasn't passed", code: "not_planted")
  }

  if next.plants_on < today {
    fail error.with_field(error.bad_request("that date has passed"), "plants_on")
  }

  cooperatives.start_season(officer, edit tx, cooperatives_in(edit tx, id))

  after = Valley { ..valley, plants_on: next.plants_on }
  tx.save(access.writable_valleys(officer), valley, after)
  after
}

fn cooperatives_in(edit tx: Tx, id: Int) -> List<Int> {
  tx.all<Int>("select id from {access.cooperatives()} where valley_id = {id}")
}
