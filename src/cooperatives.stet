// Cooperatives, each in a valley and some days' travel from the depot.
import error
import json { Json }
import sql { Row }
import server/db { Page, Tx }
import server/http { Created, SignedIn }
import server/row
import server/row_ids { Id }
import server/verbs { Verbs }
import ./access { Cooperatives, Login, Officer }
import ./district { TravelDays }
import ./fields { Name, Paging }
import ./seasons

pub fn add_routes(edit router: http.Router<Login>) {
  router.read("GET /cooperatives", list_cooperatives)
  router.change("POST /cooperatives", add_cooperative)
  router.change("PUT /cooperatives/:id", change_cooperative)
}

data Cooperative is Json, Row { id: Id<Cooperatives>, name: Text, valley_id: Int, travel_days: Int }
data CooperativeDetails is Json { name: Name, valley_id: Int, travel_days: TravelDays }

fn list_cooperatives(_: SignedIn<Login>, paging: Paging) -> Page<Cooperative> {
  db.page<Cooperative>(access.cooperatives(), "id", paging.page())
}

fn add_cooperative(officer: Officer, edit tx: Tx, new: CooperativeDetails) -> Created<Cooperative> {
  check_valley(edit tx, new.valley_id)
  Created(row.required(tx.execute_one<Cooperative>("""
    insert into {access.writable_cooperatives(officer)} (name, valley_id, travel_days)
    values ({new.name}, {new.valley_id}, {new.travel_days}) returning *
    """)))
}

data CooperativeChange is Json {
  name: Name,
  valley_id: Int,
  travel_days: TravelDays,
  new_season: Bool? = none,
}

fn change_cooperative(
  officer: Officer,
  edit tx: Tx,
  id: Int,
  new: CooperativeChange,
) -> Cooperative {
  check_valley(edit tx, new.valley_id)
  current = error.found(tx.find<Cooperative>(access.cooperatives(), id))
  seasons.follow_move(officer, edit tx, id, current.valley_id, new.valley_id, new.new_season)
  error.found(tx.execute_one<Cooperative>("""
    update {access.writable_cooperatives(officer)}
    set name = {new.name}, valley_id = {new.valley_id}, travel_days = {new.travel_days}
    where id = {id} returning *
    """))
}

fn check_valley(edit tx: Tx, id: Int) {
  found = tx.one<Int>("select id from {access.valleys()} where id = {id}")
  _ = error.check_field("valley_id", found, "isn't a valley")
}
