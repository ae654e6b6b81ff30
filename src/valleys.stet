// Valleys, and when each one plants.
import error
import json { Json }
import sql { Row }
import time { Date }
import server/db { Page, Tx }
import server/http { Created, SignedIn }
import server/row
import server/row_ids { Id }
import server/verbs { Verbs }
import ./access { Officer, Valleys }
import ./fields { Name, Paging }

pub fn add_routes(edit router: http.Router<Text>) {
  router.read("GET /valleys", list_valleys)
  router.change("POST /valleys", add_valley)
  router.change("PUT /valleys/:id", change_valley)
}

data Valley is Json, Row { id: Id<Valleys>, name: Text, plants_on: Date }
data ValleyDetails is Json { name: Name, plants_on: Date }

fn list_valleys(_: SignedIn<Text>, paging: Paging) -> Page<Valley> {
  db.page<Valley>(access.valleys(), "id", paging.page())
}

fn add_valley(officer: Officer, edit tx: Tx, new: ValleyDetails) -> Created<Valley> {
  Created(row.required(tx.execute_one<Valley>("""
    insert into {access.writable_valleys(officer)} (name, plants_on)
    values ({new.name}, {new.plants_on}) returning *
    """)))
}

fn change_valley(officer: Officer, edit tx: Tx, id: Int, new: ValleyDetails) -> Valley {
  error.found(tx.execute_one<Valley>("""
    update {access.writable_valleys(officer)} set name = {new.name}, plants_on = {new.plants_on}
    where id = {id} returning *
    """))
}
