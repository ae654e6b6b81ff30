// Valleys, and when each one plants.
import error
import json { Json }
import sql { Row }
import time { Date }
import server/db { Tx }
import server/http { Created }
import server/row_ids { Id }
import server/verbs { Verbs }
import ./access { Officer, Valleys }
import ./fields { Name }

pub fn add_routes(edit router: http.Router<Text>) { router.change("POST /valleys", add_valley) }

data Valley is Json, Row { id: Id<Valleys>, name: Text, plants_on: Date }
data ValleyDetails is Json { name: Name, plants_on: Date }

fn add_valley(officer: Officer, edit tx: Tx, new: ValleyDetails) -> Created<Valley> {
  Created(
    tx.execute_one<Valley>("""
      insert into {access.all_valleys(officer)} (name, plants_on)
      values ({new.name}, {new.plants_on})
      on conflict (name) do nothing returning *
      """)
      else fail error.conflict(code: "name_taken")
  )
}
