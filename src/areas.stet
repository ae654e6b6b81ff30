// How much of each crop a cooperative's members grow. The office enters it.
import error
import json { Json }
import sql { Row }
import server/db { Page, Tx }
import server/http
import server/row
import server/verbs { Verbs }
import ./access { Keeper, Login, Officer }
import ./fields { Paging }
import ./nutrients { Hectares }

pub fn add_routes(edit router: http.Router<Login>) {
  router.query("GET /cooperatives/:cooperative/areas", list_areas)
  router.change("PUT /cooperatives/:cooperative/areas/:crop", set_area)
}

data Area is Json, Row { crop_id: Int, hectares: Hectares }
data AreaSize is Json { hectares: Hectares }

fn list_areas(keeper: Keeper, edit tx: Tx, paging: Paging) -> Page<Area> {
  tx.page<Area>(access.own_areas(keeper), "crop_id", paging.page())
}

fn set_area(officer: Officer, edit tx: Tx, cooperative: Int, crop: Int, size: AreaSize) -> Area {
  _ = error.found(tx.one<Int>("select id from {access.cooperatives()} where id = {cooperative}"))
  _ = error.found(tx.one<Int>("select id from {access.crops()} where id = {crop}"))
  row.required(tx.execute_one<Area>("""
    insert into {access.all_areas(officer)} (cooperative_id, crop_id, hectares)
    values ({cooperative}, {crop}, {size.hectares})
    on conflict (cooperative_id, crop_id) do update set hectares = excluded.hectares
    returning *
    """))
}
