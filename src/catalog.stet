// Products with their labels, and crops with their recommended amounts. Coverage is always worked
// out from these as they are now, so a correction here applies to bags that were sent before it.
import error
import json { Json }
import sql { Row }
import server/db { Page, Tx }
import server/http { Created, SignedIn }
import server/row
import server/row_ids { Id }
import server/verbs { Verbs }
import ./access { Crops, Login, Officer, Products }
import ./fields { Name, Paging }
import ./nutrients { BagKg, KgPerHectare, Percent }

pub fn add_routes(edit router: http.Router<Login>) {
  router.read("GET /products", list_products)
  router.change("POST /products", add_product)
  router.change("PUT /products/:id", change_product)
  router.read("GET /crops", list_crops)
  router.change("POST /crops", add_crop)
  router.change("PUT /crops/:id", change_crop)
}

// ## Products

data Product is Json, Row {
  id: Id<Products>,
  name: Text,
  bag_kg: BagKg,
  nitrogen_percent: Percent,
  phosphorus_percent: Percent,
}

data ProductDetails is Json {
  name: Name,
  bag_kg: BagKg,
  nitrogen_percent: Percent,
  phosphorus_percent: Percent,
}
  where 0 < nitrogen_percent + phosphorus_percent <= 100,
    "the two percentages must add up to more than 0, and at most 100"

fn list_products(_: SignedIn<Login>, paging: Paging) -> Page<Product> {
  db.page<Product>(access.products(), "id", paging.page())
}

fn add_product(officer: Officer, edit tx: Tx, new: ProductDetails) -> Created<Product> {
  Created(row.required(tx.execute_one<Product>("""
    insert into {access.writable_products(officer)}
      (name, bag_kg, nitrogen_percent, phosphorus_percent)
    values ({new.name}, {new.bag_kg}, {new.nitrogen_percent}, {new.phosphorus_percent})
    returning *
    """)))
}

fn change_product(officer: Officer, edit tx: Tx, id: Int, new: ProductDetails) -> Product {
  error.found(tx.execute_one<Product>("""
    update {access.writable_products(officer)}
    set name = {new.name}, bag_kg = {new.bag_kg},
      nitrogen_percent = {new.nitrogen_percent}, phosphorus_percent = {new.phosphorus_percent}
    where id = {id} returning *
    """))
}

// ## Crops

data Crop is Json, Row {
  id: Id<Crops>,
  name: Text,
  nitrogen_kg_per_ha: KgPerHectare,
  phosphorus_kg_per_ha: KgPerHectare,
}

data CropDetails is Json {
  name: Name,
  nitrogen_kg_per_ha: KgPerHectare,
  phosphorus_kg_per_ha: KgPerHectare,
}

fn list_crops(_: SignedIn<Login>, paging: Paging) -> Page<Crop> {
  db.page<Crop>(access.crops(), "id", paging.page())
}

fn add_crop(officer: Officer, edit tx: Tx, new: CropDetails) -> Created<Crop> {
  Created(row.required(tx.execute_one<Crop>("""
    insert into {access.writable_crops(officer)} (name, nitrogen_kg_per_ha, phosphorus_kg_per_ha)
    values ({new.name}, {new.nitrogen_kg_per_ha}, {new.phosphorus_kg_per_ha}) returning *
    """)))
}

fn change_crop(officer: Officer, edit tx: Tx, id: Int, new: CropDetails) -> Crop {
  error.found(tx.execute_one<Crop>("""
    update {access.writable_crops(officer)}
    set name = {new.name}, nitrogen_kg_per_ha = {new.nitrogen_kg_per_ha},
      phosphorus_kg_per_ha = {new.phosphorus_kg_per_ha}
    where id = {id} returning *
    """))
}
