// A cooperative's stock, and the entries that it adds up from. An entry is never changed or
// deleted. A wrong one is voided.
import error
import json { Json }
import sql { Row }
import server/db { Page, Tx }
import server/http { Created }
import server/row
import server/verbs { Verbs }
import ./access { Keeper, Login, Officer }
import ./exact
import ./fields { Bags, Paging }
import ./seasons { Season }

pub fn add_routes(edit router: http.Router<Login>) {
  router.query("GET /cooperatives/:cooperative/stock", list_stock)
  router.query("GET /cooperatives/:cooperative/entries", list_entries)
  router.change("POST /cooperatives/:cooperative/entries", add_entry)
  router.change("POST /cooperatives/:cooperative/entries/:id/void", void_entry)
}

// What each bag of an entry adds to the counts. `lost` is for a bag of a shipment that never
// arrived, or arrived spoiled. `brought_in` is for bags that the service didn't send, such as those
// that a cooperative starts with.
table Kind   | adds_on_hand: Int | adds_sold: Int | is_of_shipment: Bool {
  received   | 1                 | 0              | true
  lost       | 0                 | 0              | true
  brought_in | 1                 | 0              | false
  sold       | -1                | 1              | false
  damaged    | -1                | 0              | false
}

Kind is Json
Kind is Row

data Stock is Json, Row { product_id: Int, on_hand: Int, sold: Int }

data Entry is Json, Row {
  id: Int,
  kind: Kind,
  product_id: Int,
  shipment_id: Int?,
  bags: Bags,
  season: Int,
  recorded_by: Int,
  recorded_at: Moment,
  voided_by: Int?,
}

data NewEntry is Json {
  kind: Kind,
  bags: Bags,
  product_id: Int? = none,
  shipment_id: Int? = none,
  season: Int? = none,
}
  where (shipment_id is not none) == kind.is_of_shipment
      and (product_id is none) == kind.is_of_shipment,
    "received and lost bags need only a shipment_id, and the other kinds only a product_id"

fn list_stock(keeper: Keeper, edit tx: Tx, paging: Paging) -> Page<Stock> {
  tx.page<Stock>(access.own_stock(keeper), "product_id", paging.page())
}

fn list_entries(keeper: Keeper, edit tx: Tx, paging: Paging) -> Page<Entry> {
  tx.page<Entry>(access.own_entries(keeper), "id desc", paging.page())
}

fn add_entry(keeper: Keeper, edit tx: Tx, new: NewEntry) -> Created<Entry> {
  product_id = product_of(edit tx, keeper, new)
  season = seasons.enter(keeper, edit tx, product_id, new.kind == :sold, new.season)
  tx.execute("""
    insert into {access.own_stock(keeper)} (cooperative_id, product_id)
    values ({keeper.cooperative_id}, {product_id}) on conflict do nothing
    """)
  entry = row.required(tx.execute_one<Entry>("""
    insert into {access.own_entries(keeper)}
      (cooperative_id, kind, product_id, shipment_id, bags, season, recorded_by)
    values ({keeper.cooperative_id}, {new.kind}, {product_id}, {new.shipment_id}, {new.bags},
      {season.number}, {keeper.account_id})
    returning *
    """))
  move_bags(edit tx, keeper, entry, season, entry.bags)
  Created(entry)
}

fn product_of(edit tx: Tx, keeper: Keeper, new: NewEntry) -> Int {
  if new.shipment_id is some(id) {
    found =
      tx.one<Int>("select product_id from {access.incoming_shipments(keeper)} where id = {id}")
    return error.check_field("shipment_id", found, "isn't a shipment to this cooperative")
  }

  found = tx.one<Int>("select id from {access.products()} where id = {new.product_id}")
  error.check_field("product_id", found, "isn't a product")
}

fn void_entry(
  keeper: Keeper,
  edit tx: Tx,
  id: Int,
  _query: exact.NoQuery,
  _body: exact.NoBody,
) -> Entry {
  entry = error.found(tx.find<Entry>(access.own_entries(keeper), id))
  if entry.voided_by is not none {
    fail error.conflict("that entry is already void", code: "already_void")
  }

  voided = Entry { ..entry, voided_by: keeper.account_id }
  tx.save(access.own_entries(keeper), entry, voided)
  season = seasons.void(keeper, edit tx, entry.product_id, entry.kind == :sold, entry.season)
  move_bags(edit tx, keeper, entry, season, -entry.bags)
  voided
}

// Applies an entry to the stock and to its shipment, or undoes it if `bags` is negative.
fn move_bags(edit tx: Tx, keeper: Keeper, entry: Entry, season: Season, bags: Int) {
  if entry.shipment_id is some(id) {
    settled = tx.execute_and_count("""
      update {access.incoming_shipments(keeper)} set in_transit = in_transit - {bags}
      where id = {id} and in_transit >= {bags}
      """)
    if settled == 0 {
      fail error.conflict("there aren't that many bags on the road", code: "not_in_transit")
    }
  }

  // The count of sold bags starts again each season, so an earlier sale isn't in it.
  sold = if season.is_current { entry.kind.adds_sold * bags } else { 0 }
  added = entry.kind.adds_on_hand * bags
  changed = tx.execute_and_count("""
    update {access.own_stock(keeper)}
    set on_hand = on_hand + {added}, sold = sold + {sold}
    where product_id = {entry.product_id} and on_hand >= {-added}
    """)
  if changed == 0 {
    fail error.conflict("there aren't that many bags on hand", code: "not_on_hand")
  }
}

// For the giver of a transfer, whose bags go and come back without an entry.
pub fn add_on_hand(officer: Officer, edit tx: Tx, cooperative_id: Int, product_id: Int, bags: Int) {
  tx.must_change("""
    update {access.all_stock(officer)} set on_hand = on_hand + {bags}
    where cooperative_id = {cooperative_id} and product_id = {product_id}
    """)
}
