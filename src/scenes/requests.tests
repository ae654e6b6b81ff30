// The requests that scenes send, and how they read the replies.
import json { Json }
import sql
import tasks
import server/db
import server/scenarios { Reply, TestClient, as_user, day, kill, start, wait }
import server/test_db
import ../main { admin_token }
import ../model { Element, later }
import ../samples { march }

// ## Callers

pub fn with_token(name: Str, token: Str) -> TestClient {
  as_user(name).with_header("authorization", "Bearer {token}")
}

pub fn office() -> TestClient { with_token("office", admin_token) }

// A cooperative, and a client for its clerk.
pub data Store { id: Int, clerk: TestClient, account_id: Int }

pub fn Store.path(self, rest: Str) -> Text { "/cooperatives/{@id}/{rest}" }

// ## Days

// A scene begins on day 0, which is 2027-03-01, just after 09:00 UTC. Helpers take a day's number.
pub fn on_day(number: Int) -> Text { "{later(march(1), number)}" }

// Time passes quickest while the server is off.
pub fn let_days_pass(days: Int) {
  kill()
  wait(day * days)
  start([])
}

// ## Replies

// What came of a request, in the model's words.
pub fn outcome(reply: Reply) -> Text {
  match reply.status() {
    200 | 201 => "done"
    400 => reply.text_at("field")
    409 => reply.text_at("code")
    else => reply.body
  }
}

pub fn read<T: Json + Owned>(reply: Reply, field: Str) -> List<T> {
  json.decode<List<T>>(reply.json_at(field))
}

// Who gets how many bags, in a reply's list of shipments or allocations.
pub fn shares(reply: Reply, list: Str = "shipments") -> List<(Int, Int)> {
  List.filled_by(Size(reply.int_at("{list}.size")), at => {
    (reply.int_at("{list}.{at}.cooperative_id"), reply.int_at("{list}.{at}.bags"))
  })
}

// ## What the office enters

pub fn put(path: Str, body: Str) { expect outcome(office().put(path, body)) == "done" }

pub fn product(name: Str, nitrogen: Str, phosphorus: Str, kg: Int = 50) -> Text {
  """
    \{"name":"{name}","bag_kg":{kg},"nitrogen_percent":{nitrogen},"phosphorus_percent":{phosphorus}}
    """
}

pub fn valley_details(name: Str, for_day: Int, new_season: Bool? = none) -> Text {
  var body = json.object().put("name", name).put("plants_on", on_day(for_day))
  if new_season is some(is_new) { body = body.put("new_season", is_new) }
  body.finish()
}

pub fn add_valley(name: Str, for_day: Int) -> Int {
  office().post("/valleys", valley_details(name, for_day)).int_at("id")
}

pub fn change_valley(id: Int, name: Str, for_day: Int, new_season: Bool? = none) -> Reply {
  office().put("/valleys/{id}", valley_details(name, for_day, new_season))
}

pub fn next_season(valley_id: Int, for_day: Int) -> Reply {
  body = json.object().put("plants_on", on_day(for_day)).finish()
  office().post("/valleys/{valley_id}/next-season", body)
}

pub fn add_cooperative(name: Str, valley_id: Int, travel_days: Int = 2) -> Reply {
  details =
    json.object().put("name", name).put("valley_id", valley_id).put("travel_days", travel_days)
  office().post("/cooperatives", details.finish())
}

// Adds a cooperative, and its clerk.
pub fn add_store(name: Str, valley_id: Int, travel_days: Int = 2) -> Store {
  id = add_cooperative(name, valley_id, travel_days).int_at("id")
  account = json.object().put("name", name).put("role", "clerk").put("cooperative_id", id)
  account_id = office().post("/accounts", account.finish()).int_at("id")
  token = office().post("/accounts/{account_id}/token", "").text_at("token")
  Store { id, clerk: with_token(name, token), account_id }
}

pub fn Store.move(self, valley_id: Int, new_season: Bool? = none, travel_days: Int = 1) -> Reply {
  var body = json.object()
    .put("name", "store {@id}")
    .put("valley_id", valley_id)
    .put("travel_days", travel_days)
  if new_season is some(is_new) { body = body.put("new_season", is_new) }
  office().put("/cooperatives/{@id}", body.finish())
}

// ## Entries

// Sends just the fields that it's given, even if its kind of entry can't have them.
pub fn Store.record(
  self,
  kind: Str,
  product_id: Int? = none,
  bags: Int,
  shipment_id: Int? = none,
  season: Int? = none,
) -> Reply {
  var entry = json.object().put("kind", kind).put("bags", bags)
  if product_id is some(id) { entry = entry.put("product_id", id) }
  if shipment_id is some(id) { entry = entry.put("shipment_id", id) }
  if season is some(number) { entry = entry.put("season", number) }
  @clerk.post(@path("entries"), entry.finish())
}

pub fn Store.void(self, entry: Reply) -> Reply {
  @clerk.post(@path("entries/{entry.int_at("id")}/void"), "")
}

// The bags on hand and sold, of the first product that it has had.
pub fn Store.stock(self) -> (Int, Int) {
  stock = @clerk.get(@path("stock"))
  (stock.int_at("items.0.on_hand"), stock.int_at("items.0.sold"))
}

// ## Lots and shipments

pub fn add_lot(
  reference: Str,
  product_id: Int,
  bags: Int,
  by: Element? = none,
  of: Int? = none,
) -> Reply {
  var lot =
    json.object().put("reference", reference).put("product_id", product_id).put("bags", bags)
  if by is some(nutrient) { lot = lot.put("nutrient", nutrient.name) }
  if of is some(id) { lot = lot.put("announcement_id", id) }
  office().post("/lots", lot.finish())
}

pub fn preview_lot(product_id: Int, bags: Int, by: Element? = none, of: Int? = none) -> Reply {
  choice = if by is some(nutrient) { "&nutrient={nutrient.name}" } else { "" }
  named = if of is some(id) { "&announcement_id={id}" } else { "" }
  office().get("/lots/preview?product_id={product_id}&bags={bags}{choice}{named}")
}

pub fn at_depot() -> Int { office().get("/lots").int_at("items.0.at_depot") }

pub fn transfer(giver: Store, product_id: Int, bags: Int, by: Element? = none) -> Reply {
  var body =
    json.object().put("cooperative_id", giver.id).put("product_id", product_id).put("bags", bags)
  if by is some(nutrient) { body = body.put("nutrient", nutrient.name) }
  office().post("/transfers", body.finish())
}

pub fn recall(shipment_id: Int) -> Reply { office().post("/shipments/{shipment_id}/recall", "") }

pub fn restore(shipment_id: Int) -> Reply { office().post("/shipments/{shipment_id}/restore", "") }

// Expects a restore to get 409 and change nothing. Returns its code and its message.
pub fn refusal_to_restore(shipment_id: Int) -> (Text, Text) {
  earlier = everything()
  reply = restore(shipment_id)
  expect reply.status() == 409 and everything() == earlier
  (reply.text_at("code"), reply.text_at("error"))
}

// ## Announcements

pub fn announcement(reference: Str, product_id: Int, bags: Int, for_day: Int) -> Text {
  json.object()
    .put("reference", reference)
    .put("product_id", product_id)
    .put("bags", bags)
    .put("expected_on", on_day(for_day))
    .finish()
}

pub fn announce(reference: Str, product_id: Int, bags: Int, for_day: Int) -> Reply {
  office().post("/announcements", announcement(reference, product_id, bags, for_day))
}

pub fn amend(id: Int, bags: Int? = none, for_day: Int? = none) -> Reply {
  var body = json.object()
  if bags is some(count) { body = body.put("bags", count) }
  if for_day is some(number) { body = body.put("expected_on", on_day(number)) }
  office().patch("/announcements/{id}", body.finish())
}

pub fn announced() -> Reply { office().get("/announcements") }

// A field of an announcement, as it's listed.
pub fn announcement_field(id: Int, field: Str) -> Text {
  list = announced()
  list.json_at("items.{list.int_at("items.size") - id}.{field}")
}

// Who is expected to get how many of an announcement's bags.
pub fn expected_shares(id: Int) -> List<(Int, Int)> {
  list = announced()
  shares(list, "items.{list.int_at("items.size") - id}.allocations")
}

// ## Reports

pub fn nitrogen(field: Str, valley: Int = 0) -> Text {
  office().get("/coverage").json_at("valleys.{valley}.nitrogen.{field}")
}

// Its percent, expected kilograms and expected percent, which are also its valley's.
pub fn Store.outlook(self, nutrient: Element = :nitrogen) -> List<Text> {
  (report, valley) = (office().get("/coverage"), "valleys.{@id - 1}")
  figures = "{valley}.cooperatives.0.{nutrient.name}"
  expect report.json_at(figures) == report.json_at("{valley}.{nutrient.name}")
  ["percent", "expected_kg", "expected_percent"].map(field => report.json_at("{figures}.{field}"))
}

// Every list and figure that has to do with bags.
pub fn everything() -> List<Text> {
  var paths: List<Text> = [
    "/lots", "/shipments", "/shipments?is_late=true", "/announcements", "/coverage", "/spare-bags",
  ]

  for id in 1..=office().get("/cooperatives").int_at("items.size") {
    for list in ["stock", "entries", "shipments"] { paths.push("/cooperatives/{id}/{list}") }
  }

  paths.map(path => office().get(path).body)
}

// ## The database

pub fn is_refused(statement: sql.Statement) -> Bool {
  with db.Pool = db.new_pool(), db.Db = test_db.of_scene() {
    db.transaction(tx => tx.must_change(statement)) catch e { return e.status != 404 }
  }

  false
}

// ## Slow requests

// Sends a request whose body takes a second to come, and calls `meanwhile` halfway through it.
pub fn send_slowly(sender: TestClient, method: Str, path: Str, meanwhile: fn() -> Reply) -> Reply {
  replies = tasks.map_index(2, i => {
    if i == 0 {
      return sender.with_slow_body(1s).call(method, path, " ".repeat(20))
    }

    _ = tasks.sleep(500ms)
    meanwhile()
  })

  expect replies[1].status() is 201 | 204
  replies[0]
}
