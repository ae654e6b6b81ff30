// These tests run the real server beside an empty database, on a simulated network and clock. The
// clock starts on 2027-03-01, just after 09:00 UTC.
import json
import keys { FakeKeys }
import sql
import tasks
import server/access_test { Customer }
import server/db { Schema }
import server/scenarios { Reply, TestClient, anonymous, as_user, day, kill, start, wait }
import server/test_db
import ./model { District, Grower, Pile, Truck }

with scenarios

const admin_token: Str = "the admin's token for tests"

// The test database accepts any client, so its password is empty.
with Keys, KeyChecks =
  FakeKeys.with_keys([("DATABASE_URL", "".bytes), ("ADMIN_TOKEN", admin_token.bytes)])

fn with_server(scene: fn()) { test_db.run(main, database.Migrations.steps, scene) }

fn with_token(name: Str, token: Str) -> TestClient {
  as_user(name).with_header("authorization", "Bearer {token}")
}

fn office() -> TestClient { with_token("office", admin_token) }

fn add_valley(name: Str, plants_on: Str) -> Int {
  body = json.object().put("name", name).put("plants_on", plants_on).finish()
  office().post("/valleys", body).int_at("id")
}

fn product(name: Str, nitrogen: Str, phosphorus: Str) -> Text {
  """
    \{"name":"{name}","bag_kg":50,"nitrogen_percent":{nitrogen},"phosphorus_percent":{phosphorus}}
    """
}

// A cooperative, and a client for its clerk.
data Store { id: Int, clerk: TestClient, account_id: Int }

fn add_store(name: Str, valley_id: Int, travel_days: Int = 2) -> Store {
  details =
    json.object().put("name", name).put("valley_id", valley_id).put("travel_days", travel_days)
  id = office().post("/cooperatives", details.finish()).int_at("id")

  account = json.object().put("name", name).put("role", "clerk").put("cooperative_id", id)
  account_id = office().post("/accounts", account.finish()).int_at("id")
  token = office().post("/accounts/{account_id}/token", "").text_at("token")
  Store { id, clerk: with_token(name, token), account_id }
}

fn Store.path(self, rest: Str) -> Text { "/cooperatives/{@id}/{rest}" }

const urea = 1
const dap = 2
const maize = 1

// Starts with two products and a crop. A hectare of it needs the nitrogen of 4 bags of urea, and
// the phosphorus of 2 bags of DAP.
fn with_catalog(scene: fn()) {
  with_server(() => {
    expect office().post("/products", product("Urea", "46", "0")).int_at("id") == urea
    expect office().post("/products", product("DAP", "18", "46")).int_at("id") == dap
    crop = `{"name":"Maize","nitrogen_kg_per_ha":92,"phosphorus_kg_per_ha":46}`
    expect office().post("/crops", crop).int_at("id") == maize
    scene()
  })
}

// Adds a valley with one cooperative, which needs 20 bags of urea unless its area is given.
fn add_grower(name: Str, plants_on: Str, hectares: Int = 5) -> Store {
  store = add_store(name, add_valley(name, plants_on))
  area = json.object().put("hectares", hectares).finish()
  expect office().put(store.path("areas/{maize}"), area).status() == 200
  store
}

// ## What the office enters

test "the office adds a valley, once, with a real date" {
  with_server(() => {
    valley = `{"name":"Low","plants_on":"2027-03-10"}`
    expect anonymous().post("/valleys", valley).status() == 401
    expect office().post("/valleys", valley).text_at("plants_on") == "2027-03-10"
    expect office().post("/valleys", valley).status() == 409
    expect office().post("/valleys", `{"name":"Mid","plants_on":"2027-02-30"}`).status() == 400
    expect office().post("/valleys", `{"name":" ","plants_on":"2027-03-10"}`).status() == 400
  })
}

test "the office moves a planting date" {
  with_server(() => {
    (id, later) = (add_valley("Low", "2027-03-10"), `{"name":"Low","plants_on":"2027-03-12"}`)
    expect office().put("/valleys/{id}", later).status() == 200
    expect office().put("/valleys/99", later).status() == 404
    expect office().get("/valleys").text_at("items.0.plants_on") == "2027-03-12"
  })
}

test "a product has some nutrient, and no more than its weight" {
  with_server(() => {
    for (nitrogen, phosphorus) in [("0", "0"), ("60", "40.1"), ("-1", "20"), ("20.65", "0")] {
      expect office().post("/products", product("Odd", nitrogen, phosphorus)).status() == 400
    }

    id = office().post("/products", product("Sulphate", "26", "0")).int_at("id")
    expect office().put("/products/{id}", product("Sulphate", "20.6", "0")).status() == 200
    expect office().get("/products").json_at("items.0.nitrogen_percent") == "20.6"
  })
}

test "the office enters and corrects a crop's recommended amounts" {
  with_server(() => {
    crop = `{"name":"Maize","nitrogen_kg_per_ha":92,"phosphorus_kg_per_ha":46}`
    id = office().post("/crops", crop).int_at("id")
    expect office().put("/crops/{id}", crop.replace("92", "1000")).status() == 200
    expect office().put("/crops/{id}", crop.replace("92", "1000.1")).status() == 400
    expect office().get("/crops").json_at("items.0.nitrogen_kg_per_ha") == "1000.0"
  })
}

test "a cooperative is in a valley that exists" {
  with_server(() => {
    ann = add_store("ann", add_valley("Low", "2027-03-10"))
    details = `{"name":"ann","valley_id":9,"travel_days":4}`
    expect office().post("/cooperatives", details).text_at("field") == "valley_id"
    expect office().put("/cooperatives/{ann.id}", details).text_at("field") == "valley_id"
    expect office().put("/cooperatives/{ann.id}", details.replace("9", "1")).status() == 200
    expect ann.clerk.get("/cooperatives").int_at("items.0.travel_days") == 4
  })
}

test "the office sets a crop's area, and only that cooperative's clerk sees it" {
  with_catalog(() => {
    (ann, bo) = (add_grower("ann", "2027-03-10"), add_grower("bo", "2027-03-20"))
    area = `{"hectares":2.25}`
    expect office().put(ann.path("areas/{maize}"), area).status() == 200
    expect ann.clerk.get(ann.path("areas")).json_at("items") == `[{"crop_id":1,"hectares":2.25}]`

    expect ann.clerk.put(ann.path("areas/{maize}"), area).status() == 403
    expect bo.clerk.get(ann.path("areas")).status() == 404
    expect office().put(ann.path("areas/9"), area).status() == 404
    expect office().get("/cooperatives/9/areas").status() == 404
  })
}

// ## Accounts

test "a clerk belongs to a cooperative, and an officer to none" {
  with_server(() => {
    _ = add_store("ann", add_valley("Low", "2027-03-10"))
    for body in [
      `{"name":"bo","role":"clerk"}`,
      `{"name":"bo","role":"clerk","cooperative_id":9}`,
      `{"name":"bo","role":"officer","cooperative_id":1}`,
    ] {
      expect office().post("/accounts", body).status() == 400
    }

    id = office().post("/accounts", `{"name":"bo","role":"officer"}`).int_at("id")
    bo = with_token("bo", office().post("/accounts/{id}/token", "").text_at("token"))
    expect bo.get("/accounts").int_at("items.size") == 3
  })
}

test "only the office hands out tokens, and it can replace or end one" {
  with_server(() => {
    ann = add_store("ann", add_valley("Low", "2027-03-10"))
    path = "/accounts/{ann.account_id}/token"
    expect ann.clerk.get("/valleys").status() == 200 and ann.clerk.post(path, "").status() == 403

    renewed = with_token("ann", office().post(path, "").text_at("token"))
    expect ann.clerk.get("/valleys").status() == 401 and renewed.get("/valleys").status() == 200
    expect office().delete(path).status() == 204
    expect renewed.get("/valleys").status() == 401
  })
}

// ## Stock

fn Store.record(self, kind: Str, product_id: Int, bags: Int) -> Reply {
  entry = json.object().put("kind", kind).put("product_id", product_id).put("bags", bags)
  @clerk.post(@path("entries"), entry.finish())
}

fn Store.void(self, entry: Reply) -> Reply {
  @clerk.post(@path("entries/{entry.int_at("id")}/void"), "")
}

// The bags on hand and sold, of the first product that it has had.
fn Store.stock(self) -> (Int, Int) {
  stock = @clerk.get(@path("stock"))
  (stock.int_at("items.0.on_hand"), stock.int_at("items.0.sold"))
}

test "a cooperative sells or writes off only whole bags that it has" {
  with_catalog(() => {
    ann = add_grower("ann", "2027-03-10")
    expect ann.record("sold", urea, 1).text_at("code") == "not_on_hand"
    expect ann.record("brought_in", urea, 10).status() == 201
    expect ann.record("sold", urea, 6).status() == 201
    expect ann.record("damaged", urea, 5).text_at("code") == "not_on_hand"
    expect ann.record("damaged", urea, 4).status() == 201
    expect ann.record("sold", dap, 1).text_at("code") == "not_on_hand"

    for bags in [0, -1, 1_000_001] { expect ann.record("brought_in", urea, bags).status() == 400 }

    half = `{"kind":"brought_in","product_id":1,"bags":1.5}`
    expect ann.clerk.post(ann.path("entries"), half).status() == 400
    expect ann.record("brought_in", 9, 1).text_at("field") == "product_id"
    expect ann.stock() == (0, 6)
    expect ann.clerk.get(ann.path("entries")).int_at("items.size") == 3
  })
}

test "voiding an entry undoes it once, unless its bags have gone" {
  with_catalog(() => {
    (ann, bo) = (add_grower("ann", "2027-03-10"), add_grower("bo", "2027-03-20"))
    (opening, sale) = (ann.record("brought_in", urea, 10), ann.record("sold", urea, 6))
    expect ann.void(opening).text_at("code") == "not_on_hand"
    expect bo.void(sale).status() == 404

    expect ann.void(sale).int_at("voided_by") == ann.account_id
    expect ann.void(sale).text_at("code") == "already_void"
    expect ann.stock() == (10, 0)
  })
}

test "of three sales at once, only those that the stock covers are made" {
  with_catalog(() => {
    ann = add_grower("ann", "2027-03-10")
    _ = ann.record("brought_in", urea, 10)
    expect tasks.map_index(3, _ => ann.record("sold", urea, 4).status()).sorted() == [201, 201, 409]
    expect ann.stock() == (2, 8)
  })
}

test "a retry doesn't sell twice, even if a reply is lost" {
  with_catalog(() => {
    ann = add_grower("ann", "2027-03-10")
    _ = ann.record("brought_in", urea, 10)
    retrying = Store { ..ann, clerk: ann.clerk.with_header("idempotency-key", "sale-1") }
    _ = simulate(only: [:lost_reply], () => retrying.record("sold", urea, 4))
    expect retrying.record("sold", urea, 4).status() == 201
    expect ann.stock() == (6, 4)
  })
}

// ## Coverage

test "the officer sees each valley's coverage, soonest first" {
  with_catalog(() => {
    (_, low) = (add_grower("high", "2027-04-01"), add_grower("low", "2027-03-10"))
    _ = add_valley("empty", "2027-05-01")
    for (kind, bags) in [("brought_in", 8), ("sold", 2), ("damaged", 3)] {
      expect low.record(kind, dap, bags).status() == 201
    }

    report = office().get("/coverage")
    expect report.text_at("valleys.0.name") == "low"
    expect report.int_at("valleys.0.days_to_planting") == 9
    expect report.json_at("valleys.0.phosphorus")
      == `{"percent":50.0,"need_kg":230.000,"short_kg":115.000,"on_hand_kg":69.000,`
        + `"sold_kg":46.000,"in_transit_kg":0.000}`
    expect report.json_at("valleys.0.cooperatives.0.nitrogen.percent") == "9.7"
    expect report.json_at("valleys.1.nitrogen.percent") == "0.0"
    expect report.json_at("valleys.2.nitrogen.percent") == "null"
    expect low.clerk.get("/coverage").status() == 403
  })
}

test "today is the district's date, and not UTC's" {
  test_db.run(main, database.Migrations.steps, settings: ["TZ=HST10"], () => {
    expect office().get("/coverage").text_at("today") == "2027-02-28"
  })
}

// ## Lots

fn add_lot(reference: Str, product_id: Int, bags: Int) -> Reply {
  lot = json.object().put("reference", reference).put("product_id", product_id).put("bags", bags)
  office().post("/lots", lot.finish())
}

// Who gets how many bags, in a reply's list of shipments or allocations.
fn shares(reply: Reply, list: Str = "shipments") -> List<(Int, Int)> {
  List.filled_by(Size(reply.int_at("{list}.size")), at => {
    (reply.int_at("{list}.{at}.cooperative_id"), reply.int_at("{list}.{at}.bags"))
  })
}

// Time passes quickest while the server is off.
fn let_days_pass(days: Int) {
  kill()
  wait(day * days)
  start([])
}

test "a lot goes to the least covered of those that it can reach in time" {
  with_catalog(() => {
    _ = add_grower("too soon", "2027-03-02")
    (mid, high) = (add_grower("mid", "2027-03-03"), add_grower("high", "2027-04-01"))
    _ = mid.record("brought_in", urea, 6)

    preview = office().get("/lots/preview?product_id={urea}&bags=11")
    lot = add_lot("A", urea, 11)
    expect shares(lot) == [(mid.id, 3), (high.id, 8)] and lot.int_at("lot.at_depot") == 0
    expect shares(preview, "allocations") == shares(lot)
    expect shares(high.clerk.get(high.path("shipments")), "items") == [(high.id, 8)]
    expect lot.text_at("shipments.0.due_on") == "2027-03-03"
    expect add_lot("A", urea, 11).text_at("code") == "reference_taken"
    expect add_lot("B", 9, 11).text_at("field") == "product_id"

    let_days_pass(1)
    expect shares(add_lot("B", urea, 30)) == [(high.id, 12)]
  })
}

test "bags on the road count toward coverage, and can't be sold or divided again" {
  with_catalog(() => {
    ann = add_grower("ann", "2027-03-10")
    _ = add_lot("A", urea, 10)
    expect nitrogen("percent") == "50.0"
    expect ann.record("sold", urea, 1).text_at("code") == "not_on_hand"

    bo = add_grower("bo", "2027-03-20")
    expect shares(office().post("/lots/1/divide", "")).is_empty()
    expect shares(add_lot("B", urea, 10)) == [(bo.id, 10)]
  })
}

test "bags that nobody needs stay at the depot, for later or for their other nutrient" {
  with_catalog(() => {
    ann = add_grower("ann", "2027-03-10")
    expect add_lot("A", dap, 25).int_at("lot.at_depot") == 15

    bo = add_grower("bo", "2027-03-20")
    expect shares(office().post("/lots/1/divide", "")) == [(bo.id, 10)]
    expect shares(office().post("/lots/1/divide?nutrient=nitrogen", ""))
      == [(ann.id, 3), (bo.id, 2)]
    expect office().get("/lots").int_at("items.0.at_depot") == 0

    _ = add_lot("B", urea, 99)
    expect office().post("/lots/2/divide?nutrient=phosphorus", "").text_at("field") == "nutrient"
    expect office().post("/lots/9/divide", "").status() == 404
  })
}

test "lots entered at once don't both fill the same need" {
  with_catalog(() => {
    _ = add_grower("ann", "2027-03-10")
    left = tasks.map_index(3, i => add_lot("lot {i}", urea, 15).int_at("lot.at_depot"))
    expect left.sorted() == [0, 10, 15]
  })
}

// ## Shipments

// Records some of a shipment's bags as received or lost.
fn Store.settle(self, kind: Str, shipment_id: Int, bags: Int) -> Reply {
  entry = json.object().put("kind", kind).put("shipment_id", shipment_id).put("bags", bags)
  @clerk.post(@path("entries"), entry.finish())
}

fn nitrogen(field: Str, valley: Int = 0) -> Text {
  office().get("/coverage").json_at("valleys.{valley}.nitrogen.{field}")
}

test "a shipment may arrive in parts, and a bag that's lost is needed again" {
  with_catalog(() => {
    ann = add_grower("ann", "2027-03-10")
    id = add_lot("A", urea, 20).int_at("shipments.0.id")
    expect ann.settle("received", id, 12).status() == 201
    expect nitrogen("percent") == "100.0" and nitrogen("in_transit_kg") == "184.000"
    expect ann.settle("received", id, 9).text_at("code") == "not_in_transit"
    expect office().get("/shipments?is_in_transit=true").int_at("items.0.in_transit") == 8

    expect ann.settle("lost", id, 3).status() == 201
      and ann.settle("received", id, 5).status() == 201
    expect ann.stock() == (17, 0) and nitrogen("percent") == "85.0"
    expect office().get("/shipments?is_in_transit=true").int_at("items.size") == 0
    expect shares(add_lot("B", urea, 20)) == [(ann.id, 3)]
  })
}

test "only its receiver takes a shipment in, and a voided receipt is back on the road" {
  with_catalog(() => {
    ann = add_grower("ann", "2027-03-10")
    id = add_lot("A", urea, 20).int_at("shipments.0.id")
    bo = add_grower("bo", "2027-03-20")
    expect bo.settle("received", id, 1).text_at("field") == "shipment_id"
    expect bo.clerk.get(bo.path("shipments")).int_at("items.size") == 0
    expect ann.record("received", urea, 1).status() == 400
    expect ann.settle("sold", id, 1).status() == 400

    expect ann.void(ann.settle("received", id, 20)).status() == 200
    expect ann.stock() == (0, 0) and nitrogen("in_transit_kg") == "460.000"
  })
}

fn recall(shipment_id: Int) -> Reply { office().post("/shipments/{shipment_id}/recall", "") }

test "when a road closes, the bags that are recalled can go to someone else" {
  with_catalog(() => {
    ann = add_grower("ann", "2027-03-10")
    id = add_lot("A", urea, 20).int_at("shipments.0.id")
    bo = add_grower("bo", "2027-03-20")
    _ = ann.settle("received", id, 5)

    closed = `{"name":"ann","valley_id":1,"travel_days":30}`
    expect office().put("/cooperatives/{ann.id}", closed).status() == 200
    expect recall(id).int_at("recalled") == 15 and nitrogen("percent") == "25.0"
    expect recall(id).text_at("code") == "not_in_transit"
    expect ann.settle("received", id, 1).text_at("code") == "not_in_transit"
    expect shares(office().post("/lots/1/divide", "")) == [(bo.id, 15)]
  })
}

test "bags that are received and recalled at once end up in one place" {
  with_catalog(() => {
    ann = add_grower("ann", "2027-03-10")
    id = add_lot("A", urea, 20).int_at("shipments.0.id")
    replies =
      tasks.map_index(2, i => if i == 0 { recall(id) } else { ann.settle("received", id, 20) })
    expect replies.count(reply => reply.status() == 409) == 1
    expect ann.stock().0 + office().get("/lots").int_at("items.0.at_depot") == 20
  })
}

test "a lot's count can be corrected, but not to less than was sent" {
  with_catalog(() => {
    _ = add_grower("ann", "2027-03-10")
    id = add_lot("A", urea, 200).int_at("shipments.0.id")
    expect office().patch("/lots/1", `{"bags":19}`).text_at("code") == "already_sent"
    expect office().patch("/lots/1", `{"bags":20}`).int_at("at_depot") == 0
    _ = recall(id)
    expect office().patch("/lots/1", `{"bags":0}`).int_at("at_depot") == 0
  })
}

// ## Spare bags

test "the officer sees unsold bags while they could still help a later valley" {
  with_catalog(() => {
    (low, high) = (add_grower("low", "2027-03-01"), add_grower("high", "2027-03-06"))
    _ = (low.record("brought_in", urea, 18), low.record("sold", urea, 11))
    expect office().get("/spare-bags").json_at("transfers") == "[]"

    let_days_pass(1)
    report = office().get("/spare-bags")
    expect shares(report, "transfers") == [(low.id, 7)]
    expect shares(report, "transfers.0.allocations") == [(high.id, 7)]
    expect report.text_at("transfers.0.allocations.0.due_on") == "2027-03-06"

    let_days_pass(1)
    expect office().get("/spare-bags").json_at("transfers") == "[]"
  })
}

fn transfer(giver: Store, product_id: Int, bags: Int) -> Reply {
  body =
    json.object().put("cooperative_id", giver.id).put("product_id", product_id).put("bags", bags)
  office().post("/transfers", body.finish())
}

test "transferred bags leave their giver at once, and go to the least covered" {
  with_catalog(() => {
    low = add_grower("low", "2027-02-20")
    (mid, high) = (add_grower("mid", "2027-03-10"), add_grower("high", "2027-03-20"))
    _ = (low.record("brought_in", urea, 12), mid.record("brought_in", urea, 6))
    expect transfer(low, urea, 13).text_at("code") == "not_spare"
    expect transfer(low, dap, 1).text_at("code") == "not_spare"
    expect transfer(mid, urea, 1).text_at("code") == "not_spare"
    expect transfer(Store { ..low, id: 9 }, urea, 1).text_at("field") == "cooperative_id"

    sent = transfer(low, urea, 10)
    expect shares(sent) == [(mid.id, 2), (high.id, 8)]
    expect low.record("sold", urea, 3).text_at("code") == "not_on_hand"
    expect nitrogen("percent") == "10.0" and nitrogen("percent", valley: 2) == "40.0"
    expect low.clerk.get(low.path("shipments")).int_at("items.size") == 2

    id = sent.int_at("shipments.1.id")
    expect low.settle("received", id, 1).text_at("field") == "shipment_id"
    expect high.settle("received", id, 5).status() == 201 and recall(id).status() == 200
    expect low.stock() == (5, 0) and high.stock() == (5, 0)
  })
}

test "spare bags that nobody can use in time stay where they are" {
  with_catalog(() => {
    low = add_grower("low", "2027-02-20")
    _ = (low.record("brought_in", urea, 30), add_grower("too soon", "2027-03-04"))
    expect transfer(low, urea, 30).text_at("code") == "no_receiver"

    high = add_grower("high", "2027-03-05")
    expect shares(transfer(low, urea, 30)) == [(high.id, 20)] and low.stock() == (10, 0)
  })
}

test "bags that are sold and transferred at once go only one way" {
  with_catalog(() => {
    (low, _) = (add_grower("low", "2027-02-20"), add_grower("high", "2027-03-20"))
    _ = low.record("brought_in", urea, 10)
    statuses = tasks.map_index(3, i => {
      if i == 0 { low.record("sold", urea, 7).status() } else { transfer(low, urea, 7).status() }
    })

    expect statuses.sorted() == [201, 409, 409] and low.stock().0 == 3
  })
}

// ## Seasons

fn next_season(valley_id: Int, plants_on: Str) -> Reply {
  office()
    .post("/valleys/{valley_id}/next-season", json.object().put("plants_on", plants_on).finish())
}

test "in a valley's next season its unsold bags count, and last season's sales don't" {
  with_catalog(() => {
    (low, high) = (add_grower("low", "2027-02-28"), add_grower("high", "2027-03-01"))
    _ = (low.record("brought_in", urea, 20), low.record("sold", urea, 13))
    _ = (high.record("brought_in", urea, 20), high.record("sold", urea, 20))
    mistake = low.record("sold", urea, 2)

    expect next_season(2, "2027-09-01").text_at("code") == "not_planted"
    expect next_season(1, "2027-02-28").text_at("field") == "plants_on"
    expect next_season(1, "2027-09-01").text_at("plants_on") == "2027-09-01"
    expect next_season(1, "2027-09-01").text_at("code") == "not_planted"
    expect low.stock() == (5, 0) and high.stock() == (0, 20)

    expect low.record("sold", urea, 3).status() == 201 and low.void(mistake).status() == 200
    expect low.stock() == (4, 3)
    expect shares(add_lot("A", urea, 20)) == [(low.id, 13)]
  })
}

// ## The server against a plain district

// Positions in the model's lists. The server's ids are one higher.
type Who = Int where 0 <= it <= 2
type What = Int where 0 <= it <= 1
type Few = Int where 1 <= it <= 12

type Action =
  | lot(What, Few)
  | divide_rest(u8)
  | bring_in(Who, What, Few)
  | take_out(Who, What, Few, is_sale: Bool)
  | settle(u8, Few, is_lost: Bool)
  | recall(u8)
  | transfer(Who, What, Few)
  | two_days_pass

type Actions = List<Action> where it.size <= 24

fn truck_shares(trucks: [Truck]) -> List<(Int, Int)> {
  trucks.map(truck => (truck.grower + 1, truck.bags))
}

fn act_on_both(edit plain: District, stores: [Store], action: Action) {
  match action {
    :lot(product, bags) => {
      plain.lots.push(Pile { product, bags })
      trucks = plain.send(:lot(plain.lots.size - 1), product, bags)
      expect shares(add_lot("lot {plain.lots.size}", product + 1, bags)) == truck_shares(trucks)
    }
    :divide_rest(pick) => if not plain.lots.is_empty() {
      at = pick % plain.lots.size
      Pile { product, bags } = plain.lots[at]
      trucks = plain.send(:lot(at), product, bags)
      expect shares(office().post("/lots/{at + 1}/divide", "")) == truck_shares(trucks)
    }
    :bring_in(who, product, bags) => {
      plain.growers[who].on_hand[product] += bags
      expect stores[who].record("brought_in", product + 1, bags).status() == 201
    }
    :take_out(who, product, bags, is_sale) => {
      reply = stores[who].record(if is_sale { "sold" } else { "damaged" }, product + 1, bags)
      edit grower = plain.growers[who]
      expect reply.status() == if bags <= grower.on_hand[product] { 201 } else { 409 }
      if bags > grower.on_hand[product] { return }
      grower.on_hand[product] -= bags
      if is_sale { grower.sold[product] += bags }
    }
    :settle(pick, bags, is_lost) => if not plain.trucks.is_empty() {
      at = pick % plain.trucks.size
      truck = plain.trucks[at]
      reply = stores[truck.grower].settle(if is_lost { "lost" } else { "received" }, at + 1, bags)
      expect reply.status() == if bags <= truck.bags { 201 } else { 409 }
      if bags > truck.bags { return }
      plain.trucks[at].bags -= bags
      if not is_lost { plain.growers[truck.grower].on_hand[truck.product] += bags }
    }
    :recall(pick) => if not plain.trucks.is_empty() {
      at = pick % plain.trucks.size
      truck = plain.trucks[at]
      expect recall(at + 1).status() == if truck.bags > 0 { 200 } else { 409 }
      plain.add_to(truck.origin, truck.product, truck.bags)
      plain.trucks[at].bags = 0
    }
    :transfer(who, product, bags) => {
      reply = transfer(stores[who], product + 1, bags)
      if not plain.can_spare(who, product, bags) {
        expect reply.text_at("code") == "not_spare"
        return
      }

      trucks = plain.send(:grower(who), product, bags)
      if trucks.is_empty() {
        expect reply.text_at("code") == "no_receiver"
      } else {
        expect shares(reply) == truck_shares(trucks)
      }
    }
    :two_days_pass => {
      let_days_pass(2)
      for edit grower in plain.growers { grower.plants_in -= 2 }
    }
  }
}

test "the server agrees with a plain district" (actions: Actions) {
  set_time_limit(5m)
  with_catalog(() => {
    stores = [
      add_grower("low", "2027-03-02", 1),
      add_grower("mid", "2027-03-07", 2),
      add_grower("high", "2027-03-12", 3),
    ]
    var plain = District {
      growers: [
        Grower { hectares: 1, plants_in: 1, travel_days: 2 },
        Grower { hectares: 2, plants_in: 6, travel_days: 2 },
        Grower { hectares: 3, plants_in: 11, travel_days: 2 },
      ],
    }

    // Even a short run then has bags on the road, and some to spare.
    opening: List<Action> = [:bring_in(0, 0, 12), :bring_in(0, 1, 6), :lot(0, 7)]
    for action in opening + actions {
      act_on_both(edit plain, stores, action)
      report = office().get("/coverage")
      for who in 0..3 {
        expect report.json_at("valleys.{who}.nitrogen.short_kg") == "{plain.lacks(who, 0)}.000"
        expect report.json_at("valleys.{who}.phosphorus.short_kg") == "{plain.lacks(who, 1)}.000"
      }
    }
  })
}

// ## What no route may do

fn is_refused(statement: sql.Statement) -> Bool {
  with db.Pool = db.new_pool(), db.Db = test_db.of_scene() {
    db.transaction(tx => tx.must_change(statement)) catch e { return e.status != 404 }
  }

  false
}

test "the database refuses a write that makes or loses a bag" {
  with_catalog(() => {
    ann = add_grower("ann", "2027-03-10")
    _ = ann.settle("received", add_lot("A", urea, 20).int_at("shipments.0.id"), 5)
    expect not is_refused("update lot set bags = 21")
    expect is_refused("update lot set bags = 19")
    expect is_refused("update shipment set bags = bags + 2, in_transit = in_transit + 2")
    expect is_refused("update shipment set in_transit = in_transit - 1")
    expect is_refused("update stock set on_hand = on_hand + 1")
    expect is_refused("update stock set sold = sold + 1")
    expect is_refused("delete from entry")
  })
}

fn set_up_cooperative(name: Str) -> Customer {
  store = add_grower(name, "2027-03-10")
  _ = add_lot("lot for {name}", urea, 30)
  id = store.clerk.get(store.path("shipments")).int_at("items.0.id")
  expect store.settle("received", id, 10).status() == 201
  _ = store.void(store.record("sold", urea, 1))
  for kind in ["sold", "damaged"] { _ = store.record(kind, urea, 2) }

  // If it were left short, the next one's lot would rightly reach it too, and look like a leak.
  _ = store.record("brought_in", urea, 100)
  Customer {
    people: [store.clerk],
    staff: [office()],
    staff_only: [
      "POST /cooperatives",
      "PUT /cooperatives/:id",
      "PUT /cooperatives/:cooperative/areas/:crop",
      "/accounts/*",
      "/lots/*",
      "/shipments/*",
      "/transfers",
      "/coverage",
      "/spare-bags",
    ],
    refused: [
      (store.clerk, "POST PUT PATCH DELETE /* except /cooperatives/:cooperative/entries/*"),
    ],
  }
}

// This finds each route by itself, and fails if one clerk can see or change another's records.
test "each route keeps cooperatives apart" {
  set_time_limit(5m)
  access_test.run(with_catalog, set_up_cooperative, [
    :shared("/valleys/*"),
    :shared("/products/*"),
    :shared("/crops/*"),
    :shared_reply("GET /cooperatives"),
    :shared_input("POST /cooperatives/:cooperative/entries", "product_id"),
  ])
}
