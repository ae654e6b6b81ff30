// Runs the same actions on the server and on the plain district of model.tests, and compares them.
// The runs here mix every kind of action. A subject's own file has those that aim at its rules.
import json { Json }
import time
import server/scenarios { Reply, TestClient }
import ../main
import ../model {
  Area, Crop, District, Element, Entry, Grower, Kind, Product, Announcement, Tenths, later,
}
import ../samples { march }
import ./districts { dap, maize, urea, with_catalog }
import ./requests {
  Store, add_lot, add_store, add_valley, amend, announce, announced, change_valley, let_days_pass,
  next_season, nitrogen, office, outcome, preview_lot, product, put, read, recall, restore,
  transfer,
}

with main

// Few and small, so that actions often meet, and needs are often filled.
pub type ValleyId = Int where 1 <= it <= 3
pub type ProductId = Int where 1 <= it <= 2
pub type CropId = Int where 1 <= it <= 2
pub type Few = Int where 1 <= it <= 12
pub type Count = Int where 0 <= it <= 12
pub type Days = Int where 0 <= it <= 4
pub type PlantsIn = Int where -2 <= it <= 14
pub type ComesIn = Int where -1 <= it <= 10
pub type Season = Int where 0 <= it <= 3
pub type Quarters = Int where 0 <= it <= 12  // of a hectare

pub data Site { valley_id: ValleyId, travel_days: Days, maize: Quarters, beans: Quarters }
type Sites = List<Site> where 2 <= it.size <= 4

// A u8 picks one of the cooperatives, announcements, lots, shipments or entries that there are by
// then.
pub type Action =
  | lot(ProductId, Few, Element?)
  | announce(ProductId, Few, ComesIn)
  | amend(u8, Count?, ComesIn?)
  | announced_lot(u8, Few, Element?)
  | divide_rest(u8, Element?)
  | recount(u8, Count)
  | bring_in(u8, ProductId, Few)
  | take_out(u8, ProductId, Few, is_sale: Bool)
  | sell_in(Season, u8, ProductId, Few)
  | settle(u8, Few, is_lost: Bool)
  | void(u8)
  | recall(u8)
  | restore(u8)
  | transfer(u8, ProductId, Few, Element?)
  | correct(Correction)
  | move(u8, ValleyId, Days, new_season: Bool?)
  | next_season(ValleyId, PlantsIn)
  | two_days_pass

pub type Correction =
  | label(ProductId, Blend)
  | maize(nitrogen: Count, phosphorus: Count)
  | area(u8, CropId, Quarters)
  | date(ValleyId, PlantsIn, new_season: Bool?)
  | new_site(Site)

pub table Blend   | bag_kg: Int | nitrogen: Tenths | phosphorus: Tenths {
  sulphate        | 25          | 20.6             | 0
  triple_super    | 50          | 0                | 46
  balanced        | 40          | 20               | 20
  mostly_nitrogen | 50          | 23               | 10.5
}

// The two are compared after each action, so a long run also tries the shorter ones in it.
type Actions = List<Action> where 16 <= it.size <= 24

// The plain district, with the server's clerk for each of its growers, and reply for each entry.
pub data Both { plain: District, stores: List<Store> = [], entries: List<Reply> = [] }

pub fn Both.new(plants_in: [PlantsIn; 3]) -> Both {
  beans = `{"name":"Beans","nitrogen_kg_per_ha":10.5,"phosphorus_kg_per_ha":30.1}`
  expect office().post("/crops", beans).status() == 201
  for at, days in plants_in { expect add_valley("valley {at + 1}", days) == at + 1 }

  Both { plain: model.with_catalog(march(1), plants_in.map(days => later(march(1), days))) }
}

pub fn Both.add_site(edit self, site: Site) {
  @stores.push(add_store("store {@stores.size + 1}", site.valley_id, site.travel_days))
  @plain.growers.push(Grower {
    valley_id: site.valley_id,
    travel_days: site.travel_days,
    hectares: [none, none],
  })

  for at, quarters in [site.maize, site.beans] {
    if quarters > 0 { @set_area(@stores.size, at + 1, quarters) }
  }
}

fn Both.set_area(edit self, id: Int, crop_id: Int, quarters: Quarters) {
  hectares = Area.units(quarters * 25)
  @plain.growers[id - 1].hectares[crop_id - 1] = hectares
  put("/cooperatives/{id}/areas/{crop_id}", json.object().put("hectares", hectares).finish())
}

fn day_of(date: time.Date) -> Int { time.days_between(march(1), date) }

fn pick_id(pick: u8, count: Size) -> Int? {
  if count == 0 { none } else { pick % count + 1 }
}

fn Both.store_id(self, pick: u8) -> Int { pick % @stores.size + 1 }

// Expects a division's reply to list the shipments that it adds to the model.
pub fn Both.expect_sent(edit self, reply: Reply, divide: fn(edit District) -> Text) {
  earlier = @plain.trucks.size
  expect outcome(reply) == divide(edit @plain)
  if outcome(reply) == "done" {
    expect read<model.Truck>(reply, "shipments") == @plain.trucks[earlier..]
  }
}

// Previews a lot, and then enters it.
fn Both.add_lot(edit self, product_id: Int, bags: Int, by: Element?, of: Int?) {
  preview = preview_lot(product_id, bags, by, of)
  reply = add_lot("lot {@plain.lots.size + 1}", product_id, bags, by, of)
  @expect_sent(reply, plain => plain.add_lot(product_id, bags, by, of))
  expect outcome(preview) == outcome(reply)
  if outcome(preview) == "done" {
    expect read<model.Share>(preview, "allocations") == read<model.Share>(reply, "shipments")
  }
}

fn Both.expect_shown(self, reply: Reply, announcement_id: Int) {
  if outcome(reply) == "done" {
    expect json.decode<model.Notice>(reply.body) == @plain.notices()[announcement_id - 1]
  }
}

fn Both.record(edit self, entry: Entry) {
  store = @stores[entry.grower_id - 1]
  product_id: Int? = if entry.truck_id is none { entry.product_id } else { none }
  reply = store.record(entry.kind.name, product_id, entry.bags, entry.truck_id, entry.season)
  expect outcome(reply) == @plain.record(entry)
  if outcome(reply) == "done" {
    expect @plain.entries[@entries.size].season == reply.int_at("season")
    @entries.push(reply)
  }
}

fn Both.correct(edit self, correction: Correction) {
  match correction {
    :label(id, blend) => {
      @plain.products[id - 1] = Product {
        bag_kg: blend.bag_kg,
        percent: [blend.nitrogen, blend.phosphorus],
      }

      put(
        "/products/{id}",
        product("product {id}", "{blend.nitrogen}", "{blend.phosphorus}", blend.bag_kg),
      )
    }
    :maize(nitrogen, phosphorus) => {
      kg_per_ha = [Tenths.units(nitrogen * 115), Tenths.units(phosphorus * 115)]
      @plain.crops[maize - 1] = Crop { kg_per_ha }
      crop = json.object()
        .put("name", "Maize")
        .put("nitrogen_kg_per_ha", kg_per_ha[0])
        .put("phosphorus_kg_per_ha", kg_per_ha[1])
      put("/crops/{maize}", crop.finish())
    }
    :area(pick, crop_id, quarters) => @set_area(@store_id(pick), crop_id, quarters)
    :date(id, days, new_season) => {
      date = later(@plain.today, days)
      reply = change_valley(id, "valley {id}", day_of(date), new_season)
      expect outcome(reply) == @plain.change_date(id, date, new_season)
    }
    :new_site(site) => @add_site(site)
  }
}

pub fn Both.act(edit self, action: Action) {
  match action {
    :lot(product_id, bags, by) => @add_lot(product_id, bags, by, none)
    :announce(product_id, bags, days) => {
      expected_on = later(@plain.today, days)
      reference = "letter {@plain.announcements.size + 1}"
      reply = announce(reference, product_id, bags, day_of(expected_on))
      expect outcome(reply) == @plain.announce(Announcement { product_id, bags, expected_on })
      @expect_shown(reply, @plain.announcements.size)
    }
    :amend(pick, bags, days) => {
      id = pick_id(pick, @plain.announcements.size) else return
      date = days.map(count => later(@plain.today, count))
      reply = amend(id, bags, date.map(new => day_of(new)))
      if bags is none and days is none {
        expect reply.status() == 400
        return
      }

      expect outcome(reply) == @plain.amend(id, bags, date)
      @expect_shown(reply, id)
    }
    :announced_lot(pick, bags, by) => {
      id = pick_id(pick, @plain.announcements.size) else return
      @add_lot(@plain.announcements[id - 1].product_id, bags, by, id)
    }
    :divide_rest(pick, by) => {
      id = pick_id(pick, @plain.lots.size) else return
      query = if by is some(nutrient) { "?nutrient={nutrient.name}" } else { "" }
      reply = office().post("/lots/{id}/divide{query}", "")
      @expect_sent(reply, plain => plain.divide_rest(id, by))
    }
    :recount(pick, bags) => {
      id = pick_id(pick, @plain.lots.size) else return
      reply = office().patch("/lots/{id}", json.object().put("bags", bags).finish())
      expect outcome(reply) == @plain.recount(id, bags)
    }
    :bring_in(pick, product_id, bags) =>
      @record(Entry { grower_id: @store_id(pick), kind: :brought_in, product_id, bags })
    :take_out(pick, product_id, bags, is_sale) => {
      kind = if is_sale { Kind.sold } else { :damaged }
      @record(Entry { grower_id: @store_id(pick), kind, product_id, bags })
    }
    :sell_in(season, pick, product_id, bags) =>
      @record(Entry { grower_id: @store_id(pick), kind: :sold, product_id, bags, season })
    :settle(pick, bags, is_lost) => {
      truck_id = pick_id(pick, @plain.trucks.size) else return
      model.Truck { cooperative_id: grower_id, product_id, .. } = @plain.trucks[truck_id - 1]
      kind = if is_lost { Kind.lost } else { :received }
      @record(Entry { grower_id, kind, product_id, truck_id, bags })
    }
    :void(pick) => {
      id = pick_id(pick, @entries.size) else return
      reply = @stores[@plain.entries[id - 1].grower_id - 1].void(@entries[id - 1])
      expect outcome(reply) == @plain.void(id)
    }
    :recall(pick) => {
      id = pick_id(pick, @plain.trucks.size) else return
      expect outcome(recall(id)) == @plain.recall(id)
    }
    :restore(pick) => {
      id = pick_id(pick, @plain.trucks.size) else return
      reply = restore(id)
      expect outcome(reply) == @plain.restore(id)
      if outcome(reply) == "done" {
        expect json.decode<model.Truck>(reply.body) == @plain.trucks[id - 1]
      }
    }
    :transfer(pick, product_id, bags, by) => {
      id = @store_id(pick)
      reply = transfer(@stores[id - 1], product_id, bags, by)
      @expect_sent(reply, plain => plain.transfer(id, product_id, bags, by))
    }
    :correct(correction) => @correct(correction)
    :move(pick, valley_id, travel_days, new_season) => {
      id = @store_id(pick)
      reply = @stores[id - 1].move(valley_id, new_season, travel_days)
      expect outcome(reply) == @plain.move(id, valley_id, travel_days, new_season)
    }
    :next_season(id, days) => {
      date = later(@plain.today, days)
      expect outcome(next_season(id, day_of(date))) == @plain.start_season(id, date)
    }
    :two_days_pass => {
      let_days_pass(2)
      @plain.today = later(@plain.today, 2)
    }
  }
}

pub fn Both.expect_same_reports(self) {
  expect read<model.ValleyReport>(office().get("/coverage"), "valleys") == @plain.coverage()
  spare_bags = office().get("/spare-bags")
  expect read<model.Advice>(spare_bags, "transfers") == @plain.advise()
  expect read<model.LotAdvice>(spare_bags, "lots") == @plain.advise_on_lots()
  expect read<model.Notice>(announced(), "items").reversed() == @plain.notices()
}

data Held is Json { product_id: Int, on_hand: Int, sold: Int }

fn Both.expect_listed(self, reader: TestClient, path: Str, trucks: [model.Truck]) {
  expect read<model.Truck>(reader.get(path), "items").reversed() == trucks
  for is_late in [true, false] {
    expect read<model.Truck>(reader.get("{path}?is_late={is_late}"), "items").reversed()
      == trucks.filter(truck => (@plain.late_on(truck) > 0) == is_late)
  }
}

pub fn Both.expect_same_records(self) {
  expect read<model.Lot>(office().get("/lots"), "items") == @plain.lots.reversed()
  @expect_listed(office(), "/shipments", @plain.trucks)
  for store in @stores {
    own = @plain.trucks.filter(
      truck => truck.cooperative_id == store.id or truck.giver_id == store.id
    )
    @expect_listed(store.clerk, store.path("shipments"), own)

    stock = read<Held>(store.clerk.get(store.path("stock")), "items")
    for product_id in [urea, dap] {
      held = stock.filter(each => each.product_id == product_id)
      expect held.sum(each => each.on_hand) == @plain.on_hand(store.id, product_id)
      expect held.sum(each => each.sold) == @plain.sold(store.id, product_id)
    }
  }
}

// Whether the officer says that sales go on counting.
fn Action.keeps_sales(self) -> Bool {
  match self {
    :move(_, _, _, new_season) | :correct(:date(_, _, new_season)) => new_season == false
    else => false
  }
}

pub fn compare(plants_in: [PlantsIn; 3], sites: [Site], actions: [Action]) {
  with_catalog(() => {
    var both = Both.new(plants_in)
    for site in sites { both.add_site(site) }

    // Even a short run then has bags on the road, and some to spare.
    opening: List<Action> = [:bring_in(0, urea, 12), :bring_in(0, dap, 6), :lot(urea, 7, none)]
    for action in opening + actions {
      planted = both.plain.grower_ids().filter(id => both.plain.has_planted(id))
      both.act(action)
      both.expect_same_reports()

      // However a cooperative gets its next planting, the last one's sales don't cover it unasked.
      replanting = planted.filter(id => not both.plain.has_planted(id))
      expect action.keeps_sales() or not replanting.any(id => both.plain.has_sales(id))
    }

    both.expect_same_records()
  })
}

test "the server agrees with a plain district" (
  plants_in: [PlantsIn; 3],
  sites: Sites,
  actions: Actions,
) {
  set_time_limit(5m)
  compare(plants_in, sites, actions)
}

// Generated runs seldom go this deep, so this one has each action work on what the others left.
test "the server agrees with a plain district through a busy season" {
  sites = [
    Site { valley_id: 1, travel_days: 1, maize: 4, beans: 0 },
    Site { valley_id: 2, travel_days: 3, maize: 8, beans: 5 },
    Site { valley_id: 3, travel_days: 0, maize: 12, beans: 12 },
    Site { valley_id: 3, travel_days: 4, maize: 6, beans: 0 },
  ]

  compare([1, 6, 11], sites, [
    :settle(0, 2, is_lost: false),
    :settle(1, 1, is_lost: true),
    :take_out(0, urea, 3, is_sale: true),
    :take_out(1, urea, 1, is_sale: true),
    :take_out(0, dap, 1, is_sale: false),
    :transfer(0, dap, 2, :nitrogen),
    :void(3),
    :recall(1),
    :recount(0, 12),
    :move(3, 2, 2, new_season: none),
    :divide_rest(0, none),
    :two_days_pass,
    :lot(dap, 12, none),
    :lot(dap, 12, none),
    :divide_rest(2, :nitrogen),
    :correct(:label(urea, :mostly_nitrogen)),
    :correct(:maize(12, 9)),
    :correct(:new_site(Site { valley_id: 3, travel_days: 2, maize: 3, beans: 1 })),
    :transfer(0, urea, 4, :phosphorus),
    :recall(4),
    :next_season(1, 14),
    :take_out(0, urea, 2, is_sale: true),
    :void(4),
    :correct(:area(0, maize, 12)),
    :correct(:date(2, -1, new_season: none)),
    :transfer(1, urea, 1, none),
    :lot(urea, 12, none),
    :bring_in(3, dap, 2),
    :take_out(3, dap, 2, is_sale: true),
    :correct(:label(dap, :balanced)),
    :next_season(2, 9),
    :lot(dap, 5, none),
    :lot(urea, 9, :phosphorus),
    :correct(:new_site(Site { valley_id: 2, travel_days: 0, maize: 0, beans: 0 })),
    :correct(:new_site(Site { valley_id: 3, travel_days: 0, maize: 0, beans: 0 })),
    :move(5, 3, 0, new_season: none),
    :bring_in(5, urea, 4),
    :transfer(5, urea, 1, none),
    :correct(:area(5, 2, 0)),
  ])
}

test "the server agrees with a plain district through a season of announced lots" {
  sites = [
    Site { valley_id: 1, travel_days: 1, maize: 8, beans: 0 },
    Site { valley_id: 2, travel_days: 2, maize: 12, beans: 5 },
    Site { valley_id: 3, travel_days: 0, maize: 12, beans: 12 },
    Site { valley_id: 3, travel_days: 4, maize: 10, beans: 0 },
  ]

  compare([1, 7, 13], sites, [
    :announce(urea, 12, 3),
    :announce(dap, 9, 10),
    :announce(urea, 6, 10),
    :lot(dap, 4, :nitrogen),
    :transfer(0, urea, 2, none),
    :announced_lot(0, 5, none),
    :recall(1),
    :divide_rest(0, none),
    :two_days_pass,
    :correct(:label(dap, :mostly_nitrogen)),
    :correct(:maize(12, 9)),
    :recount(2, 9),
    :move(3, 2, 1, new_season: none),
    :two_days_pass,
    :amend(0, 11, none),
    :transfer(0, dap, 3, :phosphorus),
    :amend(0, none, 0),
    :correct(:date(2, 14, new_season: none)),
    :next_season(1, 14),
    :announced_lot(1, 12, :phosphorus),
    :amend(2, 0, none),
    :divide_rest(2, none),
    :amend(2, 12, 9),
    :lot(urea, 12, none),
    :announced_lot(2, 8, none),
  ])
}
