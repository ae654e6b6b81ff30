// When a season starts, and which one a sale counts in.
import tasks
import server/scenarios { Reply }
import ../main
import ./comparison { Action, Both, ProductId, Season, Site, ValleyId, compare }
import ./districts {
  add_grower, dap, high_valley, low_valley, maize, urea, void_fords_sale, with_catalog,
  with_three_valleys, with_two_valleys,
}
import ./requests {
  Store, add_lot, change_valley, let_days_pass, next_season, nitrogen, office, on_day, outcome,
  preview_lot, shares, valley_details,
}

with main

// ## A valley's next season

test "in a valley's next season its unsold bags count, and last season's sales don't" {
  with_catalog(() => {
    (low, high) = (add_grower("low", -1), add_grower("high", 0))
    _ = (low.record("brought_in", urea, 20), low.record("sold", urea, 13))
    _ = (high.record("brought_in", urea, 20), high.record("sold", urea, 20))
    mistake = low.record("sold", urea, 2)

    expect next_season(2, 184).text_at("code") == "not_planted"
    expect next_season(1, -1).text_at("field") == "plants_on"
    expect next_season(1, 184).text_at("plants_on") == on_day(184)
    expect next_season(1, 184).text_at("code") == "not_planted"
    expect low.stock() == (5, 0) and high.stock() == (0, 20)

    expect low.record("sold", urea, 3).status() == 201 and low.void(mistake).status() == 200
    expect low.stock() == (4, 3)
    expect shares(add_lot("A", urea, 20)) == [(low.id, 13)]
  })
}

// ## A valley's next date

// Ford, which plants on day 5, has brought in 20 bags of urea and sold them. The scene gets that
// sale.
fn with_ford_sold_out(scene: fn(Store, Store, Store, Reply)) {
  with_three_valleys(travel_days: 3, (ford, mill, ridge) => {
    expect ford.record("brought_in", urea, 20).status() == 201
    scene(ford, mill, ridge, ford.record("sold", urea, 20))
  })
}

test "a valley that has planted and has sales gets no new date until the officer says if they count" {
  with_ford_sold_out((ford, mill, ridge, _) => {
    let_days_pass(6)
    earlier = office().get("/valleys").body
    unclear = change_valley(1, "Lower", 106)
    expect unclear.status() == 409 and unclear.text_at("code") == "season_unclear"
    expect unclear.text_at("error").contains("new_season")
    null = `{"name":"Lower","plants_on":"` + on_day(106) + `","new_season":null}`
    expect outcome(office().put("/valleys/1", null)) == "season_unclear"
    expect office().get("/valleys").body == earlier

    changed = change_valley(1, "Lower", 106, new_season: true)
    expect changed.status() == 200 and changed.text_at("name") == "Lower"
    expect changed.text_at("plants_on") == on_day(106) and nitrogen("percent", valley: 2) == "0.0"
    expect shares(preview_lot(urea, 30), "allocations")
      == [(ford.id, 10), (mill.id, 10), (ridge.id, 10)]

    again = change_valley(1, "Lower", 106, new_season: true)
    expect again.status() == 400 and again.text_at("field") == "new_season"
    expect again.text_at("error").contains("it needs a change from a date that has passed")
  })
}

test "a postponed planting keeps its sales, and only a date that has passed is asked about" {
  with_ford_sold_out((_, _, _, _) => {
    let_days_pass(5)
    expect outcome(change_valley(1, "Low", 8, new_season: true)) == "new_season"
    expect change_valley(1, "Low", 8).status() == 200

    let_days_pass(5)
    expect outcome(change_valley(1, "Low", 9, new_season: true)) == "new_season"
    expect change_valley(1, "Low", 9).status() == 200
    expect outcome(change_valley(1, "Low", 10)) == "season_unclear"
    expect change_valley(1, "Low", 10, new_season: false).status() == 200
    expect nitrogen("percent") == "100.0"

    let_days_pass(11)
    expect change_valley(2, "Mid", 30).status() == 200
  })
}

test "a new date starts a season only if the change is made" {
  with_ford_sold_out((ford, _, _, _) => {
    let_days_pass(6)
    expect change_valley(1, "Mid", 106, new_season: true).status() == 409
    expect change_valley(9, "Low", 106, new_season: true).status() == 404
    body = valley_details("Top", 106, new_season: true)
    expect outcome(office().post("/valleys", body)) == "new_season"
    expect ford.stock() == (0, 20)
  })
}

test "of two new dates and a sale at once, one starts a season, and the sale counts only in its own" {
  with_ford_sold_out((ford, _, _, _) => {
    _ = ford.record("brought_in", urea, 3)
    let_days_pass(6)
    replies = tasks.map_index(3, i => {
      if i == 0 {
        ford.record("sold", urea, 3)
      } else {
        change_valley(1, "Low", 106, new_season: true)
      }
    })

    expect replies.map(reply => reply.status()).sorted() == [200, 201, 400]
    expect ford.stock() == (0, if replies[0].int_at("season") == 2 { 3 } else { 0 })
  })
}

// Perhaps a sale, and then a new date for a valley, which is often within a day of today.
type Near = Int where -2 <= it <= 2
data Redating { seller: u8?, valley_id: ValleyId, days: Near, new_season: Bool?, waits: Bool }

fn Redating.actions(self) -> List<Action> {
  var actions = List<Action>()
  if @seller is some(pick) {
    actions.push(:bring_in(pick, dap, 3))
    actions.push(:take_out(pick, dap, 2, is_sale: true))
  }

  actions.push(:correct(:date(@valley_id, @days, new_season: @new_season)))
  if @waits { actions.push(:two_days_pass) }
  actions
}

test "a valley takes its sales to a new planting only if the officer said so" (
  redatings: [Redating; 6],
) {
  set_time_limit(5m)
  site = Site { valley_id: 1, travel_days: 0, maize: 12, beans: 0 }
  sites = [site, site, Site { ..site, valley_id: 2 }]
  compare([-1, 0, -2], sites, redatings.flat_map(each => each.actions()))
}

// ## Moving a cooperative

test "a cooperative that has sales isn't moved until the officer says whether they count" {
  with_two_valleys((ford, ridge) => {
    unclear = ford.move(high_valley)
    expect unclear.status() == 409 and unclear.text_at("code") == "season_unclear"
    expect unclear.text_at("error").contains("new_season")
    expect office().get("/cooperatives").int_at("items.0.valley_id") == low_valley

    expect ford.move(low_valley).text_at("name") == "store 1"
    expect ridge.move(low_valley).int_at("valley_id") == low_valley
  })
}

test "a move can start a season for that cooperative, once" {
  with_two_valleys((ford, ridge) => {
    expect ford.move(high_valley, new_season: true).status() == 200 and ford.stock() == (0, 0)
    expect shares(add_lot("A", urea, 20)) == [(ford.id, 10), (ridge.id, 10)]

    again = ford.move(high_valley, new_season: true)
    expect again.status() == 400 and again.text_at("field") == "new_season"
    expect again.text_at("error").contains("it needs a change of valley")
    expect office().post(void_fords_sale, "").status() == 200 and ford.stock() == (20, 0)
  })
}

test "a move that's a correction keeps the cooperative's sales" {
  with_two_valleys((ford, _) => {
    expect ford.move(high_valley, new_season: false).status() == 200
    expect office().get("/coverage").json_at("valleys.1.cooperatives.0.nitrogen.percent") == "100.0"
  })
}

test "a move's new season starts only if the move is made" {
  with_two_valleys((ford, _) => {
    body = `{"name":"Ridge","valley_id":2,"travel_days":1,"new_season":true}`
    expect office().put("/cooperatives/{ford.id}", body).status() == 409
    expect office().put("/cooperatives/9", body).status() == 404
    expect office().post("/cooperatives", body).text_at("field") == "new_season"
    expect ford.move(9, new_season: true).text_at("field") == "valley_id"
    expect ford.stock() == (0, 20)
  })
}

test "moving back doesn't undo a new season, but the sale can be entered again in it" {
  with_three_valleys(travel_days: 3, (_, mill, _) => {
    _ = mill.record("brought_in", urea, 20)
    sale = mill.record("sold", urea, 20)
    expect mill.move(3, new_season: true, travel_days: 3).status() == 200
    expect mill.move(2, travel_days: 3).status() == 200 and nitrogen("percent", valley: 1) == "0.0"

    expect mill.void(sale).status() == 200
    unclear = mill.record("sold", urea, 20)
    expect unclear.status() == 409 and unclear.text_at("code") == "season_unclear"
    expect mill.record("sold", urea, 20, season: 2).status() == 201
    expect nitrogen("percent", valley: 1) == "100.0"
  })
}

test "of two moves and a sale at once, one starts a season, and the sale counts only in its own" {
  with_two_valleys((ford, _) => {
    _ = ford.record("brought_in", urea, 3)
    replies = tasks.map_index(3, i => {
      if i == 0 { ford.record("sold", urea, 3) } else { ford.move(high_valley, new_season: true) }
    })

    expect replies.map(reply => reply.status()).sorted() == [200, 201, 400]
    expect ford.stock() == (0, if replies[0].int_at("season") == 2 { 3 } else { 0 })
  })
}

// Up to two sales, perhaps a void or a valley's next season, and then a move.
data Round {
  store: u8,
  sales: [ProductId?; 2],
  voided: u8?,
  restarted: ValleyId?,
  to: ValleyId,
  new_season: Bool?,
}

fn Round.actions(self) -> List<Action> {
  var actions = List<Action>()
  for sale in @sales {
    product_id = sale else continue
    actions.push(:bring_in(@store, product_id, 3))
    actions.push(:take_out(@store, product_id, 2, is_sale: true))
  }

  if @voided is some(pick) { actions.push(:void(pick)) }
  if @restarted is some(valley_id) { actions.push(:next_season(valley_id, 9)) }
  actions.push(:move(@store, @to, 1, new_season: @new_season))
  actions
}

// Few of the moves in comparison.tests are of a cooperative that has sold anything.
test "sales follow a cooperative to another valley only if the officer said so" (
  rounds: [Round; 4],
) {
  set_time_limit(5m)
  site = Site { valley_id: 1, travel_days: 1, maize: 12, beans: 0 }
  sites = [site, site, Site { ..site, valley_id: 3 }]
  compare([-1, -2, 9], sites, rounds.flat_map(round => round.actions()))
}

// ## A sale's season

test "a sale that's corrected after its season has ended stays in that season" {
  with_ford_sold_out((ford, mill, ridge, sale) => {
    let_days_pass(6)
    expect next_season(1, 36).status() == 200 and ford.void(sale).status() == 200
    unclear = ford.record("sold", urea, 19)
    expect unclear.status() == 409 and unclear.text_at("code") == "season_unclear"
    expect unclear.text_at("error").contains("set season")
      and unclear.text_at("error").contains("current one is 2")
    expect ford.stock() == (20, 0)

    corrected = ford.record("sold", urea, 19, season: 1)
    expect corrected.status() == 201 and corrected.int_at("season") == 1
    expect ford.stock() == (1, 0) and nitrogen("percent", valley: 1) == "5.0"
    expect shares(preview_lot(urea, 30), "allocations")
      == [(ford.id, 9), (mill.id, 11), (ridge.id, 10)]

    last = ford.record("sold", urea, 1)
    expect last.status() == 201 and last.int_at("season") == 2
    expect nitrogen("percent", valley: 1) == "5.0"
  })
}

test "a sale may name any season so far, and an earlier one's counts for nothing now" {
  with_three_valleys(travel_days: 3, (ford, _, _) => {
    _ = ford.record("brought_in", urea, 20)
    let_days_pass(6)
    expect next_season(1, 36).status() == 200
    expect ford.record("sold", urea, 5, season: 1).status() == 201
    expect ford.stock() == (15, 0) and nitrogen("percent", valley: 1) == "75.0"
    too_many = ford.record("sold", urea, 16, season: 1)
    expect too_many.status() == 409 and too_many.text_at("code") == "not_on_hand"
    expect outcome(ford.record("sold", dap, 1, season: 1)) == "not_on_hand"

    for (season, kind) in [(0, "sold"), (3, "sold"), (2, "damaged"), (1, "brought_in")] {
      refused = ford.record(kind, urea, 1, season: season)
      expect refused.status() == 400 and refused.text_at("field") == "season"
    }

    sale = ford.record("sold", urea, 5, season: 2)
    expect ford.stock() == (10, 5) and ford.void(sale).status() == 200
    expect ford.record("sold", urea, 4).status() == 201
  })
}

test "only a sale that's made, and gives its season, ends the asking" {
  with_ford_sold_out((ford, _, _, sale) => {
    let_days_pass(6)
    _ = (next_season(1, 6), ford.void(sale), ford.record("brought_in", dap, 1))
    expect outcome(ford.record("sold", dap, 1)) == "done"
    expect outcome(ford.record("damaged", urea, 1)) == "done"
    expect outcome(ford.record("sold", urea, 20, season: 1)) == "not_on_hand"

    let_days_pass(1)
    expect next_season(1, 36).status() == 200
    null = `{"kind":"sold","product_id":1,"bags":1,"season":null}`
    expect outcome(office().post(ford.path("entries"), null)) == "season_unclear"
    expect ford.record("sold", urea, 1, season: 3).status() == 201
    expect office().post(ford.path("entries"), null).int_at("season") == 3
    expect ford.stock() == (17, 2)
  })
}

test "one sale with its season ends the asking, however many were voided" {
  with_three_valleys(travel_days: 3, (ford, _, _) => {
    _ = ford.record("brought_in", urea, 20)
    sales = [8, 12].map(bags => ford.record("sold", urea, bags))
    let_days_pass(6)
    expect next_season(1, 36).status() == 200
    for sale in sales { expect ford.void(sale).status() == 200 }

    // It's asked before its bags are counted, and it has only 20.
    unclear = ford.record("sold", urea, 21)
    expect unclear.status() == 409 and unclear.text_at("code") == "season_unclear"
    damage = `{"kind":"damaged","product_id":1,"bags":1,"season":null}`
    expect ford.clerk.post(ford.path("entries"), damage).status() == 201
    expect ford.record("sold", urea, 7, season: 1).status() == 201

    last = ford.record("sold", urea, 11)
    expect last.status() == 201 and last.int_at("season") == 2
    expect ford.stock() == (1, 11) and nitrogen("percent", valley: 1) == "60.0"
  })
}

test "a correction that races its void never counts in the new season" {
  with_ford_sold_out((ford, _, _, sale) => {
    let_days_pass(6)
    _ = next_season(1, 36)
    replies = simulate(only: [], () => {
      tasks.map_index(2, i => if i == 0 { ford.void(sale) } else { ford.record("sold", urea, 19) })
    })

    expect outcome(replies[0]) == "done" and outcome(replies[1]) is "not_on_hand" | "season_unclear"
    expect ford.stock() == (20, 0)
  })
}

type Back = Int where 1 <= it <= 5  // from the latest entry

// What two neighbors' clerks and the officer may do about sales, once a second season has begun.
type Bookkeeping =
  | sell(is_neighbor: Bool, ProductId, Season?)
  | damage(ProductId)
  | void(Back)
  | new_season(ValleyId)

fn Both.keep_books(edit self, step: Bookkeeping) {
  @act(match step {
    :sell(is_neighbor, product_id, season) => {
      pick: u8 = if is_neighbor { 1 } else { 0 }
      if season is some(number) {
        :sell_in(number, pick, product_id, 1)
      } else {
        :take_out(pick, product_id, 1, is_sale: true)
      }
    }
    :damage(product_id) => :take_out(0, product_id, 1, is_sale: false)
    :void(back) => :void(u8(@entries.size - back))
    :new_season(valley_id) => :move(0, valley_id, 1, new_season: true)
  })
}

// Few of the voids in comparison.tests are of a sale whose season has ended.
test "a sale counts only in its own season, however it's corrected" (steps: [Bookkeeping; 16]) {
  set_time_limit(5m)
  with_catalog(() => {
    var both = Both.new([-1, 9, 9])
    for _ in 0..2 {
      both.add_site(Site { valley_id: 1, travel_days: 1, maize: 12, beans: 0 })
    }

    stocks: List<(u8, ProductId)> = [(1, dap), (1, urea), (0, dap), (0, urea)]
    for (pick, product_id) in stocks { both.act(:bring_in(pick, product_id, 5)) }

    for (pick, product_id) in stocks { both.act(:take_out(pick, product_id, 2, is_sale: true)) }

    both.act(:next_season(1, 9))
    for step in steps {
      both.keep_books(step)
      both.expect_same_reports()
    }

    both.expect_same_records()
  })
}
