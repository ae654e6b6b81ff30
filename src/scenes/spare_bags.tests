// Bags that could help elsewhere: a cooperative's unsold ones, and those at the depot.
import tasks
import ../main
import ../model
import ./comparison { Action, Blend, Both, ComesIn, Few, ProductId, Quarters, Site }
import ./districts { add_grower, dap, maize, urea, with_catalog, with_three_valleys }
import ./requests {
  Store, add_lot, add_store, announce, let_days_pass, next_season, nitrogen, office, on_day,
  preview_lot, product, put, read, recall, refusal_to_restore, restore, shares, transfer,
}

with main

// ## Suggestions and transfers

test "the officer sees unsold bags while they could still help a later valley" {
  with_catalog(() => {
    (low, high) = (add_grower("low", 0), add_grower("high", 5))
    _ = (low.record("brought_in", urea, 18), low.record("sold", urea, 11))
    expect office().get("/spare-bags").json_at("transfers") == "[]"

    let_days_pass(1)
    report = office().get("/spare-bags")
    expect shares(report, "transfers") == [(low.id, 7)]
    expect shares(report, "transfers.0.allocations") == [(high.id, 7)]
    expect report.text_at("transfers.0.allocations.0.due_on") == on_day(5)

    let_days_pass(1)
    expect office().get("/spare-bags").json_at("transfers") == "[]"
  })
}

test "transferred bags leave their giver at once, and go to the least covered" {
  with_catalog(() => {
    low = add_grower("low", -9)
    (mid, high) = (add_grower("mid", 9), add_grower("high", 19))
    _ = (low.record("brought_in", urea, 12), mid.record("brought_in", urea, 6))
    expect transfer(low, urea, 13).text_at("code") == "not_spare"
    expect transfer(low, dap, 1).text_at("code") == "not_spare"
    expect transfer(mid, urea, 1).text_at("code") == "not_spare"
    expect transfer(Store { ..low, id: 9 }, urea, 1).text_at("field") == "cooperative_id"

    sent = transfer(low, urea, 10)
    expect shares(sent) == [(mid.id, 2), (high.id, 8)]
    expect low.record("sold", urea, 3).text_at("code") == "not_on_hand"
    expect nitrogen("percent") == "10.0" and nitrogen("percent", valley: 2) == "40.0"
    expect low.clerk.get(low.path("shipments")).int_at("items.size") == 2

    id = sent.int_at("shipments.1.id")
    expect low.record("received", bags: 1, shipment_id: id).text_at("field") == "shipment_id"
    expect high.record("received", bags: 5, shipment_id: id).status() == 201
      and recall(id).status() == 200
    expect low.stock() == (5, 0) and high.stock() == (5, 0)
  })
}

test "spare bags that nobody can use in time stay where they are" {
  with_catalog(() => {
    low = add_grower("low", -9)
    _ = (low.record("brought_in", urea, 30), add_grower("too soon", 3))
    expect transfer(low, urea, 30).text_at("code") == "no_receiver"

    high = add_grower("high", 4)
    expect shares(transfer(low, urea, 30)) == [(high.id, 20)] and low.stock() == (10, 0)
  })
}

test "two products with one label are suggested and transferred apart" {
  with_three_valleys(travel_days: 3, (ford, mill, ridge) => {
    twin = office().post("/products", product("Other urea", "46", "0")).int_at("id")
    _ = (ford.record("brought_in", urea, 12), ford.record("brought_in", twin, 30))
    _ = mill.record("brought_in", urea, 4)

    let_days_pass(6)
    report = office().get("/spare-bags")
    expect shares(report, "transfers") == [(ford.id, 12), (ford.id, 24)]
    expect [0, 1].map(at => report.int_at("transfers.{at}.product_id")) == [urea, twin]
    expect [0, 1].map(at => report.int_at("transfers.{at}.spare_bags")) == [12, 30]
    expect shares(report, "transfers.0.allocations") == [(mill.id, 4), (ridge.id, 8)]
    expect shares(report, "transfers.1.allocations") == [(mill.id, 12), (ridge.id, 12)]

    expect shares(transfer(ford, urea, 12)) == [(mill.id, 4), (ridge.id, 8)]
    expect shares(transfer(ford, twin, 30)) == [(mill.id, 12), (ridge.id, 12)]
    stock = ford.clerk.get(ford.path("stock"))
    expect [0, 1].map(at => stock.int_at("items.{at}.on_hand")) == [0, 6]
  })
}

test "bags that are sold and transferred at once go only one way" {
  with_catalog(() => {
    (low, _) = (add_grower("low", -9), add_grower("high", 19))
    _ = low.record("brought_in", urea, 10)
    statuses = tasks.map_index(3, i => {
      if i == 0 { low.record("sold", urea, 7).status() } else { transfer(low, urea, 7).status() }
    })

    expect statuses.sorted() == [201, 409, 409] and low.stock().0 == 3
  })
}

test "one surplus isn't transferred twice at once, as two products" {
  with_catalog(() => {
    (rich, _) = (add_grower("rich", 19), add_grower("poor", 19, hectares: 50))

    // It has 207 kg of nitrogen too many, which is 9 bags of urea, or up to 13 of DAP.
    _ = (rich.record("brought_in", urea, 20), rich.record("brought_in", dap, 23))
    statuses = tasks.map_index(2, i => transfer(rich, [urea, dap][i], 9).status())
    expect statuses.sorted() == [201, 409] and nitrogen("percent") == "100.0"
  })
}

test "a lot and a transfer at once don't both fill the same need" {
  with_catalog(() => {
    (low, _) = (add_grower("low", -9), add_grower("high", 19))
    _ = low.record("brought_in", urea, 15)
    replies = simulate(only: [], () => {
      tasks.map_index(2, i => if i == 0 { add_lot("A", urea, 15) } else { transfer(low, urea, 15) })
    })

    expect replies.map(reply => reply.int_at("shipments.0.bags")).sorted() == [5, 15]
  })
}

// ## Areas that haven't been entered

// New is in Ford's valley, which plants on day 5. It has 20 bags of urea, and no areas.
fn with_new(scene: fn(Store, Store, Store, Store)) {
  with_three_valleys(travel_days: 3, (ford, mill, ridge) => {
    new = add_store("New", 1, travel_days: 3)
    expect new.record("brought_in", urea, 20).status() == 201
    scene(new, ford, mill, ridge)
  })
}

fn without_areas() -> List<List<Int>> {
  report = office().get("/coverage")
  [0, 1, 2].map(at => read<Int>(report, "valleys.{at}.without_areas"))
}

test "a cooperative keeps its bags, and is pointed out, until an area is entered for it" {
  with_new((new, ford, mill, ridge) => {
    expect office().get("/spare-bags").json_at("transfers") == "[]"
    refused = transfer(new, urea, 1)
    expect refused.status() == 409 and refused.text_at("code") == "not_spare"
    expect without_areas() == [[new.id], [], []]
    expect shares(preview_lot(urea, 60), "allocations")
      == [(ford.id, 20), (mill.id, 20), (ridge.id, 20)]

    put(new.path("areas/{maize}"), `{"hectares":0}`)
    expect without_areas() == [[], [], []]
    report = office().get("/spare-bags")
    expect shares(report, "transfers") == [(new.id, 20)]
    expect shares(report, "transfers.0.allocations") == [(mill.id, 10), (ridge.id, 10)]
  })
}

test "a cooperative with no areas has spare bags only once it has planted, even for a restore" {
  with_new((new, _, mill, ridge) => {
    let_days_pass(5)
    expect office().get("/spare-bags").json_at("transfers") == "[]"

    let_days_pass(1)
    report = office().get("/spare-bags")
    expect shares(report, "transfers") == [(new.id, 20)]
    expect shares(report, "transfers.0.allocations") == [(mill.id, 10), (ridge.id, 10)]
    expect read<model.Share>(report, "transfers.0.allocations")
      .all(share => "{share.due_on}" == on_day(12))
    expect transfer(new, urea, 20).status() == 201 and without_areas() == [[new.id], [], []]

    expect recall(1).status() == 200 and restore(1).status() == 200
    expect next_season(1, 36).status() == 200
    expect recall(1).status() == 200 and refusal_to_restore(1).0 == "not_spare"
  })
}

// ## Bags at the depot

// Each lot in `/spare-bags`, with who would get how many of its bags.
fn waiting_lots() -> List<(Int, List<(Int, Int)>)> {
  report = office().get("/spare-bags")
  List.filled_by(Size(report.int_at("lots.size")), at => {
    (report.int_at("lots.{at}.lot_id"), shares(report, "lots.{at}.allocations"))
  })
}

test "the officer sees bags at the depot once they could help, and a divide sends just those" {
  with_three_valleys(travel_days: 3, (ford, mill, ridge) => {
    expect shares(add_lot("A", urea, 100)) == [(ford.id, 20), (mill.id, 20), (ridge.id, 20)]
    expect waiting_lots().is_empty()

    expect mill.record("lost", bags: 20, shipment_id: 2).status() == 201
    expect office().get("/spare-bags").json_at("lots")
      == `[{"lot_id":1,"product_id":1,"at_depot":40,"bags":20,`
        + `"allocations":[{"cooperative_id":2,"bags":20,"due_on":"`
        + on_day(3)
        + `"}]}]`

    divided = office().post("/lots/1/divide", "")
    expect shares(divided) == [(mill.id, 20)] and divided.text_at("shipments.0.due_on") == on_day(3)
    expect waiting_lots().is_empty()
  })
}

test "each lot at the depot is worked out alone, counting what's expected and who is in time" {
  with_three_valleys(travel_days: 3, (ford, mill, ridge) => {
    expect shares(add_lot("A", urea, 65)) == [(ford.id, 20), (mill.id, 20), (ridge.id, 20)]
    expect shares(add_lot("B", urea, 30)).is_empty()
    _ = (
      mill.record("lost", bags: 20, shipment_id: 2),
      ridge.record("lost", bags: 20, shipment_id: 3),
    )
    expect waiting_lots()
      == [(1, [(mill.id, 3), (ridge.id, 2)]), (2, [(mill.id, 15), (ridge.id, 15)])]

    _ = announce("C", urea, 20, 30)
    expect waiting_lots() == [(1, [(mill.id, 5)]), (2, [(mill.id, 20), (ridge.id, 10)])]

    let_days_pass(18)
    expect waiting_lots() == [(1, [(ridge.id, 5)]), (2, [(ridge.id, 20)])]
    report = office().get("/spare-bags")
    expect report.int_at("lots.1.at_depot") == 30 and report.int_at("lots.1.bags") == 20
  })
}

test "a lot is shown by its main nutrient alone, and changes no suggested transfer" {
  with_three_valleys(travel_days: 3, (ford, _, ridge) => {
    expect add_lot("A", dap, 40).int_at("lot.at_depot") == 10 and waiting_lots().is_empty()
    _ = ford.record("brought_in", urea, 30)
    expect recall(3).status() == 200 and waiting_lots() == [(1, [(ridge.id, 10)])]

    transfers = office().get("/spare-bags").json_at("transfers")
    expect office().patch("/lots/1", `{"bags":20}`).int_at("at_depot") == 0
    expect waiting_lots().is_empty() and transfers != "[]"
    expect office().get("/spare-bags").json_at("transfers") == transfers
  })
}

// What may give somebody a use for bags at the depot, or change who would get them.
type Setback =
  | loss(u8)
  | recall(u8)
  | area(u8, Quarters)
  | label(ProductId, Blend)
  | announce(ProductId, Few, ComesIn)
  | wait

fn Setback.action(self) -> Action {
  match self {
    :loss(pick) => :settle(pick, 2, is_lost: true)
    :recall(pick) => :recall(pick)
    :area(pick, quarters) => :correct(:area(pick, maize, quarters))
    :label(product_id, blend) => :correct(:label(product_id, blend))
    :announce(product_id, bags, days) => :announce(product_id, bags, days)
    :wait => :two_days_pass
  }
}

data Neglect { setbacks: [Setback; 3], divided: u8 }

// Few of the lots in comparison.tests leave any bags at the depot.
test "a divide sends just what was shown for its lot, and nothing from one that wasn't shown" (
  neglects: [Neglect; 4],
) {
  set_time_limit(5m)
  with_catalog(() => {
    var both = Both.new([3, 7, 14])
    for valley_id in 1..=3 {
      both.add_site(Site { valley_id, travel_days: 1, maize: 3, beans: 0 })
    }

    for product_id in [urea, dap, urea] { both.act(:lot(product_id, 12, none)) }

    both.act(:bring_in(0, urea, 4))
    for neglect in neglects {
      for setback in neglect.setbacks { both.act(setback.action()) }

      both.expect_same_reports()
      shown = read<model.LotAdvice>(office().get("/spare-bags"), "lots")
      id = neglect.divided % 3 + 1
      reply = office().post("/lots/{id}/divide", "")
      both.expect_sent(reply, plain => plain.divide_rest(id, none))
      expect read<model.Share>(reply, "shipments")
        == shown.filter(lot => lot.lot_id == id).flat_map(lot => lot.allocations)
    }
  })
}
