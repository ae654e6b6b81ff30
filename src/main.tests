// These tests run the real server beside an empty database, on a simulated network and clock. The
// clock starts on 2027-03-01, just after 09:00 UTC.
import tasks
import server/scenarios { Reply }
import ./model
import ./scenes/comparison {
  Action, Blend, Both, ComesIn, Count, Few, PlantsIn, ProductId, Quarters, Site,
}
import ./scenes/districts { add_grower, dap, maize, urea, with_catalog, with_three_valleys }
import ./scenes/requests {
  Store, add_lot, add_store, announce, announcement_field, at_depot, everything, let_days_pass,
  next_season, nitrogen, office, on_day, outcome, pencilled, preview_lot, put, read, recall,
  refusal_to_restore, restore, shares, transfer,
}

with main

// ## Shipments

test "when a road closes, the bags that are recalled can go to someone else" {
  with_catalog(() => {
    ann = add_grower("ann", 9)
    id = add_lot("A", urea, 20).int_at("shipments.0.id")
    bo = add_grower("bo", 19)
    _ = ann.record("received", bags: 5, shipment_id: id)

    closed = `{"name":"ann","valley_id":1,"travel_days":30}`
    expect office().put("/cooperatives/{ann.id}", closed).status() == 200
    expect recall(id).int_at("recalled") == 15 and nitrogen("percent") == "25.0"
    expect recall(id).text_at("code") == "not_in_transit"
    expect ann.record("received", bags: 1, shipment_id: id).text_at("code") == "not_in_transit"
    expect shares(office().post("/lots/1/divide", "")) == [(bo.id, 15)]
  })
}

test "bags that are received and recalled at once end up in one place" {
  with_catalog(() => {
    ann = add_grower("ann", 9)
    id = add_lot("A", urea, 20).int_at("shipments.0.id")
    replies = tasks.map_index(2, i => if i == 0 {
      recall(id)
    } else {
      ann.record("received", bags: 20, shipment_id: id)
    })

    expect replies.count(reply => reply.status() == 409) == 1
    expect ann.stock().0 + office().get("/lots").int_at("items.0.at_depot") == 20
  })
}

// ## Spare bags

test "the officer sees unsold bags while they could still help a later valley" {
  with_catalog(() => {
    (low, high) = (add_grower("low", 0), add_grower("high", 5))
    _ = (low.record("brought_in", urea, 18), low.record("sold", urea, 11))
    expect office().get("/spare-bags").json_at("transfers") == "[]"

    let_days_pass(1)
    report = office().get("/spare-bags")
    expect shares(report, "transfers") == [(low.id, 7)]
    expect shares(report, "transfers.0.allocations") == [(high.id, 7)]
    expect report.text_at("transfers.0.allocations.0.due_on") == on_day(5)

    let_days_pass(1)
    expect office().get("/spare-bags").json_at("transfers") == "[]"
  })
}

test "transferred bags leave their giver at once, and go to the least covered" {
  with_catalog(() => {
    low = add_grower("low", -9)
    (mid, high) = (add_grower("mid", 9), add_grower("high", 19))
    _ = (low.record("brought_in", urea, 12), mid.record("brought_in", urea, 6))
    expect transfer(low, urea, 13).text_at("code") == "not_spare"
    expect transfer(low, dap, 1).text_at("code") == "not_spare"
    expect transfer(mid, urea, 1).text_at("code") == "not_spare"
    expect transfer(Store { ..low, id: 9 }, urea, 1).text_at("field") == "cooperative_id"

    sent = transfer(low, urea, 10)
    expect shares(sent) == [(mid.id, 2), (high.id, 8)]
    expect low.record("sold", urea, 3).text_at("code") == "not_on_hand"
    expect nitrogen("percent") == "10.0" and nitrogen("percent", valley: 2) == "40.0"
    expect low.clerk.get(low.path("shipments")).int_at("items.size") == 2

    id = sent.int_at("shipments.1.id")
    expect low.record("received", bags: 1, shipment_id: id).text_at("field") == "shipment_id"
    expect high.record("received", bags: 5, shipment_id: id).status() == 201
      and recall(id).status() == 200
    expect low.stock() == (5, 0) and high.stock() == (5, 0)
  })
}

test "spare bags that nobody can use in time stay where they are" {
  with_catalog(() => {
    low = add_grower("low", -9)
    _ = (low.record("brought_in", urea, 30), add_grower("too soon", 3))
    expect transfer(low, urea, 30).text_at("code") == "no_receiver"

    high = add_grower("high", 4)
    expect shares(transfer(low, urea, 30)) == [(high.id, 20)] and low.stock() == (10, 0)
  })
}

test "bags that are sold and transferred at once go only one way" {
  with_catalog(() => {
    (low, _) = (add_grower("low", -9), add_grower("high", 19))
    _ = low.record("brought_in", urea, 10)
    statuses = tasks.map_index(3, i => {
      if i == 0 { low.record("sold", urea, 7).status() } else { transfer(low, urea, 7).status() }
    })

    expect statuses.sorted() == [201, 409, 409] and low.stock().0 == 3
  })
}

test "one surplus isn't transferred twice at once, as two products" {
  with_catalog(() => {
    (rich, _) = (add_grower("rich", 19), add_grower("poor", 19, hectares: 50))

    // It has 207 kg of nitrogen too many, which is 9 bags of urea, or up to 13 of DAP.
    _ = (rich.record("brought_in", urea, 20), rich.record("brought_in", dap, 23))
    statuses = tasks.map_index(2, i => transfer(rich, [urea, dap][i], 9).status())
    expect statuses.sorted() == [201, 409] and nitrogen("percent") == "100.0"
  })
}

test "a lot and a transfer at once don't both fill the same need" {
  with_catalog(() => {
    (low, _) = (add_grower("low", -9), add_grower("high", 19))
    _ = low.record("brought_in", urea, 15)
    replies = simulate(only: [], () => {
      tasks.map_index(2, i => if i == 0 { add_lot("A", urea, 15) } else { transfer(low, urea, 15) })
    })

    expect replies.map(reply => reply.int_at("shipments.0.bags")).sorted() == [5, 15]
  })
}

// ## Undoing a recall

// A shipment's bags, and how many of them are on the road and recalled.
fn counts(shipment: Reply) -> List<Int> {
  ["bags", "in_transit", "recalled"].map(field => shipment.int_at(field))
}

// Ford, Mill and Ridge are each sent 10 bags of urea, due on day 3, in shipments 1, 2 and 3.
fn with_ten_each(scene: fn(Store, Store, Store)) {
  with_three_valleys(travel_days: 3, (ford, mill, ridge) => {
    expect shares(add_lot("A", urea, 30)) == [(ford.id, 10), (mill.id, 10), (ridge.id, 10)]
    scene(ford, mill, ridge)
  })
}

test "a shipment that's recalled by mistake is restored, when a new one would be too late" {
  with_ten_each((ford, _, _) => {
    let_days_pass(3)
    earlier = everything()
    expect recall(1).status() == 200 and at_depot() == 10 and nitrogen("percent") == "0.0"

    back = restore(1)
    expect back.status() == 200 and back.int_at("id") == 1 and counts(back) == [10, 10, 0]
    expect back.text_at("sent_on") == on_day(0) and back.text_at("due_on") == on_day(3)
    expect at_depot() == 0 and office().get("/shipments").int_at("items.size") == 3
    expect nitrogen("percent") == "50.0" and nitrogen("late_kg") == "0.000"
    expect everything() == earlier
    expect ford.record("received", bags: 10, shipment_id: 1).status() == 201
  })
}

test "a restore leaves received and lost bags alone, and works once for each recall" {
  with_ten_each((_, mill, _) => {
    _ = (
      mill.record("received", bags: 4, shipment_id: 2),
      mill.record("lost", bags: 1, shipment_id: 2),
    )
    expect recall(2).int_at("recalled") == 5 and nitrogen("percent", valley: 1) == "20.0"
    expect counts(restore(2)) == [10, 5, 0]
    expect mill.stock() == (4, 0) and nitrogen("percent", valley: 1) == "45.0"
    expect refusal_to_restore(2) == ("not_recalled", "none of its bags are recalled")
    expect recall(2).status() == 200 and restore(2).status() == 200
  })
}

test "a restore adds the bags of every recall to any that are on the road" {
  with_ten_each((_, mill, _) => {
    (first, second) = (
      mill.record("received", bags: 4, shipment_id: 2),
      mill.record("lost", bags: 1, shipment_id: 2),
    )
    _ = (recall(2), mill.void(first))
    expect counts(recall(2)) == [10, 0, 9] and mill.void(second).status() == 200
    expect counts(restore(2)) == [10, 10, 0] and at_depot() == 0
  })
}

test "restored bags are late by their first due date" {
  with_ten_each((_, _, _) => {
    let_days_pass(1)
    expect recall(2).status() == 200
    let_days_pass(3)
    expect restore(2).text_at("due_on") == on_day(3)
    expect nitrogen("percent", valley: 1) == "50.0" and nitrogen("late_kg", valley: 1) == "230.000"
    expect office().get("/shipments?is_late=true").int_at("items.1.id") == 2
  })
}

test "a shipment is restored even if its receiver has planted, and is covered" {
  with_ten_each((ford, _, _) => {
    _ = (recall(1), ford.record("brought_in", urea, 20))
    let_days_pass(6)
    expect counts(restore(1)) == [10, 10, 0] and nitrogen("late_kg") == "230.000"
  })
}

test "a restored transfer comes back out of its giver's stock" {
  with_three_valleys(travel_days: 3, (ford, mill, ridge) => {
    _ = ford.record("brought_in", urea, 12)
    let_days_pass(6)
    sent = transfer(ford, urea, 12)
    expect shares(sent) == [(mill.id, 6), (ridge.id, 6)]
    expect sent.text_at("shipments.1.due_on") == on_day(12)

    earlier = everything()
    expect recall(2).status() == 200 and ford.stock() == (6, 0)
    expect shares(office().get("/spare-bags"), "transfers.0.allocations") == [(ridge.id, 6)]
    expect restore(2).status() == 200 and ford.stock() == (0, 0)
    expect nitrogen("percent", valley: 2) == "30.0"
    expect office().get("/spare-bags").json_at("transfers") == "[]" and everything() == earlier
  })
}

test "expected bags follow a recall and its restore" {
  with_three_valleys(travel_days: 3, (ford, mill, ridge) => {
    _ = announce("A", urea, 20, 10)
    expect shares(add_lot("B", urea, 30)) == [(ford.id, 17), (mill.id, 7), (ridge.id, 6)]
    expect pencilled(1) == [(mill.id, 10), (ridge.id, 10)]
      and announcement_field(1, "outstanding") == "20"
    expect recall(3).status() == 200
    expect pencilled(1) == [(mill.id, 7), (ridge.id, 13)]
      and announcement_field(1, "outstanding") == "20"
    expect restore(3).status() == 200
    expect pencilled(1) == [(mill.id, 10), (ridge.id, 10)]
      and announcement_field(1, "outstanding") == "20"
  })
}

test "only an officer restores a shipment, and only all of its recalled bags" {
  with_ten_each((ford, _, _) => {
    _ = recall(1)
    (path, earlier) = ("/shipments/1/restore", everything())
    expect ford.clerk.post(path, "").status() == 403
    expect office().post("{path}?bags=1", "").status() == 400
    expect office().post(path, `{"bags": 1}`).status() == 400
    expect refusal_to_restore(2).0 == "not_recalled" and restore(9).status() == 404
    expect at_depot() == 10 and everything() == earlier
    expect office().post(path, `{}`).status() == 200
  })
}

test "a lot's shipment is restored only if that lot has all of the bags at the depot" {
  with_ten_each((_, mill, ridge) => {
    let_days_pass(3)
    _ = recall(1)
    expect office().patch("/lots/1", `{"bags":29}`).int_at("at_depot") == 9
    expect refusal_to_restore(1)
      == ("not_at_depot", "its lot now has only 9 at the depot, of the 10 recalled")

    expect office().patch("/lots/1", `{"bags":30}`).int_at("at_depot") == 10
    expect shares(office().post("/lots/1/divide", "")) == [(mill.id, 5), (ridge.id, 5)]
    expect add_lot("B", urea, 99).int_at("lot.at_depot") == 89
    expect refusal_to_restore(1).0 == "not_at_depot"

    _ = (recall(4), recall(5))
    expect counts(restore(1)) == [10, 10, 0] and refusal_to_restore(4).0 == "not_at_depot"
  })
}

// Ford has yet to plant. It had 26 bags of urea, and its spare 6 are on their way to Mill and
// Ridge, in shipments 1 and 2.
fn with_fords_surplus_sent(scene: fn(Store)) {
  with_three_valleys((ford, mill, ridge) => {
    _ = ford.record("brought_in", urea, 26)
    expect shares(transfer(ford, urea, 6)) == [(mill.id, 3), (ridge.id, 3)]
    scene(ford)
  })
}

test "a transfer is restored only if its giver has all of the bags on hand" {
  with_fords_surplus_sent(ford => {
    _ = recall(1)
    sale = ford.record("sold", urea, 21)
    expect refusal_to_restore(1)
      == ("not_on_hand", "its giver now has only 2 on hand, of the 3 recalled")

    _ = (ford.void(sale), ford.record("sold", urea, 20))
    expect counts(restore(1)) == [3, 3, 0] and ford.stock() == (0, 20)
  })
}

test "a restore takes no bag that its giver needs, until it has planted" {
  with_fords_surplus_sent(ford => {
    _ = (recall(1), ford.record("damaged", urea, 1))
    expect refusal_to_restore(1)
      == ("not_spare", "its giver has yet to plant, and can now spare only 2 of the 3 recalled")

    // Nor do bags on the road to it, or expected, make up for them.
    expect shares(announce("A", dap, 30, 1), "allocations").has((ford.id, 10))
    expect shares(add_lot("B", dap, 30)).has((ford.id, 10))
    let_days_pass(5)
    expect refusal_to_restore(1).0 == "not_spare"

    let_days_pass(1)
    expect restore(1).status() == 200 and ford.stock() == (19, 0)
  })
}

test "a giver whose need has grown keeps its recalled bags, even if the recall was a mistake" {
  with_fords_surplus_sent(ford => {
    put(ford.path("areas/{maize}"), `{"hectares":6}`)
    expect recall(1).status() == 200 and refusal_to_restore(1).0 == "not_spare"
  })
}

test "of two restores and a divide at once, only one gets the recalled bags" {
  with_ten_each((_, _, _) => {
    _ = recall(1)
    replies =
      tasks.map_index(3, i => if i == 0 { office().post("/lots/1/divide", "") } else { restore(1) })
    is_divided = not shares(replies[0]).is_empty()
    expect replies[1..].map(outcome).sorted()
      == if is_divided { ["not_at_depot", "not_at_depot"] } else { ["done", "not_recalled"] }
    expect at_depot() == 0
  })
}

test "two restores at once don't both take the last of a giver's surplus" {
  with_fords_surplus_sent(ford => {
    _ = (recall(1), recall(2), ford.record("damaged", urea, 3))
    expect tasks.map_index(2, i => outcome(restore(i + 1))).sorted() == ["done", "not_spare"]
    expect ford.stock() == (20, 0)
  })
}

test "bags that are sold and restored at once go only one way" {
  with_fords_surplus_sent(ford => {
    _ = (ford.record("sold", urea, 20), recall(1))
    outcomes = tasks.map_index(
      2,
      i => outcome(if i == 0 { ford.record("sold", urea, 3) } else { restore(1) }),
    )
    expect outcomes.sorted() == ["done", "not_on_hand"] and ford.stock().0 == 0
  })
}

// ## Areas that haven't been entered

// New is in Ford's valley, which plants on day 5. It has 20 bags of urea, and no areas.
fn with_new(scene: fn(Store, Store, Store, Store)) {
  with_three_valleys(travel_days: 3, (ford, mill, ridge) => {
    new = add_store("New", 1, travel_days: 3)
    expect new.record("brought_in", urea, 20).status() == 201
    scene(new, ford, mill, ridge)
  })
}

fn without_areas() -> List<List<Int>> {
  report = office().get("/coverage")
  [0, 1, 2].map(at => read<Int>(report, "valleys.{at}.without_areas"))
}

test "a cooperative keeps its bags, and is pointed out, until an area is entered for it" {
  with_new((new, ford, mill, ridge) => {
    expect office().get("/spare-bags").json_at("transfers") == "[]"
    refused = transfer(new, urea, 1)
    expect refused.status() == 409 and refused.text_at("code") == "not_spare"
    expect without_areas() == [[new.id], [], []]
    expect shares(preview_lot(urea, 60), "allocations")
      == [(ford.id, 20), (mill.id, 20), (ridge.id, 20)]

    put(new.path("areas/{maize}"), `{"hectares":0}`)
    expect without_areas() == [[], [], []]
    report = office().get("/spare-bags")
    expect shares(report, "transfers") == [(new.id, 20)]
    expect shares(report, "transfers.0.allocations") == [(mill.id, 10), (ridge.id, 10)]
  })
}

test "a cooperative with no areas has spare bags only once it has planted, even for a restore" {
  with_new((new, _, mill, ridge) => {
    let_days_pass(5)
    expect office().get("/spare-bags").json_at("transfers") == "[]"

    let_days_pass(1)
    report = office().get("/spare-bags")
    expect shares(report, "transfers") == [(new.id, 20)]
    expect shares(report, "transfers.0.allocations") == [(mill.id, 10), (ridge.id, 10)]
    expect read<model.Share>(report, "transfers.0.allocations")
      .all(share => "{share.due_on}" == on_day(12))
    expect transfer(new, urea, 20).status() == 201 and without_areas() == [[new.id], [], []]

    expect recall(1).status() == 200 and restore(1).status() == 200
    expect next_season(1, 36).status() == 200
    expect recall(1).status() == 200 and refusal_to_restore(1).0 == "not_spare"
  })
}

// ## Bags at the depot

// Each lot in `/spare-bags`, with who would get how many of its bags.
fn waiting_lots() -> List<(Int, List<(Int, Int)>)> {
  report = office().get("/spare-bags")
  List.filled_by(Size(report.int_at("lots.size")), at => {
    (report.int_at("lots.{at}.lot_id"), shares(report, "lots.{at}.allocations"))
  })
}

test "the officer sees bags at the depot once they could help, and a divide sends just those" {
  with_three_valleys(travel_days: 3, (ford, mill, ridge) => {
    expect shares(add_lot("A", urea, 100)) == [(ford.id, 20), (mill.id, 20), (ridge.id, 20)]
    expect waiting_lots().is_empty()

    expect mill.record("lost", bags: 20, shipment_id: 2).status() == 201
    expect office().get("/spare-bags").json_at("lots")
      == `[{"lot_id":1,"product_id":1,"at_depot":40,"bags":20,`
        + `"allocations":[{"cooperative_id":2,"bags":20,"due_on":"`
        + on_day(3)
        + `"}]}]`

    divided = office().post("/lots/1/divide", "")
    expect shares(divided) == [(mill.id, 20)] and divided.text_at("shipments.0.due_on") == on_day(3)
    expect waiting_lots().is_empty()
  })
}

test "each lot at the depot is worked out alone, counting what's expected and who is in time" {
  with_three_valleys(travel_days: 3, (ford, mill, ridge) => {
    expect shares(add_lot("A", urea, 65)) == [(ford.id, 20), (mill.id, 20), (ridge.id, 20)]
    expect shares(add_lot("B", urea, 30)).is_empty()
    _ = (
      mill.record("lost", bags: 20, shipment_id: 2),
      ridge.record("lost", bags: 20, shipment_id: 3),
    )
    expect waiting_lots()
      == [(1, [(mill.id, 3), (ridge.id, 2)]), (2, [(mill.id, 15), (ridge.id, 15)])]

    _ = announce("C", urea, 20, 30)
    expect waiting_lots() == [(1, [(mill.id, 5)]), (2, [(mill.id, 20), (ridge.id, 10)])]

    let_days_pass(18)
    expect waiting_lots() == [(1, [(ridge.id, 5)]), (2, [(ridge.id, 20)])]
    report = office().get("/spare-bags")
    expect report.int_at("lots.1.at_depot") == 30 and report.int_at("lots.1.bags") == 20
  })
}

test "a lot is shown by its main nutrient alone, and changes no suggested transfer" {
  with_three_valleys(travel_days: 3, (ford, _, ridge) => {
    expect add_lot("A", dap, 40).int_at("lot.at_depot") == 10 and waiting_lots().is_empty()
    _ = ford.record("brought_in", urea, 30)
    expect recall(3).status() == 200 and waiting_lots() == [(1, [(ridge.id, 10)])]

    transfers = office().get("/spare-bags").json_at("transfers")
    expect office().patch("/lots/1", `{"bags":20}`).int_at("at_depot") == 0
    expect waiting_lots().is_empty() and transfers != "[]"
    expect office().get("/spare-bags").json_at("transfers") == transfers
  })
}

// ## The server against a plain district

// What may become of the first lot's bags, or the first cooperative's, while some are recalled.
type Meanwhile = divide | recount(Count) | damage(Few) | transfer(Few) | area(Quarters) | wait

fn Meanwhile.action(self) -> Action {
  match self {
    :divide => :divide_rest(0, none)
    :recount(bags) => :recount(0, bags)
    :damage(bags) => :take_out(0, urea, bags, is_sale: false)
    :transfer(bags) => :transfer(0, urea, bags, none)
    :area(quarters) => :correct(:area(0, maize, quarters))
    :wait => :two_days_pass
  }
}

data Mistake { shipment: u8, meanwhile: [Meanwhile?; 2] }

fn Both.recall_and_restore(edit self, mistake: Mistake) {
  at = mistake.shipment % @plain.trucks.size
  (truck, earlier) = (copy @plain.trucks[at], everything())
  @act(:recall(u8(at)))
  for event in mistake.meanwhile { @act(event?.action() else continue) }

  @act(:restore(u8(at)))
  @expect_same_reports()
  is_at_once = truck.recalled == 0 and mistake.meanwhile.all(event => event is none)
  if is_at_once and @plain.trucks[at].recalled == 0 { expect everything() == earlier }
}

// Few of the restores in the runs above are of a shipment that has been recalled.
test "a recall is undone as in a plain district, whatever happens in between" (
  giver_plants_in: PlantsIn,
  mistakes: [Mistake; 6],
) {
  set_time_limit(5m)
  with_catalog(() => {
    var both = Both.new([giver_plants_in, 9, 14])
    for (valley_id, quarters) in [(1, 4), (2, 12), (3, 12)] {
      both.add_site(Site { valley_id, travel_days: 1, maize: quarters, beans: 0 })
    }

    opening: List<Action> = [
      :bring_in(0, urea, 12),
      :transfer(0, urea, 8, none),
      :lot(urea, 7, none),
    ]

    for action in opening { both.act(action) }

    for mistake in mistakes { both.recall_and_restore(mistake) }

    both.expect_same_records()
  })
}

// What may give somebody a use for bags at the depot, or change who would get them.
type Setback =
  | loss(u8)
  | recall(u8)
  | area(u8, Quarters)
  | label(ProductId, Blend)
  | announce(ProductId, Few, ComesIn)
  | wait

fn Setback.action(self) -> Action {
  match self {
    :loss(pick) => :settle(pick, 2, is_lost: true)
    :recall(pick) => :recall(pick)
    :area(pick, quarters) => :correct(:area(pick, maize, quarters))
    :label(product_id, blend) => :correct(:label(product_id, blend))
    :announce(product_id, bags, days) => :announce(product_id, bags, days)
    :wait => :two_days_pass
  }
}

data Neglect { setbacks: [Setback; 3], divided: u8 }

// Few of the lots in the runs above leave any bags at the depot.
test "a divide sends just what was shown for its lot, and nothing from one that wasn't shown" (
  neglects: [Neglect; 4],
) {
  set_time_limit(5m)
  with_catalog(() => {
    var both = Both.new([3, 7, 14])
    for valley_id in 1..=3 {
      both.add_site(Site { valley_id, travel_days: 1, maize: 3, beans: 0 })
    }

    for product_id in [urea, dap, urea] { both.act(:lot(product_id, 12, none)) }

    both.act(:bring_in(0, urea, 4))
    for neglect in neglects {
      for setback in neglect.setbacks { both.act(setback.action()) }

      both.expect_same_reports()
      shown = read<model.LotAdvice>(office().get("/spare-bags"), "lots")
      id = neglect.divided % 3 + 1
      reply = office().post("/lots/{id}/divide", "")
      both.expect_sent(reply, plain => plain.divide_rest(id, none))
      expect read<model.Share>(reply, "shipments")
        == shown.filter(lot => lot.lot_id == id).flat_map(lot => lot.allocations)
    }
  })
}
