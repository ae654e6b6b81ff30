// Taking a shipment's bags back, and undoing that.
import tasks
import server/scenarios { Reply }
import ../main
import ./comparison { Action, Both, Count, Few, PlantsIn, Quarters, Site }
import ./districts { add_grower, dap, maize, urea, with_catalog, with_three_valleys }
import ./requests {
  Store, add_lot, announce, announcement_field, at_depot, everything, let_days_pass, nitrogen,
  office, on_day, outcome, expected_shares, put, recall, refusal_to_restore, restore, shares,
  transfer,
}

with main

test "when a road closes, the bags that are recalled can go to someone else" {
  with_catalog(() => {
    ann = add_grower("ann", 9)
    id = add_lot("A", urea, 20).int_at("shipments.0.id")
    bo = add_grower("bo", 19)
    _ = ann.record("received", bags: 5, shipment_id: id)

    closed = `{"name":"ann","valley_id":1,"travel_days":30}`
    expect office().put("/cooperatives/{ann.id}", closed).status() == 200
    expect recall(id).int_at("recalled") == 15 and nitrogen("percent") == "25.0"
    expect recall(id).text_at("code") == "not_in_transit"
    expect ann.record("received", bags: 1, shipment_id: id).text_at("code") == "not_in_transit"
    expect shares(office().post("/lots/1/divide", "")) == [(bo.id, 15)]
  })
}

test "bags that are received and recalled at once end up in one place" {
  with_catalog(() => {
    ann = add_grower("ann", 9)
    id = add_lot("A", urea, 20).int_at("shipments.0.id")
    replies = tasks.map_index(2, i => if i == 0 {
      recall(id)
    } else {
      ann.record("received", bags: 20, shipment_id: id)
    })

    expect replies.count(reply => reply.status() == 409) == 1
    expect ann.stock().0 + office().get("/lots").int_at("items.0.at_depot") == 20
  })
}

// ## Undoing a recall

// A shipment's bags, and how many of them are on the road and recalled.
fn counts(shipment: Reply) -> List<Int> {
  ["bags", "in_transit", "recalled"].map(field => shipment.int_at(field))
}

// Ford, Mill and Ridge are each sent 10 bags of urea, due on day 3, in shipments 1, 2 and 3.
fn with_ten_each(scene: fn(Store, Store, Store)) {
  with_three_valleys(travel_days: 3, (ford, mill, ridge) => {
    expect shares(add_lot("A", urea, 30)) == [(ford.id, 10), (mill.id, 10), (ridge.id, 10)]
    scene(ford, mill, ridge)
  })
}

test "a shipment that's recalled by mistake is restored, when a new one would be too late" {
  with_ten_each((ford, _, _) => {
    let_days_pass(3)
    earlier = everything()
    expect recall(1).status() == 200 and at_depot() == 10 and nitrogen("percent") == "0.0"

    back = restore(1)
    expect back.status() == 200 and back.int_at("id") == 1 and counts(back) == [10, 10, 0]
    expect back.text_at("sent_on") == on_day(0) and back.text_at("due_on") == on_day(3)
    expect at_depot() == 0 and office().get("/shipments").int_at("items.size") == 3
    expect nitrogen("percent") == "50.0" and nitrogen("late_kg") == "0.000"
    expect everything() == earlier
    expect ford.record("received", bags: 10, shipment_id: 1).status() == 201
  })
}

test "a restore leaves received and lost bags alone, and works once for each recall" {
  with_ten_each((_, mill, _) => {
    _ = (
      mill.record("received", bags: 4, shipment_id: 2),
      mill.record("lost", bags: 1, shipment_id: 2),
    )
    expect recall(2).int_at("recalled") == 5 and nitrogen("percent", valley: 1) == "20.0"
    expect counts(restore(2)) == [10, 5, 0]
    expect mill.stock() == (4, 0) and nitrogen("percent", valley: 1) == "45.0"
    expect refusal_to_restore(2) == ("not_recalled", "none of its bags are recalled")
    expect recall(2).status() == 200 and restore(2).status() == 200
  })
}

test "a restore adds the bags of every recall to any that are on the road" {
  with_ten_each((_, mill, _) => {
    (first, second) = (
      mill.record("received", bags: 4, shipment_id: 2),
      mill.record("lost", bags: 1, shipment_id: 2),
    )
    _ = (recall(2), mill.void(first))
    expect counts(recall(2)) == [10, 0, 9] and mill.void(second).status() == 200
    expect counts(restore(2)) == [10, 10, 0] and at_depot() == 0
  })
}

test "restored bags are late by their first due date" {
  with_ten_each((_, _, _) => {
    let_days_pass(1)
    expect recall(2).status() == 200
    let_days_pass(3)
    expect restore(2).text_at("due_on") == on_day(3)
    expect nitrogen("percent", valley: 1) == "50.0" and nitrogen("late_kg", valley: 1) == "230.000"
    expect office().get("/shipments?is_late=true").int_at("items.1.id") == 2
  })
}

test "a shipment is restored even if its receiver has planted, and is covered" {
  with_ten_each((ford, _, _) => {
    _ = (recall(1), ford.record("brought_in", urea, 20))
    let_days_pass(6)
    expect counts(restore(1)) == [10, 10, 0] and nitrogen("late_kg") == "230.000"
  })
}

test "a restored transfer comes back out of its giver's stock" {
  with_three_valleys(travel_days: 3, (ford, mill, ridge) => {
    _ = ford.record("brought_in", urea, 12)
    let_days_pass(6)
    sent = transfer(ford, urea, 12)
    expect shares(sent) == [(mill.id, 6), (ridge.id, 6)]
    expect sent.text_at("shipments.1.due_on") == on_day(12)

    earlier = everything()
    expect recall(2).status() == 200 and ford.stock() == (6, 0)
    expect shares(office().get("/spare-bags"), "transfers.0.allocations") == [(ridge.id, 6)]
    expect restore(2).status() == 200 and ford.stock() == (0, 0)
    expect nitrogen("percent", valley: 2) == "30.0"
    expect office().get("/spare-bags").json_at("transfers") == "[]" and everything() == earlier
  })
}

test "expected bags follow a recall and its restore" {
  with_three_valleys(travel_days: 3, (ford, mill, ridge) => {
    _ = announce("A", urea, 20, 10)
    expect shares(add_lot("B", urea, 30)) == [(ford.id, 17), (mill.id, 7), (ridge.id, 6)]
    expect expected_shares(1) == [(mill.id, 10), (ridge.id, 10)]
      and announcement_field(1, "outstanding") == "20"
    expect recall(3).status() == 200
    expect expected_shares(1) == [(mill.id, 7), (ridge.id, 13)]
      and announcement_field(1, "outstanding") == "20"
    expect restore(3).status() == 200
    expect expected_shares(1) == [(mill.id, 10), (ridge.id, 10)]
      and announcement_field(1, "outstanding") == "20"
  })
}

test "only an officer restores a shipment, and only all of its recalled bags" {
  with_ten_each((ford, _, _) => {
    _ = recall(1)
    (path, earlier) = ("/shipments/1/restore", everything())
    expect ford.clerk.post(path, "").status() == 403
    expect office().post("{path}?bags=1", "").status() == 400
    expect office().post(path, `{"bags": 1}`).status() == 400
    expect refusal_to_restore(2).0 == "not_recalled" and restore(9).status() == 404
    expect at_depot() == 10 and everything() == earlier
    expect office().post(path, `{}`).status() == 200
  })
}

test "a lot's shipment is restored only if that lot has all of the bags at the depot" {
  with_ten_each((_, mill, ridge) => {
    let_days_pass(3)
    _ = recall(1)
    expect office().patch("/lots/1", `{"bags":29}`).int_at("at_depot") == 9
    expect refusal_to_restore(1)
      == ("not_at_depot", "its lot now has only 9 at the depot, of the 10 recalled")

    expect office().patch("/lots/1", `{"bags":30}`).int_at("at_depot") == 10
    expect shares(office().post("/lots/1/divide", "")) == [(mill.id, 5), (ridge.id, 5)]
    expect add_lot("B", urea, 99).int_at("lot.at_depot") == 89
    expect refusal_to_restore(1).0 == "not_at_depot"

    _ = (recall(4), recall(5))
    expect counts(restore(1)) == [10, 10, 0] and refusal_to_restore(4).0 == "not_at_depot"
  })
}

// Ford has yet to plant. It had 26 bags of urea, and its spare 6 are on their way to Mill and
// Ridge, in shipments 1 and 2.
fn with_fords_surplus_sent(scene: fn(Store)) {
  with_three_valleys((ford, mill, ridge) => {
    _ = ford.record("brought_in", urea, 26)
    expect shares(transfer(ford, urea, 6)) == [(mill.id, 3), (ridge.id, 3)]
    scene(ford)
  })
}

test "a transfer is restored only if its giver has all of the bags on hand" {
  with_fords_surplus_sent(ford => {
    _ = recall(1)
    sale = ford.record("sold", urea, 21)
    expect refusal_to_restore(1)
      == ("not_on_hand", "its giver now has only 2 on hand, of the 3 recalled")

    _ = (ford.void(sale), ford.record("sold", urea, 20))
    expect counts(restore(1)) == [3, 3, 0] and ford.stock() == (0, 20)
  })
}

test "a restore takes no bag that its giver needs, until it has planted" {
  with_fords_surplus_sent(ford => {
    _ = (recall(1), ford.record("damaged", urea, 1))
    expect refusal_to_restore(1)
      == ("not_spare", "its giver has yet to plant, and can now spare only 2 of the 3 recalled")

    // Nor do bags on the road to it, or expected, make up for them.
    expect shares(announce("A", dap, 30, 1), "allocations").has((ford.id, 10))
    expect shares(add_lot("B", dap, 30)).has((ford.id, 10))
    let_days_pass(5)
    expect refusal_to_restore(1).0 == "not_spare"

    let_days_pass(1)
    expect restore(1).status() == 200 and ford.stock() == (19, 0)
  })
}

test "a giver whose need has grown keeps its recalled bags, even if the recall was a mistake" {
  with_fords_surplus_sent(ford => {
    put(ford.path("areas/{maize}"), `{"hectares":6}`)
    expect recall(1).status() == 200 and refusal_to_restore(1).0 == "not_spare"
  })
}

test "of two restores and a divide at once, only one gets the recalled bags" {
  with_ten_each((_, _, _) => {
    _ = recall(1)
    replies =
      tasks.map_index(3, i => if i == 0 { office().post("/lots/1/divide", "") } else { restore(1) })
    is_divided = not shares(replies[0]).is_empty()
    expect replies[1..].map(outcome).sorted()
      == if is_divided { ["not_at_depot", "not_at_depot"] } else { ["done", "not_recalled"] }
    expect at_depot() == 0
  })
}

test "two restores at once don't both take the last of a giver's surplus" {
  with_fords_surplus_sent(ford => {
    _ = (recall(1), recall(2), ford.record("damaged", urea, 3))
    expect tasks.map_index(2, i => outcome(restore(i + 1))).sorted() == ["done", "not_spare"]
    expect ford.stock() == (20, 0)
  })
}

test "bags that are sold and restored at once go only one way" {
  with_fords_surplus_sent(ford => {
    _ = (ford.record("sold", urea, 20), recall(1))
    outcomes = tasks.map_index(
      2,
      i => outcome(if i == 0 { ford.record("sold", urea, 3) } else { restore(1) }),
    )
    expect outcomes.sorted() == ["done", "not_on_hand"] and ford.stock().0 == 0
  })
}

// ## Against the plain district

// What may become of the first lot's bags, or the first cooperative's, while some are recalled.
type Meanwhile = divide | recount(Count) | damage(Few) | transfer(Few) | area(Quarters) | wait

fn Meanwhile.action(self) -> Action {
  match self {
    :divide => :divide_rest(0, none)
    :recount(bags) => :recount(0, bags)
    :damage(bags) => :take_out(0, urea, bags, is_sale: false)
    :transfer(bags) => :transfer(0, urea, bags, none)
    :area(quarters) => :correct(:area(0, maize, quarters))
    :wait => :two_days_pass
  }
}

data Mistake { shipment: u8, meanwhile: [Meanwhile?; 2] }

fn Both.recall_and_restore(edit self, mistake: Mistake) {
  at = mistake.shipment % @plain.trucks.size
  (truck, earlier) = (copy @plain.trucks[at], everything())
  @act(:recall(u8(at)))
  for event in mistake.meanwhile { @act(event?.action() else continue) }

  @act(:restore(u8(at)))
  @expect_same_reports()
  is_at_once = truck.recalled == 0 and mistake.meanwhile.all(event => event is none)
  if is_at_once and @plain.trucks[at].recalled == 0 { expect everything() == earlier }
}

// Few of the restores in comparison.tests are of a shipment that has been recalled.
test "a recall is undone as in a plain district, whatever happens in between" (
  giver_plants_in: PlantsIn,
  mistakes: [Mistake; 6],
) {
  set_time_limit(5m)
  with_catalog(() => {
    var both = Both.new([giver_plants_in, 9, 14])
    for (valley_id, quarters) in [(1, 4), (2, 12), (3, 12)] {
      both.add_site(Site { valley_id, travel_days: 1, maize: quarters, beans: 0 })
    }

    opening: List<Action> = [
      :bring_in(0, urea, 12),
      :transfer(0, urea, 8, none),
      :lot(urea, 7, none),
    ]

    for action in opening { both.act(action) }

    for mistake in mistakes { both.recall_and_restore(mistake) }

    both.expect_same_records()
  })
}
