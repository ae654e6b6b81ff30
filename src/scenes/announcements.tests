// Announced lots, the bags that are expected from them, and how those steer real bags.
import json
import tasks
import ../main
import ./districts { dap, urea, with_three_valleys }
import ./requests {
  add_lot, add_store, add_valley, amend, announce, announced, announcement, announcement_field,
  is_refused, let_days_pass, nitrogen, office, on_day, outcome, expected_shares, preview_lot,
  recall, shares, transfer,
}

with main

test "an announcement is of some bags of a product, within a year, and is made once" {
  with_three_valleys((_, _, _) => {
    for days in [-1, 366] {
      expect outcome(announce("A", urea, 5, days)) == "expected_on"
    }

    for bags in [0, 1_000_001] { expect outcome(announce("A", urea, bags, 9)) == "bags" }

    expect outcome(announce("A", 9, 5, 9)) == "product_id"
    expect outcome(announce(" ", urea, 5, 9)) == "reference"
    body = announcement("A", urea, 5, 9)
    expect office().post("/announcements?nutrient=nitrogen", body).status() == 400
    expect announced().int_at("items.size") == 0

    expect announce("Letter 7", urea, 5, 365).status() == 201
    again = announce(" letter 7", urea, 5, 365)
    expect again.status() == 409 and again.text_at("code") == "reference_taken"
    statuses = tasks.map_index(2, i => announce(["Letter 8", "letter 8"][i], dap, 5, 0).status())
    expect statuses.sorted() == [201, 409]

    newest = office().get("/announcements?limit=1")
    expect newest.int_at("items.size") == 1 and newest.int_at("items.0.product_id") == dap
    rest = office().get("/announcements?after={newest.text_at("next")}")
    expect rest.int_at("items.size") == 1 and rest.text_at("items.0.reference") == "Letter 7"
  })
}

test "only an officer sees or changes announcements, and only their bags and date" {
  with_three_valleys((ford, _, _) => {
    made = announce("A", urea, 5, 9)
    expect ford.clerk.get("/announcements").status() == 403
    expect ford.clerk.post("/announcements", announcement("B", urea, 5, 9)).status() == 403
    expect ford.clerk.patch("/announcements/1", `{"bags":1}`).status() == 403
    expect amend(9, bags: 1).status() == 404
    expect office().patch("/announcements/1?bags=1", `{"bags":1}`).status() == 400
    for body in [
      `{}`,
      `{"bags":null}`,
      `{"bags":-1}`,
      `{"bags":1000001}`,
      `{"bags":1,"product_id":2}`,
    ] {
      expect office().patch("/announcements/1", body).status() == 400
    }

    for days in [-1, 366] {
      expect outcome(amend(1, bags: 1, for_day: days)) == "expected_on"
    }

    expect announced().json_at("items") == "[{made.body}]"
    expect amend(1, bags: 0).text_at("expected_on") == on_day(9)
    expect amend(1, for_day: 365).int_at("bags") == 0
    both = amend(1, bags: 7, for_day: 0)
    expect both.int_at("bags") == 7 and both.text_at("expected_on") == on_day(0)
    expect announced().json_at("items") == "[{both.body}]"
  })
}

test "a lot names an announcement of its own product, and may share its reference" {
  with_three_valleys((_, _, _) => {
    id = announce("Letter 7", urea, 5, 365).int_at("id")
    for (product_id, named) in [(dap, id), (urea, 9)] {
      for reply in [add_lot("A", product_id, 5, of: named), preview_lot(product_id, 5, of: named)] {
        expect reply.status() == 400 and reply.text_at("field") == "announcement_id"
      }
    }

    expect office().get("/lots").int_at("items.size") == 0
    lot = add_lot("Letter 7", urea, 5, of: id)
    expect lot.status() == 201 and lot.int_at("lot.announcement_id") == id
    expect office().get("/lots").int_at("items.0.announcement_id") == id
    expect is_refused("update announcement set product_id = 2")
  })
}

test "an announcement's lots come off it, even if it's overdue, complete or cancelled" {
  with_three_valleys((_, _, _) => {
    expect announce("A", urea, 10, 0).int_at("outstanding") == 10
    expect not add_lot("unannounced", urea, 4).contains("announcement_id")
    expect announcement_field(1, "outstanding") == "10"
      and announcement_field(1, "is_overdue") == "false"

    let_days_pass(1)
    expect tasks.map_index(2, i => add_lot("part {i}", urea, 3, of: 1).status()) == [201, 201]
    expect announcement_field(1, "outstanding") == "4"
      and announcement_field(1, "is_overdue") == "true"
    for reference in ["too many", "after it's complete"] {
      expect add_lot(reference, urea, 5, of: 1).status() == 201
      expect announcement_field(1, "outstanding") == "0"
        and announcement_field(1, "is_overdue") == "false"
    }

    expect amend(1, bags: 0).int_at("outstanding") == 0
    expect add_lot("after it's cancelled", urea, 1, of: 1).status() == 201
    expect amend(1, bags: 20).int_at("outstanding") == 3
  })
}

test "a cancelled announcement keeps its reference, and is expected again if it's given bags" {
  with_three_valleys(travel_days: 3, (ford, mill, ridge) => {
    expect announce("A", urea, 15, 30).status() == 201 and amend(1, bags: 0).status() == 200
    expect shares(preview_lot(urea, 30), "allocations")
      == [(ford.id, 10), (mill.id, 10), (ridge.id, 10)]
    again = announce("A", urea, 15, 30)
    expect again.status() == 409 and again.text_at("code") == "reference_taken"

    // A null or an empty value counts as left out.
    renewed = office().patch("/announcements/1", `{"bags": 15, "expected_on": null}`)
    expect shares(renewed, "allocations") == [(ridge.id, 15)]
    preview = office().get("/lots/preview?product_id={urea}&bags=30&nutrient=&announcement_id=")
    expect shares(preview, "allocations") == [(ford.id, 15), (mill.id, 15)]
  })
}

test "of two changes to an announcement at once, neither is lost" {
  with_three_valleys((_, _, _) => {
    _ = announce("A", urea, 18, 30)
    replies = tasks.map_index(2, i => if i == 0 { amend(1, bags: 7) } else { amend(1, for_day: 9) })
    expect replies.all(reply => reply.status() == 200)
    expect announcement_field(1, "bags") == "7"
      and announcement_field(1, "expected_on") == json.quote(on_day(9))
  })
}

// ## Expected bags

test "an announcement is expected by those that it would reach in time, until it's overdue" {
  with_three_valleys((_, mill, ridge) => {
    expect shares(announce("A", urea, 10, 19), "allocations") == [(mill.id, 5), (ridge.id, 5)]
    expect shares(amend(1, for_day: 20), "allocations") == [(ridge.id, 10)]

    let_days_pass(20)
    expect announcement_field(1, "is_overdue") == "false" and expected_shares(1) == [(ridge.id, 10)]
    expect ridge.outlook() == ["0.0", "230.000", "50.0"]

    let_days_pass(1)
    expect announcement_field(1, "is_overdue") == "true"
      and announcement_field(1, "outstanding") == "10"
    expect expected_shares(1).is_empty() and ridge.outlook() == ["0.0", "0.000", "0.0"]

    fewer = amend(1, bags: 8)
    expect fewer.status() == 200 and fewer.json_at("is_overdue") == "true"
    expect amend(1, for_day: 20).status() == 400
    renewed = amend(1, for_day: 21)
    expect shares(renewed, "allocations") == [(ridge.id, 8)]
    expect renewed.text_at("allocations.0.due_on") == on_day(22)
  })
}

test "announcements are divided latest first, then oldest first, counting both nutrients" {
  with_three_valleys((_, _, ridge) => {
    expect announce("too late", urea, 5, 365).json_at("allocations") == "[]"
    _ = (announce("B", urea, 12, 25), announce("C", urea, 12, 25), announce("D", dap, 12, 30))

    // The DAP has the nitrogen of nearly 4 bags of urea.
    expect [2, 3, 4].map(expected_shares) == [[(ridge.id, 12)], [(ridge.id, 5)], [(ridge.id, 10)]]
    expect ridge.outlook() == ["0.0", "481.000", "100.0"]
    expect ridge.outlook(:phosphorus) == ["0.0", "230.000", "100.0"]
    expect office().get("/announcements?limit=1").json_at("items.0")
      == announced().json_at("items.0")
  })
}

test "an expected bag can't be received, sold or sent" {
  with_three_valleys((_, _, ridge) => {
    expect shares(announce("A", urea, 30, 30), "allocations") == [(ridge.id, 20)]
    expect office().get("/shipments").int_at("items.size") == 0
    expect outcome(ridge.record("received", bags: 1, shipment_id: 1)) == "shipment_id"
    expect outcome(ridge.record("sold", urea, 1)) == "not_on_hand"
    expect outcome(transfer(ridge, urea, 1)) == "not_spare"
  })
}

// ## Dividing with bags expected

test "a lot passes over a valley that an announced lot will serve" {
  with_three_valleys((ford, mill, ridge) => {
    expect shares(preview_lot(urea, 30), "allocations")
      == [(ford.id, 10), (mill.id, 10), (ridge.id, 10)]

    made = announce("A", urea, 15, 30)
    expect made.status() == 201 and made.int_at("outstanding") == 15
    expect shares(made, "allocations") == [(ridge.id, 15)]
    expect made.text_at("allocations.0.due_on") == on_day(31)
    expect ridge.outlook() == ["0.0", "345.000", "75.0"]
      and nitrogen("short_kg", valley: 2) == "460.000"
    expect office().get("/shipments").int_at("items.size") == 0

    expect shares(preview_lot(urea, 30), "allocations") == [(ford.id, 15), (mill.id, 15)]
    expect shares(add_lot("B", urea, 30)) == [(ford.id, 15), (mill.id, 15)]
  })
}

test "three lots that are known of leave three valleys equally covered" {
  with_three_valleys((ford, mill, ridge) => {
    expect shares(announce("A", urea, 15, 10), "allocations") == [(mill.id, 8), (ridge.id, 7)]
    expect shares(announce("B", urea, 15, 30), "allocations") == [(ridge.id, 15)]
    expect expected_shares(1) == [(mill.id, 15)]
    expect shares(add_lot("today's", urea, 15)) == [(ford.id, 15)]

    let_days_pass(10)
    expect shares(add_lot("A", urea, 15, of: 1)) == [(mill.id, 15)]
    let_days_pass(20)
    expect shares(add_lot("B", urea, 15, of: 2)) == [(ridge.id, 15)]
    for store in [ford, mill, ridge] { expect store.outlook() == ["75.0", "0.000", "75.0"] }
    for id in [1, 2] {
      expect announcement_field(id, "outstanding") == "0"
        and announcement_field(id, "is_overdue") == "false"
    }
  })
}

test "a real bag never waits because of an announcement" {
  with_three_valleys((ford, mill, ridge) => {
    expect shares(announce("A", urea, 40, 10), "allocations") == [(mill.id, 20), (ridge.id, 20)]
    expect shares(add_lot("B", urea, 25)) == [(ford.id, 20), (mill.id, 3), (ridge.id, 2)]
    expect expected_shares(1) == [(mill.id, 17), (ridge.id, 18)]

    lot = add_lot("C", urea, 40)
    expect shares(lot) == [(mill.id, 17), (ridge.id, 18)] and lot.int_at("lot.at_depot") == 5
    expect announcement_field(1, "outstanding") == "40" and expected_shares(1).is_empty()
  })
}

test "a lot's bags come off its announcement before it's divided, and the rest stay expected" {
  with_three_valleys((ford, mill, ridge) => {
    _ = announce("A", urea, 20, 30)
    expect shares(preview_lot(urea, 17), "allocations") == [(ford.id, 9), (mill.id, 8)]
    previewed = shares(preview_lot(urea, 17, of: 1), "allocations")
    expect previewed == [(ford.id, 7), (mill.id, 7), (ridge.id, 3)]
    expect announcement_field(1, "outstanding") == "20"

    expect shares(add_lot("A", urea, 17, of: 1)) == previewed
      and announcement_field(1, "outstanding") == "3"
    expect recall(3).int_at("cooperative_id") == ridge.id
      and announcement_field(1, "outstanding") == "3"
    expect office().patch("/lots/1", `{"bags":14}`).status() == 200
    expect announcement_field(1, "outstanding") == "6" and expected_shares(1) == [(ridge.id, 6)]

    records = ["/lots", "/shipments"].map(path => office().get(path).body)
    expect amend(1, bags: 0).int_at("outstanding") == 0
    expect ["/lots", "/shipments"].map(path => office().get(path).body) == records
  })
}

test "the nitrogen in expected DAP counts when urea is divided" {
  with_three_valleys((ford, mill, ridge) => {
    expect shares(announce("A", dap, 10, 30), "allocations") == [(ridge.id, 10)]
    expect ridge.outlook(:phosphorus) == ["0.0", "230.000", "100.0"]
    expect ridge.outlook() == ["0.0", "90.000", "19.5"]
    expect shares(add_lot("B", urea, 12)) == [(ford.id, 5), (mill.id, 5), (ridge.id, 2)]
  })
}

test "expected bags steer a transfer and its suggestion, but make no bag spare" {
  with_three_valleys((ford, mill, ridge) => {
    _ = (ford.record("brought_in", urea, 30), ridge.record("brought_in", urea, 5))
    earlier = office().get("/spare-bags")
    expect shares(earlier, "transfers") == [(ford.id, 10)]
    expect shares(earlier, "transfers.0.allocations") == [(mill.id, 8), (ridge.id, 2)]

    _ = (announce("A", urea, 20, 30), announce("B", dap, 10, 25))
    expect [1, 2].map(expected_shares) == [[(ridge.id, 15)], [(ridge.id, 10)]]
    expect ridge.outlook() == ["25.0", "435.000", "100.0"]
    refused = transfer(ridge, urea, 1)
    expect refused.status() == 409 and refused.text_at("code") == "not_spare"

    report = office().get("/spare-bags")
    expect shares(report, "transfers") == [(ford.id, 10)]
    expect shares(report, "transfers.0.allocations") == [(mill.id, 10)]
    expect shares(transfer(ford, urea, 10)) == [(mill.id, 10)]
  })
}

test "each suggestion goes by what would be expected once those above it are made" {
  with_three_valleys((ford, mill, ridge) => {
    far = add_store("Far", add_valley("Planted", -1), travel_days: 25)
    _ = (far.record("brought_in", urea, 10), ford.record("brought_in", urea, 30))
    expect shares(announce("A", urea, 10, 10), "allocations") == [(mill.id, 5), (ridge.id, 5)]

    // Far's bags can only reach Ridge, which leaves all of the announced ones for Mill.
    report = office().get("/spare-bags")
    expect shares(report, "transfers") == [(far.id, 10), (ford.id, 10)]
    expect shares(report, "transfers.1.allocations") == [(mill.id, 5), (ridge.id, 5)]
    for at, giver in [far, ford] {
      expect shares(transfer(giver, urea, 10)) == shares(report, "transfers.{at}.allocations")
    }
  })
}

test "two lots of one announcement at once are divided as if one came first" {
  with_three_valleys((ford, mill, ridge) => {
    _ = announce("A", urea, 18, 30)
    lots = tasks.map_index(2, i => shares(add_lot("part {i}", urea, 9, of: 1)))
    expect lots.sorted()
      == [[(ford.id, 1), (mill.id, 2), (ridge.id, 6)], [(ford.id, 5), (mill.id, 4)]]
    expect announcement_field(1, "outstanding") == "0"
  })
}
