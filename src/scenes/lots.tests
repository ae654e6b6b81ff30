// Previewing, entering, dividing and correcting a lot.
import tasks
import ../main
import ./districts {
  add_grower, dap, high_valley, urea, with_catalog, with_three_valleys, with_two_valleys,
}
import ./requests {
  add_lot, change_valley, let_days_pass, nitrogen, office, on_day, outcome, preview_lot, recall,
  shares,
}

with main

test "a lot goes to the least covered of those that it can reach in time" {
  with_catalog(() => {
    _ = add_grower("too soon", 1)
    (mid, high) = (add_grower("mid", 2), add_grower("high", 31))
    _ = mid.record("brought_in", urea, 6)

    preview = preview_lot(urea, 11)
    lot = add_lot("A", urea, 11)
    expect shares(lot) == [(mid.id, 3), (high.id, 8)] and lot.int_at("lot.at_depot") == 0
    expect shares(preview, "allocations") == shares(lot)
    expect shares(high.clerk.get(high.path("shipments")), "items") == [(high.id, 8)]
    expect lot.text_at("shipments.0.due_on") == on_day(2)
    expect add_lot("A", urea, 11).text_at("code") == "reference_taken"
    expect add_lot("B", 9, 11).text_at("field") == "product_id"

    let_days_pass(1)
    expect shares(add_lot("B", urea, 30)) == [(high.id, 12)]
  })
}

test "a delivery is entered once, however its reference is capitalized or padded" {
  with_catalog(() => {
    _ = add_grower("ann", 9)
    expect add_lot("Perú 17", urea, 5).text_at("lot.reference") == "Perú 17"
    for again in ["Perú 17 ", " Perú 17", "perú 17", "PERÚ 17", "Peru\u{301} 17"] {
      expect add_lot(again, urea, 5).status() == 409
    }

    statuses = tasks.map_index(2, i => add_lot(["Perú 18", "perú 18"][i], urea, 5).status())
    expect statuses.sorted() == [201, 409] and nitrogen("percent") == "50.0"
  })
}

test "a lot's faults are refused in order: product, nutrient, announcement and then reference" {
  with_three_valleys(travel_days: 3, (_, _, _) => {
    expect shares(add_lot("T1", urea, 30)).size == 3
    for id in 1..=3 { expect recall(id).status() == 200 }

    expect office().patch("/lots/1", `{"bags":0}`).status() == 200
    taken = add_lot("t1", urea, 30)
    expect taken.status() == 409 and taken.text_at("code") == "reference_taken"
    expect outcome(add_lot("t1", urea, 30, of: 9)) == "announcement_id"
    expect outcome(add_lot("t1", urea, 30, :phosphorus, of: 9)) == "nutrient"
    expect outcome(add_lot("t1", 9, 30, :phosphorus, of: 9)) == "product_id"
  })
}

test "valleys that plant on one day are listed, and served in a tie, oldest first" {
  with_three_valleys(travel_days: 3, (ford, mill, ridge) => {
    expect change_valley(3, "High", 5).status() == 200
    report = office().get("/coverage")
    expect [0, 1, 2].map(at => report.text_at("valleys.{at}.name")) == ["Low", "High", "Mid"]
    expect shares(preview_lot(urea, 1), "allocations") == [(ford.id, 1)]
    expect shares(preview_lot(urea, 2), "allocations") == [(ford.id, 1), (ridge.id, 1)]
    expect shares(preview_lot(urea, 5), "allocations")
      == [(ford.id, 2), (mill.id, 1), (ridge.id, 2)]
  })
}

test "bags on the road count toward coverage, and can't be sold or divided again" {
  with_catalog(() => {
    ann = add_grower("ann", 9)
    _ = add_lot("A", urea, 10)
    expect nitrogen("percent") == "50.0"
    expect ann.record("sold", urea, 1).text_at("code") == "not_on_hand"

    bo = add_grower("bo", 19)
    expect shares(office().post("/lots/1/divide", "")).is_empty()
    expect shares(add_lot("B", urea, 10)) == [(bo.id, 10)]
  })
}

test "bags that nobody needs stay at the depot, for later or for their other nutrient" {
  with_catalog(() => {
    ann = add_grower("ann", 9)
    expect add_lot("A", dap, 25).int_at("lot.at_depot") == 15

    bo = add_grower("bo", 19)
    expect shares(office().post("/lots/1/divide", "")) == [(bo.id, 10)]
    expect shares(office().post("/lots/1/divide?nutrient=nitrogen", ""))
      == [(ann.id, 3), (bo.id, 2)]
    expect office().get("/lots").int_at("items.0.at_depot") == 0

    _ = add_lot("B", urea, 99)
    expect office().post("/lots/2/divide?nutrient=phosphorus", "").text_at("field") == "nutrient"
    expect office().post("/lots/9/divide", "").status() == 404
  })
}

test "lots entered at once don't both fill the same need" {
  with_catalog(() => {
    _ = add_grower("ann", 9)
    left = tasks.map_index(3, i => add_lot("lot {i}", urea, 15).int_at("lot.at_depot"))
    expect left.sorted() == [0, 10, 15]
  })
}

test "a lot's count can be corrected, but not to less than was sent" {
  with_catalog(() => {
    _ = add_grower("ann", 9)
    id = add_lot("A", urea, 200).int_at("shipments.0.id")
    expect office().patch("/lots/1", `{"bags":19}`).text_at("code") == "already_sent"
    expect office().patch("/lots/1", `{"bags":20}`).int_at("at_depot") == 0
    _ = recall(id)
    expect office().patch("/lots/1", `{"bags":0}`).int_at("at_depot") == 0
  })
}

// ## Choosing the nutrient

test "a preview and a new lot go by the nutrient that was chosen, for that division alone" {
  with_two_valleys((ford, ridge) => {
    _ = ford.move(high_valley, new_season: false)
    expect shares(preview_lot(dap, 10), "allocations") == [(ford.id, 5), (ridge.id, 5)]
    expect shares(preview_lot(dap, 10, :nitrogen), "allocations") == [(ridge.id, 10)]
    expect shares(add_lot("A", dap, 10, :nitrogen)) == [(ridge.id, 10)]

    expect recall(1).status() == 200
    expect shares(office().post("/lots/1/divide", "")) == [(ford.id, 5), (ridge.id, 5)]
  })
}

test "a preview or a new lot whose choice can't be followed is refused" {
  with_two_valleys((_, ridge) => {
    for choice in [
      "nutrient=phosphorus",
      "nutrient=potash",
      "nutrint=nitrogen",
      "nutri%65nt=phosphorus",
      "nutrient=nitrogen&nutrient=phosphorus",
    ] {
      expect office().get("/lots/preview?product_id={urea}&bags=20&{choice}").status() == 400
    }

    lacking = add_lot("A", urea, 20, :phosphorus)
    expect lacking.status() == 400 and lacking.text_at("field") == "nutrient"
    lot = `{"reference":"A","product_id":1,"bags":20}`
    expect office().post("/lots?nutrient=nitrogen", lot).status() == 400
    expect office().get("/lots").int_at("items.size") == 0
    expect shares(office().post("/lots", lot)) == [(ridge.id, 20)]
  })
}
