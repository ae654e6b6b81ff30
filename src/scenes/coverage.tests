// The report of how much of each valley's need is met.
import ../main { with_server }
import ./districts { add_grower, dap, with_catalog }
import ./requests { add_valley, office, on_day }

with main

test "the officer sees each valley's coverage, soonest first" {
  with_catalog(() => {
    (_, low) = (add_grower("high", 31), add_grower("low", 9))
    _ = add_valley("empty", 61)
    for (kind, bags) in [("brought_in", 8), ("sold", 2), ("damaged", 3)] {
      expect low.record(kind, dap, bags).status() == 201
    }

    report = office().get("/coverage")
    expect report.text_at("valleys.0.name") == "low"
    expect report.int_at("valleys.0.days_to_planting") == 9
    expect report.json_at("valleys.0.phosphorus")
      == `{"percent":50.0,"expected_percent":50.0,"expected_kg":0.000,"need_kg":230.000,`
        + `"short_kg":115.000,"on_hand_kg":69.000,`
        + `"sold_kg":46.000,"in_transit_kg":0.000,"late_kg":0.000}`
    expect report.json_at("valleys.0.cooperatives.0.nitrogen.percent") == "9.7"
    expect report.json_at("valleys.1.nitrogen.percent") == "0.0"
    expect report.json_at("valleys.2.nitrogen.percent") == "null"
    expect low.clerk.get("/coverage").status() == 403
  })
}

test "today is the district's date, and not UTC's" {
  with_server(["TZ=HST10"], () => {
    expect office().get("/coverage").text_at("today") == on_day(-1)
  })
}
