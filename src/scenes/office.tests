// What the office enters: valleys, products, crops, cooperatives and their areas.
import server/scenarios { anonymous }
import ../main { with_server }
import ./districts { add_grower, maize, with_catalog, with_three_valleys }
import ./requests {
  add_cooperative, add_store, add_valley, change_valley, nitrogen, office, on_day, product,
  valley_details,
}

with main

test "the office adds a valley, once, with a real date" {
  with_server(() => {
    valley = valley_details("Low", 9)
    expect anonymous().post("/valleys", valley).status() == 401
    expect office().post("/valleys", valley).text_at("plants_on") == on_day(9)
    expect office().post("/valleys", valley).status() == 409
    expect office().post("/valleys", `{"name":"Mid","plants_on":"2027-02-30"}`).status() == 400
    expect office().post("/valleys", valley_details(" ", 9)).status() == 400
  })
}

test "the office moves a planting date" {
  with_server(() => {
    id = add_valley("Low", 9)
    expect change_valley(id, "Low", 11).status() == 200
    expect change_valley(99, "Low", 11).status() == 404
    expect office().get("/valleys").text_at("items.0.plants_on") == on_day(11)
  })
}

test "a product has some nutrient, and no more than its weight" {
  with_server(() => {
    for (nitrogen, phosphorus) in [("0", "0"), ("60", "40.1"), ("-1", "20"), ("20.65", "0")] {
      expect office().post("/products", product("Odd", nitrogen, phosphorus)).status() == 400
    }

    id = office().post("/products", product("Sulphate", "26", "0")).int_at("id")
    expect office().put("/products/{id}", product("Sulphate", "20.6", "0")).status() == 200
    expect office().get("/products").json_at("items.0.nitrogen_percent") == "20.6"
  })
}

test "the office enters and corrects a crop's recommended amounts" {
  with_server(() => {
    crop = `{"name":"Maize","nitrogen_kg_per_ha":92,"phosphorus_kg_per_ha":46}`
    id = office().post("/crops", crop).int_at("id")
    expect office().put("/crops/{id}", crop.replace("92", "1000")).status() == 200
    expect office().put("/crops/{id}", crop.replace("92", "1000.1")).status() == 400
    expect office().get("/crops").json_at("items.0.nitrogen_kg_per_ha") == "1000.0"
  })
}

test "a cooperative is in a valley that exists" {
  with_server(() => {
    ann = add_store("ann", add_valley("Low", 9))
    details = `{"name":"ann","valley_id":9,"travel_days":4}`
    expect office().post("/cooperatives", details).text_at("field") == "valley_id"
    expect office().put("/cooperatives/{ann.id}", details).text_at("field") == "valley_id"
    expect office().put("/cooperatives/{ann.id}", details.replace("9", "1")).status() == 200
    expect ann.clerk.get("/cooperatives").int_at("items.0.travel_days") == 4
  })
}

test "a cooperative's name has up to 100 letters, and differs from the others in its valley" {
  with_three_valleys(travel_days: 3, (_, _, _) => {
    expect add_cooperative("Ford", 1).status() == 409 and add_cooperative("Ford", 2).status() == 201
    expect add_cooperative("ford", 1).status() == 201
    expect add_cooperative("a".repeat(100), 1).status() == 201
    too_long = add_cooperative("a".repeat(101), 1)
    expect too_long.status() == 400 and too_long.text_at("field") == "name"
  })
}

test "the office sets a crop's area, and only that cooperative's clerk sees it" {
  with_catalog(() => {
    (ann, bo) = (add_grower("ann", 9), add_grower("bo", 19))
    area = `{"hectares":2.25}`
    expect office().put(ann.path("areas/{maize}"), area).status() == 200
    expect ann.clerk.get(ann.path("areas")).json_at("items") == `[{"crop_id":1,"hectares":2.25}]`

    expect ann.clerk.put(ann.path("areas/{maize}"), area).status() == 403
    expect bo.clerk.get(ann.path("areas")).status() == 404
    expect office().put(ann.path("areas/9"), area).status() == 404
    expect office().get("/cooperatives/9/areas").status() == 404
  })
}
