// The routes that refuse a query parameter or a body that they don't take.
import json
import ../main { with_server }
import ./districts { urea, void_fords_sale, with_two_valleys }
import ./requests { add_lot, office, on_day, outcome, shares }

with main

test "a recall, a divide, a void or a transfer that asks for what it can't do changes nothing" {
  with_two_valleys((ford, ridge) => {
    expect shares(add_lot("A", urea, 20)) == [(ridge.id, 20)]
    expect office().post("/shipments/1/recall", `{"bags": 2}`).status() == 400
    expect office().get("/shipments").int_at("items.0.in_transit") == 20
    expect office().post("/shipments/1/recall", `{}`).int_at("recalled") == 20

    expect office().post("/lots/1/divide", `{"nutrient": "nitrogen"}`).status() == 400
    expect office().get("/lots").int_at("items.0.at_depot") == 20

    expect office().post(void_fords_sale, `{"bags": 2}`).status() == 400
    expect office().post(void_fords_sale, "").status() == 200

    all = `{"cooperative_id":1,"product_id":1,"bags":20}`
    expect office().post("/transfers?nutrient=nitrogen", all).status() == 400
    expect ford.stock() == (20, 0)
  })
}

// A request that works, with all that it takes.
data Asked { method: Str = "POST", target: Str, body: Text = "" }

test "no route that announces bags, divides them or takes them back ignores any part of a request" {
  requests = [
    Asked { method: "GET", target: "/lots/preview?product_id=2&bags=9&nutrient=nitrogen" },
    Asked {
      target: "/lots",
      body: `"reference":"A","product_id":2,"bags":9,"nutrient":"nitrogen"`,
    },
    Asked { target: "/shipments/1/recall" },
    Asked { target: "/shipments/1/restore" },
    Asked { target: "/shipments/1/recall" },  // so that there are bags to divide
    Asked { target: "/lots/1/divide?nutrient=nitrogen" },
    Asked { target: void_fords_sale },
    Asked {
      target: "/transfers",
      body: `"cooperative_id":1,"product_id":1,"bags":9,"nutrient":"nitrogen"`,
    },
    Asked {
      target: "/announcements",
      body: `"reference":"A","product_id":2,"bags":9,"expected_on":"` + on_day(8) + `"`,
    },
    Asked { method: "PATCH", target: "/announcements/1", body: `"bags":8` },
  ]

  // Each name that one of them takes somewhere, and some that none does.
  names = [
    "nutrient", "bags", "product_id", "cooperative_id", "reference", "id", "limit", "Nutrient",
  ]

  with_two_valleys((ford, _) => {
    lists: List<Text> = ["/announcements", "/lots", "/shipments", ford.path("entries")]
    for request in requests {
      Asked { method, target, body } = request
      records = lists.map(path => office().get(path).body)
      for name in names {
        value = if name.contains("utrient") { "nitrogen" } else { "1" }
        if not target.contains("?{name}=") and not target.contains("&{name}=") {
          mark = if target.contains("?") { "&" } else { "?" }
          reply = office().call(method, "{target}{mark}{name}={value}", "\{{body}}")
          expect (target, reply.status(), outcome(reply)) == (target, 400, name)
        }

        if not body.contains(json.quote(name)) {
          comma = if body.is_empty() { "" } else { "," }
          member = "{json.quote(name)}:{json.quote(value)}"
          reply = office().call(method, target, "\{{body}{comma}{member}}")
          expect (target, reply.status(), outcome(reply)) == (target, 400, name)
        }
      }

      for odd in ["2", "null", "[]", `""`, "bags=2", `{}{"bags":2}`] {
        expect (target, office().call(method, target, odd).status()) == (target, 400)
      }

      expect lists.map(path => office().get(path).body) == records
      expect outcome(office().call(method, target, "\{{body}}")) == "done"
    }
  })
}

test "the suggestions take no query parameter" {
  with_server(() => {
    for name in ["nutrient", "limit", "announcement_id"] {
      reply = office().get("/spare-bags?{name}=nitrogen")
      expect reply.status() == 400 and reply.text_at("field") == name
    }
  })
}
