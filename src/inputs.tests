import keys
import server/scenarios { anonymous }
import ./district { add_district, manager }
import ./main { with_server }

with scenarios
with Keys, keys.KeyChecks = district.server_keys()

test "a name has 1 to 100 characters, however many bytes they take" {
  with_server(() => {
    _ = add_district()
    for (path, body) in [
      ("/accounts", `{"name":"NAME","role":"farmer"}`),
      ("/canals", `{"name":"NAME"}`),
      ("/sections", `{"name":"NAME","canal_id":1,"capacity":1}`),
      ("/gates", `{"name":"NAME","section_id":1,"farmer_id":2}`),
    ] {
      expect manager().post(path, body.replace("NAME", "é".repeat(100))).status() == 201
      for length in [0, 101] {
        reply = manager().post(path, body.replace("NAME", "a".repeat(length)))
        expect reply.status() == 400 and reply.text_at("field") == "name"
      }
    }
  })
}

fn refused_field(path: Str) -> Text {
  reply = manager().get(path)
  expect reply.status() == 400
  reply.text_at("field")
}

test "a misspelled filter is refused, unless the caller is" {
  with_server(() => {
    world = add_district()
    expect refused_field("/bills?farmer=999") == "farmer"
    expect refused_field("/orders?gate=2") == "gate"
    expect refused_field("/gates?farmer_id=2") == "farmer_id"
    expect refused_field("/owed?canal_id=1") == "canal_id"

    expect world.ann.client.get("/owed?canal_id=1").status() == 403
    expect world.rider.get("/bills?farmer=999").status() == 403
    expect anonymous().get("/orders?gate=2").status() == 401
  })
}

test "a list takes its filters and its paging together" {
  with_server(() => {
    world = add_district()
    ids = [0, 1].map(from => {
      _ = world.bo.order(10, from, from + 1)
      world.ann.order(10, from, from + 1).int_at("id")
    })

    path = "/orders?gate_id=1&status=booked&limit=1"
    first = manager().get(path)
    second = manager().get("{path}&after={first.text_at("next")}")
    expect first.int_at("items.size") == 1 and first.int_at("items.0.id") == ids[0]
    expect second.int_at("items.size") == 1 and second.int_at("items.0.id") == ids[1]
    expect manager().get("/bills?farmer_id=999").int_at("items.size") == 0
  })
}

test "a single order or reading ignores a query" {
  with_server(() => {
    _ = add_district().short_order()
    for path in ["/orders/1", "/readings/1"] {
      reply = manager().get("{path}?x=1")
      expect reply.status() == 200 and reply.body == manager().get(path).body
    }
  })
}

// Each list's filters, as README.md gives them.
table filters_of(route: Str) -> Str {
  "/orders"   => "gate_id status"
  "/readings" => "gate_id"
  "/makeups"  => "order_id gate_id status"
  "/payoffs"  => "order_id gate_id"
  "/bills"    => "month farmer_id"
  else        => ""
}

// Any name but `limit` may have an empty value.
fn sent(name: Str) -> Text {
  if name == "limit" { "limit=1" } else { "{name}=" }
}

// This finds each route by itself, including any that's added later.
test "every list and report takes its own query names, and refuses any other" {
  with_server(() => {
    world = add_district()
    names = "after limit gate_id order_id farmer_id canal_id status month id Limit gate_i gate_ids"
    for (method, route) in scenarios.served_routes() {
      if method != "GET" or route == "/healthz" or route.ends_with("/:id") { continue }

      path = route.replace(":id", "{world.main}")
      paging = if manager().get(path).body.starts_with(`{"items":`) { "after limit" } else { "" }
      taken = "{paging} {filters_of(route)}"
      for name in names.words() {
        if taken.words().has(name) {
          expect manager().get("{path}?{sent(name)}").status() == 200
        } else {
          expect refused_field("{path}?{sent(name)}") == name
        }
      }

      all_taken = taken.words().map(name => sent(name)).join("&")
      expect manager().get("{path}?{all_taken.replace("i", "%69")}&").status() == 200
      for (odd, name) in [
        ("x", "x"),
        ("x=1&x=2", "x"),
        ("%C3%A9+%22=1", `é "`),
        ("a?limit=1", "a?limit"),
      ] {
        expect refused_field("{path}?{all_taken}&{odd}") == name
      }
    }
  })
}
