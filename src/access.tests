import keys
import time
import server/access_test
import server/scenarios { TestClient, anonymous }
import server/two_worlds
import ./district { Farmer, add_canal, add_farmer, add_person, add_section, at_hour, manager }
import ./district { post_reading }
import ./main { with_server_after }

with scenarios
with Keys, keys.KeyChecks = district.server_keys()

fn set_up_farmer(name: Str) -> access_test.Customer {
  turn = manager().get("/canals").int_at("items.size")
  canal_id = add_canal("canal {turn}")
  farmer = add_farmer(name, add_section(canal_id, 1000))
  rider = add_person("rider", "rider").client

  // Each farmer in turn has a bill for a later month of last year.
  month = time.YearMonth.parse("2026-0{turn + 5}") else panic("there are only a few turns")
  first_day = month.first_day().start_of_day()
  expect post_reading(rider, farmer, 1, first_day, 1h * (1 + turn)).status() == 201

  // Three orders fall short and are offered makeups, of which two are declined and one is moved.
  // The last falls short too, and is paid off.
  now = district.hour_now()
  ids = [1, 2, 3, 300, 301, 302, 303, 4].map(
    from => farmer.order(10, now + from, now + from + 1).int_at("id")
  )
  district.go_to_hour(now + 5)
  expect post_reading(rider, farmer, 1, at_hour(now), 5h).status() == 201
  for id in ids[..2] { _ = farmer.answer(id, "decline") }
  _ = district.ask_for(farmer.client, ids[0], from: now + 100)
  _ = farmer.client.post("/orders/{ids[3]}/cancel", "")
  _ = farmer.order(10, now + 400, now + 401)
  _ = district.set_terms(canal_id, 0, 50.00)
  _ = farmer.pay_off(ids[7])
  for list in ["/orders", "/makeups", "/payoffs"] { _ = farmer.client.get(list) }

  // A month only closes once, and the rider is tried on it first. So it comes after the rider's
  // work.
  _ = district.close_month("{month}", 1.00, 1.00)
  _ = farmer.client.get("/bills?month={month}")

  access_test.Customer {
    people: [farmer.client],
    staff: [manager(), rider],
    staff_only: [
      "/accounts/*", "POST /canals", "POST /sections", "POST /gates", "/sections/:id/capacity",
      "POST /readings/*", "/owed", "/canals/:id/owed", "/months/:month/close",
      "/canals/:id/terms", "/gates/:id/section",
    ],
    refused: [(rider, "POST PUT /* except /readings/*")],
  }
}

// The test follows an id from one server to the next by its value alone. If every table counted
// from 1, it would take order 4 for makeup 4, replay the wrong one, and give up on that route.
fn with_distinct_ids(scene: fn()) {
  with_server_after(
    [
      "alter sequence canal_id_seq restart 1001",
      "alter sequence section_id_seq restart 2001",
      "alter sequence gate_id_seq restart 3001",
      "alter sequence water_order_id_seq restart 4001",
      "alter sequence reading_id_seq restart 5001",
      "alter sequence makeup_id_seq restart 6001",
      "alter sequence bill_id_seq restart 7001",
      "alter sequence payoff_id_seq restart 8001",
    ],
    scene,
  )
}

// This finds each route by itself, including any that's added later.
test "each route keeps farmers apart, and riders only write readings" {
  set_time_limit(5m)
  access_test.run(with_distinct_ids, set_up_farmer, [
    :shared_reply("GET /canals"),
    :shared_reply("GET /sections"),
    :shared_reply("GET /months"),
  ])
}

// two_worlds can't make up these requests by itself. It compares their replies.
fn probe_order(id: Int, outsiders: [TestClient]) {
  for client in outsiders {
    _ = client.post("/orders/{id}/cancel", "")
    _ = client.post("/orders/{id}/payoff", "")
    _ = district.ask_for(client, id)
  }
}

// The one reading leads to a different credit, fault, makeup, payoff and bill for Ann.
test "a farmer can't tell how much water another took, turned away, is owed or was billed for" {
  set_time_limit(5m)
  two_worlds.run(with_distinct_ids, worlds => {
    world = district.add_district()
    (ann, bo) = (world.ann, world.bo)
    _ = district.set_terms(world.main, 30, 50.00)
    anns = ann.order(50, 0, 10).int_at("id")
    _ = bo.order(50, 0, 10)
    district.go_to_hour(10)
    _ = world.read(bo, 20, 0, 10)
    _ = worlds.secretly_either(
      owner: ann.client,
      outsiders: [bo.client, anonymous()],
      () => world.read(ann, 10, 0, 10, turned_away: 15),
      () => world.read(ann, 45, 0, 10),
    )

    probe_order(anns, [bo.client, anonymous()])
    district.go_to_hour(31 * 24)
    expect ann.pay_off(anns).status() == 201
    _ = district.close_month("2027-03", 10.00, 20.00)
    worlds.also_get([
      "/bills?farmer_id={ann.id}",
      "/readings?gate_id={ann.gate_id}",
      "/orders?gate_id={ann.gate_id}",
      "/makeups?gate_id={ann.gate_id}",
      "/payoffs?gate_id={ann.gate_id}",
    ])
  })
}

// Gaps in the ids of a farmer's new orders do show how many others were placed, as NOTES.md says.
test "a farmer can't tell another's order from one that doesn't exist" {
  set_time_limit(5m)
  two_worlds.run(with_distinct_ids, worlds => {
    world = district.add_district()
    _ = world.bo.order(50, 0, 10)
    placed = worlds.secretly(
      owner: world.ann.client,
      outsiders: [world.bo.client, anonymous()],
      () => world.ann.order(50, 0, 10),
    )
    probe_order(placed.int_at("id"), [world.bo.client, anonymous()])
  })
}
