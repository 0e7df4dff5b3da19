import keys
import server/scenarios
import ./district { District, add_district, add_farmer, go_to_hour, litres, manager }
import ./main { with_server }

with scenarios
with Keys, keys.KeyChecks = district.server_keys()

test "a canal's total is the district's settled shortfalls, until they're made up" {
  with_server(() => {
    world = add_district()
    cy = add_farmer("cy", world.head)
    cys = cy.order(20, 0, 10).int_at("id")
    _ = world.bo.order(10, 0, 10)  // Nobody has read this yet.
    anns = world.short_order()
    _ = world.read(cy, 5, 0, 10, turned_away: 5)
    _ = cy.answer(cys, "decline")

    totals = manager().get("/owed")
    expect totals.int_at("items.0.owed") == litres(100, 4) + litres(10, 10)
    expect totals.int_at("items.0.without_makeup") == litres(10, 10)
    expect totals.text_at("items.1.name") == "Lateral" and totals.int_at("items.1.owed") == 0

    along = manager().get("/canals/{world.main}/owed")
    expect along.int_at("owed") == totals.int_at("items.0.owed")
    expect along.int_at("gates.0.gate_id") == cy.gate_id
    expect along.int_at("gates.1.owed") == litres(100, 4)

    _ = world.ann.answer(anns, "accept")
    go_to_hour(40)
    _ = world.read(world.ann, 100, 23, 27)
    expect manager().get("/canals/{world.main}/owed").int_at("gates.size") == 1
    expect manager().get("/canals/{world.lateral}/owed").int_at("owed") == litres(10, 10)
  })
}

// Only Ann's gate is owed any, so both reports give the same figures at every level.
fn expect_reported(world: District, owed: Int, without_makeup: Int) {
  (totals, along) = (manager().get("/owed"), manager().get("/canals/{world.main}/owed"))
  expect [totals.int_at("items.0.owed"), along.int_at("owed"), along.int_at("gates.0.owed")]
    == [owed, owed, owed]
  expect totals.int_at("items.0.without_makeup") == without_makeup
  expect along.int_at("without_makeup") == without_makeup
  expect along.int_at("gates.0.without_makeup") == without_makeup
}

test "what an offer leaves uncovered is without a makeup" {
  with_server(() => {
    world = add_district()
    id = world.book_morning()
    go_to_hour(12)
    first = world.read(world.ann, 100, 6, 9).int_at("id")
    _ = world.read(world.ann, 50, 9, 12)
    district.let_jobs_run()
    expect_reported(world, owed: 540_000, without_makeup: 0)

    _ = world.void(first)
    district.let_jobs_run()
    expect_reported(world, owed: 1_620_000, without_makeup: 1_080_000)
    expect world.rider.get("/makeups?order_id={id}").int_at("items.0.litres") == 540_000
  })
}

test "a running makeup has yet to bring the seconds that nobody has read" {
  with_server(() => {
    world = add_district()
    id = world.book_morning()
    go_to_hour(36)
    _ = world.ann.answer(id, "accept")
    expect world.makeups(id) == ["accepted 49-55"]
    go_to_hour(52)
    expect_reported(world, owed: 2_160_000, without_makeup: 0)

    reading = world.read(world.ann, 50, 49, 51).int_at("id")
    expect_reported(world, owed: 1_800_000, without_makeup: 360_000)

    // Voided readings, those at other gates, and hours before the makeup don't count.
    _ = world.void(reading)
    _ = world.read(world.bo, 50, 49, 51)
    expect_reported(world, owed: 2_160_000, without_makeup: 0)
    _ = world.read(world.ann, 0, 47, 50)
    expect_reported(world, owed: 2_160_000, without_makeup: 360_000)
  })
}

test "a makeup that's rounded up doesn't cover another order's water" {
  with_server(() => {
    world = add_district()
    ids = [0, 1].map(from => world.ann.order(70, from, from + 1).int_at("id"))
    go_to_hour(2)
    _ = world.read(world.ann, 69, 0, 2)
    expect world.ann.answer(ids[0], "accept").int_at("litres") == 3640
    _ = world.ann.answer(ids[1], "decline")
    expect_reported(world, owed: 7200, without_makeup: 3600)
  })
}

test "only managers see what's owed along a canal" {
  with_server(() => {
    world = add_district()
    for path in ["/owed", "/canals/1/owed"] {
      expect world.rider.get(path).status() == 403 and world.ann.client.get(path).status() == 403
    }

    expect manager().get("/canals/9/owed").status() == 404
  })
}
