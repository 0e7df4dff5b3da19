import keys
import server/scenarios
import ./district { add_district, add_farmer, go_to_hour, litres, manager }
import ./main { with_server }

with scenarios
with Keys, keys.KeyChecks = district.server_keys()

test "a canal's total is the district's settled shortfalls, until they're made up" {
  with_server(() => {
    world = add_district()
    cy = add_farmer("cy", world.head)
    cys = cy.order(20, 0, 10).int_at("id")
    _ = world.bo.order(10, 0, 10)  // Nobody has read this yet.
    anns = world.short_order()
    _ = world.read(cy, 5, 0, 10, turned_away: 5)
    _ = cy.answer(cys, "decline")

    totals = manager().get("/owed")
    expect totals.int_at("items.0.owed") == litres(100, 4) + litres(10, 10)
    expect totals.int_at("items.0.without_makeup") == litres(10, 10)
    expect totals.text_at("items.1.name") == "Lateral" and totals.int_at("items.1.owed") == 0

    along = manager().get("/canals/{world.main}/owed")
    expect along.int_at("owed") == totals.int_at("items.0.owed")
    expect along.int_at("gates.0.gate_id") == cy.gate_id
    expect along.int_at("gates.1.owed") == litres(100, 4)

    _ = world.ann.answer(anns, "accept")
    go_to_hour(40)
    _ = world.read(world.ann, 100, 23, 27)
    expect manager().get("/canals/{world.main}/owed").int_at("gates.size") == 1
    expect manager().get("/canals/{world.lateral}/owed").int_at("owed") == litres(10, 10)
  })
}

test "only managers see what's owed along a canal" {
  with_server(() => {
    world = add_district()
    for path in ["/owed", "/canals/1/owed"] {
      expect world.rider.get(path).status() == 403 and world.ann.client.get(path).status() == 403
    }

    expect manager().get("/canals/9/owed").status() == 404
  })
}
