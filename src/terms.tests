import keys
import server/scenarios
import ./district { add_district, manager, set_terms }
import ./main { with_server }

with scenarios
with Keys, keys.KeyChecks = district.server_keys()

test "a canal shows the terms that it was last given, and no other canal does" {
  with_server(() => {
    world = add_district()
    expect set_terms(world.main, 0, 0.00).status() == 200

    main = `{"id":1,"name":"Main","shortest_makeup":1440,"payoff_price":100000.00}`
    expect set_terms(world.main, 1440, 100_000.00).body == main
    expect world.ann.client.get("/canals").json_at("items")
      == "[{main},\{\"id\":2,\"name\":\"Lateral\"}]"
  })
}

test "only a manager sets terms, and only whole ones that are within the limits" {
  with_server(() => {
    world = add_district()
    path = "/canals/{world.main}/terms"
    for (body, field) in [
      (`{"shortest_makeup":-1,"payoff_price":50}`, "shortest_makeup"),
      (`{"shortest_makeup":1441,"payoff_price":50}`, "shortest_makeup"),
      (`{"shortest_makeup":1.5,"payoff_price":50}`, "shortest_makeup"),
      (`{"payoff_price":50}`, "shortest_makeup"),
      (`{"shortest_makeup":30,"payoff_price":1.005}`, "payoff_price"),
      (`{"shortest_makeup":30,"payoff_price":-0.01}`, "payoff_price"),
      (`{"shortest_makeup":30,"payoff_price":100000.01}`, "payoff_price"),
      (`{"shortest_makeup":30}`, "payoff_price"),
    ] {
      reply = manager().put(path, body)
      expect reply.status() == 400 and reply.text_at("field") == field
    }

    for client in [world.ann.client, world.rider] {
      expect client.put(path, `{"shortest_makeup":30,"payoff_price":50}`).status() == 403
    }

    expect set_terms(9, 30, 50.00).status() == 404
    expect manager().get("/canals").json_at("items.0") == `{"id":1,"name":"Main"}`
  })
}
