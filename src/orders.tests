import keys
import tasks
import server/scenarios { move_clock }
import ./district { Farmer, add_district, manager }
import ./main { with_server }

with scenarios
with Keys, keys.KeyChecks = district.server_keys()

test "an order needs room at its gate and in every section above it" {
  with_server(() => {
    world = add_district()
    (ann, bo) = (world.ann, world.bo)
    expect ann.order(101, 0, 10).text_at("code") == "no_room"
    expect ann.order(100, 0, 10).int_at("ordered") == 3_600_000
    expect bo.order(51, 9, 12).text_at("code") == "no_room"  // They share the head.
    expect bo.order(40, 9, 12).status() == 201
    expect bo.order(1, 11, 13).text_at("code") == "no_room"  // His gate is in use.
    expect bo.order(100, 12, 13).status() == 201
  })
}

test "when two farmers order the last of the room at once, only one gets it" {
  with_server(() => {
    world = add_district()
    farmers = [world.ann, world.bo]
    statuses = tasks.map_index(2, i => farmers[i].order(100, 0, 10).status())
    expect statuses.has(201) and statuses.has(409)
  })
}

test "cancelling frees the room, but only before the order begins" {
  with_server(() => {
    world = add_district()
    first = world.ann.order(100, 0, 10).int_at("id")
    expect world.ann.client.post("/orders/{first}/cancel", "").text_at("status") == "cancelled"

    second = world.bo.order(100, 0, 10).int_at("id")
    move_clock(15h)
    expect world.bo.client.post("/orders/{second}/cancel", "").text_at("code") == "already_begun"
    expect world.rider.get("/orders?status=booked").int_at("items.size") == 1
  })
}

test "a cancelled order can be cancelled again, even after its start" {
  with_server(() => {
    ann = add_district().ann
    id = ann.order(100, 6, 12).int_at("id")
    for hour in [0, 1, 7] {
      district.go_to_hour(hour)
      reply = ann.client.post("/orders/{id}/cancel", "")
      expect reply.status() == 200 and reply.text_at("status") == "cancelled"
      expect reply.int_at("owed") == 0 and not reply.body.contains("fault")
    }
  })
}

test "only a gate's farmer or a manager orders for it" {
  with_server(() => {
    world = add_district()
    expect Farmer { ..world.ann, client: world.bo.client }.order(10, 0, 1).status() == 404
    expect Farmer { ..world.ann, client: world.rider }.order(10, 0, 1).status() == 403
    id = Farmer { ..world.ann, client: manager() }.order(10, 0, 1).int_at("id")

    expect world.ann.client.get("/orders/{id}").status() == 200
    expect world.bo.client.get("/orders/{id}").status() == 404
    expect world.bo.client.post("/orders/{id}/cancel", "").status() == 404
  })
}

test "an order's flow and hours have to make sense" {
  with_server(() => {
    ann = add_district().ann
    expect ann.order(10, -16, 0).text_at("code") == "in_the_past"
    expect ann.order(10, 9000, 9001).text_at("code") == "too_far_ahead"
    expect ann.order(0, 0, 1).text_at("field") == "flow"
    expect ann.order(10, 0, 0).text_at("field") == "hours"
    expect ann.order(10, 0, 745).text_at("field") == "hours"

    body = `{"gate_id":1,"flow":1,"hours":1,"starts_at":"2027-03-02T00:00:00.5Z"}`
    expect ann.client.post("/orders", body).text_at("field") == "starts_at"
  })
}

test "a retry doesn't order twice, even if a reply is lost" {
  with_server(() => {
    farmer = add_district().ann
    ann = Farmer { ..farmer, client: farmer.client.with_header("idempotency-key", "k") }
    _ = simulate(only: [:lost_reply], () => ann.order(10, 0, 1))
    expect ann.order(10, 0, 1).status() == 201
    expect ann.client.get("/orders").int_at("items.size") == 1
  })
}
