import keys
import tasks
import server/scenarios
import ./district { Settled, add_district, ask_for, at_hour, go_to_hour, litres, post_reading }
import ./main { with_server }

with scenarios
with Keys, keys.KeyChecks = district.server_keys()

test "the district's shortfall is offered, and its delivery is credited to the order" {
  with_server(() => {
    world = add_district()
    id = world.short_order()
    expect world.makeups(id) == ["offered 23-27"]
    expect world.ann.answer(id, "accept").int_at("litres") == litres(100, 4)

    go_to_hour(27)
    expect world.read(world.ann, 100, 23, 27).int_at("credits.0.order_id") == id
    expect world.makeups(id) == ["finished 23-27"]
    expect world.ann.client.get("/orders/{id}").int_at("owed") == 0
  })
}

test "water that was turned away earns no makeup, in the order's hours or in a makeup's" {
  with_server(() => {
    world = add_district()
    id = world.ann.order(100, 0, 10).int_at("id")
    go_to_hour(10)
    _ = world.read(world.ann, 0, 0, 10, turned_away: 60)
    expect world.ann.answer(id, "accept").int_at("litres") == litres(40, 10)

    go_to_hour(27)
    _ = world.read(world.ann, 0, 23, 27, turned_away: 100)
    expect world.makeups(id) == ["finished 23-27"]
    expect ask_for(world.ann.client, id, 50).text_at("code") == "nothing_owed"
  })
}

test "a makeup that falls short is followed by another" {
  with_server(() => {
    world = add_district()
    id = world.short_order()
    _ = world.ann.answer(id, "accept")
    go_to_hour(27)
    _ = world.read(world.ann, 100, 23, 26)
    expect world.makeups(id) == ["accepted 23-27"]
    go_to_hour(51)
    expect world.makeups(id) == ["finished 23-27", "offered 64-65"]
  })
}

test "a makeup is rounded up to a second, and what that adds is unordered" {
  with_server(() => {
    world = add_district()
    id = world.ann.order(70, 0, 1).int_at("id")
    go_to_hour(1)
    _ = world.read(world.ann, 69, 0, 1)
    expect world.settled(id).owed == 3600
    makeup = world.ann.answer(id, "accept")
    expect makeup.int_at("flow") == 70 and makeup.int_at("litres") == 70 * 52

    go_to_hour(15)
    expect post_reading(world.rider, world.ann, 70, at_hour(14), 52s).int_at("unordered") == 40
    expect world.settled(id) == Settled { delivered: 252_000, fault: "nobody" }
  })
}

test "a makeup lasts at most 31 days, and the rest is offered after it" {
  with_server(() => {
    world = add_district()
    id = world.ann.order(100, 0, 12).int_at("id")
    go_to_hour(12)
    _ = world.read(world.ann, 0, 0, 12)
    _ = world.ann.answer(id, "decline")
    expect ask_for(world.ann.client, id, flow: 1).int_at("litres") == litres(1, 31 * 24)
    _ = world.ann.answer(id, "accept")

    go_to_hour(769)
    _ = world.read(world.ann, 1, 25, 769)
    expect world.settled(id).owed == 1_641_600
    expect world.makeups(id) == ["declined 25-37", "finished 25-769", "offered 782-{782 + 19 * 24}"]
    expect world.rider.get("/makeups?status=offered").int_at("items.0.flow") == 1
  })
}

test "a makeup waits for room upstream, and then holds it" {
  with_server(() => {
    world = add_district()
    _ = world.bo.order(51, 26, 40)
    id = world.short_order()
    expect world.makeups(id) == ["offered 40-44"]
    expect world.bo.order(51, 43, 50).text_at("code") == "no_room"
    expect world.ann.order(1, 43, 50).text_at("code") == "no_room"

    _ = world.ann.answer(id, "decline")
    expect world.bo.order(51, 43, 50).status() == 201
  })
}

test "shortfalls that are recorded at once aren't offered the same room" {
  with_server(() => {
    world = add_district()
    farmers = [world.ann, world.bo]
    ids = [0, 1].map(i => farmers[i].order(100, i * 4, i * 4 + 4).int_at("id"))
    go_to_hour(10)
    _ = tasks.map_index(2, i => world.read(farmers[i], 0, i * 4, i * 4 + 4).status())
    expect ids.flat_map(id => world.makeups(id)).sorted() == ["offered 23-27", "offered 27-31"]
  })
}

test "an offer that's declined or ignored is still owed, and the farmer asks for the next" {
  with_server(() => {
    world = add_district()
    id = world.short_order()
    expect ask_for(world.ann.client, id, 30).text_at("code") == "makeup_open"
    expect world.ann.answer(id, "decline").text_at("status") == "declined"
    expect world.ann.answer(id, "accept").text_at("code") == "not_open"

    expect ask_for(world.ann.client, id, 5).text_at("code") == "in_the_past"
    _ = district.set_capacity(world.tail, 99)
    expect ask_for(world.ann.client, id, 30, flow: 100).text_at("code") == "no_room"
    expect ask_for(world.ann.client, id, 30, flow: 50).status() == 201
    go_to_hour(40)
    expect world.makeups(id) == ["declined 23-27", "lapsed 30-38"]
    expect world.read(world.ann, 50, 30, 38).int_at("unordered") == litres(50, 8)
    expect world.ann.client.get("/orders/{id}").int_at("owed") == litres(100, 4)
  })
}

test "a request's flow is checked first, then its time, and then whether any is owed" {
  with_server(() => {
    ann = add_district().ann
    id = ann.order(100, 6, 12).int_at("id")
    go_to_hour(0)
    too_early = ask_for(ann.client, id)
    expect too_early.status() == 409 and too_early.text_at("code") == "nothing_owed"

    for (from, code) in [(367 * 24, "too_far_ahead"), (-1, "in_the_past")] {
      reply = ask_for(ann.client, id, from)
      expect reply.status() == 400 and reply.text_at("code") == code
    }

    too_large = ask_for(ann.client, id, -1, flow: 101)
    expect too_large.status() == 400 and too_large.text_at("field") == "flow"
  })
}

test "only its farmer answers a makeup, and only before it begins" {
  with_server(() => {
    world = add_district()
    id = world.short_order()
    expect world.bo.client.get("/makeups").int_at("items.size") == 0
    expect world.bo.client.post("/makeups/1/accept", "").status() == 404
    expect world.bo.client.post("/makeups/1/decline", "").status() == 404
    expect ask_for(world.bo.client, id, 30).status() == 404
    expect world.rider.post("/makeups/1/accept", "").status() == 403

    _ = world.ann.answer(id, "accept")
    go_to_hour(23)
    expect world.ann.answer(id, "decline").text_at("code") == "already_begun"
  })
}

// Reading 2 is the one that `short_order` gives the dry hours.
test "a correction shortens or withdraws a makeup that's no longer earned" {
  with_server(() => {
    world = add_district()
    id = world.short_order()
    _ = world.ann.answer(id, "accept")

    _ = world.void(2)
    _ = world.read(world.ann, 0, 6, 9, turned_away: 100)
    expect world.makeups(id) == ["accepted 23-24"]
    mistake = world.read(world.ann, 100, 9, 10).int_at("id")
    expect world.makeups(id) == ["withdrawn 23-24"]

    _ = world.void(mistake)
    expect world.makeups(id) == ["withdrawn 23-24", "offered 23-24"]
  })
}

test "a correction stops a makeup that's running, and what it wasn't owed is unordered" {
  with_server(() => {
    world = add_district()
    id = world.short_order()
    _ = world.ann.answer(id, "accept")
    go_to_hour(25)
    during = world.read(world.ann, 100, 23, 25).int_at("id")
    expect world.makeups(id) == ["accepted 23-27"]

    _ = world.void(2)
    _ = world.read(world.ann, 0, 6, 10, turned_away: 75)
    expect world.makeups(id) == ["finished 23-25"]
    expect world.rider.get("/readings/{during}").int_at("unordered") == litres(100, 1)
  })
}

test "a rider lists a gate's orders, readings and accepted makeups" {
  with_server(() => {
    world = add_district()
    id = world.short_order()
    expect world.rider.get("/makeups?status=accepted").int_at("items.size") == 0
    expect world.ann.answer(id, "accept").status() == 200
    expect world.ann.answer(id, "accept").status() == 200

    for (list, size) in [("/orders?", 1), ("/readings?", 2), ("/makeups?status=accepted&", 1)] {
      expect world.rider.get("{list}gate_id={world.ann.gate_id}").int_at("items.size") == size
      expect world.rider.get("{list}gate_id={world.bo.gate_id}").int_at("items.size") == 0
    }
  })
}
