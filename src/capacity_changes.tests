import keys
import tasks
import server/scenarios
import ./district { add_district, go_to_hour, litres, set_capacity }
import ./main { with_server }

with scenarios
with Keys, keys.KeyChecks = district.server_keys()

test "a makeup that no longer fits is moved, and orders stand" {
  with_server(() => {
    world = add_district()
    other = world.bo.order(40, 20, 30).int_at("id")
    id = world.short_order()
    _ = world.ann.answer(id, "accept")

    expect world.rider.put("/sections/1/capacity", `{"capacity":0}`).status() == 403
    expect set_capacity(world.head, 140).int_at("capacity") == 140
    expect world.makeups(id) == ["accepted 23-27"]
    _ = set_capacity(world.head, 139)
    expect world.makeups(id) == ["withdrawn 23-27", "offered 30-34"]
    expect world.rider.get("/orders/{other}").text_at("status") == "booked"
  })
}

test "when only one of two makeups still fits, it's the one that was offered first" {
  with_server(() => {
    world = add_district()
    (anns, bos) = (world.ann.order(50, 0, 4).int_at("id"), world.bo.order(50, 0, 8).int_at("id"))
    go_to_hour(10)
    _ = world.read(world.ann, 0, 0, 4)
    _ = world.ann.answer(anns, "decline")
    _ = world.read(world.bo, 0, 0, 8)
    expect world.makeups(bos) == ["offered 23-31"]

    // Hers is for the older order, and it starts first and is accepted, but it's the newer offer.
    _ = district.ask_for(world.ann.client, anns, from: 20)
    _ = world.ann.answer(anns, "accept")

    _ = set_capacity(world.head, 99)
    expect world.makeups(bos) == ["offered 23-31"]
    expect world.makeups(anns) == ["declined 23-27", "withdrawn 20-24", "offered 31-35"]
  })
}

test "closing a section stops a running makeup, and the rest is offered when it opens again" {
  with_server(() => {
    world = add_district()
    id = world.short_order()
    _ = world.ann.answer(id, "accept")
    go_to_hour(24)
    _ = set_capacity(world.tail, 0)
    _ = world.read(world.ann, 100, 23, 24)

    go_to_hour(50)
    expect world.makeups(id) == ["finished 23-24"]
    expect world.rider.get("/orders/{id}").int_at("owed") == litres(100, 3)
    _ = set_capacity(world.tail, 100)
    go_to_hour(52)
    expect world.makeups(id) == ["finished 23-24", "offered 65-68"]
  })
}

test "a makeup that's stopped in its first second is withdrawn, and one that's been read finishes" {
  (hour, makeup) = each((23, "withdrawn 23-27"), (24, "finished 23-24"))
  with_server(() => {
    world = add_district()
    id = world.short_order()
    _ = world.ann.answer(id, "accept")
    scenarios.move_clock(district.at_hour(hour) - Clock.now())
    if hour > 23 { expect world.read(world.ann, 100, 23, hour).status() == 201 }

    expect set_capacity(world.tail, 0).status() == 200
    expect world.makeups(id) == [makeup]
  })
}

test "a section that's closed just as a makeup is offered is left with none" {
  with_server(() => {
    world = add_district()
    id = world.ann.order(100, 0, 4).int_at("id")
    go_to_hour(10)
    statuses = tasks.map_index(2, i => {
      if i == 0 {
        world.read(world.ann, 0, 0, 4).status()
      } else {
        set_capacity(world.head, 0).status()
      }
    })

    expect statuses == [201, 200]
    expect world.makeups(id).all(makeup => makeup.starts_with("withdrawn"))
  })
}
