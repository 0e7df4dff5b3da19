import keys
import tasks
import server/scenarios
import ./district { District, add_canal, add_farmer, add_person, add_section, go_to_hour }
import ./district { Settled, litres, manager, payoffs_of, set_terms }
import ./main { with_server }

with scenarios
with Keys, keys.KeyChecks = district.server_keys()

// The laterals East and West have one section each, fed by the head of Main. Ann's gate starts on
// East, which is the district's `lateral` and `tail`, and Bo's is on West.
data Fork { world: District, west_canal: Int, west: Int }

fn add_fork(east_capacity: Int = 1000, west_capacity: Int = 1000) -> Fork {
  (main, east_canal, west_canal) = (add_canal("Main"), add_canal("East"), add_canal("West"))
  head = add_section(main, 10_000)
  east = add_section(east_canal, east_capacity, fed_by: head)
  west = add_section(west_canal, west_capacity, fed_by: head)
  (ann, bo) = (add_farmer("ann", east), add_farmer("bo", west))
  rider = add_person("rex", "rider").client
  world = District { main, lateral: east_canal, head, tail: east, ann, bo, rider }
  Fork { world, west_canal, west }
}

fn shown(path: Str) -> Text {
  district.let_jobs_run()
  reply = manager().get(path)
  expect reply.status() == 200
  reply.body
}

// ## The move, and orders

test "a moved gate keeps its id, name and farmer, and is limited by its new section" {
  with_server(() => {
    Fork { world, west, .. } = add_fork(west_capacity: 80)
    ann = world.ann
    gate = "\{\"id\":{ann.gate_id},\"section_id\":{west},\"farmer_id\":{ann.id},\"name\":\"ann\"}"
    moved = ann.move_to(west)
    expect moved.status() == 200 and moved.body == gate
    expect ann.client.get("/gates").json_at("items") == "[{gate}]"
    expect ann.order(81, 6, 12).text_at("code") == "no_room"
    expect ann.order(80, 6, 12).status() == 201
  })
}

test "a booked order frees its room in the old section, and takes it in the new" {
  with_server(() => {
    Fork { world, west, .. } = add_fork(east_capacity: 100, west_capacity: 150)
    neighbour = add_farmer("cy", world.tail)
    order = world.ann.order(100, 6, 12)
    expect neighbour.order(100, 6, 12).text_at("code") == "no_room"

    _ = world.ann.move_to(west)
    expect shown("/orders/{order.int_at("id")}") == order.body
    expect neighbour.order(100, 6, 12).status() == 201
    expect world.bo.order(51, 6, 12).text_at("code") == "no_room"
    expect world.bo.order(50, 6, 12).status() == 201
  })
}

test "an order runs on through a move, even into a section that's too small for it" {
  west_capacity = each(1000, 0)
  with_server(() => {
    Fork { world, west, .. } = add_fork(west_capacity: west_capacity)
    id = world.book_morning()
    go_to_hour(9)
    expect world.ann.move_to(west).status() == 200

    go_to_hour(12)
    expect world.read(world.ann, 100, 6, 12).int_at("unordered") == 0
    order = world.rider.get("/orders/{id}")
    expect order.int_at("delivered") == 2_160_000 and order.text_at("fault") == "nobody"
  })
}

test "only a manager moves a gate, and only one that exists to a section that exists" {
  with_server(() => {
    Fork { world, west, .. } = add_fork()
    order = world.ann.order(100, 6, 12)
    (path, to_west) = ("/gates/{world.ann.gate_id}/section", "\{\"section_id\":{west}}")
    for body in [`{}`, `{"section_id":9}`, `{"section_id":null}`, `{"section_id":"West"}`] {
      reply = manager().put(path, body)
      expect reply.status() == 400 and reply.text_at("field") == "section_id"
    }

    expect manager().put("/gates/9/section", to_west).status() == 404
    for client in [world.ann.client, world.rider] {
      expect client.put(path, to_west).status() == 403
    }

    expect world.ann.client.get("/gates").int_at("items.0.section_id") == world.tail
    expect world.ann.move_to(world.tail).status() == 200
    expect world.ann.client.get("/gates").int_at("items.0.section_id") == world.tail
    expect shown("/orders/{order.int_at("id")}") == order.body
  })
}

// ## Makeups

test "what's owed moves to the new canal, and a makeup that fits there stays as it was" {
  with_server(() => {
    Fork { world, west_canal, west } = add_fork()
    id = world.book_and_read_morning(50)
    _ = world.ann.answer(id, "accept")
    makeups = shown("/makeups")
    _ = world.ann.move_to(west)

    totals = manager().get("/owed")
    expect [0, 1, 2].map(i => totals.int_at("items.{i}.owed")) == [0, 0, 1_080_000]
    expect totals.int_at("items.2.without_makeup") == 0
    along = manager().get("/canals/{west_canal}/owed")
    expect along.int_at("gates.0.gate_id") == world.ann.gate_id
    expect along.int_at("gates.0.section_id") == west
    expect manager().get("/canals/{world.lateral}/owed").int_at("gates.size") == 0
    expect shown("/makeups") == makeups and world.makeups(id) == ["accepted 25-28"]
  })
}

test "a makeup that has no room above the gate's new section is offered again" {
  with_server(() => {
    Fork { world, west_canal, west } = add_fork(west_capacity: 150)
    _ = world.bo.order(51, 27, 30)
    id = world.book_and_read_morning(50)
    _ = world.ann.answer(id, "accept")
    _ = world.ann.move_to(add_section(west_canal, 1000, fed_by: west))
    expect world.makeups(id) == ["withdrawn 25-28", "offered 30-33"]
  })
}

test "a moved order pushes out another farmer's makeup, unless both fit" {
  (flow, is_kept) = each((50, true), (51, false))
  with_server(() => {
    Fork { world, west, .. } = add_fork(west_capacity: 150)
    _ = world.ann.order(flow, 27, 30)
    bos = world.bo.order(100, 6, 12).int_at("id")
    go_to_hour(12)
    _ = world.read(world.bo, 50, 6, 12)
    _ = world.bo.answer(bos, "accept")

    _ = world.ann.move_to(west)
    expect world.makeups(bos).join(", ")
      == if is_kept { "accepted 25-28" } else { "withdrawn 25-28, offered 30-33" }
  })
}

test "of two makeups that a move brings together, the one that was offered first stays" {
  (older, newer) = each((0, 1), (1, 0))
  with_server(() => {
    Fork { world, west, .. } = add_fork(west_capacity: 150)
    farmers = [world.ann, world.bo]
    ids = farmers.map(farmer => farmer.order(100, 6, 12).int_at("id"))
    go_to_hour(12)
    for i in [older, newer] {
      _ = world.read(farmers[i], 50, 6, 12)
      expect world.makeups(ids[i]) == ["offered 25-28"]
    }

    _ = world.ann.move_to(west)
    expect world.makeups(ids[older]) == ["offered 25-28"]
    expect world.makeups(ids[newer]) == ["withdrawn 25-28", "offered 28-31"]
  })
}

test "a running makeup that no longer fits is stopped, and keeps the water that it brought" {
  with_server(() => {
    Fork { world, west, .. } = add_fork(west_capacity: 99)
    id = world.book_and_read_morning(50)
    _ = world.ann.answer(id, "accept")
    go_to_hour(26)
    _ = world.read(world.ann, 100, 25, 26)
    (readings, orders) = (shown("/readings"), shown("/orders"))

    _ = world.ann.move_to(west)
    expect world.makeups(id) == ["accepted 25-26"]
    expect shown("/readings") == readings and shown("/orders") == orders

    go_to_hour(51)
    expect world.makeups(id) == ["finished 25-26"]
    expect world.rider.get("/orders/{id}").int_at("owed") == litres(100, 2)
    _ = world.ann.move_to(world.tail)
    go_to_hour(53)
    expect world.makeups(id) == ["finished 25-26", "offered 66-68"]
  })
}

test "a gate that's moved to a closed section just as a makeup is offered is left with none" {
  with_server(() => {
    Fork { world, west, .. } = add_fork(west_capacity: 0)
    id = world.book_morning()
    go_to_hour(12)
    statuses = tasks.map_index(2, i => {
      if i == 0 {
        world.read(world.ann, 0, 6, 12).status()
      } else {
        world.ann.move_to(west).status()
      }
    })

    expect statuses == [201, 200]
    expect world.makeups(id).all(makeup => makeup.starts_with("withdrawn"))
  })
}

// ## Payoffs and bills

test "a debt goes by its new canal's terms, and a payoff keeps its price" {
  with_server(() => {
    Fork { world, west_canal, west } = add_fork()
    _ = set_terms(west_canal, 30, 50.00)
    _ = set_terms(world.main, 30, 80.00)
    id = world.book_and_read_morning(98)
    district.let_jobs_run()
    expect world.rider.get("/makeups").int_at("items.0.litres") == 100 * 432

    _ = world.ann.move_to(west)
    expect payoffs_of(id) == ["43200 of 43200 L for 2.16"]
    expect world.makeups(id) == ["withdrawn 25-25"]

    _ = world.ann.move_to(world.head)
    _ = world.void(1)
    expect world.ann.pay_off(id).status() == 201
    expect payoffs_of(id) == ["43200 of 43200 L for 2.16", "2116800 of 2116800 L for 169.34"]
  })
}

test "a move leaves a bill and its reading as they were, and the old canal's terms behind" {
  with_server(() => {
    Fork { world, west, .. } = add_fork()
    _ = set_terms(world.lateral, 30, 50.00)
    id = world.book_and_read_morning(50)
    go_to_hour(31 * 24)
    _ = district.close_month("2027-03", 20.00, 20.00)
    expect manager().get("/bills").json_at("items.0.total") == "21.60"
    (bills, readings) = (shown("/bills"), shown("/readings"))

    expect world.ann.move_to(west).status() == 200
    expect shown("/bills") == bills and shown("/readings") == readings
    expect world.ann.pay_off(id).text_at("code") == "no_terms"
  })
}

test "a debt that a move makes small is paid off, unless its accepted makeup still fits" {
  (answer, west_capacity, makeup) =
    each(("decline", 100, "declined"), ("accept", 100, "accepted"), ("accept", 99, "withdrawn"))
  with_server(() => {
    Fork { world, west_canal, west } = add_fork(west_capacity: west_capacity)
    _ = set_terms(west_canal, 30, 50.00)
    id = world.book_and_read_morning(98)
    _ = world.ann.answer(id, answer)

    _ = world.ann.move_to(west)
    expect payoffs_of(id).join("")
      == if makeup == "accepted" { "" } else { "43200 of 43200 L for 2.16" }
    expect world.makeups(id) == ["{makeup} 25-25"]
  })
}

test "a debt that a move writes off stays so when the gate moves back" {
  with_server(() => {
    Fork { world, west_canal, west } = add_fork()
    _ = set_terms(west_canal, 1440, 0.00)
    id = world.book_and_read_morning(50)
    expect world.makeups(id) == ["offered 25-28"]

    _ = world.ann.move_to(west)
    _ = world.ann.move_to(world.tail)
    go_to_hour(14)
    expect world.makeups(id) == ["withdrawn 25-28"]
    expect world.settled(id)
      == Settled { delivered: 1_080_000, paid_off: 1_080_000, fault: "district" }
    expect payoffs_of(id) == ["1080000 of 1080000 L for 0.00"]
  })
}

test "an offer that a move pays off doesn't push out a newer makeup" {
  with_server(() => {
    Fork { world, west_canal, west } = add_fork(west_capacity: 100)
    _ = set_terms(west_canal, 30, 50.00)
    bos = world.bo.order(100, 6, 12).int_at("id")
    anns = world.book_and_read_morning(98)
    expect world.makeups(anns) == ["offered 25-25"]
    _ = world.read(world.bo, 50, 6, 12)
    expect world.makeups(bos) == ["offered 25-28"]

    _ = world.ann.move_to(west)
    expect world.makeups(anns) == ["withdrawn 25-25"] and world.makeups(bos) == ["offered 25-28"]
  })
}
