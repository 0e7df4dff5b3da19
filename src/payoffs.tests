import keys
import tasks
import server/scenarios
import ./district { Farmer, Settled, add_district, go_to_hour, litres, manager, payoffs_of }
import ./district { set_terms }
import ./main { with_server }

with scenarios
with Keys, keys.KeyChecks = district.server_keys()

test "a payoff covers all that's owed, and frees the room of a makeup that hasn't begun" {
  with_server(() => {
    world = district.add_with_terms()
    id = world.book_and_read_morning(50, turned_away: 20)
    expect world.ann.answer(id, "accept").int_at("litres") == 648_000
    expect world.bo.order(100, 25, 26).text_at("code") == "no_room"

    reply = world.ann.pay_off(id)
    expect reply.status() == 201
    expect reply.body
      == `{"id":1,"order_id":1,"gate_id":1,"price":50.00,"agreed":648000,`
        + `"litres":648000,"amount":32.40,"credited":0.00}`
    expect world.makeups(id) == ["withdrawn 25-26"]
    expect world.bo.order(100, 25, 26).status() == 201
    expect world.settled(id)
      == Settled { delivered: 1_080_000, turned_away: 432_000, paid_off: 648_000, fault: "both" }

    expect world.ann.pay_off(id).text_at("code") == "nothing_owed"
    again = district.ask_for(world.ann.client, id)
    expect again.status() == 409 and again.text_at("code") == "nothing_owed"
  })
}

test "a payoff is refused from when an accepted makeup starts until it's finished" {
  with_server(() => {
    world = district.add_with_terms()
    id = world.book_and_read_morning(50, turned_away: 20)
    _ = world.ann.answer(id, "accept")
    for hour in [25, 50] {
      go_to_hour(hour)
      reply = world.ann.pay_off(id)
      expect reply.status() == 409 and reply.text_at("code") == "already_begun"
      expect world.makeups(id) == ["accepted 25-26"] and payoffs_of(id) == []
      expect world.settled(id)
        == Settled { delivered: 1_080_000, turned_away: 432_000, owed: 648_000, fault: "both" }
    }

    go_to_hour(51)
    expect manager().post("/orders/{id}/payoff", "").int_at("agreed") == 648_000
  })
}

test "nothing_owed comes before no_terms, and that before already_begun" {
  with_server(() => {
    world = add_district()
    _ = set_terms(world.lateral, 30, 50.00)
    (booked, cancelled) =
      (world.ann.order(1, 90, 91).int_at("id"), world.ann.order(1, 91, 92).int_at("id"))
    _ = world.ann.client.post("/orders/{cancelled}/cancel", "")
    for id in [booked, cancelled] {
      reply = world.ann.pay_off(id)
      expect reply.status() == 409 and reply.text_at("code") == "nothing_owed"
    }

    short = world.short_order()
    _ = world.ann.answer(short, "accept")
    go_to_hour(24)
    reply = world.ann.pay_off(short)
    expect reply.status() == 409 and reply.text_at("code") == "no_terms"
  })
}

test "a payoff shrinks with a late reading, and grows back when that's voided" {
  with_server(() => {
    world = district.add_with_terms()
    id = world.book_morning()
    go_to_hour(36)
    expect world.ann.pay_off(id).json_at("amount") == "108.00"

    late = world.read(world.ann, 60, 6, 12, turned_away: 30)
    expect late.int_at("unordered") == 0
    order = world.ann.client.get("/orders/{id}")
    expect order.int_at("delivered") == 1_296_000 and order.int_at("turned_away") == 648_000
    expect world.settled(id)
      == Settled { delivered: 1_296_000, turned_away: 648_000, paid_off: 216_000, fault: "both" }
    expect payoffs_of(id) == ["216000 of 2160000 L for 10.80"]

    _ = world.void(late.int_at("id"))
    expect payoffs_of(id) == ["2160000 of 2160000 L for 108.00"]
    expect world.makeups(id) == ["withdrawn 49-55"]

    // A refusal that's late earns no money either.
    _ = world.read(world.ann, 0, 7, 13, turned_away: 100)
    expect payoffs_of(id) == ["0 of 2160000 L for 0.00"]
    expect world.settled(id) == Settled { turned_away: 2_160_000, fault: "farmer" }
  })
}

test "water that's paid off is in neither report, nor in any makeup" {
  with_server(() => {
    world = district.add_with_terms()
    id = world.short_order()
    _ = world.ann.pay_off(id)
    expect manager().get("/owed").int_at("items.0.owed") == 0
    expect manager().get("/canals/{world.main}/owed").int_at("gates.size") == 0

    _ = world.void(1)
    expect world.makeups(id) == ["withdrawn 23-27", "offered 23-29"]
    for (path, at) in [("/owed", "items.0"), ("/canals/{world.main}/owed", "gates.0")] {
      report = manager().get(path)
      expect report.int_at("{at}.owed") == litres(100, 6)
      expect report.int_at("{at}.without_makeup") == 0
    }

    _ = world.ann.answer(id, "accept")
    _ = world.read(world.ann, 100, 0, 4)
    expect world.makeups(id) == ["withdrawn 23-27", "accepted 23-25"]

    // The makeup has brought all that's owed, so it doesn't wait for its last hour to be read.
    go_to_hour(25)
    _ = world.read(world.ann, 200, 23, 24)
    expect world.makeups(id) == ["withdrawn 23-27", "finished 23-25"]
    expect world.settled(id)
      == Settled { delivered: litres(100, 6), paid_off: litres(100, 4), fault: "district" }
  })
}

test "a payoff is only made and seen by its farmer or a manager" {
  with_server(() => {
    world = district.add_with_terms()
    id = world.short_order()
    expect world.bo.pay_off(id).status() == 404
    expect world.rider.post("/orders/{id}/payoff", "").status() == 403
    expect world.ann.pay_off(id).status() == 201

    expect world.rider.get("/payoffs").status() == 403
    for (filter, size) in [
      ("", 1),
      ("?order_id={id}", 1),
      ("?order_id={id + 1}", 0),
      ("?gate_id={world.ann.gate_id}", 1),
      ("?gate_id={world.bo.gate_id}", 0),
    ] {
      expect world.ann.client.get("/payoffs{filter}").int_at("items.size") == size
      expect world.bo.client.get("/payoffs{filter}").int_at("items.size") == 0
    }
  })
}

test "a debt is paid once, even if it's asked for twice as its makeup is accepted" {
  with_server(() => {
    world = district.add_with_terms()
    id = world.short_order()
    statuses = tasks.map_index(3, i => match i {
      0 => world.ann.pay_off(id).status()
      1 => manager().post("/orders/{id}/payoff", "").status()
      else => world.ann.client.post("/makeups/1/accept", "").status()
    })

    expect statuses[..2].sorted() == [201, 409]
    expect payoffs_of(id) == ["1440000 of 1440000 L for 72.00"]
    expect world.makeups(id) == ["withdrawn 23-27"]
  })
}

test "whatever fails, a payoff that's asked for again is made once" {
  set_time_limit(5m)
  with_server(() => {
    world = district.add_with_terms()
    id = world.short_order()
    ann = Farmer { ..world.ann, client: world.ann.client.with_header("idempotency-key", "k") }
    simulate(() => { _ = ann.pay_off(id) })

    expect ann.pay_off(id).int_at("agreed") == litres(100, 4)
    expect payoffs_of(id) == ["1440000 of 1440000 L for 72.00"]
    expect world.makeups(id) == ["withdrawn 23-27"]
  })
}
