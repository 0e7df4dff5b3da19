// The service pays off small debts unasked. With 100 L/s and 30 minutes, that's under 180,000 L.
import keys
import server/scenarios
import server/test_db
import ./district { Settled, add_district, add_farmer, add_with_terms, at_hour, go_to_hour }
import ./district { manager, payoffs_of, post_reading, set_terms }
import ./main { with_server }

with scenarios
with Keys, keys.KeyChecks = district.server_keys()

// Each of an order's makeups, as its status and length.
fn makeup_seconds(order_id: Int) -> List<Text> {
  district.let_jobs_run()
  test_db.rows("""
    select status || ' ' || litres / flow from makeup where order_id = {order_id} order by id
    """)
    .map(row => row[0] else panic("neither is null"))
}

test "a small debt is paid off, and no makeup is offered" {
  with_server(() => {
    world = add_with_terms()
    id = world.book_and_read_morning(98)
    expect world.makeups(id) == [] and payoffs_of(id) == ["43200 of 43200 L for 2.16"]
    expect world.ann.client.get("/payoffs").json_at("items.0.credited") == "0.00"
    expect world.settled(id)
      == Settled { delivered: 2_116_800, paid_off: 43_200, fault: "district" }
    expect manager().get("/owed").int_at("items.0.owed") == 0
    expect manager().get("/canals/{world.main}/owed").int_at("owed") == 0
  })
}

test "a lateral's own terms pay off its small debts, except while a makeup is accepted" {
  with_server(() => {
    world = add_with_terms()
    section = district.add_section(world.lateral, 1000, fed_by: world.head)
    _ = district.set_capacity(world.head, 1000)
    farmers = ["cy", "di", "ed"].map(name => add_farmer(name, section))
    ids = farmers.map(farmer => farmer.order(100, 6, 12).int_at("id"))
    go_to_hour(12)
    for farmer in farmers { _ = world.read(farmer, 98, 6, 12) }
    for i, id in ids {
      expect makeup_seconds(id) == ["offered 432"]
      expect farmers[i].pay_off(id).text_at("code") == "no_terms"
    }

    _ = farmers[0].answer(ids[0], "accept")
    _ = farmers[1].answer(ids[1], "decline")
    _ = set_terms(world.lateral, 30, 50.00)
    expect ids.map(id => makeup_seconds(id).join(""))
      == ["accepted 432", "declined 432", "withdrawn 432"]
    expect ids.map(id => payoffs_of(id).join(""))
      == ["", "43200 of 43200 L for 2.16", "43200 of 43200 L for 2.16"]

    go_to_hour(26)
    _ = post_reading(world.rider, farmers[0], 50, at_hour(25), 432s)
    expect makeup_seconds(ids[0]) == ["finished 432"]
    expect payoffs_of(ids[0]) == ["21600 of 21600 L for 1.08"]
  })
}

test "a debt of exactly the shortest makeup isn't small, but a litre less is" {
  with_server(() => {
    world = add_with_terms()
    id = world.book_morning()
    go_to_hour(12)
    _ = post_reading(world.rider, world.ann, 100, at_hour(6), 330m)
    go_to_hour(36)
    expect makeup_seconds(id) == ["offered 1800"] and payoffs_of(id) == []

    _ = post_reading(world.rider, world.ann, 1, at_hour(6) + 330m, 1s)
    expect makeup_seconds(id) == ["withdrawn 1800"]
    expect payoffs_of(id) == ["179999 of 179999 L for 9.00"]
  })
}

test "a debt isn't paid off until its order has settled" {
  with_server(() => {
    world = add_with_terms()
    id = world.book_morning()
    go_to_hour(12)
    _ = post_reading(world.rider, world.ann, 100, at_hour(6), 340m)
    _ = set_terms(world.main, 30, 0.00)
    go_to_hour(35)
    expect payoffs_of(id) == []
    go_to_hour(36)
    expect payoffs_of(id) == ["120000 of 120000 L for 0.00"] and world.makeups(id) == []
  })
}

test "with no shortest makeup even a litre is offered one, until new terms make it small" {
  with_server(() => {
    world = add_district()
    _ = set_terms(world.main, 0, 50.00)
    id = world.book_morning()
    go_to_hour(12)
    _ = post_reading(world.rider, world.ann, 100, at_hour(6), 6h - 1s)
    _ = post_reading(world.rider, world.ann, 99, at_hour(12) - 1s, 1s)
    expect makeup_seconds(id) == ["offered 1"]

    go_to_hour(25)
    expect makeup_seconds(id) == ["lapsed 1"] and payoffs_of(id) == []
    _ = set_terms(world.main, 1, 50.00)
    expect payoffs_of(id) == ["1 of 1 L for 0.00"]
  })
}

test "a small debt is paid off however its accepted makeup ends" {
  ending = each("declined", "withdrawn", "finished")
  with_server(() => {
    world = add_district()
    id = world.book_and_read_morning(98)
    _ = world.ann.answer(id, "accept")
    _ = set_terms(world.main, 30, 50.00)
    expect payoffs_of(id) == []

    match ending {
      "declined" => _ = world.ann.answer(id, "decline")
      "withdrawn" => _ = district.set_capacity(world.head, 0)
      else => go_to_hour(50)
    }

    expect payoffs_of(id) == ["43200 of 43200 L for 2.16"]
    expect makeup_seconds(id) == ["{ending} 432"]
  })
}

test "each payoff keeps its price, and the oldest has its share first" {
  with_server(() => {
    world = add_with_terms()
    id = world.book_morning()
    go_to_hour(12)
    first = world.read(world.ann, 100, 6, 9).int_at("id")
    _ = world.read(world.ann, 99, 9, 12)
    expect payoffs_of(id) == ["10800 of 10800 L for 0.54"]

    _ = set_terms(world.main, 30, 80.00)
    _ = world.void(first)
    expect world.settled(id)
      == Settled { delivered: 1_069_200, paid_off: 10_800, owed: 1_080_000, fault: "district" }
    expect world.makeups(id) == ["offered 25-28"]
    expect world.ann.pay_off(id).json_at("amount") == "86.40"

    _ = world.read(world.ann, 90, 6, 9)
    expect payoffs_of(id) == ["10800 of 10800 L for 0.54", "108000 of 1080000 L for 8.64"]
    expect world.settled(id)
      == Settled { delivered: 2_041_200, paid_off: 118_800, fault: "district" }
  })
}
