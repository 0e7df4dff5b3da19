// A rider offers an order's water late, and the farmer turns it away.
import keys
import server/scenarios
import ./district { Settled, add_district, go_to_hour, litres }
import ./main { with_server }

with scenarios
with Keys, keys.KeyChecks = district.server_keys()

test "an order that's offered an hour late and refused is owed nothing" {
  flow = each(0, 60)
  with_server(() => {
    world = add_district()
    id = world.book_morning()
    go_to_hour(13)
    expect world.read(world.ann, flow, 7, 13, turned_away: 100 - flow).int_at("unordered") == 0

    go_to_hour(36)
    expect world.settled(id)
      == Settled { delivered: litres(flow, 6), turned_away: litres(100 - flow, 6), fault: "farmer" }
    expect world.makeups(id) == []
  })
}

test "a late refusal counts against the oldest order that's due, even after another's hours" {
  with_server(() => {
    world = add_district()
    first = world.book_morning()
    second = world.ann.order(50, 12, 18).int_at("id")
    go_to_hour(36)
    _ = world.read(world.ann, 0, 7, 19, turned_away: 100)
    expect world.settled(first) == Settled { turned_away: 2_160_000, fault: "farmer" }
    expect world.settled(second) == Settled { turned_away: 1_080_000, fault: "farmer" }
    expect world.makeups(first) == ["withdrawn 49-55"]
  })
}

test "a late flood that's refused only counts at the order's flow" {
  with_server(() => {
    world = add_district()
    id = world.book_morning()
    go_to_hour(13)
    _ = world.read(world.ann, 0, 11, 13, turned_away: 600)

    go_to_hour(36)
    expect world.settled(id) == Settled { turned_away: 720_000, owed: 1_440_000, fault: "both" }
    expect world.makeups(id) == ["offered 49-53"]
  })
}

test "nobody has to take water early" {
  with_server(() => {
    world = add_district()
    id = world.book_morning()
    go_to_hour(13)
    expect world.read(world.ann, 0, 5, 7, turned_away: 100).int_at("unordered") == 0
    expect world.read(world.ann, 100, 7, 12).int_at("unordered") == 0
    expect world.settled(id)
      == Settled { delivered: 1_800_000, turned_away: 360_000, fault: "farmer" }
  })
}

test "a refusal in a reading that overlaps no run counts against no order" {
  with_server(() => {
    world = add_district()
    id = world.book_morning()
    go_to_hour(13)
    _ = world.read(world.ann, 100, 7, 12)
    expect world.read(world.ann, 0, 12, 13, turned_away: 100).int_at("credits.size") == 0

    go_to_hour(36)
    expect world.settled(id) == Settled { delivered: 1_800_000, owed: 360_000, fault: "district" }
  })
}

test "a makeup that's offered an hour late and refused earns no other" {
  with_server(() => {
    world = add_district()
    id = world.book_morning()
    go_to_hour(36)
    _ = world.ann.answer(id, "accept")
    go_to_hour(56)
    _ = world.read(world.ann, 0, 50, 56, turned_away: 100)

    go_to_hour(80)
    expect world.settled(id) == Settled { turned_away: 2_160_000, fault: "farmer" }
    expect world.makeups(id) == ["finished 49-55"]
  })
}
