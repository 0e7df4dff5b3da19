// A farmer who refuses more flow than they ordered loses nothing by it, even in a makeup.
import keys
import random
import sql
import server/scenarios
import ./database
import ./district { District, Settled, add_district, ask_for, at_hour }
import ./district { go_to_hour, litres, manager }
import ./main { with_server, with_server_from }

with scenarios
with Keys, keys.KeyChecks = district.server_keys()

test "nobody can ask for a makeup above the order's flow" {
  with_server(() => {
    world = add_district()
    for section in [world.head, world.tail] { _ = district.set_capacity(section, 100_000) }
    to_come = world.ann.order(100, 200, 201).int_at("id")
    id = world.book_and_read_morning(0)
    _ = world.ann.answer(id, "decline")

    for flow in [100_000, 101] {
      for client in [world.ann.client, manager()] {
        reply = ask_for(client, id, flow: flow)
        expect reply.status() == 400 and reply.text_at("field") == "flow"
      }

      expect ask_for(world.bo.client, id, flow: flow).status() == 404
    }

    expect world.makeups(id) == ["declined 25-31"]
    expect ask_for(world.ann.client, id, flow: 100).status() == 201
    expect world.makeups(id) == ["declined 25-31", "offered 25-31"]

    // These would otherwise get `makeup_open` and `nothing_owed`.
    for order_id in [id, to_come] {
      expect ask_for(world.ann.client, order_id, flow: 101).text_at("field") == "flow"
    }
  })
}

// Starts from a database of the time when a makeup could have any flow. Order 1 was for 100 L/s,
// and is owed 2,160,000 L. It's at Ann's gate, and this makeup for it has been accepted.
fn with_saved_makeup(flow: Int, from: Int, to: Int, more: [Sql] = [], scene: fn(District)) {
  rows: Sql = """
    insert into account (name, role) values ('ann', 'farmer');
    insert into canal (name) values ('Old');
    insert into section (canal_id, name, capacity, above) values (1, 'reach', 100000, '\{}');
    insert into gate (section_id, farmer_id, name) values (1, 2, 'field');
    insert into water_order (gate_id, flow, starts_at, ends_at, status, ordered, review_at)
    values (1, 100, '2027-02-25 06:00Z', '2027-02-25 12:00Z', 'settled', 2160000, now())
    """
  offer: Sql = """
    insert into makeup (order_id, gate_id, flow, starts_at, ends_at)
    values (1, 1, {flow}, {at_hour(from)}, {at_hour(to)})
    """
  saved: List<Sql> = [rows, offer, "update makeup set status = 'accepted'"]
  with_server_from(database.before_flood_check, saved + more, () => {
    var world = add_district()
    world.ann.gate_id = 1
    scene(world)
  })
}

test "a refusal in a larger makeup that was saved earlier counts as at the order's flow" {
  (flow, right, next) = each(
    (100, Settled { delivered: 1_080_000, owed: 1_080_000, fault: "district" }, "offered 16-19"),
    (
      60,
      Settled { delivered: 648_000, turned_away: 432_000, owed: 1_080_000, fault: "both" },
      "offered 16-19",
    ),
    (200, Settled { delivered: 2_160_000, fault: "nobody" }, ""),
  )
  with_saved_makeup(200, 0, 3, world => {
    go_to_hour(3)
    expect world.makeups(1) == ["accepted 0-3"]
    expect world.read(world.ann, flow, 0, 3, turned_away: 200 - flow).int_at("unordered") == 0
    expect world.settled(1) == right
    expect world.makeups(1).join("") == "finished 0-3{next}"
  })
}

const flood_as_credited: Sql = """
  update makeup set status = 'finished';
  with recorded as (
    insert into reading (gate_id, starts_at, ends_at, flow, turned_away_flow, measured, recorded_by)
    select 1, starts_at, ends_at, 100, 100, 1080000, 1 from makeup
  ), added_up as (update water_order set delivered = 1080000, turned_away = 1080000)
  insert into credit values (1, 1, 1080000, 1080000)
  """

test "a flood that was credited earlier stays so, until its reading is matched again" {
  with_saved_makeup(200, -40, -37, [flood_as_credited], world => {
    go_to_hour(3)
    _ = world.read(world.ann, 0, 0, 1)
    expect world.settled(1)
      == Settled { delivered: 1_080_000, turned_away: 1_080_000, fault: "farmer" }

    _ = world.read(world.ann, 0, -50, -49)
    expect world.settled(1) == Settled { delivered: 1_080_000, owed: 1_080_000, fault: "district" }
    expect world.makeups(1) == ["finished -40--37", "offered 16-19"]
  })
}

// No reading here is large enough to fill the order.
test "only flow that was ordered counts as refused, in any makeup or late after it" {
  set_time_limit(120s)
  makeup_flow = each(40, 100, 101, 600)
  with_saved_makeup(makeup_flow, 1, 2, world => {
    go_to_hour(4)
    var rng = random.new(u64(makeup_flow))
    for _ in 0..25 {
      (from, to, taken) = (rng.below(2), 2 + rng.below(3), rng.below(140))
      refused = rng.below([50, 200, 100_000][rng.below(3)])
      id = world.read(world.ann, taken, from, to, turned_away: refused).int_at("id")

      lacked = max(min(makeup_flow, 100) - taken, 0)
      order = world.settled(1)
      expect order.delivered == litres(taken, to - from)
      expect order.turned_away == litres(min(refused, lacked), to - 1)
      expect world.void(id).status() == 200
    }
  })
}
