import keys
import random
import sql
import server/scenarios { kill, start }
import server/test_db
import ./district { Settled, add_district, go_to_hour, litres, manager, numbers }
import ./main { with_server, with_server_after }

with scenarios
with Keys, keys.KeyChecks = district.server_keys()

fn status_of(order_id: Int) -> Text { manager().get("/orders/{order_id}").text_at("status") }

test "a shortfall is the farmer's as far as they turned water away, and otherwise the district's" {
  with_server(() => {
    world = add_district()
    ids = [0, 10, 20, 30].map(from => world.ann.order(100, from, from + 10).int_at("id"))
    go_to_hour(41)

    _ = world.read(world.ann, 100, 0, 15)
    _ = world.read(world.ann, 40, 15, 20)
    _ = world.read(world.ann, 30, 20, 35, turned_away: 70)
    _ = world.read(world.ann, 0, 35, 40)
    expect ids.map(id => world.settled(id)) == [
      Settled { delivered: 3_600_000, fault: "nobody" },
      Settled { delivered: 2_520_000, owed: 1_080_000, fault: "district" },
      Settled { delivered: 1_080_000, turned_away: 2_520_000, fault: "farmer" },
      Settled { delivered: 540_000, turned_away: 1_260_000, owed: 1_800_000, fault: "both" },
    ]
  })
}

test "hours that nobody read count as dry after a day, even if the server was off" {
  with_server(() => {
    world = add_district()
    id = world.ann.order(100, 0, 10).int_at("id")
    go_to_hour(11)
    _ = world.read(world.ann, 100, 0, 8)

    go_to_hour(33)
    expect status_of(id) == "booked" and world.rider.get("/orders/{id}").int_at("owed") == 0

    kill()
    go_to_hour(34)
    start([])
    district.let_jobs_run()
    expect world.settled(id)
      == Settled { delivered: litres(100, 8), owed: litres(100, 2), fault: "district" }

    _ = world.read(world.ann, 0, 8, 10, turned_away: 100)
    expect world.settled(id)
      == Settled { delivered: litres(100, 8), turned_away: litres(100, 2), fault: "farmer" }
  })
}

test "an order that's filled early is settled when its hours end, and a cancelled one never is" {
  with_server(() => {
    world = add_district()
    id = world.ann.order(50, 0, 10).int_at("id")
    cancelled = world.bo.order(50, 0, 10).int_at("id")
    _ = world.bo.client.post("/orders/{cancelled}/cancel", "")

    go_to_hour(6)
    _ = world.read(world.ann, 100, 0, 5)
    expect status_of(id) == "booked"
    go_to_hour(10)
    expect world.settled(id) == Settled { delivered: litres(50, 10), fault: "nobody" }
    go_to_hour(99)
    expect status_of(cancelled) == "cancelled"
  })
}

// As each offer is made, this notes how many orders, makeups and small debts are behind the clock.
const note_what_waits: Sql = """
  create table held_up (count bigint);
  create function note_held_up() returns trigger language plpgsql as $$ begin
    insert into held_up select count(*) from (
      select from water_order where status = 'booked' and ends_at + interval '24 hours' <= now()
      union all
      select from makeup where status = 'offered' and starts_at <= now()
        or status = 'accepted' and ends_at + interval '24 hours' <= now()
      union all
      select from water_order, canal
      where status = 'settled'
        and ordered - delivered - turned_away - paid_off between 1 and flow * 60 * shortest_makeup - 1
    ) waiting;
    return null;
  end $$;
  create trigger note_held_up after insert on makeup for each row execute function note_held_up()
  """

test "no offer is made while anything else that has come due is waiting" {
  seed = each(0..4)
  with_server_after([note_what_waits], () => {
    world = add_district()
    var rng = random.new(u64(seed)), small = 0
    for i in 0..12 {
      (from, hours) = (rng.below(20), 1 + rng.below(2))
      _ = district.add_farmer("farmer{i}", world.head).order(10, from, from + hours)
      if hours == 1 { small += 1 }
    }

    // About half settle at first. Later, the rest do as these offers lapse, or their runs finish.
    go_to_hour(35)
    for n in numbers(test_db.rows("select id from makeup order by id")) {
      if rng.below(3) > 0 { _ = manager().post("/makeups/{n[0]}/accept", "") }
    }

    _ = district.set_terms(world.main, 61, 50.00)
    go_to_hour(100)
    expect numbers(test_db.rows("select max(count) from held_up")) == [[0]]
    expect numbers(test_db.rows("select count(*) from payoff")) == [[small]]
  })
}
