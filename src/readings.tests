import keys
import tasks
import server/scenarios
import server/test_db
import ./district { District, add_district, go_to_hour, litres }
import ./main { with_server }

with scenarios
with Keys, keys.KeyChecks = district.server_keys()

test "a reading that runs across two orders is split between them, and the rest is unordered" {
  with_server(() => {
    world = add_district()
    first = world.ann.order(100, 0, 6).int_at("id")
    second = world.ann.order(50, 6, 12).int_at("id")
    go_to_hour(20)

    expect world.read(world.ann, 100, 0, 4).status() == 201
    across = world.read(world.ann, 100, 4, 10)
    expect across.int_at("measured") == litres(100, 6)
    expect across.int_at("credits.0.order_id") == first
    expect across.int_at("credits.0.delivered") == litres(100, 2)
    expect across.int_at("credits.1.order_id") == second
    expect across.int_at("credits.1.delivered") == litres(50, 6)
    expect across.int_at("unordered") == litres(100, 1)
    expect world.ann.client.get("/orders/{first}").int_at("delivered") == litres(100, 6)
  })
}

test "late water only fills an order in a reading that overlaps it" {
  with_server(() => {
    world = add_district()
    _ = district.set_capacity(world.head, 200)
    (anns, bos) =
      (world.ann.order(100, 6, 12).int_at("id"), world.bo.order(100, 6, 12).int_at("id"))
    go_to_hour(14)
    expect world.read(world.ann, 100, 8, 14).int_at("unordered") == 0
    expect world.read(world.bo, 100, 8, 12).int_at("unordered") == 0
    expect world.read(world.bo, 100, 12, 14).int_at("unordered") == 720_000

    go_to_hour(36)
    expect world.settled(anns).owed == 0 and world.settled(bos).owed == 720_000
  })
}

test "water for a cancelled order, or at another gate, is unordered" {
  with_server(() => {
    world = add_district()
    _ = world.ann.client.post("/orders/{world.ann.order(50, 0, 6).int_at("id")}/cancel", "")
    _ = world.bo.order(50, 0, 6)
    go_to_hour(20)
    expect world.read(world.ann, 50, 0, 6).int_at("unordered") == litres(50, 6)
  })
}

test "a late or voided reading changes how the later ones are credited" {
  with_server(() => {
    world = add_district()
    order = world.ann.order(50, 0, 6).int_at("id")
    go_to_hour(20)

    later = world.read(world.ann, 50, 3, 6).int_at("id")
    earlier = world.read(world.ann, 100, 0, 3).int_at("id")
    expect world.rider.get("/readings/{later}").int_at("unordered") == litres(50, 3)

    expect world.void(earlier).int_at("credits.size") == 0
    expect world.void(earlier).status() == 200
    expect world.rider.get("/readings/{later}").int_at("unordered") == 0
    expect world.rider.get("/orders/{order}").int_at("delivered") == litres(50, 3)
    expect world.read(world.ann, 0, 0, 3, turned_away: 50).status() == 201
    expect world.rider.get("/orders/{order}").int_at("turned_away") == litres(50, 3)
  })
}

test "the same water can't be recorded twice, even by two riders at once" {
  with_server(() => {
    world = add_district()
    go_to_hour(20)
    statuses = tasks.map_index(2, i => world.read(world.ann, 50, i, 6).status())
    expect statuses.has(201) and statuses.has(409)
    expect world.read(world.ann, 50, 5, 7).text_at("code") == "overlaps"
    expect world.read(world.ann, 50, 6, 7).status() == 201
  })
}

test "readings that arrive at once don't overfill an order" {
  with_server(() => {
    world = add_district()
    order = world.ann.order(50, 0, 6).int_at("id")
    go_to_hour(20)
    statuses = tasks.map_index(3, i => world.read(world.ann, 100, i * 2, i * 2 + 2).status())
    expect statuses == [201, 201, 201]
    expect world.rider.get("/orders/{order}").int_at("delivered") == litres(50, 6)
    expect test_db.rows("select unordered / 3600 from reading order by ends_at")
      == [["0"], ["100"], ["200"]]
  })
}

test "a reading is of time that has passed, and a farmer can only look at their own" {
  with_server(() => {
    world = add_district()
    go_to_hour(20)
    expect world.read(world.ann, 50, 19, 21).text_at("code") == "in_the_future"
    expect world.read(world.ann, 50, 6, 6).text_at("code") == "bad_times"
    expect world.read(world.ann, 50, -745, 0).text_at("code") == "too_long"
    expect world.read(world.ann, 50, -9001, -9000).text_at("code") == "too_long_ago"

    id = world.read(world.ann, 50, 0, 6).int_at("id")
    as_ann = District { ..world, rider: world.ann.client }
    expect as_ann.read(world.ann, 0, 6, 7).status() == 403 and as_ann.void(id).status() == 403
    expect world.ann.client.get("/readings").int_at("items.0.id") == id
    expect world.bo.client.get("/readings").int_at("items.size") == 0
    expect world.bo.client.get("/readings/{id}").status() == 404
  })
}

test "whatever fails, a reading that's sent again is credited once and earns one makeup" {
  set_time_limit(5m)
  with_server(() => {
    first = add_district()
    order = first.ann.order(100, 0, 10).int_at("id")
    go_to_hour(10)

    world = District { ..first, rider: first.rider.with_header("idempotency-key", "k") }
    simulate(() => {
      _ = world.read(world.ann, 60, 0, 10)
      scenarios.wait(1s)  // The offer is made in this time.
    })

    expect world.read(world.ann, 60, 0, 10).status() == 201
    expect world.rider.get("/orders/{order}").int_at("delivered") == litres(60, 10)

    // The job pauses for a few seconds if it loses its connection.
    expect scenarios.becomes_true(30s, () => test_db.rows("select id from makeup") != [])
    district.let_jobs_run()
    expect test_db.rows("select litres from makeup") == [["{litres(40, 10)}"]]
  })
}
