import keys
import server/scenarios { anonymous }
import ./district { add_district, manager }
import ./main { with_server }

with scenarios
with Keys, keys.KeyChecks = district.server_keys()

fn refused_field(path: Str) -> Text {
  reply = manager().get(path)
  expect reply.status() == 400
  reply.text_at("field")
}

test "a misspelled filter is refused, unless the caller is" {
  with_server(() => {
    world = add_district()
    expect refused_field("/bills?farmer=999") == "farmer"
    expect refused_field("/orders?gate=2") == "gate"
    expect refused_field("/gates?farmer_id=2") == "farmer_id"
    expect refused_field("/owed?canal_id=1") == "canal_id"

    expect world.ann.client.get("/owed?canal_id=1").status() == 403
    expect world.rider.get("/bills?farmer=999").status() == 403
    expect anonymous().get("/orders?gate=2").status() == 401
  })
}

test "a list takes its filters and its paging together" {
  with_server(() => {
    world = add_district()
    ids = [0, 1].map(from => {
      _ = world.bo.order(10, from, from + 1)
      world.ann.order(10, from, from + 1).int_at("id")
    })

    path = "/orders?gate_id=1&status=booked&limit=1"
    first = manager().get(path)
    second = manager().get("{path}&after={first.text_at("next")}")
    expect first.int_at("items.size") == 1 and first.int_at("items.0.id") == ids[0]
    expect second.int_at("items.size") == 1 and second.int_at("items.0.id") == ids[1]
    expect manager().get("/bills?farmer_id=999").int_at("items.size") == 0
  })
}
