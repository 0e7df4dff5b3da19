import keys
import server/scenarios
import ./district { add_district, manager }
import ./main { with_server }

with scenarios
with Keys, keys.KeyChecks = district.server_keys()

test "a section knows each one above it, even in another canal" {
  with_server(() => {
    world = add_district()
    _ = district.add_section(world.lateral, 20, fed_by: world.tail)
    sections = world.ann.client.get("/sections")
    expect sections.json_at("items.0.above") == "[]"
    expect sections.json_at("items.3.above") == "[{world.head},{world.tail}]"
  })
}

test "a farmer sees only their own gates" {
  with_server(() => {
    world = add_district()
    gates = world.bo.client.get("/gates")
    expect gates.int_at("items.size") == 1 and gates.int_at("items.0.id") == world.bo.gate_id
    expect world.rider.get("/gates").int_at("items.size") == 2
  })
}

test "only a manager lays out the canals, and only from parts that exist" {
  with_server(() => {
    world = add_district()
    expect world.rider.post("/canals", `{"name":"North"}`).status() == 403
    expect manager().post("/canals", `{"name":"Main"}`).text_at("code") == "name_taken"

    for (path, body, field) in [
      ("/sections", `{"canal_id":9,"name":"a","capacity":1}`, "canal_id"),
      ("/sections", `{"canal_id":1,"name":"a","capacity":1,"fed_by":9}`, "fed_by"),
      ("/sections", `{"canal_id":1,"name":"a","capacity":-1}`, "capacity"),
      ("/gates", `{"section_id":9,"farmer_id":2,"name":"a"}`, "section_id"),
      ("/gates", `{"section_id":1,"farmer_id":1,"name":"a"}`, "farmer_id"),
    ] {
      expect manager().post(path, body).text_at("field") == field
    }
  })
}
