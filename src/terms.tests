import keys
import sql
import server/scenarios { kill, start }
import server/test_db
import ./district { add_district, manager, set_terms }
import ./main { with_server, with_server_after }

with scenarios
with Keys, keys.KeyChecks = district.server_keys()

test "a canal shows the terms that it was last given, and no other canal does" {
  with_server(() => {
    world = add_district()
    expect set_terms(world.main, 0, 0.00).status() == 200

    main = `{"id":1,"name":"Main","shortest_makeup":1440,"payoff_price":100000.00}`
    expect set_terms(world.main, 1440, 100_000.00).body == main
    expect world.ann.client.get("/canals").json_at("items")
      == "[{main},\{\"id\":2,\"name\":\"Lateral\"}]"
  })
}

test "only a manager sets terms, and only whole ones that are within the limits" {
  with_server(() => {
    world = add_district()
    path = "/canals/{world.main}/terms"
    for (body, field) in [
      (`{"shortest_makeup":-1,"payoff_price":50}`, "shortest_makeup"),
      (`{"shortest_makeup":1441,"payoff_price":50}`, "shortest_makeup"),
      (`{"shortest_makeup":1.5,"payoff_price":50}`, "shortest_makeup"),
      (`{"payoff_price":50}`, "shortest_makeup"),
      (`{"shortest_makeup":30,"payoff_price":1.005}`, "payoff_price"),
      (`{"shortest_makeup":30,"payoff_price":-0.01}`, "payoff_price"),
      (`{"shortest_makeup":30,"payoff_price":100000.01}`, "payoff_price"),
      (`{"shortest_makeup":30}`, "payoff_price"),
    ] {
      reply = manager().put(path, body)
      expect reply.status() == 400 and reply.text_at("field") == field
    }

    for client in [world.ann.client, world.rider] {
      expect client.put(path, `{"shortest_makeup":30,"payoff_price":50}`).status() == 403
    }

    expect set_terms(9, 30, 50.00).status() == 404
    expect manager().get("/canals").json_at("items.0") == `{"id":1,"name":"Main"}`
  })
}

// A gate has more debts than a turn takes. Only the last two, of an hour each, are under two hours.
const many_debts: Sql = """
  insert into canal (name) values ('Main');
  insert into section (canal_id, name, capacity, above) values (1, 'reach', 100, '\{}');
  insert into gate (section_id, farmer_id, name) values (1, 1, 'field');
  insert into water_order (gate_id, flow, starts_at, ends_at, status, ordered)
  select 1, 1, at, at + hours * interval '1 hour', 'settled', hours * 3600
  from generate_series(1, 4001) n, lateral (
    select '2025-01-01Z'::timestamptz + n * interval '2 hours', case when n < 4000 then 2 else 1 end
  ) run (at, hours)
  order by n
  """

test "new terms reach the last of many debts, even if the server is killed on the way" {
  with_server_after([many_debts], () => {
    expect set_terms(1, 120, 50.00).status() == 200
    kill()
    start([])
    district.let_jobs_run()
    expect test_db.rows("select order_id from payoff order by id") == [["4000"], ["4001"]]
    expect test_db.rows("select id from canal where sweep_at is not null") == []
  })
}

// The gate is on a canal without terms, and the other has been through its own debts before.
const other_canal: Sql = """
  insert into canal (name, shortest_makeup, payoff_price, swept_to) values ('West', 120, 50, 9999);
  insert into section (canal_id, name, capacity, above) values (2, 'reach', 100, '\{}');
  insert into water_order (id, gate_id, flow, starts_at, ends_at, status, ordered)
  select 5000 + n, 1, 1, at, at + interval '2 hours', 'settled', 7200
  from generate_series(1, 1999) n,
    lateral (select '2026-01-01Z'::timestamptz + n * interval '2 hours') run (at)
  """

test "a canal's terms reach all of a moved gate's many debts, even if the server is killed" {
  with_server_after([many_debts, other_canal], () => {
    expect manager().put("/gates/1/section", `{"section_id":2}`).status() == 200
    kill()
    start([])
    district.let_jobs_run()
    expect test_db.rows("select order_id from payoff order by id") == [["4001"], ["4000"]]
    expect test_db.rows("select id from canal where sweep_at is not null") == []
  })
}
