import sql
import server/db { Schema }
import server/scenarios { anonymous }
import server/test_db
import ./district { add_person, go_to_hour, manager }

with scenarios
with Keys, KeyChecks = district.server_keys()

pub fn with_server(scene: fn()) { with_server_after([], scene) }

pub fn with_server_after(statements: [Sql], scene: fn()) {
  with_server_from(database.Migrations.steps, statements, scene)
}

// Saves the rows after only these migrations, as an older build would have.
pub fn with_server_from(migrations: [db.Step], statements: [Sql], scene: fn()) {
  test_db.run(main, migrations, inserts: statements, scene)
}

test "only managers hand out tokens, and a new token ends the last one" {
  with_server(() => {
    (ann, rex) = (add_person("ann", "farmer"), add_person("rex", "rider"))
    path = "/accounts/{ann.id}/token"
    expect anonymous().post(path, "").status() == 401
    expect ann.client.post(path, "").status() == 403 and rex.client.post(path, "").status() == 403
    expect manager().post(path, "").status() == 201
    expect ann.client.post(path, "").status() == 401
  })
}

test "only managers list the accounts, and no token is shown" {
  with_server(() => {
    rex = add_person("rex", "rider")
    expect manager().get("/accounts").json_at("items.1") == `{"id":2,"name":"rex","role":"rider"}`
    expect rex.client.get("/accounts").status() == 403
  })
}

test "the admin's token still works once that account has one of its own" {
  with_server(() => {
    token = manager().post("/accounts/1/token", "").text_at("token")
    expect district.with_token("admin", token).get("/accounts").status() == 200
    expect manager().get("/accounts").status() == 200
    expect manager().post("/accounts/999/token", "").status() == 404
  })
}

test "the health check needs no token" {
  with_server(() => { expect anonymous().get("/healthz").status() == 200 })
}

test "the server doesn't start without an admin's token of 16 bytes" {
  var given = keys.FakeKeys.new()
  if each(false, true) { given.put("ADMIN_TOKEN", "a".repeat(15)) }
  with Keys, KeyChecks = edit given {
    scenarios.run(main, autostart: false, () => {
      run = scenarios.run_command("")
      expect run.exit_code == 2 and run.stderr.contains("ADMIN_TOKEN")
    })
  }
}

// Ann's one order in January was read 43,200 L short, and she has been billed for it. Each `with`
// is one statement, so that the database's rules see its rows together.
const rows_before_payoffs: Sql = """
  insert into account (name, role) values ('ann', 'farmer');
  insert into canal (name) values ('Main');
  insert into section (canal_id, name, capacity, above) values (1, 'reach', 100, '\{}');
  insert into gate (section_id, farmer_id, name) values (1, 2, 'field');
  with ordered as (
    insert into water_order (gate_id, flow, starts_at, ends_at, status, ordered, delivered)
    values (1, 100, '2027-01-05 06:00Z', '2027-01-05 12:00Z', 'settled', 2160000, 2116800)
  ), recorded as (
    insert into reading (gate_id, starts_at, ends_at, flow, turned_away_flow, measured, recorded_by)
    values (1, '2027-01-05 06:00Z', '2027-01-05 12:00Z', 98, 0, 2116800, 1))
  insert into credit values (1, 1, 2116800, 0);
  with closed as (insert into closed_month values ('2027-01', '2027-02-01Z', 20, 20, 1))
  insert into bill (month, farmer_id, delivered, delivered_charge, unordered, unordered_charge, total)
  values ('2027-01', 2, 2116800, 42.34, 0, 0, 42.34)
  """

test "a bill from before there were payoffs shows none, and a debt from then can be paid off" {
  with_server_from(database.before_payoffs, [rows_before_payoffs], () => {
    expect district.set_terms(1, 30, 50.00).status() == 200
    go_to_hour(0)
    _ = district.close_month("2027-02", 20.00, 20.00)

    bills = manager().get("/bills")
    expect [0, 1].map(i => bills.json_at("items.{i}.payoffs")) == ["0.00", "2.16"]
    expect [0, 1].map(i => bills.json_at("items.{i}.total")) == ["42.34", "-2.16"]
  })
}
