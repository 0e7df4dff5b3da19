import sql
import server/db { Schema }
import server/scenarios { anonymous }
import server/test_db
import ./district { add_person, manager }

with scenarios
with Keys, KeyChecks = district.server_keys()

pub fn with_server(scene: fn()) { with_server_after([], scene) }

pub fn with_server_after(statements: [Sql], scene: fn()) {
  test_db.run(main, database.Migrations.steps, inserts: statements, scene)
}

test "only managers hand out tokens, and a new token ends the last one" {
  with_server(() => {
    (ann, rex) = (add_person("ann", "farmer"), add_person("rex", "rider"))
    path = "/accounts/{ann.id}/token"
    expect anonymous().post(path, "").status() == 401
    expect ann.client.post(path, "").status() == 403 and rex.client.post(path, "").status() == 403
    expect manager().post(path, "").status() == 201
    expect ann.client.post(path, "").status() == 401
  })
}

test "only managers list the accounts, and no token is shown" {
  with_server(() => {
    rex = add_person("rex", "rider")
    expect manager().get("/accounts").json_at("items.1") == `{"id":2,"name":"rex","role":"rider"}`
    expect rex.client.get("/accounts").status() == 403
  })
}
