// Steps that the scenes share. A scene runs the real server beside an empty database, on a
// simulated network and clock.
import json
import sql
import server/db { Schema }
import server/scenarios { Reply, TestClient, anonymous, as_user }
import server/test_db
import ./database
import ./main

pub fn with_server(scene: fn()) {
  settings: [Str] = [
    "REGISTRAR_EMAIL=registrar@example.com",
    "REGISTRAR_PASSWORD=the password of registrar",
  ]

  test_db.run(main.main, database.Migrations.steps, settings: settings, scene)
}

pub fn try_password(name: Str, password: Str) -> Reply {
  body = json.object().put("email", "{name}@example.com").put("password", password).finish()
  anonymous().post("/login", body)
}

pub fn log_in(name: Str) -> TestClient {
  as_user(name).with_login(try_password(name, "the password of {name}"))
}

// A scene starts just after 09:00, so this leaves three hours. Five rights buy one of 40 shares.
pub const terms: Str = `{"company":"Acme plc","shares_offered":40,"rights_per_new_share":5,"price":2.5,"currency":"GBP","deadline":"2027-03-01T12:00:00Z"}`

// Returns the new issue's path.
pub fn new_issue(registrar: TestClient, body: Str = terms) -> Text {
  "/issues/{registrar.post("/issues", body).int_at("id")}"
}

// Whether the database itself rejects a statement, as it should if a route had a bug.
pub fn is_refused(statement: sql.Statement) -> Bool {
  with db.Pool = db.new_pool(), db.Db = test_db.of_scene() {
    _ = db.execute(statement) catch _ { return true }
  }

  false
}
