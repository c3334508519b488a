// Steps that the scenes share. A scene runs the real server beside an empty database, on a
// simulated network and clock.
import json
import server/db { Schema }
import server/scenarios { Reply, TestClient, anonymous, as_user }
import server/test_db
import ./database
import ./main

pub fn with_server(scene: fn()) {
  settings: [Str] = [
    "REGISTRAR_EMAIL=registrar@example.com",
    "REGISTRAR_PASSWORD=the password of registrar",
  ]

  test_db.run(main.main, database.Migrations.steps, settings: settings, scene)
}

pub fn try_password(name: Str, password: Str) -> Reply {
  body = json.object().put("email", "{name}@example.com").put("password", password).finish()
  anonymous().post("/login", body)
}

pub fn log_in(name: Str) -> TestClient {
  as_user(name).with_login(try_password(name, "the password of {name}"))
}
