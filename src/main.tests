// These tests run the real server beside an empty database, on a simulated network and clock.
import json
import keys { FakeKeys }
import server/db { Schema }
import server/scenarios { TestClient, anonymous, as_user }
import server/test_db

with scenarios

const admin_token: Str = "the admin's token for tests"

// The test database accepts any client, so its password is empty.
with Keys, KeyChecks =
  FakeKeys.with_keys([("DATABASE_URL", "".bytes), ("ADMIN_TOKEN", admin_token.bytes)])

fn with_server(scene: fn()) { test_db.run(main, database.Migrations.steps, scene) }

fn with_token(name: Str, token: Str) -> TestClient {
  as_user(name).with_header("authorization", "Bearer {token}")
}

fn admin() -> TestClient { with_token("admin", admin_token) }

fn add_account(name: Str, role: Str) -> TestClient {
  body = json.object().text("name", name).text("role", role).finish()
  id = admin().post("/accounts", body).int_at("id")
  with_token(name, admin().post("/accounts/{id}/token", "").text_at("token"))
}

test "only staff hand out tokens, and a new token ends the last one" {
  with_server(() => {
    hoda = add_account("hoda", "host")
    expect anonymous().post("/accounts/2/token", "").status() == 401
    expect hoda.post("/accounts/2/token", "").status() == 403
    expect hoda.post("/accounts", `{"name":"me","role":"staff"}`).status() == 403
    expect admin().post("/accounts/2/token", "").status() == 201
    expect hoda.post("/accounts/2/token", "").status() == 401
  })
}

test "staff keep the list of landings, and everyone who is signed in reads it" {
  with_server(() => {
    hoda = add_account("hoda", "host")
    expect hoda.post("/landings", `{"name":"Daraw"}`).status() == 403
    expect admin().post("/landings", `{"name":" "}`).status() == 400
    expect admin().post("/landings", `{"name":"Daraw"}`).status() == 201
    expect admin().post("/landings", `{"name":"Daraw"}`).text_at("code") == "name_taken"
    expect hoda.get("/landings").contains("Daraw")
    expect anonymous().get("/landings").status() == 401
  })
}
