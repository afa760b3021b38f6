import json
import keys
import server/scenarios { Reply, TestClient }
import ./scenes { admin, outcome, test_keys, with_server }

with scenarios
with Keys, keys.KeyChecks = test_keys()

fn post_account(by: TestClient, role: Str) -> Reply {
  by.post("/accounts", json.object().text("name", "new").text("role", role).finish())
}

fn issue_token(by: TestClient, id: Int) -> Reply { by.post("/accounts/{id}/token", "") }

fn is_signed_in(client: TestClient) -> Bool { client.get("/landings").status() == 200 }

test "only the admin adds staff or issues their tokens, so a new token locks one of them out" {
  with_server(() => {
    (samir, laila) = (scenes.add_account("samir", "staff"), scenes.add_account("laila", "staff"))
    for role in ["host", "captain"] {
      added = post_account(samir, role)
      expect added.status() == 201 and issue_token(samir, added.int_at("id")).status() == 201
    }

    expect post_account(samir, "staff").status() == 403
    outcomes = [1, 2, 3, 99].map(id => outcome(issue_token(samir, id)))
    expect outcomes == ["409 is_admin", "403", "403", "404"]
    expect is_signed_in(samir) and is_signed_in(laila)

    expect issue_token(admin(), 2).status() == 201
    expect samir.get("/landings").status() == 401
  })
}
