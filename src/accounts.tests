import json
import keys
import tasks
import server/scenarios { Reply, TestClient, anonymous }
import ./scenes { admin, outcome, test_keys, with_server, with_token }

with scenarios
with Keys, keys.KeyChecks = test_keys()

fn post_account(by: TestClient, role: Str) -> Reply {
  by.post("/accounts", json.object().text("name", "new").text("role", role).finish())
}

fn issue_token(by: TestClient, id: Int) -> Reply { by.post("/accounts/{id}/token", "") }

fn is_signed_in(client: TestClient) -> Bool { client.get("/landings").status() == 200 }

test "only the admin adds staff or issues their tokens, so a new token locks one of them out" {
  with_server(() => {
    (samir, laila) = (scenes.add_account("samir", "staff"), scenes.add_account("laila", "staff"))
    for role in ["host", "captain"] {
      added = post_account(samir, role)
      expect added.status() == 201 and issue_token(samir, added.int_at("id")).status() == 201
    }

    expect post_account(samir, "staff").status() == 403
    outcomes = [1, 2, 3, 99].map(id => outcome(issue_token(samir, id)))
    expect outcomes == ["409 is_admin", "403", "403", "404"]
    expect is_signed_in(samir) and is_signed_in(laila)

    expect issue_token(admin(), 2).status() == 201
    expect samir.get("/landings").status() == 401
  })
}

test "a token that's issued again with the same key is a new one, which ends the first" {
  with_server(() => {
    id = post_account(admin(), "host").int_at("id")
    with_key = admin().with_header("idempotency-key", "k")
    holders = List.filled_by(2, _ => with_token("hoda", issue_token(with_key, id).text_at("token")))
    expect holders.map(holder => holder.get("/parties").status()) == [401, 200]
  })
}

test "staff are shown every account's id, name and role, a page at a time" {
  with_server(() => {
    office = scenes.add_account("Office", "staff")
    (host, captain) =
      (scenes.add_account("Nubian House", "host"), scenes.add_account("Karim", "captain"))
    accounts: List<Text> = [
      `{"id":1,"name":"admin","role":"staff"}`,
      `{"id":2,"name":"Office","role":"staff"}`,
      `{"id":3,"name":"Nubian House","role":"host"}`,
      `{"id":4,"name":"Karim","role":"captain"}`,
    ]

    expect office.get("/accounts").body == "\{\"items\":[{accounts.join(",")}]}"
    first = office.get("/accounts?limit=3")
    expect first.json_at("items") == "[{accounts[..3].join(",")}]"
    expect office.get("/accounts?limit=3&after={first.text_at("next")}").body
      == "\{\"items\":[{accounts[3]}]}"
    expect [host, captain, anonymous()].map(who => who.get("/accounts").status()) == [403, 403, 401]
  })
}

// These are the steps that README.md gives. He drags out a request that he began while he could.
test "someone who is locked out gets no token that works from a request that was under way" {
  (dragged_out, minute) = (each(2s, 20s, 62s, 10m), scenarios.minute)
  with_server(() => {
    samir = scenes.add_account("samir", "staff").with_timeout(dragged_out + minute)
    _ = scenes.add_account("hoda", "host")
    (his, hers) = tasks.all(
      () => samir.with_slow_body(over: dragged_out).post("/accounts/3/token", " ".repeat(100)),
      () => {
        scenarios.wait(1s)
        _ = issue_token(admin(), 2)
        scenarios.wait(minute)
        issue_token(admin(), 3)
      },
    )

    expect is_signed_in(with_token("hoda", hers.text_at("token")))
    expect his.status() == if dragged_out == 2s { 201 } else { 503 }
    if his.status() == 201 {
      expect not is_signed_in(with_token("samir", his.text_at("token")))
    }
  })
}
