import server/scenarios { anonymous }
import ./scenes { add_account, admin, test_keys, with_server }

with scenarios
with Keys, KeyChecks = test_keys()

test "only staff hand out tokens, and a new token ends the last one" {
  with_server(() => {
    hoda = add_account("hoda", "host")
    expect anonymous().post("/accounts/2/token", "").status() == 401
    expect hoda.post("/accounts/2/token", "").status() == 403
    expect hoda.post("/accounts", `{"name":"me","role":"staff"}`).status() == 403
    expect admin().post("/accounts/2/token", "").status() == 201
    expect hoda.post("/accounts/2/token", "").status() == 401
  })
}

test "staff keep the list of landings, and everyone who is signed in reads it" {
  with_server(() => {
    hoda = add_account("hoda", "host")
    expect hoda.post("/landings", `{"name":"Daraw"}`).status() == 403
    expect admin().post("/landings", `{"name":" "}`).status() == 400
    expect admin().post("/landings", `{"name":"Daraw"}`).status() == 201
    expect admin().post("/landings", `{"name":"Daraw"}`).text_at("code") == "name_taken"
    expect hoda.get("/landings").contains("Daraw")
    expect anonymous().get("/landings").status() == 401
  })
}
