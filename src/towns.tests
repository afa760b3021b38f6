// Sends the model's requests to the real server, and reads what everyone is then shown.
import server/scenarios { TestClient }
import ./model { Request, captains, first_accounts, hosts }
import ./scenes { add_account, admin, delete_landing, post_landing, resize, resume, turn_down }
import ./views { departure_fields, party_fields, pounds }

// A client for each of the first accounts of a running server.
pub type Town { clients: Map<Text, TestClient> }

pub fn Town.new() -> Town {
  var clients = Map<Text, TestClient>()
  clients["admin"] = admin()
  for account in first_accounts[1..] {
    clients[account.name] = add_account(account.name, account.role)
  }

  Town { clients }
}

fn Town.client(self, name: Str) -> TestClient { @clients.get(name) else panic("it has an account") }

// Answers as `Model.answer` does.
pub fn Town.answer(self, request: Request) -> Text {
  reply = match request {
    :offer(departure) =>
      @client(departure.captain).post("/departures", "\{{departure_fields(departure)}}")
    :enter(party) => @client(party.host).post("/parties", "\{{party_fields(party)}}")
    :confirm(host, party_id, id, fare) => @client(host)
      .post("/parties/{party_id}/confirm", "\{\"departure_id\":{id},\"fare\":{pounds(fare)}}")
    :decline(host, party_id, id) => turn_down(@client(host), party_id, id)
    :resume(host, party_id) => resume(@client(host), party_id)
    :resize(host, party_id, people) => resize(@client(host), party_id, people)
    :withdraw(host, party_id) => @client(host).delete("/parties/{party_id}")
    :give_up(captain, party_id, id) =>
      @client(captain).delete("/departures/{id}/parties/{party_id}")
    :cancel(captain, id) => @client(captain).delete("/departures/{id}")
    :add_landing(name) => post_landing(name)
    :remove_landing(id) => delete_landing(id)
    :add_account(by, role) =>
      @client(by).post("/accounts", "\{\"name\":\"new\",\"role\":\"{role}\"}")
    :issue_token(by, id) => @client(by).post("/accounts/{id}/token", "")
  }

  match reply.status() {
    200 | 201 | 204 => "done"
    403 => "forbidden"
    404 => "not_found"
    400 | 409 => reply.text_at("code")
    else => "{reply.status()} {reply.body}"
  }
}

// Each host's list, each captain's list and his near misses, the landings and the accounts.
pub fn Town.lists(self) -> List<Text> {
  hosts.map(name => to_the_half_hour(@client(name).get("/parties").body))
    + captains.map(name => to_the_half_hour(@client(name).get("/departures").body))
    + captains.map(name => @client(name).get("/departures/near-misses").body)
    + [admin().get("/landings").body, @client("samir").get("/accounts").body]
}

// Rounds each deadline down. The model's clock moves by whole hours, and leaves out the minutes
// that the scene itself takes.
fn to_the_half_hour(list: Str) -> Text {
  field: Str = `"answer_by":"`
  var pieces = list.split_text(field).map(piece => "{piece}")
  for edit piece in pieces[1..] {
    piece = "{piece[..14]}{if piece[14..16] < "30" { "00" } else { "30" }}:00{piece[19..]}"
  }

  pieces.join(field)
}
