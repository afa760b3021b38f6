import keys
import server/scenarios
import ./scenes { add_account, enter, test_keys, with_server }

with scenarios
with Keys, keys.KeyChecks = test_keys()

test "a host enters parties, and sees only her own" {
  with_server(() => {
    (hoda, mona) = (add_account("hoda", "host"), add_account("mona", "host"))
    expect enter(hoda, 2, 400, days: [6, 5, 6]).status() == 201
    expect hoda.get("/parties/1").json_at("free_days") == `["2027-03-05","2027-03-06"]`
    expect hoda.get("/parties").int_at("items.size") == 1

    expect mona.get("/parties").int_at("items.size") == 0
    expect mona.get("/parties/1").status() == 404
    karim = add_account("karim", "captain")
    expect karim.get("/parties/1").status() == 403 and enter(karim, 2, 400).status() == 403
  })
}

test "a party that could never sail is refused" {
  with_server(() => {
    hoda = add_account("hoda", "host")
    expect enter(hoda, 0, 400).status() == 400
    expect enter(hoda, 2, 0).status() == 400
    expect enter(hoda, 2, 400, days: []).status() == 400
    expect enter(hoda, 2, 400, landing_ids: []).status() == 400
    expect enter(hoda, 2, 400, landing_ids: [1, 9]).text_at("code") == "unknown_landing"

    scenarios.move_clock(14h)  // It's the 2nd in Aswan, and still the 1st in UTC.
    expect enter(hoda, 2, 400, days: [1]).text_at("code") == "bad_day"
    expect enter(hoda, 2, 400, days: [2]).status() == 201
  })
}

test "a party may have up to 100 free days, and 100 characters in its name" {
  (count, status) = each((100, 201), (101, 400))
  with_server(() => {
    hoda = add_account("hoda", "host")
    expect enter(hoda, 2, 400, days: List.filled_by(count, ahead => 5 + ahead)).status() == status
    for letter in ["n", "ن"] {
      expect enter(hoda, 2, 400, name: letter.repeat(count)).status() == status
    }
  })
}
