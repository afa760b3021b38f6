import keys
import tasks
import server/db { Schema }
import server/scenarios
import server/test_db
import ./database { Migrations }
import ./main
import ./scenes {
  Boat, add_account, admin, edfu, enter, kom_ombo, let_the_job_run, offer, outcome, post_landing,
  standing, test_keys, with_crew, with_no_landings, with_token,
}

with scenarios
with Keys, keys.KeyChecks = test_keys()

fn listed_names() -> List<Text> {
  page = admin().get("/landings")
  List.filled_by(page.int_at("items.size"), at => page.text_at("items.{at}.name"))
}

test "a landing can't be listed again with other spaces or capitals" {
  with_no_landings(() => {
    expect post_landing("Kom Ombo").status() == 201
    for name in ["kom ombo ", "KOM  OMBO", "KomOmbo", "Kom\u{a0}Ombo"] {
      expect (name, outcome(post_landing(name))) == (name, "409 name_taken")
    }

    expect post_landing("Kom Umbu").status() == 201
    expect listed_names() == ["Kom Ombo", "Kom Umbu"]
  })
}

// Each seed has its own order of the server's tasks.
test "of two spellings that are added at the same time, one is listed, as it was entered" (
  _seed: u64,
) {
  with_no_landings(() => {
    names: List<Text> = ["Edfu", " edfu"]
    outcomes = tasks.map(names, name => outcome(post_landing(name)))
    expect outcomes.sorted() == ["201", "409 name_taken"]
    expect listed_names() == [names[outcomes.find("201") else panic("one was added")]]
  })
}

// ## Removing one

fn remove(id: Int) -> Text { outcome(admin().delete("/landings/{id}")) }

test "staff remove a mistake, and its name can be added again under a new id" {
  with_no_landings(() => {
    (karim, hoda) = (add_account("karim", "captain"), add_account("hoda", "host"))
    office = add_account("office", "staff")
    id = post_landing("Kom Umbu").int_at("id")
    outcomes = [hoda, karim, office, office].map(who => outcome(who.delete("/landings/{id}")))
    expect outcomes == ["403", "403", "204", "404"]

    expect outcome(enter(hoda, 2, 400, landing_ids: [id])) == "400 unknown_landing"
    expect outcome(offer(karim, Boat { landing_id: id })) == "400 unknown_landing"
    again = post_landing("kom umbu")
    expect again.status() == 201 and again.int_at("id") != id
    expect listed_names() == ["kom umbu"]
  })
}

test "a landing stays for as long as a party or a departure names it, even a past one" {
  with_crew((karim, hoda) => {
    daraw = post_landing("Daraw").int_at("id")
    _ = enter(hoda, 2, 400, landing_ids: [kom_ombo, edfu])
    _ = enter(hoda, 2, 400, landing_ids: [kom_ombo])
    _ = offer(karim, Boat { landing_id: daraw })
    expect remove(edfu) == "409 in_use" and remove(daraw) == "409 in_use"

    expect hoda.delete("/parties/1").status() == 204
    expect remove(edfu) == "204"

    scenarios.move_clock(scenarios.day * 7)
    let_the_job_run()
    expect standing(karim, 1) == "lapsed" and hoda.get("/parties/2").text_at("status") == "expired"
    expect remove(daraw) == "409 in_use" and remove(kom_ombo) == "409 in_use"
    expect listed_names() == ["Kom Ombo", "Daraw"]
  })
}

// A slow database stretches both requests, so that the removal starts during each of the other's
// round trips, and before and after all of them.
test "a landing that's removed while someone names it is either gone or in use" {
  set_time_limit(5m)
  (is_party, removal_starts) = (each(true, false), each(0..=12))
  with_crew((karim, hoda) => {
    scenarios.set_peer("sql", :slow(100ms))
    outcomes = tasks.all(
      () => {
        scenarios.wait(100ms * removal_starts)
        remove(edfu)
      },
      () => {
        scenarios.wait(450ms)
        outcome(
          if is_party {
            enter(hoda, 2, 400, landing_ids: [edfu])
          } else {
            offer(karim, Boat { landing_id: edfu })
          }
        )
      },
    )

    is_gone = not listed_names().has("Edfu")
    expect outcomes == if is_gone { ("204", "400 unknown_landing") } else { ("409 in_use", "201") }
    if removal_starts == 0 { expect is_gone }
    if removal_starts == 12 { expect not is_gone }
  })
}

// ## Doubles that an older build listed

// The migrations from before add_landing_key.
const older_steps = 23

test "doubles stay through an upgrade, and can be removed like any other landing" {
  saved: Sql = """
    insert into account (name, role) values ('karim', 'captain'), ('hoda', 'host');
    insert into landing (name) values ('Kom Ombo'), ('kom ombo ');
    insert into departure (captain_id, landing_id, day, time, nights, leaves_at, seats, price)
      values (2, 1, '2027-03-05', '09:00', 0, '2027-03-05 07:00Z', 8, 2400);
    insert into party (host_id, name, people, free_days, landing_ids, max_per_person)
      select 3, n, 2, array[date '2027-03-05'], array[1], 1200 from generate_series(1, 2) n;
    with trip as (update departure set status = 'confirming')
    insert into place values (1, 1, 0, 'asked', 1200), (2, 1, 1, 'asked', 1200);
    with trip as (update departure set status = 'booked')
    update place set status = 'booked', confirmed_fare = fare, confirmations = 1
    """
  test_db.run(main.main, Migrations.steps[..older_steps], inserts: [saved], () => {
    karim = with_token("karim", admin().post("/accounts/2/token", "").text_at("token"))
    expect listed_names() == ["Kom Ombo", "kom ombo "]
    expect standing(karim, 1) == "booked, 1 booked 1200, 2 booked 1200"
    expect outcome(post_landing("KOM OMBO")) == "409 name_taken"

    expect remove(1) == "409 in_use" and remove(2) == "204"
    expect outcome(post_landing("KOM OMBO")) == "409 name_taken"
    expect listed_names() == ["Kom Ombo"]
  })
}

test "a name is taken until the last of its doubles is removed, whichever goes first" {
  (first, last) = each((1, 2), (2, 1))
  saved: Sql = "insert into landing (name) values ('Edfu'), ('edfu')"
  test_db.run(main.main, Migrations.steps[..older_steps], inserts: [saved], () => {
    expect remove(first) == "204"
    for name in ["Edfu", "edfu"] { expect outcome(post_landing(name)) == "409 name_taken" }
    expect remove(last) == "204"
    expect outcome(post_landing("Edfu")) == "201"
  })
}
