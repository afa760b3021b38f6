import keys
import tasks
import server/scenarios
import ./scenes {
  Boat, add_account, delete_landing, edfu, enter, kom_ombo, let_the_job_run, listed_names, offer,
  outcome, post_landing, standing, test_keys, with_crew, with_no_landings,
}

with scenarios
with Keys, keys.KeyChecks = test_keys()

test "a landing can't be listed again with other spaces or capitals" {
  with_no_landings(() => {
    expect post_landing("Kom Ombo").status() == 201
    for name in ["kom ombo ", "KOM  OMBO", "KomOmbo", "Kom\u{a0}Ombo"] {
      expect (name, outcome(post_landing(name))) == (name, "409 name_taken")
    }

    expect post_landing("Kom Umbu").status() == 201
    expect listed_names() == ["Kom Ombo", "Kom Umbu"]
  })
}

// Each seed has its own order of the server's tasks.
test "of two spellings that are added at the same time, one is listed, as it was entered" (
  _seed: u64,
) {
  with_no_landings(() => {
    names: List<Text> = ["Edfu", " edfu"]
    outcomes = tasks.map(names, name => outcome(post_landing(name)))
    expect outcomes.sorted() == ["201", "409 name_taken"]
    expect listed_names() == [names[outcomes.find("201") else panic("one was added")]]
  })
}

// ## Removing one

test "staff remove a mistake, and its name can be added again under a new id" {
  with_no_landings(() => {
    (karim, hoda) = (add_account("karim", "captain"), add_account("hoda", "host"))
    office = add_account("office", "staff")
    id = post_landing("Kom Umbu").int_at("id")
    outcomes = [hoda, karim, office, office].map(who => outcome(who.delete("/landings/{id}")))
    expect outcomes == ["403", "403", "204", "404"]

    expect outcome(enter(hoda, 2, 400, landing_ids: [id])) == "400 unknown_landing"
    expect outcome(offer(karim, Boat { landing_id: id })) == "400 unknown_landing"
    again = post_landing("kom umbu")
    expect again.status() == 201 and again.int_at("id") != id
    expect listed_names() == ["kom umbu"]
  })
}

test "a landing stays for as long as a party or a departure names it, even a past one" {
  with_crew((karim, hoda) => {
    daraw = post_landing("Daraw").int_at("id")
    _ = enter(hoda, 2, 400, landing_ids: [kom_ombo, edfu])
    _ = enter(hoda, 2, 400, landing_ids: [kom_ombo])
    _ = offer(karim, Boat { landing_id: daraw })
    expect outcome(delete_landing(edfu)) == "409 in_use"
      and outcome(delete_landing(daraw)) == "409 in_use"

    expect hoda.delete("/parties/1").status() == 204
    expect outcome(delete_landing(edfu)) == "204"

    scenarios.move_clock(scenarios.day * 7)
    let_the_job_run()
    expect standing(karim, 1) == "lapsed" and hoda.get("/parties/2").text_at("status") == "expired"
    expect outcome(delete_landing(daraw)) == "409 in_use"
      and outcome(delete_landing(kom_ombo)) == "409 in_use"
    expect listed_names() == ["Kom Ombo", "Daraw"]
  })
}

// A slow database stretches both requests, so that the removal starts during each of the other's
// round trips, and before and after all of them.
test "a landing that's removed while someone names it is either gone or in use" {
  set_time_limit(5m)
  (is_party, removal_starts) = (each(true, false), each(0..=12))
  with_crew((karim, hoda) => {
    scenarios.set_peer("sql", :slow(100ms))
    outcomes = tasks.all(
      () => {
        scenarios.wait(100ms * removal_starts)
        outcome(delete_landing(edfu))
      },
      () => {
        scenarios.wait(450ms)
        outcome(
          if is_party {
            enter(hoda, 2, 400, landing_ids: [edfu])
          } else {
            offer(karim, Boat { landing_id: edfu })
          }
        )
      },
    )

    is_gone = not listed_names().has("Edfu")
    expect outcomes == if is_gone { ("204", "400 unknown_landing") } else { ("409 in_use", "201") }
    if removal_starts == 0 { expect is_gone }
    if removal_starts == 12 { expect not is_gone }
  })
}
