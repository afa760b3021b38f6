import keys
import tasks
import server/scenarios
import ./scenes { post_landing, admin, outcome, test_keys, with_no_landings }

with scenarios
with Keys, keys.KeyChecks = test_keys()

fn listed_names() -> List<Text> {
  page = admin().get("/landings")
  List.filled_by(page.int_at("items.size"), at => page.text_at("items.{at}.name"))
}

test "a landing can't be listed again with other spaces or capitals" {
  with_no_landings(() => {
    expect post_landing("Kom Ombo").status() == 201
    for name in ["kom ombo ", "KOM  OMBO", "KomOmbo", "Kom\u{a0}Ombo"] {
      expect (name, outcome(post_landing(name))) == (name, "409 name_taken")
    }

    expect post_landing("Kom Umbu").status() == 201
    expect listed_names() == ["Kom Ombo", "Kom Umbu"]
  })
}

// Each seed has its own order of the server's tasks.
test "of two spellings that are added at the same time, one is listed, as it was entered" (
  _seed: u64,
) {
  with_no_landings(() => {
    names: List<Text> = ["Edfu", " edfu"]
    outcomes = tasks.map(names, name => outcome(post_landing(name)))
    expect outcomes.sorted() == ["201", "409 name_taken"]
    expect listed_names() == [names[outcomes.find("201") else panic("one was added")]]
  })
}
