// The places where a trip can end. Staff keep one list, so that a host's "Kom Ombo" can't miss a
// captain's "Kom Umbu".
import error
import json { Json }
import sql { Row }
import server/db { Page, Tx }
import server/http { Created, SignedIn, Staff }
import server/verbs { Verbs }
import ./access { Landing, Turn }
import ./inputs { Name, Paging }

pub fn add_routes(edit router: http.Router<Text>) {
  router.read("GET /landings", list_landings)
  router.change("POST /landings", add_landing)
  router.change("DELETE /landings/:id", remove_landing)
}

fn list_landings(_: SignedIn<Text>, paging: Paging) -> Page<Landing> {
  db.page<Landing>(access.landings(), "id", paging.page())
}

data NewLanding is Json { name: Name }

data Added is Row { landing: Landing, name_key: Text }

// Only the database works out a name's key, so a double is added first, and then rolled back.
fn add_landing(staff: Staff<Text>, edit tx: Tx, new: NewLanding) -> Created<Landing> {
  // Additions take turns with each other, and needn't wait for the matching.
  tx.execute("select pg_advisory_xact_lock(hashtext(current_schema() || ' landings'))")
  listed = access.landings_for_staff(staff)
  added = tx.execute_one<Added>(
    "insert into {listed} (name) values ({new.name}) on conflict (name) do nothing returning *"
  ) else fail name_taken()

  namesakes = tx.all<Int>("select id from {listed} where name_key = {added.name_key}")
  if namesakes.size > 1 { fail name_taken() }
  Created(added.landing)
}

fn name_taken() -> error.Error {
  error.conflict("That landing is already listed.", code: "name_taken")
}

fn remove_landing(staff: Staff<Text>, edit tx: Tx, id: Int) {
  _ = access.take_turn(edit tx)  // so that no party or departure can name it meanwhile
  listed = access.landings_for_staff(staff)
  used = listed.where(access.is_landing_in_use())
  if tx.one<Int>("select id from {used} where id = {id}") is not none {
    fail error.conflict("A departure or a party names that landing.", code: "in_use")
  }

  tx.must_change("delete from {listed} where id = {id}")
}

// Fails with 400 unless each id is a landing's. They stay listed for the rest of the turn.
pub fn check_listed(edit tx: Tx, _: Turn, ids: [Int]) {
  listed = tx.all<Int>("select id from {access.landings()} where id = any({ids})")
  error.check(ids.all(id => listed.has(id)), "There's no such landing.", code: "unknown_landing")
}
