// The places where a trip can end. Staff keep one list, so that a host's "Kom Ombo" can't miss a
// captain's "Kom Umbu".
import error
import json { Json }
import server/db { Page, Tx }
import server/http { Created, SignedIn, Staff }
import server/verbs { Verbs }
import ./access { Landing }
import ./inputs { Name, Paging }

pub fn add_routes(edit router: http.Router<Text>) {
  router.read("GET /landings", list_landings)
  router.change("POST /landings", add_landing)
}

fn list_landings(_: SignedIn<Text>, paging: Paging) -> Page<Landing> {
  db.page<Landing>(access.landings(), "id", paging.page())
}

data NewLanding is Json { name: Name }

fn add_landing(staff: Staff<Text>, edit tx: Tx, new: NewLanding) -> Created<Landing> {
  added = tx.execute_one<Landing>("""
    insert into {access.landings_for_staff(staff)} (name) values ({new.name})
    on conflict (name) do nothing returning *
    """)
  Created(added else fail error.conflict("That landing is already listed.", code: "name_taken"))
}

// Fails with 400 unless each id is a landing's.
pub fn check_listed(edit tx: Tx, ids: [Int]) {
  listed = tx.all<Int>("select id from {access.landings()} where id = any({ids})")
  error.check(ids.all(id => listed.has(id)), "There's no such landing.", code: "unknown_landing")
}
