// Staff list and add accounts, and hand out their tokens.
import error
import json { Json }
import sql { Row }
import server/auth
import server/db { Page, Tx }
import server/http { Created, Staff }
import server/row
import server/verbs { Verbs }
import ./access { Account, Role }
import ./inputs { Name, Paging }

pub fn add_routes(edit router: http.Router<Text>) {
  router.read("GET /accounts", list_accounts)
  router.change("POST /accounts", add_account)

  // A token is never stored, so a retry can't be sent the same one. It gets a new one.
  router.change("POST /accounts/:id/token", replace_token, key: :ignored)
}

fn list_accounts(staff: Staff<Text>, paging: Paging) -> Page<Account> {
  db.page<Account>(access.accounts_for_staff(staff), "id", paging.page())
}

data NewAccount is Json { name: Name, role: Role }
data Added is Json, Row { id: Int }

fn add_account(staff: Staff<Text>, edit tx: Tx, new: NewAccount) -> Created<Added> {
  accounts = access.accounts_to_change(staff, new.role)
  added = tx.execute_one<Added>(
    "insert into {accounts} (name, role) values ({new.name}, {new.role}) returning *"
  )
  Created(row.required(added))
}

// The account's last token stops working.
fn replace_token(staff: Staff<Text>, edit tx: Tx, id: Int) -> http.Response {
  if id == access.admin_id {
    fail error.conflict("The admin's token is changed by setting ADMIN_TOKEN.", code: "is_admin")
  }

  account = error.found(tx.find<Account>(access.accounts_for_staff(staff), id))
  accounts = access.accounts_to_change(staff, account.role)
  token = auth.new_token()
  tx.must_change("update {accounts} set token_hash = {token.hash} where id = {id}")
  http.json_with_token(201, "token", token)
}
