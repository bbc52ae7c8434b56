// Admins add accounts, and hand out their tokens.
import error
import json { Json }
import sql { Row }
import server/auth
import server/db { Page, Tx }
import server/http { Created }
import server/row
import server/verbs { Verbs }
import ./access { Admin, Role }
import ./inputs { Name, Paging }
import ./parameters

pub fn add_routes(edit router: http.Router<Text>) {
  router.read("GET /accounts", list_accounts)
  router.change("POST /accounts", add_account)

  // A token is never stored, so a retry can't be sent the same one. It gets a new one.
  router.change("POST /accounts/:id/token", replace_token, key: :ignored)
  router.change("DELETE /accounts/:id/token", revoke_token)
}

pub const queries: List<parameters.Query> = [parameters.query<Paging>("/accounts")]

data Account is Json, Row { id: Int, name: Text, role: Role }

fn list_accounts(admin: Admin, paging: Paging) -> Page<Account> {
  db.page<Account>(access.accounts_for(admin), "id", paging.page())
}

data NewAccount is Json { name: Name, role: Role }
data Added is Json, Row { id: Int }

fn add_account(admin: Admin, edit tx: Tx, new: NewAccount) -> Created<Added> {
  Created(row.required(tx.execute_one<Added>("""
    insert into {access.accounts_for(admin)} (name, role) values ({new.name}, {new.role})
    returning *
    """)))
}

// The account's last token stops working. `must_change` fails with 404 if no row matches.
fn replace_token(admin: Admin, edit tx: Tx, id: Int) -> http.Response {
  check_token_is_stored(id)
  token = auth.new_token()
  tx.must_change(
    "update {access.accounts_for(admin)} set token_hash = {token.hash} where id = {id}"
  )
  http.json_with_token(201, "token", token)
}

// The account stays, since records say who made them.
fn revoke_token(admin: Admin, edit tx: Tx, id: Int) {
  check_token_is_stored(id)
  tx.must_change("update {access.accounts_for(admin)} set token_hash = null where id = {id}")
}

fn check_token_is_stored(id: Int) {
  if id != access.admin_id { return }
  fail error.conflict(
    "That account's token is the setting ADMIN_TOKEN. Change that, and restart every copy.",
    code: "token_is_a_setting",
  )
}
