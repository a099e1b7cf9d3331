// An admin adds drivers and clerks, and hands out their tokens.
import error
import json { Json }
import sql { Row }
import server/auth
import server/db { Page, Tx }
import server/http { Created }
import server/owned
import server/row
import server/row_ids { Id }
import server/verbs { Verbs }
import ./access { Accounts, Admin, Clerk, Role }

pub fn add_routes(edit router: http.Router<Text>) {
  router.change("POST /accounts", add_account)
  router.read("GET /accounts", list_accounts)

  // A token is never stored, so a retry can't be sent the same one. It gets a new one.
  router.change("POST /accounts/:id/token", replace_token, key: :ignored)
  router.change("DELETE /accounts/:id/token", revoke_token)
}

type Name = Text where 1 <= it.char_count() <= 100

data NewAccount is Json { name: Name, role: Role }
pub data Account is Json, Row { id: Id<Accounts>, name: Text, role: Role }

fn add_account(admin: Admin, edit tx: Tx, new: NewAccount) -> Created<Account> {
  Created(row.required(tx.execute_one<Account>("""
    insert into {access.accounts_to_manage(admin)} (name, role) values ({new.name}, {new.role})
    returning *
    """)))
}

fn list_accounts(clerk: Clerk, paging: owned.Wanted<200>) -> Page<Account> {
  db.page<Account>(access.accounts(clerk), "id", paging.page())
}

fn check_token_is_stored(id: Id<Accounts>) {
  if access.is_first_admin(id) {
    fail error.conflict("That token is a setting, so change ADMIN_TOKEN.", "token_is_a_setting")
  }
}

// The account's last token stops working.
fn replace_token(admin: Admin, edit tx: Tx, id: Id<Accounts>) -> http.Response {
  check_token_is_stored(id)
  token = auth.new_token()
  tx.must_change(
    "update {access.accounts_to_manage(admin)} set token_hash = {token.hash} where id = {id}"
  )
  http.json_with_token(201, "token", token)
}

fn revoke_token(admin: Admin, edit tx: Tx, id: Id<Accounts>) {
  check_token_is_stored(id)
  tx.must_change("update {access.accounts_to_manage(admin)} set token_hash = null where id = {id}")
}
