// The owner adds accounts, and hands out their tokens.
import error
import json { Json }
import sql { Row }
import server/auth
import server/db { Page, Tx }
import server/http { Created }
import server/row
import server/verbs { Verbs }
import ./access { Owner, Role }
import ./tokens { Bearer }
import ./units { Name, Paging }

pub fn add_routes(edit router: http.Router<Bearer>) {
  router.read("GET /accounts", list_accounts)
  router.change("POST /accounts", add_account)
  router.change("DELETE /accounts/:id/token", revoke_token)

  // A token is never stored, so a retry can't be sent the same one. It gets a new one.
  router.change("POST /accounts/:id/token", replace_token, key: :ignored)
}

data Account is Json, Row { id: Int, name: Text, role: Role }

fn list_accounts(owner: Owner, paging: Paging) -> Page<Account> {
  db.page<Account>(access.accounts_to_manage(owner), "id", paging.page())
}

data NewAccount is Json { name: Name, role: Role }
data Added is Json, Row { id: Int }

fn add_account(owner: Owner, edit tx: Tx, new: NewAccount) -> Created<Added> {
  Created(row.required(tx.execute_one<Added>("""
    insert into {access.accounts_to_manage(owner)} (name, role) values ({new.name}, {new.role})
    returning *
    """)))
}

fn refuse_admin(id: Int) {
  if id == tokens.admin_id {
    fail error.conflict("to change the admin's token, change ADMIN_TOKEN", code: "token_is_setting")
  }
}

// The account's last token stops working. `must_change` fails with 404 if no row matches.
fn replace_token(owner: Owner, edit tx: Tx, id: Int) -> http.Response {
  refuse_admin(id)
  tokens.wait_for_writes(owner, edit tx, id)
  token = auth.new_token()
  tx.must_change(
    "update {access.accounts_to_manage(owner)} set token_hash = {token.hash} where id = {id}"
  )
  http.json_with_token(201, "token", token)
}

// For someone who has left. The account stays, since their records name it.
fn revoke_token(owner: Owner, edit tx: Tx, id: Int) {
  refuse_admin(id)
  tokens.wait_for_writes(owner, edit tx, id)
  tx.must_change("update {access.accounts_to_manage(owner)} set token_hash = null where id = {id}")
}
