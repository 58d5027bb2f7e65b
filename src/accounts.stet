// Directors add accounts, and hand out their tokens.
import json { Json }
import sql { Row }
import server/auth
import server/db { Page, Tx }
import server/http { Created }
import server/row
import server/verbs { Verbs }
import ./access { Director, DirectorReading, Role }
import ./wire { Added, Name, Paging }

pub fn add_routes(edit router: access.Router) {
  router.read("GET /accounts", list_accounts)
  router.change("POST /accounts", add_account)
  router.change("DELETE /accounts/:id/token", revoke_token)

  // A token is never stored, so a retry can't be sent the same one. It gets a new one.
  router.change("POST /accounts/:id/token", replace_token, key: :ignored)
}

data Account is Json, Row { id: Int, name: Text, role: Role }

fn list_accounts(director: DirectorReading, paging: Paging) -> Page<Account> {
  db.page<Account>(access.accounts(director), "id", paging.page())
}

data NewAccount is Json { name: Name, role: Role }

fn add_account(director: Director, edit tx: Tx, new: NewAccount) -> Created<Added> {
  Created(row.required(tx.execute_one<Added>("""
    insert into {director.accounts()} (name, role) values ({new.name}, {new.role}) returning id
    """)))
}

// The account's last token stops working.
fn replace_token(director: Director, edit tx: Tx, id: Int) -> http.Response {
  token = auth.new_token()
  tx.must_change("update {director.accounts()} set token_hash = {token.hash} where id = {id}")
  http.json_with_token(201, "token", token)
}

fn revoke_token(director: Director, edit tx: Tx, id: Int) {
  tx.must_change("update {director.accounts()} set token_hash = null where id = {id}")
}
