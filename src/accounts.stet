// The treasurer adds and lists accounts, and hands out their tokens.
import error
import json { Json }
import sql { Row }
import server/auth
import server/db { Page, Tx }
import server/http { Created }
import server/row
import server/verbs { Verbs }
import ./access { Login, ReadingTreasurer, Role, Treasurer }
import ./values { Paging, Words }

pub fn add_routes(edit router: http.Router<Login>) {
  router.read("GET /accounts", list_accounts)
  router.change("POST /accounts", add_account)

  // A token is never stored, so a retry can't be sent the same one. It gets a new one.
  router.change("POST /accounts/:id/token", replace_token, key: :ignored)
}

data Account is Json, Row { id: Int, name: Text, role: Role, has_token: Bool }

fn list_accounts(treasurer: ReadingTreasurer, paging: Paging) -> Page<Account> {
  rows: sql.Rows<Account> = """
    select id, name, role, (id = {access.admin_id} or token_hash is not null) as has_token
    from {access.readable_accounts(treasurer)}
    """
  db.page<Account>(rows, "id", paging.page())
}

data NewAccount is Json { name: Words, role: Role }
data Added is Json, Row { id: Int }

fn add_account(treasurer: Treasurer, edit tx: Tx, new: NewAccount) -> Created<Added> {
  Created(row.required(tx.execute_one<Added>("""
    insert into {access.accounts(treasurer)} (name, role) values ({new.name}, {new.role})
    returning *
    """)))
}

// The account's last token stops working. `must_change` fails with 404 if no row matches.
fn replace_token(treasurer: Treasurer, edit tx: Tx, id: Int) -> http.Response {
  if id == access.admin_id {
    fail error.conflict("That account's token is the setting ADMIN_TOKEN.", code: "admin_token")
  }

  token = auth.new_token()
  tx.must_change(
    "update {access.accounts(treasurer)} set token_hash = {token.hash} where id = {id}"
  )
  http.json_with_token(201, "token", token)
}
