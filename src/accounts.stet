// The admin adds agents and coordinators, and hands out their tokens.
import json { Json }
import sql { Row }
import server/auth
import server/db { Page, Tx }
import server/http { Staff }
import server/owned
import server/row
import server/verbs { Verbs }
import ./access { Login, Office, Role }
import ./inputs { NoBody }
import ./rules/storable { StorableText }

pub fn add_routes(edit router: http.Router<Login>) {
  router.change("POST /accounts", add_account)
  router.query("GET /accounts", list_accounts)

  // A token is never stored, so a retry can't be sent the same one. It gets a new one.
  router.change("POST /accounts/:id/token", replace_token, key: :ignored)
}

type Name = StorableText
  where not it.is_blank() and it.char_count() <= 100, "must have 1 to 100 characters"

data NewAccount is Json { name: Name, role: Role }

fn add_account(admin: Staff<Login>, edit tx: Tx, new: NewAccount) -> http.Response {
  token = auth.new_token()
  id = row.required(tx.execute_one<Int>("""
    insert into {access.accounts_for_admin(admin)} (name, role, token_hash)
    values ({new.name}, {new.role}, {token.hash}) returning id
    """))

  http.json(201, json.object().put("id", id).finish()).with_token("token", token)
}

data Account is Json, Row { id: Int, name: Text, role: Role }

fn list_accounts(office: Office, edit tx: Tx, paging: owned.Wanted<100>) -> Page<Account> {
  tx.page<Account>(access.directory(office), "id", paging.page())
}

// The account's last token stops working.
fn replace_token(admin: Staff<Login>, edit tx: Tx, id: Int, _body: NoBody) -> http.Response {
  token = auth.new_token()
  tx.must_change(
    "update {access.accounts_for_admin(admin)} set token_hash = {token.hash} where id = {id}"
  )
  http.json_with_token(201, "token", token)
}
