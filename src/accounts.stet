// Admins add and remove accounts, and hand out their tokens.
import error
import json { Json }
import sql { Row }
import server/auth
import server/db { Page, Tx }
import server/http { Created }
import server/row
import server/verbs { Verbs }
import ./access { Admin, Caller, Role }
import ./api { Added, Paging, Title }
import ./plants

pub fn add_routes(edit router: http.Router<Caller>) {
  router.query("GET /accounts", list_accounts)
  router.change("POST /accounts", add_account)
  router.change("DELETE /accounts/:id", remove_account)

  // A token is never stored, so a retry can't be sent the same one. It gets a new one.
  router.change("POST /accounts/:id/token", replace_token, key: :ignored)
}

data Account is Json, Row { id: Int, name: Text, role: Role, plant_id: Int? }

fn list_accounts(admin: Admin, edit tx: Tx, paging: Paging) -> Page<Account> {
  tx.page<Account>(access.editable_accounts(admin).read_only(), "id", paging.page())
}

data NewAccount is Json { name: Title, role: Role, plant_id: Int? }

fn add_account(admin: Admin, edit tx: Tx, new: NewAccount) -> Created<Added> {
  if (new.role is :line_staff) != (new.plant_id is not none) {
    fail error.bad_request("Line staff need a plant_id, and nobody else has one.")
  }

  if new.plant_id is some(id) { plants.check_exists(edit tx, admin.plants(), id) }

  Created(row.required(tx.execute_one<Added>("""
    insert into {access.editable_accounts(admin)} (name, role, plant_id)
    values ({new.name}, {new.role}, {new.plant_id}) returning id
    """)))
}

fn remove_account(admin: Admin, edit tx: Tx, id: Int) {
  tx.must_change("delete from {access.editable_accounts(admin)} where id = {id}")
}

// The account's last token stops working.
fn replace_token(admin: Admin, edit tx: Tx, id: Int) -> http.Response {
  token = auth.new_token()
  tx.must_change(
    "update {access.editable_accounts(admin)} set token_hash = {token.hash} where id = {id}"
  )
  http.json_with_token(201, "token", token)
}
