// Admins add accounts, and hand out their tokens.
import error
import json { Json }
import smtp
import sql { Row }
import server/auth
import server/db { Page, Tx }
import server/http { Created }
import server/row
import server/row_ids { Id }
import server/verbs { Verbs }
import ./access { Accounts, Admin, Role }
import ./crews
import ./fields { Name, Paging }

pub fn add_routes(edit router: access.Router) {
  router.read("GET /accounts", list_accounts)
  router.change("POST /accounts", add_account)
  router.change("PATCH /accounts/:id", change_account)

  // A token is never stored, so a retry can't be sent the same one. It gets a new one.
  router.change("POST /accounts/:id/token", replace_token, key: :ignored)
  router.change("DELETE /accounts/:id/token", revoke_token)
}

type Email = Text where smtp.Address.parse(it) is not none, "must be an email address"

// What an admin may change. A role never changes, so that a crew's supervisor stays one.
data Details is Json { name: Name, email: Email?, crew_id: Int? }

data NewAccount is Json { name: Name, role: Role, email: Email?, crew_id: Int? }
data Account is Json, Row { id: Id<Accounts>, name: Name, role: Role, email: Email?, crew_id: Int? }

fn list_accounts(admin: Admin, paging: Paging) -> Page<Account> {
  db.page<Account>(access.accounts(admin), "id", paging.page())
}

fn add_account(admin: Admin, edit tx: Tx, new: NewAccount) -> Created<Account> {
  details = Details { name: new.name, email: new.email, crew_id: new.crew_id }
  check_details(edit tx, new.role, details)
  Created(row.required(tx.execute_one<Account>("""
    insert into {access.accounts(admin)} (name, role, email, crew_id)
    values ({new.name}, {new.role}, {new.email}, {new.crew_id}) returning *
    """)))
}

fn change_account(admin: Admin, edit tx: Tx, id: Int, patch: http.Patch<Details>) -> Account {
  accounts = access.accounts(admin)
  before = error.found(tx.find<Account>(accounts, id))
  current = Details { name: before.name, email: before.email, crew_id: before.crew_id }
  details = patch.applied_to(current)
  check_details(edit tx, before.role, details)
  after = Account { ..before, name: details.name, email: details.email, crew_id: details.crew_id }
  tx.save(accounts, before, after)
  after
}

fn check_details(edit tx: Tx, role: Role, details: Details) {
  if role == :supervisor and details.email is none {
    fail fields.invalid("email", "a supervisor needs an email address")
  }

  if details.crew_id is some(crew_id) {
    if role != :surveyor {
      fail fields.invalid("crew_id", "only a surveyor joins a crew")
    }

    crews.check_exists(edit tx, crew_id)
  }
}

// The account's last token stops working.
fn replace_token(admin: Admin, edit tx: Tx, id: Int) -> http.Response {
  token = auth.new_token()
  set_token(admin, edit tx, id, token.hash)
  http.json_with_token(201, "token", token)
}

// This is for someone who has left. Their account stays, since their surveys name it.
fn revoke_token(admin: Admin, edit tx: Tx, id: Int) { set_token(admin, edit tx, id, none) }

fn set_token(admin: Admin, edit tx: Tx, id: Int, hash: [u8; 32]?) {
  if id == access.first_admin_id {
    fail error.conflict(
      "this account's token is ADMIN_TOKEN, so change that setting and restart each server",
      code: "token_is_a_setting",
    )
  }

  tx.must_change("update {access.accounts(admin)} set token_hash = {hash} where id = {id}")
}
