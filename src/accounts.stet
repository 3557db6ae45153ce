// Admins add accounts.
import error
import json { Json }
import smtp
import sql { Row }
import server/db { Tx }
import server/http { Created }
import server/row
import server/row_ids { Id }
import server/verbs { Verbs }
import ./access { Accounts, Admin, Role }
import ./fields { Name }

pub fn add_routes(edit router: http.Router<Text>) { router.change("POST /accounts", add_account) }

type Email = Text where smtp.Address.parse(it) is not none, "must be an email address"

data NewAccount is Json { name: Name, role: Role, email: Email? }
data Account is Json, Row { id: Id<Accounts>, name: Text, role: Role, email: Text? }

fn add_account(admin: Admin, edit tx: Tx, new: NewAccount) -> Created<Account> {
  check_email(new.role, new.email)
  Created(row.required(tx.execute_one<Account>("""
    insert into {access.accounts(admin)} (name, role, email)
    values ({new.name}, {new.role}, {new.email}) returning *
    """)))
}

fn check_email(role: Role, email: Email?) {
  if role == :supervisor and email is none {
    fail error.with_field(error.bad_request("a supervisor needs an email address"), "email")
  }
}
