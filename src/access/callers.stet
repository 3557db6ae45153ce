// The callers that a handler can take, and the two checks that each of their requests has to pass:
// its token or session is still current, and its route knows all of its query options.
part of access

import json { Json }
import sql { Row }
import server/http { Staff }
import ../options

// In order of rank, since the library knows a role by its number.
pub type Role = surveyor | supervisor | admin
pub Role is Json
pub Role is Row

pub type Router = http.Router<Bearer>

// Most handlers take one of these three. A Member has any role, and a Supervisor may be an admin.
pub check Member { pub readonly account_id: Int, role: Int }
pub check Supervisor { pub readonly caller: Member }
pub check Admin { caller: Member }

pub data Asking { request: http.Request }

pub Member is verbs.Caller<Bearer> {
  checks = ["current token", "known options"]

  fn admit(take by: SignedIn<Bearer>, asking: Asking, edit tx: Tx) -> Member {
    check_token_and_options(by, asking.request, edit tx)
  }
}

pub Supervisor is verbs.Caller<Bearer> {
  checks = ["current token", "known options"]
  role = Int(Role.supervisor)

  fn admit(take by: SignedIn<Bearer>, asking: Asking, edit tx: Tx) -> Supervisor {
    Supervisor { caller: check_token_and_options(by, asking.request, edit tx) }
  }
}

pub Admin is verbs.Caller<Bearer> {
  checks = ["current token", "known options"]

  fn admit(take by: Staff<Bearer>, asking: Asking, edit tx: Tx) -> Admin {
    Admin { caller: check_token_and_options(http.caller_of_staff(by), asking.request, edit tx) }
  }
}

// This runs once the whole request has come. For a change, that's in its own transaction, and
// before a repeat is given its first reply. Every route comes through here, apart from /healthz and
// those that sign in and out.
fn check_token_and_options(by: SignedIn<Bearer>, request: http.Request, edit tx: Tx) -> Member {
  by.id.refuse_if_ended(edit tx)

  // This is last, so that a caller who isn't let in is told that instead.
  options.refuse_unknown(request)
  Member { account_id: by.id.account_id, role: by.role }
}
