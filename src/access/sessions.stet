// Browsers' sessions, which begin with a supervisor's token. browser.stet has their routes.
part of access

import error
import server/db { Tx }
import server/http { SignedIn }
import server/verbs

type Sessions {}
Sessions is tables.Shared { name = "browser_session" }

// Earlier builds kept the token itself under this name, so a new session overwrites that.
pub const session_cookie: Str = "token"
pub const session_life = 12h

// This has no row once the session has ended. A session finds its account by the token that began
// it, so it ends with that token. It goes by the database's clock, which all servers share.
fn owner_of_session(hash: [u8; 32]) -> Rows<Accounts> {
  Accounts.rows().read_only().where("""
    token_hash = (
      select live.token_hash from {Sessions.rows()} live
      where live.hash = {hash} and live.ends_at > now())
    """)
}

// Returns false, and saves nothing, unless the token's account may see the reports.
pub fn begin_session(edit tx: Tx, token_hash: [u8; 32], hash: [u8; 32]) -> Bool {
  role = tx.one<Role>("select role from {Accounts.rows()} where token_hash = {token_hash}")
    else return false
  if Int(role) < Int(Role.supervisor) { return false }

  tx.execute("delete from {Sessions.rows()} where ends_at <= now()")
  tx.execute("""
    insert into {Sessions.rows()} (hash, token_hash, ends_at)
    values ({hash}, {token_hash}, now() + {session_life})
    """)
  true
}

// The caller of the route that signs out. It reaches its own session, and no other row.
pub check Browser { session: [u8; 32] }

pub Browser is verbs.Caller<Bearer> {
  checks = ["session"]

  fn admit(take by: SignedIn<Bearer>, _: (), edit _tx: Tx) -> Browser {
    :session(session) = by.id.credential else fail error.new(401, code: "not_a_browser")
    Browser { session }
  }
}

pub fn end_session(browser: Browser, edit tx: Tx) {
  tx.execute("delete from {Sessions.rows()} where hash = {browser.session}")
}
