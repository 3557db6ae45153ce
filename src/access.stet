// Who is calling, and which rows they may reach. A statement takes each table from one of these
// functions, so a handler can't forget the rule.

import error
import json { Json }
import keys
import sql { Everyone, Row, Rows, Writable }
import server/auth
import server/credentials
import server/db { Tx }
import server/http { SignedIn, Staff }
import server/row_ids
import server/tables
import server/verbs
import ./options

// ## Callers

// In order of rank, since the library knows a role by its number.
pub type Role = surveyor | supervisor | admin
pub Role is Json
pub Role is Row

// What a request came with. A token or a session is stored as its hash, and ADMIN_TOKEN isn't
// stored.
type Credential = admin_token | token([u8; 32]) | session([u8; 32])

pub type Bearer { account_id: Int, credential: Credential }

pub type Router = http.Router<Bearer>

// Most handlers take one of these three. A Member has any role, and a Supervisor may be an admin.
pub check Member { pub readonly account_id: Int, role: Int }
pub check Supervisor { pub readonly caller: Member }
pub check Admin { caller: Member }

pub data Asking { request: http.Request }

pub Member is verbs.Caller<Bearer> {
  checks = ["current token"]

  // sign_in ran when the request's headers came, and its token or session may have ended since.
  // This runs once the whole request has come, and for a change, in its own transaction.
  fn admit(take by: SignedIn<Bearer>, asking: Asking, edit tx: Tx) -> Member {
    match by.id.credential {
      :admin_token => {}
      :token(hash) => {
        _ = tx.one<Int>("select id from {Accounts.rows()} where token_hash = {hash}")
          else fail error.new(401, code: "token_ended")
      }
      :session(hash) => {
        _ = tx.one<Int>("select id from {owner_of_session(hash)}")
          else fail error.new(401, code: "session_ended")
      }
    }

    // Every route comes through here, apart from /healthz and those that sign in and out. It's
    // last, so that a caller who isn't let in is told that instead.
    options.refuse_unknown(asking.request)
    Member { account_id: by.id.account_id, role: by.role }
  }
}

pub Supervisor is verbs.Caller<Bearer> {
  checks = ["current token"]
  role = Int(Role.supervisor)

  fn admit(take by: SignedIn<Bearer>, asking: Asking, edit tx: Tx) -> Supervisor {
    Supervisor { caller: Member.admit(by, asking, edit tx) }
  }
}

pub Admin is verbs.Caller<Bearer> {
  checks = ["current token"]

  fn admit(take by: Staff<Bearer>, asking: Asking, edit tx: Tx) -> Admin {
    Admin { caller: Member.admit(http.caller_of_staff(by), asking, edit tx) }
  }
}

// The first migration adds this account, and its only token is ADMIN_TOKEN.
pub const first_admin_id = 1

data TokenOwner is Row { id: Int, role: Role }

// The first admin's token is a setting. Every other is stored, as its hash.
pub fn sign_in(request: http.SignInRequest, admin_token: keys.Key) -> auth.SignIn<Bearer> {
  proof = auth.verify_key("ADMIN_TOKEN", request.bearer(), admin_token) catch e {
    return auth.key_unavailable(e)
  }

  if proof is not none {
    first_admin = Bearer { account_id: first_admin_id, credential: :admin_token }
    return auth.by_proof_lookup_with_id(proof, _ => :found(first_admin, Int(Role.admin)), id_of)
  }

  if request.bearer() is not none { return by_stored_token(request.bearer()) }

  browser = by_session(request.cookie(session_cookie))
  if browser is :unknown { return auth.bad_with_reason("no_session") }
  auth.restrict_to_routes_of_kind("browser", browser)
}

// Whether a request was refused because it had no bearer token and no live session.
pub fn lacks_session(refusal: error.Error) -> Bool {
  refusal.cause == :sign_in_refused("no_session") or refusal.client_code() == "session_ended"
}

fn by_stored_token(token: credentials.Unverified?) -> auth.SignIn<Bearer> {
  auth.by_hash_with_id(token, hash => {
    owner = Accounts.whole().find_by_token<TokenOwner>("token_hash", hash) else return :unknown
    :found(Bearer { account_id: owner.id, credential: :token(hash) }, Int(owner.role))
  }, id_of)
}

fn by_session(cookie: credentials.Unverified?) -> auth.SignIn<Bearer> {
  auth.by_hash_with_id(cookie, hash => {
    owner = db.one<TokenOwner>("select id, role from {owner_of_session(hash)}") else return :unknown
    :found(Bearer { account_id: owner.id, credential: :session(hash) }, Int(owner.role))
  }, id_of)
}

fn id_of(bearer: Bearer) -> Text { "{bearer.account_id}" }

// ## Browsers' sessions

type Sessions {}
Sessions is tables.Shared { name = "browser_session" }

// Earlier builds kept the token itself under this name, so a new session overwrites that.
pub const session_cookie: Str = "token"
pub const session_life = 12h

// This has no row once the session has ended. A session finds its account by the token that began
// it, so it ends with that token. It goes by the database's clock, which all servers share.
fn owner_of_session(hash: [u8; 32]) -> Rows<Accounts> {
  Accounts.rows().read_only().where("""
    token_hash = (
      select live.token_hash from {Sessions.rows()} live
      where live.hash = {hash} and live.ends_at > now())
    """)
}

// Returns false, and saves nothing, unless the token's account may see the reports.
pub fn begin_session(edit tx: Tx, token_hash: [u8; 32], hash: [u8; 32]) -> Bool {
  role = tx.one<Role>("select role from {Accounts.rows()} where token_hash = {token_hash}")
    else return false
  if Int(role) < Int(Role.supervisor) { return false }

  tx.execute("delete from {Sessions.rows()} where ends_at <= now()")
  tx.execute("""
    insert into {Sessions.rows()} (hash, token_hash, ends_at)
    values ({hash}, {token_hash}, now() + {session_life})
    """)
  true
}

// The caller of the route that signs out. It reaches its own session, and no other row.
pub check Browser { session: [u8; 32] }

pub Browser is verbs.Caller<Bearer> {
  checks = ["session"]

  fn admit(take by: SignedIn<Bearer>, _: (), edit _tx: Tx) -> Browser {
    :session(session) = by.id.credential else fail error.new(401, code: "not_a_browser")
    Browser { session }
  }
}

pub fn end_session(browser: Browser, edit tx: Tx) {
  tx.execute("delete from {Sessions.rows()} where hash = {browser.session}")
}

// ## Accounts

pub type Accounts {}

Accounts is tables.Shared {
  name = "account"
  fixed = ["role"]
}

pub Accounts is row_ids.Table {
  Key = Int
  fn column() -> row_ids.Column { Accounts.whole().ids_in("id") }
}

pub fn accounts(_: Admin) -> Writable<Accounts, Everyone> { Accounts.rows() }

// ## Grades

pub type Grades {}
Grades is tables.Shared { name = "grade" }

pub fn grades() -> Rows<Grades> { Grades.rows().read_only() }
pub fn grades_to_set(_: Admin) -> Writable<Grades, Everyone> { Grades.rows() }

// ## Crews

pub type Crews {}
Crews is tables.Shared { name = "crew" }

pub Crews is row_ids.Table {
  Key = Int
  fn column() -> row_ids.Column { Crews.whole().ids_in("id") }
}

pub fn crews() -> Rows<Crews> { Crews.rows().read_only() }
pub fn crews_to_set(_: Admin) -> Writable<Crews, Everyone> { Crews.rows() }

// ## Segments

pub type Segments {}
Segments is tables.Shared { name = "segment" }

pub Segments is row_ids.Table {
  Key = Int
  fn column() -> row_ids.Column { Segments.whole().ids_in("id") }
}

// A surveyor reaches their own crew's segments, and everyone else reaches them all.
pub fn segments(caller: Member) -> Writable<Segments, Everyone> {
  if caller.role >= Int(Role.supervisor) { return Segments.rows() }
  Segments.rows().where("""
    crew_id = (select me.crew_id from {Accounts.rows()} me where me.id = {caller.account_id})
    """)
}

// Whatever was recorded on a segment is reached by those who reach the segment now.
pub type Surveys {}

Surveys is tables.Shared {
  name = "survey"
  fixed = ["segment_id"]
}

// This leaves out those that have been taken back.
pub fn surveys(caller: Member) -> Writable<Surveys, Everyone> {
  Surveys.rows()
    .where("not is_taken_back and segment_id in (select segment.id from {segments(caller)})")
}

pub fn taken_back_surveys(_: Supervisor) -> Writable<Surveys, Everyone> {
  Surveys.rows().where("is_taken_back")
}

// ## Leaks

pub type Leaks {}

Leaks is tables.Shared {
  name = "leak"
  fixed = ["segment_id", "survey_id"]
}

pub Leaks is row_ids.Table {
  Key = Int
  fn column() -> row_ids.Column { Leaks.whole().ids_in("id") }
}

pub fn leaks(caller: Member) -> Writable<Leaks, Everyone> {
  Leaks.rows().where("segment_id in (select segment.id from {segments(caller)})")
}

pub type Visits {}

Visits is tables.Shared {
  name = "visit"
  fixed = ["leak_id"]
}

pub fn visits(caller: Member) -> Writable<Visits, Everyone> {
  Visits.rows().where("leak_id in (select leak.id from {leaks(caller)})")
}

// ## The morning run

// `recipient` has the supervisor's account, or no row if they have no crew.
pub data SummaryScope {
  recipient: Rows<Accounts>,
  crews: Rows<Crews>,
  segments: Rows<Segments>,
  leaks: Rows<Leaks>,
}

// This has no caller, so package.stet lets only morning.stet use it.
pub fn for_summary(supervisor_id: Int) -> SummaryScope {
  own_crews = crews().where("supervisor_id = {supervisor_id}")
  own_segments = Segments.rows().read_only().where("crew_id in (select crew.id from {own_crews})")
  SummaryScope {
    recipient: Accounts.rows()
      .read_only()
      .where("id in (select crew.supervisor_id from {own_crews})"),
    leaks: Leaks.rows().read_only().where("segment_id in (select segment.id from {own_segments})"),
    segments: own_segments,
    crews: own_crews,
  }
}
