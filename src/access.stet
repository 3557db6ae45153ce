// Who is calling, and which rows they may reach. A statement takes each table from one of these
// functions, so a handler can't forget the rule.

import json { Json }
import keys
import sql { Everyone, Row, Rows, Writable }
import server/auth
import server/credentials
import server/http { SignedIn, Staff }
import server/row_ids
import server/tables
import server/verbs

// ## Callers

// In order of rank, since the library knows a role by its number.
pub type Role = surveyor | supervisor | admin
pub Role is Json
pub Role is Row

pub type Admin = Staff<Text>

// A supervisor or an admin.
pub type Supervisor = verbs.HasRole<Text, 1>

expect Int(Role.supervisor) == 1

pub fn account_id(caller: SignedIn<Text>) -> Int {
  caller.id.to_int() else panic("sign_in names each caller by their account's id")
}

// The first migration adds this account.
const admin_id: Str = "1"

data TokenOwner is Row { id: Int, role: Role }

pub const token_cookie: Str = "token"

// The first admin's token is a setting. Every other is stored, as its hash.
pub fn sign_in(request: http.SignInRequest, admin_token: keys.Key) -> auth.SignIn<Text> {
  proof = auth.verify_key("ADMIN_TOKEN", request.bearer(), admin_token) catch e {
    return auth.key_unavailable(e)
  }

  if proof is not none {
    return auth.by_proof_lookup(proof, _ => :found(copy admin_id, Int(Role.admin)))
  }

  if request.bearer() is none and request.cookie(token_cookie) is some(token) {
    return auth.restrict_to_routes_of_kind("browser", by_stored_token(token))
  }

  by_stored_token(request.bearer())
}

fn by_stored_token(token: credentials.Unverified?) -> auth.SignIn<Text> {
  auth.by_hash(token, hash => {
    owner = owner_of(hash) else return :unknown
    :found("{owner.id}", Int(owner.role))
  })
}

fn owner_of(token_hash: [u8; 32]) -> TokenOwner? {
  Accounts.whole().find_by_token<TokenOwner>("token_hash", token_hash)
}

pub fn is_supervisors_token(hash: [u8; 32]) -> Bool {
  owner_of(hash) is some(owner) and Int(owner.role) >= Int(Role.supervisor)
}

// ## Accounts

pub type Accounts {}

Accounts is tables.Shared {
  name = "account"
  fixed = ["role"]
}

pub Accounts is row_ids.Table {
  Key = Int
  fn column() -> row_ids.Column { Accounts.whole().ids_in("id") }
}

pub fn accounts(_: Admin) -> Writable<Accounts, Everyone> { Accounts.rows() }

// ## Grades

pub type Grades {}
Grades is tables.Shared { name = "grade" }

pub fn grades() -> Rows<Grades> { Grades.rows().read_only() }
pub fn grades_to_set(_: Admin) -> Writable<Grades, Everyone> { Grades.rows() }

// ## Crews

pub type Crews {}
Crews is tables.Shared { name = "crew" }

pub Crews is row_ids.Table {
  Key = Int
  fn column() -> row_ids.Column { Crews.whole().ids_in("id") }
}

pub fn crews() -> Rows<Crews> { Crews.rows().read_only() }
pub fn crews_to_set(_: Admin) -> Writable<Crews, Everyone> { Crews.rows() }

// ## Segments

pub type Segments {}
Segments is tables.Shared { name = "segment" }

pub Segments is row_ids.Table {
  Key = Int
  fn column() -> row_ids.Column { Segments.whole().ids_in("id") }
}

// A surveyor reaches their own crew's segments, and everyone else reaches them all.
pub fn segments(caller: SignedIn<Text>) -> Writable<Segments, Everyone> {
  if caller.role >= Int(Role.supervisor) { return Segments.rows() }
  Segments.rows().where("""
    crew_id = (select me.crew_id from {Accounts.rows()} me where me.id = {account_id(caller)})
    """)
}

// Whatever was recorded on a segment is reached by those who reach the segment now.
pub type Surveys {}

Surveys is tables.Shared {
  name = "survey"
  fixed = ["segment_id"]
}

pub fn surveys(caller: SignedIn<Text>) -> Writable<Surveys, Everyone> {
  Surveys.rows().where("segment_id in (select segment.id from {segments(caller)})")
}

// ## Leaks

pub type Leaks {}

Leaks is tables.Shared {
  name = "leak"
  fixed = ["segment_id", "survey_id"]
}

pub Leaks is row_ids.Table {
  Key = Int
  fn column() -> row_ids.Column { Leaks.whole().ids_in("id") }
}

pub fn leaks(caller: SignedIn<Text>) -> Writable<Leaks, Everyone> {
  Leaks.rows().where("segment_id in (select segment.id from {segments(caller)})")
}

pub type Visits {}

Visits is tables.Shared {
  name = "visit"
  fixed = ["leak_id"]
}

pub fn visits(caller: SignedIn<Text>) -> Writable<Visits, Everyone> {
  Visits.rows().where("leak_id in (select leak.id from {leaks(caller)})")
}

// ## The morning run

// `recipient` has the supervisor's account, or no row if they have no crew.
pub data SummaryScope { recipient: Rows<Accounts>, segments: Rows<Segments>, leaks: Rows<Leaks> }

// This has no caller, so package.stet lets only morning.stet use it.
pub fn for_summary(supervisor_id: Int) -> SummaryScope {
  own_crews = crews().where("supervisor_id = {supervisor_id}")
  own_segments = Segments.rows().read_only().where("crew_id in (select crew.id from {own_crews})")
  SummaryScope {
    recipient: Accounts.rows()
      .read_only()
      .where("id in (select crew.supervisor_id from {own_crews})"),
    leaks: Leaks.rows().read_only().where("segment_id in (select segment.id from {own_segments})"),
    segments: own_segments,
  }
}
