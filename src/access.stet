// Which rows each caller may reach. A statement takes each table from one of these functions, so a
// handler can't forget the rule.
//
// The parts say who is calling. They have to read accounts before there's a caller, and as parts
// they can do so without those rows being opened to any other module.
part access/callers, access/sessions, access/tokens

import sql { Everyone, Rows, Writable }
import server/row_ids
import server/tables

// ## Accounts

pub type Accounts {}

Accounts is tables.Shared {
  name = "account"
  fixed = ["role"]
}

pub Accounts is row_ids.Table {
  Key = Int
  fn column() -> row_ids.Column { Accounts.whole().ids_in("id") }
}

pub fn accounts(_: Admin) -> Writable<Accounts, Everyone> { Accounts.rows() }

// ## Grades

pub type Grades {}
Grades is tables.Shared { name = "grade" }

pub fn grades() -> Rows<Grades> { Grades.rows().read_only() }
pub fn grades_to_set(_: Admin) -> Writable<Grades, Everyone> { Grades.rows() }

// ## Crews

pub type Crews {}
Crews is tables.Shared { name = "crew" }

pub Crews is row_ids.Table {
  Key = Int
  fn column() -> row_ids.Column { Crews.whole().ids_in("id") }
}

pub fn crews() -> Rows<Crews> { Crews.rows().read_only() }
pub fn crews_to_set(_: Admin) -> Writable<Crews, Everyone> { Crews.rows() }

// ## Segments

pub type Segments {}
Segments is tables.Shared { name = "segment" }

pub Segments is row_ids.Table {
  Key = Int
  fn column() -> row_ids.Column { Segments.whole().ids_in("id") }
}

// A surveyor reaches their own crew's segments, and everyone else reaches them all.
pub fn segments(caller: Member) -> Writable<Segments, Everyone> {
  if caller.role >= Int(Role.supervisor) { return Segments.rows() }
  Segments.rows().where("""
    crew_id = (select me.crew_id from {Accounts.rows()} me where me.id = {caller.account_id})
    """)
}

// Whatever was recorded on a segment is reached by those who reach the segment now.
pub type Surveys {}

Surveys is tables.Shared {
  name = "survey"
  fixed = ["segment_id"]
}

// This leaves out those that have been taken back.
pub fn surveys(caller: Member) -> Writable<Surveys, Everyone> {
  Surveys.rows()
    .where("not is_taken_back and segment_id in (select segment.id from {segments(caller)})")
}

pub fn taken_back_surveys(_: Supervisor) -> Writable<Surveys, Everyone> {
  Surveys.rows().where("is_taken_back")
}

// ## Leaks

pub type Leaks {}

Leaks is tables.Shared {
  name = "leak"
  fixed = ["segment_id", "survey_id"]
}

pub Leaks is row_ids.Table {
  Key = Int
  fn column() -> row_ids.Column { Leaks.whole().ids_in("id") }
}

pub fn leaks(caller: Member) -> Writable<Leaks, Everyone> {
  Leaks.rows().where("segment_id in (select segment.id from {segments(caller)})")
}

pub type Visits {}

Visits is tables.Shared {
  name = "visit"
  fixed = ["leak_id"]
}

pub fn visits(caller: Member) -> Writable<Visits, Everyone> {
  Visits.rows().where("leak_id in (select leak.id from {leaks(caller)})")
}

// ## The morning run

// `recipient` has the supervisor's account, or no row if they have no crew.
pub data SummaryScope {
  recipient: Rows<Accounts>,
  crews: Rows<Crews>,
  segments: Rows<Segments>,
  leaks: Rows<Leaks>,
}

// This has no caller, so package.stet lets only morning.stet use it.
pub fn for_summary(supervisor_id: Int) -> SummaryScope {
  own_crews = crews().where("supervisor_id = {supervisor_id}")
  own_segments = Segments.rows().read_only().where("crew_id in (select crew.id from {own_crews})")
  SummaryScope {
    recipient: Accounts.rows()
      .read_only()
      .where("id in (select crew.supervisor_id from {own_crews})"),
    leaks: Leaks.rows().read_only().where("segment_id in (select segment.id from {own_segments})"),
    segments: own_segments,
    crews: own_crews,
  }
}
