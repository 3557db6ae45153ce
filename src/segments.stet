// Pipe segments. Supervisors assign each to a crew, and say how often it's to be walked.
import error
import json { Json }
import sql { Row }
import time { Date }
import server/db { Page, Tx }
import server/http { Created }
import server/row
import server/row_ids { Id }
import server/verbs { Verbs }
import ./access { Member, Segments, Supervisor }
import ./calendar { Day }
import ./crews
import ./fields { Name, Paging }
import ./intervals { Period }
import ./schedule { Schedule }

pub fn add_routes(edit router: access.Router) {
  router.read("GET /segments", list_segments)
  router.read("GET /segments/:id", show_segment)
  router.change("POST /segments", add_segment)
  router.change("PATCH /segments/:id", change_segment)
  router.change("DELETE /segments/:id", remove_segment)
}

pub data Segment is Json, Row { id: Id<Segments>, name: Name, crew_id: Int, schedule: Schedule }
data Details is Json { name: Name, crew_id: Int, interval: Period }
pub data Filter is http.Query { crew_id: Int?, due_by: Day? }

fn list_segments(caller: Member, filter: Filter, paging: Paging) -> Page<Segment> {
  var rows = access.segments(caller).read_only()
  if filter.crew_id is some(crew_id) { rows = rows.where("crew_id = {crew_id}") }
  if filter.due_by is some(day) {
    rows = rows.where("next_survey_on is null or next_survey_on <= {day}")
  }

  db.page<Segment>(rows, "id", paging.page())
}

fn show_segment(caller: Member, id: Int) -> Segment {
  error.found(db.one<Segment>("select * from {access.segments(caller)} where id = {id}"))
}

fn add_segment(by: Supervisor, edit tx: Tx, new: Details) -> Created<Segment> {
  crews.check_exists(edit tx, new.crew_id)
  Created(row.required(tx.execute_one<Segment>("""
    insert into {access.segments(by.caller)} (name, crew_id, interval_count, interval_unit)
    values ({new.name}, {new.crew_id}, {new.interval.count}, {new.interval.unit}) returning *
    """)))
}

fn change_segment(by: Supervisor, edit tx: Tx, id: Int, patch: http.Patch<Details>) -> Segment {
  segments = access.segments(by.caller)
  before = error.found(tx.find<Segment>(segments, id))
  current = Details {
    name: before.name,
    crew_id: before.crew_id,
    interval: before.schedule.interval,
  }

  Details { name, crew_id, interval } = patch.applied_to(current)
  crews.check_exists(edit tx, crew_id)
  after = Segment { ..before, name, crew_id, schedule: before.schedule.with_interval(interval) }
  tx.save(segments, before, after)
  after
}

// This is for one that was added by mistake. The regulator's filing needs the others.
fn remove_segment(by: Supervisor, edit tx: Tx, id: Int) {
  segments = access.segments(by.caller)
  segment = error.found(tx.find<Segment>(segments, id))
  if segment.schedule.last_surveyed_on is not none {
    fail error.conflict("a segment that has been surveyed stays on record", code: "surveyed")
  }

  // A survey that's taken back leaves its leaks behind.
  leak = tx.one<Int>("select id from {access.leaks(by.caller)} where segment_id = {id} limit 1")
  if leak is not none {
    fail error.conflict("a segment that has a leak stays on record", code: "has_leaks")
  }

  tx.execute("delete from {access.taken_back_surveys(by)} where segment_id = {id}")
  tx.delete(segments, segment)
}

// Fails with 404 unless the caller reaches the segment.
pub fn mark_surveyed(caller: Member, edit tx: Tx, id: Int, day: Date) {
  segments = access.segments(caller)
  before = error.found(tx.find<Segment>(segments, id))
  tx.save(segments, before, Segment { ..before, schedule: before.schedule.surveyed(day) })
}

// Sets the segment's dates by the surveys that it has left.
pub fn rewind(by: Supervisor, edit tx: Tx, id: Int) {
  claim if succeeds {
    any Tx.save<Segments, sql.Everyone, Segment>(_, _, was, now) returned _ {
      now == Segment { ..was, schedule: now.schedule }
        and any Tx.one<Date> returned day { now.schedule == was.schedule.rewound(day) }
    }
  }

  segments = access.segments(by.caller)
  before = error.found(tx.find<Segment>(segments, id))
  latest = tx.one<Date>("""
    select surveyed_on from {access.surveys(by.caller)}
    where segment_id = {id} order by surveyed_on desc limit 1
    """)

  tx.save(segments, before, Segment { ..before, schedule: before.schedule.rewound(latest) })
}
