// Leaks, from the survey that finds them. standing.stet has the rules for their deadlines.
import error
import format { Flat }
import json { Json }
import sql { Row }
import time { Date }
import server/db { Page, Tx }
import server/http
import server/row_ids { Id }
import server/verbs { Verbs }
import ./access { Leaks, Member }
import ./calendar
import ./fields { Location, Paging }
import ./grades { Grade, GradeNumber }
import ./standing { Standing }
import ./surveys

pub fn add_routes(edit router: access.Router) {
  router.query("GET /leaks", list_leaks)
  router.query("GET /leaks/:id", show_leak)
}

pub data Leak is Row {
  id: Id<Leaks>,
  segment_id: Int,
  survey_id: Int,
  location: Text,
  standing: Standing,
}

pub data LeakView is Json {
  id: Id<Leaks>,
  segment_id: Int,
  survey_id: Int,
  location: Text,
  standing: Flat<Standing>,
  is_overdue: Bool,
  next_recheck_on: Date?,
}

pub fn Leak.view(self, scale: [Grade], today: Date) -> LeakView {
  claim result.standing == Flat(@standing) and result.is_overdue == @standing.is_overdue(today)
  claim result.next_recheck_on == @standing.next_recheck(scale)

  LeakView {
    id: @id,
    segment_id: @segment_id,
    survey_id: @survey_id,
    location: @location,
    standing: Flat(@standing),
    is_overdue: @standing.is_overdue(today),
    next_recheck_on: @standing.next_recheck(scale),
  }
}

pub data Filter is http.Query { segment_id: Int?, open: Bool? }

fn list_leaks(caller: Member, edit tx: Tx, filter: Filter, paging: Paging) -> Page<LeakView> {
  var rows = access.leaks(caller).read_only()
  if filter.segment_id is some(segment_id) { rows = rows.where("segment_id = {segment_id}") }
  if filter.open is some(is_open) { rows = rows.where("(repaired_on is null) = {is_open}") }
  page = tx.page<Leak>(rows, "id", paging.page())
  (scale, today) = (grades.all(edit tx), calendar.today())
  Page { items: page.items.map(leak => leak.view(scale, today)), next: page.next }
}

fn show_leak(caller: Member, edit tx: Tx, id: Int) -> LeakView {
  leak = error.found(tx.find<Leak>(access.leaks(caller), id))
  leak.view(grades.all(edit tx), calendar.today())
}

pub data Finding is Json { grade: GradeNumber, location: Location }
data NewLeak is Row { segment_id: Int, survey_id: Int, location: Text, standing: Standing }

// Saves the leaks that a survey found, and returns them in the same order.
pub fn add_findings(
  caller: Member,
  edit tx: Tx,
  survey: surveys.Survey,
  findings: [Finding],
  scale: [Grade],
) -> List<Leak> {
  // Each finding is saved, with its own place and grade, and is counted from the survey's day.
  claim before Tx.insert_all<Leaks, sql.Everyone, NewLeak>(_, _, saved, _) {
    saved.size == findings.size and every i in 0..saved.size {
      saved[i].location == findings[i].location
        and saved[i].segment_id == survey.segment_id
        and saved[i].survey_id == survey.id
        and any grade in scale {
          grade.number == findings[i].grade
            and saved[i].standing == Standing.found(grade, survey.surveyed_on)
        }
    }
  }

  claim if succeeds { Tx.insert_all called }

  new = findings.map(finding => NewLeak {
    segment_id: survey.segment_id,
    survey_id: survey.id,
    location: finding.location,
    standing: Standing.found(grades.pick(scale, finding.grade), survey.surveyed_on),
  })

  leaks = access.leaks(caller)
  _ = tx.insert_all(leaks, new)
  tx.all<Leak>("""
    select * from {leaks}
    where segment_id = {survey.segment_id} and survey_id = {survey.id} order by id
    """)
}
