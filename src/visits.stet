// Later visits to a leak, which regrade it or close it as repaired. Each is kept as its history.
import error
import json { Json }
import sql { Row }
import time { Date }
import server/db { Page, Tx }
import server/verbs { Verbs }
import ./access { Leaks, Member }
import ./calendar { Day }
import ./fields { Paging }
import ./grades { Grade, GradeNumber }
import ./leaks { Leak, LeakView }
import ./standing { Refusal, Standing }

pub fn add_routes(edit router: access.Router) {
  router.query("GET /leaks/:id/visits", list_visits)
  router.change("POST /leaks/:id/regrade", regrade)
  router.change("POST /leaks/:id/repair", repair)
}

type Outcome = regraded | repaired
Outcome is Row

// `grade` is the one that the visit found, and `deadline` is the one that its entry left.
data Visit is Json, Row {
  id: Int,
  visited_on: Date,
  visited_by: Int,
  outcome: Outcome,
  grade: GradeNumber,
  deadline: Date,
}

fn list_visits(caller: Member, edit tx: Tx, id: Int, paging: Paging) -> Page<Visit> {
  _ = error.found(tx.find<Leak>(access.leaks(caller), id))
  tx.page<Visit>(access.visits(caller).read_only().where("leak_id = {id}"), "id", paging.page())
}

spec fn was_saved(standing: Standing) -> Bool {
  any Tx.save<Leaks, sql.Everyone, Leak>(_, _, _, leak) returned _ { leak.standing == standing }
}

data Regrade is Json { grade: GradeNumber, graded_on: Day? }

fn regrade(caller: Member, edit tx: Tx, id: Int, sent: Regrade) -> LeakView {
  claim before Standing.regraded(_, to, graded_on, _) {
    to.number == sent.grade and calendar.is_day_of_work(graded_on, sent.graded_on)
  }

  claim if succeeds {
    any Standing.regraded returned standing { was_saved(standing) }
  }

  day = calendar.day_of_work("graded_on", sent.graded_on, calendar.today())
  scale = grades.all(edit tx)
  grade = grades.pick(scale, sent.grade)
  leak = error.found(tx.find<Leak>(access.leaks(caller), id))
  record_regrade(caller, edit tx, leak, grade, day).view(scale, calendar.today())
}

pub data SurveyRegrade is Json { leak_id: Int, grade: GradeNumber }

pub type SurveyRegrades = List<SurveyRegrade>
  where Set.of(it.map(sent => sent.leak_id)).size == it.size, "can't name a leak twice"

// Regrades each of these leaks on a survey's day, and returns them in the same order. Fails with
// 404 for one that isn't on its segment.
pub fn add_survey_regrades(
  caller: Member,
  edit tx: Tx,
  segment_id: Int,
  day: Date,
  regrades: [SurveyRegrade],
  scale: [Grade],
) -> List<Leak> {
  // None is passed over, and each goes by its own grade.
  claim if succeeds {
    result.size == regrades.size
      and every i in 0..result.size { is_regraded(regrades[i], day, result[i]) }
  }

  on_segment = access.leaks(caller).where("segment_id = {segment_id}")
  var regraded = List<Leak>()
  for at, sent in regrades {
    invariant regraded.size == at

    grade = grades.pick(scale, sent.grade)
    leak = error.found(tx.find<Leak>(on_segment, sent.leak_id))
    regraded.push(record_regrade(caller, edit tx, leak, grade, day))
  }

  regraded
}

spec fn is_regraded(sent: SurveyRegrade, day: Date, after: Leak) -> Bool {
  any Standing.regraded(_, to, graded_on, _) returned standing {
    to.number == sent.grade and graded_on == day and standing == after.standing
  } and was_saved(after.standing)
}

fn record_regrade(caller: Member, edit tx: Tx, leak: Leak, grade: Grade, day: Date) -> Leak {
  previous = grade_on(caller, edit tx, leak, day)
  standing = leak.standing.regraded(grade, day, previous) catch refusal { fail conflict(refusal) }
  record_visit(caller, edit tx, leak, standing, :regraded, day, grade.number)
}

// The leak's grade at the end of `day`, going by the regrades that have been entered so far.
fn grade_on(caller: Member, edit tx: Tx, leak: Leak, day: Date) -> GradeNumber {
  if day >= leak.standing.graded_on { return leak.standing.grade }
  tx.one<GradeNumber>("""
    select grade from {access.visits(caller)}
    where leak_id = {leak.id} and outcome = 'regraded' and visited_on <= {day}
    order by visited_on desc, id desc limit 1
    """)
    else leak.standing.found_grade
}

data Repair is Json { repaired_on: Day? }

fn repair(caller: Member, edit tx: Tx, id: Int, sent: Repair) -> LeakView {
  claim before Standing.repaired(_, repaired_on) {
    calendar.is_day_of_work(repaired_on, sent.repaired_on)
  }

  claim if succeeds {
    any Standing.repaired returned standing { was_saved(standing) }
  }

  day = calendar.day_of_work("repaired_on", sent.repaired_on, calendar.today())
  scale = grades.all(edit tx)
  leak = error.found(tx.find<Leak>(access.leaks(caller), id))
  standing = leak.standing.repaired(day) catch refusal { fail conflict(refusal) }
  record_visit(caller, edit tx, leak, standing, :repaired, day, standing.grade)
    .view(scale, calendar.today())
}

fn record_visit(
  caller: Member,
  edit tx: Tx,
  before: Leak,
  standing: Standing,
  outcome: Outcome,
  day: Date,
  grade: GradeNumber,
) -> Leak {
  after = Leak { ..before, standing }
  tx.save(access.leaks(caller), before, after)
  tx.execute("""
    insert into {access.visits(caller)} (leak_id, visited_on, visited_by, outcome, grade, deadline)
    values ({before.id}, {day}, {caller.account_id}, {outcome}, {grade}, {standing.deadline})
    """)

  after
}

fn conflict(refusal: Refusal) -> error.Error {
  match refusal {
    :already_repaired => error.conflict("that leak is closed", code: "already_repaired")
    // Callers are given one code for both, since finding a leak is its first grading.
    :before_found | :before_last_grading => {
      error.conflict("it was graded after that day", code: "before_last_visit")
    }
  }
}
