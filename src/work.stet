// The repairs, rechecks and surveys that are coming due. The plan, its page and the morning mail
// all read them from here.
import json { Json }
import sql { Row, Rows }
import time { Date }
import server/db { Tx }
import ./access { Leaks, Segments }
import ./grades { GradeNumber }
import ./standing { Standing }

// A query has a kind as its rank, which orders the work of one day.
pub table Kind | rank: Int {
  repair       | 1
  recheck      | 2
  survey       | 3
}

pub Kind is Json

pub Kind is Row {
  Cell = Int
  fn written_as(self) -> Int { @rank }
}

pub const days_ahead = 14

// The mail looks as far ahead as this, and so does a plan that isn't given a day.
pub fn usual_horizon(today: Date) -> Date {
  claim time.days_between(today, result) == 14

  today.plus_days(days_ahead) else panic("today is long before the year 10000")
}

// What's due and when, which is also its place in the plan's order. `id` is the segment's for a
// survey, which has no grade, and otherwise the leak's.
pub data Due is Row { due_on: Date, kind: Kind, grade: Int?, id: Int }

pub data Task is Row { due: Due, segment_id: Int }

const order: Sql = "due_on, kind, grade, id"

pub fn first_in_order(edit tx: Tx, rows: Rows<Task>, count: Int) -> List<Task> {
  tx.all<Task>("select * from {rows} task order by {order} limit {count}")
}

// Reads any number of rows, as they all stood at one moment.
pub fn all_in_order(rows: Rows<Task>) -> List<Task> {
  var all = List<Task>()
  db.each_batch(
    "select * from {rows} task order by {order}",
    (batch: List<Task>) => all.extend(batch),
  )
  all
}

pub fn Due.is_late(self, today: Date) -> Bool {
  claim result == (time.days_between(@due_on, today) >= 1)

  @due_on < today
}

// If the rule for overdue leaks ever changes and the plan's doesn't, this stops being proved.
pub proof fn a_repair_is_late_when_its_leak_is_overdue(repair: Due, leak: Standing, today: Date) {
  require leak.repaired_on is none, repair.due_on == leak.deadline
  claim repair.is_late(today) == leak.is_overdue(today)
}

pub data OpenLeak is Row {
  id: Int,
  segment_id: Int,
  grade: GradeNumber,
  graded_on: Date,
  deadline: Date,
}

pub data NextSurvey is Row { id: Int, next_survey_on: Date? }

// The rows that each kind of work comes from.
pub data Sources { repairs: Rows<OpenLeak>, rechecks: Rows<OpenLeak>, surveys: Rows<NextSurvey> }

// These have all the work on `segments`, given the leaks that lie on them.
pub fn Sources.of(leaks: Rows<Leaks>, segments: Rows<Segments>) -> Sources {
  open: Rows<OpenLeak> =
    "select id, segment_id, grade, graded_on, deadline from {leaks} where repaired_on is null"
  Sources { repairs: open, rechecks: open, surveys: "select id, next_survey_on from {segments}" }
}

// All of their work that's due on or before `through`. The database works out a recheck's day as
// Standing.next_recheck does, so that it can sort and page by it.
pub fn due(sources: Sources, today: Date, through: Date) -> Rows<Task> {
  all: Rows<Task> = """
    select deadline as due_on, {Kind.repair}::int as kind, grade, id, segment_id
    from {sources.repairs} leak
    union all
    select end_of_interval(graded_on, recheck_count, recheck_unit), {Kind.recheck}::int,
      leak.grade, id, segment_id
    from {sources.rechecks} leak join {access.grades()} on grade.number = leak.grade
    where recheck_count is not null
    union all
    select coalesce(next_survey_on, {today}), {Kind.survey}::int, null, id, id
    from {sources.surveys} segment
    """
  all.where("due_on <= {through}")
}

// Some work, with the names that a person needs to find it. A survey has no location.
pub data Item is Row {
  due: Due,
  segment_id: Int,
  crew_id: Int,
  crew_name: Text,
  segment_name: Text,
  location: Text?,
}

pub fn Item.leak_id(self) -> Int? {
  if @due.kind == :survey { none } else { @due.id }
}

// Reads the items for `wanted`, in that order.
pub fn items(wanted: [Task], leaks: Rows<Leaks>, segments: Rows<Segments>) -> sql.Statement<Item> {
  """
    select due.due_on, due.kind, due.grade, due.id, due.segment_id, segment.crew_id,
      crew.name as crew_name, segment.name as segment_name, leak.location
    from unnest(
        {wanted.map(task => task.due.due_on)}::date[], {wanted.map(task => task.due.kind)}::int[],
        {wanted.map(task => task.due.grade)}::int[], {wanted.map(task => task.due.id)}::bigint[],
        {wanted.map(task => task.segment_id)}::bigint[])
      with ordinality as due (due_on, kind, grade, id, segment_id, place)
    join {segments} on segment.id = due.segment_id
    join {access.crews()} on crew.id = segment.crew_id
    left join {leaks} on leak.id = due.id and due.kind <> {Kind.survey}::int
    order by due.place
    """
}
