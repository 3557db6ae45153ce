// Reads the plan a page at a time. A page's `next` is a bookmark, which spells its last item's
// `Due`. The next page goes on from that place in the order, and not from a count of items, so work
// that's recorded between the two moves no other item.
import codec
import sha256
import sql { Row, Rows }
import time { Date }
import server/db { Page, PageRequest, Tx }
import ./access
import ./intervals { Count, Unit }
import ./work { Due, Kind, NextSurvey, OpenLeak, Sources, Task }

pub fn read_page(
  edit tx: Tx,
  sources: Sources,
  today: Date,
  through: Date,
  wanted: PageRequest,
) -> Page<Task> {
  count = wanted.limit + 1  // The extra one shows whether there's another page.
  tasks = match wanted.after {
    none => work.first_in_order(edit tx, work.due(sources, today, through), count)
    some(text) if parse(text) is some(last) => {
      rest = narrow(sources, last, today, count)
      work.first_in_order(edit tx, work.due(rest, today, through), count)
    }
    some(text) => after_older_next(edit tx, work.due(sources, today, through), text, count)
  }

  if tasks.size <= wanted.limit { return Page { items: tasks, next: none } }
  Page { items: copy tasks[..wanted.limit], next: bookmark_of(tasks[wanted.limit - 1].due) }
}

// Older builds gave the library's own `next`, which only the library can read, and only if it's
// told the columns that those builds sorted by. It fails with 400 for any other text.
fn after_older_next(edit tx: Tx, rows: Rows<Task>, after: Str, count: Int) -> List<Task> {
  tx.page<Task>(rows, "due_on, kind, grade, id", PageRequest { after, limit: count }).items
}

// It has a checksum, or one that was damaged could skip work with no sign. No grade is spelled 0.
fn bookmark_of(due: Due) -> Text {
  place = "{due.due_on}_{due.kind.name}_{due.grade else 0}_{due.id}"
  "{place}_{codec.hex(sha256.sha256(place)[..4])}"
}

fn parse(bookmark: Str) -> Due? {
  [day, kind, grade, id, _] = bookmark.split('_').list() else return none
  due = Due {
    due_on: try Date.parse(day),
    kind: try Kind.from_name(kind),
    grade: if grade == "0" { none } else { try grade.to_int() },
    id: try id.to_int(),
  }

  if bookmark_of(due) == bookmark { due } else { none }
}

// ## Going on without reading all of the rest

// Leaves only work that comes after `last`, including the first `count` items of it. Each search
// follows an index and stops at `count` rows, however much is due on one day.
//
// Each limit is a subquery, which makes Postgres plan for the first few rows. Given a plain number
// and no statistics, it can expect fewer rows than that, and sort them all.
fn narrow(sources: Sources, last: Due, today: Date, count: Int) -> Sources {
  Sources {
    repairs: next_repairs(sources.repairs, last, count),
    rechecks: """
      select * from {rechecks_left_on_day(sources.rechecks, last, count)} same_day
      union all
      select * from {rechecks_on_later_days(sources.rechecks, last, count)} later_days
      """,
    surveys: next_surveys(sources.surveys, last, today, count),
  }
}

// Every grade and every id is between these.
const before_all = 0
const past_all = Int.max_value()

// Of one day's work of one kind, all that comes after this grade and id is still to be listed.
data Listed { grade: Int, id: Int }

fn listed_through(last: Due, day: Date, kind: Kind) -> Listed {
  asked = (day, kind.rank)
  reached = (last.due_on, last.kind.rank)
  if asked < reached { return Listed { grade: past_all, id: past_all } }
  if asked > reached { return Listed { grade: before_all, id: before_all } }
  Listed { grade: last.grade else before_all, id: last.id }
}

fn next_repairs(open: Rows<OpenLeak>, last: Due, count: Int) -> Rows<OpenLeak> {
  listed = listed_through(last, last.due_on, :repair)
  """
    select * from {open} leak
    where (deadline, grade, id) > ({last.due_on}::date, {listed.grade}::bigint, {listed.id}::bigint)
    order by deadline, grade, id limit (select {count}::bigint)
    """
}

// A segment that has never been surveyed is due today.
fn next_surveys(all: Rows<NextSurvey>, last: Due, today: Date, count: Int) -> Rows<NextSurvey> {
  listed = listed_through(last, last.due_on, :survey)
  listed_today = listed_through(last, today, :survey)
  """
    (select * from {all} segment
      where (next_survey_on, id) > ({last.due_on}::date, {listed.id}::bigint)
      order by next_survey_on, id limit (select {count}::bigint))
    union all
    (select * from {all} segment where next_survey_on is null and id > {listed_today.id}
      order by next_survey_on, id limit (select {count}::bigint))
    """
}

// A recheck's day isn't stored, so each grade's leaks are searched by `graded_on`. That gives the
// plan's order, except at the end of a month. A month after each of January 28 to 31 may be
// February 28, and the leaks of all four days then go by id. So each such day is searched by
// itself.
const up_to_four_days: Sql = "generate_series(0, 3)"

// A leak of this grade is due for a recheck by the given day if it was graded by `last_start`.
data RecheckedGrade is Row {
  number: Int,
  recheck_count: Count?,
  recheck_unit: Unit?,
  last_start: Date?,
}

// The grades are listed in an array since Postgres never analyzes so small a table. It would expect
// hundreds of them, and compile the query for each page. `offset 0` has it work out `last_start`
// once, and not at each use.
fn rechecked_grades(day: Date) -> Rows<RecheckedGrade> {
  """
    select number, recheck_count, recheck_unit,
      last_start_of_interval({day}::date, recheck_count, recheck_unit) as last_start
    from {access.grades()} where number = any(array(
      select grade.number from {access.grades()} where grade.recheck_count is not null))
    offset 0
    """
}

// For each grade, the first leaks that are left from each day that falls due on `last`'s own day.
fn rechecks_left_on_day(open: Rows<OpenLeak>, last: Due, count: Int) -> Rows<OpenLeak> {
  listed = listed_through(last, last.due_on, :recheck)
  """
    select leak.* from (
      select number, last_start - days_back as day,
        case when number = {listed.grade} then {listed.id}::bigint else {before_all} end as after_id
      from {rechecked_grades(last.due_on)} grade, {up_to_four_days} days_back
      where number >= {listed.grade}
        and end_of_interval(last_start - days_back, recheck_count, recheck_unit) = {last.due_on}
    ) graded, lateral (
      select * from {open} leak
      where grade = graded.number
        and (graded_on, id) > (graded.day, graded.after_id) and graded_on <= graded.day
      order by graded_on, id limit (select {count}::bigint)
    ) leak
    """
}

// For each grade, the first leaks that fall due after `last`'s day. If they stop among days that
// fall due together, a lower id may be on any of those that are left, so each adds its first too.
fn rechecks_on_later_days(open: Rows<OpenLeak>, last: Due, count: Int) -> Rows<OpenLeak> {
  """
    select leak.* from {rechecked_grades(last.due_on)} rechecked, lateral (
      with earliest as (
        select * from {open} leak where grade = rechecked.number and graded_on > rechecked.last_start
        order by graded_on, id limit (select {count}::bigint)
      ), shared as (
        select last_day + days_on as day
        from (select max(graded_on) as last_day from earliest) stopped, {up_to_four_days} days_on
        where end_of_interval(last_day + days_on - 1, rechecked.recheck_count, rechecked.recheck_unit)
          = end_of_interval(last_day + days_on, rechecked.recheck_count, rechecked.recheck_unit)
      )
      select * from earliest
      union all
      select leak.* from shared, lateral (
        select * from {open} leak
        where grade = rechecked.number and graded_on between shared.day and shared.day
        order by graded_on, id limit (select {count}::bigint)
      ) leak
      where leak.id not in (select earliest.id from earliest)
    ) leak
    """
}
