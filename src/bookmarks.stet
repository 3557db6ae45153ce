// Reads the plan a page at a time. A page's `next` is a bookmark, which spells its last item's
// `Due`. The next page goes on from that place in the order, and not from a count of items, so work
// that's recorded between the two moves no other item.
import codec
import sha256
import sql { Rows }
import time { Date }
import server/db { Page, PageRequest, Tx }
import ./access
import ./work { Due, Kind, NextSurvey, OpenLeak, Sources, Task }

pub fn read_page(
  edit tx: Tx,
  sources: Sources,
  today: Date,
  through: Date,
  wanted: PageRequest,
) -> Page<Task> {
  count = wanted.limit + 1  // The extra one shows whether there's another page.
  tasks = match wanted.after {
    none => work.first_in_order(edit tx, work.due(sources, today, through), count)
    some(text) if parse(text) is some(last) => {
      rest = narrow(sources, last, today, count)
      work.first_in_order(edit tx, work.due(rest, today, through), count)
    }
    some(text) => after_older_next(edit tx, work.due(sources, today, through), text, count)
  }

  if tasks.size <= wanted.limit { return Page { items: tasks, next: none } }
  Page { items: copy tasks[..wanted.limit], next: bookmark_of(tasks[wanted.limit - 1].due) }
}

// Older builds gave the library's own `next`, which only the library can read, and only if it's
// told the columns that those builds sorted by. It fails with 400 for any other text.
fn after_older_next(edit tx: Tx, rows: Rows<Task>, after: Str, count: Int) -> List<Task> {
  tx.page<Task>(rows, "due_on, kind, grade, id", PageRequest { after, limit: count }).items
}

// It has a checksum, or one that was damaged could skip work with no sign. No grade is spelled 0.
fn bookmark_of(due: Due) -> Text {
  place = "{due.due_on}_{due.kind.name}_{due.grade else 0}_{due.id}"
  "{place}_{codec.hex(sha256.sha256(place)[..4])}"
}

fn parse(bookmark: Str) -> Due? {
  [day, kind, grade, id, _] = bookmark.split('_').list() else return none
  due = Due {
    due_on: try Date.parse(day),
    kind: try Kind.from_name(kind),
    grade: if grade == "0" { none } else { try grade.to_int() },
    id: try id.to_int(),
  }

  if bookmark_of(due) == bookmark { due } else { none }
}

// Leaves only work that comes after the bookmark, including the first `count` items of it. Each
// search follows an index and stops at `count` rows, however much is due on one day.
//
// Each limit is a subquery, which makes Postgres plan for the first few rows. Given a plain number
// and no statistics, it can expect fewer rows than that, and sort them all.
fn narrow(sources: Sources, last: Due, today: Date, count: Int) -> Sources {
  Sources {
    repairs: next_repairs(sources.repairs, last, count),
    rechecks: next_rechecks(sources.rechecks, last, count),
    surveys: next_surveys(sources.surveys, last, today, count),
  }
}

const past_all = Int.max_value()

fn next_repairs(open: Rows<OpenLeak>, last: Due, count: Int) -> Rows<OpenLeak> {
  grade = if last.kind == :repair { last.grade else 0 } else { past_all }
  """
    select * from {open} leak
    where (deadline, grade, id) > ({last.due_on}::date, {grade}::bigint, {last.id}::bigint)
    order by deadline, grade, id limit (select {count}::bigint)
    """
}

// A grade's rechecks fall due in order of `graded_on`, except that up to four days at the end of a
// month can give the same day, on which they go by id. So for each grade, this takes the first
// leaks that are due after the bookmark's day. It also takes the first of each `graded_on` that
// ties with the bookmark, or with the last of those leaks.
//
// The grades are listed in an array since Postgres never analyzes so small a table. It would expect
// hundreds of them, and compile the query for each page.
fn next_rechecks(open: Rows<OpenLeak>, last: Due, count: Int) -> Rows<OpenLeak> {
  """
    select picked.*
    from (
      select number, recheck_count as n, recheck_unit as unit,
        last_start_of_interval({last.due_on}::date, recheck_count, recheck_unit) as reached,
        case
          when ({Kind.recheck}::int, number) > ({last.kind}::int, {last.grade else 0}::bigint) then 0
          when ({Kind.recheck}::int, number) = ({last.kind}::int, {last.grade else 0}::bigint) then {last.id}::bigint
          else {past_all}::bigint
        end as after_id
      from {access.grades()} where number = any(array(
        select grade.number from {access.grades()} where grade.recheck_count is not null))
    ) period, lateral (
      with later as (
        select * from {open} leak where grade = period.number and graded_on > period.reached
        order by graded_on, id limit (select {count}::bigint)
      ), tied (day, due_on, after_id) as (
        select period.reached - days, {last.due_on}::date, period.after_id
        from generate_series(0, 3) days
        union all
        select last_day + days, end_of_interval(last_day, period.n, period.unit),
          case when days = 0 then last_id else 0 end
        from generate_series(0, 3) days, (
          select graded_on as last_day, id as last_id from later
          order by graded_on desc, id desc limit 1) edge
        where end_of_interval(last_day + days - 1, period.n, period.unit)
          = end_of_interval(last_day, period.n, period.unit)
      )
      select * from later
      union all
      select of_day.* from tied, lateral (
        select * from {open} leak
        where grade = period.number
          and (graded_on, id) > (tied.day, tied.after_id) and graded_on <= tied.day
        order by graded_on, id limit (select {count}::bigint)) of_day
      where end_of_interval(tied.day, period.n, period.unit) = tied.due_on
    ) picked
    """
}

// A segment that has never been surveyed is due today.
fn next_surveys(all: Rows<NextSurvey>, last: Due, today: Date, count: Int) -> Rows<NextSurvey> {
  id = if last.kind == :survey { last.id } else { 0 }
  todays_id = if today < last.due_on { past_all } else if today == last.due_on { id } else { 0 }
  """
    (select * from {all} segment where (next_survey_on, id) > ({last.due_on}::date, {id}::bigint)
      order by next_survey_on, id limit (select {count}::bigint))
    union all
    (select * from {all} segment where next_survey_on is null and id > {todays_id}
      order by next_survey_on, id limit (select {count}::bigint))
    """
}
