// Where a page of the plan ended, and how to go on from there without reading all of the rest.
import codec
import sha256
import sql { Rows }
import time { Date }
import ./access
import ./work { Due, Kind, NextSurvey, OpenLeak, Sources }

// An item's place in the plan's order. A survey's `grade` is 0.
pub type Bookmark { due_on: Date, kind: Kind, grade: Int, id: Int }

pub fn Bookmark.at(due: Due) -> Bookmark {
  Bookmark { due_on: due.due_on, kind: due.kind, grade: due.grade else 0, id: due.id }
}

// This is a page's `next`, since there's no call that reads the place in one of the library's. It
// has a checksum, or one that was damaged could skip work with no sign.
pub fn Bookmark.text(self) -> Text {
  place = "{@due_on}_{@kind.name}_{@grade}_{@id}"
  "{place}_{codec.hex(sha256.sha256(place)[..4])}"
}

pub fn Bookmark.parse(text: Str) -> Bookmark? {
  [day, kind, grade, id, _] = text.split('_').list() else return none
  bookmark = Bookmark {
    due_on: try Date.parse(day),
    kind: try Kind.from_name(kind),
    grade: try grade.to_int(),
    id: try id.to_int(),
  }

  if bookmark.text() == text { bookmark } else { none }
}

// Leaves only work that comes after the bookmark, including the first `count` items of it. Each
// search follows an index and stops at `count` rows, however much is due on one day.
//
// Each limit is a subquery, which makes Postgres plan for the first few rows. Given a plain number
// and no statistics, it can expect fewer rows than that, and sort them all.
pub fn Bookmark.narrow(self, sources: Sources, today: Date, count: Int) -> Sources {
  Sources {
    repairs: @next_repairs(sources.repairs, count),
    rechecks: @next_rechecks(sources.rechecks, count),
    surveys: @next_surveys(sources.surveys, today, count),
  }
}

const past_all = Int.max_value()

fn Bookmark.next_repairs(self, open: Rows<OpenLeak>, count: Int) -> Rows<OpenLeak> {
  grade = if @kind == :repair { @grade } else { past_all }
  """
    select * from {open} leak
    where (deadline, grade, id) > ({@due_on}::date, {grade}::bigint, {@id}::bigint)
    order by deadline, grade, id limit (select {count}::bigint)
    """
}

// A grade's rechecks fall due in order of `graded_on`, except that up to four days at the end of a
// month can give the same day, on which they go by id. So for each grade, this takes the first
// leaks that are due after the bookmark's day. It also takes the first of each `graded_on` that
// ties with the bookmark, or with the last of those leaks.
//
// The grades are listed in an array since Postgres never analyzes so small a table. It would expect
// hundreds of them, and compile the query for each page.
fn Bookmark.next_rechecks(self, open: Rows<OpenLeak>, count: Int) -> Rows<OpenLeak> {
  """
    select picked.*
    from (
      select number, recheck_count as n, recheck_unit as unit,
        last_start_of_interval({@due_on}::date, recheck_count, recheck_unit) as reached,
        case
          when ({Kind.recheck}::int, number) > ({@kind}::int, {@grade}::bigint) then 0
          when ({Kind.recheck}::int, number) = ({@kind}::int, {@grade}::bigint) then {@id}::bigint
          else {past_all}::bigint
        end as after_id
      from {access.grades()} where number = any(array(
        select grade.number from {access.grades()} where grade.recheck_count is not null))
    ) period, lateral (
      with later as (
        select * from {open} leak where grade = period.number and graded_on > period.reached
        order by graded_on, id limit (select {count}::bigint)
      ), tied (day, due_on, after_id) as (
        select period.reached - days, {@due_on}::date, period.after_id
        from generate_series(0, 3) days
        union all
        select last_day + days, end_of_interval(last_day, period.n, period.unit),
          case when days = 0 then last_id else 0 end
        from generate_series(0, 3) days, (
          select graded_on as last_day, id as last_id from later
          order by graded_on desc, id desc limit 1) edge
        where end_of_interval(last_day + days - 1, period.n, period.unit)
          = end_of_interval(last_day, period.n, period.unit)
      )
      select * from later
      union all
      select of_day.* from tied, lateral (
        select * from {open} leak
        where grade = period.number
          and (graded_on, id) > (tied.day, tied.after_id) and graded_on <= tied.day
        order by graded_on, id limit (select {count}::bigint)) of_day
      where end_of_interval(tied.day, period.n, period.unit) = tied.due_on
    ) picked
    """
}

// A segment that has never been surveyed is due today.
fn Bookmark.next_surveys(self, all: Rows<NextSurvey>, today: Date, count: Int) -> Rows<NextSurvey> {
  id = if @kind == :survey { @id } else { 0 }
  todays_id = if today < @due_on { past_all } else if today == @due_on { id } else { 0 }
  """
    (select * from {all} segment where (next_survey_on, id) > ({@due_on}::date, {id}::bigint)
      order by next_survey_on, id limit (select {count}::bigint))
    union all
    (select * from {all} segment where next_survey_on is null and id > {todays_id}
      order by next_survey_on, id limit (select {count}::bigint))
    """
}
