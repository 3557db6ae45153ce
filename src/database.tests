// The database's own rules. Each gets writes that no route should make, and one that's right.
import error
import json
import keys
import sql
import time { Date }
import server/db { Schema }
import server/scenarios
import server/test_db
import ./helpers {
  admin, new_crew, new_segment, set_grade, test_keys, with_mild_leak, with_server, with_server_on,
  with_token,
}
import ./intervals { Interval }

with scenarios
with Keys, keys.KeyChecks = test_keys()

// Sends a statement straight to the database, as a faulty route or another program might.
fn refusal_of(statement: Sql) -> error.Error? {
  with db.Pool = db.new_pool(), db.Db = test_db.of_scene() {
    db.transaction(tx => tx.execute(db.unchecked(statement))) catch e { return e }
  }

  none
}

fn is_accepted(statement: Sql) -> Bool { refusal_of(statement) is none }

// A broken rule is the server's bug, so it has to be a 500, and not be blamed on the caller.
fn is_refused_by(rule: Str, statement: Sql) -> Bool {
  refusal = refusal_of(statement) else return false
  if refusal.cause is :foreign_key(name) { return name == rule }
  refusal.status == 500 and "{refusal}" == "it broke the rule {rule}"
}

// ## Leaks

// Each row is found_on, found_grade, graded_on, grade and deadline.
fn add_to_survey(rows: Sql) -> Sql {
  """
    insert into leak
      (segment_id, survey_id, location, found_on, found_grade, graded_on, grade, deadline)
    select 1, 1, 'No. 9', a::date, b, c::date, d, e::date from (values {rows}) new (a, b, c, d, e)
    """
}

test "the database takes a new leak only with its grade's deadline" {
  with_mild_leak(_ => {
    rule = "new_leak_has_its_grades_deadline"
    right: Sql = "('2027-01-10', 2, '2027-01-10', 2, '2027-02-09')"
    wrong: [Sql] = [
      "('2027-01-10', 1, '2027-01-10', 1, '2030-01-01')",
      "('2027-01-10', 2, '2027-01-10', 2, '2027-02-08')",
      "('2027-01-10', 2, '2027-01-10', 2, '2027-02-10')",
      "('2027-01-10', 3, '2027-01-10', 3, '2027-01-16')",
    ]

    for row in wrong {
      expect is_refused_by(rule, add_to_survey("{right}, {row}, {right}"))
    }

    expect is_accepted(add_to_survey(right))
  })
}

test "the database takes a new leak only as its survey found it" {
  with_mild_leak(_ => {
    later = add_to_survey("('2027-02-10', 1, '2027-02-10', 1, '2027-02-10')")
    expect is_refused_by("leak_is_found_on_its_surveys_day", later)

    rule = "new_leak_has_had_no_visit"
    expect is_refused_by(rule, add_to_survey("('2027-01-10', 1, '2027-01-10', 3, '2027-07-10')"))
    expect is_refused_by(rule, add_to_survey("('2027-01-10', 3, '2027-02-10', 3, '2027-07-10')"))
  })
}

test "the database takes a rise only with the sooner of the old deadline and the new grade's" {
  with_mild_leak(_ => {
    rule = "rise_resets_the_deadline"
    expect is_refused_by(rule, "update leak set grade = 1")

    rise: Sql = "update leak set grade = 2, graded_on = '2027-02-01'"
    expect is_refused_by(rule, "{rise}, deadline = '2027-03-02'")
    expect is_refused_by(rule, "{rise}, deadline = '2027-03-04'")
    expect is_accepted("{rise}, deadline = '2027-03-03'")

    set_grade(1, 10, :days)
    expect is_refused_by(
      rule,
      "update leak set grade = 1, graded_on = '2027-03-01', deadline = '2027-03-11'",
    )
    expect is_accepted("update leak set grade = 1, graded_on = '2027-03-01'")
  })
}

test "the database refuses to move a deadline wrongly, or to reopen a leak" {
  with_mild_leak(north => {
    ann = north.surveyor.client
    rule = "deadline_moves_only_on_a_rise"
    expect is_refused_by(rule, "update leak set deadline = deadline + 1")
    expect is_refused_by(rule, "update leak set deadline = deadline - 1")
    expect is_refused_by(
      "rise_resets_the_deadline",
      "update leak set grade = 2, deadline = deadline + 1",
    )

    _ = ann.post("/leaks/1/repair", `{}`)
    changes: [Sql] = [
      "repaired_on = null",
      "repaired_on = repaired_on - 1",
      "location = 'elsewhere'",
      "graded_on = repaired_on",
    ]

    for change in changes {
      expect is_refused_by("repaired_leak_stays_repaired", "update leak set {change}")
    }

    expect is_accepted("update leak set graded_on = repaired_on - 1")
  })
}

// Records a regrade, and gives the leak a deadline, without changing its grade.
fn add_late_regrade(grade: Sql, day: Sql, deadline: Sql) -> Sql {
  """
    with moved as (update leak set deadline = {deadline} returning deadline)
    insert into visit (leak_id, visited_on, visited_by, outcome, grade, deadline)
    select 1, {day}, 1, 'regraded', {grade}, deadline from moved
    """
}

test "the database takes a late regrade only with the deadline that the grade before it gives" {
  with_mild_leak(_ => {
    _ = admin().post("/leaks/1/regrade", `{"grade":3,"graded_on":"2027-02-20"}`)
    (moves, resets) = ("deadline_moves_only_on_a_rise", "rise_resets_the_deadline")
    expect is_refused_by(resets, add_late_regrade("2", "'2027-02-01'", "deadline"))
    expect is_refused_by(moves, add_late_regrade("2", "'2027-02-01'", "'2027-03-02'"))
    expect not is_accepted(add_late_regrade("2", "'2027-02-01'", "'2027-03-04'"))
    expect is_accepted(add_late_regrade("2", "'2027-02-01'", "'2027-03-03'"))

    // A rise gives no more time.
    set_grade(1, 60, :days)
    expect is_refused_by(moves, add_late_regrade("1", "'2027-02-15'", "'2027-04-16'"))
    expect is_accepted(add_late_regrade("1", "'2027-02-15'", "deadline"))

    // On February 10 the leak was already of grade 2, and on January 20 it wasn't.
    set_grade(2, 5, :days)
    expect is_refused_by(moves, add_late_regrade("2", "'2027-02-10'", "'2027-02-15'"))
    expect is_accepted(add_late_regrade("2", "'2027-02-10'", "deadline"))
    expect is_refused_by(moves, "update leak set deadline = '2027-02-06'")
    expect is_accepted(add_late_regrade("2", "'2027-01-20'", "'2027-01-25'"))
  })
}

test "the database keeps how a leak was found, and the order of its visits" {
  with_mild_leak(_ => {
    rule = "leak_keeps_its_history"
    expect is_accepted("update leak set graded_on = '2027-02-01'")
    expect is_refused_by(rule, "update leak set graded_on = '2027-01-31'")
    expect is_refused_by(rule, "update leak set found_on = '2027-01-11'")
    expect is_refused_by(rule, "update leak set found_grade = 1")

    _ = admin().post("/segments/1/surveys", `{}`)
    expect is_refused_by(rule, "update leak set survey_id = 2")
  })
}

test "the database keeps every leak, on a segment that exists" {
  with_mild_leak(_ => {
    expect is_refused_by("leak_stays_on_record", "delete from leak")
    expect is_refused_by("leak_is_on_its_surveys_segment", "update leak set segment_id = 99")
    expect is_refused_by("leak_is_on_its_surveys_segment", "delete from survey")
    expect is_refused_by("survey_segment_id_fkey", "delete from segment")
  })
}

// ## Segments, crews and grades

test "the database refuses a surveyed segment with no next date" {
  with_mild_leak(_ => {
    rule = "surveyed_segment_has_next_date_2"
    expect is_refused_by(rule, "update segment set next_survey_on = null")
    expect is_refused_by(rule, "update segment set next_survey_on = null, last_surveyed_on = null")
  })
}

test "the database takes a next survey date only if it's the interval after the latest survey" {
  with_mild_leak(_ => {
    rule = "next_date_follows_latest_survey_2"
    expect is_refused_by(rule, "update segment set next_survey_on = '2028-01-11'")
    expect is_refused_by(rule, "update segment set next_survey_on = '2028-01-09'")
    expect is_refused_by(rule, "update segment set interval_count = 6")
    expect is_refused_by(rule, "update segment set interval_unit = 'days'")
    expect is_accepted("update segment set interval_unit = 'days', next_survey_on = '2027-01-22'")

    // The dates agree with each other, but there was no survey on that day.
    invented: Sql = "last_surveyed_on = '2027-02-10', next_survey_on = '2027-02-22'"
    expect is_refused_by(rule, "update segment set {invented}")

    add: Sql = "insert into survey (segment_id, surveyed_by, surveyed_on)"
    expect is_refused_by(rule, "{add} values (1, 1, '2027-01-11')")
    expect is_accepted("{add} values (1, 1, '2027-01-09')")
    expect is_refused_by(
      "survey_keeps_its_day",
      "update survey set surveyed_on = '2027-01-08' where surveyed_on = '2027-01-09'",
    )

    // One that has never been surveyed has to count as due.
    expect new_segment(new_crew("south"), "Oak St") == 2
    expect is_refused_by(rule, "update segment set next_survey_on = '2030-01-01' where id = 2")
  })
}

fn take_back_with_dates(survey_id: Sql, last: Sql, next: Sql) -> Sql {
  """
    with taken as (update survey set is_taken_back = true where id = {survey_id})
    update segment set last_surveyed_on = {last}, next_survey_on = {next}
    """
}

test "the database lets a survey be taken back only with the dates that the others give" {
  with_mild_leak(_ => {
    rule = "next_date_follows_latest_survey_2"
    expect admin().post("/segments/1/surveys", `{}`).int_at("id") == 2
    expect is_refused_by(rule, "update survey set is_taken_back = true where id = 2")
    expect is_refused_by(rule, take_back_with_dates("2", "'2027-01-10'", "'2028-03-01'"))
    expect is_refused_by(
      "surveyed_segment_has_next_date_2",
      take_back_with_dates("2", "null", "null"),
    )
    expect is_accepted(take_back_with_dates("2", "'2027-01-10'", "'2028-01-10'"))
    expect admin().get("/segments/1/surveys").int_at("items.size") == 1

    expect is_refused_by(rule, "update survey set is_taken_back = true")
    expect is_accepted(take_back_with_dates("1", "null", "null"))
    expect not is_accepted("update survey set is_taken_back = false")
  })
}

test "the database keeps a supervisor at the head of each crew" {
  with_mild_leak(_ => {
    rule = "crew_is_led_by_a_supervisor"
    expect is_refused_by(rule, "insert into crew (name, supervisor_id) values ('south', 1)")
    expect is_refused_by(rule, "update crew set supervisor_id = 3")
    expect is_refused_by(rule, "update account set role = 'admin', email = null where id = 2")
    expect is_accepted("insert into crew (name, supervisor_id) values ('south', 2)")
  })
}

test "the database takes a grade's recheck only whole, and of at least a day" {
  with_server(() => {
    set_grade(2, 12, :months, recheck: Interval { count: 1, unit: :days })
    before = admin().get("/grades").body
    expect is_accepted("update grade set recheck_count = 1")
    expect not is_accepted("update grade set recheck_count = 0")
    expect not is_accepted("update grade set recheck_unit = null")
    expect admin().get("/grades").body == before
  })
}

// ## The calendar

// If they ever disagreed, the database would refuse a leak that was reported rightly.
test "the database and the server end an interval on the same day" {
  with_server(() => {
    // It starts on each day around the end of a month, in leap years, in others, and in centuries.
    ends = test_db.rows("""
      select start, n, unit, end_of_interval(start, n, unit)
      from unnest(array[1900, 1999, 2000, 2027, 2028, 2099]) y,
        generate_series(1, 12) m,
        generate_series(27, 31) d,
        cast(make_date(y, m, 1) + d as date) start,
        unnest(array[0, 1, 2, 6, 12, 13, 9999]) n,
        unnest(array['days', 'months']) unit
      """)

    expect ends.size == 6 * 12 * 5 * 7 * 2
    for row in ends {
      [some(start), some(n), some(unit), some(end)] = row else panic("none of them is null")
      interval = json.decode<Interval>("\{\"count\":{n},\"unit\":\"{unit}\"}")
      expect "{interval.after(Date.parse(start) else panic("that's a date"))}" == end
    }
  })
}

test "the last start of an interval ends it by the given day, and the next day's doesn't" {
  with_server(() => {
    wrong = test_db.rows("""
      select day, n, unit
      from (select date '2027-01-01' + generate_series(0, 731) as day) days,
        unnest(array[1, 2, 3, 6, 11, 12, 13, 48, 9999]) n, unnest(array['days', 'months']) unit,
        last_start_of_interval(day, n, unit) start
      where (end_of_interval(start, n, unit) > day or end_of_interval(start + 1, n, unit) <= day)
      """)
    expect wrong.is_empty()
  })
}

// ## Upgrades

// The database has had the first release's steps and then `rows`, and the server runs the rest.
fn with_upgraded_server(rows: Sql, scene: fn()) { with_server_on(first_release, [rows], scene) }

// The leak was found when grade 3 allowed a year, so its deadline isn't what a new one's would be.
const older_rows: Sql = """
  insert into grade values (2, 30, 'days'), (3, 6, 'months');
  insert into account (name, role, email) values ('sue', 'supervisor', 'sue@gas.example');
  insert into crew (name, supervisor_id) values ('north', 2);
  insert into segment (name, crew_id, interval_count, interval_unit, last_surveyed_on, next_survey_on)
    values ('Elm St', 1, 6, 'months', '2026-08-31', '2027-02-28'), ('Oak St', 1, 9, 'days', null, null);
  insert into survey (segment_id, surveyed_on, surveyed_by) values (1, '2026-08-31', 1);
  insert into leak (segment_id, survey_id, location, found_on, found_grade, graded_on, grade, deadline)
    values (1, 1, 'No. 5', '2026-08-31', 3, '2026-08-31', 3, '2027-08-31')
  """

test "rows from before the database checked dates are kept, and can still be changed" {
  with_upgraded_server(older_rows, () => {
    expect admin().post("/leaks/1/regrade", `{"grade":3}`).text_at("deadline") == "2027-08-31"
    expect admin().post("/leaks/1/regrade", `{"grade":2}`).text_at("deadline") == "2027-03-31"
    expect admin().post("/segments/1/surveys", `{}`).status() == 201
    expect is_refused_by(
      "next_date_follows_latest_survey_2",
      "update segment set interval_count = 1",
    )
  })
}

test "a survey from before any could be taken back still counts, until it is" {
  with_upgraded_server(older_rows, () => {
    expect admin().get("/segments/1/surveys").int_at("items.0.id") == 1
    expect admin().delete("/segments/1/surveys/1").status() == 204
    expect admin().get("/segments?due_by=1900-01-01").int_at("items.size") == 2
    expect admin().get("/leaks/1").text_at("deadline") == "2027-08-31"
  })
}

test "a token that the first admin was given moves to an account whose token can be revoked" {
  given: Sql = "update account set token_hash = sha256('an older token') where id = 1"
  with_upgraded_server(given, () => {
    holder = with_token("holder", "an older token")
    expect holder.get("/accounts").json_at("items.1") == `{"id":2,"name":"admin","role":"admin"}`
    expect admin().delete("/accounts/2/token").status() == 204
    expect holder.get("/accounts").status() == 401
    expect not is_accepted(given)
  })
}
