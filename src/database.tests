// The database's own rules. Each gets writes that no route should make, and one that's right.
import json
import keys
import sql
import time { Date }
import server/scenarios
import server/test_db
import ./helpers {
  admin, is_accepted, is_refused_by, new_crew, new_leak, new_segment, set_grade, set_usual_grades,
  test_keys, with_server,
}
import ./intervals { Interval }

with scenarios
with Keys, keys.KeyChecks = test_keys()

// Leak 1 is of grade 3, was found by survey 1 on January 10, and is due on July 10.
fn with_mild_leak(scene: fn()) {
  with_server(() => {
    set_usual_grades()
    north = new_crew("north")
    _ = new_leak(north, new_segment(north, "Elm St"), 3, "2027-01-10")
    scene()
  })
}

// Each row is found_on, found_grade, graded_on, grade and deadline.
fn add_to_survey(rows: Sql) -> Sql {
  """
    insert into leak
      (segment_id, survey_id, location, found_on, found_grade, graded_on, grade, deadline)
    select 1, 1, 'No. 9', a::date, b, c::date, d, e::date from (values {rows}) new (a, b, c, d, e)
    """
}

test "the database takes a new leak only with its grade's deadline" {
  with_mild_leak(() => {
    rule = "new_leak_has_its_grades_deadline"
    right: Sql = "('2027-01-10', 2, '2027-01-10', 2, '2027-02-09')"
    wrong: [Sql] = [
      "('2027-01-10', 1, '2027-01-10', 1, '2030-01-01')",
      "('2027-01-10', 2, '2027-01-10', 2, '2027-02-08')",
      "('2027-01-10', 2, '2027-01-10', 2, '2027-02-10')",
      "('2027-01-10', 3, '2027-01-10', 3, '2027-01-16')",
    ]

    for row in wrong {
      expect is_refused_by(rule, add_to_survey("{right}, {row}, {right}"))
    }

    expect is_accepted(add_to_survey(right))
  })
}

test "the database takes a new leak only as its survey found it" {
  with_mild_leak(() => {
    later = add_to_survey("('2027-02-10', 1, '2027-02-10', 1, '2027-02-10')")
    expect is_refused_by("leak_is_found_on_its_surveys_day", later)

    rule = "new_leak_has_had_no_visit"
    expect is_refused_by(rule, add_to_survey("('2027-01-10', 1, '2027-01-10', 3, '2027-07-10')"))
    expect is_refused_by(rule, add_to_survey("('2027-01-10', 3, '2027-02-10', 3, '2027-07-10')"))
  })
}

test "the database takes a rise only with the sooner of the old deadline and the new grade's" {
  with_mild_leak(() => {
    rule = "rise_resets_the_deadline"
    expect is_refused_by(rule, "update leak set grade = 1")

    rise: Sql = "update leak set grade = 2, graded_on = '2027-02-01'"
    expect is_refused_by(rule, "{rise}, deadline = '2027-03-02'")
    expect is_refused_by(rule, "{rise}, deadline = '2027-03-04'")
    expect is_accepted("{rise}, deadline = '2027-03-03'")

    set_grade(1, 10, :days)
    expect is_refused_by(
      rule,
      "update leak set grade = 1, graded_on = '2027-03-01', deadline = '2027-03-11'",
    )
    expect is_accepted("update leak set grade = 1, graded_on = '2027-03-01'")
  })
}

test "the database keeps how a leak was found, and the order of its visits" {
  with_mild_leak(() => {
    rule = "leak_keeps_its_history"
    expect is_accepted("update leak set graded_on = '2027-02-01'")
    expect is_refused_by(rule, "update leak set graded_on = '2027-01-31'")
    expect is_refused_by(rule, "update leak set found_on = '2027-01-11'")
    expect is_refused_by(rule, "update leak set found_grade = 1")

    _ = admin().post("/segments/1/surveys", `{}`)
    expect is_refused_by(rule, "update leak set survey_id = 2")
  })
}

// If they ever disagreed, the database would refuse a leak that was reported rightly.
test "the database and the server end an interval on the same day" {
  with_server(() => {
    // It starts on each day around the end of a month, in leap years, in others, and in centuries.
    ends = test_db.rows("""
      select start, n, unit, end_of_interval(start, n, unit)
      from unnest(array[1900, 1999, 2000, 2027, 2028, 2099]) y,
        generate_series(1, 12) m,
        generate_series(27, 31) d,
        cast(make_date(y, m, 1) + d as date) start,
        unnest(array[0, 1, 2, 6, 12, 13, 9999]) n,
        unnest(array['days', 'months']) unit
      """)

    expect ends.size == 6 * 12 * 5 * 7 * 2
    for row in ends {
      [some(start), some(n), some(unit), some(end)] = row else panic("none of them is null")
      interval = json.decode<Interval>("\{\"count\":{n},\"unit\":\"{unit}\"}")
      expect "{interval.after(Date.parse(start) else panic("that's a date"))}" == end
    }
  })
}
