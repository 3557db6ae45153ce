// When a leak is next to be rechecked.
import json
import keys
import server/scenarios
import ./helpers {
  admin, months, new_crew, new_leak, new_segment, regrade_on, reported_ids, set_grade, test_keys,
  with_server_in_october,
}

with scenarios
with Keys, keys.KeyChecks = test_keys()

// It's leak 1, on North's segment 1.
fn find_leak(grade: Int, day: Str) {
  north = new_crew("north")
  expect new_leak(north, new_segment(north, "Elm St"), grade, day) == 1
}

fn dates_in(leak: Str) -> Text {
  fields = json.parse(leak)
  "due {fields.at("deadline").text()}, recheck {fields.at("next_recheck_on").opt_text() else "never"}"
}

fn dates_of(id: Int) -> Text { dates_in(admin().get("/leaks/{id}").body) }

test "a regrade to the same grade counts as a recheck, and moves no deadline" {
  with_server_in_october(() => {
    find_leak(2, "2026-03-31")
    expect dates_of(1) == "due 2027-03-31, recheck 2026-09-30" and reported_ids().is_empty()

    rechecked = admin().post("/leaks/1/regrade", `{"grade":2}`)
    expect dates_in(rechecked.body) == "due 2027-03-31, recheck 2027-04-01"
    expect admin().get("/leaks").json_at("items.0") == rechecked.body
  })
}

test "the next recheck goes by the present grade and its day, until the leak is repaired" {
  with_server_in_october(() => {
    find_leak(3, "2026-01-15")
    expect dates_in(regrade_on("2026-06-10", 1, 2).body) == "due 2027-06-10, recheck 2026-12-10"
    expect dates_in(regrade_on("2026-08-01", 1, 3).body) == "due 2027-06-10, recheck 2027-08-01"
    expect dates_in(regrade_on("2026-07-01", 1, 1).body) == "due 2026-07-01, recheck 2027-08-01"
    expect dates_in(admin().post("/leaks/1/repair", `{}`).body) == "due 2026-07-01, recheck never"
    expect dates_of(1) == "due 2026-07-01, recheck never"
  })
}

test "a change to a grade's recheck reaches the leaks on record, and moves no deadline" {
  with_server_in_october(() => {
    set_grade(3, 24, :months)
    find_leak(3, "2025-06-01")
    expect dates_of(1) == "due 2027-06-01, recheck never"

    set_grade(3, 24, :months, recheck: months(12))
    expect dates_of(1) == "due 2027-06-01, recheck 2026-06-01"

    set_grade(3, 24, :months)
    expect dates_of(1) == "due 2027-06-01, recheck never"
  })
}

test "an overdue leak stays in the report, whatever is done about its rechecks" {
  with_server_in_october(() => {
    find_leak(2, "2025-09-30")
    expect regrade_on("2026-10-01", 1, each(1, 2, 3)).status() == 200
    for grade in 1..=3 { set_grade(grade, 9999, :months, recheck: months(9999)) }
    expect dates_of(1) == "due 2026-09-30, recheck 2860-01-01" and reported_ids() == [1]
  })
}
