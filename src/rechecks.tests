// When a leak is next to be rechecked, and the rechecks that a survey makes.
import json
import keys
import sql
import tasks
import server/scenarios { becomes_true }
import server/test_db
import ./helpers {
  admin, all_records, months, new_crew, new_leak, new_segment, north_with_work, plan_of, regrade_on,
  reported_ids, set_grade, test_keys, with_server_in_october,
}

with scenarios
with Keys, keys.KeyChecks = test_keys()

// It's leak 1, on a segment whose next survey is a year off.
fn find_leak(grade: Int, day: Str) {
  north = new_crew("north")
  expect new_leak(north, new_segment(north, "Elm St"), grade, day) == 1
  expect admin().post("/segments/1/surveys", `{}`).status() == 201
}

fn leak_dates_in(leak: Str) -> Text {
  fields = json.parse(leak)
  "due {fields.at("deadline").text()}, recheck {fields.at("next_recheck_on").opt_text() else "never"}"
}

fn leak_dates(id: Int) -> Text { leak_dates_in(admin().get("/leaks/{id}").body) }

test "a regrade to the same grade counts as a recheck, and moves no deadline" {
  with_server_in_october(() => {
    find_leak(2, "2026-03-31")
    expect leak_dates(1) == "due 2027-03-31, recheck 2026-09-30" and reported_ids().is_empty()
    expect plan_of(admin()) == ["recheck 1 on 2026-09-30, late"]

    rechecked = admin().post("/leaks/1/regrade", `{"grade":2}`)
    expect leak_dates_in(rechecked.body) == "due 2027-03-31, recheck 2027-04-01"
    expect admin().get("/leaks").json_at("items.0") == rechecked.body
    expect plan_of(admin()).is_empty()
  })
}

test "the next recheck goes by the present grade and its day, until the leak is repaired" {
  with_server_in_october(() => {
    find_leak(3, "2026-01-15")
    expect leak_dates_in(regrade_on("2026-06-10", 1, 2).body)
      == "due 2027-06-10, recheck 2026-12-10"
    expect leak_dates_in(regrade_on("2026-08-01", 1, 3).body)
      == "due 2027-06-10, recheck 2027-08-01"
    expect leak_dates_in(regrade_on("2026-07-01", 1, 1).body)
      == "due 2026-07-01, recheck 2027-08-01"
    expect leak_dates_in(admin().post("/leaks/1/repair", `{}`).body)
      == "due 2026-07-01, recheck never"
    expect leak_dates(1) == "due 2026-07-01, recheck never"
    expect plan_of(admin(), "through=2027-09-30").is_empty()
  })
}

test "a change to a grade's recheck reaches the leaks on record, and moves no deadline" {
  with_server_in_october(() => {
    no_recheck = `{"interval":{"count":24,"unit":"months"},"recheck":null}`
    expect admin().put("/grades/3", no_recheck).status() == 200
    find_leak(3, "2025-06-01")
    expect leak_dates(1) == "due 2027-06-01, recheck never"

    set_grade(3, 24, :months, recheck: months(12))
    expect leak_dates(1) == "due 2027-06-01, recheck 2026-06-01"
    expect plan_of(admin()) == ["recheck 1 on 2026-06-01, late"]

    expect admin().put("/grades/3", no_recheck).status() == 200
    expect leak_dates(1) == "due 2027-06-01, recheck never" and plan_of(admin()).is_empty()
  })
}

test "an overdue leak stays in the report, whatever is done about its rechecks" {
  with_server_in_october(() => {
    find_leak(2, "2025-09-30")
    expect regrade_on("2026-10-01", 1, each(1, 2, 3)).status() == 200
    for grade in 1..=3 { set_grade(grade, 9999, :months, recheck: months(9999)) }
    expect leak_dates(1) == "due 2026-09-30, recheck 2860-01-01" and reported_ids() == [1]
  })
}

// ## Rechecks on a survey

const survey_ash: Str = "/segments/3/surveys"

// It rechecks these leaks at grade 2, and finds a new one of grade 3.
fn survey_of(ids: [Int], day: Str = "2026-10-01") -> Text {
  rechecks = ids.map(id => "\{\"leak_id\":{id},\"grade\":2}").join(",")
  finding = `{"grade":3,"location":"No. 9"}`
  "\{\"surveyed_on\":\"{day}\",\"rechecks\":[{rechecks}],\"leaks\":[{finding}]}"
}

fn visit_counts() -> List<Int> {
  List.filled_by(4, i => admin().get("/leaks/{i + 1}/visits").int_at("items.size"))
}

test "a survey regrades the leaks that it names, and no others" {
  with_server_in_october(() => {
    ann = north_with_work().surveyor
    survey = ann.client.post(survey_ash, survey_of([1, 2]))
    expect survey.status() == 201 and survey.int_at("rechecked.size") == 2
    expect leak_dates_in(survey.json_at("rechecked.0")) == "due 2027-10-01, recheck 2027-04-01"
    expect leak_dates_in(survey.json_at("rechecked.1")) == "due 2026-10-15, recheck 2027-04-01"
    expect leak_dates_in(survey.json_at("leaks.0")) == "due 2028-10-01, recheck 2027-10-01"
    for i in 0..2 {
      expect admin().get("/leaks/{i + 1}").body == survey.json_at("rechecked.{i}")
    }

    expect leak_dates(3) == "due 2027-04-16, recheck 2026-10-16" and visit_counts() == [1, 2, 0, 0]
    expect admin().get("/leaks/1/visits").json_at("items.0")
      == "\{\"id\":2,\"visited_on\":\"2026-10-01\",\"visited_by\":{ann.id},"
        + `"outcome":"regraded","grade":2,"deadline":"2027-10-01"}`
    expect admin().get("/reports/leaks.csv").body.lines()[1..].size == 5
  })
}

test "a survey that's entered late makes late regrades" {
  with_server_in_october(() => {
    ann = north_with_work().surveyor.client
    _ = regrade_on("2026-08-01", 1, 3)
    _ = ann.post("/leaks/2/repair", `{}`)
    survey = ann.post(survey_ash, survey_of([2, 1], "2026-06-01"))
    expect leak_dates_in(survey.json_at("rechecked.0")) == "due 2026-10-15, recheck never"
    expect leak_dates_in(survey.json_at("rechecked.1")) == "due 2027-06-01, recheck 2027-08-01"
  })
}

test "nothing of a survey is saved if one of its rechecks is refused" {
  with_server_in_october(() => {
    ann = north_with_work().surveyor.client
    expect ann.post("/leaks/4/repair", `{"repaired_on":"2026-09-30"}`).status() == 200
    before = all_records()

    // This would be the survey's own new leak.
    expect ann.post(survey_ash, survey_of([1, 2, 5])).status() == 404

    expect ann.post(survey_ash, survey_of([1, 2, 4])).status() == 409
    expect ann.post(survey_ash, survey_of([1, 2, 1])).status() == 400
    expect ann.post("/segments/1/surveys", survey_of([1, 2])).status() == 404
    expect ann.post(survey_ash, survey_of([1, 2, 3], "2026-04-15")).status() == 409
    unset = `{"rechecks":[{"leak_id":1,"grade":2},{"leak_id":2,"grade":4}]}`
    expect ann.post(survey_ash, unset).status() == 400

    // The rechecks are fine here, and it's the finding that's refused.
    expect ann.post(survey_ash, survey_of([1, 2]).replace(`"grade":3`, `"grade":4`)).status() == 400
    expect all_records() == before
  })
}

test "a leak on another segment is refused just as one that doesn't exist is" {
  with_server_in_october(() => {
    (north, south) = (north_with_work(), new_crew("South"))
    _ = admin().post("/leaks/4/repair", `{}`)
    for (client, segment) in [
      (south.surveyor.client, new_segment(south, "Fir")),
      (north.surveyor.client, 1),
      (admin(), 1),
    ] {
      replies = [1, 4, 99].map(id => client.post("/segments/{segment}/surveys", survey_of([id])))
      expect replies.all(reply => reply.status() == 404 and reply.body == replies[2].body)
    }
  })
}

test "surveys and a repair at the same time each count whole or not at all" {
  with_server_in_october(() => {
    ann = north_with_work().surveyor.client
    calls = [
      ann.new_request("POST", survey_ash, survey_of([1, 2, 3])),
      ann.new_request("POST", survey_ash, survey_of([3, 2, 1])),
      ann.new_request("POST", "/leaks/2/repair", `{}`),
    ]

    statuses = simulate(only: [], () => tasks.map_index(3, i => calls[i].send().status()))
    expect statuses[..2].all(status => status is 201 | 409) and statuses[2] == 200
    saved = statuses.count(status => status == 201)
    expect visit_counts() == [saved, saved + 2, saved, 0]
    expect ann.get(survey_ash).int_at("items.size") == 4 + saved
    expect ann.get("/leaks").int_at("items.size") == 4 + saved
  })
}

test "whatever fails, a survey is saved with all of its rechecks or not at all, and only once" {
  set_time_limit(5m)
  with_server_in_october(() => {
    ann = north_with_work().surveyor.client.with_header("idempotency-key", "k")
    _ = simulate(() => ann.post(survey_ash, survey_of([1, 2])))
    counts: Sql =
      "select (select count(*) from survey), (select count(*) from visit), count(*) from leak"
    saved = test_db.rows(counts)[0].map(count => count else "").join(" ")
    expect saved is "5 1 4" | "6 3 5"

    expect becomes_true(5m, () => ann.post(survey_ash, survey_of([1, 2])).end is :status(201))
    expect visit_counts() == [1, 2, 0, 0]
  })
}
