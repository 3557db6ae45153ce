// Taking back a survey that was entered by mistake.
import json
import keys
import tasks
import server/scenarios { TestClient, anonymous, becomes_true, kill, start }
import server/test_db
import ./helpers {
  admin, all_records, column, elm, ids_in, mail_at_six, months, new_cookie, new_leak, new_survey,
  new_token, north_with, oak, plan_of, plan_page_rows, reported_ids, take_back, test_keys,
  with_cookie, with_server_in_october, with_token,
}

with scenarios
with Keys, keys.KeyChecks = test_keys()

fn surveys_of(segment: Int) -> List<Text> {
  list = admin().get("/segments/{segment}/surveys")
  (ids, days) = (ids_in(list), column<Text>(list, "surveyed_on"))
  List.filled_by(ids.size, i => "{ids[i]} on {days[i]}")
}

fn due_by(day: Str) -> List<Int> { ids_in(admin().get("/segments?due_by={day}")) }

fn schedule_of(segment: Int) -> Text {
  shown = json.parse(admin().get("/segments/{segment}").body)
  last = shown.at("schedule").at("last_surveyed_on").opt_text() else "none"
  next = shown.at("schedule").at("next_survey_on").opt_text() else "none"
  "last {last}, next {next}"
}

test "a survey on the wrong segment is taken back, and entered where it belongs" {
  with_server_in_october(() => {
    north = north_with(["Elm", "Oak"])
    first = new_survey(north, elm, "2025-10-10")
    slip = new_survey(north, elm, "2026-09-28")
    expect schedule_of(elm) == "last 2026-09-28, next 2027-09-28" and due_by("2026-10-10") == [oak]

    expect take_back(north.supervisor.client, elm, slip) == 204
    expect surveys_of(elm) == ["{first} on 2025-10-10"]
    expect schedule_of(elm) == "last 2025-10-10, next 2026-10-10"
    expect due_by("2026-10-10") == [elm, oak] and due_by("2026-10-09") == [oak]
    expect plan_of(admin()) == ["survey Oak on 2026-10-01", "survey Elm on 2026-10-10"]
    expect plan_page_rows(admin().get("/reports/plan"))
      == ["coming,2026-10-01,survey,,,North,Oak,", "coming,2026-10-10,survey,,,North,Elm,"]
    expect mail_at_six("North")
      .has("North: 0 late rechecks, 0 late surveys; coming: 0 repairs, 0 rechecks, 2 surveys")

    expect new_survey(north, oak, "2026-09-28") > slip
    expect plan_of(admin()) == ["survey Elm on 2026-10-10"]
  })
}

test "the latest day that's left sets the next date, even if that has passed" {
  with_server_in_october(() => {
    north = north_with(["Elm", "Oak"])
    ids = ["2026-09-01", "2024-09-01", "2025-09-01"].map(day => new_survey(north, elm, day))
    expect take_back(north.supervisor.client, elm, ids[1]) == 204
    expect schedule_of(elm) == "last 2026-09-01, next 2027-09-01"

    expect take_back(north.supervisor.client, elm, ids[0]) == 204
    expect schedule_of(elm) == "last 2025-09-01, next 2026-09-01"
    expect plan_of(admin()) == ["survey Elm on 2026-09-01, late", "survey Oak on 2026-10-01"]
  })
}

test "of two surveys on one day, the one that's left keeps its id and the next date" {
  with_server_in_october(() => {
    north = north_with(["Elm", "Oak"])
    (first, second) = (new_survey(north, elm, "2026-09-28"), new_survey(north, elm, "2026-09-28"))
    expect take_back(admin(), elm, first) == 204
    expect surveys_of(elm) == ["{second} on 2026-09-28"]
    expect schedule_of(elm) == "last 2026-09-28, next 2027-09-28"
  })
}

test "a segment whose only survey is taken back counts as never surveyed, and can be deleted" {
  with_server_in_october(() => {
    north = north_with(["Elm", "Oak"])
    expect take_back(north.supervisor.client, oak, new_survey(north, oak, "2026-09-28")) == 204
    expect schedule_of(oak) == "last none, next none" and surveys_of(oak).is_empty()
    expect plan_of(admin()) == ["survey Elm on 2026-10-01", "survey Oak on 2026-10-01"]

    expect north.supervisor.client.delete("/segments/{oak}").status() == 204
    expect plan_of(admin()) == ["survey Elm on 2026-10-01"]
  })
}

test "the next date goes by the present interval, and outlasts a restart" {
  with_server_in_october(() => {
    north = north_with(["Elm", "Oak"])
    (_, second) = (new_survey(north, elm, "2026-03-31"), new_survey(north, elm, "2026-09-28"))
    faster = json.object().put("interval", months(6)).finish()
    expect admin().patch("/segments/{elm}", faster).status() == 200
    expect take_back(north.supervisor.client, elm, second) == 204
    expect schedule_of(elm) == "last 2026-03-31, next 2026-09-30"

    kill()
    start([])
    expect schedule_of(elm) == "last 2026-03-31, next 2026-09-30"
  })
}

test "it takes a supervisor's token and the survey's own segment, and a refusal changes nothing" {
  with_server_in_october(() => {
    north = north_with(["Elm", "Oak"])
    token = new_token(north.supervisor.id)
    (sue, browser) = (with_token("sue", token), with_cookie(new_cookie(token)))
    expect browser.get("/reports/plan").status() == 200

    id = new_survey(north, elm, "2026-09-28")
    before = all_records()
    expect take_back(north.surveyor.client, elm, id) == 403
    expect take_back(browser, elm, id) == 401 and take_back(anonymous(), elm, id) == 401
    expect take_back(sue, oak, id) == 404 and take_back(sue, 99, id) == 404
    expect take_back(sue, elm, 99) == 404 and take_back(sue, elm, Int.max_value()) == 404
    expect all_records() == before and schedule_of(elm) == "last 2026-09-28, next 2027-09-28"

    expect take_back(sue, elm, id) == 204
    after = all_records()
    expect take_back(sue, elm, id) == 404 and all_records() == after
  })
}

// ## A survey's leaks and rechecks

fn all_about_leaks() -> List<Text> {
  ["/leaks", "/leaks/1/visits", "/reports/overdue", "/reports/leaks.csv"].map(
    path => copy admin().get(path).body
  )
}

test "the leaks that a survey found stay on record, and keep their segment from being deleted" {
  with_server_in_october(() => {
    north = north_with(["Elm", "Oak"])
    (ann, sue) = (north.surveyor.client, north.supervisor.client)
    survey = ann.get("/leaks/{new_leak(north, elm, 1, "2026-09-28")}").int_at("survey_id")
    before = all_about_leaks()
    expect take_back(sue, elm, survey) == 204
    expect schedule_of(elm) == "last none, next none" and surveys_of(elm).is_empty()
    expect all_about_leaks() == before and reported_ids() == [1]
    expect plan_of(ann)
      == ["repair 1 on 2026-09-28, late", "survey Elm on 2026-10-01", "survey Oak on 2026-10-01"]
    expect mail_at_six("North").has("Leak 1, grade 1, due 2026-09-28: Elm, No. 5 (North)")

    if each(false, true) { expect ann.post("/leaks/1/repair", `{}`).status() == 200 }
    records = all_records()
    refusal = sue.delete("/segments/{elm}")
    expect refusal.status() == 409 and refusal.contains("has_leaks") and all_records() == records
  })
}

test "taking back a survey that made a leak overdue gives that leak no more time" {
  with_server_in_october(() => {
    north = north_with(["Elm", "Oak"])
    _ = new_leak(north, elm, 3, "2026-01-10")
    rise = `{"surveyed_on":"2026-09-28","rechecks":[{"leak_id":1,"grade":1}]}`
    survey = north.surveyor.client.post("/segments/{elm}/surveys", rise).int_at("id")
    before = all_about_leaks()
    expect take_back(north.supervisor.client, elm, survey) == 204
    expect schedule_of(elm) == "last 2026-01-10, next 2027-01-10"
    expect all_about_leaks() == before and reported_ids() == [1]
  })
}

// ## Races, repeats and failures

test "surveys that are taken back and entered at once leave the date of those that remain" {
  with_server_in_october(() => {
    north = north_with(["Elm", "Oak"])
    for day in ["2026-01-01", "2026-08-01", "2026-09-01"] { _ = new_survey(north, elm, day) }
    (ann, sue) = (north.surveyor.client, north.supervisor.client)
    calls = [
      sue.new_request("DELETE", "/segments/{elm}/surveys/3", ""),
      admin().new_request("DELETE", "/segments/{elm}/surveys/3", ""),
      sue.new_request("DELETE", "/segments/{elm}/surveys/2", ""),
      ann.new_request("POST", "/segments/{elm}/surveys", `{"surveyed_on":"2026-03-31"}`),
      sue.new_request("PATCH", "/segments/{elm}", `{"interval":{"count":6,"unit":"months"}}`),
    ]

    statuses = simulate(only: [], () => tasks.map_index(5, i => calls[i].send().status()))
    expect statuses[..2].sorted() == [204, 404] and statuses[2..] == [204, 201, 200]
    expect schedule_of(elm) == "last 2026-03-31, next 2026-09-30" and surveys_of(elm).size == 2
  })
}

test "a segment isn't deleted with a leak that's found while its other survey is taken back" {
  with_server_in_october(() => {
    north = north_with(["Elm", "Oak"])
    id = new_survey(north, oak, "2026-09-28")
    (ann, sue) = (north.surveyor.client, north.supervisor.client)
    finding = `{"leaks":[{"grade":1,"location":"x"}]}`
    (found, deleted) = simulate(
      only: [],
      () => tasks.all(
        () => ann.post("/segments/{oak}/surveys", finding).status(),
        () => {
          expect take_back(sue, oak, id) == 204
          sue.delete("/segments/{oak}").status()
        },
      ),
    )

    expect (found, deleted) is (201, 409) | (404, 204)
    expect admin().get("/leaks").int_at("items.size") == if found == 201 { 1 } else { 0 }
  })
}

test "a survey that's sent again under its key stays taken back" {
  with_server_in_october(() => {
    north = north_with(["Elm", "Oak"])
    ann = north.surveyor.client.with_header("idempotency-key", "k")
    first = ann.post("/segments/{elm}/surveys", `{}`)
    expect take_back(admin(), elm, first.int_at("id")) == 204
    expect ann.post("/segments/{elm}/surveys", `{}`).body == first.body
    expect schedule_of(elm) == "last none, next none" and surveys_of(elm).is_empty()
  })
}

test "whatever fails, a survey and its date are taken back together" {
  set_time_limit(5m)
  with_server_in_october(() => {
    north = north_with(["Elm", "Oak"])
    (_, slip) = (new_survey(north, elm, "2025-10-10"), new_survey(north, elm, "2026-09-28"))
    sue = north.supervisor.client.with_header("idempotency-key", "k")
    path = "/segments/{elm}/surveys/{slip}"
    _ = simulate(() => sue.delete(path))
    saved = test_db.rows("""
      select is_taken_back::text, next_survey_on
      from survey join segment on segment.id = segment_id where surveyed_on = '2026-09-28'
      """)
    expect saved[0].map(cell => cell else "").join(" ") is "false 2027-09-28" | "true 2026-10-10"

    expect becomes_true(5m, () => sue.delete(path).end is :status(204))
    expect schedule_of(elm) == "last 2025-10-10, next 2026-10-10"
  })
}
