// README.md's steps for putting a slip right. When those change, change these with them.
import json
import keys
import server/scenarios
import ./helpers {
  TestCrew, Walk, admin, elm, enter, new_leak, new_segment, new_survey, north_with, oak, plan_of,
  regrade_on, reported_ids, set_grade, take_back, test_keys, with_server_in_january,
}
import ./leaks { Finding }
import ./visits { SurveyRegrade }

with scenarios
with Keys, keys.KeyChecks = test_keys()

fn leak(id: Int) -> scenarios.Reply { admin().get("/leaks/{id}") }

fn describe(id: Int) -> Text {
  shown = leak(id)
  "{shown.text_at("location")}, grade {shown.int_at("grade")}, due {shown.text_at("deadline")}"
}

fn reported() -> List<Text> { reported_ids().map(id => describe(id)) }

fn next_survey(segment: Int) -> Text {
  admin().get("/segments/{segment}").text_at("schedule.next_survey_on")
}

fn is_open(id: Int) -> Bool { not leak(id).contains("repaired_on") }

fn copy_regrades(from: Int, to: Int) {
  for visit in json.parse(admin().get("/leaks/{from}/visits").body).at("items").items() {
    if visit.at("outcome").text() != "regraded" { continue }
    expect regrade_on(visit.at("visited_on").text(), to, visit.at("grade").int()).status() == 200
  }
}

// ## A survey under the wrong day

// `slip` is the reply to the mistaken entry of `walk`, which was a survey of Elm.
fn put_survey_right(crew: TestCrew, slip: scenarios.Reply, walk: Walk) {
  expect take_back(crew.supervisor.client, slip.int_at("segment_id"), slip.int_at("id")) == 204
  was_only_early =
    slip.int_at("segment_id") == elm and slip.text_at("surveyed_on") < walk.surveyed_on
  found = List
    .filled_by(walk.leaks.size, i => (slip.int_at("leaks.{i}.id"), walk.leaks[i]))
    .filter(((id, _)) => is_open(id) and not was_only_early)
  again = enter(crew, elm, Walk {
    surveyed_on: walk.surveyed_on,
    leaks: found.map(((_, finding)) => finding),
    rechecks: walk.rechecks.filter(recheck => is_open(recheck.leak_id)),
  })

  for i, (id, _) in found { copy_regrades(id, again.int_at("leaks.{i}.id")) }
}

// It rechecks leak 1, which was found in October with grade 3.
const november_walk = Walk {
  surveyed_on: "2026-11-05",
  leaks: [Finding { grade: 2, location: "No. 9" }],
  rechecks: [SurveyRegrade { leak_id: 1, grade: 2 }],
}

fn enter_two_months_late(crew: TestCrew) -> scenarios.Reply {
  expect new_leak(crew, elm, 3, "2026-10-01") == 1
  enter(crew, elm, Walk { ..november_walk, surveyed_on: "2027-01-05" })
}

test "once a survey's day is put right, its new and rechecked leaks are reported" {
  with_server_in_january(() => {
    north = north_with(["Elm"])
    put_survey_right(north, enter_two_months_late(north), november_walk)
    expect reported() == ["No. 5, grade 2, due 2026-12-05", "No. 9, grade 2, due 2026-12-05"]
    expect next_survey(elm) == "2027-11-05"

    // These are the limits that README.md gives.
    expect leak(1).text_at("next_recheck_on") == "2027-01-12"
    expect admin().post("/leaks/1/repair", `{"repaired_on":"2027-01-04"}`).status() == 409
    expect is_open(2) and describe(2) == "No. 9, grade 2, due 2027-02-04"
  })
}

test "a survey is put right after one of its leaks was repaired, and the other got worse" {
  with_server_in_january(() => {
    north = north_with(["Elm"])
    slip = enter_two_months_late(north)
    expect admin().post("/leaks/1/repair", `{}`).status() == 200
    expect regrade_on("2027-01-07", 2, 1).status() == 200
    put_survey_right(north, slip, november_walk)
    expect reported() == ["No. 9, grade 1, due 2026-12-05"]
  })
}

type Level = Int where 1 <= it <= 3

// On these days, each grade gives deadlines that have passed, and others that haven't.
table When | day: Text {
  june     | "2026-06-30"
  october  | "2026-10-01"
  november | "2026-11-05"
  december | "2026-12-08"
  tuesday  | "2027-01-05"
  today    | "2027-01-07"
}

data Grading { grade: Level, when: When }

fn is_reported(location: Str) -> Bool { reported().any(line => line.starts_with("{location},")) }

// Of all the open records of the leak that's there.
fn first_deadline(location: Str) -> Text? {
  json.parse(admin().get("/leaks?open=true").body)
    .at("items")
    .items()
    .filter(item => item.at("location").text() == location)
    .map(item => item.at("deadline").text())
    .min()
}

// Oak has the same leaks and the same survey as Elm, but no slip.
test "a survey that's put right hides no leak that would have been reported" (
  old_grade: Level,
  recheck: Level,
  new_grade: Level,
  right: When,
  wrong: When,
  was_on_ash: Bool,
  since: Grading?,
) {
  set_time_limit(5m)
  with_server_in_january(() => {
    north = north_with(["Elm", "Oak"])
    ash = new_segment(north, "Ash")
    walks = [elm, oak].map(segment => {
      leak_id = new_leak(north, segment, old_grade, "2026-06-30", at: "old on {segment}")
      Walk {
        surveyed_on: right.day,
        leaks: [Finding { grade: new_grade, location: "new on {segment}" }],
        rechecks: [SurveyRegrade { leak_id, grade: recheck }],
      }
    })

    _ = enter(north, oak, walks[1])
    misdated = Walk { ..walks[0], surveyed_on: wrong.day }
    slip = if was_on_ash {
      enter(north, ash, Walk { ..misdated, rechecks: [] })
    } else {
      enter(north, elm, misdated)
    }

    if since is some(visit) {
      for walk in walks {
        expect regrade_on(visit.when.day, walk.rechecks[0].leak_id, visit.grade).status() == 200
      }
    }

    put_survey_right(north, slip, walks[0])
    for which in ["old", "new"] {
      (mended, twin) = ("{which} on {elm}", "{which} on {oak}")
      expect is_reported(mended) or not is_reported(twin)
      expect (first_deadline(mended), first_deadline(twin)) is (some(got), some(due)) and got <= due
    }

    expect next_survey(elm) == next_survey(oak)
  })
}

// ## A leak that was closed by mistake, or has come back

// These two return the id of the leak's new record.
fn record_outside_a_survey(crew: TestCrew, finding: Finding, day: Str) -> Int {
  survey = enter(crew, elm, Walk { surveyed_on: day, leaks: [finding] })
  expect take_back(crew.supervisor.client, elm, survey.int_at("id")) == 204
  survey.int_at("leaks.0.id")
}

fn reopen(crew: TestCrew, id: Int) -> Int {
  closed = leak(id)
  finding = Finding { grade: closed.int_at("found_grade"), location: closed.text_at("location") }
  again = record_outside_a_survey(crew, finding, closed.text_at("found_on"))
  copy_regrades(id, again)
  again
}

const elm_is_late: Text = "survey Elm on 2026-11-01, late"

test "a leak that was closed by mistake gets its deadline back, and its segment stays late" {
  with_server_in_january(() => {
    north = north_with(["Elm"])
    id = new_leak(north, elm, 3, "2025-11-01")
    expect regrade_on("2026-01-10", id, 2).status() == 200
    expect north.surveyor.client.post("/leaks/{id}/repair", `{}`).status() == 200

    _ = reopen(north, id)
    expect reported() == ["No. 5, grade 2, due 2026-02-09"] and plan_of(admin()).has(elm_is_late)
  })
}

test "a leak whose grade's interval has changed gets its deadline back under the old interval" {
  with_server_in_january(() => {
    north = north_with(["Elm"])
    id = new_leak(north, elm, 3, "2025-11-01")
    expect admin().post("/leaks/{id}/repair", `{}`).status() == 200
    set_grade(3, 24, :months)
    expect describe(reopen(north, id)) == "No. 5, grade 3, due 2027-11-01"

    set_grade(3, 6, :months)
    _ = reopen(north, id)
    set_grade(3, 24, :months)
    expect reported() == ["No. 5, grade 3, due 2026-05-01"]
  })
}

test "a leak that has come back is due from the day that it was seen, and its segment stays late" {
  with_server_in_january(() => {
    north = north_with(["Elm"])
    id = new_leak(north, elm, 3, "2025-11-01")
    expect admin().post("/leaks/{id}/repair", `{"repaired_on":"2025-12-01"}`).status() == 200

    again = record_outside_a_survey(north, Finding { grade: 2, location: "No. 5" }, "2027-01-04")
    expect is_open(again) and describe(again) == "No. 5, grade 2, due 2027-02-03"
    expect next_survey(elm) == "2026-11-01" and plan_of(admin()).has(elm_is_late)
  })
}

type Gradings = List<Grading> where it.size <= 5

// Elm's dates and its list of surveys.
fn all_about_elm() -> List<Text> {
  ["/segments/{elm}", "/segments/{elm}/surveys"].map(path => copy admin().get(path).body)
}

// All that's shown of a leak, apart from its own id and its survey's.
fn state_of(id: Int) -> List<Text> {
  ["location", "found_on", "found_grade", "graded_on", "grade", "deadline", "next_recheck_on"].map(
    field => leak(id).json_at(field)
  )
}

test "recording a leak again brings back what it had, and changes nothing about its segment" (
  found: Grading,
  regrades: Gradings,
  other_survey: When?,
  was_taken_back: Bool,
  seen_again: Grading,
) {
  set_time_limit(5m)
  with_server_in_january(() => {
    north = north_with(["Elm"])
    finding = Finding { grade: found.grade, location: "No. 5" }
    survey = enter(north, elm, Walk { surveyed_on: found.when.day, leaks: [finding] })
    if was_taken_back {
      expect take_back(north.supervisor.client, elm, survey.int_at("id")) == 204
    }

    if other_survey is some(when) { _ = new_survey(north, elm, when.day) }
    for visit in regrades {
      expect regrade_on(visit.when.day, 1, visit.grade).status()
        == if visit.when.day < found.when.day { 409 } else { 200 }
    }

    (state, report, segment) = (state_of(1), reported(), all_about_elm())
    expect admin().post("/leaks/1/repair", `{}`).status() == 200
    expect state_of(reopen(north, 1)) == state and reported() == report
    expect all_about_elm() == segment

    come_back = Finding { ..finding, grade: seen_again.grade }
    id = record_outside_a_survey(north, come_back, seen_again.when.day)
    expect leak(id).text_at("found_on") == seen_again.when.day and all_about_elm() == segment
  })
}
