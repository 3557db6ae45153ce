import keys
import tasks
import server/scenarios
import ./helpers {
  admin, all_records, new_crew, new_leak, new_segment, north_with, regrade_on, reported_ids,
  set_grade, set_usual_grades, test_keys, with_mild_leak, with_server, with_server_in_january,
}

with scenarios
with Keys, keys.KeyChecks = test_keys()

test "a leak is regraded up and down, and then repaired" {
  with_mild_leak(north => {
    ann = north.surveyor
    worse = ann.client.post("/leaks/1/regrade", `{"grade":2,"graded_on":"2027-01-20"}`)
    expect worse.text_at("deadline") == "2027-02-19" and worse.json_at("is_overdue") == "true"

    milder = ann.client.post("/leaks/1/regrade", `{"grade":3,"graded_on":"2027-02-25"}`)
    expect milder.int_at("grade") == 3 and milder.text_at("deadline") == "2027-02-19"

    expect ann.client.post("/leaks/1/repair", `{}`).json_at("is_overdue") == "false"
    expect ann.client.get("/leaks/1").text_at("repaired_on") == "2027-03-01"
    expect ann.client.get("/leaks/1/visits").json_at("items")
      == `[{"id":1,"visited_on":"2027-01-20","visited_by":3,"outcome":"regraded","grade":2,`
        + `"deadline":"2027-02-19"},`
        + `{"id":2,"visited_on":"2027-02-25","visited_by":3,"outcome":"regraded","grade":3,`
        + `"deadline":"2027-02-19"},`
        + `{"id":3,"visited_on":"2027-03-01","visited_by":3,"outcome":"repaired","grade":3,`
        + `"deadline":"2027-02-19"}]`

    expect ann.client.post("/leaks/1/regrade", `{"grade":1}`).text_at("code") == "already_repaired"
  })
}

test "a visit is refused if its day, its grade or its crew is wrong" {
  with_mild_leak(north => {
    (ann, bo) = (north.surveyor.client, new_crew("south").surveyor.client)
    expect ann.post("/leaks/1/regrade", `{"grade":4}`).status() == 400
    expect ann.post("/leaks/1/regrade", `{"grade":1,"graded_on":"2027-03-02"}`).status() == 400
    expect ann.post("/leaks/1/repair", `{"repaired_on":"2027-03-02"}`).status() == 400
    expect ann.post("/leaks/1/repair", `{"repaired_on":"2027-01-09"}`).text_at("code")
      == "before_last_visit"

    expect bo.post("/leaks/1/regrade", `{"grade":1}`).status() == 404
    expect bo.post("/leaks/1/repair", `{}`).status() == 404
    expect bo.get("/leaks/1/visits").status() == 404
    expect ann.get("/leaks/1/visits").int_at("items.size") == 0
  })
}

test "of regrades at the same time, the worst sets the deadline, and of repairs, one counts" {
  with_mild_leak(north => {
    ann = north.surveyor.client
    (regrades, repairs) = simulate(
      only: [],
      () => (
        tasks.map_index(3, i => ann.post("/leaks/1/regrade", "\{\"grade\":{i + 1}}").status()),
        tasks.map_index(2, _ => ann.post("/leaks/1/repair", `{}`).status()),
      ),
    )

    expect regrades == [200, 200, 200] and repairs.sorted() == [200, 409]
    expect ann.get("/leaks/1").text_at("deadline") == "2027-03-01"
    expect ann.get("/leaks/1/visits").int_at("items.size") == 4
  })
}

// ## Regrades that are entered late

// Leaks 1 and 2 are of grade 3, were found on 2026-03-01, and are due on 09-01.
fn with_last_years_leaks(scene: fn()) {
  with_server(() => {
    set_usual_grades()
    north = new_crew("north")
    elm = new_segment(north, "Elm St")
    for _ in 0..2 { _ = new_leak(north, elm, 3, "2026-03-01") }
    scene()
  })
}

fn repair_on(day: Str, id: Int) -> scenarios.Reply {
  admin().post("/leaks/{id}/repair", "\{\"repaired_on\":\"{day}\"}")
}

// Its days leave out the year.
fn describe(reply: scenarios.Reply, day_field: Str = "graded_on", at: Str = "") -> Text {
  (grade, day) = (reply.int_at("{at}grade"), reply.text_at("{at}{day_field}"))
  "grade {grade} on {day}, due {reply.text_at("{at}deadline")}".replace("2026-", "")
}

fn visits_to(id: Int) -> List<Text> {
  list = admin().get("/leaks/{id}/visits")
  List.filled_by(list.int_at("items.size"), i => describe(list, "visited_on", "items.{i}."))
}

test "a rise that's entered after a later recheck sets the deadline, but not the grade" {
  with_last_years_leaks(() => {
    _ = regrade_on("2026-04-07", 1, 3)
    late = regrade_on("2026-04-06", 1, 1)
    expect late.status() == 200 and describe(late) == "grade 3 on 04-07, due 04-06"
    expect visits_to(1) == ["grade 3 on 04-07, due 09-01", "grade 1 on 04-06, due 04-06"]
  })
}

test "a late rise leaves the sooner of the two deadlines" {
  with_last_years_leaks(() => {
    for id in [1, 2] { _ = regrade_on("2026-05-20", id, 1) }
    expect describe(regrade_on("2026-04-01", 1, 2)) == "grade 1 on 05-20, due 05-01"
    expect describe(regrade_on("2026-05-10", 2, 2)) == "grade 1 on 05-20, due 05-20"
  })
}

test "a late regrade to the grade that the leak had on that day is no rise" {
  with_last_years_leaks(() => {
    _ = regrade_on("2026-04-01", 1, 2)
    _ = regrade_on("2026-04-20", 1, 3)
    set_grade(2, 5, :days)
    expect describe(regrade_on("2026-04-10", 1, 2)) == "grade 3 on 04-20, due 05-01"
  })
}

test "within a day, regrades count as they're entered, and earlier entries aren't redone" {
  with_last_years_leaks(() => {
    _ = regrade_on("2026-04-20", 1, 3)
    _ = regrade_on("2026-04-10", 1, 2)
    set_grade(2, 5, :days)
    expect describe(regrade_on("2026-04-10", 1, 2)) == "grade 3 on 04-20, due 05-10"
    expect describe(regrade_on("2026-04-10", 1, 3)) == "grade 3 on 04-20, due 05-10"
    expect describe(regrade_on("2026-04-05", 1, 3)) == "grade 3 on 04-20, due 05-10"
    expect describe(regrade_on("2026-04-10", 1, 2)) == "grade 3 on 04-20, due 04-15"
    expect describe(regrade_on("2026-04-20", 1, 1)) == "grade 1 on 04-20, due 04-15"
  })
}

test "a repaired leak takes a regrade only for an earlier day, and stays repaired" {
  with_last_years_leaks(() => {
    _ = repair_on("2026-04-07", 1)
    for day in ["2026-04-07", "2026-04-08", "2026-02-28"] {
      expect regrade_on(day, 1, 1).status() == 409
    }

    expect regrade_on("2026-04-06", 1, 1).status() == 200
    expect admin().get("/reports/leaks.csv").body.lines()[1]
      == "1,Elm St,north,No. 5,2026-03-01,3,2026-04-06,1,2026-04-06,2026-04-07,repaired"
    expect reported_ids() == [2]
    expect visits_to(1) == ["grade 3 on 04-07, due 09-01", "grade 1 on 04-06, due 04-06"]
    expect admin().get("/leaks/1/visits").text_at("items.1.outcome") == "regraded"
  })
}

test "a leak that was rechecked on the day of its repair takes an earlier rise" {
  with_last_years_leaks(() => {
    _ = regrade_on("2026-04-07", 1, 3)
    _ = repair_on("2026-04-07", 1)
    expect describe(regrade_on("2026-04-06", 1, 1)) == "grade 3 on 04-07, due 04-06"
  })
}

test "a repair and the day before's rise both count, if they come at the same time" {
  with_last_years_leaks(() => {
    (repair, rise) = simulate(
      only: [],
      () => tasks.all(() => repair_on("2026-04-07", 1), () => regrade_on("2026-04-06", 1, 1)),
    )

    leak = admin().get("/leaks/1")
    expect repair.status() == 200 and rise.status() == 200
    expect describe(leak) == "grade 1 on 04-06, due 04-06"
    expect leak.text_at("repaired_on") == "2026-04-07"
  })
}

test "a repair before the latest regrade, or a regrade before the finding, changes nothing" {
  with_last_years_leaks(() => {
    rechecked = regrade_on("2026-09-02", 1, 3)
    expect repair_on("2026-09-01", 1).status() == 409
      and regrade_on("2026-02-28", 1, 1).status() == 409
    expect admin().get("/leaks/1").body == rechecked.body
    expect visits_to(1) == ["grade 3 on 09-02, due 09-01"]
  })
}

fn is_conflict(reply: scenarios.Reply, code: Str) -> Bool {
  reply.status() == 409 and reply.text_at("code") == code
}

test "a refused regrade's code says whether the leak is repaired, and its survey isn't saved" {
  with_server_in_january(() => {
    id = new_leak(north_with(["Elm"]), 1, 3, "2026-10-01")
    expect is_conflict(regrade_on("2026-09-30", id, 2), "before_last_visit")

    expect repair_on("2026-11-05", id).status() == 200
    expect is_conflict(regrade_on("2026-09-30", id, 2), "already_repaired")

    before = all_records()
    survey = `{"surveyed_on":"2026-11-05","rechecks":[{"leak_id":1,"grade":3}],`
      + `"leaks":[{"grade":2,"location":"No. 9"}]}`
    expect is_conflict(admin().post("/segments/1/surveys", survey), "already_repaired")
    expect all_records() == before
  })
}

// The milder regrade would make the other a rise, so that depends on which is entered first.
test "late regrades at the same time count in the order that they're listed" {
  with_last_years_leaks(() => {
    _ = regrade_on("2026-04-01", 1, 2)
    _ = regrade_on("2026-04-20", 1, 3)
    set_grade(2, 5, :days)
    _ = simulate(
      only: [],
      () => tasks.all(() => regrade_on("2026-04-05", 1, 3), () => regrade_on("2026-04-10", 1, 2)),
    )

    (late, leak) = (visits_to(1), describe(admin().get("/leaks/1")))
    if late[2] == "grade 3 on 04-05, due 05-01" {
      expect late[3] == "grade 2 on 04-10, due 04-15" and leak == "grade 3 on 04-20, due 04-15"
    } else {
      expect late[2..] == ["grade 2 on 04-10, due 05-01", "grade 3 on 04-05, due 05-01"]
      expect leak == "grade 3 on 04-20, due 05-01"
    }
  })
}
