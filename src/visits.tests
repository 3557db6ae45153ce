import keys
import tasks
import server/scenarios
import ./helpers {
  TestCrew, is_refused_by, new_crew, new_leak, new_segment, set_usual_grades, test_keys,
  with_server,
}

with scenarios
with Keys, keys.KeyChecks = test_keys()

// Leak 1 is of grade 3, was found on January 10, and is due on July 10.
fn crew_with_mild_leak() -> TestCrew {
  set_usual_grades()
  north = new_crew("north")
  _ = new_leak(north, new_segment(north, "Elm St"), 3, "2027-01-10")
  north
}

test "a leak is regraded up and down, and then repaired" {
  with_server(() => {
    ann = crew_with_mild_leak().surveyor
    worse = ann.client.post("/leaks/1/regrade", `{"grade":2,"graded_on":"2027-01-20"}`)
    expect worse.text_at("deadline") == "2027-02-19" and worse.json_at("is_overdue") == "true"

    milder = ann.client.post("/leaks/1/regrade", `{"grade":3,"graded_on":"2027-02-25"}`)
    expect milder.int_at("grade") == 3 and milder.text_at("deadline") == "2027-02-19"

    expect ann.client.post("/leaks/1/repair", `{}`).json_at("is_overdue") == "false"
    expect ann.client.get("/leaks/1").text_at("repaired_on") == "2027-03-01"
    expect ann.client.get("/leaks/1/visits").json_at("items")
      == `[{"id":1,"visited_on":"2027-01-20","visited_by":3,"outcome":"regraded","grade":2,`
        + `"deadline":"2027-02-19"},`
        + `{"id":2,"visited_on":"2027-02-25","visited_by":3,"outcome":"regraded","grade":3,`
        + `"deadline":"2027-02-19"},`
        + `{"id":3,"visited_on":"2027-03-01","visited_by":3,"outcome":"repaired","grade":3,`
        + `"deadline":"2027-02-19"}]`

    expect ann.client.post("/leaks/1/regrade", `{"grade":1}`).text_at("code") == "already_repaired"
  })
}

test "a visit is refused if its day, its grade or its crew is wrong" {
  with_server(() => {
    (ann, bo) = (crew_with_mild_leak().surveyor.client, new_crew("south").surveyor.client)
    expect ann.post("/leaks/1/regrade", `{"grade":4}`).status() == 400
    expect ann.post("/leaks/1/regrade", `{"grade":1,"graded_on":"2027-03-02"}`).status() == 400
    expect ann.post("/leaks/1/repair", `{"repaired_on":"2027-03-02"}`).status() == 400
    expect ann.post("/leaks/1/repair", `{"repaired_on":"2027-01-09"}`).text_at("code")
      == "before_last_visit"

    expect bo.post("/leaks/1/regrade", `{"grade":1}`).status() == 404
    expect bo.post("/leaks/1/repair", `{}`).status() == 404
    expect bo.get("/leaks/1/visits").status() == 404
    expect ann.get("/leaks/1/visits").int_at("items.size") == 0
  })
}

test "of regrades at the same time, the worst sets the deadline, and of repairs, one counts" {
  with_server(() => {
    ann = crew_with_mild_leak().surveyor.client
    (regrades, repairs) = simulate(
      only: [],
      () => (
        tasks.map_index(3, i => ann.post("/leaks/1/regrade", "\{\"grade\":{i + 1}}").status()),
        tasks.map_index(2, _ => ann.post("/leaks/1/repair", `{}`).status()),
      ),
    )

    expect regrades == [200, 200, 200] and repairs.sorted() == [200, 409]
    expect ann.get("/leaks/1").text_at("deadline") == "2027-03-01"
    expect ann.get("/leaks/1/visits").int_at("items.size") == 4
  })
}

test "the database refuses to move a deadline wrongly, or to reopen a leak" {
  with_server(() => {
    ann = crew_with_mild_leak().surveyor.client
    rule = "deadline_moves_only_on_a_rise"
    expect is_refused_by(rule, "update leak set deadline = deadline + 1")
    expect is_refused_by(rule, "update leak set deadline = deadline - 1")
    expect is_refused_by(
      "rise_resets_the_deadline",
      "update leak set grade = 2, deadline = deadline + 1",
    )

    _ = ann.post("/leaks/1/repair", `{}`)
    expect is_refused_by("repair_is_final", "update leak set repaired_on = null")
  })
}
