import keys
import server/scenarios
import ./helpers {
  new_crew, new_leak, new_segment, set_grade, set_usual_grades, test_keys, with_server,
}

with scenarios
with Keys, keys.KeyChecks = test_keys()

test "each leak that a survey finds gets its grade's deadline" {
  with_server(() => {
    set_usual_grades()
    north = new_crew("north")
    (ann, path) = (north.surveyor.client, "/segments/{new_segment(north, "Elm St")}/surveys")
    survey = ann.post(path, """
      \{"surveyed_on": "2027-02-28",
       "leaks": [\{"grade": 3, "location": "No. 5"}, \{"grade": 1, "location": "No. 9"}]}
      """)

    expect survey.text_at("leaks.0.deadline") == "2027-08-28"
    expect survey.json_at("leaks.1")
      == `{"id":2,"segment_id":1,"survey_id":1,"location":"No. 9","found_on":"2027-02-28",`
        + `"found_grade":1,"graded_on":"2027-02-28","grade":1,"deadline":"2027-02-28",`
        + `"is_overdue":true}`

    set_grade(3, 1, :months)
    expect ann.get("/leaks/1").text_at("deadline") == "2027-08-28"
    expect ann.get("/leaks?segment_id=1&open=true").int_at("items.size") == 2
    expect ann.get("/leaks?segment_id=2").int_at("items.size") == 0
    expect ann.get("/leaks?open=false").int_at("items.size") == 0

    bo = new_crew("south").surveyor.client
    expect bo.get("/leaks/1").status() == 404 and bo.get("/leaks").int_at("items.size") == 0
  })
}

test "a survey with a grade that isn't set saves nothing" {
  with_server(() => {
    set_usual_grades()
    north = new_crew("north")
    (ann, path) = (north.surveyor.client, "/segments/{new_segment(north, "Elm St")}")
    body = `{"leaks":[{"grade":1,"location":"No. 5"},{"grade":4,"location":"No. 9"}]}`
    expect ann.post("{path}/surveys", body).status() == 400
    expect ann.get("/leaks").int_at("items.size") == 0
    expect ann.get("{path}/surveys").int_at("items.size") == 0
    expect not ann.get(path).contains("next_survey_on")
  })
}

test "a survey that's sent again after a lost reply doesn't record its leak twice" {
  with_server(() => {
    set_usual_grades()
    north = new_crew("north")
    path = "/segments/{new_segment(north, "Elm St")}/surveys"
    ann = north.surveyor.client.with_header("idempotency-key", "k")
    body = `{"leaks":[{"grade":1,"location":"No. 5"}]}`
    _ = simulate(only: [:lost_reply], () => ann.post(path, body))
    expect ann.post(path, body).status() == 201
    expect north.surveyor.client.get("/leaks").int_at("items.size") == 1
  })
}
