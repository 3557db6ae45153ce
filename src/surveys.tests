import keys
import tasks
import server/scenarios { move_clock }
import ./helpers {
  admin, new_crew, new_leak, new_segment, north_with, test_keys, with_server,
  with_server_in_january,
}

with scenarios
with Keys, keys.KeyChecks = test_keys()

test "the next survey is due an interval after the latest one" {
  with_server(() => {
    north = new_crew("north")
    (ann, sue) = (north.surveyor.client, north.supervisor.client)
    path = "/segments/{new_segment(north, "Elm St")}"
    expect ann.get("/segments?due_by=2027-03-01").int_at("items.size") == 1

    expect ann.post("{path}/surveys", `{"surveyed_on":"2027-02-10"}`).status() == 201
    expect ann.post("{path}/surveys", `{"surveyed_on":"2026-05-01"}`).status() == 201
    expect ann.get(path).text_at("schedule.next_survey_on") == "2028-02-10"
    expect ann.get("{path}/surveys").int_at("items.size") == 2
    expect ann.get("/segments?due_by=2028-02-09").int_at("items.size") == 0
    expect ann.get("/segments?due_by=2028-02-10").int_at("items.size") == 1

    changed = sue.patch(path, `{"interval":{"count":30,"unit":"days"}}`)
    expect changed.text_at("schedule.next_survey_on") == "2027-03-12"
    expect sue.delete(path).status() == 409
  })
}

test "a survey is of the crew's own segment, on a day that has come where the utility is" {
  with_server(() => {
    (north, south) = (new_crew("north"), new_crew("south"))
    (ann, path) = (north.surveyor.client, "/segments/{new_segment(north, "Elm St")}/surveys")
    expect south.surveyor.client.post(path, `{}`).status() == 404
    expect south.surveyor.client.get(path).status() == 404

    move_clock(20h)  // It's March 2 in UTC, and 23:00 on March 1 in Chicago.
    expect ann.post(path, `{}`).text_at("surveyed_on") == "2027-03-01"
    expect ann.post(path, `{"surveyed_on":"2027-03-02"}`).status() == 400
    expect ann.post(path, `{"surveyed_on":"0000-03-01"}`).status() == 400
  })
}

test "a survey may go back to 1900, and no further" {
  with_server_in_january(() => {
    north = north_with(["Elm"])
    id = new_leak(north, 1, 2, "1900-01-01")
    expect admin().get("/leaks/{id}").text_at("deadline") == "1900-01-31"
    expect admin().post("/segments/1/surveys", `{"surveyed_on":"1899-12-31"}`).status() == 400
  })
}

test "of surveys that are entered at once, the latest sets the next date" {
  with_server(() => {
    north = new_crew("north")
    (ann, path) = (north.surveyor.client, "/segments/{new_segment(north, "Elm St")}")
    statuses = tasks.map_index(4, i => {
      ann.post("{path}/surveys", "\{\"surveyed_on\":\"2027-02-0{4 - i}\"}").status()
    })

    expect statuses.all(status => status == 201)
    expect ann.get(path).text_at("schedule.next_survey_on") == "2028-02-04"
  })
}
