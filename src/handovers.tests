// What follows when a segment or a surveyor goes to another crew.
import keys
import tasks
import server/scenarios { TestClient, checkpoint, move_clock }
import ./helpers {
  TestCrew, add_person, admin, ids_in, new_crew, new_leak, new_segment, overdue_lines_of_mail,
  reported_ids, set_usual_grades, test_keys, until_six, with_server,
}

with scenarios
with Keys, keys.KeyChecks = test_keys()

// North has Elm St, which is segment 1. On it, leak 1 is overdue and leak 2 is repaired. It also
// has Ash St, where leak 3 is overdue. South has nothing.
fn two_crews() -> (TestCrew, TestCrew) {
  set_usual_grades()
  (north, south) = (new_crew("north"), new_crew("south"))
  (elm, ash) = (new_segment(north, "Elm St"), new_segment(north, "Ash St"))
  for segment in [elm, elm, ash] { _ = new_leak(north, segment, 2, "2027-01-10") }
  expect north.surveyor.client.post("/leaks/1/regrade", `{"grade":2}`).status() == 200
  expect north.surveyor.client.post("/leaks/2/repair", `{}`).status() == 200
  (north, south)
}

fn give(path: Str, crew_id: Int?) {
  body = if crew_id is some(id) { "\{\"crew_id\":{id}}" } else { `{"crew_id":null}` }
  expect admin().patch(path, body).status() == 200
}

const reads_of_elm: List<Text> = [
  "/segments/1", "/segments/1/surveys", "/leaks/1", "/leaks/1/visits", "/leaks/2",
  "/leaks/2/visits",
]

fn expect_no_way_to_elm(client: TestClient) {
  filing = admin().get("/reports/leaks.csv").body
  for path in reads_of_elm { expect client.get(path).status() == 404 }
  expect ids_in(client.get("/leaks?segment_id=1")).is_empty()
  expect client.post("/segments/1/surveys", `{"leaks":[{"grade":1,"location":"x"}]}`).status()
    == 404

  // A 409 for leak 2 would give away that it's repaired.
  for id in [1, 2] {
    expect client.post("/leaks/{id}/regrade", `{"grade":1}`).status() == 404
    expect client.post("/leaks/{id}/repair", `{}`).status() == 404
  }

  expect admin().get("/reports/leaks.csv").body == filing
}

fn expect_use_of_elm(client: TestClient) {
  for path in reads_of_elm { expect client.get(path).body == admin().get(path).body }
  expect client.post("/segments/1/surveys", `{}`).status() == 201
  expect client.post("/leaks/1/regrade", `{"grade":2}`).status() == 200
}

test "a segment's leaks go with it, in the report, the filing and the mail" {
  with_server(() => {
    (_, south) = two_crews()
    give("/segments/1", south.id)

    expect reported_ids() == [1, 3]
    report = admin().get("/reports/overdue").body.replace("\n", "")
    expect report.contains("<td>south</td><td>Elm St</td>")
      and report.contains("<td>north</td><td>Ash St</td>")
    expect admin().get("/reports/leaks.csv").body.lines()[1..] == [
      "1,Elm St,south,No. 5,2027-01-10,2,2027-03-01,2,2027-02-09,,overdue",
      "2,Elm St,south,No. 5,2027-01-10,2,2027-01-10,2,2027-02-09,2027-03-01,repaired",
      "3,Ash St,north,No. 5,2027-01-10,2,2027-01-10,2,2027-02-09,,overdue",
    ]

    since = checkpoint()
    move_clock(until_six)
    for (crew, leak, street) in [("north", 3, "Ash St"), ("south", 1, "Elm St")] {
      expect overdue_lines_of_mail(since, crew) == [
        "Your crews have 1 overdue leak on 2027-03-01.",
        "",
        "{crew}: 1 of grade 2",
        "",
        "Worst first:",
        "Leak {leak}, grade 2, due 2027-02-09: {street}, No. 5 ({crew})",
      ]
    }
  })
}

test "a crew that loses a segment loses all that it recorded there, and the new crew has it" {
  with_server(() => {
    (north, south) = two_crews()
    (ann, bo) = (north.surveyor.client, south.surveyor.client)
    expect_no_way_to_elm(bo)

    give("/segments/1", south.id)
    expect_no_way_to_elm(ann)
    expect ids_in(ann.get("/segments")) == [2] and ids_in(ann.get("/leaks")) == [3]
    expect ids_in(ann.get("/segments?crew_id={south.id}")).is_empty()
    expect ids_in(bo.get("/segments")) == [1] and ids_in(bo.get("/leaks")) == [1, 2]
    expect_use_of_elm(bo)
  })
}

test "a surveyor who moves has the new crew's work at once, and none of the old one's" {
  with_server(() => {
    (north, south) = two_crews()
    oak_leak = new_leak(south, new_segment(south, "Oak St"), 1, "2027-03-01")
    (ann, bo) = (north.surveyor, south.surveyor)
    give("/accounts/{ann.id}", south.id)
    give("/accounts/{bo.id}", north.id)

    expect_no_way_to_elm(ann.client)
    expect ids_in(ann.client.get("/segments")) == [3]
      and ids_in(ann.client.get("/leaks")) == [oak_leak]
    expect ann.client.post("/leaks/{oak_leak}/repair", `{}`).status() == 200
    expect bo.client.get("/leaks/1/visits").int_at("items.0.visited_by") == ann.id
    expect_use_of_elm(bo.client)
  })
}

test "a surveyor with no crew reaches nothing, until they join one" {
  with_server(() => {
    (north, _) = two_crews()
    give("/accounts/{north.surveyor.id}", none)
    for person in [north.surveyor, add_person("newcomer", "surveyor")] {
      expect_no_way_to_elm(person.client)
      expect ids_in(person.client.get("/segments")).is_empty()
      expect ids_in(person.client.get("/leaks")).is_empty()

      give("/accounts/{person.id}", north.id)
      expect_use_of_elm(person.client)
    }
  })
}

test "a write that's sent again after a handover shows nothing newer, and changes nothing" {
  with_server(() => {
    (north, south) = two_crews()
    ann = north.surveyor.client.with_header("idempotency-key", "k")
    first = ann.post("/leaks/1/regrade", `{"grade":3}`)
    give("/segments/1", south.id)
    expect south.surveyor.client.post("/leaks/1/regrade", `{"grade":1}`).status() == 200

    expect ann.post("/leaks/1/regrade", `{"grade":3}`).body == first.body
    expect admin().get("/leaks/1").int_at("grade") == 1
  })
}

test "a survey, a handover and new intervals at the same time leave dates that agree" {
  with_server(() => {
    (north, south) = two_crews()
    survey = `{"leaks":[{"grade":2,"location":"x"}]}`
    moved = "\{\"crew_id\":{south.id},\"interval\":\{\"count\":10,\"unit\":\"days\"}}"
    calls = [
      north.surveyor.client.new_request("POST", "/segments/1/surveys", survey),
      admin().new_request("PATCH", "/segments/1", moved),
      admin().new_request("PUT", "/grades/2", `{"interval":{"count":1,"unit":"days"}}`),
    ]

    statuses = simulate(only: [], () => tasks.map_index(3, i => calls[i].send().status()))
    expect statuses[1..] == [200, 200]
    (segment, leaks) = (admin().get("/segments/1"), admin().get("/leaks?segment_id=1"))
    expect segment.int_at("crew_id") == south.id
    if statuses[0] == 201 {
      expect segment.text_at("schedule.next_survey_on") == "2027-03-11"
      expect leaks.text_at("items.2.deadline") is "2027-03-31" | "2027-03-02"
    } else {
      expect statuses[0] == 404 and leaks.int_at("items.size") == 2
      expect segment.text_at("schedule.next_survey_on") == "2027-01-20"
    }
  })
}
