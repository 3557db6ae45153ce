// Tests of the whole server: against a plain model of SPEC.md, and for who may reach what.
import time { Date }
import server/access_test { Customer }
import server/request_search
import server/scenarios { TestClient, anonymous, kill, move_clock, start }
import server/two_worlds
import ./helpers {
  add_person, admin, new_crew, new_leak, new_segment, reported_ids, set_grade, set_usual_grades,
  test_keys, with_server,
}

with scenarios
with Keys, keys.KeyChecks = test_keys()

type Level = Int where 1 <= it <= 3
type Days = Int where 0 <= it <= 4
type Which = Int where 0 <= it <= 2

type Action =
  | find(grade: Level, days_ago: Days)
  | regrade(leak: Which, grade: Level, days_ago: Days)
  | repair(leak: Which, days_ago: Days)
  | set_interval(grade: Level, days: Days)
  | pass(days: Days)
  | crash

type Actions = List<Action> where it.size <= 14

// The model counts days from the start of the scene.
data ModelLeak { id: Int, grade: Int, seen: Int, due: Int, is_open: Bool = true }

fn date(day: Int) -> Text {
  "{Date.of(2027, 3, 1)?.plus_days(day) else panic("that's a date")}"
}

test "the server agrees with a plain list of leaks" (actions: Actions) {
  set_time_limit(5m)
  with_server(() => {
    north = new_crew("north")
    (ann, elm) = (north.surveyor.client, new_segment(north, "Elm St"))
    var allowed = [0, 2, 4], today = 0, model = List<ModelLeak>()
    for i, days in allowed { set_grade(i + 1, days, :days) }

    // Every run begins with three leaks, for its visits to go to.
    first: List<Action> = [:find(1, 0), :find(2, 3), :find(3, 3)]
    for action in first + actions {
      match action {
        :find(grade, days_ago) => {
          seen = today - days_ago
          id = new_leak(north, elm, grade, date(seen))
          model.push(ModelLeak { id, grade, seen, due: seen + allowed[grade - 1] })
        }
        :regrade(which, grade, days_ago) => {
          edit leak = model[model.size - 1 - which]
          day = today - days_ago
          body = "\{\"grade\":{grade},\"graded_on\":\"{date(day)}\"}"
          is_taken = leak.is_open and day >= leak.seen
          expect ann.post("/leaks/{leak.id}/regrade", body).status()
            == if is_taken { 200 } else { 409 }
          if is_taken {
            reset = day + allowed[grade - 1]
            if grade < leak.grade and reset < leak.due { leak.due = reset }
            leak.grade = grade
            leak.seen = day
          }
        }
        :repair(which, days_ago) => {
          edit leak = model[model.size - 1 - which]
          body = "\{\"repaired_on\":\"{date(today - days_ago)}\"}"
          is_taken = leak.is_open and today - days_ago >= leak.seen
          expect ann.post("/leaks/{leak.id}/repair", body).status()
            == if is_taken { 200 } else { 409 }
          if is_taken { leak.is_open = false }
        }
        :set_interval(grade, days) => {
          set_grade(grade, days, :days)
          allowed[grade - 1] = days
        }
        :pass(days) => {
          move_clock(24h * days)
          today += days
        }
        :crash => {
          kill()
          start([])
        }
      }

      late = model.filter(leak => leak.is_open and today > leak.due)
      expect reported_ids() == late.sorted_by(leak => (leak.grade, leak.due)).map(leak => leak.id)

      listed = ann.get("/leaks")
      for i, leak in model {
        expect listed.text_at("items.{i}.deadline") == date(leak.due)
        expect listed.json_at("items.{i}.is_overdue") == "{late.has(leak)}"
      }
    }
  })
}

fn set_up_crew(name: Str) -> Customer {
  set_usual_grades()
  crew = new_crew(name)
  surveyor = crew.surveyor.client
  segment = new_segment(crew, "{name} street")
  for _ in 0..2 {
    id = new_leak(crew, segment, 3, "2026-01-10", at: "by {name}'s house")
    _ = surveyor.post("/leaks/{id}/regrade", `{"grade":2}`)
  }

  repaired = new_leak(crew, segment, 1, "2027-01-10")
  _ = surveyor.post("/leaks/{repaired}/repair", `{"repaired_on":"2027-01-10"}`)
  _ = admin().patch("/accounts/{crew.surveyor.id}", "\{\"crew_id\":{crew.id}}")
  spare = add_person("{name}-spare", "surveyor", crew.id)
  Customer {
    people: [surveyor],
    leavers: [
      (spare.client, admin().new_request("PATCH", "/accounts/{spare.id}", `{"crew_id":null}`)),
    ],
    staff: [admin(), crew.supervisor.client],
    staff_only: [
      "/accounts/*",
      "/reports/*",
      "POST /crews",
      "PATCH /crews/:id",
      "PUT /grades/:number",
      "POST /segments",
      "PATCH DELETE /segments/:id",
    ],
    refused: [
      (crew.supervisor.client, "/accounts/*"),
      (crew.supervisor.client, "POST PATCH PUT /crews/* /grades/*"),
    ],
  }
}

// This finds each route by itself, including any that's added later, and fails if one crew's
// surveyor can see or change another's data.
test "each route keeps crews apart" {
  set_time_limit(5m)
  access_test.run(with_server, set_up_crew, [
    :shared("GET /grades"),
    :shared("GET /crews"),
    :shared("GET /sign-in"),
    :shared_input("POST /sign-in", "token"),  // A token signs in whoever has it.
  ])
}

// North's surveyor makes the secret, on segment 1, where leak 1 is open. It's kept from South's
// surveyor, from one with no crew, and from a stranger.
fn keep_from_other_crews(make_secret: fn(edit two_worlds.Worlds, TestClient, [TestClient])) {
  two_worlds.run(with_server, worlds => {
    set_usual_grades()
    (north, south) = (new_crew("north"), new_crew("south"))
    _ = new_leak(north, new_segment(north, "Elm St"), 3, "2027-01-10")
    _ = new_leak(south, new_segment(south, "Oak St"), 3, "2027-01-10")
    outsiders = [south.surveyor.client, add_person("newcomer", "surveyor").client, anonymous()]
    make_secret(edit worlds, north.surveyor.client, outsiders)
    for outsider in outsiders { _ = outsider.post("/leaks/1/regrade", `{"grade":2}`) }
    worlds.also_get([
      "/leaks?limit=1",
      "/leaks?segment_id=1&open=false",
      "/segments?crew_id=1&due_by=2028-02-01",
    ])
  })
}

// Ids are numbered across all crews, so both worlds record as many surveys and leaks.
test "no other crew can tell what a survey found, or when" {
  set_time_limit(5m)
  keep_from_other_crews((worlds, ann, outsiders) => {
    path = "/segments/1/surveys"
    _ = worlds.secretly_either(
      owner: ann,
      outsiders: outsiders,
      () => ann.post(
        path,
        `{"surveyed_on":"2026-01-01","leaks":[{"grade":1,"location":"school"}]}`,
      ),
      () => ann.post(path, `{"leaks":[{"grade":3,"location":"field"}]}`),
    )
  })
}

test "no other crew can tell whether a leak was repaired or got worse" {
  set_time_limit(5m)
  keep_from_other_crews((worlds, ann, outsiders) => {
    _ = worlds.secretly_either(
      owner: ann,
      outsiders: outsiders,
      () => ann.post("/leaks/1/repair", `{}`),
      () => ann.post("/leaks/1/regrade", `{"grade":1}`),
    )
  })
}

// A write that breaks one of the database's rules gets a 500, so this also looks for a fair request
// that they'd refuse. It has just four seeds, since all 128 take too long on Postgres.
test "no run of requests breaks a rule or gets a 500" {
  set_time_limit(5m)
  request_search.run(with_server, each(0, 1, 2, 3), set_up_crew, requests: 500)
}
