// Tests of the whole server: against a plain model of SPEC.md, and for who may reach what.
import time { Date }
import server/access_test { Customer }
import server/scenarios { kill, move_clock, start }
import ./helpers {
  add_person, admin, new_crew, new_leak, new_segment, reported_ids, set_grade, set_usual_grades,
  test_keys, with_server,
}

with scenarios
with Keys, keys.KeyChecks = test_keys()

type Level = Int where 1 <= it <= 3
type Days = Int where 0 <= it <= 4
type Which = Int where 0 <= it <= 2

type Action =
  | find(grade: Level, days_ago: Days)
  | regrade(leak: Which, grade: Level, days_ago: Days)
  | repair(leak: Which, days_ago: Days)
  | set_interval(grade: Level, days: Days)
  | pass(days: Days)
  | crash

type Actions = List<Action> where it.size <= 14

// The model counts days from the start of the scene.
data ModelLeak { id: Int, grade: Int, seen: Int, due: Int, is_open: Bool = true }

fn date(day: Int) -> Text {
  "{Date.of(2027, 3, 1)?.plus_days(day) else panic("that's a date")}"
}

test "the server agrees with a plain list of leaks" (actions: Actions) {
  set_time_limit(5m)
  with_server(() => {
    north = new_crew("north")
    (ann, elm) = (north.surveyor.client, new_segment(north, "Elm St"))
    var allowed = [0, 2, 4], today = 0, model = List<ModelLeak>()
    for i, days in allowed { set_grade(i + 1, days, :days) }

    // Every run begins with three leaks, for its visits to go to.
    first: List<Action> = [:find(1, 0), :find(2, 3), :find(3, 3)]
    for action in first + actions {
      match action {
        :find(grade, days_ago) => {
          seen = today - days_ago
          id = new_leak(north, elm, grade, date(seen))
          model.push(ModelLeak { id, grade, seen, due: seen + allowed[grade - 1] })
        }
        :regrade(which, grade, days_ago) => {
          edit leak = model[model.size - 1 - which]
          day = today - days_ago
          body = "\{\"grade\":{grade},\"graded_on\":\"{date(day)}\"}"
          is_taken = leak.is_open and day >= leak.seen
          expect ann.post("/leaks/{leak.id}/regrade", body).status()
            == if is_taken { 200 } else { 409 }
          if is_taken {
            reset = day + allowed[grade - 1]
            if grade < leak.grade and reset < leak.due { leak.due = reset }
            leak.grade = grade
            leak.seen = day
          }
        }
        :repair(which, days_ago) => {
          edit leak = model[model.size - 1 - which]
          body = "\{\"repaired_on\":\"{date(today - days_ago)}\"}"
          is_taken = leak.is_open and today - days_ago >= leak.seen
          expect ann.post("/leaks/{leak.id}/repair", body).status()
            == if is_taken { 200 } else { 409 }
          if is_taken { leak.is_open = false }
        }
        :set_interval(grade, days) => {
          set_grade(grade, days, :days)
          allowed[grade - 1] = days
        }
        :pass(days) => {
          move_clock(24h * days)
          today += days
        }
        :crash => {
          kill()
          start([])
        }
      }

      late = model.filter(leak => leak.is_open and today > leak.due)
      expect reported_ids() == late.sorted_by(leak => (leak.grade, leak.due)).map(leak => leak.id)

      listed = ann.get("/leaks")
      for i, leak in model {
        expect listed.text_at("items.{i}.deadline") == date(leak.due)
        expect listed.json_at("items.{i}.is_overdue") == "{late.has(leak)}"
      }
    }
  })
}

fn set_up_crew(name: Str) -> Customer {
  set_usual_grades()
  crew = new_crew(name)
  surveyor = crew.surveyor.client
  segment = new_segment(crew, "{name} street")
  for _ in 0..2 {
    id = new_leak(crew, segment, 3, "2026-01-10", at: "by {name}'s house")
    _ = surveyor.post("/leaks/{id}/regrade", `{"grade":2}`)
  }

  repaired = new_leak(crew, segment, 1, "2027-01-10")
  _ = surveyor.post("/leaks/{repaired}/repair", `{"repaired_on":"2027-01-10"}`)
  _ = admin().patch("/accounts/{crew.surveyor.id}", "\{\"crew_id\":{crew.id}}")
  spare = add_person("{name}-spare", "surveyor", crew.id)
  Customer {
    people: [surveyor],
    leavers: [
      (spare.client, admin().new_request("PATCH", "/accounts/{spare.id}", `{"crew_id":null}`)),
    ],
    staff: [admin(), crew.supervisor.client],
    staff_only: [
      "/accounts/*",
      "/reports/*",
      "POST /crews",
      "PATCH /crews/:id",
      "PUT /grades/:number",
      "POST /segments",
      "PATCH DELETE /segments/:id",
    ],
    refused: [
      (crew.supervisor.client, "/accounts/*"),
      (crew.supervisor.client, "POST PATCH PUT /crews/* /grades/*"),
    ],
  }
}

// This finds each route by itself, including any that's added later, and fails if one crew's
// surveyor can see or change another's data.
test "each route keeps crews apart" {
  set_time_limit(5m)
  access_test.run(with_server, set_up_crew, [
    :shared("GET /grades"),
    :shared("GET /crews"),
    :shared("GET /sign-in"),
    :shared_input("POST /sign-in", "token"),  // A token signs in whoever has it.
  ])
}
