// Tests of every route at once, for who may reach what.
import tasks
import server/access_test { Customer }
import server/request_search
import server/scenarios { TestClient, anonymous, fill_in_path, served_routes, wait }
import server/two_worlds
import ./helpers {
  add_person, admin, new_crew, new_leak, new_segment, set_usual_grades, test_keys, with_server,
}

with scenarios
with Keys, keys.KeyChecks = test_keys()

fn set_up_crew(name: Str) -> Customer {
  set_usual_grades()
  crew = new_crew(name)
  surveyor = crew.surveyor.client
  segment = new_segment(crew, "{name} street")
  for _ in 0..2 {
    id = new_leak(crew, segment, 3, "2026-01-10", at: "by {name}'s house")
    _ = surveyor.post("/leaks/{id}/regrade", `{"grade":2}`)
  }

  repaired = new_leak(crew, segment, 1, "2027-01-10")
  recheck = "\{\"leak_id\":{repaired - 1},\"grade\":2}"
  _ = surveyor.post("/segments/{segment}/surveys", "\{\"rechecks\":[{recheck}]}")
  _ = surveyor.post("/leaks/{repaired}/repair", `{"repaired_on":"2027-01-10"}`)
  slip = surveyor.post("/segments/{segment}/surveys", `{}`).int_at("id")
  _ = crew.supervisor.client.delete("/segments/{segment}/surveys/{slip}")
  _ = admin().patch("/accounts/{crew.surveyor.id}", "\{\"crew_id\":{crew.id}}")
  spare = add_person("{name}-spare", "surveyor", crew.id)
  Customer {
    people: [surveyor],
    leavers: [
      (spare.client, admin().new_request("PATCH", "/accounts/{spare.id}", `{"crew_id":null}`)),
    ],
    staff: [admin(), crew.supervisor.client],
    staff_only: [
      "/accounts/*",
      "/reports/*",
      "POST /crews",
      "PATCH /crews/:id",
      "PUT /grades/:number",
      "POST /segments",
      "PATCH DELETE /segments/:id",
      "DELETE /segments/:id/surveys/:survey_id",
    ],
    refused: [
      (crew.supervisor.client, "/accounts/*"),
      (crew.supervisor.client, "POST PATCH PUT /crews/* /grades/*"),
    ],
  }
}

// This finds each route by itself, including any that's added later, and fails if one crew's
// surveyor can see or change another's data.
test "each route keeps crews apart" {
  set_time_limit(5m)
  access_test.run(with_server, set_up_crew, [
    :shared("GET /grades"),
    :shared("GET /crews"),
    :shared("GET /sign-in"),
    :shared_input("POST /sign-in", "token"),  // A token signs in whoever has it.
    :untested("POST /sign-out"),  // No surveyor has a session, so browser.tests has this.
  ])
}

// North's surveyor makes the secret, on segment 1, where leak 1 is open. It's kept from South's
// surveyor, from one with no crew, and from a stranger.
fn keep_from_other_crews(make_secret: fn(edit two_worlds.Worlds, TestClient, [TestClient])) {
  two_worlds.run(with_server, worlds => {
    set_usual_grades()
    (north, south) = (new_crew("north"), new_crew("south"))
    _ = new_leak(north, new_segment(north, "Elm St"), 3, "2027-01-10")
    _ = new_leak(south, new_segment(south, "Oak St"), 3, "2027-01-10")
    outsiders = [south.surveyor.client, add_person("newcomer", "surveyor").client, anonymous()]
    make_secret(edit worlds, north.surveyor.client, outsiders)
    for outsider in outsiders { _ = outsider.post("/leaks/1/regrade", `{"grade":2}`) }
    worlds.also_get([
      "/leaks?limit=1",
      "/leaks?segment_id=1&open=false",
      "/segments?crew_id=1&due_by=2028-02-01",
      "/plan?crew_id=1&through=2030-01-01",
    ])
  })
}

// Ids are numbered across all crews, so both worlds record as many surveys and leaks.
test "no other crew can tell what a survey found, or when" {
  set_time_limit(5m)
  keep_from_other_crews((worlds, ann, outsiders) => {
    path = "/segments/1/surveys"
    _ = worlds.secretly_either(
      owner: ann,
      outsiders: outsiders,
      () => ann.post(
        path,
        `{"surveyed_on":"2026-01-01","leaks":[{"grade":1,"location":"school"}]}`,
      ),
      () => ann.post(path, `{"leaks":[{"grade":3,"location":"field"}]}`),
    )
  })
}

test "no other crew can tell whether a leak was repaired or got worse" {
  set_time_limit(5m)
  keep_from_other_crews((worlds, ann, outsiders) => {
    _ = worlds.secretly_either(
      owner: ann,
      outsiders: outsiders,
      () => ann.post("/leaks/1/repair", `{}`),
      () => ann.post("/leaks/1/regrade", `{"grade":1}`),
    )
  })
}

// A write that breaks one of the database's rules gets a 500, so this also looks for a fair request
// that they'd refuse. It has just four seeds, since all 128 take too long on Postgres.
test "no run of requests breaks a rule or gets a 500" {
  set_time_limit(5m)
  request_search.run(with_server, each(0, 1, 2, 3), set_up_crew, requests: 500)
}

const public_paths: List<Text> = ["/sign-in", "/healthz"]

// This also finds each route by itself. The token is revoked or replaced after the server has seen
// it, and before it has the rest of the request.
test "no route acts on a token that has ended, even for a request that had begun" {
  with_server(() => {
    (ending, query) = (each("DELETE", "POST"), each("", "?unknown=1"))
    _ = set_up_crew("north")
    routes = served_routes().filter(((_, pattern)) => not public_paths.has(pattern))
    unguarded = routes.filter(((method, pattern)) => {
      al = add_person("al", "admin")
      path = fill_in_path(pattern, ["1"])[0]
      (reply, _) = tasks.all(
        () => al.client.with_slow_body(1s).call(method, "{path}{query}", `{}`),
        () => {
          wait(200ms)
          expect admin().call(ending, "/accounts/{al.id}/token", "").status() is 201 | 204
        },
      )

      reply.status() != 401
    })

    expect not routes.is_empty() and unguarded == []
  })
}
