// Query options that a route doesn't know.
import keys
import server/scenarios { anonymous }
import ./helpers {
  TestCrew, admin, all_records, new_crew, new_leak, new_segment, test_keys, with_server_in_january,
}

with scenarios
with Keys, keys.KeyChecks = test_keys()

// Leak 1 is open, on segment 1.
fn with_a_leak(scene: fn(TestCrew)) {
  with_server_in_january(() => {
    north = new_crew("North")
    expect new_leak(north, new_segment(north, "Elm"), 3, "2026-10-01") == 1
    scene(north)
  })
}

fn is_refused_for(option: Str, reply: scenarios.Reply) -> Bool {
  reply.status() == 400 and reply.contains("\"field\":\"{option}\"")
}

test "work whose day is in the address is refused, and not saved for today" {
  with_a_leak(north => {
    (ann, before) = (north.surveyor.client, all_records())
    regrade = ann.post("/leaks/1/regrade?graded_on=2026-11-05", `{"grade":2}`)
    expect is_refused_for("graded_on", regrade)
    expect is_refused_for("repaired_on", ann.post("/leaks/1/repair?repaired_on=2027-01-06", `{}`))
    survey = ann.post("/segments/1/surveys?surveyed_on=2026-11-05", `{}`)
    expect is_refused_for("surveyed_on", survey)
    expect all_records() == before and ann.get("/leaks/1").text_at("deadline") == "2027-04-01"
  })
}

test "a report or a list refuses an option that it doesn't know, once its caller is let in" {
  with_a_leak(north => {
    sue = north.supervisor.client
    expect is_refused_for("year", sue.get("/reports/leaks.csv?year=2020"))
    expect is_refused_for("Text", sue.get("/reports/leaks.csv?Text=exact"))
    expect is_refused_for("crew_id", sue.get("/reports/overdue?crew_id=2"))
    expect is_refused_for("crew_id", sue.get("/leaks?crew_id=2"))
    expect sue.get("/reports/leaks.csv?text=exact").status() == 200
    expect sue.get("/leaks?segment_id=1&open=true&limit=5").status() == 200

    expect anonymous().get("/leaks?crew_id=2").status() == 401
    expect anonymous().get("/healthz?x=1").status() == 200
    expect north.surveyor.client.get("/reports/overdue?crew_id=2").status() == 403
  })
}
