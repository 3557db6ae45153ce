import keys
import server/scenarios
import ./helpers { add_person, admin, new_crew, test_keys, with_server }

with scenarios
with Keys, keys.KeyChecks = test_keys()

test "a crew has a name of its own, and only a supervisor can lead it" {
  with_server(() => {
    north = new_crew("north")
    (path, sam) = ("/crews/{north.id}", add_person("sam", "supervisor"))
    expect admin().post("/crews", `{"name":"north","supervisor_id":2}`).status() == 409
    expect admin().post("/crews", `{"name":"south","supervisor_id":1}`).status() == 400
    expect admin().patch(path, "\{\"supervisor_id\":{north.surveyor.id}}").status() == 400
    expect admin().patch(path, "\{\"supervisor_id\":{sam.id}}").status() == 200
    expect sam.client.get("/crews").int_at("items.0.supervisor_id") == sam.id
  })
}

test "only a surveyor joins a crew, and only one that exists" {
  with_server(() => {
    north = new_crew("north")
    path = "/accounts/{north.surveyor.id}"
    expect admin().patch(path, `{"name":"Ann"}`).int_at("crew_id") == north.id
    expect admin().patch(path, `{"crew_id":99}`).status() == 400
    expect admin().patch(path, `{"crew_id":null}`).status() == 200
    expect admin().patch("/accounts/{north.supervisor.id}", `{"crew_id":1}`).status() == 400
  })
}
