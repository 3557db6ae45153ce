import keys
import server/scenarios
import ./helpers { new_crew, new_segment, test_keys, with_server }

with scenarios
with Keys, keys.KeyChecks = test_keys()

test "a surveyor sees the segments that are assigned to their crew" {
  with_server(() => {
    (north, south) = (new_crew("north"), new_crew("south"))
    (ann, bo, sue) = (north.surveyor.client, south.surveyor.client, north.supervisor.client)
    path = "/segments/{new_segment(north, "Elm St")}"
    expect ann.get(path).text_at("name") == "Elm St" and bo.get(path).status() == 404
    expect bo.get("/segments").int_at("items.size") == 0
    expect south.supervisor.client.get("/segments").int_at("items.size") == 1
    expect sue.get("/segments?crew_id={south.id}").int_at("items.size") == 0

    to_south = "\{\"crew_id\":{south.id}}"
    expect ann.patch(path, to_south).status() == 403 and ann.delete(path).status() == 403
    expect sue.patch(path, to_south).status() == 200
    expect ann.get(path).status() == 404 and bo.get(path).status() == 200
    expect sue.delete(path).status() == 204 and sue.get(path).status() == 404
  })
}

test "a segment needs a name of its own, a crew, and an interval of at least a day" {
  with_server(() => {
    north = new_crew("north")
    (sue, path) = (north.supervisor.client, "/segments/{new_segment(north, "Elm St")}")
    _ = new_segment(north, "Oak St")
    expect sue.patch(path, `{"name":"Oak St"}`).status() == 409
    expect sue.patch(path, `{"crew_id":99}`).status() == 400
    expect sue.patch(path, `{"interval":{"count":0,"unit":"days"}}`).status() == 400
  })
}
