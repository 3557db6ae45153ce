// The limits on what a request may hold.
import json
import keys
import server/scenarios
import ./helpers { admin, elm, months, north_with, test_keys, with_server_in_january }

with scenarios
with Keys, keys.KeyChecks = test_keys()

test "a segment's name has up to 100 characters, and clashes only if it's typed exactly alike" {
  with_server_in_january(() => {
    north = north_with(["Elm"])
    for (name, status) in [
      ("Elm", 409),
      ("elm", 201),
      ("Elm ", 201),
      ("é".repeat(100), 201),
      ("é".repeat(101), 400),
    ] {
      body = json.object().put("name", name).put("crew_id", north.id).put("interval", months(12))
      expect admin().post("/segments", body.finish()).status() == status
    }
  })
}

test "a location has up to 500 characters, and a body up to 65,536 bytes" {
  with_server_in_january(() => {
    (ann, path) = (north_with(["Elm"]).surveyor.client, "/segments/{elm}/surveys")
    for (size, status) in [(500, 201), (501, 400)] {
      body = `{"leaks":[{"grade":2,"location":"` + "é".repeat(size) + `"}]}`
      expect ann.post(path, body).status() == status
    }

    expect ann.post(path, `{}`.pad_end(65_536)).status() == 201
    expect ann.post(path, `{}`.pad_end(65_537)).status() == 413
  })
}
