import keys
import server/scenarios
import ./helpers { add_person, admin, set_grade, test_keys, with_server }

with scenarios
with Keys, keys.KeyChecks = test_keys()

test "an admin sets each grade's interval, and anyone who's signed in can read them" {
  with_server(() => {
    ann = add_person("ann", "surveyor").client
    set_grade(3, 30, :days)
    set_grade(1, 0, :days)
    set_grade(3, 6, :months)
    expect ann.get("/grades").body
      == `[{"number":1,"interval":{"count":0,"unit":"days"}},`
        + `{"number":3,"interval":{"count":6,"unit":"months"}}]`

    expect ann.put("/grades/1", `{"interval":{"count":9,"unit":"days"}}`).status() == 403
    expect admin().put("/grades/1", `{"interval":{"count":-1,"unit":"days"}}`).status() == 400
    expect admin().put("/grades/0", `{"interval":{"count":9,"unit":"days"}}`).status() == 404
  })
}
