import keys
import server/scenarios { anonymous }
import ./helpers { admin, test_keys, with_server }

with scenarios
with Keys, keys.KeyChecks = test_keys()

test "an admin adds accounts, and a supervisor's needs an address to mail" {
  with_server(() => {
    ann = `{"name":"ann","role":"surveyor"}`
    expect anonymous().post("/accounts", ann).status() == 401
    expect admin().post("/accounts", ann).body == `{"id":2,"name":"ann","role":"surveyor"}`

    for sue in [
      `{"name":"sue","role":"supervisor"}`,
      `{"name":"sue","role":"supervisor","email":"sue"}`,
    ] {
      refused = admin().post("/accounts", sue)
      expect refused.status() == 400 and refused.text_at("field") == "email"
    }
  })
}
