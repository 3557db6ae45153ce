import keys
import tasks
import server/scenarios { anonymous, wait }
import server/test_db
import ./helpers { Person, add_person, admin, test_keys, with_server, with_token }

with scenarios
with Keys, keys.KeyChecks = test_keys()

test "an admin adds accounts, and a supervisor's needs an address to mail" {
  with_server(() => {
    ann = `{"name":"ann","role":"surveyor"}`
    expect anonymous().post("/accounts", ann).status() == 401
    expect admin().post("/accounts", ann).body == `{"id":2,"name":"ann","role":"surveyor"}`

    for sue in [
      `{"name":"sue","role":"supervisor"}`,
      `{"name":"sue","role":"supervisor","email":"sue"}`,
    ] {
      refused = admin().post("/accounts", sue)
      expect refused.status() == 400 and refused.text_at("field") == "email"
    }
  })
}

test "a supervisor's address can be changed, but not removed" {
  with_server(() => {
    path = "/accounts/{add_person("sue", "supervisor").id}"
    expect admin().patch(path, `{"email":"s@gas.example"}`).text_at("name") == "sue"
    expect admin().patch(path, `{"email":null}`).status() == 400
    expect admin().patch(path, `{"role":"admin"}`).status() == 400
    expect admin().get("/accounts").text_at("items.1.email") == "s@gas.example"
  })
}

test "only admins hand out tokens, and a token ends when it's replaced or revoked" {
  with_server(() => {
    (sue, al) = (add_person("sue", "supervisor"), add_person("al", "admin"))
    path = "/accounts/{al.id}/token"
    expect sue.client.post(path, "").status() == 403

    renewed = with_token("al", al.client.post(path, "").text_at("token"))
    expect al.client.get("/accounts").status() == 401 and renewed.get("/accounts").status() == 200
    expect admin().delete(path).status() == 204
    expect renewed.get("/accounts").status() == 401
  })
}

test "an admin whose token is revoked while their request arrives can't get a new one" {
  with_server(() => {
    al = add_person("al", "admin")
    path = "/accounts/{al.id}/token"
    (renewal, revocation) = tasks.all(
      () => al.client.with_slow_body(2s).post(path, `{}`),
      () => {
        wait(1s)
        admin().delete(path)
      },
    )

    expect revocation.status() == 204 and renewal.status() == 401
    expect test_db.rows("select id from account where token_hash is not null").is_empty()
  })
}

test "an admin who renews their token just as it's revoked is left with none" {
  with_server(() => {
    al = add_person("al", "admin")
    path = "/accounts/{al.id}/token"
    (renewal, revocation) = simulate(
      only: [],
      () => tasks.all(() => al.client.post(path, ""), () => admin().delete(path)),
    )
    expect revocation.status() == 204 and renewal.status() is 201 | 401
    expect test_db.rows("select id from account where token_hash is not null").is_empty()
  })
}

test "an admin who tries to revoke ADMIN_TOKEN is told that it's a setting" {
  with_server(() => {
    refused = add_person("al", "admin").client.delete("/accounts/1/token")
    expect refused.status() == 409 and refused.text_at("error").contains("ADMIN_TOKEN")
  })
}

test "for any account, the reply says truly whether its token has ended" {
  with_server(() => {
    method = each("DELETE", "POST")
    al = add_person("al", "admin")
    people =
      [Person { id: 1, client: admin() }] + Role.all.map(role => add_person(role.name, role.name))
    for person in people {
      is_reported_ended = al.client.call(method, "/accounts/{person.id}/token", "").status() < 300
      expect person.client.get("/grades").status() == if is_reported_ended { 401 } else { 200 }
      expect is_reported_ended or person.id == 1
    }
  })
}
