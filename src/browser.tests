import keys
import server/scenarios { anonymous, checkpoint }
import ./helpers { admin, admin_token, new_crew, test_keys, with_server }

with scenarios
with Keys, keys.KeyChecks = test_keys()

fn new_token(id: Int) -> Text { admin().post("/accounts/{id}/token", "").text_at("token") }

test "a supervisor's browser reaches the reports and nothing else, until the token ends" {
  with_server(() => {
    id = new_crew("north").supervisor.id
    (token, since) = (new_token(id), checkpoint())
    var browser = anonymous().with_cookies()
    expect browser.get("/reports/overdue").status() == 401
    expect browser.get("/sign-in").contains(`name="token"`)
    expect browser.post("/sign-in", "token={token}").contains("End of the report")
    expect browser.get("/reports/leaks.csv").status() == 200
    expect browser.get("/leaks").status() == 401
    expect since.places_reached(token).is_empty()

    _ = admin().delete("/accounts/{id}/token")
    expect browser.get("/reports/overdue").status() == 401
  })
}

test "a browser is signed in for 12 hours" {
  with_server(() => {
    token = new_token(new_crew("north").supervisor.id)
    cookie = anonymous().post("/sign-in", "token={token}", :form).header("set-cookie").lower_ascii()
    expect cookie.contains("max-age=43200") and cookie.contains("httponly")
  })
}

test "ADMIN_TOKEN doesn't work in a browser, and a surveyor's cookie reaches nothing" {
  with_server(() => {
    surveyors = new_token(new_crew("north").surveyor.id)
    browser = anonymous().with_header("cookie", "token={surveyors}")
    expect browser.get("/reports/overdue").status() == 403
    expect browser.get("/leaks").status() == 401

    expect anonymous().post("/sign-in", "token={admin_token}", :form).status() == 403
    expect anonymous().with_header("cookie", "token={admin_token}").get("/reports/overdue").status()
      == 401
  })
}

test "a wrong token, or a surveyor's, gets no cookie" {
  with_server(() => {
    for token in ["", "wrong;token", new_token(new_crew("north").surveyor.id)] {
      var browser = anonymous().with_cookies()
      expect browser.post("/sign-in", "token={token}").status() == 403
      expect browser.jar.is_empty()
    }
  })
}
