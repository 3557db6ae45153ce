import keys
import tasks
import server/scenarios {
  TestClient, anonymous, checkpoint, fill_in_path, kill, move_clock, served_routes, start, wait,
}
import server/test_db
import ./helpers {
  add_person, admin, admin_token, cookie_in, new_cookie, new_crew, new_leak, new_segment, new_token,
  set_usual_grades, test_keys, with_cookie, with_server, with_token,
}

with scenarios
with Keys, keys.KeyChecks = test_keys()

const reports: List<Text> = ["/reports/overdue", "/reports/plan", "/reports/leaks.csv"]

fn opens_reports(client: TestClient) -> Bool {
  reports.all(path => client.get(path).status() == 200)
}

fn is_shut_out(client: TestClient) -> Bool { reports.all(path => client.get(path).status() == 401) }

test "a supervisor's browser reaches the reports and nothing else, until the token ends" {
  with_server(() => {
    id = new_crew("north").supervisor.id
    (token, since) = (new_token(id), checkpoint())
    var browser = anonymous().with_cookies()
    expect browser.get("/reports/overdue").contains(`name="token"`) and browser.path == "/sign-in"
    expect browser.post("/sign-in", "token={token}").contains("End of the report")
    expect browser.get("/reports/leaks.csv").status() == 200
    expect browser.get("/leaks").status() == 401
    expect since.places_reached(token).is_empty()

    _ = admin().delete("/accounts/{id}/token")
    expect browser.get("/reports/overdue").contains(`name="token"`) and browser.path == "/sign-in"
  })
}

test "a browser is signed in for 12 hours" {
  with_server(() => {
    token = new_token(new_crew("north").supervisor.id)
    cookie = anonymous().post("/sign-in", "token={token}", :form).header("set-cookie").lower_ascii()
    expect cookie.contains("max-age=43200") and cookie.contains("httponly")
  })
}

test "no token works as a cookie, and ADMIN_TOKEN can't sign in" {
  with_server(() => {
    north = new_crew("north")
    for token in [new_token(north.surveyor.id), new_token(north.supervisor.id), admin_token] {
      _ = anonymous().post("/sign-in", "token={token}", :form)
      expect is_shut_out(with_cookie(token)) and with_cookie(token).get("/leaks").status() == 401
    }

    expect anonymous().post("/sign-in", "token={admin_token}", :form).status() == 403
  })
}

test "a cookie is new each time, isn't stored or logged, and is no token" {
  with_server(() => {
    set_usual_grades()
    north = new_crew("north")
    _ = new_leak(north, new_segment(north, "Elm St"), 1, "2027-03-01")
    (token, since) = (new_token(north.supervisor.id), checkpoint())
    cookies = [new_cookie(token), new_cookie(token)]
    expect cookies[0] != cookies[1]
    for cookie in cookies {
      expect not cookie.contains(token) and opens_reports(with_cookie(cookie))
      thief = with_token("thief", cookie)
      expect is_shut_out(thief) and thief.post("/leaks/1/repair", `{}`).status() == 401
      expect anonymous().post("/sign-in", "token={cookie}", :form).status() == 403
      expect since.places_reached(cookie).is_empty()
    }
  })
}

// This finds each route by itself, including any that's added later.
test "a cookie opens no route but the reports" {
  with_server(() => {
    token = new_token(add_person("al", "admin").id)
    opened = served_routes().filter(((method, pattern)) => {
      browser = with_cookie(new_cookie(token))
      path = fill_in_path(pattern, ["1"])[0]
      anonymous().call(method, path, `{}`).status() != browser.call(method, path, `{}`).status()
    })

    expect opened.map(route => route.1) == reports
  })
}

test "a session outlasts a restart, and ends 12 hours after signing in, however it's used" {
  with_server(() => {
    token = new_token(new_crew("north").supervisor.id)
    first = with_cookie(new_cookie(token))
    kill()
    start([])
    move_clock(11h + 59m)
    second = with_cookie(new_cookie(token))
    expect opens_reports(first)

    move_clock(1m)
    expect is_shut_out(first) and opens_reports(second)

    // The next sign-in clears away the one that has ended.
    _ = new_cookie(token)
    expect test_db.rows("select 1 from browser_session").size == 2
  })
}

test "a supervisor's sessions end with their token, and nobody else's do" {
  with_server(() => {
    sue = add_person("sue", "supervisor").id
    token = new_token(sue)
    browsers = [with_cookie(new_cookie(token)), with_cookie(new_cookie(token))]
    other = with_cookie(new_cookie(new_token(add_person("al", "supervisor").id)))
    _ = admin().call(each("DELETE", "POST"), "/accounts/{sue}/token", "")
    expect browsers.all(browser => is_shut_out(browser)) and opens_reports(other)

    expect opens_reports(with_cookie(new_cookie(new_token(sue))))
    expect browsers.all(browser => is_shut_out(browser))
  })
}

test "a sign-in just as its token is replaced leaves no session" {
  with_server(() => {
    sue = add_person("sue", "supervisor").id
    token = new_token(sue)
    (reply, _) = simulate(
      only: [],
      () => tasks.all(
        () => anonymous().post("/sign-in", "token={token}", :form),
        () => new_token(sue),
      ),
    )

    expect reply.status() == 403 or is_shut_out(with_cookie(cookie_in(reply)))
  })
}

test "a report isn't sent if the session ends while the request arrives" {
  with_server(() => {
    sue = add_person("sue", "supervisor").id
    browser = with_cookie(new_cookie(new_token(sue)))
    path = reports[each(0, 1, 2)]
    accept = each("*/*", "text/html")
    (reply, _) = tasks.all(
      () => browser.with_header("accept", accept).with_slow_body(1s).call("GET", path, `{}`),
      () => {
        wait(200ms)
        new_token(sue)
      },
    )

    expect if accept == "text/html" { is_sent_to_form(reply) } else { reply.status() == 401 }
  })
}

fn is_sent_to_form(reply: scenarios.Reply) -> Bool {
  reply.status() == 303 and reply.header("location") == "/sign-in"
}

test "signing out ends that browser's session alone, even for a copy of its cookie" {
  with_server(() => {
    token = new_token(add_person("sue", "supervisor").id)
    var browser = anonymous().with_cookies()
    page = browser.post("/sign-in", "token={token}").body
    expect page.contains(`method="post" action="/sign-out"><button>Sign out</button></form>`)
    copied = with_cookie(browser.cookie("token") else panic("it has signed in"))
    second = with_cookie(new_cookie(token))

    // Neither another site nor a bearer token can sign it out.
    expect browser.post_cross_site("/sign-out", "").status() == 403
    expect with_token("sue", token).post("/sign-out", "").status() == 401
    expect opens_reports(copied)

    expect browser.post("/sign-out", "").contains(`name="token"`) and browser.path == "/sign-in"
    expect browser.jar.is_empty() and is_shut_out(copied) and opens_reports(second)

    kill()
    start([])
    expect is_shut_out(copied) and opens_reports(second) and opens_reports(with_token("sue", token))
  })
}

test "a browser that signs in twice has two sessions, and signing out ends only the one it sends" {
  with_server(() => {
    token = new_token(add_person("sue", "supervisor").id)
    first = with_cookie(new_cookie(token))
    second = with_cookie(cookie_in(first.post("/sign-in", "token={token}", :form)))
    expect is_sent_to_form(second.post("/sign-out", ""))
    expect is_shut_out(second) and opens_reports(first)
  })
}

test "signing out leads to the form, even twice at once or with no session" {
  with_server(() => {
    browser = with_cookie(new_cookie(new_token(add_person("sue", "supervisor").id)))
    replies = simulate(only: [], () => tasks.map_index(2, _ => browser.post("/sign-out", "")))
    expect replies.all(reply => is_sent_to_form(reply)) and is_shut_out(browser)
    expect is_sent_to_form(browser.post("/sign-out", ""))
    expect is_sent_to_form(anonymous().post("/sign-out", ""))
  })
}

test "without a session, a request for a report is sent to the form if it names HTML" {
  with_server(() => {
    sue = add_person("sue", "supervisor").id
    ended = new_cookie(new_token(sue))
    token = new_token(sue)
    for client in [anonymous(), with_cookie(ended), with_cookie(token), with_cookie("")] {
      browser = client.with_header("accept", "text/html")
      for path in reports + ["/reports/leaks.csv?text=exact"] {
        expect is_sent_to_form(browser.get(path))
        expect is_sent_to_form(browser.call("HEAD", path, ""))
      }

      expect browser.get("/leaks").status() == 401
      expect is_shut_out(client) and is_shut_out(client.with_header("accept", "*/*"))
    }
  })
}

test "a wrong bearer token gets 401 whatever it accepts, even beside a live session" {
  with_server(() => {
    cookie = new_cookie(new_token(add_person("sue", "supervisor").id))
    for client in [anonymous(), with_cookie(cookie), with_cookie("ended")] {
      wrong = client.with_header("authorization", "Bearer {each("wrong", cookie)}")
      for accept in ["text/html", "*/*"] { expect is_shut_out(wrong.with_header("accept", accept)) }
    }
  })
}

test "a wrong token, or a surveyor's, gets no cookie" {
  with_server(() => {
    for token in ["", "wrong;token", new_token(new_crew("north").surveyor.id)] {
      var browser = anonymous().with_cookies()
      expect browser.post("/sign-in", "token={token}").status() == 403
      expect browser.jar.is_empty()
    }
  })
}

test "a client may try to sign in 60 times in a minute" {
  with_server(() => {
    guesser = anonymous()
    statuses = List.filled_by(62, _ => guesser.post("/sign-in", "token=wrong", :form).status())
    expect statuses == List.filled(60, 403) + [429, 429]
  })
}
