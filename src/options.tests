// Query options that a route doesn't know.
import json
import keys
import url
import server/scenarios { anonymous, fill_in_path, served_routes }
import server/test_db
import ./helpers {
  admin, all_records, new_token, test_keys, with_mild_leak, with_server_in_january, with_token,
}

with scenarios
with Keys, keys.KeyChecks = test_keys()

// The refusal of `?=1` has no field, since that option has no name.
fn is_refused_for(option: Str, reply: scenarios.Reply) -> Bool {
  reply.status() == 400 and (json.parse(reply.body).at("field").opt_text() else "") == option
}

test "work whose day is in the address is refused, and not saved for today" {
  with_mild_leak(north => {
    (ann, before) = (north.surveyor.client, all_records())
    regrade = ann.post("/leaks/1/regrade?graded_on=2027-02-05", `{"grade":2}`)
    expect is_refused_for("graded_on", regrade)
    expect is_refused_for("repaired_on", ann.post("/leaks/1/repair?repaired_on=2027-02-28", `{}`))
    survey = ann.post("/segments/1/surveys?surveyed_on=2027-02-05", `{}`)
    expect is_refused_for("surveyed_on", survey)
    expect all_records() == before and ann.get("/leaks/1").text_at("deadline") == "2027-07-10"
  })
}

test "a report or a list refuses an option that it doesn't know, once its caller is let in" {
  with_mild_leak(north => {
    sue = north.supervisor.client
    expect is_refused_for("year", sue.get("/reports/leaks.csv?year=2020"))
    expect is_refused_for("Text", sue.get("/reports/leaks.csv?Text=exact"))
    expect is_refused_for("crew_id", sue.get("/reports/overdue?crew_id=2"))
    expect is_refused_for("crew_id", sue.get("/leaks?crew_id=2"))
    expect sue.get("/reports/leaks.csv?text=exact").status() == 200
    expect sue.get("/leaks?segment_id=1&open=true&limit=5").status() == 200

    expect anonymous().get("/leaks?crew_id=2").status() == 401
    expect anonymous().get("/healthz?x=1").status() == 200
    expect north.surveyor.client.get("/reports/overdue?crew_id=2").status() == 403
  })
}

test "the first unknown option is named, and an empty one counts as left out, apart from limit" {
  with_server_in_january(() => {
    expect is_refused_for("b", admin().get("/leaks?b=1&a=1"))
    expect is_refused_for("limit", admin().get("/leaks?limit="))
    expect is_refused_for("limit", admin().get("/leaks?limit=0"))
    expect is_refused_for("open", admin().get("/leaks?open=true&open=false"))
    expect admin().get("/leaks?after=&segment_id=&open=").status() == 200
  })
}

// ## Every route

// The options that README.md gives each path's GET. No other request has any.
const documented: List<(Text, Text)> = [
  ("/accounts", "after=&limit=5"),
  ("/crews", "after=&limit=5"),
  ("/segments", "after=&limit=5&crew_id=1&due_by=2030-01-01"),
  ("/segments/1/surveys", "after=&limit=5"),
  ("/leaks", "after=&limit=5&segment_id=1&open=true"),
  ("/leaks/1/visits", "after=&limit=5"),
  ("/plan", "after=&limit=5&crew_id=1&through=2030-01-01"),
  ("/reports/plan", "crew_id=1&through=2030-01-01"),
  ("/reports/leaks.csv", "text=exact"),
]

fn fair_query(method: Str, path: Str) -> Text {
  documented.first_where(entry => method == "GET" and entry.0 == path)?.1 else ""
}

fn names_in(query: Str) -> List<Text> { url.parse_query(query).map(param => param.name) }

// This finds each route by itself, including any that's added later.
fn strict_routes() -> List<(Text, Text)> {
  routes =
    served_routes().filter(((_, pattern)) => pattern is not "/healthz" | "/sign-in" | "/sign-out")
  expect not routes.is_empty()
  routes.map(((method, pattern)) => (method, fill_in_path(pattern, ["1"])[0]))
}

// Sends each of `names` to each route that doesn't have it, after those that it does.
fn expect_refusals(names: [Text]) {
  before = test_db.read_rows()
  var accepted = List<Text>()
  for (method, path) in strict_routes() {
    fair = fair_query(method, path)
    for name in names.filter(name => not names_in(fair).has(name)) {
      reply = admin().call(method, "{path}?{fair}&{name.percent_encode()}=1", `{}`)
      if not is_refused_for(name, reply) { accepted.push("{method} {path}?{name}") }
    }
  }

  expect accepted == []
  expect test_db.read_rows() == before
}

test "no route carries out a request with an option that it doesn't know" (name: Text) {
  set_time_limit(5m)
  with_mild_leak(_ => expect_refusals([name]))
}

test "no route takes another's option, or one that's nearly its own" {
  with_mild_leak(_ => {
    expect_refusals(Set.of(documented.flat_map(entry => names_in(entry.1))).keys())
    expect_refusals(["id", "Limit", "limit ", "limit[]", "crew-id"])
  })
}

test "each option that README.md gives is accepted, and is read" {
  with_mild_leak(
    _ => for (path, query) in documented {
      for method in ["GET", "HEAD"] {
        expect admin().call(method, "{path}?{query}", "").status() == 200
        expect admin().call(method, "{path}?{query}&x", "").status() == 400
      }

      for name in names_in(query) { expect admin().get("{path}?{name}=x").status() == 400 }
    }
  )
}

test "an unknown option changes nothing for a caller who isn't let in" {
  with_mild_leak(north => {
    browser = anonymous().with_header("accept", "text/html")
    stale = with_token("stale", "a token that nobody has")
    for client in [anonymous(), browser, stale, north.surveyor.client, north.supervisor.client] {
      for (method, path) in strict_routes() {
        status = client.call(method, "{path}?x=1", `{}`).status()
        usual = client.call(method, path, `{}`).status()
        expect status == if usual is 303 | 401 | 403 { usual } else { 400 }
      }
    }
  })
}

test "a write that's sent again with an unknown option doesn't get its first reply" {
  with_mild_leak(north => {
    ann = north.surveyor.client.with_header("idempotency-key", "k")
    for _ in 0..2 {
      expect is_refused_for("x", ann.post("/leaks/1/repair?x=1", `{}`))
      expect ann.post("/leaks/1/repair", `{}`).status() == 200
    }
  })
}

test "signing in and out ignores any option, but a browser's report doesn't" {
  with_mild_leak(north => {
    token = new_token(north.supervisor.id)
    var browser = anonymous().with_cookies()
    expect browser.get("/sign-in?x=1").status() == 200
    expect browser.post("/sign-in?x=1", "token={token}").contains("End of the report")
    expect is_refused_for("x", browser.get("/reports/overdue?x=1"))
    expect browser.post("/sign-out?x=1", "").status() == 200
    expect browser.get("/reports/overdue?x=1").status() == 200
      and browser.path.starts_with("/sign-in")
  })
}
