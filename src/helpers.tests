// What the tests of the routes share. They run the real server beside an empty database, on a
// simulated network and clock.
import json { Json }
import keys { FakeKeys }
import sql
import time { Date }
import server/db { Schema }
import server/scenarios {
  TestClient, anonymous, as_user, becomes_true, last_as_reply, mail_relay_address, move_clock,
}
import server/test_db
import ./database
import ./intervals { Count, Interval, Unit }
import ./leaks { Finding }
import ./main
import ./visits { SurveyRegrade }

pub const admin_token: Str = "the admin's token for tests"

// The test database accepts any client, so its password is empty.
pub fn test_keys() -> FakeKeys {
  FakeKeys.with_keys([("DATABASE_URL", "".bytes), ("ADMIN_TOKEN", admin_token.bytes)])
}

pub fn with_server(scene: fn()) { with_server_on(database.Migrations.steps, [], scene) }

// The database has had `migrations` and then `inserts`, and the server runs any other migrations.
pub fn with_server_on(migrations: [db.Step], inserts: [Sql], scene: fn()) {
  test_db.run(
    main.main,
    migrations,
    settings: [
      "TIME_ZONE=America/Chicago",
      "SMTP={mail_relay_address("smtp")}",
      "MAIL_FROM=leaks@gas.example",
    ],
    inserts: inserts,
    scene,
  )
}

pub fn all_records() -> List<List<Text?>> {
  test_db.rows("""
    select s::text from segment s union all select s::text from survey s
    union all select l::text from leak l union all select v::text from visit v order by 1
    """)
}

pub fn with_token(name: Str, token: Str) -> TestClient {
  as_user(name).with_header("authorization", "Bearer {token}")
}

pub fn admin() -> TestClient { with_token("admin", admin_token) }

// The account's last token stops working.
pub fn new_token(id: Int) -> Text { admin().post("/accounts/{id}/token", "").text_at("token") }

pub fn cookie_in(reply: scenarios.Reply) -> Text {
  copy reply.header("set-cookie").cut(';').0.trim_prefix("token=")
}

pub fn new_cookie(token: Str) -> Text {
  cookie_in(anonymous().post("/sign-in", "token={token}", :form))
}

// It goes on sending the cookie whatever it's told, as someone who has copied one would.
pub fn with_cookie(value: Str) -> TestClient { anonymous().with_header("cookie", "token={value}") }

pub data Person { id: Int, client: TestClient }

// Their address is NAME@gas.example.
pub fn add_person(name: Str, role: Str, crew_id: Int? = none) -> Person {
  body = json.object().put("name", name).put("role", role).put("email", "{name}@gas.example")
  id = admin().post("/accounts", body.put("crew_id", crew_id).finish()).int_at("id")
  Person { id, client: with_token(name, new_token(id)) }
}

pub fn set_grade(number: Int, count: Count, unit: Unit, recheck: Interval? = none) {
  var body = json.object().put("interval", Interval { count, unit })
  if recheck is some(period) { body = body.put("recheck", period) }
  expect admin().put("/grades/{number}", body.finish()).status() == 200
}

pub fn months(count: Count) -> Interval { Interval { count, unit: :months } }

pub data TestCrew { id: Int, supervisor: Person, surveyor: Person }

// The supervisor has the crew's name.
pub fn new_crew(name: Str) -> TestCrew {
  supervisor = add_person(name, "supervisor")
  body = json.object().put("name", name).put("supervisor_id", supervisor.id).finish()
  id = admin().post("/crews", body).int_at("id")
  TestCrew { id, supervisor, surveyor: add_person("{name}-surveyor", "surveyor", id) }
}

// It's to be surveyed every 12 months.
pub fn new_segment(crew: TestCrew, name: Str) -> Int {
  interval = Interval { count: 12, unit: :months }
  body = json.object().put("name", name).put("crew_id", crew.id).put("interval", interval)
  crew.supervisor.client.post("/segments", body.finish()).int_at("id")
}

pub fn set_usual_grades() {
  set_grade(1, 0, :days)
  set_grade(2, 30, :days)
  set_grade(3, 6, :months)
}

pub fn date(text: Str) -> Date { Date.parse(text) else panic("that's a date") }

// Every scene begins on this day, at 09:00 UTC.
pub const first_day: Str = "2027-03-01"

fn with_server_as_of(day: Str, scene: fn()) {
  with_server(() => {
    move_clock(24h * time.days_between(date(first_day), date(day)))
    scene()
  })
}

// The milder grades have rechecks.
pub fn with_server_in_october(scene: fn()) {
  with_server_as_of("2026-10-01", () => {
    set_grade(1, 0, :days)
    set_grade(2, 12, :months, recheck: months(6))
    set_grade(3, 24, :months, recheck: months(12))
    scene()
  })
}

// Every grade has a recheck.
pub fn with_server_in_january(scene: fn()) {
  with_server_as_of("2027-01-07", () => {
    set_grade(1, 0, :days, recheck: Interval { count: 1, unit: :days })
    set_grade(2, 30, :days, recheck: Interval { count: 7, unit: :days })
    set_grade(3, 6, :months, recheck: months(1))
    scene()
  })
}

pub const elm = 1
pub const oak = 2

// North has these segments, which are numbered from 1 and haven't been surveyed.
pub fn north_with(segments: [Str]) -> TestCrew {
  north = new_crew("North")
  for i, name in segments { expect new_segment(north, name) == i + 1 }
  north
}

// Leak 1 is of grade 3, was found on Elm by survey 1 on January 10, and is due on July 10.
pub fn with_mild_leak(scene: fn(TestCrew)) {
  with_server(() => {
    set_usual_grades()
    north = north_with(["Elm"])
    expect new_leak(north, elm, 3, "2027-01-10") == 1
    scene(north)
  })
}

// A survey, as it's sent.
pub data Walk is Json {
  surveyed_on: Text,
  leaks: List<Finding> = [],
  rechecks: List<SurveyRegrade> = [],
}

pub fn enter(crew: TestCrew, segment: Int, walk: Walk) -> scenarios.Reply {
  survey = crew.surveyor.client.post("/segments/{segment}/surveys", json.encode(walk))
  expect survey.status() == 201
  survey
}

// Records a survey that finds nothing, and returns its id.
pub fn new_survey(crew: TestCrew, segment: Int, day: Str) -> Int {
  enter(crew, segment, Walk { surveyed_on: day }).int_at("id")
}

// Records a survey that finds one leak, and returns the leak's id.
pub fn new_leak(crew: TestCrew, segment: Int, grade: Int, day: Str, at: Str = "No. 5") -> Int {
  walk = Walk { surveyed_on: day, leaks: [Finding { grade, location: at }] }
  enter(crew, segment, walk).int_at("leaks.0.id")
}

// Returns the reply's status.
pub fn take_back(client: TestClient, segment: Int, survey: Int) -> Int {
  client.delete("/segments/{segment}/surveys/{survey}").status()
}

pub fn regrade_on(day: Str, id: Int, grade: Int) -> scenarios.Reply {
  admin().post("/leaks/{id}/regrade", "\{\"grade\":{grade},\"graded_on\":\"{day}\"}")
}

// North has Elm, Oak and Ash, which are segments 1 to 3, and leaks 1 to 4 are on Ash. It's for a
// server in October.
pub fn north_with_work() -> TestCrew {
  (north, ash) = (north_with(["Elm", "Oak", "Ash"]), 3)
  _ = new_survey(north, elm, "2025-10-15")
  slower = json.object().put("interval", months(60)).finish()
  expect admin().patch("/segments/{ash}", slower).status() == 200

  found = [(3, "2025-10-15"), (2, "2025-10-15"), (2, "2026-04-16"), (1, "2026-09-30")]
  for i, (grade, day) in found { _ = new_leak(north, ash, grade, day, at: "No. {i + 1}") }
  expect regrade_on("2026-04-15", 2, 2).status() == 200
  north
}

// A field of each item on one page of a list.
pub fn column<T: Json + Owned>(list: scenarios.Reply, field: Str) -> List<T> {
  List.filled_by(list.int_at("items.size"), i => json.decode<T>(list.json_at("items.{i}.{field}")))
}

pub fn ids_in(list: scenarios.Reply) -> List<Int> { column<Int>(list, "id") }

// The leaks in the overdue report, in its order.
pub fn reported_ids() -> List<Int> {
  report = admin().get("/reports/overdue")
  expect report.status() == 200 and report.contains("End of the report")
  rows = report.body.split_text("<tr><td>").list()
  rows[1..].map(row => row.cut('<').0.to_int() else panic("a row begins with its leak's id"))
}

// The items on one page of the plan, each as in "repair 4 on 2026-09-30, late".
pub fn work_in(page: scenarios.Reply) -> List<Text> {
  json.parse(page.body).at("items").items().map(item => {
    subject = item.at("leak_id").opt_int().map(id => "{id}") else item.at("segment_name").text()
    mark = if item.at("is_late").bool() { ", late" } else { "" }
    "{item.at("kind").text()} {subject} on {item.at("due_on").text()}{mark}"
  })
}

// The items on all of its pages.
pub fn plan_of(client: TestClient, query: Str = "") -> List<Text> {
  var items = List<Text>(), after: Text = ""
  loop {
    page = client.get("/plan?{query}&after={after}")
    items.append(work_in(page))
    after = json.parse(page.body).at("next").opt_text() else return items
  }
}

// Each row of the plan's page, as its class and then its cells, with commas between them.
pub fn plan_page_rows(page: scenarios.Reply) -> List<Text> {
  expect page.status() == 200 and page.contains("End of the plan")
  markup = page.body.replace("\n", "").replace(`"><td>`, ",").replace("</td><td>", ",")
  markup.split_text(`<tr class="`).list()[1..].map(row => copy row.cut_text("</td></tr>").0)
}

// A scene begins at 03:00 in Chicago.
pub const until_six = 3h

pub fn mails_to(since: scenarios.Checkpoint, name: Str) -> List<scenarios.Reply> {
  since.outgoing_calls("MAIL {name}@gas.example").map(call => last_as_reply([call]))
}

pub fn gets_mail(since: scenarios.Checkpoint, name: Str, count: Int = 1) -> Bool {
  becomes_true(15m, () => mails_to(since, name).size == count)
}

pub fn lines_of_mail(since: scenarios.Checkpoint, name: Str) -> List<Text> {
  expect gets_mail(since, name)
  mails_to(since, name)[0].body.lines().map(line => copy line)
}

// In October, a scene begins at 04:00 in Chicago.
pub fn mail_at_six(name: Str) -> List<Text> {
  since = scenarios.checkpoint()
  move_clock(2h)
  lines_of_mail(since, name)
}

// The mail's first part, which is on the overdue leaks.
pub fn overdue_lines_of_mail(since: scenarios.Checkpoint, name: Str) -> List<Text> {
  mail = lines_of_mail(since, name).join("\n")
  mail.cut_text("\n\nWork that's late, or coming through").0.lines().map(line => copy line)
}
