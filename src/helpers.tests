// What the tests of the routes share. They run the real server beside an empty database, on a
// simulated network and clock that starts on 2027-03-01 at 09:00 UTC.
import error
import json
import keys { FakeKeys }
import sql
import server/db { Schema }
import server/scenarios {
  TestClient, as_user, becomes_true, last_as_reply, mail_relay_address, move_clock,
}
import server/test_db
import ./database
import ./intervals { Count, Interval, Unit }
import ./main

pub const admin_token: Str = "the admin's token for tests"

// The test database accepts any client, so its password is empty.
pub fn test_keys() -> FakeKeys {
  FakeKeys.with_keys([("DATABASE_URL", "".bytes), ("ADMIN_TOKEN", admin_token.bytes)])
}

pub fn with_server(scene: fn()) { with_server_on(database.Migrations.steps, [], scene) }

// The database has had `migrations` and then `inserts`, and the server runs any other migrations.
pub fn with_server_on(migrations: [db.Step], inserts: [Sql], scene: fn()) {
  test_db.run(
    main.main,
    migrations,
    settings: [
      "TIME_ZONE=America/Chicago",
      "SMTP={mail_relay_address("smtp")}",
      "MAIL_FROM=leaks@gas.example",
    ],
    inserts: inserts,
    scene,
  )
}

// Sends a statement straight to the database, as a faulty route or another program might.
fn refusal_of(statement: Sql) -> error.Error? {
  with db.Pool = db.new_pool(), db.Db = test_db.of_scene() {
    db.transaction(tx => tx.execute(db.unchecked(statement))) catch e { return e }
  }

  none
}

pub fn is_accepted(statement: Sql) -> Bool { refusal_of(statement) is none }

// A broken rule is the server's bug, so it has to be a 500, and not be blamed on the caller.
pub fn is_refused_by(rule: Str, statement: Sql) -> Bool {
  refusal = refusal_of(statement) else return false
  if refusal.cause is :foreign_key(name) { return name == rule }
  refusal.status == 500 and "{refusal}".contains(rule)
}

pub fn all_records() -> List<List<Text?>> {
  test_db.rows("""
    select s::text from segment s union all select s::text from survey s
    union all select l::text from leak l union all select v::text from visit v order by 1
    """)
}

pub fn with_token(name: Str, token: Str) -> TestClient {
  as_user(name).with_header("authorization", "Bearer {token}")
}

pub fn admin() -> TestClient { with_token("admin", admin_token) }

pub data Person { id: Int, client: TestClient }

// Their address is NAME@gas.example.
pub fn add_person(name: Str, role: Str, crew_id: Int? = none) -> Person {
  body = json.object().put("name", name).put("role", role).put("email", "{name}@gas.example")
  id = admin().post("/accounts", body.put("crew_id", crew_id).finish()).int_at("id")
  Person { id, client: with_token(name, admin().post("/accounts/{id}/token", "").text_at("token")) }
}

pub fn set_grade(number: Int, count: Count, unit: Unit, recheck: Interval? = none) {
  var body = json.object().put("interval", Interval { count, unit })
  if recheck is some(period) { body = body.put("recheck", period) }
  expect admin().put("/grades/{number}", body.finish()).status() == 200
}

pub fn months(count: Count) -> Interval { Interval { count, unit: :months } }

pub data TestCrew { id: Int, supervisor: Person, surveyor: Person }

// The supervisor has the crew's name.
pub fn new_crew(name: Str) -> TestCrew {
  supervisor = add_person(name, "supervisor")
  body = json.object().put("name", name).put("supervisor_id", supervisor.id).finish()
  id = admin().post("/crews", body).int_at("id")
  TestCrew { id, supervisor, surveyor: add_person("{name}-surveyor", "surveyor", id) }
}

// It's to be surveyed every 12 months.
pub fn new_segment(crew: TestCrew, name: Str) -> Int {
  interval = Interval { count: 12, unit: :months }
  body = json.object().put("name", name).put("crew_id", crew.id).put("interval", interval)
  crew.supervisor.client.post("/segments", body.finish()).int_at("id")
}

pub fn set_usual_grades() {
  set_grade(1, 0, :days)
  set_grade(2, 30, :days)
  set_grade(3, 6, :months)
}

// It's 2026-10-01, and the milder grades have rechecks.
pub fn with_server_in_october(scene: fn()) {
  with_server(() => {
    move_clock(-24h * 151)
    set_grade(1, 0, :days)
    set_grade(2, 12, :months, recheck: months(6))
    set_grade(3, 24, :months, recheck: months(12))
    scene()
  })
}

// It's 2027-01-07, and every grade has a recheck.
pub fn with_server_in_january(scene: fn()) {
  with_server(() => {
    move_clock(-24h * 53)
    set_grade(1, 0, :days, recheck: Interval { count: 1, unit: :days })
    set_grade(2, 30, :days, recheck: Interval { count: 7, unit: :days })
    set_grade(3, 6, :months, recheck: months(1))
    scene()
  })
}

// Records a survey that finds one leak, and returns the leak's id.
pub fn new_leak(crew: TestCrew, segment_id: Int, grade: Int, day: Str, at: Str = "No. 5") -> Int {
  finding = json.object().put("grade", grade).put("location", at).finish()
  body = "\{\"surveyed_on\":\"{day}\",\"leaks\":[{finding}]}"
  crew.surveyor.client.post("/segments/{segment_id}/surveys", body).int_at("leaks.0.id")
}

pub fn regrade_on(day: Str, id: Int, grade: Int) -> scenarios.Reply {
  admin().post("/leaks/{id}/regrade", "\{\"grade\":{grade},\"graded_on\":\"{day}\"}")
}

// North has Elm, Oak and Ash, which are segments 1 to 3, and leaks 1 to 4 are on Ash. It's for a
// server in October.
pub fn north_with_work() -> TestCrew {
  north = new_crew("North")
  (elm, _, ash) = (new_segment(north, "Elm"), new_segment(north, "Oak"), new_segment(north, "Ash"))
  expect admin().post("/segments/{elm}/surveys", `{"surveyed_on":"2025-10-15"}`).status() == 201
  slower = json.object().put("interval", months(60)).finish()
  expect admin().patch("/segments/{ash}", slower).status() == 200

  found = [(3, "2025-10-15"), (2, "2025-10-15"), (2, "2026-04-16"), (1, "2026-09-30")]
  for i, (grade, day) in found { _ = new_leak(north, ash, grade, day, at: "No. {i + 1}") }
  expect regrade_on("2026-04-15", 2, 2).status() == 200
  north
}

// The leaks in the overdue report, in its order.
pub fn reported_ids() -> List<Int> {
  report = admin().get("/reports/overdue")
  expect report.status() == 200 and report.contains("End of the report")
  rows = report.body.split_text("<tr><td>").list()
  rows[1..].map(row => row.cut('<').0.to_int() else panic("a row begins with its leak's id"))
}

// The items on one page of the plan, each as in "repair 4 on 2026-09-30, late".
pub fn work_in(page: scenarios.Reply) -> List<Text> {
  json.parse(page.body).at("items").items().map(item => {
    subject = item.at("leak_id").opt_int().map(id => "{id}") else item.at("segment_name").text()
    mark = if item.at("is_late").bool() { ", late" } else { "" }
    "{item.at("kind").text()} {subject} on {item.at("due_on").text()}{mark}"
  })
}

// The items on all of its pages.
pub fn plan_of(client: TestClient, query: Str = "") -> List<Text> {
  var items = List<Text>(), after: Text = ""
  loop {
    page = client.get("/plan?{query}&after={after}")
    items.append(work_in(page))
    after = json.parse(page.body).at("next").opt_text() else return items
  }
}

// Each row of the plan's page, as its class and then its cells, with commas between them.
pub fn plan_page_rows(page: scenarios.Reply) -> List<Text> {
  expect page.status() == 200 and page.contains("End of the plan")
  markup = page.body.replace("\n", "").replace(`"><td>`, ",").replace("</td><td>", ",")
  markup.split_text(`<tr class="`).list()[1..].map(row => copy row.cut_text("</td></tr>").0)
}

// A scene begins at 03:00 in Chicago.
pub const until_six = 3h

pub fn mails_to(since: scenarios.Checkpoint, name: Str) -> List<scenarios.Reply> {
  since.outgoing_calls("MAIL {name}@gas.example").map(call => last_as_reply([call]))
}

pub fn gets_mail(since: scenarios.Checkpoint, name: Str, count: Int = 1) -> Bool {
  becomes_true(15m, () => mails_to(since, name).size == count)
}

pub fn lines_of_mail(since: scenarios.Checkpoint, name: Str) -> List<Text> {
  expect gets_mail(since, name)
  mails_to(since, name)[0].body.lines().map(line => copy line)
}

// In October, a scene begins at 04:00 in Chicago.
pub fn mail_at_six(name: Str) -> List<Text> {
  since = scenarios.checkpoint()
  move_clock(2h)
  lines_of_mail(since, name)
}

// The mail's first part, which is on the overdue leaks.
pub fn overdue_lines_of_mail(since: scenarios.Checkpoint, name: Str) -> List<Text> {
  mail = lines_of_mail(since, name).join("\n")
  mail.cut_text("\n\nWork that's late, or coming through").0.lines().map(line => copy line)
}
