// The whole server against a plain model of SPEC.md and NOTES.md, which calls none of its code.
import json
import keys
import time { Date }
import server/scenarios { TestClient, becomes_true, checkpoint, kill, move_clock, start, wait }
import server/test_db
import ./helpers {
  TestCrew, admin, column, date, first_day, ids_in, mails_to, new_crew, new_segment, plan_page_rows,
  set_grade, test_keys, with_server,
}
import ./intervals { Interval, Unit }

with scenarios
with Keys, keys.KeyChecks = test_keys()

// ## Actions

// There are three crews, supervisors, surveyors and segments, and a visit is to one of the last
// three leaks. One of the last three surveys may be taken back.
type Which = Int where 0 <= it <= 2
type Level = Int where 1 <= it <= 3
type Few = Int where 0 <= it <= 4

// The scene begins on March 1, so these reach the ends of January and February.
table When   | days_ago: Int {
  today      | 0
  yesterday  | 1
  two_days   | 2
  three_days | 3
  four_days  | 4
  month      | 29
  long_month | 31
  tomorrow   | -1
}

// A supervisor reaches every segment, so their work is never refused for its crew.
type Worker = supervisor | surveyor(Which)

// Each is a leak and the grade that a survey found it at.
type Rechecks = List<(Which, Level)> where it.size <= 3

// A survey is taken back `under` that segment, or else under its own.
type Action =
  | survey(by: Worker, segment: Which, found: Level?, when: When)
  | recheck(by: Worker, segment: Which, rechecks: Rechecks, when: When)
  | take_back(by: Worker, survey: Which, under: Which?)
  | regrade(by: Worker, leak: Which, grade: Level, when: When)
  | repair(by: Worker, leak: Which, when: When)
  | set_grade(grade: Level, count: Few, unit: Unit)
  | set_recheck(grade: Level, count: Few?, unit: Unit)
  | set_survey_interval(segment: Which, count: Few, unit: Unit)
  | give_segment(segment: Which, crew: Which)
  | give_crew(crew: Which, supervisor: Which)
  | move_surveyor(surveyor: Which, crew: Which?)
  | pass_days(Few)
  | pass_month
  | crash

type Actions = List<Action> where it.size <= 20

// ## The model

const crew_names: List<Text> = ["east", "north", "south"]
const segment_names: List<Text> = ["Ash St", "Elm St", "Oak St"]

fn plus_days(day: Date, days: Int) -> Date { day.plus_days(days) else panic("that's a date") }

fn end_of(span: Interval, from: Date) -> Date {
  if span.unit == :days { return plus_days(from, span.count) }
  months = from.year * 12 + from.month - 1 + span.count
  for day in reverse 1..=Int(from.day) {
    if Date.of(months / 12, months % 12 + 1, day) is some(end) { return end }
  }

  panic("each month has a first day")
}

data ModelSurvey { id: Int, day: Date }
data ModelSegment { id: Int, crew: Which, interval: Interval, surveys: List<ModelSurvey> = [] }

fn ModelSegment.last_survey(self) -> Date? { @surveys.map(survey => survey.day).max() }
fn ModelSegment.next_survey(self) -> Date? { @last_survey().map(last => end_of(@interval, last)) }

data ModelVisit { day: Date, grade: Level, due: Date }

data ModelLeak {
  id: Int,
  segment: Which,
  found: Date,
  found_grade: Level,
  due: Date,
  repaired: Date? = none,
  gradings: List<(Date, Level)>,  // Its finding and its regrades, by day and then by entry.
  visits: List<ModelVisit> = [],  // As they were entered.
}

fn ModelLeak.seen(self) -> Date { @gradings[@gradings.size - 1].0 }
fn ModelLeak.grade(self) -> Level { @gradings[@gradings.size - 1].1 }

data Model {
  people: List<TestCrew>,  // Each crew's first supervisor and surveyor, who may since have moved.
  today: Date,
  allowed: List<Interval>,
  rechecks: List<Interval?>,
  segments: List<ModelSegment>,
  supervisor_of_crew: List<Which> = [0, 1, 2],
  crew_of_surveyor: List<Which?> = [0, 1, 2],
  leaks: List<ModelLeak> = [],
  entered: List<(Which, Int)> = [],  // Each survey's segment and id, even if it was taken back.
  mails_sent: Int = 0,
}

fn Model.add_survey(edit self, segment: Which, id: Int, day: Date) {
  expect @entered.all(earlier => earlier.1 < id)
  @entered.push((segment, id))
  @segments[segment].surveys.push(ModelSurvey { id, day })
}

fn Model.reaches(self, by: Worker, segment: Which) -> Bool {
  :surveyor(who) = by else return true
  @crew_of_surveyor[who] == some(@segments[segment].crew)
}

fn Model.is_late(self, leak: ModelLeak) -> Bool { leak.repaired is none and @today > leak.due }

fn Model.next_recheck(self, leak: ModelLeak) -> Date? {
  if leak.repaired is not none { return none }
  end_of(try @rechecks[leak.grade() - 1], leak.seen())
}

fn Model.late_leaks(self) -> List<ModelLeak> {
  @leaks.filter(leak => @is_late(leak)).sorted_by(leak => (leak.grade(), leak.due, leak.id))
}

fn Model.crew_name(self, leak: ModelLeak) -> Text { crew_names[@segments[leak.segment].crew] }

fn Model.status_of_work(self, by: Worker, segment: Which, day: Date, success: Int) -> Int {
  if day > @today { 400 } else if not @reaches(by, segment) { 404 } else { success }
}

fn Model.status_of_regrade(self, by: Worker, leak: ModelLeak, day: Date) -> Int {
  was_leaking = day >= leak.found and (leak.repaired.map(repair => day < repair) else true)
  @status_of_work(by, leak.segment, day, if was_leaking { 200 } else { 409 })
}

fn Model.status_of_rechecks(
  self,
  by: Worker,
  segment: Which,
  rechecks: Rechecks,
  day: Date,
) -> Int {
  if rechecks.any(one => rechecks.count(other => other.0 == one.0) > 1) { return 400 }
  status = @status_of_work(by, segment, day, 201)
  if status != 201 { return status }

  for (which, _) in rechecks {
    leak = @leaks[@leaks.size - 1 - which]
    if leak.segment != segment { return 404 }
    if @status_of_regrade(by, leak, day) != 200 { return @status_of_regrade(by, leak, day) }
  }

  201
}

fn Model.regrade(edit self, at: Int, grade: Level, day: Date) {
  reset = end_of(@allowed[grade - 1], day)
  edit leak = @leaks[at]
  place = leak.gradings.count(grading => grading.0 <= day)
  leak.gradings.insert(place, (day, grade))
  if grade < leak.gradings[place - 1].1 and reset < leak.due { leak.due = reset }
  leak.visits.push(ModelVisit { day, grade, due: leak.due })
}

fn Model.status_of_repair(self, by: Worker, leak: ModelLeak, day: Date) -> Int {
  is_in_order = leak.repaired is none and day >= leak.seen()
  @status_of_work(by, leak.segment, day, if is_in_order { 200 } else { 409 })
}

// `rank` is 0 for a repair, 1 for a recheck and 2 for a survey, whose `grade` is 0.
data ModelWork { day: Date, rank: Which, grade: Int, id: Int, segment: Which }

const kind_names: List<Text> = ["repair", "recheck", "survey"]

fn Model.work_through(self, last: Date) -> List<ModelWork> {
  var all = List<ModelWork>()
  for leak in @leaks {
    repair = ModelWork {
      day: leak.due,
      rank: 0,
      grade: leak.grade(),
      id: leak.id,
      segment: leak.segment,
    }

    if leak.repaired is none { all.push(repair) }
    if @next_recheck(leak) is some(day) { all.push(ModelWork { ..repair, day, rank: 1 }) }
  }

  for i, segment in @segments {
    day = segment.next_survey() else @today
    all.push(ModelWork { day, rank: 2, grade: 0, id: segment.id, segment: i })
  }

  all.filter(work => work.day <= last).sorted_by(work => (work.day, work.rank, work.grade, work.id))
}

fn Model.overdue_lines_for(self, supervisor: Int) -> List<Text> {
  late =
    @late_leaks().filter(leak => @supervisor_of_crew[@segments[leak.segment].crew] == supervisor)
  if late.is_empty() { return ["Your crews have no overdue leaks on {@today}."] }

  noun = if late.size == 1 { "leak" } else { "leaks" }
  var lines: List<Text> = ["Your crews have {late.size} overdue {noun} on {@today}.", ""]
  for crew in crew_names {
    for grade in 1..=3 {
      count = late.count(leak => @crew_name(leak) == crew and leak.grade() == grade)
      if count > 0 { lines.push("{crew}: {count} of grade {grade}") }
    }
  }

  lines.append(["", "Worst first:"])
  for leak in late.first_items(20) {
    place = "{segment_names[leak.segment]}, x ({@crew_name(leak)})"
    lines.push("Leak {leak.id}, grade {leak.grade()}, due {leak.due}: {place}")
  }

  if late.size > 20 { lines.push("The overdue report has {late.size - 20} more.") }
  lines
}

fn counted(count: Int, noun: Str) -> Text { "{count} {noun}{if count == 1 { "" } else { "s" }}" }

fn Model.mail_for(self, supervisor: Int) -> List<Text> {
  last = plus_days(@today, 14)
  own = @work_through(last)
    .filter(work => @supervisor_of_crew[@segments[work.segment].crew] == supervisor)
  var lines = @overdue_lines_for(supervisor)
  lines.append(["", "Work that's late, or coming through {last}:"])
  for crew, name in crew_names {
    if @supervisor_of_crew[crew] != supervisor { continue }
    var late = [0, 0, 0], coming = [0, 0, 0]
    for work in own {
      if @segments[work.segment].crew != crew { continue }
      if work.day < @today { late[work.rank] += 1 } else { coming[work.rank] += 1 }
    }

    ahead = List.filled_by(3, rank => counted(coming[rank], kind_names[rank])).join(", ")
    behind = "{counted(late[1], "late recheck")}, {counted(late[2], "late survey")}"
    lines.push("{name}: {behind}; coming: {ahead}")
  }

  repairs = own.filter(work => work.rank == 0 and work.day >= @today)
  if not repairs.is_empty() { lines.append(["", "Coming repairs, soonest first:"]) }
  for work in repairs.first_items(20) {
    place = "{segment_names[work.segment]}, x ({crew_names[@segments[work.segment].crew]})"
    lines.push("Leak {work.id}, grade {work.grade}, due {work.day}: {place}")
  }

  if repairs.size > 20 { lines.push("The plan has {repairs.size - 20} more.") }
  lines
}

// ## Taking an action, in both the server and the model

// It's left at noon, so that each new day has had its 06:00.
fn Model.start() -> Model {
  move_clock(9h)
  wait(15s)
  people = crew_names.map(name => new_crew(name))
  yearly = Interval { count: 12, unit: :months }
  allowed: List<Interval> = [
    Interval { count: 0, unit: :days },
    Interval { count: 2, unit: :days },
    Interval { count: 1, unit: :months },
  ]

  rechecks: List<Interval?> = [
    none,
    Interval { count: 2, unit: :days },
    Interval { count: 1, unit: :months },
  ]

  for i, interval in allowed { set_grade(i + 1, interval.count, interval.unit, rechecks[i]) }
  segments = List.filled_by(3, i => ModelSegment {
    id: new_segment(people[i], segment_names[i]),
    crew: i,
    interval: yearly,
  })

  Model { people, today: date(first_day), allowed, rechecks, segments }
}

fn Model.client(self, by: Worker) -> TestClient {
  match by {
    :supervisor => @people[0].supervisor.client
    :surveyor(who) => @people[who].surveyor.client
  }
}

fn patch(path: Str, field: Str, id: Int?) {
  value = id.map(n => "{n}") else "null"
  expect admin().patch(path, "\{\"{field}\":{value}}").status() == 200
}

fn Model.act(edit self, action: Action) {
  match action {
    :survey(by, segment, found, when) => {
      day = plus_days(@today, -when.days_ago)
      finding = found.map(grade => "\{\"grade\":{grade},\"location\":\"x\"}") else ""
      body = "\{\"surveyed_on\":\"{day}\",\"leaks\":[{finding}]}"
      reply = @client(by).post("/segments/{@segments[segment].id}/surveys", body)
      expect reply.status() == @status_of_work(by, segment, day, 201)
      if reply.status() != 201 { return }

      @add_survey(segment, reply.int_at("id"), day)
      grade = found else return
      (id, due) = (reply.int_at("leaks.0.id"), end_of(@allowed[grade - 1], day))
      @leaks.push(ModelLeak {
        id,
        segment,
        found: day,
        found_grade: grade,
        due,
        gradings: [(day, grade)],
      })
    }
    :recheck(by, segment, rechecks, when) => {
      (newest, day) = (@leaks.size - 1, plus_days(@today, -when.days_ago))
      named = rechecks.map(((which, grade)) => {
        json.object().put("leak_id", @leaks[newest - which].id).put("grade", grade).finish()
      })

      body = "\{\"surveyed_on\":\"{day}\",\"rechecks\":[{named.join(",")}]}"
      reply = @client(by).post("/segments/{@segments[segment].id}/surveys", body)
      expect reply.status() == @status_of_rechecks(by, segment, rechecks, day)
      if reply.status() != 201 { return }

      @add_survey(segment, reply.int_at("id"), day)
      for (which, grade) in rechecks { @regrade(newest - which, grade, day) }
    }
    :take_back(by, which, under) => {
      (own, id) = @entered[@entered.size - 1 - which]
      segment = under else own
      is_listed = @segments[segment].surveys.any(survey => survey.id == id)
      status = @client(by).delete("/segments/{@segments[segment].id}/surveys/{id}").status()
      expect status == if by is :surveyor(_) { 403 } else if is_listed { 204 } else { 404 }
      if status == 204 { @segments[segment].surveys.retain(survey => survey.id != id) }
    }
    :regrade(by, which, grade, when) => {
      (at, day) = (@leaks.size - 1 - which, plus_days(@today, -when.days_ago))
      body = "\{\"grade\":{grade},\"graded_on\":\"{day}\"}"
      status = @client(by).post("/leaks/{@leaks[at].id}/regrade", body).status()
      expect status == @status_of_regrade(by, @leaks[at], day)
      if status == 200 { @regrade(at, grade, day) }
    }
    :repair(by, which, when) => {
      (at, day) = (@leaks.size - 1 - which, plus_days(@today, -when.days_ago))
      status =
        @client(by).post("/leaks/{@leaks[at].id}/repair", "\{\"repaired_on\":\"{day}\"}").status()
      expect status == @status_of_repair(by, @leaks[at], day)
      if status != 200 { return }

      edit leak = @leaks[at]
      leak.repaired = day
      leak.visits.push(ModelVisit { day, grade: leak.grade(), due: leak.due })
    }
    :set_grade(grade, count, unit) => {
      set_grade(grade, count, unit)
      @allowed[grade - 1] = Interval { count, unit }
    }
    :set_recheck(grade, count, unit) => {
      recheck = count.map(n => Interval { count: n, unit })
      body = json.object().put("interval", @allowed[grade - 1]).put("recheck", recheck).finish()
      status = admin().put("/grades/{grade}", body).status()
      expect status == if count == some(0) { 400 } else { 200 }
      if status == 200 { @rechecks[grade - 1] = recheck }
    }
    :set_survey_interval(segment, count, unit) => {
      interval = Interval { count, unit }
      body = json.object().put("interval", interval).finish()
      status = admin().patch("/segments/{@segments[segment].id}", body).status()
      expect status == if count == 0 { 400 } else { 200 }
      if status == 200 { @segments[segment].interval = interval }
    }
    :give_segment(segment, crew) => {
      patch("/segments/{@segments[segment].id}", "crew_id", @people[crew].id)
      @segments[segment].crew = crew
    }
    :give_crew(crew, supervisor) => {
      patch("/crews/{@people[crew].id}", "supervisor_id", @people[supervisor].supervisor.id)
      @supervisor_of_crew[crew] = supervisor
    }
    :move_surveyor(who, crew) => {
      patch("/accounts/{@people[who].surveyor.id}", "crew_id", crew.map(i => @people[i].id))
      @crew_of_surveyor[who] = crew
    }
    :pass_days(days) => if days > 0 { @pass(days) }
    :pass_month => @pass(30)
    :crash => {
      kill()
      start([])
    }
  }
}

// The clock jumps, so there's one morning run, however many days pass.
fn Model.pass(edit self, days: Int) {
  since = checkpoint()
  move_clock(24h * days)
  @today = plus_days(@today, days)
  @mails_sent += Set.of(@supervisor_of_crew).size
  expect becomes_true(
    1m,
    () => not since.outgoing_calls("MAIL").is_empty()
      and test_db.rows("select id from st_jobs").is_empty(),
  )

  for i, name in crew_names {
    mails = mails_to(since, name).map(mail => mail.body.lines().join("\n"))
    expected: List<Text> = if @supervisor_of_crew.has(i) { [@mail_for(i).join("\n")] } else { [] }
    expect mails == expected
  }
}

// ## Comparing them

fn Model.check_report(self) {
  page = admin().get("/reports/overdue").body.replace("\n", "")
  rows = page.split_text("<tr><td>")
    .list()[1..]
    .map(row => row.cut_text("</td></tr>").0.replace("</td><td>", ","))
  expect page.contains("End of the report")
  expect rows == @late_leaks().map(leak => {
    "{leak.id},{leak.grade()},{leak.due},{time.days_between(leak.due, @today)},{@crew_name(leak)},"
      + "{segment_names[leak.segment]},x,{leak.found}"
  })
}

fn Model.check_filing(self) {
  lines = admin().get("/reports/leaks.csv").body.lines()[1..].map(line => "{line}")
  expect lines == @leaks.map(leak => {
    ending = if leak.repaired is some(day) {
      "{day},repaired"
    } else if @is_late(leak) {
      ",overdue"
    } else {
      ",open"
    }

    "{leak.id},{segment_names[leak.segment]},{@crew_name(leak)},x,{leak.found},{leak.found_grade},"
      + "{leak.seen()},{leak.grade()},{leak.due},{ending}"
  })
}

fn Model.check_lists(self, by: Worker) {
  (client, own) = (@client(by), @leaks.filter(leak => @reaches(by, leak.segment)))
  leaks = client.get("/leaks")
  expect ids_in(leaks) == own.map(leak => leak.id)
  expect column<Date>(leaks, "deadline") == own.map(leak => leak.due)
  expect column<Bool>(leaks, "is_overdue") == own.map(leak => @is_late(leak))
  rechecks =
    json.parse(leaks.body).at("items").items().map(leak => leak.at("next_recheck_on").opt_text())
  expect rechecks == own.map(leak => @next_recheck(leak).map(day => "{day}"))

  var due = List<Int>()
  for i, segment in @segments {
    is_due = (segment.next_survey() else @today) <= @today
    if is_due and @reaches(by, i) { due.push(segment.id) }
  }

  expect ids_in(client.get("/segments?due_by={@today}")) == due
}

fn Model.check_plan(self, by: Worker, query: Str, expected: [ModelWork]) {
  page = @client(by).get("/plan?{query}")
  expect List.filled_by(page.int_at("items.size"), i => page.json_at("items.{i}"))
    == expected.map(work => {
      crew = @segments[work.segment].crew
      item = json.object()
        .put("kind", kind_names[work.rank])
        .put("due_on", work.day)
        .put("is_late", work.day < @today)
        .put("crew_id", @people[crew].id)
        .put("crew_name", crew_names[crew])
        .put("segment_id", @segments[work.segment].id)
        .put("segment_name", segment_names[work.segment])
      if work.rank == 2 { return item.finish() }
      item.put("leak_id", work.id).put("grade", work.grade).put("location", "x").finish()
    })
}

fn Model.check_plans(self) {
  usual = @work_through(plus_days(@today, 14))
  for who in 0..3 {
    @check_plan(:surveyor(who), "", usual.filter(work => @reaches(:surveyor(who), work.segment)))
  }

  far = plus_days(@today, 400)
  @check_plan(:supervisor, "through={far}", @work_through(far))
  first_crews = @work_through(@today).filter(work => @segments[work.segment].crew == 0)
  @check_plan(:supervisor, "through={@today}&crew_id={@people[0].id}", first_crews)
}

fn Model.check_plan_page(self) {
  rows = plan_page_rows(admin().get("/reports/plan"))
  expect rows == @work_through(plus_days(@today, 14)).map(work => {
    due = if work.day < @today { "late,{work.day} (late)" } else { "coming,{work.day}" }
    place = "{crew_names[@segments[work.segment].crew]},{segment_names[work.segment]}"
    if work.rank == 2 { return "{due},survey,,,{place}," }
    "{due},{kind_names[work.rank]},{work.id},{work.grade},{place},x"
  })
}

fn Model.check_visits(self) {
  for leak in @leaks {
    visits = admin().get("/leaks/{leak.id}/visits")
    expect column<Date>(visits, "visited_on") == leak.visits.map(visit => visit.day)
    expect column<Level>(visits, "grade") == leak.visits.map(visit => visit.grade)
    expect column<Date>(visits, "deadline") == leak.visits.map(visit => visit.due)
  }
}

fn Model.check_next_surveys(self) {
  listed = json.parse(admin().get("/segments").body)
  for i, segment in @segments {
    next = listed.at("items").item(i).at("schedule").at("next_survey_on").opt_text()
    expect next == segment.next_survey().map(day => "{day}")
    last = listed.at("items").item(i).at("schedule").at("last_surveyed_on").opt_text()
    expect last == segment.last_survey().map(day => "{day}")
  }
}

fn Model.check_surveys(self) {
  for segment in @segments {
    (listed, kept) = (admin().get("/segments/{segment.id}/surveys"), segment.surveys.reversed())
    expect ids_in(listed) == kept.map(survey => survey.id)
    expect column<Date>(listed, "surveyed_on") == kept.map(survey => survey.day)
  }
}

// Every history begins with three leaks, for its visits to go to, and ends with a morning's mail.
fn check_history(actions: [Action]) {
  with_server(() => {
    var model = Model.start()
    since = checkpoint()
    model.act(:survey(:surveyor(0), 0, 1, :today))
    model.act(:survey(:surveyor(1), 1, 2, :three_days))
    model.act(:survey(:surveyor(0), 0, 3, :month))
    last: [Action] = [:pass_days(1)]
    for action in actions + last {
      model.act(action)
      model.check_report()
      model.check_filing()
      model.check_next_surveys()
      model.check_plans()
      model.check_plan_page()
      model.check_lists(:supervisor)
      for who in 0..3 { model.check_lists(:surveyor(who)) }
      expect since.outgoing_calls("MAIL").size == model.mails_sent
    }

    model.check_visits()
    model.check_surveys()
  })
}

test "the server agrees with a plain model" (actions: Actions) {
  set_time_limit(5m)
  check_history(actions)
}

// Few histories of every kind of action have many visits to one leak, so these have nothing else.
type Step =
  | regrade(Level, When)
  | recheck(Level, Level, When)
  | repair(When)
  | set_grade(Level, Few)

type Steps = List<Step> where it.size <= 12

test "the server agrees with a plain model when a leak's visits come in any order" (steps: Steps) {
  set_time_limit(5m)
  check_history(steps.map(step => match step {
    :regrade(grade, when) => Action.regrade(:supervisor, 0, grade, when)
    :recheck(other, grade, when) => Action.recheck(:supervisor, 0, [(2, other), (0, grade)], when)
    :repair(when) => Action.repair(:supervisor, 0, when)
    :set_grade(grade, days) => Action.set_grade(grade, days, :days)
  }))
}

// Likewise, these are all about one segment's surveys.
type SurveyStep = enter(Level?, When) | take_back(Which) | set_interval(Few, Unit)
type SurveySteps = List<SurveyStep> where it.size <= 12

test "the server agrees with a plain model when surveys are taken back" (steps: SurveySteps) {
  set_time_limit(5m)
  check_history(steps.map(step => match step {
    :enter(found, when) => Action.survey(:surveyor(0), 0, found, when)
    :take_back(which) => Action.take_back(:supervisor, which, none)
    :set_interval(count, unit) => Action.set_survey_interval(0, count, unit)
  }))
}

test "the server agrees with a plain model at the ends of months, and through handovers" {
  check_history([
    :set_survey_interval(0, 1, :months),
    :survey(:surveyor(2), 2, 3, :long_month),
    :set_survey_interval(2, 1, :months),
    :give_segment(2, 1),
    :give_crew(1, 0),
    :set_grade(3, 4, :months),
    :pass_month,
    :survey(:surveyor(2), 2, 3, :today),
    :survey(:surveyor(1), 2, 3, :today),
    :set_grade(2, 1, :months),
    :set_recheck(2, 1, :months),
    :regrade(:surveyor(1), 0, 2, :today),
    :move_surveyor(1, none),
    :repair(:surveyor(1), 1, :today),
    :move_surveyor(2, 1),
    :repair(:surveyor(2), 1, :yesterday),
    :crash,
    :pass_month,
  ])
}
