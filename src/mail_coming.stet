// The second part of a supervisor's morning mail, which says what their crews have coming.
import sql { Row }
import time { Date }
import server/db
import ./access { SummaryScope }
import ./mail_lines { LeakLine, crew_order, max_listed }
import ./work { Item, Kind, Sources }

// The last three are of the work that isn't late. Late repairs are the mail's overdue leaks.
data Counts is Row {
  crew: Text,
  late_rechecks: Int,
  late_surveys: Int,
  repairs: Int,
  rechecks: Int,
  surveys: Int,
}

pub type ComingPart { through: Date, crews: List<Counts>, first_repairs: List<Item> }

// Reads it all at one moment, so the list agrees with the counts.
pub fn ComingPart.read(scope: SummaryScope, today: Date) -> ComingPart {
  claim before work.due(_, from, to) { from == today and time.days_between(today, to) == 14 }

  through = work.usual_horizon(today)
  due = work.due(Sources.of(scope.leaks, scope.segments), today, through)
  db.snapshot(tx => {
    crews = tx.all<Counts>("""
      select crew.name as crew,
        count(*) filter (where kind = {Kind.recheck} and due_on < {today}) as late_rechecks,
        count(*) filter (where kind = {Kind.survey} and due_on < {today}) as late_surveys,
        count(*) filter (where kind = {Kind.repair} and due_on >= {today}) as repairs,
        count(*) filter (where kind = {Kind.recheck} and due_on >= {today}) as rechecks,
        count(*) filter (where kind = {Kind.survey} and due_on >= {today}) as surveys
      from {scope.crews}
      left join {scope.segments} on segment.crew_id = crew.id
      left join {due} due on due.segment_id = segment.id
      group by crew.name
      """)

    repairs = due.where("kind = {Kind.repair} and due_on >= {today}")
    first = work.first_in_order(edit tx, repairs, max_listed)
    ComingPart {
      through,
      crews: crews.sorted_by(counts => crew_order(counts.crew)),
      first_repairs: tx.all<Item>(work.items(first, scope.leaks, scope.segments)),
    }
  })
}

pub fn ComingPart.text(self) -> Text {
  var text = "Work that's late, or coming through {@through}:\n"
  for counts in @crews { text.add("{counts.line()}\n") }
  if @first_repairs.is_empty() { return text }

  text.add("\nComing repairs, soonest first:\n")
  for item in @first_repairs { text.add(repair_line(item)) }
  unlisted = @crews.sum(counts => counts.repairs) - @first_repairs.size
  if unlisted > 0 { text.add("The plan has {unlisted} more.\n") }
  text
}

fn Counts.line(self) -> Text {
  late = [
    @late_rechecks.with_noun("late recheck", "late rechecks"),
    @late_surveys.with_noun("late survey", "late surveys"),
  ]

  coming = [
    @repairs.with_noun("repair", "repairs"),
    @rechecks.with_noun("recheck", "rechecks"),
    @surveys.with_noun("survey", "surveys"),
  ]

  "{@crew}: {late.join(", ")}; coming: {coming.join(", ")}"
}

fn repair_line(item: Item) -> Text {
  (some(grade), some(location)) =
    (item.due.grade, item.location) else panic("a repair is of a leak, which has both")
  LeakLine {
    id: item.due.id,
    grade,
    deadline: item.due.due_on,
    segment: item.segment_name,
    location,
    crew: item.crew_name,
  }.text()
}
