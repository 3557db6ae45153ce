// The first part of a supervisor's morning mail, on their overdue leaks. mail_coming.stet follows
// it.
import sql { Rows }
import time { Date }
import server/db
import ./access { Leaks, Segments }
import ./listing { Entry }
import ./mail_lines { LeakLine, crew_order, max_listed }
import ./overdue

data Group { crew: Text, grade: Int }

pub type OverduePart {
  today: Date,
  total: Int = 0,
  tallies: Map<Group, Int> = Map(),
  worst: List<Entry> = [],
}
  // Each leak in the total is counted under a crew and a grade, and is listed if there's room.
  claim @total == @tallies.values().sum()
  claim @worst.size == min(@total, max_listed)

  // A leak that's repaired, or still has time, is never listed.
  claim every entry in @worst { entry.standing.is_overdue(@today) }

// Works out which of `leaks` are overdue, as they all stood at one moment.
pub fn OverduePart.read(leaks: Rows<Leaks>, segments: Rows<Segments>, today: Date) -> OverduePart {
  claim if succeeds { result.today == today }

  rows = listing.entries(overdue.candidates(leaks, today), segments)
  var summary = OverduePart { today }
  db.each_batch(
    "select * from {rows} entry order by {listing.worst_first()}",
    (batch: List<Entry>) => {
      claim summary.today == (old summary).today
      claim summary.total
        == (old summary).total
          + (old batch).count(entry => entry.standing.is_overdue(summary.today))

      for entry in batch { summary.add(entry) }
    },
  )

  summary
}

fn OverduePart.add(edit self, entry: Entry) {
  claim every group: Group {
    is_counted = entry.standing.is_overdue(@today)
      and group.crew == entry.crew
      and group.grade == entry.standing.grade
    (@tallies.get(group) else 0)
      == ((old @tallies).get(group) else 0) + if is_counted { 1 } else { 0 }
  }

  if not entry.standing.is_overdue(@today) { return }
  @total += 1
  @tallies.get_or_insert(Group { crew: entry.crew, grade: entry.standing.grade }, 0) += 1
  if @worst.size < max_listed { @worst.push(entry) }
}

pub fn OverduePart.subject(self) -> Text {
  "{@total.with_noun("overdue leak", "overdue leaks")} on {@today}"
}

pub fn OverduePart.text(self) -> Text {
  if @tallies.is_empty() { return "Your crews have no overdue leaks on {@today}.\n" }

  var text = "Your crews have {@subject()}.\n\n"
  groups = @tallies.keys().sorted_by(group => (crew_order(group.crew), group.grade))
  for group in groups {
    text.add("{group.crew}: {@tallies[group]} of grade {group.grade}\n")
  }

  text.add("\nWorst first:\n")
  for entry in @worst { text.add(overdue_line(entry)) }
  unlisted = @total - @worst.size
  if unlisted > 0 { text.add("The overdue report has {unlisted} more.\n") }
  text
}

fn overdue_line(entry: Entry) -> Text {
  LeakLine {
    id: entry.id,
    grade: entry.standing.grade,
    deadline: entry.standing.deadline,
    segment: entry.segment,
    location: entry.location,
    crew: entry.crew,
  }.text()
}
