// What a supervisor's morning mail says.
import sql { Row }
import time { Date }
import server/db { Tx }
import ./access { Leaks, Segments }
import ./listing { Entry }

// A mail lists this many leaks, and counts the rest.
const max_listed = 20

data Tally is Row { crew: Text, grade: Int, leaks: Int }

pub type Summary { today: Date, tallies: List<Tally>, worst: List<Entry> }

// Works out which of `leaks` are overdue.
pub fn Summary.read(
  edit tx: Tx,
  leaks: sql.Rows<Leaks>,
  segments: sql.Rows<Segments>,
  today: Date,
) -> Summary {
  rows = listing.entries(listing.overdue(leaks, today), segments)
  tallies = tx.all<Tally>("""
    select crew, grade, count(*) as leaks from {rows} entry
    group by crew, grade order by crew, grade
    """)
  worst = tx.all<Entry>("""
    select * from {rows} entry order by {listing.worst_first()} limit {max_listed}
    """)

  Summary { today, tallies, worst }
}

fn Summary.total(self) -> Int { @tallies.sum(tally => tally.leaks) }

pub fn Summary.subject(self) -> Text {
  "{@total().with_noun("overdue leak", "overdue leaks")} on {@today}"
}

pub fn Summary.body(self) -> Text {
  if @tallies.is_empty() { return "Your crews have no overdue leaks on {@today}.\n" }

  var text = "Your crews have {@subject()}.\n\n"
  for tally in @tallies {
    text.add("{tally.crew}: {tally.leaks} of grade {tally.grade}\n")
  }

  text.add("\nWorst first:\n")
  for entry in @worst {
    text.add("Leak {entry.id}, grade {entry.standing.grade}, due {entry.standing.deadline}: ")
    text.add("{entry.segment}, {entry.location} ({entry.crew})\n")
  }

  unlisted = @total() - @worst.size
  if unlisted > 0 { text.add("The overdue report has {unlisted} more.\n") }
  text
}
