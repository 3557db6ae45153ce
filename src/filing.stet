// The full list of leaks as CSV, for the regulator's annual filing.
import csv
import time { Date }
import server/http
import server/sheets
import server/verbs { Verbs }
import ./access { Supervisor }
import ./calendar
import ./listing { Entry }

pub fn add_routes(edit router: access.Router) { router.stream("GET /reports/leaks.csv", send_list) }

type Status = open | overdue | repaired

data Line is csv.Csv {
  leak: Int,
  segment: Text,
  crew: Text,
  location: Text,
  found_on: Date,
  found_grade: Int,
  graded_on: Date,
  grade: Int,
  deadline: Date,
  repaired_on: Date?,
  status: Status,
}

fn Line.of(entry: Entry, today: Date) -> Line {
  claim (result.status == :overdue) == entry.standing.is_overdue(today)
  claim (result.status == :repaired) == (entry.standing.repaired_on is not none)

  standing = entry.standing
  Line {
    leak: entry.id,
    segment: entry.segment,
    crew: entry.crew,
    location: entry.location,
    found_on: standing.found_on,
    found_grade: standing.found_grade,
    graded_on: standing.graded_on,
    grade: standing.grade,
    deadline: standing.deadline,
    repaired_on: standing.repaired_on,
    status: if standing.repaired_on is not none {
      :repaired
    } else if standing.is_overdue(today) {
      :overdue
    } else {
      :open
    },
  }
}

// Without it, Excel shows letters outside ASCII wrongly.
const byte_order_mark: Str = "\u{feff}"

// `?text=exact` asks for the file for software. An empty `text` is refused, and doesn't count as
// none.
pub type TextForm = exact
pub data Wanted { text: TextForm? }
pub Wanted is http.Query { null_is_none = false }

// The list only ever grows, so it's streamed. sheets.download would hold all of it in memory.
fn send_list(by: Supervisor, edit out: http.Stream, wanted: Wanted) {
  claim before Line.of(_, day) { calendar.today returned day }

  today = calendar.today()
  leaks = access.leaks(by.caller).read_only()
  ids = listing.ids_as_recorded(leaks)
  rows = listing.entries(leaks, access.segments(by.caller).read_only())
  file = http.bytes(200, sheets.content_type, []).as_attachment("leaks-{today}.csv")

  out.send_with(file, to => {
    is_exact = wanted.text is some(:exact)
    var sheet = if is_exact { csv.Writer.for_programs(',') } else { csv.Writer.for_people(',') }
    if not is_exact { to.add(byte_order_mark) }
    sheet.write_header<Line>()
    to.add(sheet.take_text())
    listing.each_batch(rows, ids, batch => {
      for entry in batch {
        sheet.write_record(Line.of(entry, today)) catch _ { panic("each field fits in a cell") }
      }

      to.add(sheet.take_text())
    })
  })
}
