// The page of every overdue leak. It can have tens of thousands of rows, so it's sent in parts.
import markup
import time { Date }
import server/http
import server/verbs { Verbs }
import ./access { Supervisor }
import ./calendar
import ./frame { Frame }
import ./listing { Entry }
import ./overdue

pub fn add_routes(edit router: access.Router) { router.stream("GET /reports/overdue", send_report) }

fn send_report(by: Supervisor, edit out: http.Stream) {
  // The page lists just the leaks that were found to be overdue today.
  claim before listing.each_batch(_, listed, _) {
    any overdue.ids(_, day) returned found { listed == found and calendar.today returned day }
  }

  today = calendar.today()
  leaks = access.leaks(by.caller).read_only()
  ids = overdue.ids(leaks, today)
  rows = listing.entries(leaks, access.segments(by.caller).read_only())
  total = ids.size.with_noun("overdue leak", "overdue leaks")

  page = Frame {
    title: "Overdue leaks on {today}",
    after_title: "\n",
    intro: """
      \n<p>{total}, with the worst grade first and then the longest overdue.
      <a href="/reports/plan">See the plan</a> ·
      <a href="/reports/leaks.csv">Download every leak as CSV</a></p>
      """,
    columns: """
      <th class="narrow">Leak</th><th class="narrow">Grade</th><th class="narrow">Deadline</th>
      <th class="narrow">Days overdue</th><th>Crew</th><th>Segment</th><th>Location</th>
      <th class="narrow">Found</th>
      """,
  }

  page.send(edit out, to => {
    listing.each_batch(rows, ids, batch => for entry in batch { to.add(table_row(entry, today)) })
    "End of the report: {total}."
  })
}

fn table_row(entry: Entry, today: Date) -> Html {
  standing = entry.standing
  """
    <tr><td>{entry.id}</td><td>{standing.grade}</td><td>{standing.deadline}</td>
    <td>{time.days_between(standing.deadline, today)}</td><td>{entry.crew}</td>
    <td>{entry.segment}</td><td>{entry.location}</td><td>{standing.found_on}</td></tr>
    """
}
