// The whole plan as a page. It can be longer than the overdue report, so it's also sent in parts.
import markup
import sql { Row }
import time { Date }
import server/db
import server/http
import server/verbs { Verbs }
import ./access { Supervisor }
import ./calendar
import ./frame { Frame }
import ./listing
import ./plan { Options }
import ./work { Item }

pub fn add_routes(edit router: access.Router) { router.stream("GET /reports/plan", send_plan) }

fn send_plan(by: Supervisor, edit out: http.Stream, options: Options) {
  claim before table_row(_, day) { calendar.today returned day }

  today = calendar.today()
  through = options.horizon(today)

  // The list is settled at one moment, so work that's recorded while it's sent moves nothing in it.
  settled = work.all_in_order(work.due(options.sources(by.caller), today, through))
  (leaks, segments) = (access.leaks(by.caller).read_only(), access.segments(by.caller).read_only())
  form = options_form(today, through, options.crew_id)
  late_count = settled.count(task => task.due.is_late(today))

  page = Frame {
    title: "Plan through {through}",
    intro: """
      {form}
      <p>{settled.size.with_noun("item", "items")} on {today}, with {late_count.with_commas()} late.
      <a href="/reports/overdue">See the overdue leaks</a></p>
      """,
    columns: """
      <th class="date">Due</th><th class="narrow">Work</th><th class="narrow">Leak</th>
      <th class="narrow">Grade</th><th>Crew</th><th>Segment</th><th>Location</th>
      """,
  }

  page.send(edit out, to => {
    // A segment that has never been surveyed may be deleted before its batch is read.
    var sent = 0
    listing.in_batches(
      settled,
      wanted => db.all<Item>(work.items(wanted, leaks, segments)),
      items => {
        for item in items { to.add(table_row(item, today)) }
        sent += items.size
      },
    )

    "End of the plan: {sent.with_noun("item", "items")}."
  })
}

data Crew is Row { id: Int, name: Text }

fn options_form(today: Date, through: Date, crew_id: Int?) -> Html {
  var crews = db.all<Crew>("select id, name from {access.crews()} order by lower(name), id")

  // Without this, the form would say that an empty plan was for all crews.
  if crew_id is some(id) and not crews.any(crew => crew.id == id) {
    crews.push(Crew { id, name: "No such crew" })
  }

  choices = crews.map(crew => crew_choice(crew, crew_id == some(crew.id)))
  """
    <form method="get" action="/reports/plan">
    <label>Through <input type="date" name="through" value="{through}" min="{today}"></label>
    <label>Crew <select name="crew_id"><option value="">All crews</option>{choices}</select></label>
    <button>Show</button>
    </form>
    """
}

fn crew_choice(crew: Crew, is_chosen: Bool) -> Html {
  "<option value='{crew.id}' selected={is_chosen}>{crew.name}</option>"
}

// Late work is marked by a word as well as a color, which a printout may lose.
fn table_row(item: Item, today: Date) -> Html {
  due = item.due
  (class, mark) = if due.is_late(today) { ("late", " (late)") } else { ("coming", "") }
  """
    <tr class="{class}"><td>{due.due_on}{mark}</td><td>{due.kind.name}</td>
    <td>{number_or_blank(item.leak_id())}</td><td>{number_or_blank(due.grade)}</td>
    <td>{item.crew_name}</td><td>{item.segment_name}</td><td>{item.location else ""}</td></tr>
    """
}

fn number_or_blank(number: Int?) -> Text { number.map(n => "{n}") else "" }
