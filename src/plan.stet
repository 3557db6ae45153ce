// The plan, which lists the work that's due by a day, for a crew or for them all.
import json { Json }
import time { Date }
import server/db { Page, Tx }
import server/http
import server/verbs { Verbs }
import ./access { Member }
import ./bookmarks
import ./calendar
import ./fields { Paging }
import ./work { Item, Kind, Sources }

pub fn add_routes(edit router: access.Router) { router.query("GET /plan", list_plan) }

pub data Options is http.Query { through: Date?, crew_id: Int? }

// The last day of the plan.
pub fn Options.horizon(self, today: Date) -> Date {
  claim fails == (@through is some(day) and day < today)
  claim if succeeds { result == (@through else work.usual_horizon(today)) }

  through = @through else return work.usual_horizon(today)
  if through < today { fail fields.invalid("through", "that day has passed") }
  through
}

// The work that these options ask for, of all that the caller reaches.
pub fn Options.sources(self, caller: Member) -> Sources {
  (leaks, segments) = (access.leaks(caller).read_only(), access.segments(caller).read_only())
  crew_id = @crew_id else return Sources.of(leaks, segments)
  of_crew = segments.where("crew_id = {crew_id}")
  Sources.of(leaks.where("segment_id in (select segment.id from {of_crew})"), of_crew)
}

data ItemView is Json {
  kind: Kind,
  due_on: Date,
  is_late: Bool,
  crew_id: Int,
  crew_name: Text,
  segment_id: Int,
  segment_name: Text,
  leak_id: Int?,
  grade: Int?,
  location: Text?,
}

fn ItemView.of(item: Item, today: Date) -> ItemView {
  claim result.due_on == item.due.due_on and result.is_late == (result.due_on < today)

  ItemView {
    kind: item.due.kind,
    due_on: item.due.due_on,
    is_late: item.due.is_late(today),
    crew_id: item.crew_id,
    crew_name: item.crew_name,
    segment_id: item.segment_id,
    segment_name: item.segment_name,
    leak_id: item.leak_id(),
    grade: item.due.grade,
    location: item.location,
  }
}

fn list_plan(caller: Member, edit tx: Tx, options: Options, paging: Paging) -> Page<ItemView> {
  claim before ItemView.of(_, day) { calendar.today returned day }

  today = calendar.today()
  through = options.horizon(today)
  page = bookmarks.read_page(edit tx, options.sources(caller), today, through, paging.page())
  (leaks, segments) = (access.leaks(caller).read_only(), access.segments(caller).read_only())
  items = tx.all<Item>(work.items(page.items, leaks, segments))
  Page { items: items.map(item => ItemView.of(item, today)), next: page.next }
}
