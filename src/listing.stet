// Reads long lists of leaks, with the names that a person needs to find them.
import error
import sql { Row, Rows }
import tasks
import server/db
import ./access { Leaks, Segments }
import ./standing { Standing }

pub data Entry is Row { id: Int, crew: Text, segment: Text, location: Text, standing: Standing }

pub fn entries(leaks: Rows<Leaks>, segments: Rows<Segments>) -> Rows<Entry> {
  """
    select leak.*, crew.name as crew, segment.name as segment from {leaks}
    join {segments} on segment.id = leak.segment_id
    join {access.crews()} on crew.id = segment.crew_id
    """
}

pub type Order {}

pub fn worst_first() -> sql.Fragment<Order> { "grade, deadline, id" }

// A list is settled by reading all of its ids at one moment, here or in overdue.ids. Paging by
// grade and deadline instead would drop or repeat a leak that was regraded while it was being sent.
pub fn ids_as_recorded(leaks: Rows<Leaks>) -> List<Int> {
  var ids = List<Int>()
  db.each_batch("select id from {leaks} order by id", (batch: List<Int>) => ids.extend(batch))
  ids
}

// Passes on the entries for `ids`, in that order.
pub fn each_batch<E>(rows: Rows<Entry>, ids: [Int], send: fn([Entry]) fails E) {
  in_batches(ids, wanted => db.all<Entry>(entries_for(wanted, rows)), send)
}

fn entries_for(ids: [Int], rows: Rows<Entry>) -> sql.Statement<Entry> {
  """
    select entry.* from unnest({ids}::bigint[]) with ordinality as wanted (id, place)
    join {rows} entry on entry.id = wanted.id order by wanted.place
    """
}

const batch_size = 500

// Looks up the rows for a settled list, and passes them on. Each batch is a query of its own, so a
// slow client holds no connection to the database.
pub fn in_batches<T, R, E>(
  settled: [T],
  look_up: fn([T]) -> List<R> fails error.Error,
  send: fn([R]) fails E,
) {
  for wanted in settled.chunks(batch_size) { send(tasks.limit_waits(30s, () => look_up(wanted))) }
}
