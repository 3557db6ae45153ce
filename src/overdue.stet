// Finds the overdue leaks. The database only narrows the search, and Standing.is_overdue decides.
import sql { Row, Rows }
import time { Date }
import server/db
import ./access { Leaks }
import ./listing
import ./standing { Standing }

data Candidate is Row { id: Int, standing: Standing }

// Returns those of `leaks` that are overdue, worst first, as they all stood at one moment.
pub fn ids(leaks: Rows<Leaks>, today: Date) -> List<Int> {
  var found = List<Int>()
  db.each_batch(
    """
      select id, found_on, found_grade, graded_on, grade, deadline, repaired_on
      from {candidates(leaks, today)} order by {listing.worst_first()}
      """,
    (batch: List<Candidate>) => {
      claim found
        == old found
          + (old batch).filter(leak => leak.standing.is_overdue(today)).map(leak => leak.id)

      for leak in batch {
        if leak.standing.is_overdue(today) { found.push(leak.id) }
      }
    },
  )

  found
}

// This is only for speed, so that an index skips the leaks that have time left. It lets through
// those that are due today, and so leaves the day on which one falls overdue to the rule.
pub fn candidates(leaks: Rows<Leaks>, today: Date) -> Rows<Leaks> {
  leaks.where("repaired_on is null and deadline <= {today}")
}

// If the rule ever takes in a leak that the condition above leaves out, this stops being proved.
pub proof fn every_overdue_leak_is_a_candidate(leak: Standing, today: Date) {
  claim if leak.is_overdue(today) { leak.repaired_on is none and leak.deadline <= today }
}
