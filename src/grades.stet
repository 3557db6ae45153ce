// The utility's grades of severity, the time that each allows, and how often it's rechecked.
import json { Json }
import sql { Row }
import server/db { Tx }
import server/verbs { Verbs }
import ./access { Admin, Member }
import ./fields
import ./intervals { Count, Interval, Period, Unit }

pub fn add_routes(edit router: access.Router) {
  router.query("GET /grades", list_grades)
  router.change("PUT /grades/:number", put_grade)
}

// As is usual in the trade, grade 1 is the most severe.
pub type GradeNumber = Int where 1 <= it <= 99

pub data Grade { number: GradeNumber, interval: Interval, recheck_period: Period? = none }
pub Grade is Json { recheck_period as "recheck" }

data Stored is Row {
  number: GradeNumber,
  interval: Interval,
  recheck_count: Count?,
  recheck_unit: Unit?,
}

fn Stored.recheck_period(self) -> Period? {
  Interval { count: try @recheck_count, unit: try @recheck_unit }
}

pub fn all(edit tx: Tx) -> List<Grade> {
  tx.all<Stored>("select * from {access.grades()} order by number").map(row => Grade {
    number: row.number,
    interval: row.interval,
    recheck_period: row.recheck_period(),
  })
}

// Fails with 400 unless the number in a request is one of the utility's grades.
pub fn pick(scale: [Grade], number: GradeNumber) -> Grade {
  claim succeeds == scale.any(grade => grade.number == number)
  claim if succeeds { result.number == number and scale.has(result) }

  scale.first_where(grade => grade.number == number)
    else fail fields.invalid("grade", "the utility hasn't set that grade")
}

fn list_grades(_: Member, edit tx: Tx) -> List<Grade> { all(edit tx) }

// `recheck_period` is none if it's left out, and some(none) if it's null.
data GradeRequest { interval: Interval, recheck_period: Period?? }
GradeRequest is Json { recheck_period as "recheck" }

fn GradeRequest.period_after(self, present: Period?) -> Period? {
  claim if @recheck_period is some(named) { result == named } else { result == present }

  // A grade loses its recheck period only when that's asked for.
  claim if present is not none and result is none { @recheck_period is some(none) }

  if @recheck_period is some(named) { named } else { present }
}

// Leaks that are already open keep their deadlines.
fn put_grade(admin: Admin, edit tx: Tx, number: GradeNumber, sent: GradeRequest) -> Grade {
  present = all(edit tx).first_where(grade => grade.number == number)?.recheck_period
  (interval, period) = (sent.interval, sent.period_after(present))
  tx.execute("""
    insert into {access.grades_to_set(admin)}
      (number, interval_count, interval_unit, recheck_count, recheck_unit)
    values ({number}, {interval.count}, {interval.unit}, {period?.count}, {period?.unit})
    on conflict (number) do update
    set interval_count = excluded.interval_count, interval_unit = excluded.interval_unit,
      recheck_count = excluded.recheck_count, recheck_unit = excluded.recheck_unit
    """)
  Grade { number, interval, recheck_period: period }
}
