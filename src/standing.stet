// A leak's grade and deadline, and the only ways in which they change.
import json { Json }
import sql { Row }
import time { Date }
import ./grades { Grade, GradeNumber }
import ./intervals { Period }

// `graded_on` is the latest day on which it was graded, and `deadline` is the last that's in time.
pub type Standing {
  pub readonly found_on: Date,
  pub readonly found_grade: GradeNumber,
  pub readonly graded_on: Date,
  pub readonly grade: GradeNumber,
  pub readonly deadline: Date,
  pub readonly repaired_on: Date?,
}
  claim @found_on <= @graded_on and @found_on <= @deadline
  claim if @repaired_on is some(day) { @graded_on <= day }

pub Standing is Json
pub Standing is Row

pub fn Standing.found(grade: Grade, day: Date) -> Standing {
  claim result.deadline == grade.interval.after(day)
  claim result.found_on == day and result.found_grade == grade.number
  claim result.graded_on == day and result.grade == grade.number and result.repaired_on is none

  Standing {
    found_on: day,
    found_grade: grade.number,
    graded_on: day,
    grade: grade.number,
    deadline: grade.interval.after(day),
    repaired_on: none,
  }
}

pub type Refusal = already_repaired | before_found | before_last_grading

// Regrades count in order of their days, and `previous` is the grade just before this one in that
// order. A rise from it resets the deadline, unless that would give a worse leak more time.
pub fn Standing.regraded(self, to: Grade, day: Date, previous: GradeNumber) -> Standing {
  claim fails == (day < @found_on or (@repaired_on is some(repair) and day >= repair))

  // The leak takes the grade unless it already has a later one.
  claim if succeeds and day >= @graded_on {
    result == Standing { ..self, graded_on: day, grade: to.number, deadline: result.deadline }
  }

  claim if succeeds and day < @graded_on {
    result == Standing { ..self, deadline: result.deadline }
  }

  // The deadline moves only when severity rises.
  claim if succeeds and to.number >= previous { result.deadline == @deadline }
  claim if succeeds and to.number < previous {
    result.deadline == @deadline or result.deadline == to.interval.after(day)
  }

  // A leak that has got worse never has longer than its new grade allows.
  claim if succeeds and to.number < previous { result.deadline <= to.interval.after(day) }

  // No regrade buys time, reopens a leak, or takes one off the overdue report.
  claim if succeeds {
    result.deadline <= @deadline and result.repaired_on == @repaired_on
  }

  claim every today: Date {
    if succeeds and @is_overdue(today) { result.is_overdue(today) }
  }

  // On the repair's own day, nobody can tell which came first.
  if @repaired_on is some(repair) and not @found_on <= day < repair {
    fail Refusal.already_repaired
  }

  if day < @found_on { fail Refusal.before_found }

  is_rise = to.number < previous
  deadline = if is_rise { min(@deadline, to.interval.after(day)) } else { @deadline }
  if day < @graded_on { return Standing { ..self, deadline } }
  Standing { ..self, graded_on: day, grade: to.number, deadline }
}

pub fn Standing.repaired(self, day: Date) -> Standing {
  claim fails == (@repaired_on is not none or day < @graded_on)
  claim if succeeds { result == Standing { ..self, repaired_on: day } }

  if @repaired_on is not none { fail Refusal.already_repaired }
  if day < @graded_on { fail Refusal.before_last_grading }
  Standing { ..self, repaired_on: day }
}

pub fn Standing.is_overdue(self, today: Date) -> Bool {
  claim result == (@repaired_on is none and time.days_between(@deadline, today) >= 1)

  @repaired_on is none and @deadline < today
}

// This is never stored, so it follows a change to the grade's recheck period at once.
pub fn Standing.next_recheck(self, scale: [Grade]) -> Date? {
  claim if @repaired_on is not none { result is none }
  claim if @repaired_on is none {
    any grade in scale {
      grade.number == @grade
        and result == grade.recheck_period.map(period => period.after(@graded_on))
    }
  }

  // A leak that has just been graded is never due for a recheck that same day.
  claim if result is some(day) { @graded_on < day }

  if @repaired_on is not none { return none }
  grade = scale.first_where(known => known.number == @grade)
    else panic("the database keeps each grade that a leak has")
  grade.recheck_period.map(period => period.after(@graded_on))
}

// Whatever a grade's recheck period is changed to, it gives no leak another deadline.
pub proof fn a_recheck_period_sets_no_deadline(
  leak: Standing,
  grade: Grade,
  recheck_period: Period?,
  day: Date,
  previous: GradeNumber,
) {
  spec changed = Grade { ..grade, recheck_period }
  claim Standing.found(changed, day) == Standing.found(grade, day)
  claim if leak.regraded(changed, day, previous) succeeds
      and leak.regraded(grade, day, previous) succeeds {
    leak.regraded(changed, day, previous) == leak.regraded(grade, day, previous)
  }
}
