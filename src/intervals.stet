// Lengths of time on the calendar, which the utility sets for its grades and its segments.
import json { Json }
import sql { Row }
import time { Date }

pub type Unit = days | months
pub type Count = Int where 0 <= it <= 9999

pub data Interval { count: Count, unit: Unit }
pub Interval is Json

pub Interval is Row {
  count as "interval_count"
  unit as "interval_unit"
}

pub Unit is Row

// How often something is done again, such as a survey or a recheck.
pub type Period = Interval where it.count >= 1, "must be at least a day"

// The day on which the interval ends. A month that's too short for `start`'s day ends it on its
// last day, so that it never runs over.
pub fn Interval.after(self, start: Date) -> Date {
  claim if @unit == :days { time.days_between(start, result) == @count }
  claim if @unit == :months {
    result.year * 12 + result.month == start.year * 12 + start.month + @count
      and result.day == min(start.day, time.days_in_month(result.year, result.month))
  }

  claim start <= result
  claim (result == start) == (@count == 0)

  end = match @unit {
    :days => start.plus_days(@count)
    :months => start.plus_months(@count)
  }

  end else panic("an interval starts by today, so it ends before the year 10000")
}
