import ./intervals { Interval }

const urgent = Grade { number: 1, interval: Interval { count: 0, unit: :days } }
const serious = Grade { number: 2, interval: Interval { count: 30, unit: :days } }
const mild = Grade { number: 3, interval: Interval { count: 6, unit: :months } }

fn on(month_and_day: Str) -> Date {
  Date.parse("2027-{month_and_day}") else panic("that's a date")
}

fn found_in_january(grade: Grade) -> Standing { Standing.found(grade, on("01-10")) }

test "a leak of the worst grade is due the same day, and overdue the next" {
  leak = found_in_january(urgent)
  expect not leak.is_overdue(on("01-10")) and leak.is_overdue(on("01-11"))
  expect not leak.repaired(on("01-12")).is_overdue(on("01-13"))
}

test "a rise counts from the day of the regrade" {
  expect found_in_january(mild).regraded(serious, on("03-01"), 3).deadline == on("03-31")
}

test "a rise near the deadline, or past it, gives no more time" {
  leak = found_in_january(mild).regraded(serious, on(each("06-10", "07-09", "07-10", "08-01")), 3)
  expect leak.grade == 2 and leak.deadline == on("07-10")
}

test "the same grade or a milder one keeps the deadline, even if its interval is shorter" {
  grade = Grade { number: each(2, 3), interval: each(urgent.interval, mild.interval) }
  expect found_in_january(serious).regraded(grade, on("01-20"), 2).deadline == on("02-09")
}

test "going down a grade and up again doesn't start the count afresh" {
  leak = found_in_january(serious).regraded(mild, on("02-01"), 2).regraded(serious, on("02-08"), 3)
  expect leak.deadline == on("02-09")
}

test "a late regrade is a rise by the grade before it, and leaves the latest grade" {
  leak = found_in_january(mild).regraded(urgent, on("05-20"), 3)
  expect leak.regraded(serious, on("04-01"), 3) == Standing { ..leak, deadline: on("05-01") }
  expect leak.regraded(serious, on("04-01"), 2) == leak
}

test "no visit comes before the leak was found, and a repair is the last" {
  leak = found_in_january(mild).regraded(mild, on("02-01"), 3)
  expect leak.regraded(urgent, on("01-09"), 3) fails :before_found
  expect leak.regraded(urgent, on("01-10"), 3).deadline == on("01-10")
  expect leak.repaired(on("01-31")) fails :before_last_grading

  closed = leak.repaired(on("02-01"))
  expect closed.regraded(urgent, on("02-02"), 3) fails :already_repaired
  expect closed.regraded(urgent, on(each("02-01", "01-09")), 3) fails :already_repaired
  expect closed.regraded(urgent, on("01-31"), 3) == Standing { ..closed, deadline: on("01-31") }
  expect closed.repaired(on("02-02")) fails :already_repaired
}
