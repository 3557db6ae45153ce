fn end_of(count: Count, unit: Unit, start: Str) -> Text {
  "{Interval { count, unit }.after(Date.parse(start) else panic("that's a date"))}"
}

expect end_of(0, each(Unit.all), "2027-03-01") == "2027-03-01"
expect end_of(30, :days, "2027-12-15") == "2028-01-14"
expect end_of(15, :months, "2027-03-01") == "2028-06-01"
expect end_of(6, :months, "2026-08-31") == "2027-02-28"
expect end_of(6, :months, "2027-08-31") == "2028-02-29"
expect end_of(9999, :months, "2027-03-01") == "2860-06-01"
