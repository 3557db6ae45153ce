// Every date is a day by the utility's own clocks, so "the same day" ends at its midnight.
import settings
import time { Date }
import tzdata
import zone { Zone }
import ./fields

// There's no default, since a wrong zone would put deadlines on the wrong day without a sign.
pub fn zone_from_settings() -> Zone {
  settings.parsed("TIME_ZONE", name => tzdata.load(name), "a zone such as America/Chicago")
    else fail settings.invalid("TIME_ZONE", "isn't set")
}

pub fn local_zone() -> Frozen<Zone> { settings.Given<Zone>.get() }

pub fn today() -> Date { local_zone().to_local(Clock.now()).date }

// A date in a request. An earlier one is a slip, and Postgres has no year 0.
pub type Day = Date where it.year >= 1900, "must be in 1900 or later"

// The day on which some work was done. That's today, unless the request's `field` gives one. A day
// in the future would put a deadline off, so it's refused.
pub fn day_of_work(field: Str, given: Day?, today: Date) -> Date {
  claim fails == (given is some(day) and day > today)
  claim if succeeds { result == (given else today) }

  day = given else return today
  if day > today { fail fields.invalid(field, "that day hasn't come yet") }
  day
}

// For a handler's claims: `day` is the one that the request gave, or else today.
pub spec fn is_day_of_work(day: Date, given: Day?) -> Bool {
  any today returned now { day == (given else now) }
}

// For claims about the whole server: the clock has been read, and `day` isn't after it.
pub spec fn has_come(day: Date) -> Bool {
  any today returned now { day <= now }
}
