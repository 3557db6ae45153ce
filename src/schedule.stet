// When a segment is next to be surveyed.
import json { Json }
import sql { Row }
import time { Date }
import ./intervals { Period }

// Both dates are none until the first survey.
pub type Schedule {
  pub readonly interval: Period,
  pub readonly last_surveyed_on: Date? = none,
  pub readonly next_survey_on: Date? = none,
}
  // No surveyed segment goes without a next survey date.
  claim if @last_surveyed_on is some(last) { @next_survey_on is some(next) and last < next }

pub Schedule is Json
pub Schedule is Row

fn Schedule.new(interval: Period, last_surveyed_on: Date?) -> Schedule {
  Schedule {
    interval,
    last_surveyed_on,
    next_survey_on: last_surveyed_on.map(last => interval.after(last)),
  }
}

// A survey that's entered late, after a newer one, leaves the dates alone.
pub fn Schedule.surveyed(self, day: Date) -> Schedule {
  claim result.interval == @interval
  claim result.last_surveyed_on
    == some(if @last_surveyed_on is some(last) and last > day { last } else { day })
  claim result.last_surveyed_on is some(last)
    and result.next_survey_on == some(@interval.after(last))

  Schedule(@interval, max(day, @last_surveyed_on else day))
}

// For when a survey has been taken back. `latest` is the day of the latest one that's left, if any.
pub fn Schedule.rewound(self, latest: Date?) -> Schedule {
  claim result.interval == @interval and result.last_surveyed_on == latest
  claim result.next_survey_on == latest.map(day => @interval.after(day))

  Schedule(@interval, latest)
}

pub fn Schedule.with_interval(self, interval: Period) -> Schedule {
  claim result.interval == interval and result.last_surveyed_on == @last_surveyed_on
  claim if @last_surveyed_on is some(last) { result.next_survey_on == some(interval.after(last)) }

  Schedule(interval, @last_surveyed_on)
}

// Going back to an earlier survey, or to another of the same day, never puts the next one off.
pub proof fn taking_back_buys_no_time(
  schedule: Schedule,
  slip: Date,
  left: Date,
  entered: Schedule,
  taken_back: Schedule,
) {
  require left <= slip, entered == schedule.surveyed(slip), taken_back == entered.rewound(left)
  claim entered.next_survey_on is some(was)
    and taken_back.next_survey_on is some(now)
    and now <= was
}
