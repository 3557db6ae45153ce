// Rules and an index that are no longer in force, each with the step that dropped it. They stay
// because a step that has run can't be changed or removed.
import server/db
import server/db_rules

// It refused a rise that's entered after a later regrade. rules.check_late_rises took its place,
// and refuses a write under the same name.
pub const deadline_moves_only_on_a_rise = db_rules.on_update(
  "deadline_moves_only_on_a_rise",
  "leak",
  "new.deadline = old.deadline or (new.grade < old.grade and new.deadline < old.deadline)",
)

pub const drop_deadline_moves_only_on_a_rise =
  db_rules.drop("deadline_moves_only_on_a_rise").ignorable()

// It refused a regrade for a day before the repair. rules.repaired_leak_stays_repaired took its
// place.
pub const repair_is_final = db_rules.on_update("repair_is_final", "leak", "old.repaired_on is null")

pub const drop_repair_is_final = db_rules.drop("repair_is_final").ignorable()

// This and the next counted surveys that were taken back. The rules whose names add `_2` took their
// places.
pub const surveyed_segment_has_next_date = db_rules.always(
  "surveyed_segment_has_next_date",
  "segment",
  "next_survey_on is not null or not exists (select 1 from survey where segment_id = segment.id)",
)

pub const next_date_follows_latest_survey = db_rules.always(
  "next_date_follows_latest_survey",
  "segment",
  """
    last_surveyed_on is not distinct from
        (select max(surveyed_on) from survey where segment_id = segment.id)
      and next_survey_on is not distinct from case interval_unit
        when 'days' then last_surveyed_on + interval_count
        when 'months' then (last_surveyed_on + make_interval(months => interval_count))::date
      end
    """,
).ignorable()

pub const drop_surveyed_segment_has_next_date =
  db_rules.drop("surveyed_segment_has_next_date").ignorable()

pub const drop_next_date_follows_latest_survey =
  db_rules.drop("next_date_follows_latest_survey").ignorable()

// tables.index_repairs took its place.
pub const index_open_leaks = db.step(
  "index_open_leaks",
  "create index open_leak_by_deadline on leak (deadline) where repaired_on is null",
)

pub const drop_open_leak_by_deadline = db.step(
  "drop_open_leak_by_deadline",
  "drop index concurrently if exists open_leak_by_deadline",
).ignorable()
