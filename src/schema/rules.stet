// The rules that the database keeps on every write, besides the constraints in tables.stet. Each
// one here is in force. When one is dropped, move it to dropped.stet.
import server/db
import server/db_rules

// ## Deadlines

// This and the next are plain triggers because db_rules would have all the writers of a grade take
// turns, which made surveys up to five times slower. They needn't take turns: a write that overlaps
// a change to its grade's interval just counts as the earlier of the two. They raise the code that
// db_rules does, so that the call gets a 500 and the log names the rule.
pub const check_new_leaks = db.step(
  "check_new_leaks",
  """
    create function check_new_leaks() returns trigger language plpgsql as $$
    begin
      if exists (
        select 1 from added join grade on grade.number = added.grade
        where added.deadline
          is distinct from end_of_interval(added.found_on, interval_count, interval_unit))
      then
        raise using errcode = '23R01', constraint = 'new_leak_has_its_grades_deadline';
      end if;
      if exists (
        select 1 from (select distinct segment_id, survey_id, found_on from added) finding
        where found_on <> (
          select surveyed_on from survey
          where survey.segment_id = finding.segment_id and survey.id = finding.survey_id))
      then
        raise using errcode = '23R01', constraint = 'leak_is_found_on_its_surveys_day';
      end if;
      return null;
    end $$;
    create trigger check_new_leaks after insert on leak referencing new table as added
      for each statement execute function check_new_leaks()
    """,
).ignorable()

pub const check_rises = db.step(
  "check_rises",
  """
    create function check_rise() returns trigger language plpgsql as $$
    begin
      if new.deadline <> least(old.deadline, (
        select end_of_interval(new.graded_on, interval_count, interval_unit)
        from grade where number = new.grade))
      then
        raise using errcode = '23R01', constraint = 'rise_resets_the_deadline';
      end if;
      return null;
    end $$;
    create trigger check_rise after update on leak
      for each row when (new.grade < old.grade) execute function check_rise()
    """,
).ignorable()

// A regrade that's entered after a later one leaves the leak's grade alone, so check_rise
// doesn't see it. This gives the day by which such a visit made its leak due, or null if it was
// no rise.
pub const create_end_of_late_rise = db.step(
  "create_end_of_late_rise",
  """
    create function end_of_late_rise(late visit) returns date language sql stable
    return (
      select end_of_interval(late.visited_on, interval_count, interval_unit)
      from leak, grade
      where leak.id = late.leak_id and grade.number = late.grade
        and late.outcome = 'regraded' and late.visited_on < leak.graded_on
        and late.grade < coalesce((
          select earlier.grade from visit earlier
          where earlier.leak_id = late.leak_id and earlier.outcome = 'regraded'
            and (earlier.visited_on, earlier.id) < (late.visited_on, late.id)
          order by earlier.visited_on desc, earlier.id desc limit 1), leak.found_grade))
    """,
).ignorable()

// These two triggers make a late rise leave exactly the sooner of the two deadlines, and let
// nothing else move one that check_rise doesn't see. They read the grades, so like it they're plain
// triggers, and they wait for the commit, when both the leak and its visit have been saved.
pub const check_late_rises = db.step(
  "check_late_rises",
  """
    create function check_late_rise() returns trigger language plpgsql as $$
    begin
      if (select deadline from leak where id = new.leak_id) > end_of_late_rise(new) then
        raise using errcode = '23R01', constraint = 'rise_resets_the_deadline';
      end if;
      return null;
    end $$;
    create function check_moved_deadline() returns trigger language plpgsql as $$
    begin
      if new.deadline > old.deadline or not exists (
        select 1 from visit
        where leak_id = new.id and deadline = new.deadline and end_of_late_rise(visit) = deadline)
      then
        raise using errcode = '23R01', constraint = 'deadline_moves_only_on_a_rise';
      end if;
      return null;
    end $$;
    create constraint trigger check_moved_deadline after update on leak initially deferred
      for each row when (new.deadline <> old.deadline and new.grade >= old.grade)
      execute function check_moved_deadline();
    create constraint trigger check_late_rise after insert on visit initially deferred
      for each row execute function check_late_rise()
    """,
).ignorable()

// ## A leak's record

// Without this and the next, a deadline could be counted from the wrong day or grade.
pub const new_leak_has_had_no_visit = db_rules.on_insert(
  "new_leak_has_had_no_visit",
  "leak",
  "new.graded_on = new.found_on and new.grade = new.found_grade and new.repaired_on is null",
).ignorable()

pub const leak_keeps_its_history = db_rules.on_update(
  "leak_keeps_its_history",
  "leak",
  """
    new.survey_id = old.survey_id and new.found_on = old.found_on
      and new.found_grade = old.found_grade and new.graded_on >= old.graded_on
    """,
).ignorable()

// A repaired leak changes only by a regrade for a day before its repair.
pub const repaired_leak_stays_repaired = db_rules.on_update(
  "repaired_leak_stays_repaired",
  "leak",
  """
    old.repaired_on is null or (
      new.repaired_on = old.repaired_on and new.location = old.location
        and (new.graded_on < old.repaired_on
          or (new.graded_on = old.graded_on and new.grade = old.grade)))
    """,
).ignorable()

pub const leak_stays_on_record = db_rules.on_delete("leak_stays_on_record", "leak", "false")

// ## Surveys

pub const surveyed_segment_has_next_date_2 = db_rules.always(
  "surveyed_segment_has_next_date_2",
  "segment",
  """
    next_survey_on is not null
      or not exists (select 1 from survey where segment_id = segment.id and not is_taken_back)
    """,
).ignorable()

pub const next_date_follows_latest_survey_2 = db_rules.always(
  "next_date_follows_latest_survey_2",
  "segment",
  """
    last_surveyed_on is not distinct from
        (select max(surveyed_on) from survey where segment_id = segment.id and not is_taken_back)
      and next_survey_on is not distinct from case interval_unit
        when 'days' then last_surveyed_on + interval_count
        when 'months' then (last_surveyed_on + make_interval(months => interval_count))::date
      end
    """,
).ignorable()

// Its leaks' deadlines were counted from that day.
pub const survey_keeps_its_day = db_rules.on_update(
  "survey_keeps_its_day",
  "survey",
  "new.surveyed_on = old.surveyed_on",
).ignorable()

// ## Accounts and crews

// Only a supervisor has to have an address, so with anyone else the crew would get no mail.
pub const crew_is_led_by_a_supervisor = db_rules.always(
  "crew_is_led_by_a_supervisor",
  "crew",
  "exists (select 1 from account where id = crew.supervisor_id and role = 'supervisor')",
).ignorable()

pub const first_admin_has_no_stored_token = db.step(
  "first_admin_has_no_stored_token",
  """
    alter table account
      add constraint first_admin_has_no_stored_token check (id <> 1 or token_hash is null)
    """,
).ignorable()
