// The tables, and the rules that the database itself keeps.
import server/db
import server/db_rules
import server/idempotency_sql
import server/jobs_sql

// A database that the first release made has had just these.
const first_release: List<db.Step> = [
  // Another app has another id, so neither starts on the other's database.
  db.app_id("52bbb75127547952"),
  idempotency_sql.create_table,
  db.step(
    "create_account",
    """
      create table account (
        id bigserial primary key,
        name text not null,
        role text not null check (role in ('surveyor', 'supervisor', 'admin')),
        email text,
        token_hash bytea unique,
        constraint supervisor_has_email check (role <> 'supervisor' or email is not null));
      insert into account (name, role) values ('admin', 'admin')
      """,
  ),
  db.step(
    "create_grade",
    """
      create table grade (
        number integer primary key,
        interval_count integer not null check (interval_count >= 0),
        interval_unit text not null check (interval_unit in ('days', 'months')))
      """,
  ),
  db.step(
    "create_crew",
    """
      create table crew (
        id bigserial primary key,
        name text not null unique,
        supervisor_id bigint not null references account);
      create index crew_by_supervisor on crew (supervisor_id);
      alter table account
        add column crew_id bigint references crew,
        add constraint only_surveyor_has_crew check (role = 'surveyor' or crew_id is null)
      """,
  ),
  db.step(
    "create_segment",
    """
      create table segment (
        id bigserial primary key,
        name text not null unique,
        crew_id bigint not null references crew,
        interval_count integer not null check (interval_count >= 1),
        interval_unit text not null check (interval_unit in ('days', 'months')));
      create index segment_by_crew on segment (crew_id, id)
      """,
  ),
  db.step(
    "create_survey",
    """
      create table survey (
        id bigserial primary key,
        segment_id bigint not null references segment,
        surveyed_on date not null,
        surveyed_by bigint not null references account,
        unique (segment_id, id));
      alter table segment
        add column last_surveyed_on date,
        add column next_survey_on date check (next_survey_on > last_surveyed_on)
      """,
  ),
  db_rules.always(
    "surveyed_segment_has_next_date",
    "segment",
    "next_survey_on is not null or not exists (select 1 from survey where segment_id = segment.id)",
  ),
  db.step(
    "create_leak",
    """
      create table leak (
        id bigserial primary key,
        segment_id bigint not null,
        survey_id bigint not null,
        location text not null,
        found_on date not null,
        found_grade integer not null references grade,
        graded_on date not null check (graded_on >= found_on),
        grade integer not null references grade,
        deadline date not null check (deadline >= found_on),
        repaired_on date check (repaired_on >= graded_on),
        constraint leak_is_on_its_surveys_segment
          foreign key (segment_id, survey_id) references survey (segment_id, id));
      create index leak_by_survey on leak (segment_id, survey_id)
      """,
  ),
  db_rules.on_delete("leak_stays_on_record", "leak", "false"),
  db.step(
    "create_visit",
    """
      create table visit (
        id bigserial primary key,
        leak_id bigint not null references leak,
        visited_on date not null,
        visited_by bigint not null references account,
        outcome text not null check (outcome in ('regraded', 'repaired')),
        grade integer not null references grade,
        deadline date not null);
      create index visit_by_leak on visit (leak_id, id)
      """,
  ),
  db_rules.on_update(
    "deadline_moves_only_on_a_rise",
    "leak",
    "new.deadline = old.deadline or (new.grade < old.grade and new.deadline < old.deadline)",
  ),
  db_rules.on_update("repair_is_final", "leak", "old.repaired_on is null"),
  db.step(
    "index_open_leaks",
    "create index open_leak_by_deadline on leak (deadline) where repaired_on is null",
  ),
  jobs_sql.create_calls_table,
]

pub type Migrations {}

// At startup the server runs any of these that it hasn't run before. To change a table, add a step
// at the end, and never edit one that has run.
pub Migrations is db.Schema {
  steps = first_release + [
    // The database works each date out again by its own calendar, so no route can save a wrong one.
    db.step(
      "create_end_of_interval",
      """
        create function end_of_interval(start date, n integer, unit text) returns date
        language sql immutable
        return case unit
          when 'days' then start + n
          when 'months' then (start + make_interval(months => n))::date
        end
        """,
    ).ignorable(),
    // These two are plain triggers because db_rules would have all the writers of a grade take
    // turns, which made surveys up to five times slower. They needn't take turns: a write that
    // overlaps a change to its grade's interval just counts as the earlier of the two. They raise
    // the code that db_rules does, so that the call gets a 500 and the log names the rule.
    db.step(
      "check_new_leaks",
      """
        create function check_new_leaks() returns trigger language plpgsql as $$
        begin
          if exists (
            select 1 from added join grade on grade.number = added.grade
            where added.deadline
              is distinct from end_of_interval(added.found_on, interval_count, interval_unit))
          then
            raise using errcode = '23R01', constraint = 'new_leak_has_its_grades_deadline';
          end if;
          if exists (
            select 1 from (select distinct segment_id, survey_id, found_on from added) finding
            where found_on <> (
              select surveyed_on from survey
              where survey.segment_id = finding.segment_id and survey.id = finding.survey_id))
          then
            raise using errcode = '23R01', constraint = 'leak_is_found_on_its_surveys_day';
          end if;
          return null;
        end $$;
        create trigger check_new_leaks after insert on leak referencing new table as added
          for each statement execute function check_new_leaks()
        """,
    ).ignorable(),
    db.step(
      "check_rises",
      """
        create function check_rise() returns trigger language plpgsql as $$
        begin
          if new.deadline <> least(old.deadline, (
            select end_of_interval(new.graded_on, interval_count, interval_unit)
            from grade where number = new.grade))
          then
            raise using errcode = '23R01', constraint = 'rise_resets_the_deadline';
          end if;
          return null;
        end $$;
        create trigger check_rise after update on leak
          for each row when (new.grade < old.grade) execute function check_rise()
        """,
    ).ignorable(),
    // Without these, a deadline could be counted from the wrong day or grade.
    db_rules.on_insert(
      "new_leak_has_had_no_visit",
      "leak",
      "new.graded_on = new.found_on and new.grade = new.found_grade and new.repaired_on is null",
    ).ignorable(),
    db_rules.on_update(
      "leak_keeps_its_history",
      "leak",
      """
        new.survey_id = old.survey_id and new.found_on = old.found_on
          and new.found_grade = old.found_grade and new.graded_on >= old.graded_on
        """,
    ).ignorable(),
    db_rules.always(
      "next_date_follows_latest_survey",
      "segment",
      """
        last_surveyed_on is not distinct from
            (select max(surveyed_on) from survey where segment_id = segment.id)
          and next_survey_on is not distinct from case interval_unit
            when 'days' then last_surveyed_on + interval_count
            when 'months' then (last_surveyed_on + make_interval(months => interval_count))::date
          end
        """,
    ).ignorable(),
    // Its leaks' deadlines were counted from that day.
    db_rules.on_update("survey_keeps_its_day", "survey", "new.surveyed_on = old.surveyed_on")
      .ignorable(),
    // Only a supervisor has to have an address, so with anyone else the crew would get no mail.
    db_rules.always(
      "crew_is_led_by_a_supervisor",
      "crew",
      "exists (select 1 from account where id = crew.supervisor_id and role = 'supervisor')",
    ).ignorable(),
    // No route can revoke a token of the first admin's, so one that's stored gets its own account.
    db.step(
      "move_first_admins_stored_token",
      """
        with moved as (
          update account set token_hash = null from account was
          where account.id = 1 and was.id = 1 and was.token_hash is not null
          returning was.name, was.email, was.token_hash)
        insert into account (name, role, email, token_hash)
          select name, 'admin', email, token_hash from moved
        """,
    ).ignorable(),
    db.step(
      "first_admin_has_no_stored_token",
      """
        alter table account
          add constraint first_admin_has_no_stored_token check (id <> 1 or token_hash is null)
        """,
    ).ignorable(),
    // A regrade that's entered after a later one leaves the leak's grade alone, so check_rise
    // doesn't see it. This gives the day by which such a visit made its leak due, or null if it was
    // no rise.
    db.step(
      "create_end_of_late_rise",
      """
        create function end_of_late_rise(late visit) returns date language sql stable
        return (
          select end_of_interval(late.visited_on, interval_count, interval_unit)
          from leak, grade
          where leak.id = late.leak_id and grade.number = late.grade
            and late.outcome = 'regraded' and late.visited_on < leak.graded_on
            and late.grade < coalesce((
              select earlier.grade from visit earlier
              where earlier.leak_id = late.leak_id and earlier.outcome = 'regraded'
                and (earlier.visited_on, earlier.id) < (late.visited_on, late.id)
              order by earlier.visited_on desc, earlier.id desc limit 1), leak.found_grade))
        """,
    ).ignorable(),
    // Between them, these make a late rise leave exactly the sooner of the two deadlines, and let
    // nothing else move one that check_rise doesn't see. They read the grades, so like it they're
    // plain triggers, and they wait for the commit, when both the leak and its visit have been
    // saved.
    db.step(
      "check_late_rises",
      """
        create function check_late_rise() returns trigger language plpgsql as $$
        begin
          if (select deadline from leak where id = new.leak_id) > end_of_late_rise(new) then
            raise using errcode = '23R01', constraint = 'rise_resets_the_deadline';
          end if;
          return null;
        end $$;
        create function check_moved_deadline() returns trigger language plpgsql as $$
        begin
          if new.deadline > old.deadline or not exists (
            select 1 from visit
            where leak_id = new.id and deadline = new.deadline and end_of_late_rise(visit) = deadline)
          then
            raise using errcode = '23R01', constraint = 'deadline_moves_only_on_a_rise';
          end if;
          return null;
        end $$;
        create constraint trigger check_moved_deadline after update on leak initially deferred
          for each row when (new.deadline <> old.deadline and new.grade >= old.grade)
          execute function check_moved_deadline();
        create constraint trigger check_late_rise after insert on visit initially deferred
          for each row execute function check_late_rise()
        """,
    ).ignorable(),
    db_rules.drop("deadline_moves_only_on_a_rise").ignorable(),
    // A repaired leak changes only by a regrade for a day before its repair.
    db_rules.on_update(
      "repaired_leak_stays_repaired",
      "leak",
      """
        old.repaired_on is null or (
          new.repaired_on = old.repaired_on and new.location = old.location
            and (new.graded_on < old.repaired_on
              or (new.graded_on = old.graded_on and new.grade = old.grade)))
        """,
    ).ignorable(),
    db_rules.drop("repair_is_final").ignorable(),
    // This isn't ignorable, since an older build would put tokens in cookies again.
    db.step(
      "create_browser_session",
      """
        create table browser_session (
          hash bytea primary key,
          token_hash bytea not null,
          ends_at timestamptz not null);
        create index browser_session_by_end on browser_session (ends_at)
        """,
    ),
    db.step(
      "add_grade_recheck",
      """
        alter table grade
          add column recheck_count integer check (recheck_count >= 1),
          add column recheck_unit text check (recheck_unit in ('days', 'months')),
          add constraint recheck_is_whole check ((recheck_count is null) = (recheck_unit is null))
        """,
    ).ignorable(),
    // A survey that's taken back keeps its row, since its leaks refer to it. This isn't ignorable,
    // since an older build would list it again.
    db.step(
      "add_survey_is_taken_back",
      "alter table survey add column is_taken_back boolean not null default false",
    ),
    // These two replace the rules that counted every survey.
    db_rules.always(
      "surveyed_segment_has_next_date_2",
      "segment",
      """
        next_survey_on is not null
          or not exists (select 1 from survey where segment_id = segment.id and not is_taken_back)
        """,
    ).ignorable(),
    db_rules.always(
      "next_date_follows_latest_survey_2",
      "segment",
      """
        last_surveyed_on is not distinct from
            (select max(surveyed_on) from survey where segment_id = segment.id and not is_taken_back)
          and next_survey_on is not distinct from case interval_unit
            when 'days' then last_surveyed_on + interval_count
            when 'months' then (last_surveyed_on + make_interval(months => interval_count))::date
          end
        """,
    ).ignorable(),
    db_rules.drop("surveyed_segment_has_next_date").ignorable(),
    db_rules.drop("next_date_follows_latest_survey").ignorable(),
    // A page of the plan goes on from its place in each of these three.
    db.step(
      "index_repairs",
      """
        create index concurrently if not exists open_leak_by_repair on leak (deadline, grade, id)
        where repaired_on is null
        """,
    ),
    db.step(
      "index_rechecks",
      """
        create index concurrently if not exists open_leak_by_grading on leak (grade, graded_on, id)
        where repaired_on is null
        """,
    ),
    db.step(
      "index_next_surveys",
      "create index concurrently if not exists segment_by_next_survey on segment (next_survey_on, id)",
    ),
    db.step("drop_open_leak_by_deadline", "drop index concurrently if exists open_leak_by_deadline")
      .ignorable(),
    // The last day from which the interval ends by `day`. Going back some months can miss it by up
    // to three days, since a month after each of January 28 to 31 may be February 28.
    db.step(
      "create_last_start_of_interval",
      """
        create function last_start_of_interval(day date, n integer, unit text) returns date
        language sql immutable
        return end_of_interval(day + 1, -n, unit)
          - (end_of_interval(end_of_interval(day + 1, -n, unit), n, unit) > day)::integer
        """,
    ).ignorable(),
  ]
}
