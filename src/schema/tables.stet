// The tables, indexes and functions that the database has now. Every constraint here is in force,
// and rules.stet has the other rules.
import server/db

// ## Accounts and crews

pub const create_account = db.step(
  "create_account",
  """
    create table account (
      id bigserial primary key,
      name text not null,
      role text not null check (role in ('surveyor', 'supervisor', 'admin')),
      email text,
      token_hash bytea unique,
      constraint supervisor_has_email check (role <> 'supervisor' or email is not null));
    insert into account (name, role) values ('admin', 'admin')
    """,
)

// A build from before this step would put tokens in cookies again.
pub const create_browser_session = db.step(
  "create_browser_session",
  """
    create table browser_session (
      hash bytea primary key,
      token_hash bytea not null,
      ends_at timestamptz not null);
    create index browser_session_by_end on browser_session (ends_at)
    """,
)

// No route can revoke a token of the first admin's, so one that's stored gets its own account.
pub const move_first_admins_stored_token = db.step(
  "move_first_admins_stored_token",
  """
    with moved as (
      update account set token_hash = null from account was
      where account.id = 1 and was.id = 1 and was.token_hash is not null
      returning was.name, was.email, was.token_hash)
    insert into account (name, role, email, token_hash)
      select name, 'admin', email, token_hash from moved
    """,
).ignorable()

pub const create_crew = db.step(
  "create_crew",
  """
    create table crew (
      id bigserial primary key,
      name text not null unique,
      supervisor_id bigint not null references account);
    create index crew_by_supervisor on crew (supervisor_id);
    alter table account
      add column crew_id bigint references crew,
      add constraint only_surveyor_has_crew check (role = 'surveyor' or crew_id is null)
    """,
)

// ## Grades

pub const create_grade = db.step(
  "create_grade",
  """
    create table grade (
      number integer primary key,
      interval_count integer not null check (interval_count >= 0),
      interval_unit text not null check (interval_unit in ('days', 'months')))
    """,
)

pub const add_grade_recheck = db.step(
  "add_grade_recheck",
  """
    alter table grade
      add column recheck_count integer check (recheck_count >= 1),
      add column recheck_unit text check (recheck_unit in ('days', 'months')),
      add constraint recheck_is_whole check ((recheck_count is null) = (recheck_unit is null))
    """,
).ignorable()

// ## Segments and leaks

pub const create_segment = db.step(
  "create_segment",
  """
    create table segment (
      id bigserial primary key,
      name text not null unique,
      crew_id bigint not null references crew,
      interval_count integer not null check (interval_count >= 1),
      interval_unit text not null check (interval_unit in ('days', 'months')));
    create index segment_by_crew on segment (crew_id, id)
    """,
)

pub const create_survey = db.step(
  "create_survey",
  """
    create table survey (
      id bigserial primary key,
      segment_id bigint not null references segment,
      surveyed_on date not null,
      surveyed_by bigint not null references account,
      unique (segment_id, id));
    alter table segment
      add column last_surveyed_on date,
      add column next_survey_on date check (next_survey_on > last_surveyed_on)
    """,
)

// A survey that's taken back keeps its row, since its leaks refer to it. A build from before this
// step would list it again.
pub const add_survey_is_taken_back = db.step(
  "add_survey_is_taken_back",
  "alter table survey add column is_taken_back boolean not null default false",
)

pub const create_leak = db.step(
  "create_leak",
  """
    create table leak (
      id bigserial primary key,
      segment_id bigint not null,
      survey_id bigint not null,
      location text not null,
      found_on date not null,
      found_grade integer not null references grade,
      graded_on date not null check (graded_on >= found_on),
      grade integer not null references grade,
      deadline date not null check (deadline >= found_on),
      repaired_on date check (repaired_on >= graded_on),
      constraint leak_is_on_its_surveys_segment
        foreign key (segment_id, survey_id) references survey (segment_id, id));
    create index leak_by_survey on leak (segment_id, survey_id)
    """,
)

pub const create_visit = db.step(
  "create_visit",
  """
    create table visit (
      id bigserial primary key,
      leak_id bigint not null references leak,
      visited_on date not null,
      visited_by bigint not null references account,
      outcome text not null check (outcome in ('regraded', 'repaired')),
      grade integer not null references grade,
      deadline date not null);
    create index visit_by_leak on visit (leak_id, id)
    """,
)

// ## The plan's indexes

// A page of the plan goes on from its place in each of these three.
pub const index_repairs = db.step(
  "index_repairs",
  """
    create index concurrently if not exists open_leak_by_repair on leak (deadline, grade, id)
    where repaired_on is null
    """,
)

pub const index_rechecks = db.step(
  "index_rechecks",
  """
    create index concurrently if not exists open_leak_by_grading on leak (grade, graded_on, id)
    where repaired_on is null
    """,
)

pub const index_next_surveys = db.step(
  "index_next_surveys",
  "create index concurrently if not exists segment_by_next_survey on segment (next_survey_on, id)",
)

// ## The calendar

// The database works each date out again by its own calendar, so no route can save a wrong one.
pub const create_end_of_interval = db.step(
  "create_end_of_interval",
  """
    create function end_of_interval(start date, n integer, unit text) returns date
    language sql immutable
    return case unit
      when 'days' then start + n
      when 'months' then (start + make_interval(months => n))::date
    end
    """,
).ignorable()

// The last day from which the interval ends by `day`. Going back some months can miss it by up
// to three days, since a month after each of January 28 to 31 may be February 28.
pub const create_last_start_of_interval = db.step(
  "create_last_start_of_interval",
  """
    create function last_start_of_interval(day date, n integer, unit text) returns date
    language sql immutable
    return end_of_interval(day + 1, -n, unit)
      - (end_of_interval(end_of_interval(day + 1, -n, unit), n, unit) > day)::integer
    """,
).ignorable()
