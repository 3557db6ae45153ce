// The database's migrations, in the order that they run. schema/tables.stet and schema/rules.stet
// have what's in force today, and schema/dropped.stet has what no longer is.
//
// Whether a step is `ignorable` only decides if `out/deploy back` may go back past it. No step here
// keeps an older build from starting and serving.
import server/db
import server/idempotency_sql
import server/jobs_sql
import ./schema/dropped
import ./schema/rules
import ./schema/tables

// A database that the first release made has had just these.
const first_release: List<db.Step> = [
  // Another app has another id, so neither starts on the other's database.
  db.app_id("52bbb75127547952"),
  idempotency_sql.create_table,
  tables.create_account,
  tables.create_grade,
  tables.create_crew,
  tables.create_segment,
  tables.create_survey,
  dropped.surveyed_segment_has_next_date,
  tables.create_leak,
  rules.leak_stays_on_record,
  tables.create_visit,
  dropped.deadline_moves_only_on_a_rise,
  dropped.repair_is_final,
  dropped.index_open_leaks,
  jobs_sql.create_calls_table,
]

pub type Migrations {}

// At startup the server runs any of these that it hasn't run before. To change a table, add a step
// at the end, and never edit one that has run.
pub Migrations is db.Schema {
  steps = first_release + [
    tables.create_end_of_interval,
    rules.check_new_leaks,
    rules.check_rises,
    rules.new_leak_has_had_no_visit,
    rules.leak_keeps_its_history,
    dropped.next_date_follows_latest_survey,
    rules.survey_keeps_its_day,
    rules.crew_is_led_by_a_supervisor,
    tables.move_first_admins_stored_token,
    rules.first_admin_has_no_stored_token,
    rules.create_end_of_late_rise,
    rules.check_late_rises,
    dropped.drop_deadline_moves_only_on_a_rise,
    rules.repaired_leak_stays_repaired,
    dropped.drop_repair_is_final,
    tables.create_browser_session,
    tables.add_grade_recheck,
    tables.add_survey_is_taken_back,
    rules.surveyed_segment_has_next_date_2,
    rules.next_date_follows_latest_survey_2,
    dropped.drop_surveyed_segment_has_next_date,
    dropped.drop_next_date_follows_latest_survey,
    tables.index_repairs,
    tables.index_rechecks,
    tables.index_next_surveys,
    dropped.drop_open_leak_by_deadline,
    tables.create_last_start_of_interval,
  ]
}
