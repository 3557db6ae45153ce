// The leak survey service. Any number of copies can share the database. database.stet has the
// tables, access.stet says who may do what, and NOTES.md lists the rules that must always hold.

import cores
import keys
import settings
import sql
import system
import server/config
import server/db { Db, Tx }
import server/http
import ./access { Leaks, Role }
import ./accounts
import ./browser
import ./calendar
import ./crews
import ./database
import ./filing
import ./grades
import ./leaks { Leak }
import ./morning { Mailer }
import ./plan
import ./plan_report
import ./report
import ./schedule { Schedule }
import ./segments
import ./standing { Standing }
import ./surveys
import ./visits

// These hold for every route, including any that's added later. The database checks a deadline
// against the day that it's given, but can't tell whether that day has come.
claim before Standing.regraded(_, to, day, _) inside db.change {
  calendar.has_come(day) and any grades.all returned scale { scale.has(to) }
}

// A regrade that isn't entered after a later one is compared with the leak's present grade.
claim before Standing.regraded(leak, _, day, previous) inside db.change {
  day < leak.graded_on or previous == leak.grade
}

claim before Standing.repaired(_, day) inside db.change { calendar.has_come(day) }
claim before Schedule.surveyed(_, day) inside db.change { calendar.has_come(day) }

// A leak's record is only saved as it was read, with one regrade or one repair.
claim before Tx.save<Leaks, sql.Everyone, Leak>(_, _, was, now) inside db.change {
  Tx.find<Leak> returned some(was)
    and now == Leak { ..was, standing: now.standing }
    and (Standing.regraded(was.standing) returned now.standing
      or Standing.repaired(was.standing) returned now.standing)
}

fn add_routes(edit router: access.Router, mailer: Mailer) {
  from mailer

  accounts.add_routes(edit router)
  grades.add_routes(edit router)
  crews.add_routes(edit router)
  segments.add_routes(edit router)
  surveys.add_routes(edit router)
  leaks.add_routes(edit router)
  visits.add_routes(edit router)
  plan.add_routes(edit router)
  browser.add_routes(edit router)

  // A bearer token has no kind, which is written "_".
  router.with(http.Options { caller_kinds: ["_", "browser"] }, reports => {
    report.add_routes(edit reports)
    plan_report.add_routes(edit reports)
    filing.add_routes(edit reports)
  })

  router.background(morning.run_daily)
  router.background(() => morning.run_jobs(mailer))
  router.health("/healthz", () => true)
}

// HOSTS lists the names that the server answers to, and DATABASE_URL names the database.
pub fn main() {
  system.private_file_modes()  // so that this machine's other users can't read what it saves
  host = settings.host("HOST") else "127.0.0.1"
  port = settings.port("PORT") else 8080
  admin_token = Keys.get("ADMIN_TOKEN") else fail config.invalid("ADMIN_TOKEN", "it isn't set")
  if not keys.has_min_size(admin_token, 16) {
    fail config.invalid("ADMIN_TOKEN", "it's under 16 bytes, so it could be guessed")
  }

  local_zone = calendar.zone_from_settings()
  http_config = http.Config { max_body: 65_536, staff_role: Int(Role.admin) }

  // Check the settings first, since a migration can't be undone.
  http_config.validate(host)
  _ = Mailer.from_settings()

  // Transactions behave as if they ran one at a time, across all copies of the server. So what a
  // handler has checked is still true when it commits.
  var opened = db.open_from_settings(db.all_serializable())
  opened.migrate<database.Migrations>()

  // Up to four cores serve requests. They share what's created above, and the database's
  // connections. Each has its own copy of anything that's created inside this call.
  cores.each(config.core_count(port), _ => {
    mailer = Mailer.from_settings()
    with Db = opened, settings.Given = settings.give(local_zone) {
      http.serve(
        host,
        port,
        http_config,
        request => access.sign_in(request, admin_token),
        http.json_errors,
        router => add_routes(edit router, mailer),
        order: browser.SendsToForm {},
      )
    }
  })
}
