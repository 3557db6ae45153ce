// The morning run. It saves a job for each supervisor, which works out their crews' overdue leaks
// and coming work, and mails them. So one bad address holds up nobody else, and a restart loses
// nothing.
import error
import settings
import smtp
import sql { Row }
import server/db { Tx }
import server/jobs
import server/jobs_sql { Queue }
import server/mail
import ./access
import ./calendar
import ./mail_coming { ComingPart }
import ./mail_overdue { OverduePart }

pub type Mailer { relay: mail.Relay, sender: smtp.Mailbox }

pub fn Mailer.from_settings() -> Mailer {
  address = settings.parsed("MAIL_FROM", text => smtp.Address.parse(text), "an email address")
    else fail settings.invalid("MAIL_FROM", "isn't set")

  var relay = mail.relay("SMTP")
  if settings.has("SMTP_LOGIN") { relay = relay.with_login_from_env("SMTP_LOGIN") }
  Mailer { relay, sender: smtp.Mailbox { name: "Leak surveys", address } }
}

// A job's owner is a supervisor's id. Its value is the day of its run, for an operator to read.
data Summaries {}
Summaries is jobs_sql.Queue<Text> { name = "morning summaries" }

pub fn run_daily() {
  jobs_sql.daily("morning run", calendar.local_zone(), add_jobs, hour: 6)
}

fn add_jobs(edit tx: Tx) {
  for id in tx.all<Int>("select distinct supervisor_id from {access.crews()} order by 1") {
    // If yesterday's is still unsent, it would now say the same as today's.
    Summaries {}.remove_for(edit tx, "{id}")
    Summaries {}.add(edit tx, "{id}", "{calendar.today()}")
  }
}

pub fn run_jobs(mailer: Mailer) {
  Summaries {}.run_calls(
    :one_peer,
    (owner: Text, _: jobs.Job<Text>) => {
      send_summary(mailer, owner.to_int() else panic("a job's owner is an account's id"))
    },
    jobs.Options { try_timeout: mail.try_timeout },
  )
}

data Recipient is Row { name: Text, email: Text? }

// Each try reads everything afresh, so a late mail is still right, and goes by who has the crew
// now.
fn send_summary(mailer: Mailer, supervisor_id: Int) {
  // A mail never goes by the day of its run, which may have passed.
  claim before OverduePart.read(_, _, day) { calendar.today returned day }
  claim before ComingPart.read(_, day) { OverduePart.read(today: day) returned _ }

  scope = access.for_summary(supervisor_id)
  recipient = db.one<Recipient>("select name, email from {scope.recipient}")
  Recipient { name, email } = recipient else return  // They no longer have a crew.
  address = smtp.Address.parse(email else panic("the database gives each supervisor an address"))
    else fail jobs.give_up(error.other("a supervisor's address isn't valid"))

  today = calendar.today()
  overdue = OverduePart.read(scope.leaks, scope.segments, today)
  coming = ComingPart.read(scope, today)
  message = smtp.Mail {
    sender: mailer.sender,
    to: [smtp.Mailbox { name, address }],
    subject: overdue.subject(),
    text: "{overdue.text()}\n{coming.text()}",
  }

  // There's no key, since a mailbox would hide a later try whose text is newer.
  jobs.require_sent(mail.try_send_smtp(mailer.relay, "", message))
}
