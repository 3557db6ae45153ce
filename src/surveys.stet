// A survey is one walk along a segment, and is recorded along with the leaks that it found and
// those that it regraded, which requests and replies call its rechecks.
import error
import format { Flat }
import json { Json }
import sql { Row }
import time { Date }
import server/db { Page, Tx }
import server/http { Created }
import server/row
import server/verbs { Verbs }
import ./access { Member, Supervisor }
import ./calendar { Day }
import ./fields { Paging }
import ./grades
import ./leaks { Finding, LeakView }
import ./schedule { Schedule }
import ./segments { Segment }
import ./standing { Standing }
import ./visits { SurveyRegrades }

pub fn add_routes(edit router: access.Router) {
  router.query("GET /segments/:id/surveys", list_surveys)
  router.change("POST /segments/:id/surveys", record_survey)
  router.change("DELETE /segments/:id/surveys/:survey_id", take_back_survey)
}

pub data Survey is Json, Row { id: Int, segment_id: Int, surveyed_on: Date, surveyed_by: Int }

fn list_surveys(caller: Member, edit tx: Tx, id: Int, paging: Paging) -> Page<Survey> {
  _ = error.found(tx.find<Segment>(access.segments(caller), id))
  rows = access.surveys(caller).read_only().where("segment_id = {id}")
  tx.page<Survey>(rows, "id desc", paging.page())
}

data NewSurvey { surveyed_on: Day?, leaks: List<Finding> = [], regrades: SurveyRegrades = [] }
NewSurvey is Json { regrades as "rechecks" }

data Recorded { survey: Flat<Survey>, leaks: List<LeakView>, regraded: List<LeakView> }
Recorded is Json { regraded as "rechecked" }

fn record_survey(caller: Member, edit tx: Tx, id: Int, new: NewSurvey) -> Created<Recorded> {
  claim before Schedule.surveyed(_, day) { calendar.is_day_of_work(day, new.surveyed_on) }
  claim before Standing.regraded(_, _, day, _) { Schedule.surveyed(_, day) returned _ }
  claim if succeeds {
    visits.add_survey_regrades(regrades: new.regrades) returned _
  }

  claim if succeeds {
    any grades.all returned scale {
      leaks.add_findings(findings: new.leaks, scale: scale) returned _
    }
  }

  today = calendar.today()
  surveyed_on = calendar.day_of_work("surveyed_on", new.surveyed_on, today)
  segments.mark_surveyed(caller, edit tx, id, surveyed_on)
  survey = row.required(tx.execute_one<Survey>("""
    insert into {access.surveys(caller)} (segment_id, surveyed_on, surveyed_by)
    values ({id}, {surveyed_on}, {caller.account_id}) returning *
    """))

  scale = grades.all(edit tx)

  // The regrades come first, so that none can name a leak that this survey adds.
  regraded = visits.add_survey_regrades(caller, edit tx, id, surveyed_on, new.regrades, scale)
  found = leaks.add_findings(caller, edit tx, survey, new.leaks, scale)
  Created(Recorded {
    survey: Flat(survey),
    leaks: found.map(leak => leak.view(scale, today)),
    regraded: regraded.map(leak => leak.view(scale, today)),
  })
}

// This is for one that was entered by mistake. The leaks that it found stay on record, and so do
// its regrades, since undoing one could give a leak more time.
fn take_back_survey(by: Supervisor, edit tx: Tx, id: Int, survey_id: Int) {
  claim before segments.rewind(_, _, segment_id) {
    segment_id == id and Tx.execute_one<Survey> returned some(_)
  }

  claim if succeeds { segments.rewind returned _ }

  _ = error.found(tx.execute_one<Survey>("""
    update {access.surveys(by.caller)} set is_taken_back = true
    where segment_id = {id} and id = {survey_id} returning *
    """))

  segments.rewind(by, edit tx, id)
}
