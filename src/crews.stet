// A crew has one supervisor, who may have several crews. A surveyor's account names their crew.
import error
import json { Json }
import sql { Row }
import server/db { Page, Tx }
import server/http { Created }
import server/row
import server/row_ids { Id }
import server/verbs { Verbs }
import ./access { Admin, Crews, Member, Role }
import ./fields { Name, Paging }

pub fn add_routes(edit router: access.Router) {
  router.read("GET /crews", list_crews)
  router.change("POST /crews", add_crew)
  router.change("PATCH /crews/:id", change_crew)
}

data Crew is Json, Row { id: Id<Crews>, name: Name, supervisor_id: Int }
data Details is Json { name: Name, supervisor_id: Int }

fn list_crews(_: Member, paging: Paging) -> Page<Crew> {
  db.page<Crew>(access.crews(), "id", paging.page())
}

fn add_crew(admin: Admin, edit tx: Tx, new: Details) -> Created<Crew> {
  check_supervisor(admin, edit tx, new.supervisor_id)
  Created(row.required(tx.execute_one<Crew>("""
    insert into {access.crews_to_set(admin)} (name, supervisor_id)
    values ({new.name}, {new.supervisor_id}) returning *
    """)))
}

fn change_crew(admin: Admin, edit tx: Tx, id: Int, patch: http.Patch<Details>) -> Crew {
  crews = access.crews_to_set(admin)
  before = error.found(tx.find<Crew>(crews, id))
  details = patch.applied_to(Details { name: before.name, supervisor_id: before.supervisor_id })
  check_supervisor(admin, edit tx, details.supervisor_id)
  after = Crew { ..before, name: details.name, supervisor_id: details.supervisor_id }
  tx.save(crews, before, after)
  after
}

fn check_supervisor(admin: Admin, edit tx: Tx, id: Int) {
  role = tx.one<Role>("select role from {access.accounts(admin)} where id = {id}")
  if role != some(:supervisor) {
    fail fields.invalid("supervisor_id", "that isn't a supervisor")
  }
}

// Fails with 400 unless the `crew_id` in a request names a crew.
pub fn check_exists(edit tx: Tx, crew_id: Int) {
  if tx.find<Crew>(access.crews(), crew_id) is none {
    fail fields.invalid("crew_id", "there's no such crew")
  }
}
