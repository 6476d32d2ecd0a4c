// A team's routines.
import error
import json { Json }
import sql { Row }
import server/db { Page, Tx }
import server/http { Created }
import server/row
import server/row_ids { Id }
import server/verbs { Verbs }
import ./access { Bearer, Choreographer, Member, Routines }
import ./charts { Limits }
import ./history
import ./lists { Paging }
import ./members { Name }

pub fn add_routes(edit router: http.Router<Bearer>) {
  router.query("GET /routines", list_routines)
  router.change("POST /routines", add_routine)
  router.query("GET /routines/:id", find)
}

// The version counts the changes that have been made to it.
pub data Routine is Json, Row { id: Id<Routines>, name: Text, limits: Limits, version: Int }

pub fn find(caller: Member, edit tx: Tx, id: Id<Routines>) -> Routine {
  error.found(tx.find<Routine>(caller.routines(), id))
}

fn list_routines(caller: Member, edit tx: Tx, paging: Paging) -> Page<Routine> {
  tx.page<Routine>(caller.routines(), "id", paging.page())
}

data NewRoutine is Json { name: Name, limits: Limits }

fn add_routine(caller: Choreographer, edit tx: Tx, new: NewRoutine) -> Created<Routine> {
  Limits { tempo, min_spacing, top_speed } = new.limits
  routine = row.required(tx.execute_one<Routine>("""
    insert into {caller.routines()} (name, tempo, min_spacing, top_speed)
    values ({new.name}, {tempo}, {min_spacing}, {top_speed}) returning *
    """))
  history.record(caller, edit tx, routine, [], :nothing)
  Created(routine)
}
