// Which dancers the pending revisions would move, across all of a team's routines.
import json { Json }
import sql { Row }
import server/db { Page, Tx }
import server/http
import server/row
import server/row_ids { Id }
import server/verbs { Verbs }
import ./access { Bearer, Choreographer, Members, Revisions, Routines }
import ./book
import ./changes { StoredChanges }
import ./lists { Paging }
import ./members { Named }
import ./routines { Routine }

pub fn add_routes(edit router: http.Router<Bearer>) {
  router.with(book.checking, group => group.query("GET /pending-moves", list_pending_moves))
}

data Pending is Row { id: Id<Revisions>, routine_id: Id<Routines>, proposed_by: Id<Members> }

data PendingMove is Json {
  revision_id: Id<Revisions>,
  routine_id: Id<Routines>,
  routine_name: Text,
  proposed_by: Named,
  dancers: List<Named>,
}

// Each revision is compared by itself with its routine as it is now.
fn list_pending_moves(caller: Choreographer, edit tx: Tx, paging: Paging) -> Page<PendingMove> {
  (member, lead) = (caller.member, caller.lead())
  rows = lead.revisions().where("status = 'pending'")
  page = tx.page<Pending>(rows, "routine_id, id", paging.page())

  // Charts and changes can be large, so only one of each is held at a time.
  var items = List<PendingMove>()
  for of_routine in page.items.chunks_by(pending => pending.routine_id) {
    routine = routines.find(member, edit tx, of_routine[0].routine_id)
    current = book.load(lead, edit tx, routine)
    for pending in of_routine {
      stored = row.required(
        tx.one<StoredChanges>("select changes from {lead.revisions()} where id = {pending.id}")
      )
      moved = current.moved_by(changes.from_store(stored))
      items.push(PendingMove {
        revision_id: pending.id,
        routine_id: routine.id,
        routine_name: routine.name,
        proposed_by: members.named(member, edit tx, pending.proposed_by.value),
        dancers: members.all_named(member, edit tx, moved),
      })
    }
  }

  Page { items, next: page.next }
}
