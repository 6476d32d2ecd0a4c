// Choreographers place dancers, captains read the whole chart, and everyone reads their own path.
import json { Json }
import server/db { Tx }
import server/http
import server/row_ids { Id }
import server/verbs { Verbs }
import ./access { Bearer, Choreographer, Lead, Member, Routines }
import ./book
import ./changes { SentChanges }
import ./charts { Limits }
import ./members { Named }
import ./paths { Mark }
import ./routines { Routine }

pub fn add_routes(edit router: http.Router<Bearer>) {
  router.query("GET /routines/:id/my-path", show_own_path)
  router.query("GET /routines/:id/chart", show_chart)
  router.with(book.checking, group => {
    group.change("POST /routines/:id/placements", place)
    group.change("PATCH /routines/:id/limits", set_limits)
  })
}

data OwnPath is Json { routine: Routine, placements: List<Mark> }

fn show_own_path(caller: Member, edit tx: Tx, id: Id<Routines>) -> OwnPath {
  OwnPath {
    routine: routines.find(caller, edit tx, id),
    placements: tx.all<Mark>("select count, x, y from {caller.own_positions(id)} order by count"),
  }
}

data DancerPath is Json { dancer: Named, placements: List<Mark> }
data WholeChart is Json { routine: Routine, paths: List<DancerPath> }

fn show_chart(caller: Lead, edit tx: Tx, id: Id<Routines>) -> WholeChart {
  routine = routines.find(caller.member, edit tx, id)
  chart = book.load(caller, edit tx, routine)
  dancers = members.all_named(caller.member, edit tx, chart.paths.keys())
  WholeChart {
    routine,
    paths: dancers.map(dancer => DancerPath {
      dancer,
      placements: chart.paths[dancer.id.value].marks,
    }),
  }
}

data Placements is Json { changes: SentChanges }

fn place(caller: Choreographer, edit tx: Tx, id: Id<Routines>, sent: Placements) -> Routine {
  // All that was sent is made, and the limits stay as they are.
  claim before book.revise(_, _, target, _, limits, made, _) {
    last changes.read_distinct(_, _, asked, _) returned accepted
      and asked == sent.changes
      and made == accepted
      and limits == target.limits
  }

  routine = routines.find(caller.member, edit tx, id)
  current = book.load(caller.lead(), edit tx, routine)
  wanted = changes.read_distinct(caller.member, edit tx, sent.changes, current)
  book.revise(caller, edit tx, routine, current, routine.limits, wanted)
}

fn set_limits(
  caller: Choreographer,
  edit tx: Tx,
  id: Id<Routines>,
  patch: http.Patch<Limits>,
) -> Routine {
  routine = routines.find(caller.member, edit tx, id)
  current = book.load(caller.lead(), edit tx, routine)
  book.revise(caller, edit tx, routine, current, patch.applied_to(routine.limits), [])
}
