// Keeps an approval or an adoption from discarding newer work, unless the choreographer asks it to.
import big
import format
import json { Json }
import server/db { Tx }
import server/http
import server/row_ids { Id }
import ./access { Lead, Revisions }
import ./book
import ./charts { Chart }
import ./conflicts { Conflict }
import ./refusals

// `?overwrite=` is the routine's version whose conflicting placements may be replaced. It can be
// any whole number, however large.
pub data Overwrite { overwrite: big.Integer? = none }
pub Overwrite is http.Query { null_is_none = false }

pub fn Overwrite.allows(self, version: Int) -> Bool {
  claim result == (@overwrite is some(asked) and asked.value() == version)

  @overwrite is some(asked) and asked.to_int() == some(version)
}

pub data PlanConflict is Json { revision_id: Id<Revisions>, conflict: format.Flat<Conflict> }

pub type Conflicts = of_revision(List<Conflict>) | of_plan(List<PlanConflict>)

fn Conflicts.is_empty(self) -> Bool {
  match self {
    :of_revision(listed) => listed.is_empty()
    :of_plan(listed) => listed.is_empty()
  }
}

// Fails if there are conflicts that the caller didn't ask to overwrite on this version, which is
// the routine's present one. `outcome` gives the chart that overwriting them would leave.
pub fn refuse_conflicts(
  caller: Lead,
  edit tx: Tx,
  take found: Conflicts,
  version: Int,
  overwrite: Overwrite,
  outcome: fn() -> Chart,
) {
  if found.is_empty() or overwrite.allows(version) { return }

  // A refusal that overwriting wouldn't get past comes first.
  _ = book.require_safe(caller, edit tx, outcome())
  fail refusals.of_conflicts(found, version)
}
