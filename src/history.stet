// Every version of a routine: who made it, its limits, and what changed from the one before.
// Version 0 is the empty routine, so making each version's changes in turn gives any later chart.
import error
import json { Json }
import sql { Row }
import server/db { Page, Tx }
import server/http
import server/row
import server/row_ids { Id }
import server/verbs { Verbs }
import ./access {
  Adopted, Bearer, Choreographer, Lead, Member, Members, Revisions, Routines, Versions,
}
import ./book
import ./changes { StoredChanges }
import ./charts { Change, Limits }
import ./lists { Paging }
import ./routines { Routine }

pub fn add_routes(edit router: http.Router<Bearer>) {
  router.query("GET /routines/:id/versions", list_versions)
  router.query("GET /routines/:id/versions/:number", show_version)
  router.query("GET /routines/:id/my-updates", list_own_updates)
}

// The revisions that a version approves. One that's approved alone has just the version's changes.
pub type Approved = nothing | alone(Id<Revisions>) | in_plan(List<Id<Revisions>>)

data Adoption is Row { routine_id: Id<Routines>, version: Int, revision_id: Id<Revisions> }

pub fn record(
  caller: Choreographer,
  edit tx: Tx,
  saved: Routine,
  made: [Change],
  approved: Approved,
) {
  revision = if approved is :alone(id) { some(id) } else { none }
  Limits { tempo, min_spacing, top_speed } = saved.limits
  tx.execute("""
    insert into {caller.versions(saved.id)}
      (routine_id, version, made_by, revision_id, tempo, min_spacing, top_speed, changes)
    values ({saved.id}, {saved.version}, {caller.member.id}, {revision},
      {tempo}, {min_spacing}, {top_speed}, {changes.to_store(made)})
    """)

  if approved is :in_plan(ids) {
    rows =
      ids.map(revision_id => Adoption { routine_id: saved.id, version: saved.version, revision_id })
    _ = tx.insert_all(caller.adopted(saved.id), rows)
  }
}

// It has a revision_id just when it approved exactly one.
pub data Version is Json, Row {
  version: Int,
  made_by: Id<Members>,
  made_at: Moment,
  revision_id: Id<Revisions>?,
  revision_ids: List<Id<Revisions>>,
  limits: Limits,
}

pub data WholeVersion is Json, Row { version: Version, changes: StoredChanges }

// Both sets of rows have to be one routine's. `shown` picks what's shown of a version's changes.
pub fn with_revisions(
  versions: sql.Rows<Versions>,
  adopted: sql.Rows<Adopted>,
  shown: sql.Fragment<StoredChanges>,
) -> sql.Rows<WholeVersion> {
  """
    select version, made_by, made_at, tempo, min_spacing, top_speed, revision_ids,
      {shown} as changes,
      case when cardinality(revision_ids) = 1 then revision_ids[1] end as revision_id
    from {versions}, lateral (
      select array(
        select routine_version.revision_id where routine_version.revision_id is not null
        union all
        select revision_id from {adopted} where version = routine_version.version
        order by 1) as revision_ids) approved
    """
}

fn versions_of(caller: Lead, routine: Id<Routines>) -> sql.Rows<WholeVersion> {
  with_revisions(caller.versions(routine), caller.adopted(routine), "changes")
}

fn list_versions(caller: Lead, edit tx: Tx, id: Id<Routines>, paging: Paging) -> Page<Version> {
  routine = routines.find(caller.member, edit tx, id)
  tx.page<Version>(versions_of(caller, routine.id), "version", paging.page())
}

fn show_version(caller: Lead, edit tx: Tx, id: Id<Routines>, number: Int) -> WholeVersion {
  error.found(
    tx.one<WholeVersion>("select * from {versions_of(caller, id)} where version = {number}")
  )
}

// ## A member's updates

type Since = Int where 0 <= it <= 1_000_000_000
data Learned is http.Query { since: Since = 0 }

data Numbered is Row { version: Int }

fn list_own_updates(
  caller: Member,
  edit tx: Tx,
  id: Id<Routines>,
  learned: Learned,
  paging: Paging,
) -> Page<WholeVersion> {
  // A page of several versions is never over its size.
  claim if succeeds and result.items.size > 1 {
    result.items.sum(item => changes.from_store(item.changes).size) <= book.max_changes
  }

  routine = routines.find(caller, edit tx, id)
  rows = caller.own_versions(routine.id).where("version > {learned.since}")
  var wanted = paging.page()
  numbers = tx.page<Numbered>(rows, "version", wanted)

  // Those could have millions of changes between them, so they're read one at a time, and the page
  // ends when it's full. Only the changes that the caller is shown count.
  var items = List<WholeVersion>(), shown = 0
  for Numbered { version } in numbers.items {
    item = row.required(tx.one<WholeVersion>("select * from {rows} where version = {version}"))
    shown += changes.from_store(item.changes).size
    if shown > book.max_changes and not items.is_empty() {
      wanted.limit = items.size
      shorter = tx.page<Numbered>(rows.where("version <= {version}"), "version", wanted)
      return Page { items, next: shorter.next }
    }

    items.push(item)
  }

  Page { items, next: numbers.next }
}
