// What a caller is told when their change is unsafe, contradicts itself or discards newer work.
import error
import json { Json }
import server/db { Tx }
import server/http
import ./access { Member }
import ./charts { Hazard, Limits }
import ./members
import ./merging { Overlap }
import ./reports
import ./stale { Conflicts }

pub fn of_hazard(caller: Member, edit tx: Tx, hazard: Hazard, limits: Limits) -> error.Error {
  ids: List<Int> = match hazard {
    :too_fast(dancer, _) => [dancer]
    :too_close(first, second, _) => [first, second]
  }

  report = reports.describe(hazard, members.named_by_id(caller, edit tx, ids), limits)
  with_body(error.conflict("unsafe"), report)
}

data Overlapping is Json { error: Text, code: Text, overlaps: List<Overlap> }

pub fn of_overlaps(take overlaps: List<Overlap>) -> error.Error {
  reason = "Two of the plan's changes ask different things for one dancer and count."
  with_body(error.conflict("overlap"), Overlapping { error: reason, code: "overlap", overlaps })
}

data Stale<C> { error: Text, code: Text, version: Int, conflicts: List<C> }
Stale<C: Json> is Json

// `version` is the routine's present one.
pub fn of_conflicts(take conflicts: Conflicts, version: Int) -> error.Error {
  match take conflicts {
    :of_revision(listed) => {
      advice = "Placements that this revision changes have changed since it was proposed. "
        + "To replace them anyway, approve it with ?overwrite={version}."
      of_stale(advice, listed, version)
    }
    :of_plan(listed) => {
      advice =
        "Placements that this plan's revisions change have changed since those were proposed. "
          + "To replace them anyway, adopt it with ?overwrite={version}."
      of_stale(advice, listed, version)
    }
  }
}

fn of_stale<C: Json + Owned>(
  take advice: Text,
  take conflicts: List<C>,
  version: Int,
) -> error.Error {
  with_body(error.conflict("stale"), Stale { error: advice, code: "stale", version, conflicts })
}

// ## Sending

const attachment: Str = "refusal"

// An error's message is logged, and has no room for other fields. So the reply's whole body goes in
// an attachment, which keeps names and placements out of the log, and `respond` sends that.
fn with_body<B: Json>(take refusal: error.Error, body: B) -> error.Error {
  error.with_attachment(refusal, attachment, json.encode(body).into_bytes())
}

// Makes the response for every failure.
pub fn respond(request: http.Request, e: error.Error) -> http.Response {
  for (name, body) in e.attachments() {
    if name == attachment { return http.json(e.status, body.utf8_lossy()) }
  }

  http.json_errors(request, e)
}
