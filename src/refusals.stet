// What a caller is told when their change is unsafe, contradicts itself or discards newer work.
import error
import json { Json }
import server/db { Tx }
import server/http
import ./access { Member }
import ./charts { Hazard, Limits }
import ./members { Named }
import ./merging { Overlap }
import ./stale { Conflicts }

// A collision has a count and a distance. A sprint lasts from count to until_count, at a speed.
pub data Refusal is Json {
  error: Text,
  code: Text,
  dancers: List<Named>,
  count: F64,
  until_count: Int? = none,
  distance: F64? = none,
  speed: F64? = none,
}

const attachment: Str = "refusal"

// The names go in an attachment, which keeps them out of the log.
pub fn of_hazard(caller: Member, edit tx: Tx, hazard: Hazard, limits: Limits) -> error.Error {
  ids: List<Int> = match hazard {
    :too_fast(dancer, _) => [dancer]
    :too_close(first, second, _) => [first, second]
  }

  refusal = describe(hazard, members.named_by_id(caller, edit tx, ids), limits)
  error.with_attachment(error.conflict("unsafe"), attachment, json.encode(refusal).into_bytes())
}

// `dancers` has to have everyone that the hazard names.
pub fn describe(hazard: Hazard, dancers: Map<Int, Named>, limits: Limits) -> Refusal {
  match hazard {
    :too_fast(dancer_id, move) => {
      dancer = dancers[dancer_id]
      Refusal {
        error: "{dancer.name} would go faster than {limits.top_speed} cm/s "
          + "from count {move.from.count} to count {move.to.count}.",
        code: "too_fast",
        dancers: [dancer],
        count: F64(move.from.count),
        until_count: move.to.count,
        speed: round_over(move.speed(limits.tempo), limits.top_speed),
      }
    }
    :too_close(first_id, second_id, miss) => {
      (first, second) = (dancers[first_id], dancers[second_id])
      count = miss.rounded.count()
      Refusal {
        error: "{first.name} and {second.name} would be closer than {limits.min_spacing} cm "
          + "at count {count}.",
        code: "too_close",
        dancers: [first, second],
        count,
        distance: round_under(miss.distance, limits.min_spacing),
      }
    }
  }
}

// These round to a thousandth, but never onto the limit, since exactly that is allowed.
fn round_over(n: F64, limit: Int) -> F64 {
  max((n * 1000.0).round(), F64(limit) * 1000.0 + 1.0) / 1000.0
}

fn round_under(n: F64, limit: Int) -> F64 {
  min((n * 1000.0).round(), F64(limit) * 1000.0 - 1.0) / 1000.0
}

data Overlapping is Json { error: Text, code: Text, overlaps: List<Overlap> }

pub fn of_overlaps(take overlaps: List<Overlap>) -> error.Error {
  refusal = Overlapping {
    error: "Two of the plan's changes ask different things for one dancer and count.",
    code: "overlap",
    overlaps,
  }

  error.with_attachment(error.conflict("overlap"), attachment, json.encode(refusal).into_bytes())
}

data Stale<C> { error: Text, code: Text, version: Int, conflicts: List<C> }
Stale<C: Json> is Json

// `version` is the routine's present one.
pub fn of_conflicts(take conflicts: Conflicts, version: Int) -> error.Error {
  match take conflicts {
    :of_revision(listed) => {
      advice = "Placements that this revision changes have changed since it was proposed. "
        + "To replace them anyway, approve it with ?overwrite={version}."
      of_stale(advice, listed, version)
    }
    :of_plan(listed) => {
      advice =
        "Placements that this plan's revisions change have changed since those were proposed. "
          + "To replace them anyway, adopt it with ?overwrite={version}."
      of_stale(advice, listed, version)
    }
  }
}

fn of_stale<C: Json + Owned>(
  take advice: Text,
  take conflicts: List<C>,
  version: Int,
) -> error.Error {
  body = Stale { error: advice, code: "stale", version, conflicts }
  error.with_attachment(error.conflict("stale"), attachment, json.encode(body).into_bytes())
}

// Makes the response for every failure.
pub fn respond(request: http.Request, e: error.Error) -> http.Response {
  for (name, body) in e.attachments() {
    if name == attachment { return http.json(e.status, body.utf8_lossy()) }
  }

  http.json_errors(request, e)
}
