// A hazard in words and numbers, as a rejection gives it and a trial lists it.
import json { Json }
import ./charts { Hazard, Limits }
import ./members { Named }

// A collision has a count and a distance. A sprint lasts from count to until_count, at a speed.
pub data HazardReport is Json {
  error: Text,
  code: Text,
  dancers: List<Named>,
  count: F64,
  until_count: Int? = none,
  distance: F64? = none,
  speed: F64? = none,
}

// `dancers` has to have everyone that the hazard names.
pub fn describe(hazard: Hazard, dancers: Map<Int, Named>, limits: Limits) -> HazardReport {
  match hazard {
    :too_fast(dancer_id, move) => {
      dancer = dancers[dancer_id]
      HazardReport {
        error: "{dancer.name} would go faster than {limits.top_speed} cm/s "
          + "from count {move.from.count} to count {move.to.count}.",
        code: "too_fast",
        dancers: [dancer],
        count: F64(move.from.count),
        until_count: move.to.count,
        speed: round_over(move.speed(limits.tempo), limits.top_speed),
      }
    }
    :too_close(first_id, second_id, miss) => {
      (first, second) = (dancers[first_id], dancers[second_id])
      count = miss.rounded.count()
      HazardReport {
        error: "{first.name} and {second.name} would be closer than {limits.min_spacing} cm "
          + "at count {count}.",
        code: "too_close",
        dancers: [first, second],
        count,
        distance: round_under(miss.distance, limits.min_spacing),
      }
    }
  }
}

// These round to a thousandth, but never onto the limit, since exactly that is allowed.
fn round_over(n: F64, limit: Int) -> F64 {
  max((n * 1000.0).round(), F64(limit) * 1000.0 + 1.0) / 1000.0
}

fn round_under(n: F64, limit: Int) -> F64 {
  min((n * 1000.0).round(), F64(limit) * 1000.0 - 1.0) / 1000.0
}
