// All of a chart's hazards, in the order that a trial lists them.
import ./charts { Chart, Hazard }
import ./speed
import ./spells

// By the count as it's sent, then sprints first, and then by dancer.
fn sort_key(hazard: Hazard) -> (F64, Int, Int, Int) {
  match hazard {
    :too_fast(dancer, move) => (F64(move.from.count), 0, dancer, dancer)
    :too_close(first, second, miss) => (miss.rounded.count(), 1, first, second)
  }
}

pub data Shortlist { hazards: List<Hazard> = [], has_more: Bool = false }

fn Shortlist.trim(edit self, limit: Size) {
  @hazards.sort_by(sort_key)
  if @hazards.size > limit { @has_more = true }
  @hazards.truncate(limit)
}

// A chart can have over a million hazards, so they aren't all held at once.
fn Shortlist.add(edit self, hazard: Hazard, limit: Size) {
  @hazards.push(hazard)
  if @hazards.size > 2 * limit { @trim(limit) }
}

// Returns the first `limit` of the moves that are too fast and the spells that are too close.
pub fn list(chart: Chart, limit: Size) -> Shortlist {
  limits = chart.limits
  var found = Shortlist {}
  for dancer, path in chart.paths {
    for move in speed.all_sprints(path, limits.tempo, limits.top_speed) {
      found.add(:too_fast(dancer, move), limit)
    }

    for other, other_path in chart.paths {
      if dancer >= other { continue }
      for miss in spells.find(path, other_path, limits.min_spacing) {
        found.add(:too_close(dancer, other, miss), limit)
      }
    }
  }

  found.trim(limit)
  found
}
