// All of a chart's hazards, in the order that a trial lists them.
import ./charts { Chart, Hazard }
import ./paths { Path }
import ./spacing { keep_apart }
import ./speed { Move, is_move_of, is_too_fast }
import ./spells

part proofs/hazards

// By the count as it's sent, then sprints first, and then by dancer.
fn sort_key(hazard: Hazard) -> (F64, Int, Int, Int) {
  match hazard {
    :too_fast(dancer, move) => (F64(move.from.count), 0, dancer, dancer)
    :too_close(first, second, miss) => (miss.rounded.count(), 1, first, second)
  }
}

pub data Shortlist { hazards: List<Hazard> = [], has_more: Bool = false }

fn Shortlist.trim(edit self, limit: Size) {
  claim @hazards.size == min((old @hazards).size, limit)
  claim @has_more == (old @has_more or (old @hazards).size > limit)
  claim every kept in @hazards {
    any was in old @hazards { identical(was, kept) }
  }

  claim every subject: Subject {
    if (old self).covers(subject) { @covers(subject) }
  }

  @hazards.sort_by(sort_key)
  if @hazards.size > limit { @has_more = true }
  @hazards.truncate(limit)
}

// A chart can have over a million hazards, so they aren't all held at once.
fn Shortlist.add(edit self, hazard: Hazard, limit: Size) {
  claim @hazards.size >= min((old @hazards).size + 1, limit)
  claim @has_more == old @has_more or @hazards.size == limit
  claim every kept in @hazards {
    identical(kept, hazard) or any was in old @hazards { identical(was, kept) }
  }

  claim @covers(subject_of(hazard))
  claim every subject: Subject {
    if (old self).covers(subject) { @covers(subject) }
  }

  @hazards.push(hazard)
  if @hazards.size > 2 * limit { @trim(limit) }
}

fn Shortlist.add_dancer(edit self, chart: Chart, dancer: Int, path: Path, limit: Size) {
  proved require chart.paths.get(dancer) == some(path), @is_true_of(chart, limit)
  claim @is_true_of(chart, limit) and @covers_dancer(chart, dancer, path)
  claim every subject: Subject {
    if (old self).covers(subject) { @covers(subject) }
  }

  limits = chart.limits
  sprints = speed.all_sprints(path, limits.tempo, limits.top_speed)
  for at, move in sprints {
    invariant @is_true_of(chart, limit)
    invariant every done in sprints[..at] { @covers(:sprint(dancer, done)) }

    @add(:too_fast(dancer, move), limit)
  }

  for other, other_path in chart.paths {
    if dancer >= other { continue }
    for at, miss in spells.find(path, other_path, limits.min_spacing) {
      invariant at == 0 or @covers(:pair(dancer, other))

      @add(:too_close(dancer, other, miss), limit)
    }
  }
}

// Returns the first `limit` of the moves that are too fast and the spells that are too close.
pub fn list(chart: Chart, limit: Size) -> Shortlist {
  claim every hazard in result.hazards { chart.has_hazard(hazard) and is_in_order(hazard) }
  claim every dancer, path in chart.paths { result.covers_dancer(chart, dancer, path) }
  claim if limit > 0 { result.hazards.is_empty() == chart.is_safe() }
  claim result.hazards.size <= limit and (not result.has_more or result.hazards.size == limit)

  var found = Shortlist {}
  for dancer, path in chart.paths { found.add_dancer(chart, dancer, path, limit) }

  found.trim(limit)
  found
}
