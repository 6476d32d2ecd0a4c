// A routine's limits and paths, how changes alter them, and whether the outcome is safe.
import json { Json }
import sql { Row }
import ./motion
import ./paths { Count, Mark, Path, Spot, last_count }
import ./spacing { NearMiss, Spacing, are_too_close, keep_apart }
import ./speed { Move, Speed, Tempo, is_move_of, is_too_fast, keeps_pace }

pub data Limits is Json, Row { tempo: Tempo, min_spacing: Spacing, top_speed: Speed }

// The paths are by their dancers' ids. A chart may be unsafe.
pub data Chart { limits: Limits, paths: Map<Int, Path> = Map() }

// Unlike `==`, this also asks that the dancers are in the same order.
pub fn Chart.is_copy_of(self, other: Chart) -> Bool {
  claim result == identical(self, other)

  proof maps_go_by_entries()
  self == other and @paths.keys() == other.paths.keys()
}

// ## Changes

// Places a dancer on a count, or with no spot, removes that placement.
pub data Change { dancer_id: Int, count: Count, spot: Spot? }
pub Change is Json { writes_null = true }

pub spec fn Chart.places(self, dancer_id: Int, mark: Mark) -> Bool {
  @paths.get(dancer_id) is some(path) and path.marks.has(mark)
}

// Returns the dancer's placement on this count, if they have one.
pub fn Chart.spot_of(self, dancer_id: Int, count: Count) -> Spot? {
  claim every spot: Spot {
    (result == some(spot)) == @places(dancer_id, Mark { count, x: spot.x, y: spot.y })
  }

  path = try @paths.get(dancer_id)
  path.spot_on(count)
}

pub spec fn Chart.is_same_as(self, other: Chart) -> Bool {
  @limits == other.limits and every dancer_id: Int {
    every mark: Mark { @places(dancer_id, mark) == other.places(dancer_id, mark) }
  }
}

// The last change to a dancer's count decides it, and a count with no change stays as it was.
pub spec fn is_placed_after(before: Chart, changes: [Change], dancer_id: Int, mark: Mark) -> Bool {
  change = changes.last() else return before.places(dancer_id, mark)
  if change.dancer_id == dancer_id and change.count == mark.count {
    return change.spot == some(Spot { x: mark.x, y: mark.y })
  }

  is_placed_after(before, changes[..changes.size - 1], dancer_id, mark)
}

// A dancer who makes only their own changes ends up with the same path as if all had been made.
pub proof fn own_changes_suffice(before: Chart, changes: [Change], dancer_id: Int, mark: Mark) {
  claim is_placed_after(before, changes.filter(it => it.dancer_id == dancer_id), dancer_id, mark)
    == is_placed_after(before, changes, dancer_id, mark)

  if not changes.is_empty() {
    own_changes_suffice(before, changes[..changes.size - 1], dancer_id, mark)
  }
}

// Returns the chart with all of these changes made, and no others.
pub fn Chart.revised(self, changes: [Change]) -> Chart {
  claim result.limits == @limits
  claim every dancer_id, _ in @paths { result.paths.has(dancer_id) }
  claim every dancer_id: Int {
    (any change in changes { change.dancer_id == dancer_id })
      or result.paths.get(dancer_id) == @paths.get(dancer_id)
  }

  claim every dancer_id: Int {
    every mark: Mark {
      result.places(dancer_id, mark) == is_placed_after(self, changes, dancer_id, mark)
    }
  }

  var revised = copy self
  for change in changes { revised.apply(change) }
  revised
}

pub fn Chart.apply(edit self, change: Change) {
  @paths.get_or_insert(change.dancer_id, Path()).set(change.count, change.spot)
}

// The dancer is somewhere else at some instant, or has joined or left the routine.
spec fn is_moved(before: Chart, after: Chart, dancer_id: Int) -> Bool {
  not motion.move_alike(
    before.paths.get(dancer_id) else Path(),
    after.paths.get(dancer_id) else Path(),
  )
}

// Returns the dancers whom these changes would move.
pub fn Chart.moved_by(self, changes: [Change]) -> List<Int> {
  claim never panics
  claim every dancer_id: Int {
    result.has(dancer_id) == is_moved(self, @revised(changes), dancer_id)
  }

  @revised(changes).paths.filter_map((dancer_id, after) => {
    before = @paths.get(dancer_id) else Path()
    if motion.is_same_motion(before, after) { none } else { some(dancer_id) }
  })
}

// These two say nothing of `position`, so they'd catch a slip in what it means to be moved. Nobody
// is listed unless a change names them.
pub proof fn bystanders_are_not_moved(chart: Chart, changes: [Change], dancer_id: Int) {
  require every change in changes { change.dancer_id != dancer_id }
  claim not chart.moved_by(changes).has(dancer_id)
}

// And nobody is left out who'd be on another spot on one of their counts.
pub proof fn new_spot_is_a_move(
  chart: Chart,
  changes: [Change],
  dancer_id: Int,
  from: Mark,
  to: Mark,
) {
  require chart.places(dancer_id, from), is_placed_after(chart, changes, dancer_id, to)
  require from.count == to.count, from != to
  claim chart.moved_by(changes).has(dancer_id)

  motion.other_spot_is_not_alike(
    chart.paths[dancer_id],
    chart.revised(changes).paths[dancer_id],
    from,
    to,
  )
}

// ## Safety

pub spec fn Chart.is_safe(self) -> Bool {
  every dancer, path in @paths {
    keeps_pace(path, @limits.tempo, @limits.top_speed) and every other, other_path in @paths {
      if dancer < other { keep_apart(path, other_path, @limits.min_spacing) }
    }
  }
}

pub type Hazard =
  | too_fast(dancer: Int, move: Move)
  | too_close(first: Int, second: Int, miss: NearMiss)

// The dancers that it names do go too fast, or come too close, at the time that it names, and
// that's within the counts that a routine can have.
pub spec fn Chart.has_hazard(self, hazard: Hazard) -> Bool {
  match hazard {
    :too_fast(dancer, move) => @paths.get(dancer) is some(path)
      and is_move_of(move, path)
      and is_too_fast(move.from, move.to, @limits.tempo, @limits.top_speed)
    :too_close(first, second, miss) => first != second
      and @paths.get(first) is some(a)
      and @paths.get(second) is some(b)
      and are_too_close(a, b, @limits.min_spacing, miss.at.time())
      and miss.at.time().is_between(0, last_count)
      and are_too_close(a, b, @limits.min_spacing, miss.rounded.time())
      and miss.rounded.time().is_between(0, last_count)
  }
}

// Only `check` makes one, and a routine is only saved from one.
pub type SafeChart { pub readonly chart: Chart }
  claim @chart.is_safe()

pub type Verdict = safe(SafeChart) | unsafe(Hazard)

pub fn check(take chart: Chart) -> Verdict {
  claim never panics except ["deep recursion"]  // in big, for numbers far longer than these
  claim (result is :safe(_)) == chart.is_safe()
  claim if result is :safe(safe) { identical(safe.chart, chart) }
  claim if result is :unsafe(hazard) { chart.has_hazard(hazard) }

  // Speeds are checked before spacing.
  claim if result is :unsafe(:too_close(_, _, _)) {
    every _, path in chart.paths { keeps_pace(path, chart.limits.tempo, chart.limits.top_speed) }
  }

  limits = chart.limits
  for dancer, path in chart.paths {
    if speed.find_sprint(path, limits.tempo, limits.top_speed) is some(move) {
      return :unsafe(:too_fast(dancer, move))
    }
  }

  for first, a in chart.paths {
    for second, b in chart.paths {
      if first < second and spacing.find_near_miss(a, b, limits.min_spacing) is some(miss) {
        return :unsafe(:too_close(first, second, miss))
      }
    }
  }

  :safe(SafeChart { chart })
}

// This says nothing of `position` or of fractions, so it would catch a slip in how those are
// defined: in a safe chart, two dancers who are placed on the same count are at least the spacing
// apart.
pub proof fn formations_are_spaced(safe: SafeChart, first: Int, second: Int, a: Mark, b: Mark) {
  require first < second, safe.chart.places(first, a), safe.chart.places(second, b)
  require a.count == b.count
  claim (a.x - b.x) * (a.x - b.x) + (a.y - b.y) * (a.y - b.y)
    >= safe.chart.limits.min_spacing * safe.chart.limits.min_spacing

  (path_a, path_b) = (safe.chart.paths[first], safe.chart.paths[second])
  spacing.marks_are_spaced(path_a, path_b, safe.chart.limits.min_spacing, a, b)
}
