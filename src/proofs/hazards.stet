// What it means for a shortlist to invent no hazard, and to leave none out.
part of hazards

spec fn is_in_order(hazard: Hazard) -> Bool {
  if hazard is :too_close(first, second, _) { first < second } else { true }
}

spec fn Shortlist.is_true_of(self, chart: Chart, limit: Int) -> Bool {
  (not @has_more or @hazards.size >= limit)
    and every hazard in @hazards { chart.has_hazard(hazard) and is_in_order(hazard) }
}

// Whom a hazard is about, whatever its moment.
spec type Subject = sprint(dancer: Int, move: Move) | pair(first: Int, second: Int)

spec fn subject_of(hazard: Hazard) -> Subject {
  match hazard {
    :too_fast(dancer, move) => :sprint(dancer, move)
    :too_close(first, second, _) => :pair(first, second)
  }
}

// It's listed, or else the list says that it has left some out.
spec fn Shortlist.covers(self, subject: Subject) -> Bool {
  @has_more or any hazard in @hazards { subject_of(hazard) == subject }
}

// It covers each of the dancer's sprints, and everyone with a higher id whom they come too close
// to.
spec fn Shortlist.covers_dancer(self, chart: Chart, dancer: Int, path: Path) -> Bool {
  limits = chart.limits
  (every move: Move {
    if is_move_of(move, path) and is_too_fast(move.from, move.to, limits.tempo, limits.top_speed) {
      @covers(:sprint(dancer, move))
    }
  })
    and every other, other_path in chart.paths {
      if dancer < other and not keep_apart(path, other_path, limits.min_spacing) {
        @covers(:pair(dancer, other))
      }
    }
}
