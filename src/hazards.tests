import random
import ./charts { Change, Limits }
import ./model { Danger, Edit, Floor }
import ./paths { Spot }

// The floor is small, so that hazards often tie, and dancers are often exactly the spacing apart.
fn draw_floor(edit rng: random.Rng) -> Floor {
  Floor {}.edited(List.filled_by(rng.below(16), _ => Edit {
    dancer: rng.below(4),
    count: rng.below(model.last_count + 1),
    spot: (rng.below(8) * 25, rng.below(3) * 25),
  }))
}

// The dancers are added in reverse, so the chart doesn't hold them in order of id.
fn chart_of(floor: Floor) -> Chart {
  limits = Limits { tempo: floor.tempo, min_spacing: floor.min_spacing, top_speed: floor.top_speed }
  Chart { limits }.revised(floor.placements.reversed()
    .map(it => Change { dancer_id: it.dancer, count: it.count, spot: Spot { x: it.x, y: it.y } }))
}

fn as_danger(hazard: Hazard, chart: Chart) -> Danger {
  match hazard {
    :too_fast(dancer, move) => Danger {
      count: F64(move.from.count),
      dancers: [dancer],
      until_count: move.to.count,
      size: move.speed(chart.limits.tempo),
    }
    :too_close(first, second, miss) => Danger {
      count: miss.rounded.count(),
      dancers: [first, second],
      size: miss.distance,
    }
  }
}

test "the hazards that are listed are the model's first, whatever the limit" (seed: u64) {
  var rng = random.new(seed)
  for _ in 0..20 {
    floor = draw_floor(edit rng)
    (chart, expected) = (chart_of(floor), floor.dangers())
    for limit in 1..=expected.size + 1 {
      found = list(chart, limit)
      expect found.hazards.size == min(limit, expected.size)
      expect found.has_more == (expected.size > limit)
      for i, hazard in found.hazards {
        danger = as_danger(hazard, chart)
        expect (danger.size - expected[i].size).abs() < 0.000_001
        expect Danger { ..danger, size: expected[i].size } == expected[i]
      }
    }
  }
}
