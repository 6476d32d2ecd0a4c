// Draws changes that are only just unsafe, and checks each rejection's numbers as its reader would.
import json
import keys
import random
import server/scenarios { Reply }
import /src/main { fake_keys, with_server }
import ./people { add_troupe }
import ./requests { at, limits, place, post_routine }

with scenarios
with Keys, keys.KeyChecks = fake_keys()

fn number_at(reply: Reply, field: Str) -> F64 { json.parse(reply.body).at(field).float() }

// Returns exactly what's written, as ticks / per.
fn fraction_of(decimal: Str) -> (i128, i128) {
  (whole, rest) = decimal.cut('.')
  places = rest else ""
  ticks = "{whole}{places}".to_int() else panic("it's a decimal")
  (ticks, 10.pow(places.size))
}

fn draw_size(edit rng: random.Rng) -> Int { 1 + rng.below([10, 100, 1_000, 5_000][rng.below(4)]) }

test "dancers who barely meet are too close at the very count that's named" (seed: u64) {
  set_time_limit(2m)
  with_server(() => {
    troupe = add_troupe()
    var rng = random.new(seed)
    for _ in 0..10 {
      (spacing, reach, counts) = (draw_size(edit rng), draw_size(edit rng), 1 + rng.below(7))
      id = post_routine(troupe.choreographer, "Graze", limits(1, spacing, 10_000)).int_at("id")

      // On a slant, Bo passes through a spot that's exactly the spacing from Ann.
      (x, y, dx, dy) = (-reach, spacing - 1, 3 * reach, 3)
      refusal = place(troupe.choreographer, id, [
        at(troupe.ann, 0, 0, 0),
        at(troupe.bo, 0, x, y),
        at(troupe.bo, counts, x + dx, y + dy),
      ])

      (ticks, per) = fraction_of(refusal.json_at("count"))
      (across, along) = (x * per * counts + dx * ticks, y * per * counts + dy * ticks)
      least = spacing * per * counts
      expect across * across + along * along < least * least
      expect refusal.text_at("error").ends_with("at count {refusal.json_at("count")}.")
      expect number_at(refusal, "distance") < F64(spacing)
    }
  })
}

test "a dancer who's barely too fast is given a speed that's over the limit" (seed: u64) {
  set_time_limit(2m)
  with_server(() => {
    troupe = add_troupe()
    var rng = random.new(seed)
    for _ in 0..10 {
      (top_speed, aside) = (draw_size(edit rng), 1 + rng.below(3))
      id = post_routine(troupe.choreographer, "Veer", limits(60, 50, top_speed)).int_at("id")
      moves = [at(troupe.bo, 0, 0, 0), at(troupe.bo, 1, top_speed, aside)]
      speed = number_at(place(troupe.choreographer, id, moves), "speed")
      expect speed > F64(top_speed)
      expect (speed - F64(top_speed.pow(2) + aside.pow(2)).sqrt()).abs() < 0.001
    }
  })
}
