#!/usr/bin/env python3
"""The development build, which is the slower one, answers the slowest trials within ten seconds."""
import random

from client import add_routine, try_in_time
from servers import run
from shapes import at, grazing


def grazes(choreographer, captain, dancers):
    trial = try_in_time(captain, add_routine(choreographer), grazing(dancers))
    assert len(trial["hazards"]) == 1_000 and trial["more_hazards"]
    first, last = [
        {**it, "error": "", "dancers": [dancer["id"] for dancer in it["dancers"]]}
        for it in [trial["hazards"][0], trial["hazards"][-1]]
    ]
    assert first == {"error": "", "code": "too_fast", "dancers": [dancers[0]],
                     "count": 0, "until_count": 1, "speed": 40_000}
    assert last == {"error": "", "code": "too_close", "dancers": [dancers[6], dancers[25]],
                    "count": 0, "distance": 0}


def draw_slow_plan(rng, dancers, darters, is_drifting, manner):
    """A trial's time goes on the stretches between a pair's placements, and a full routine has about
    two million however it's shared out. Here some dancers dart to and fro on counts of their own.
    The rest stand, or drift for the whole routine, which makes the numbers larger."""
    reach = rng.randrange(9_000, 10_000)
    spacing, ends, spot = {
        # Each move has a spell, which is too brief to round, or is a little longer.
        "graze": (1, [(-reach, 0), (reach, 1)], lambda i: (-reach + rng.randrange(2), 1)),
        "cross": (1, [(-reach, 0), (reach, 0)], lambda i: (i * 50 - 9_000 + rng.randrange(25), 0)),
        # There's one long spell, in which each move's closest moment is compared, and most tie.
        "hover": (10_000, [(-reach // 2, -3_000), (reach // 2, 3_001)], lambda i: (i, -7 * i - 1)),
    }[manner]
    rest = [at(dancer, count, *spot(i))
            for i, dancer in enumerate(dancers[darters:200]) for count in [0, 9_973][:1 + is_drifting]]
    darting = [at(dancers[count % darters], count, *ends[count // darters % 2])
               for count in range(10_000 - len(rest))]
    return {"changes": darting + rest, "limits": {"min_spacing": spacing}}


def drawn(choreographer, captain, dancers):
    rng, routine = random.Random(0), add_routine(choreographer)
    for manner in ["graze", "cross", "hover"]:
        for darters, is_drifting in [(1, False), (1, True), (rng.randrange(2, 100), True)]:
            cast = rng.sample(dancers, 200)
            trial = try_in_time(captain, routine, draw_slow_plan(rng, cast, darters, is_drifting, manner))
            counts = [hazard["count"] for hazard in trial["hazards"]]
            assert len(counts) == 1_000 and counts == sorted(counts) and trial["more_hazards"]


run(drawn, grazes)
