#!/usr/bin/env python3
"""The development build, which is the slower one, answers the slowest trials within ten seconds."""
from servers import add_routine, grazing, run, try_in_time


def grazes(choreographer, captain, dancers):
    trial = try_in_time(captain, add_routine(choreographer), grazing(dancers))
    assert len(trial["hazards"]) == 1_000 and trial["more_hazards"]
    first, last = [
        {**it, "error": "", "dancers": [dancer["id"] for dancer in it["dancers"]]}
        for it in [trial["hazards"][0], trial["hazards"][-1]]
    ]
    assert first == {"error": "", "code": "too_fast", "dancers": [dancers[0]],
                     "count": 0, "until_count": 1, "speed": 40_000}
    assert last == {"error": "", "code": "too_close", "dancers": [dancers[6], dancers[25]],
                    "count": 0, "distance": 0}


run(grazes)
