#!/usr/bin/env python3
"""While a captain sends 100 heavy trials at once, another team's small requests are still answered."""
from client import add_routine, try_in_time
from floods import flood
from servers import run
from shapes import at, grazing


def heavy_trials(choreographer, captain, dancers):
    routine = add_routine(choreographer)
    pile_up = {"changes": [at(dancer, step * 200 + i, 0, 0)
                           for i, dancer in enumerate(dancers[:200]) for step in range(50)]}
    for plan in [grazing(dancers), pile_up]:
        assert flood([captain], routine, plan) == (200, try_in_time(captain, routine, plan))


run(heavy_trials)
