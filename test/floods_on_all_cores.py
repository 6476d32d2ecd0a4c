#!/usr/bin/env python3
"""While a captain sends 100 heavy trials at once, another team's small requests are still answered."""
from client import add_routine, try_in_time
from floods import flood
from servers import run
from shapes import grazing, spread


def heavy_trials(choreographer, captain, dancers):
    routine = add_routine(choreographer)
    pile_up = {"changes": spread(dancers, lambda i, step: (0, 0))}
    for plan in [grazing(dancers), pile_up]:
        assert flood([captain], routine, plan) == (200, try_in_time(captain, routine, plan))


run(heavy_trials)
