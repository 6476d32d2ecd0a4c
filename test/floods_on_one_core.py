#!/usr/bin/env python3
"""No flood of trials holds up another team, whoever sends it, and whichever step takes the time."""
from client import add_routine, call
from floods import flood
from servers import run
from shapes import at, nudged, wandering


def floods(choreographer, captain, dancers):
    leads = [choreographer, captain]
    for _ in range(18):
        member = call(201, choreographer, "POST", "/members", {"name": "Cap", "role": "captain"})
        leads.append(call(201, choreographer, "POST", f"/members/{member['id']}/token")["token"])

    routine, placed = add_routine(choreographer), wandering(dancers, 0)
    call(200, choreographer, "POST", f"{routine}/placements", {"changes": placed})
    ids = [call(201, captain, "POST", f"{routine}/revisions", {"changes": nudged(placed, by)})["id"]
           for by in [1, 2]]

    for status, plan in [
        (200, {"limits": {"min_spacing": 10_000}}),  # a tiny body, and a long search
        (409, {"revisions": ids}),  # much to load and merge, and then 10,000 overlaps to send
        (400, {"changes": placed + placed[1:] + [at(dancers[0], -1, 0, 0)]}),  # only a long parse
    ]:
        assert flood(leads, routine, plan)[0] == status


run(floods, cores=1)  # so that an idle core can't serve the other team
