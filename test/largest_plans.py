#!/usr/bin/env python3
"""The built server tries and adopts the largest plans that the limits allow."""
import json
import random
import signal
import time
from concurrent.futures import ThreadPoolExecutor

from client import add_routine, call, encode, exchange, placements_of, try_in_time
from servers import RUNNING, run
from shapes import at, darting, delayed, nudged, removed, spread, wandering


def pile_ups(choreographer, captain, dancers):
    """Full routines in which everyone collides."""
    rng, routine = random.Random(0), add_routine(choreographer)

    def anywhere(reach):
        return lambda i, step: (rng.randint(-reach, reach), rng.randint(-reach, reach))

    for spacing, spot in [
        (10_000, anywhere(3_000)),  # one long spell for each pair
        (10_000, anywhere(10_000)),  # many spells, with the largest numbers
        (50, lambda i, step: (0, 0)),  # every moment ties
        (1, darting),
        (10_000, lambda i, step: ((-1) ** (i + step) * 3_000, i)),  # many close passes in a spell
    ]:
        changes = spread(dancers, spot)
        plan = {"changes": changes + changes, "limits": {"min_spacing": spacing}}
        trial = try_in_time(captain, routine, plan)
        counts = [hazard["count"] for hazard in trial["hazards"]]
        assert len(counts) == 1_000 and counts == sorted(counts) and trial["more_hazards"]
        assert call(409, choreographer, "POST", f"{routine}/adopt", plan)["code"] == "too_close"


def held_up(token, path, plan, after):
    """Stops the server for over three seconds in the middle of a request, as on a slow machine."""
    with ThreadPoolExecutor(1) as pool:
        sent = pool.submit(exchange, token, "POST", path, encode(plan))
        time.sleep(after)
        RUNNING[0].send_signal(signal.SIGSTOP)
        time.sleep(3.2)
        RUNNING[0].send_signal(signal.SIGCONT)
    status, _, reply = sent.result()
    assert status == 200, reply
    return json.loads(reply)


def slow_machine(choreographer, captain, dancers):
    """A trial that's held up is still answered, and an adoption keeps its transaction."""
    routine = add_routine(choreographer)
    unsafe, safe = {"changes": spread(dancers, darting)}, {"changes": wandering(dancers, 0)}
    assert held_up(captain, f"{routine}/trial", unsafe, after=0.5)["more_hazards"]
    assert held_up(choreographer, f"{routine}/adopt", safe, after=0.25)["version"] == 1


def largest_plan(choreographer, captain, dancers):
    """A hundred revisions move every placement of a full routine one count later."""
    routine, placed = add_routine(choreographer), wandering(dancers, 0)
    call(200, choreographer, "POST", f"{routine}/placements", {"changes": placed})
    removals, later = removed(placed), delayed(placed)
    ids = [
        call(201, captain, "POST", f"{routine}/revisions",
             {"changes": later[i:i + 100] + removals[i:i + 100]})["id"]
        for i in range(0, 10_000, 100)
    ]
    newer = nudged(placed, 1)
    call(200, choreographer, "POST", f"{routine}/placements", {"changes": newer})

    # A plan's size comes before its overlaps, and those before the routine's size.
    extra = at(dancers[200], 0, 9_900, 9_900)
    for code, plan in [
        ("plan_too_large", {"revisions": ids, "changes": [later[0]]}),
        ("plan_too_large", {"changes": placed + newer + [extra]}),
        ("overlap", {"revisions": ids[:1], "changes": [extra, placed[0]]}),
        ("routine_full", {"revisions": ids[:1], "changes": [extra]}),
    ]:
        for route in ["trial", "adopt"]:
            assert call(409, choreographer, "POST", f"{routine}/{route}", plan)["code"] == code

    plan = {"revisions": ids[::-1]}
    trial = try_in_time(captain, routine, plan)
    assert trial["hazards"] == [] and len(trial["conflicts"]) == 10_000
    refused = call(409, choreographer, "POST", f"{routine}/adopt", plan)
    assert refused["conflicts"] == trial["conflicts"]
    call(200, choreographer, "POST", f"{routine}/adopt?overwrite=2", plan)
    assert placements_of(captain, routine) == later
    made = call(200, captain, "GET", f"{routine}/versions/3")
    assert made["version"]["revision_ids"] == ids
    assert made["changes"] == [change for pair in zip(removals, later) for change in pair]


run(slow_machine, largest_plan, pile_ups)
