#!/usr/bin/env python3
"""The built server takes the largest routines and revisions that the limits allow."""
import random

from client import add_routine, call, placements_of
from servers import run
from shapes import at, delayed, nudged, removed, wandering


def largest(choreographer, captain, dancers):
    routine, cast = add_routine(choreographer), dancers[:200]
    call(200, choreographer, "POST", f"{routine}/placements", {"changes": wandering(cast, 0)})
    call(200, choreographer, "PATCH", f"{routine}/limits", {"tempo": 140})
    one_more = {"changes": [at(cast[0], 10_000, -9700, -9700)]}
    assert call(409, captain, "POST", f"{routine}/revisions", one_more)["code"] == "routine_full"

    crowd = {"changes": [at(dancer, 0, i * 50 - 5000, 0) for i, dancer in enumerate(dancers)]}
    refused = call(409, captain, "POST", f"{add_routine(choreographer)}/revisions", crowd)
    assert refused["code"] == "routine_full"

    proposal = {"changes": wandering(cast, 1)}
    revision = call(201, captain, "POST", f"{routine}/revisions", proposal)["id"]
    assert call(200, captain, "GET", f"/revisions/{revision}")["changes"] == proposal["changes"]
    pending = call(200, choreographer, "GET", "/pending-moves")["items"][-1]
    assert [dancer["id"] for dancer in pending["dancers"]] == cast

    call(200, choreographer, "POST", f"/revisions/{revision}/approve")
    stored = placements_of(captain, routine)
    assert stored == proposal["changes"]
    assert call(200, captain, "GET", f"{routine}/versions/3")["changes"] == proposal["changes"]

    # A dancer who leaves a full routine makes room for another in the same change.
    leaving = removed(change for change in stored if change["dancer_id"] == cast[0])
    swap = {"changes": leaving + [at(dancers[200], 0, -9700, -9700)]}
    call(200, choreographer, "POST", f"{routine}/placements", swap)


def delay(choreographer, captain, dancers):
    """The music gains a count at the start, so every placement of a full routine comes one later."""
    routine, placed = add_routine(choreographer), wandering(dancers, 0)
    call(200, choreographer, "POST", f"{routine}/placements", {"changes": placed})
    call(201, captain, "POST", f"{routine}/revisions", {"changes": removed(placed) + delayed(placed)})


def stale(choreographer, captain, dancers):
    """Every placement of a full routine conflicts, and the refusal lists them all in order."""
    routine, first = add_routine(choreographer), wandering(dancers, 0)
    call(200, choreographer, "POST", f"{routine}/placements", {"changes": first})
    proposed, newer = nudged(first, 1), nudged(first, 2)
    revision = call(201, captain, "POST", f"{routine}/revisions", {"changes": proposed[::-1]})["id"]
    call(200, choreographer, "POST", f"{routine}/placements", {"changes": newer})
    assert call(409, choreographer, "POST", f"/revisions/{revision}/approve")["conflicts"] == [
        {"dancer_id": was["dancer_id"], "count": was["count"],
         "was": was["spot"], "now": now["spot"], "proposed": wanted["spot"]}
        for was, now, wanted in zip(first, newer, proposed)
    ]
    call(200, choreographer, "POST", f"/revisions/{revision}/approve?overwrite=2")
    assert placements_of(captain, routine) == proposed


def draw_full_routine(rng, dancers, size):
    """Returns 10,000 placements for a cast of this size, who each stand on a spot of their own."""
    return [
        at(dancer, count, -10_000, i * 50 - 10_000)
        for i, dancer in enumerate(sorted(rng.sample(dancers, size)))
        for count in sorted(rng.sample(range(10_001), 10_000 // size))
    ]


def rewrite(choreographer, captain, dancers):
    """One request turns any routine that the limits allow into any other, by either route."""
    rng, routine, before = random.Random(0), add_routine(choreographer), []
    for turn, size in enumerate([200, 200, 1, 1, 20, 200, 0]):
        after = draw_full_routine(rng, dancers, size)
        kept = {(it["dancer_id"], it["count"]) for it in after}
        gone = [it for it in before if (it["dancer_id"], it["count"]) not in kept]
        changes = {"changes": after + removed(gone)}
        if turn % 2 == 0:
            call(200, choreographer, "POST", f"{routine}/placements", changes)
        else:
            revision = call(201, captain, "POST", f"{routine}/revisions", changes)["id"]
            call(200, choreographer, "POST", f"/revisions/{revision}/approve")
        assert placements_of(captain, routine) == after
        before = after


run(largest, rewrite, delay, stale)
