#!/usr/bin/env python3
"""Two copies of the built server race to approve and adopt revisions."""
from concurrent.futures import ThreadPoolExecutor

from client import add_routine, call, placements_of, send
from servers import run
from shapes import at


def race(choreographer, captain, dancers):
    for _ in range(10):
        routine = add_routine(choreographer)
        proposals = [{"changes": [at(dancer, 0, 0, 0)]} for dancer in dancers[:8]]
        ids = [call(201, captain, "POST", f"{routine}/revisions", p)["id"] for p in proposals]
        with ThreadPoolExecutor(len(ids)) as pool:
            replies = list(pool.map(
                lambda id: send(choreographer, "POST", f"/revisions/{id}/approve", server=id % 2),
                ids,
            ))
        outcomes = sorted(reply.get("code", "approved") for _, reply in replies)
        assert outcomes == ["approved"] + ["too_close"] * 7, replies
        assert len(call(200, captain, "GET", f"{routine}/chart")["paths"]) == 1


def race_plans(choreographer, captain, dancers):
    """Each plan shares a revision with the next, in a ring, so no two neighbors can both be adopted."""
    for _ in range(10):
        routine = add_routine(choreographer)
        proposals = [{"changes": [at(dancer, 0, i * 50, 0)]} for i, dancer in enumerate(dancers[:8])]
        ids = [call(201, captain, "POST", f"{routine}/revisions", p)["id"] for p in proposals]
        plans = [{"revisions": sorted([ids[i - 1], ids[i]])} for i in range(8)]
        with ThreadPoolExecutor(8) as pool:
            replies = list(pool.map(
                lambda i: send(choreographer, "POST", f"{routine}/adopt", plans[i], server=i % 2),
                range(8),
            ))
        made = {reply["version"]: plan["revisions"]
                for plan, (status, reply) in zip(plans, replies) if status == 200}
        assert all(status == 200 or reply["code"] == "not_pending" for status, reply in replies)
        versions = call(200, captain, "GET", f"{routine}/versions")["items"][1:]
        assert {it["version"]: it["revision_ids"] for it in versions} == made and len(made) >= 3
        approved = call(200, captain, "GET", f"{routine}/revisions?status=approved")["items"]
        assert [it["id"] for it in approved] == sorted(sum(made.values(), []))
        assert len(placements_of(captain, routine)) == len(approved)


run(race, race_plans, copies=2)
