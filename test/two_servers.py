#!/usr/bin/env python3
"""Runs two copies of the built server on one database. They race to approve and adopt revisions,
and then take the largest routines, revisions, plans and updates that the limits allow."""
import json
import os
import random
import subprocess
import time
import urllib.error
import urllib.request
from concurrent.futures import ThreadPoolExecutor

ADMIN = "the-admin-token-for-this-script"
PORTS = [int(os.environ["PORT"]), int(os.environ["PORT"]) + 1]
HTTP = urllib.request.build_opener(urllib.request.ProxyHandler({}))


def send(token, method, path, body=None, server=0):
    request = urllib.request.Request(
        f"http://127.0.0.1:{PORTS[server]}{path}",
        data=None if body is None else json.dumps(body, indent=4).encode(),
        method=method,
        headers={"authorization": f"Bearer {token}", "content-type": "application/json"},
    )
    try:
        with HTTP.open(request, timeout=60) as response:
            return response.status, json.loads(response.read())
    except urllib.error.HTTPError as response:
        return response.code, json.loads(response.read())


def call(status, token, method, path, body=None):
    began = time.monotonic()
    got, reply = send(token, method, path, body)
    assert got == status, (method, path, got, reply)
    if (took := time.monotonic() - began) > 0.1:
        print(f"{method} {path} took {took:.2f} s")
    return reply


def wait_until_listening(port):
    for _ in range(300):
        try:
            return HTTP.open(f"http://127.0.0.1:{port}/healthz", timeout=5).close()
        except OSError:
            time.sleep(0.1)
    raise SystemExit("the server didn't start")


def at(dancer, count, x, y):
    return {"dancer_id": dancer, "count": count, "spot": {"x": x, "y": y}}


def add_routine(choreographer):
    limits = {"tempo": 120, "min_spacing": 50, "top_speed": 300}
    routine = call(201, choreographer, "POST", "/routines", {"name": "Finale", "limits": limits})
    return f"/routines/{routine['id']}"


def race(choreographer, captain, dancers):
    for _ in range(10):
        routine = add_routine(choreographer)
        proposals = [{"changes": [at(dancer, 0, 0, 0)]} for dancer in dancers[:8]]
        ids = [call(201, captain, "POST", f"{routine}/revisions", p)["id"] for p in proposals]
        with ThreadPoolExecutor(len(ids)) as pool:
            replies = list(pool.map(
                lambda id: send(choreographer, "POST", f"/revisions/{id}/approve", server=id % 2),
                ids,
            ))
        outcomes = sorted(reply.get("code", "approved") for _, reply in replies)
        assert outcomes == ["approved"] + ["too_close"] * 7, replies
        assert len(call(200, captain, "GET", f"{routine}/chart")["paths"]) == 1


def race_plans(choreographer, captain, dancers):
    """Each plan shares a revision with the next, in a ring, so no two neighbors can both be adopted."""
    for _ in range(10):
        routine = add_routine(choreographer)
        proposals = [{"changes": [at(dancer, 0, i * 50, 0)]} for i, dancer in enumerate(dancers[:8])]
        ids = [call(201, captain, "POST", f"{routine}/revisions", p)["id"] for p in proposals]
        plans = [{"revisions": sorted([ids[i - 1], ids[i]])} for i in range(8)]
        with ThreadPoolExecutor(8) as pool:
            replies = list(pool.map(
                lambda i: send(choreographer, "POST", f"{routine}/adopt", plans[i], server=i % 2),
                range(8),
            ))
        made = {reply["version"]: plan["revisions"]
                for plan, (status, reply) in zip(plans, replies) if status == 200}
        assert all(status == 200 or reply["code"] == "not_pending" for status, reply in replies)
        versions = call(200, captain, "GET", f"{routine}/versions")["items"][1:]
        assert {it["version"]: it["revision_ids"] for it in versions} == made and len(made) >= 3
        approved = call(200, captain, "GET", f"{routine}/revisions?status=approved")["items"]
        assert [it["id"] for it in approved] == sorted(sum(made.values(), []))
        assert len(placements_of(captain, routine)) == len(approved)


def wandering(dancers, seed):
    """Each dancer roams their own square, on counts of their own, so every pair has many stretches."""
    rng = random.Random(seed)
    return {"changes": [
        at(dancer, step * 200 + i,
           i % 15 * 1300 - 9700 + rng.randrange(1200), i // 15 * 1300 - 9700 + rng.randrange(1200))
        for i, dancer in enumerate(dancers) for step in range(50)
    ]}


def placements_of(captain, routine):
    paths = call(200, captain, "GET", f"{routine}/chart")["paths"]
    return [at(path["dancer"]["id"], **mark) for path in paths for mark in path["placements"]]


def largest(choreographer, captain, dancers):
    routine, cast = add_routine(choreographer), dancers[:200]
    call(200, choreographer, "POST", f"{routine}/placements", wandering(cast, 0))
    call(200, choreographer, "PATCH", f"{routine}/limits", {"tempo": 140})
    one_more = {"changes": [at(cast[0], 10_000, -9700, -9700)]}
    assert call(409, captain, "POST", f"{routine}/revisions", one_more)["code"] == "routine_full"

    crowd = {"changes": [at(dancer, 0, i * 50 - 5000, 0) for i, dancer in enumerate(dancers)]}
    refused = call(409, captain, "POST", f"{add_routine(choreographer)}/revisions", crowd)
    assert refused["code"] == "routine_full"

    proposal = wandering(cast, 1)
    revision = call(201, captain, "POST", f"{routine}/revisions", proposal)["id"]
    assert call(200, captain, "GET", f"/revisions/{revision}")["changes"] == proposal["changes"]
    pending = call(200, choreographer, "GET", "/pending-moves")["items"][-1]
    assert [dancer["id"] for dancer in pending["dancers"]] == cast

    call(200, choreographer, "POST", f"/revisions/{revision}/approve")
    stored = placements_of(captain, routine)
    assert stored == proposal["changes"]
    assert call(200, captain, "GET", f"{routine}/versions/3")["changes"] == proposal["changes"]

    # A dancer who leaves a full routine makes room for another in the same change.
    leaving = [{**change, "spot": None} for change in stored if change["dancer_id"] == cast[0]]
    swap = {"changes": leaving + [at(dancers[200], 0, -9700, -9700)]}
    call(200, choreographer, "POST", f"{routine}/placements", swap)


def delay(choreographer, captain, dancers):
    """The music gains a count at the start, so every placement of a full routine comes one later."""
    routine, placed = add_routine(choreographer), wandering(dancers[:200], 0)["changes"]
    call(200, choreographer, "POST", f"{routine}/placements", {"changes": placed})
    removals = [{**change, "spot": None} for change in placed]
    later = [{**change, "count": change["count"] + 1} for change in placed]
    call(201, captain, "POST", f"{routine}/revisions", {"changes": removals + later})


def stale(choreographer, captain, dancers):
    """Every placement of a full routine conflicts, and the refusal lists them all in order."""
    routine, first = add_routine(choreographer), wandering(dancers[:200], 0)["changes"]
    call(200, choreographer, "POST", f"{routine}/placements", {"changes": first})
    proposed, newer = [
        [{**it, "spot": {**it["spot"], "x": it["spot"]["x"] + by}} for it in first] for by in [1, 2]
    ]
    revision = call(201, captain, "POST", f"{routine}/revisions", {"changes": proposed[::-1]})["id"]
    call(200, choreographer, "POST", f"{routine}/placements", {"changes": newer})
    assert call(409, choreographer, "POST", f"/revisions/{revision}/approve")["conflicts"] == [
        {"dancer_id": was["dancer_id"], "count": was["count"],
         "was": was["spot"], "now": now["spot"], "proposed": wanted["spot"]}
        for was, now, wanted in zip(first, newer, proposed)
    ]
    call(200, choreographer, "POST", f"/revisions/{revision}/approve?overwrite=2")
    assert placements_of(captain, routine) == proposed


def draw_full_routine(rng, dancers, size):
    """Returns 10,000 placements for a cast of this size, who each stand on a spot of their own."""
    return [
        at(dancer, count, -10_000, i * 50 - 10_000)
        for i, dancer in enumerate(sorted(rng.sample(dancers, size)))
        for count in sorted(rng.sample(range(10_001), 10_000 // size))
    ]


def rewrite(choreographer, captain, dancers):
    """One request turns any routine that the limits allow into any other, by either route."""
    rng, routine, before = random.Random(0), add_routine(choreographer), []
    for turn, size in enumerate([200, 200, 1, 1, 20, 200, 0]):
        after = draw_full_routine(rng, dancers, size)
        kept = {(it["dancer_id"], it["count"]) for it in after}
        gone = [it for it in before if (it["dancer_id"], it["count"]) not in kept]
        changes = {"changes": after + [{**it, "spot": None} for it in gone]}
        if turn % 2 == 0:
            call(200, choreographer, "POST", f"{routine}/placements", changes)
        else:
            revision = call(201, captain, "POST", f"{routine}/revisions", changes)["id"]
            call(200, choreographer, "POST", f"/revisions/{revision}/approve")
        assert placements_of(captain, routine) == after
        before = after


def try_in_time(captain, routine, plan):
    began = time.monotonic()
    trial = call(200, captain, "POST", f"{routine}/trial", plan)
    assert time.monotonic() - began < 10
    return trial


def pile_ups(choreographer, captain, dancers):
    """Full routines in which everyone collides. Each dancer has counts of their own, so there are
    two million stretches to look at."""
    rng, routine = random.Random(0), add_routine(choreographer)

    def anywhere(reach):
        return lambda i, step: (rng.randint(-reach, reach), rng.randint(-reach, reach))

    for spacing, spot in [
        (10_000, anywhere(3_000)),  # one long spell for each pair
        (10_000, anywhere(10_000)),  # many spells, with the largest numbers
        (50, lambda i, step: (0, 0)),  # every moment ties
        (1, lambda i, step: ((-1) ** (i + step) * 10_000, 0)),  # brief spells, hard to round
        (10_000, lambda i, step: ((-1) ** (i + step) * 3_000, i)),  # many close passes in a spell
    ]:
        changes = [at(dancer, step * 200 + i, *spot(i, step))
                   for i, dancer in enumerate(dancers[:200]) for step in range(50)]
        plan = {"changes": changes + changes, "limits": {"min_spacing": spacing}}
        trial = try_in_time(captain, routine, plan)
        counts = [hazard["count"] for hazard in trial["hazards"]]
        assert len(counts) == 1_000 and counts == sorted(counts) and trial["more_hazards"]
        assert call(409, choreographer, "POST", f"{routine}/adopt", plan)["code"] == "too_close"


def largest_plan(choreographer, captain, dancers):
    """A hundred revisions move every placement of a full routine one count later."""
    routine, placed = add_routine(choreographer), wandering(dancers[:200], 0)["changes"]
    call(200, choreographer, "POST", f"{routine}/placements", {"changes": placed})
    removals = [{**change, "spot": None} for change in placed]
    later = [{**change, "count": change["count"] + 1} for change in placed]
    ids = [
        call(201, captain, "POST", f"{routine}/revisions",
             {"changes": later[i:i + 100] + removals[i:i + 100]})["id"]
        for i in range(0, 10_000, 100)
    ]
    nudged = [{**it, "spot": {**it["spot"], "x": it["spot"]["x"] + 1}} for it in placed]
    call(200, choreographer, "POST", f"{routine}/placements", {"changes": nudged})

    # A plan's size comes before its overlaps, and those before the routine's size.
    extra = at(dancers[200], 0, 9_900, 9_900)
    for code, plan in [
        ("plan_too_large", {"revisions": ids, "changes": [later[0]]}),
        ("plan_too_large", {"changes": placed + nudged + [extra]}),
        ("overlap", {"revisions": ids[:1], "changes": [extra, placed[0]]}),
        ("routine_full", {"revisions": ids[:1], "changes": [extra]}),
    ]:
        for route in ["trial", "adopt"]:
            assert call(409, choreographer, "POST", f"{routine}/{route}", plan)["code"] == code

    plan = {"revisions": ids[::-1]}
    trial = try_in_time(captain, routine, plan)
    assert trial["hazards"] == [] and len(trial["conflicts"]) == 10_000
    refused = call(409, choreographer, "POST", f"{routine}/adopt", plan)
    assert refused["conflicts"] == trial["conflicts"]
    call(200, choreographer, "POST", f"{routine}/adopt?overwrite=2", plan)
    assert placements_of(captain, routine) == later
    made = call(200, captain, "GET", f"{routine}/versions/3")
    assert made["version"]["revision_ids"] == ids
    assert made["changes"] == [change for pair in zip(removals, later) for change in pair]


def update_pages(token, routine, query):
    pages = [call(200, token, "GET", f"{routine}/my-updates?{query}")]
    while after := pages[-1].get("next"):
        pages.append(call(200, token, "GET", f"{routine}/my-updates?{query}&after={after}"))
    return [page["items"] for page in pages]


def numbers_in(pages):
    return [[item["version"]["version"] for item in page] for page in pages]


def largest_updates(choreographer, captain, dancers):
    """A page ends before it would show over 20,000 changes, and the next goes on from there."""
    routine, lead = add_routine(choreographer), call(200, captain, "GET", "/me")["id"]
    dancer = call(201, choreographer, "POST", f"/members/{dancers[0]}/token")["token"]
    counts = range(0, 10_000, 2)
    placed = [at(who, count, x, 0) for who, x in [(lead, -100), (dancers[0], 0)] for count in counts]
    removals = [{**change, "spot": None} for change in placed]
    later = [{**change, "count": change["count"] + 1} for change in placed]
    alone = [at(dancers[0], count, 0, 0) for count in range(10_000)]
    cleared = [{**change, "spot": None} for change in later]
    history = [placed, placed, placed[:1], removals + later, later[:1], cleared, alone, alone, alone]
    for changes in history:
        call(200, choreographer, "POST", f"{routine}/placements", {"changes": changes})

    pages = update_pages(captain, routine, "since=0")
    assert numbers_in(pages) == [[1, 2], [3], [4], [5, 6]]
    assert sum(pages, []) == [call(200, captain, "GET", f"{routine}/versions/{n}") for n in range(1, 7)]
    assert numbers_in(update_pages(captain, routine, "since=1&limit=2")) == [[2, 3], [4], [5, 6]]

    # The others' changes take no room on a dancer's page.
    pages = update_pages(dancer, routine, "since=0")
    assert numbers_in(pages) == [[1, 2, 4], [6, 7], [8, 9]]
    for item in sum(pages, []):
        made = history[item["version"]["version"] - 1]
        assert item["changes"] == [change for change in made if change["dancer_id"] == dancers[0]]


def main():
    team = call(201, ADMIN, "POST", "/teams", {"name": "Comets", "choreographer": "Cho"})
    token_path = f"/choreographers/{team['choreographer_id']}/token"
    choreographer = call(201, ADMIN, "POST", token_path)["token"]

    def add(name, role):
        return call(201, choreographer, "POST", "/members", {"name": name, "role": role})["id"]

    captain = call(201, choreographer, "POST", f"/members/{add('Cap', 'captain')}/token")["token"]
    dancers = [add(f"Dancer {i}", "dancer") for i in range(201)]
    race(choreographer, captain, dancers)
    race_plans(choreographer, captain, dancers)
    largest(choreographer, captain, dancers)
    rewrite(choreographer, captain, dancers)
    delay(choreographer, captain, dancers)
    stale(choreographer, captain, dancers)
    largest_plan(choreographer, captain, dancers)
    pile_ups(choreographer, captain, dancers)
    largest_updates(choreographer, captain, dancers)


servers = [
    subprocess.Popen([os.environ["PROGRAM"]], env={**os.environ, "PORT": str(port), "ADMIN_TOKEN": ADMIN})
    for port in PORTS
]
try:
    for port in PORTS:
        wait_until_listening(port)
    main()
finally:
    for server in servers:
        server.terminate()
        server.wait()
