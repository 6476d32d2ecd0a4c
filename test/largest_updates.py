#!/usr/bin/env python3
"""The built server lists updates that have the largest versions that the limits allow."""
from client import add_routine, call
from servers import run
from shapes import at, delayed, removed


def update_pages(token, routine, query):
    pages = [call(200, token, "GET", f"{routine}/my-updates?{query}")]
    while after := pages[-1].get("next"):
        pages.append(call(200, token, "GET", f"{routine}/my-updates?{query}&after={after}"))
    return [page["items"] for page in pages]


def numbers_in(pages):
    return [[item["version"]["version"] for item in page] for page in pages]


def largest_updates(choreographer, captain, dancers):
    """A page ends before it would show over 20,000 changes, and the next goes on from there."""
    routine, lead = add_routine(choreographer), call(200, captain, "GET", "/me")["id"]
    dancer = call(201, choreographer, "POST", f"/members/{dancers[0]}/token")["token"]
    counts = range(0, 10_000, 2)
    placed = [at(who, count, x, 0) for who, x in [(lead, -100), (dancers[0], 0)] for count in counts]
    removals, later = removed(placed), delayed(placed)
    alone = [at(dancers[0], count, 0, 0) for count in range(10_000)]
    history = [placed, placed, placed[:1], removals + later, later[:1], removed(later), alone, alone, alone]
    for changes in history:
        call(200, choreographer, "POST", f"{routine}/placements", {"changes": changes})

    pages = update_pages(captain, routine, "since=0")
    assert numbers_in(pages) == [[1, 2], [3], [4], [5, 6]]
    assert sum(pages, []) == [call(200, captain, "GET", f"{routine}/versions/{n}") for n in range(1, 7)]
    assert numbers_in(update_pages(captain, routine, "since=1&limit=2")) == [[2, 3], [4], [5, 6]]

    # The others' changes take no room on a dancer's page.
    pages = update_pages(dancer, routine, "since=0")
    assert numbers_in(pages) == [[1, 2, 4], [6, 7], [8, 9]]
    for item in sum(pages, []):
        made = history[item["version"]["version"] - 1]
        assert item["changes"] == [change for change in made if change["dancer_id"] == dancers[0]]


run(largest_updates)
