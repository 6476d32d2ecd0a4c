"""Changes and plans for the scripts here to send."""
import random


def at(dancer, count, x, y):
    return {"dancer_id": dancer, "count": count, "spot": {"x": x, "y": y}}


def removed(changes):
    return [{**it, "spot": None} for it in changes]


def delayed(changes):
    """The same placements, one count later."""
    return [{**it, "count": it["count"] + 1} for it in changes]


def nudged(changes, by):
    """The same placements, this many centimeters across."""
    return [{**it, "spot": {**it["spot"], "x": it["spot"]["x"] + by}} for it in changes]


def spread(dancers, spot):
    """A full routine, in which each of 200 dancers has 50 counts of their own, so there are two million
    stretches to look at. spot(i, step) is where dancer i stands on each of theirs."""
    return [at(dancer, step * 200 + i, *spot(i, step))
            for i, dancer in enumerate(dancers[:200]) for step in range(50)]


def wandering(dancers, seed):
    """A full routine that's safe, since each dancer roams their own square."""
    rng = random.Random(seed)
    return spread(dancers, lambda i, step: (
        i % 15 * 1300 - 9700 + rng.randrange(1200), i // 15 * 1300 - 9700 + rng.randrange(1200)))


def darting(i, step):
    """For spread: everyone crosses the whole floor on each move, so spells are brief and hard to round."""
    return (-1) ** (i + step) * 10_000, 0


def grazing(dancers):
    """One dancer only just grazes 199 others on each of 9,800 moves. That's two million spells, which
    are each too brief to be named to a thousandth of a count."""
    moves = [at(dancers[0], count, *[(-10_000, 0), (10_000, 1)][count % 2]) for count in range(9_801)]
    standing = [at(dancer, 0, -10_000, 1) for dancer in dancers[1:200]]
    return {"changes": moves + standing, "limits": {"min_spacing": 1}}
