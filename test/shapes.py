"""Changes and plans for the scripts here to send."""
import random


def at(dancer, count, x, y):
    return {"dancer_id": dancer, "count": count, "spot": {"x": x, "y": y}}


def wandering(dancers, seed):
    """Each dancer roams their own square, on counts of their own, so every pair has many stretches."""
    rng = random.Random(seed)
    return {"changes": [
        at(dancer, step * 200 + i,
           i % 15 * 1300 - 9700 + rng.randrange(1200), i // 15 * 1300 - 9700 + rng.randrange(1200))
        for i, dancer in enumerate(dancers) for step in range(50)
    ]}


def grazing(dancers):
    """One dancer only just grazes 199 others on each of 9,800 moves. That's two million spells, which
    are each too brief to be named to a thousandth of a count."""
    darting = [at(dancers[0], count, *[(-10_000, 0), (10_000, 1)][count % 2]) for count in range(9_801)]
    standing = [at(dancer, 0, -10_000, 1) for dancer in dancers[1:200]]
    return {"changes": darting + standing, "limits": {"min_spacing": 1}}
