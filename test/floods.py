"""A flood of trials, for the two floods_on_* scripts. They're apart because their servers start with
different numbers of cores, and because a flood takes about ten seconds, so one script with all
five would take nearly a minute."""
import json
import time
from concurrent.futures import ThreadPoolExecutor

from client import add_routine, add_team, call, encode, exchange
from shapes import at


def flood(tokens, routine, plan):
    """Sends 100 of one trial at once, and returns the status and body that those served all got.
    Meanwhile each of another team's small requests has to be answered within three seconds."""
    neighbor, _, (dancer, *_) = add_team(size=1)
    theirs, data, slowest = add_routine(neighbor), encode(plan), 0
    with ThreadPoolExecutor(100) as pool:
        trials = [pool.submit(exchange, tokens[i % len(tokens)], "POST", f"{routine}/trial", data)
                  for i in range(100)]
        while not all(trial.done() for trial in trials):
            for method, path, body in [
                ("POST", "placements", {"changes": [at(dancer, 0, 0, 0)]}),
                ("GET", "my-path", None),
                ("POST", "trial", {}),
            ]:
                began = time.monotonic()
                call(200, neighbor, method, f"{theirs}/{path}", body)
                slowest = max(slowest, time.monotonic() - began)
                assert slowest < 3, f"another team's {path} took {slowest:.1f} s"
            time.sleep(0.05)

    served = []
    for status, headers, body in (trial.result() for trial in trials):
        if status in [429, 503]:
            assert int(headers["retry-after"]) > 0
            assert status == 503 or json.loads(body)["code"] == "busy"
        else:
            served.append((status, body))
    print(f"{len(served)} trials were served, and another team waited up to {slowest:.2f} s")
    assert len(set(served)) == 1, [(status, body[:200]) for status, body in set(served)]
    return served[0][0], json.loads(served[0][1])
