"""What the scripts here share. It runs two copies of the built server on one database."""
import json
import os
import random
import subprocess
import time
import urllib.error
import urllib.request
from concurrent.futures import ThreadPoolExecutor

ADMIN = "the-admin-token-for-this-script"
PORTS = [int(os.environ["PORT"]), int(os.environ["PORT"]) + 1]
HTTP = urllib.request.build_opener(urllib.request.ProxyHandler({}))
RUNNING = []


def encode(body):
    return None if body is None else json.dumps(body, indent=4).encode()


def exchange(token, method, path, data, server=0):
    """Returns the reply's status, headers and body."""
    request = urllib.request.Request(
        f"http://127.0.0.1:{PORTS[server]}{path}",
        data=data,
        method=method,
        headers={"authorization": f"Bearer {token}", "content-type": "application/json"},
    )
    try:
        with HTTP.open(request, timeout=60) as response:
            return response.status, response.headers, response.read()
    except urllib.error.HTTPError as response:
        return response.code, response.headers, response.read()


def send(token, method, path, body=None, server=0):
    status, _, reply = exchange(token, method, path, encode(body), server)
    return status, json.loads(reply)


def call(status, token, method, path, body=None):
    began = time.monotonic()
    got, reply = send(token, method, path, body)
    assert got == status, (method, path, got, reply)
    if (took := time.monotonic() - began) > 0.1:
        print(f"{method} {path} took {took:.2f} s")
    return reply


def try_in_time(captain, routine, plan):
    began = time.monotonic()
    trial = call(200, captain, "POST", f"{routine}/trial", plan)
    assert time.monotonic() - began < 10
    return trial


def wait_until_listening(port):
    for _ in range(300):
        try:
            return HTTP.open(f"http://127.0.0.1:{port}/healthz", timeout=5).close()
        except OSError:
            time.sleep(0.1)
    raise SystemExit("the server didn't start")


def at(dancer, count, x, y):
    return {"dancer_id": dancer, "count": count, "spot": {"x": x, "y": y}}


def add_routine(choreographer):
    limits = {"tempo": 120, "min_spacing": 50, "top_speed": 300}
    routine = call(201, choreographer, "POST", "/routines", {"name": "Finale", "limits": limits})
    return f"/routines/{routine['id']}"


def wandering(dancers, seed):
    """Each dancer roams their own square, on counts of their own, so every pair has many stretches."""
    rng = random.Random(seed)
    return {"changes": [
        at(dancer, step * 200 + i,
           i % 15 * 1300 - 9700 + rng.randrange(1200), i // 15 * 1300 - 9700 + rng.randrange(1200))
        for i, dancer in enumerate(dancers) for step in range(50)
    ]}


def grazing(dancers):
    """One dancer only just grazes 199 others on each of 9,800 moves. That's two million spells, which
    are each too brief to be named to a thousandth of a count."""
    darting = [at(dancers[0], count, *[(-10_000, 0), (10_000, 1)][count % 2]) for count in range(9_801)]
    standing = [at(dancer, 0, -10_000, 1) for dancer in dancers[1:200]]
    return {"changes": darting + standing, "limits": {"min_spacing": 1}}


def flood(tokens, routine, plan):
    """Sends 100 of one trial at once, and returns the status and body that those served all got.
    Meanwhile each of another team's small requests has to be answered within three seconds."""
    neighbor, _, (dancer, *_) = add_team(size=1)
    theirs, data, slowest = add_routine(neighbor), encode(plan), 0
    with ThreadPoolExecutor(100) as pool:
        trials = [pool.submit(exchange, tokens[i % len(tokens)], "POST", f"{routine}/trial", data)
                  for i in range(100)]
        while not all(trial.done() for trial in trials):
            for method, path, body in [
                ("POST", "placements", {"changes": [at(dancer, 0, 0, 0)]}),
                ("GET", "my-path", None),
                ("POST", "trial", {}),
            ]:
                began = time.monotonic()
                call(200, neighbor, method, f"{theirs}/{path}", body)
                slowest = max(slowest, time.monotonic() - began)
                assert slowest < 3, f"another team's {path} took {slowest:.1f} s"
            time.sleep(0.05)

    served = []
    for status, headers, body in (trial.result() for trial in trials):
        if status in [429, 503]:
            assert int(headers["retry-after"]) > 0
            assert status == 503 or json.loads(body)["code"] == "busy"
        else:
            served.append((status, body))
    print(f"{len(served)} trials were served, and another team waited up to {slowest:.2f} s")
    assert len(set(served)) == 1, [(status, body[:200]) for status, body in set(served)]
    return served[0][0], json.loads(served[0][1])


def placements_of(captain, routine):
    paths = call(200, captain, "GET", f"{routine}/chart")["paths"]
    return [at(path["dancer"]["id"], **mark) for path in paths for mark in path["placements"]]


def add_team(size=201):
    team = call(201, ADMIN, "POST", "/teams", {"name": "Comets", "choreographer": "Cho"})
    token_path = f"/choreographers/{team['choreographer_id']}/token"
    choreographer = call(201, ADMIN, "POST", token_path)["token"]

    def add(name, role):
        return call(201, choreographer, "POST", "/members", {"name": name, "role": role})["id"]

    captain = call(201, choreographer, "POST", f"/members/{add('Cap', 'captain')}/token")["token"]
    return choreographer, captain, [add(f"Dancer {i}", "dancer") for i in range(size)]


def run(*scenes):
    RUNNING[:] = [
        subprocess.Popen([os.environ["PROGRAM"]], env={**os.environ, "PORT": str(port), "ADMIN_TOKEN": ADMIN})
        for port in PORTS
    ]
    try:
        for port in PORTS:
            wait_until_listening(port)
        team = add_team()
        for scene in scenes:
            scene(*team)
    finally:
        for server in RUNNING:
            server.terminate()
            server.wait()
