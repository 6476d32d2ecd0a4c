"""The requests that the scripts here send."""
import json
import os
import time
import urllib.error
import urllib.request

from shapes import at

ADMIN = "the-admin-token-for-this-script"
FIRST_PORT = int(os.environ["PORT"])  # Each further server listens on the next.
HTTP = urllib.request.build_opener(urllib.request.ProxyHandler({}))


def encode(body):
    return None if body is None else json.dumps(body, indent=4).encode()


def exchange(token, method, path, data, server=0):
    """Returns the reply's status, headers and body."""
    request = urllib.request.Request(
        f"http://127.0.0.1:{FIRST_PORT + server}{path}",
        data=data,
        method=method,
        headers={"authorization": f"Bearer {token}", "content-type": "application/json"},
    )
    try:
        with HTTP.open(request, timeout=60) as response:
            return response.status, response.headers, response.read()
    except urllib.error.HTTPError as response:
        return response.code, response.headers, response.read()


def send(token, method, path, body=None, server=0):
    status, _, reply = exchange(token, method, path, encode(body), server)
    return status, json.loads(reply)


def call(status, token, method, path, body=None):
    began = time.monotonic()
    got, reply = send(token, method, path, body)
    assert got == status, (method, path, got, reply)
    if (took := time.monotonic() - began) > 0.1:
        print(f"{method} {path} took {took:.2f} s")
    return reply


def add_team(size=201):
    team = call(201, ADMIN, "POST", "/teams", {"name": "Comets", "choreographer": "Cho"})
    token_path = f"/choreographers/{team['choreographer_id']}/token"
    choreographer = call(201, ADMIN, "POST", token_path)["token"]

    def add(name, role):
        return call(201, choreographer, "POST", "/members", {"name": name, "role": role})["id"]

    captain = call(201, choreographer, "POST", f"/members/{add('Cap', 'captain')}/token")["token"]
    return choreographer, captain, [add(f"Dancer {i}", "dancer") for i in range(size)]


def add_routine(choreographer):
    limits = {"tempo": 120, "min_spacing": 50, "top_speed": 300}
    routine = call(201, choreographer, "POST", "/routines", {"name": "Finale", "limits": limits})
    return f"/routines/{routine['id']}"


def placements_of(captain, routine):
    paths = call(200, captain, "GET", f"{routine}/chart")["paths"]
    return [at(path["dancer"]["id"], **mark) for path in paths for mark in path["placements"]]


def try_in_time(captain, routine, plan):
    began = time.monotonic()
    trial = call(200, captain, "POST", f"{routine}/trial", plan)
    assert time.monotonic() - began < 10
    return trial
