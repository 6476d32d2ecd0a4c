"""Runs copies of the built server on one database, for the scripts here."""
import os
import subprocess
import time

from client import ADMIN, FIRST_PORT, HTTP, add_team

RUNNING = []


def wait_until_listening(port):
    for _ in range(300):
        try:
            return HTTP.open(f"http://127.0.0.1:{port}/healthz", timeout=5).close()
        except OSError:
            time.sleep(0.1)
    raise SystemExit("the server didn't start")


def run(*scenes, copies=1, cores=None):
    """Adds one team, and gives each scene its choreographer's and captain's tokens and its dancers' ids."""
    ports = range(FIRST_PORT, FIRST_PORT + copies)
    env = {**os.environ, "ADMIN_TOKEN": ADMIN}
    if cores is not None:
        env["STET_CORES"] = str(cores)
    RUNNING[:] = [subprocess.Popen([os.environ["PROGRAM"]], env={**env, "PORT": str(port)}) for port in ports]
    try:
        for port in ports:
            wait_until_listening(port)
        team = add_team()
        for scene in scenes:
            scene(*team)
    finally:
        for server in RUNNING:
            server.terminate()
            server.wait()
