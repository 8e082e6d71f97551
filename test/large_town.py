#!/usr/bin/env python3
"""Gives the built server 600 of the largest reports there can be, and checks the painter's screens."""
import json
import os
import subprocess
import time
import urllib.request
import uuid

URL = os.environ["URL"]
EMAIL, PASSWORD = "painter@example.com", "a long test password"
WHOLE_WALL = [{"row": row, "column": column} for row in range(8) for column in range(12)]
DAY = "2999-01-01"
ROUNDS, REPORTS_A_ROUND = 20, 30

cookies = []
slowest = {}


def call(name, **arguments):
    headers = {
        "Content-Type": "application/json",
        "Origin": URL,
        "Idempotency-Key": str(uuid.uuid4()),
        "Cookie": "; ".join(cookies),
    }
    request = urllib.request.Request(f"{URL}/_calls/{name}", json.dumps(arguments).encode(), headers)
    started = time.monotonic()
    with urllib.request.urlopen(request, timeout=20) as reply:
        cookies.extend(line.split(";")[0] for line in reply.headers.get_all("Set-Cookie", []))
        body = reply.read()
    slowest[name] = max(slowest.get(name, 0), time.monotonic() - started)
    return json.loads(body or "null")


def wait_until_up():
    for _ in range(200):
        try:
            return urllib.request.urlopen(f"{URL}/healthz").close()
        except OSError:
            time.sleep(0.1)
    raise SystemExit("The server didn't start.")


def report_and_repair_the_wall():
    sightings = [{"square": square, "damage": "peeling"} for square in WHOLE_WALL]
    for _ in range(REPORTS_A_ROUND):
        call("reports/send", wall_id="heron", sightings=sightings, note="é" * 500)
    call("plans/add", wall_id="heron", chosen=WHOLE_WALL, clean_only=[], details={"title": "All", "day": DAY})

    # The wall is 7.2 m by 4.8 m, and has ten paints.
    (stop,) = call("visits/sheet", day=DAY)["stops"]
    assert stop["estimate"]["area_cm2"] == 720 * 480 and len(stop["estimate"]["batches"]) == 10
    assert len(call("review/wall", id="heron")["reports"]) == REPORTS_A_ROUND
    (job,) = stop["jobs"]
    finish = {"just_now": job["report_ids"]}
    call("repairs/record", seen=job["repair"], painted=WHOLE_WALL, cleaned=[], finish=finish, note="")


def check_the_wall(finding):
    made = {"just_now": call("review/wall", id="heron")["signs"]}
    call("moisture/record", wall_id="heron", chosen=WHOLE_WALL, finding=finding, made=made, note="é" * 500)
    return call("review/wall", id="heron")["flags"]


def main():
    wait_until_up()
    call("account/sign_in", email=EMAIL, password=PASSWORD)
    call("walls/load")
    report_and_repair_the_wall()
    for _ in range(1, ROUNDS):
        report_and_repair_the_wall()
        assert check_the_wall("damp") == {"damp": WHOLE_WALL, "peeled": WHOLE_WALL}
        assert check_the_wall("dry") == {"damp": [], "peeled": []}

    assert all(wall["open_reports"] == wall["flagged"] == 0 for wall in call("review/overview"))
    assert len(call("history/of_wall", id="heron")) == ROUNDS * (REPORTS_A_ROUND + 3) - 2
    assert all(report["is_closed"] for report in call("reports/mine"))
    for name, seconds in slowest.items():
        print(f"{name}: at most {seconds * 1000:.0f} ms")


settings = {**os.environ, "ADMIN_EMAIL": EMAIL, "ADMIN_PASSWORD": PASSWORD}
with subprocess.Popen([os.environ["PROGRAM"]], env=settings) as server:
    try:
        main()
    finally:
        server.terminate()
