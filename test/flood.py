#!/usr/bin/env python3
"""Floods the heron with whole-wall reports, and has the painter deal with them in Chromium."""
import json
import urllib.error
from concurrent.futures import ThreadPoolExecutor

from built_server import DAY, joined, print_times, serving, squares, whole_wall
from chromium import browsing

ACCOUNTS, REPORTS_EACH = 600, 30
FLOOD = ACCOUNTS * REPORTS_EACH
WHOLE_WALL = whole_wall(rows=8)
LONGEST_NOTE = "😀" * 500


def send_flood(number):
    sender = joined(f"flood{number}")
    for _ in range(REPORTS_EACH):
        sender.report("heron", WHOLE_WALL, "peeling", LONGEST_NOTE)


def check_each_query_answers(painter):
    """Add each new query of the painter's. None may send her the whole flood, which is 150 MB."""
    painter.plan("heron", squares("A1 L8"), "Corners")
    failures = []
    for export, arguments in [
        ("review/overview", {}),
        ("review/wall", {"id": "heron"}),
        ("review/part", {"id": "heron", "squares": WHOLE_WALL, "number": 1}),
        ("review/supplies", {"id": "heron", "squares": WHOLE_WALL}),
        ("history/of_wall", {"id": "heron", "selected": WHOLE_WALL, "query": {"search": "flood"}}),
        ("visits/list", {}),
        ("visits/sheet", {"day": DAY}),
    ]:
        try:
            size = len(json.dumps(painter.call(export, **arguments), ensure_ascii=False).encode())
            failures += [f"{export}: {size} bytes"] * (size > 6_000_000)
        except urllib.error.HTTPError as refusal:
            failures.append(f"{export}: {refusal.code}")
    assert not failures, failures
    painter.call("plans/cancel", seen=painter.call("review/wall", id="heron")["planned"][0])


def check_the_screens_open(painter, tab):
    tab.visit(painter, "/", ".wall-card")
    assert "18,001 open reports" in tab.texts(".wall-card")[0]
    tab.visit(painter, "/review/heron", ".square")
    counts = tab.texts(".square .count")
    assert (counts[0], counts[12 + 5]) == ("18,000", "18,001")


with browsing() as tab, serving() as painter:
    with ThreadPoolExecutor(8) as senders:
        list(senders.map(send_flood, range(ACCOUNTS)))
    bo = joined("bo")
    bo.report("heron", squares("F2"), "fading")
    check_each_query_answers(painter)
    check_the_screens_open(painter, tab)
    print_times()
