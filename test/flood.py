#!/usr/bin/env python3
"""Floods the heron with whole-wall reports, and has the painter deal with them in Chromium."""
from concurrent.futures import ThreadPoolExecutor

from built_server import joined, print_times, serving, squares, whole_wall
from chromium import browsing

ACCOUNTS, REPORTS_EACH = 600, 30
FLOOD = ACCOUNTS * REPORTS_EACH
WHOLE_WALL = whole_wall(rows=8)


def send_flood(number):
    sender = joined(f"flood{number}")
    for _ in range(REPORTS_EACH):
        sender.report("heron", WHOLE_WALL, "peeling")


def check_the_screens_open(painter, tab):
    tab.visit(painter, "/", ".wall-card")
    assert "18,001 open reports" in tab.texts(".wall-card")[0]
    tab.visit(painter, "/review/heron", ".square")
    counts = tab.texts(".square .count")
    assert (counts[0], counts[12 + 5]) == ("18000", "18001")


with browsing() as tab, serving() as painter:
    with ThreadPoolExecutor(8) as senders:
        list(senders.map(send_flood, range(ACCOUNTS)))
    bo = joined("bo")
    bo.report("heron", squares("F2"), "fading")
    check_the_screens_open(painter, tab)
    print_times()
