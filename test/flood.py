#!/usr/bin/env python3
"""Floods the heron with whole-wall reports, and has the painter deal with them in Chromium."""
import json
import urllib.error
from concurrent.futures import ThreadPoolExecutor

from built_server import DAY, joined, print_times, serving, squares, wait_for, whole_wall
from chromium import browsing

ACCOUNTS, REPORTS_EACH = 600, 30
FLOOD = ACCOUNTS * REPORTS_EACH
WHOLE_WALL = whole_wall(rows=8)
LONGEST_NOTE = "😀" * 500


def send_flood(number):
    sender = joined(f"flood{number}")
    for _ in range(REPORTS_EACH):
        sender.report("heron", WHOLE_WALL, "peeling", LONGEST_NOTE)


def check_each_query_answers(painter):
    """Add each new query of the painter's. None may send her the whole flood, which is 150 MB."""
    painter.plan("heron", squares("A1 L8"), "Corners")
    failures = []
    for export, arguments in [
        ("review/overview", {}),
        ("review/wall", {"id": "heron"}),
        ("review/part", {"id": "heron", "squares": WHOLE_WALL, "number": 1}),
        ("review/supplies", {"id": "heron", "squares": WHOLE_WALL}),
        ("history/of_wall", {"id": "heron", "selected": [], "wanted": {"words": ["flood"], "page_size": 100}}),
        ("visits/list", {}),
        ("visits/sheet", {"day": DAY}),
    ]:
        try:
            size = len(json.dumps(painter.call(export, **arguments), ensure_ascii=False).encode())
            failures += [f"{export}: {size} bytes"] * (size > 6_000_000)
        except urllib.error.HTTPError as refusal:
            failures.append(f"{export}: {refusal.code}")
    assert not failures, failures
    painter.call("plans/cancel", seen=painter.call("review/wall", id="heron")["planned"][0])


def check_the_screens_open(painter, tab):
    tab.visit(painter, "/", ".wall-card")
    assert "18,001 open reports" in tab.texts(".wall-card")[0]
    tab.visit(painter, "/review/heron", ".square")
    counts = tab.texts(".square .count")
    assert (counts[0], counts[12 + 5]) == ("18000", "18001")


def wait_for_text(tab, selector, text):
    wait_for(text, lambda: any(text in it for it in tab.texts(selector)))


def find_bos_report(tab):
    wait_for_text(tab, ".parts", "Part 1 of 37 has 500 of the 18,001 reports.")
    tab.click(".parts button", "37")
    wait_for("Bo's report", lambda: tab.texts(".open-reports h3") == ["bo"])


def decline_a_part(painter, tab, left, spared):
    """Declines the first part of the whole wall's reports, apart from the first few."""
    def first_part():
        return [it["id"] for it in painter.call("review/part", id="heron", squares=WHOLE_WALL, number=1)["reports"]]

    listed = first_part()
    tab.click(".patch")
    wait_for_text(tab, ".decisions", "Decline")
    tab.click(".decisions button", "Decline")
    wait_for_text(tab, "dialog .parts", f"has 500 of the {left:,} reports.")
    for _ in range(spared):
        tab.click("dialog input:checked")
    tab.type("dialog textarea", "Not real damage.")
    tab.click("dialog button", "Decline these squares")
    wait_for_text(tab, "hgroup", f"{left - 500 + spared:,} open reports")
    wait_for("the patch", lambda: tab.texts(".patch"))
    assert [id for id in first_part() if id in listed] == listed[:spared]


def repaint_f2(tab):
    tab.click(".square[aria-label^='F2,']")
    wait_for_text(tab, ".decisions", "Plan a repair")
    tab.click(".decisions button", "Plan a repair")
    wait_for_text(tab, "dialog", "Name of the repair")
    tab.type("dialog [name=title]", "Head")
    tab.click("dialog button", "Add to the visit sheet")
    wait_for_text(tab, ".plan-link", "Head")
    tab.click(".plan-link")
    wait_for_text(tab, ".job", "F2 · 17,003 reports")
    tab.click(".job button", "Record as done")
    wait_for_text(tab, "dialog", "Record the repair")
    tab.click("dialog button", "Record the repair")
    wait_for_text(tab, "main", "There's nothing left to do on this day.")


with browsing() as tab, serving() as painter:
    with ThreadPoolExecutor(8) as senders:
        list(senders.map(send_flood, range(ACCOUNTS)))
    bo = joined("bo")
    bo.report("heron", squares("F2"), "fading")
    check_each_query_answers(painter)
    check_the_screens_open(painter, tab)
    find_bos_report(tab)
    decline_a_part(painter, tab, left=18_001, spared=2)
    decline_a_part(painter, tab, left=17_503, spared=0)
    assert not bo.call("reports/one", number=1)["is_closed"]
    repaint_f2(tab)
    assert bo.call("reports/one", number=1)["is_closed"]
    print_times()
