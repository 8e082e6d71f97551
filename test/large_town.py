#!/usr/bin/env python3
"""Gives the built server 630 of the largest reports there can be, and checks the painter's screens
and the emails."""
from built_server import DAY, emails, print_times, serving, wait_for, whole_wall

WHOLE_HERON, WHOLE_FOX = whole_wall(rows=8), whole_wall(rows=6)
ROUNDS, REPORTS_A_ROUND = 20, 30
LONG_NOTE = "é" * 500


def record(painter, job, painted=(), cleaned=()):
    finish = {"just_now": job["report_ids"]}
    painter.call("repairs/record", seen=job["repair"], painted=painted, cleaned=cleaned, finish=finish, note="")


def report_and_repair_the_heron(painter):
    for _ in range(REPORTS_A_ROUND):
        painter.report("heron", WHOLE_HERON, "peeling", LONG_NOTE)
    painter.plan("heron", WHOLE_HERON, "All")

    # The wall is 7.2 m by 4.8 m, and has ten paints.
    (stop,) = painter.call("visits/sheet", day=DAY)["stops"]
    assert stop["estimate"]["area_cm2"] == 720 * 480 and len(stop["estimate"]["batches"]) == 10
    assert len(painter.call("review/wall", id="heron")["reports"]) == REPORTS_A_ROUND
    (job,) = stop["jobs"]
    record(painter, job, painted=WHOLE_HERON)


def check_the_heron(painter, finding):
    made = {"just_now": painter.call("review/wall", id="heron")["signs"]}
    painter.call("moisture/record", wall_id="heron", chosen=WHOLE_HERON, finding=finding, made=made, note=LONG_NOTE)
    return painter.call("review/wall", id="heron")["flags"]


def check_nothing_is_left(painter):
    assert all(wall["open_reports"] == wall["flagged"] == 0 for wall in painter.call("review/overview"))
    history = painter.call("history/of_wall", id="heron", selected=[], wanted={"page_size": 25})
    assert history["total"] == ROUNDS * (REPORTS_A_ROUND + 3) - 2
    assert all(report["is_closed"] for report in painter.call("reports/mine"))


def report_and_clean_the_fox(painter):
    kinds = ["peeling", "fading", "damp", "graffiti"]
    for i in range(REPORTS_A_ROUND):
        painter.report("fox", WHOLE_FOX, kinds[i % 4], LONG_NOTE)
    painter.plan("fox", WHOLE_FOX, "All")
    (repair,) = painter.call("review/wall", id="fox")["planned"]
    painter.call("plans/set_treatments", seen=repair, clean_only=WHOLE_FOX)

    # The wall is 6 m by 3 m.
    sheet = painter.call("visits/sheet", day=DAY)
    packed = {bottle["supply"]: bottle["ml"] for bottle in sheet["bottles"]}
    assert sheet["tins"] == [] and packed == {"wash": 990, "mold_treatment": 3960, "remover": 4950}
    (job,) = sheet["stops"][0]["jobs"]
    record(painter, job, cleaned=WHOLE_FOX)

    # Eight reports of peeling and eight of fading are left.
    assert len(painter.call("review/wall", id="fox")["reports"]) == 16


def decline_the_rest_of_the_fox(painter):
    report_ids = [report["id"] for report in painter.call("review/wall", id="fox")["reports"]]
    painter.call("declines/decline", wall_id="fox", chosen=WHOLE_FOX, report_ids=report_ids, reason="雨" * 500)


def check_the_emails():
    wait_for("the emails", lambda: len(emails) >= ROUNDS + 2)
    texts = [message.get_content() for message in emails]
    closed = sorted(text.count("This report is now closed.") for text in texts)
    assert closed == [14, 16] + [REPORTS_A_ROUND] * ROUNDS
    assert sum(text.count("雨" * 500) for text in texts) == 16


with serving() as painter:
    report_and_repair_the_heron(painter)
    for _ in range(1, ROUNDS):
        report_and_repair_the_heron(painter)
        assert check_the_heron(painter, "damp") == {"damp": WHOLE_HERON, "peeled": WHOLE_HERON}
        assert check_the_heron(painter, "dry") == {"damp": [], "peeled": []}
    check_nothing_is_left(painter)
    report_and_clean_the_fox(painter)
    decline_the_rest_of_the_fox(painter)
    check_the_emails()
    print_times()
