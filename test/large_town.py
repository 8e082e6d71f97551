#!/usr/bin/env python3
"""Gives the built server 630 of the largest reports there can be, and checks the painter's screens
and the emails."""
from built_server import DAY, emails, print_times, serving, wait_for, whole_wall

WHOLE_WALL = whole_wall(rows=8)
ROUNDS, REPORTS_A_ROUND = 20, 30


def report_and_repair_the_wall():
    sightings = [{"square": square, "damage": "peeling"} for square in WHOLE_WALL]
    for _ in range(REPORTS_A_ROUND):
        call("reports/send", wall_id="heron", sightings=sightings, note="é" * 500)
    call("plans/add", wall_id="heron", chosen=WHOLE_WALL, clean_only=[], details={"title": "All", "day": DAY})

    # The wall is 7.2 m by 4.8 m, and has ten paints.
    (stop,) = call("visits/sheet", day=DAY)["stops"]
    assert stop["estimate"]["area_cm2"] == 720 * 480 and len(stop["estimate"]["batches"]) == 10
    assert len(call("review/wall", id="heron")["reports"]) == REPORTS_A_ROUND
    (job,) = stop["jobs"]
    finish = {"just_now": job["report_ids"]}
    call("repairs/record", seen=job["repair"], painted=WHOLE_WALL, cleaned=[], finish=finish, note="")


def report_and_clean_the_fox():
    squares = [square for square in WHOLE_WALL if square["row"] < 6]
    kinds = ["peeling", "fading", "damp", "graffiti"]
    for i in range(REPORTS_A_ROUND):
        sightings = [{"square": square, "damage": kinds[i % 4]} for square in squares]
        call("reports/send", wall_id="fox", sightings=sightings, note="é" * 500)
    call("plans/add", wall_id="fox", chosen=squares, clean_only=[], details={"title": "All", "day": DAY})
    (repair,) = call("review/wall", id="fox")["planned"]
    call("plans/set_treatments", seen=repair, clean_only=squares)

    # The wall is 6 m by 3 m.
    sheet = call("visits/sheet", day=DAY)
    packed = {bottle["supply"]: bottle["ml"] for bottle in sheet["bottles"]}
    assert sheet["tins"] == [] and packed == {"wash": 990, "mold_treatment": 3960, "remover": 4950}
    (job,) = sheet["stops"][0]["jobs"]
    finish = {"just_now": job["report_ids"]}
    call("repairs/record", seen=job["repair"], painted=[], cleaned=squares, finish=finish, note="")

    # Eight reports of peeling and eight of fading are left.
    assert len(call("review/wall", id="fox")["reports"]) == 16


def decline_the_rest_of_the_fox():
    report_ids = [report["id"] for report in call("review/wall", id="fox")["reports"]]
    chosen = [square for square in WHOLE_WALL if square["row"] < 6]
    call("declines/decline", wall_id="fox", chosen=chosen, report_ids=report_ids, reason="雨" * 500)


def check_the_emails():
    wait_for("the emails", lambda: len(emails) >= ROUNDS + 2)
    texts = [message.get_content() for message in emails]
    closed = sorted(text.count("This report is now closed.") for text in texts)
    assert closed == [14, 16] + [REPORTS_A_ROUND] * ROUNDS
    assert sum(text.count("雨" * 500) for text in texts) == 16


def check_the_wall(finding):
    made = {"just_now": call("review/wall", id="heron")["signs"]}
    call("moisture/record", wall_id="heron", chosen=WHOLE_WALL, finding=finding, made=made, note="é" * 500)
    return call("review/wall", id="heron")["flags"]


def main():
    report_and_repair_the_wall()
    for _ in range(1, ROUNDS):
        report_and_repair_the_wall()
        assert check_the_wall("damp") == {"damp": WHOLE_WALL, "peeled": WHOLE_WALL}
        assert check_the_wall("dry") == {"damp": [], "peeled": []}

    assert all(wall["open_reports"] == wall["flagged"] == 0 for wall in call("review/overview"))
    assert call("history/of_wall", id="heron", selected=[], wanted={"page_size": 25})["total"] == ROUNDS * (REPORTS_A_ROUND + 3) - 2
    assert all(report["is_closed"] for report in call("reports/mine"))
    report_and_clean_the_fox()
    decline_the_rest_of_the_fox()
    check_the_emails()
    print_times()


with serving() as painter:
    call = painter.call
    main()
