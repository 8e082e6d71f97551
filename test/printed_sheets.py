#!/usr/bin/env python3
"""Prints visit sheets from Chromium, and reads back what's on each sheet of paper."""
from built_server import DAY, joined, serving, squares, wait_for, whole_wall
from chromium import browsing
from pdf_text import pages_of

A4, LETTER = (21, 29.7), (21.59, 27.94)
FOX_DAY, TOWN_DAY = "2999-01-02", "2999-01-03"

USUAL_MARGINS = [{}, *({"marginTop": cm, "marginBottom": cm} for cm in [1, 1.5, 2, 2.5, 3])]

# The steps are smaller than a line of text, and go on for more than a row's height, so a page gets
# to end at each line of a row. Between wide side margins, a table only just fits.
ODD_MARGINS = [*({"marginBottom": mm / 10} for mm in range(14, 40, 4)), {"marginLeft": 4, "marginRight": 4}]


def is_on_one_page(row, pages):
    return any("".join(row.split()) in page for page in pages)


def check_each_row_prints_whole(tab, paints, all_margins):
    rows = tab.texts("tbody tr")
    assert len(tab.texts(".recipe")) == paints
    for paper in [A4, LETTER]:
        for margins in all_margins:
            pages = pages_of(tab.print(*paper, **margins))
            split = [row for row in rows if not is_on_one_page(row, pages)]
            assert not split, (paper, margins, split)


def check_three_repairs(painter, tab):
    ann, bo = joined("ann"), joined("bo")
    for sender, labels, damage, note, title in [
        (ann, "E2 F2 G2 F3", "peeling", "Near the bird", "Head"),
        (ann, "B7 C7", "graffiti", "Tags by the reeds", "Tags"),
        (bo, "A5 B5 H5 I4", "fading", "", "Fading"),
    ]:
        sender.report("heron", squares(labels), damage, note)
        painter.plan("heron", squares(labels), title)
    bo.report("heron", squares("B7"), "graffiti", "Blue spray")

    tab.visit(painter, f"/visits/{DAY}", ".recipe")
    pages = pages_of(tab.print(*A4))
    recipe = "304 ml Titanium white (16 parts) 57 ml Yellow ochre (3 parts) 19 ml Pyrrole red (1 part)"
    assert is_on_one_page(f"Dawn apricot {recipe} 1.35 m² 2 coats, 8 m²/L 380 ml", pages), pages
    check_each_row_prints_whole(tab, 9, USUAL_MARGINS)


def check_the_whole_fox(painter, tab):
    painter.plan("fox", whole_wall(rows=6), "All", FOX_DAY, clean_only=squares("A1 B1"))
    tab.visit(painter, f"/visits/{FOX_DAY}", ".recipe")
    pages = pages_of(tab.print(*A4))
    recipe = "462 ml Phthalo green (6 parts) 231 ml Bismuth yellow (3 parts) 77 ml Red oxide (1 part)"
    assert is_on_one_page(f"Apple leaf {recipe} 2.43 m² 2 coats, 7 m²/L 770 ml", pages), pages
    check_each_row_prints_whole(tab, 8, ODD_MARGINS)

    for _ in range(2):
        tab.click("[aria-label='Zoom in']")
    assert is_on_one_page("ABCDEFGHIJKL 123456", pages) and pages_of(tab.print(*A4)) == pages


def check_the_whole_town(painter, tab):
    for wall in painter.call("walls/list"):
        for repair in painter.call("review/wall", id=wall["id"])["planned"]:
            painter.call("plans/cancel", seen=repair)
        painter.plan(wall["id"], whole_wall(**wall["drawing"]["grid"]), "All", TOWN_DAY)
    stops = painter.call("visits/sheet", day=TOWN_DAY)["stops"]
    tab.visit(painter, f"/visits/{TOWN_DAY}", ".recipe")
    check_each_row_prints_whole(tab, sum(len(stop["estimate"]["batches"]) for stop in stops), [{}])


def check_the_mixes_in_the_review(painter, tab):
    tab.visit(painter, "/review/heron", ".square")
    tab.click("[role=tab]", "Paint mixes")
    wait_for("the mixes", lambda: tab.texts(".recipe"))
    check_each_row_prints_whole(tab, 10, ODD_MARGINS)


with browsing() as tab, serving() as painter:
    check_three_repairs(painter, tab)
    check_the_whole_fox(painter, tab)
    check_the_whole_town(painter, tab)
    check_the_mixes_in_the_review(painter, tab)
