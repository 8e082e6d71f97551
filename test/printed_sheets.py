#!/usr/bin/env python3
"""Prints visit sheets from Chromium, and reads back what's on each sheet of paper."""
from built_server import DAY, joined, serving, squares, whole_wall
from chromium import browsing
from pdf_text import pages_of

A4, LETTER = (21, 29.7), (21.59, 27.94)
FOX_DAY = "2999-01-02"


def is_on_one_page(text, pages):
    return any("".join(text.split()) in page for page in pages)


def check_three_repairs(painter, tab):
    ann, bo = joined("ann"), joined("bo")
    for sender, labels, damage, note, title in [
        (ann, "E2 F2 G2 F3", "peeling", "Near the bird", "Head"),
        (ann, "B7 C7", "graffiti", "Tags by the reeds", "Tags"),
        (bo, "A5 B5 H5 I4", "fading", "", "Fading"),
    ]:
        sender.report("heron", squares(labels), damage, note)
        painter.plan("heron", squares(labels), title)
    bo.report("heron", squares("B7"), "graffiti", "Blue spray")

    tab.visit(painter, f"/visits/{DAY}", ".recipe")
    pages = pages_of(tab.print(*A4))
    recipe = "304 ml Titanium white (16 parts) 57 ml Yellow ochre (3 parts) 19 ml Pyrrole red (1 part)"
    assert is_on_one_page(f"Dawn apricot {recipe} 1.35 m² 2 coats, 8 m²/L 380 ml", pages), pages


def check_the_whole_fox(painter, tab):
    painter.plan("fox", whole_wall(rows=6), "All", FOX_DAY, clean_only=squares("A1 B1"))
    tab.visit(painter, f"/visits/{FOX_DAY}", ".recipe")
    pages = pages_of(tab.print(*A4))
    recipe = "462 ml Phthalo green (6 parts) 231 ml Bismuth yellow (3 parts) 77 ml Red oxide (1 part)"
    assert is_on_one_page(f"Apple leaf {recipe} 2.43 m² 2 coats, 8 m²/L 770 ml", pages), pages


with browsing() as tab, serving() as painter:
    check_three_repairs(painter, tab)
    check_the_whole_fox(painter, tab)
