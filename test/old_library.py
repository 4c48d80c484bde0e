#!/usr/bin/env python3
"""Opens and corrects a library from before rulings could be replaced.

old_library.tar.gz has circulars A, B and C, of 1 April 2019, 2020 and 2021, each of which sets aside
the last, and a note on A.
"""
from built_server import call, play


def answers(date):
    rulings, notes = call("rulings/list", date=date)["rulings"], call("notes/list", date=date)["notes"]
    return [it["status"] for it in rulings], [it["verdict"] for it in notes]


def check_as_before():
    assert answers("2020-03-31") == (["stands", "not_started", "not_started"], ["current"])
    assert answers("2021-03-31") == (["set_aside", "stands", "not_started"], ["unsafe"])
    assert answers("2021-04-01") == (["restored", "set_aside", "stands"], ["awaiting_review"])
    [review] = call("reviews/list")
    assert [it["subject"] for it in review["causes"]] == ["B", "C"]


def correct():
    c = call("rulings/list", date=None)["rulings"][2]["id"]
    was = call("entries/saved", id=c)["entry"]
    corrected = {**was, "sets_aside": [], "replaces": was["sets_aside"]}
    call("entries/correct", id=c, entry={"was": was, "now": corrected})
    details = [it["detail"] for it in call("history/of_one", id=c) if it["deed"] == "corrected"]
    assert details == ["It no longer sets aside “B”.\nIt now replaces “B”."]


def check_corrected():
    assert answers("2020-03-31") == (["stands", "not_started", "not_started"], ["current"])
    assert answers("2021-04-01") == (["set_aside", "replaced", "stands"], ["unsafe"])


play([check_as_before, correct, check_corrected], [check_corrected], archive="old_library.tar.gz")
