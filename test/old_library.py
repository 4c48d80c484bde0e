#!/usr/bin/env python3
"""Starts the built server on a library that was saved before rulings could be replaced.

That release wrote old_library.tar.gz. It has circulars A, B and C, of 1 April 2019, 2020 and 2021,
each of which sets aside the last, and a note on A.
"""
import pathlib, subprocess, tempfile
from built_server import call, start


def answers(date):
    rulings, notes = call("rulings/list", date=date)["rulings"], call("notes/list", date=date)["notes"]
    return [it["status"] for it in rulings], [it["verdict"] for it in notes]


def check_as_before():
    assert answers("2020-03-31") == (["stands", "not_started", "not_started"], ["current"])
    assert answers("2021-03-31") == (["set_aside", "stands", "not_started"], ["unsafe"])
    assert answers("2021-04-01") == (["restored", "set_aside", "stands"], ["awaiting_review"])
    [review] = call("reviews/list")
    assert [it["subject"] for it in review["causes"]] == ["B", "C"]


def correct():
    c = call("rulings/list", date=None)["rulings"][2]["id"]
    was = call("entries/saved", id=c)["entry"]
    corrected = {**was, "sets_aside": [], "replaces": was["sets_aside"]}
    call("entries/correct", id=c, entry={"was": was, "now": corrected})
    details = [it["detail"] for it in call("history/of_one", id=c) if it["deed"] == "corrected"]
    assert details == ["It no longer sets aside “B”.\nIt now replaces “B”."]


def check_corrected():
    assert answers("2020-03-31") == (["stands", "not_started", "not_started"], ["current"])
    assert answers("2021-04-01") == (["set_aside", "replaced", "stands"], ["unsafe"])


with tempfile.TemporaryDirectory() as folder:
    saved = pathlib.Path(__file__).with_name("old_library.tar.gz")
    subprocess.run(["tar", "-xzf", saved, "--no-same-owner", "-C", folder], check=True)
    for steps in [(check_as_before, correct, check_corrected), (check_corrected,)]:
        server = start(f"{folder}/data")
        try:
            for step in steps:
                step()
        finally:
            server.kill()
            server.wait()
