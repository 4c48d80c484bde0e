#!/usr/bin/env python3
"""Starts the built server on libraries that earlier releases saved.

old_library.tar.gz is from before rulings could be replaced. It has circulars A, B and C, of 1 April
2019, 2020 and 2021, each of which sets aside the last, and a note on A.

corrected_library.tar.gz is from before a correction could be undone. It has one circular, whose
holding was corrected from "One" to "Two".
"""
import pathlib, subprocess, tempfile
from built_server import call, start


def answers(date):
    rulings, notes = call("rulings/list", date=date)["rulings"], call("notes/list", date=date)["notes"]
    return [it["status"] for it in rulings], [it["verdict"] for it in notes]


def check_as_before():
    assert answers("2020-03-31") == (["stands", "not_started", "not_started"], ["current"])
    assert answers("2021-03-31") == (["set_aside", "stands", "not_started"], ["unsafe"])
    assert answers("2021-04-01") == (["restored", "set_aside", "stands"], ["awaiting_review"])
    [review] = call("reviews/list")
    assert [it["subject"] for it in review["causes"]] == ["B", "C"]


def correct():
    c = call("rulings/list", date=None)["rulings"][2]["id"]
    was = call("entries/saved", id=c)["entry"]
    corrected = {**was, "sets_aside": [], "replaces": was["sets_aside"]}
    call("entries/correct", id=c, entry={"was": was, "now": corrected})
    details = [it["detail"] for it in call("history/of_one", id=c) if it["deed"] == "corrected"]
    assert details == ["It no longer sets aside “B”.\nIt now replaces “B”."]


def check_corrected():
    assert answers("2020-03-31") == (["stands", "not_started", "not_started"], ["current"])
    assert answers("2021-04-01") == (["set_aside", "replaced", "stands"], ["unsafe"])


def holding_and_undo():
    [ruling] = call("rulings/list", date=None)["rulings"]
    return ruling["id"], ruling["holding"], call("entries/to_undo", id=ruling["id"])


def correct_again():
    a, holding, undo = holding_and_undo()
    assert (holding, undo) == ("Two", None)
    assert call("history/of_one", id=a)[0]["deed"] == "corrected"
    was = call("entries/saved", id=a)["entry"]
    call("entries/correct", id=a, entry={"was": was, "now": {**was, "holding": "Three"}})


def undo_that():
    a, holding, undo = holding_and_undo()
    assert holding == "Three"
    call("entries/undo", id=a, correction_id=undo["correction_id"])
    assert holding_and_undo() == (a, "Two", None)


def play(library, *runs):
    """The server is killed after each run of steps."""
    with tempfile.TemporaryDirectory() as folder:
        saved = pathlib.Path(__file__).with_name(library)
        subprocess.run(["tar", "-xzf", saved, "--no-same-owner", "-C", folder], check=True)
        for steps in runs:
            server = start(f"{folder}/data")
            try:
                for step in steps:
                    step()
            finally:
                server.kill()
                server.wait()


play("old_library.tar.gz", [check_as_before, correct, check_corrected], [check_corrected])
play("corrected_library.tar.gz", [correct_again], [undo_that])
