#!/usr/bin/env python3
"""Opens a library from before a correction could be undone, and undoes a new one after a restart.

corrected_library.tar.gz has one circular, whose holding was corrected from "One" to "Two".
"""
from built_server import call, play


def holding_and_undo():
    [ruling] = call("rulings/list", date=None)["rulings"]
    return ruling["id"], ruling["holding"], call("entries/to_undo", id=ruling["id"])


def correct_again():
    a, holding, undo = holding_and_undo()
    assert (holding, undo) == ("Two", None)
    assert call("history/of_one", id=a)[0]["deed"] == "corrected"
    was = call("entries/saved", id=a)["entry"]
    call("entries/correct", id=a, entry={"was": was, "now": {**was, "holding": "Three"}})


def undo_that():
    a, holding, undo = holding_and_undo()
    assert holding == "Three"
    call("entries/undo", id=a, correction_id=undo["correction_id"])
    assert holding_and_undo() == (a, "Two", None)


play([correct_again], [undo_that], archive="corrected_library.tar.gz")
