#!/usr/bin/env python3
"""Starts the built server on libraries that earlier releases saved.

old_library.tar.gz is from before rulings could be replaced. It has circulars A, B and C, of 1 April
2019, 2020 and 2021, each of which sets aside the last, and a note on A.

corrected_library.tar.gz is from before a correction could be undone. It has one circular, whose
holding was corrected from "One" to "Two".

reviewed_library.tar.gz is from before a review's gaps were recorded. Every stay in it is from 1 March
to 15 April 2019, and it has five notes:
- "Untouched" rests on A, of 2021.
- "Corrected" rests on B, whose start was then corrected from 2021 to 2017.
- "Unseen" rests on C, which was corrected in the same way, and then stayed.
- "Begun in a gap" rests on D, which was already stayed, and on E, of 1 April 2019.
- "Gap lifted" rests on F, which H had set aside for 2020 and 2021. H's rank was then lowered.
It also has an open invitation to Xavier, which Priya sent before senders were recorded.
"""
import pathlib, subprocess, tempfile
from built_server import call, start


def answers(date):
    rulings, notes = call("rulings/list", date=date)["rulings"], call("notes/list", date=date)["notes"]
    return [it["status"] for it in rulings], [it["verdict"] for it in notes]


def check_as_before():
    assert answers("2020-03-31") == (["stands", "not_started", "not_started"], ["current"])
    assert answers("2021-03-31") == (["set_aside", "stands", "not_started"], ["unsafe"])
    assert answers("2021-04-01") == (["restored", "set_aside", "stands"], ["awaiting_review"])
    [review] = call("reviews/list")
    assert [it["subject"] for it in review["causes"]] == ["B", "C"]


def correct():
    c = call("rulings/list", date=None)["rulings"][2]["id"]
    was = call("entries/saved", id=c)["entry"]
    corrected = {**was, "sets_aside": [], "replaces": was["sets_aside"]}
    call("entries/correct", id=c, entry={"was": was, "now": corrected})
    details = [it["detail"] for it in call("history/of_one", id=c) if it["deed"] == "corrected"]
    assert details == ["It no longer sets aside “B”.\nIt now replaces “B”."]


def check_corrected():
    assert answers("2020-03-31") == (["stands", "not_started", "not_started"], ["current"])
    assert answers("2021-04-01") == (["set_aside", "replaced", "stands"], ["unsafe"])


def holding_and_undo():
    [ruling] = call("rulings/list", date=None)["rulings"]
    return ruling["id"], ruling["holding"], call("entries/to_undo", id=ruling["id"])


def correct_again():
    a, holding, undo = holding_and_undo()
    assert (holding, undo) == ("Two", None)
    assert call("history/of_one", id=a)[0]["deed"] == "corrected"
    was = call("entries/saved", id=a)["entry"]
    call("entries/correct", id=a, entry={"was": was, "now": {**was, "holding": "Three"}})


def undo_that():
    a, holding, undo = holding_and_undo()
    assert holding == "Three"
    call("entries/undo", id=a, correction_id=undo["correction_id"])
    assert holding_and_undo() == (a, "Two", None)


def current_days():
    pages = [call("notes/one", id=it["id"], date=None) for it in call("notes/list", date=None)["notes"]]
    return {it["note"]["text"]["title"]: spans(it["verdicts"]["current"]) for it in pages}


def lost_days():
    return {it["changes"]["text"]["title"]: spans(it["changes"]["lost"]) for it in call("reviews/list")}


def spans(days):
    return " ".join(f"{it['from']}..{it.get('until', '')}" for it in days["periods"])


def id_of(citation):
    return next(it["id"] for it in call("rulings/list", date=None)["rulings"] if it["citation"] == citation)


def enter(citation, **more):
    call("entries/enter", entry={"citation": citation, "holding": "h", "rank": "high_court", "starts": "2019-03-01", **more})


AS_SAVED = {
    "Untouched": "2021-01-01..", "Corrected": "2021-01-01..", "Unseen": "2021-01-01..",
    "Begun in a gap": "2019-04-16..", "Gap lifted": "2018-01-01..2020-01-01 2022-01-01..",
}


def check_as_saved():
    assert current_days() == AS_SAVED
    assert lost_days() == {"Corrected": "", "Unseen": "", "Gap lifted": ""}


def stay_b():
    enter("Stay of B", stays=[id_of("B")], last_day="2019-04-15")


def stay_a_and_bring_back_a_gap():
    a, h = id_of("A"), id_of("H")
    was = call("entries/saved", id=a)["entry"]
    call("entries/correct", id=a, entry={"was": was, "now": {**was, "starts": "2017-01-01"}})
    enter("Stay of A", stays=[a], last_day="2019-04-15")
    call("entries/undo", id=h, correction_id=call("entries/to_undo", id=h)["correction_id"])


def check_new_gaps():
    assert current_days() == {**AS_SAVED, "Untouched": "", "Corrected": ""}
    stay = "2019-03-01..2019-04-16"
    assert lost_days() == {"Untouched": stay, "Corrected": stay, "Unseen": "", "Gap lifted": ""}


def disable_priya():
    [priya] = [it for it in call("people/list") if it["email"] == "priya@example.com"]
    call("people/set_disabled", id=priya["id"], is_disabled=True)
    assert [it["name"] for it in call("people/list") if it["is_invited"]] == ["Xavier"]


def play(library, *runs):
    """The server is killed after each run of steps."""
    with tempfile.TemporaryDirectory() as folder:
        saved = pathlib.Path(__file__).with_name(library)
        subprocess.run(["tar", "-xzf", saved, "--no-same-owner", "-C", folder], check=True)
        for steps in runs:
            server = start(f"{folder}/data")
            try:
                for step in steps:
                    step()
            finally:
                server.kill()
                server.wait()


play("old_library.tar.gz", [check_as_before, correct, check_corrected], [check_corrected])
play("corrected_library.tar.gz", [correct_again], [undo_that])
play("reviewed_library.tar.gz", [check_as_saved, lambda: enter("Unrelated"), check_as_saved], [check_as_saved, disable_priya])
play("reviewed_library.tar.gz", [stay_b], [stay_a_and_bring_back_a_gap, check_new_gaps], [check_new_gaps])
