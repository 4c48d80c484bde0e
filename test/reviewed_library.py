#!/usr/bin/env python3
"""Opens a library from before a review's unsafe days, or an invitation's sender, were recorded.

Every stay in reviewed_library.tar.gz is from 1 March to 15 April 2019, and it has five notes:
- "Untouched" rests on A, of 2021.
- "Corrected" rests on B, whose start was then corrected from 2021 to 2017.
- "Unseen" rests on C, which was corrected in the same way, and then stayed.
- "Begun in a gap" rests on D, which was already stayed, and on E, of 1 April 2019.
- "Gap lifted" rests on F, which H had set aside for 2020 and 2021. H's rank was then lowered.
It also has an open invitation to Xavier, which Priya sent before senders were recorded.
"""
from built_server import call, play

ARCHIVE = "reviewed_library.tar.gz"


def current_days():
    pages = [call("notes/one", id=it["id"], date=None) for it in call("notes/list", date=None)["notes"]]
    return {it["note"]["text"]["title"]: spans(it["verdicts"]["current"]) for it in pages}


def lost_days():
    return {it["changes"]["text"]["title"]: spans(it["changes"]["lost"]) for it in call("reviews/list")}


def spans(days):
    return " ".join(f"{it['from']}..{it.get('until', '')}" for it in days["periods"])


def id_of(citation):
    return next(it["id"] for it in call("rulings/list", date=None)["rulings"] if it["citation"] == citation)


def enter(citation, **more):
    call("entries/enter", entry={"citation": citation, "holding": "h", "rank": "high_court", "starts": "2019-03-01", **more})


AS_SAVED = {
    "Untouched": "2021-01-01..", "Corrected": "2021-01-01..", "Unseen": "2021-01-01..",
    "Begun in a gap": "2019-04-16..", "Gap lifted": "2018-01-01..2020-01-01 2022-01-01..",
}


def check_as_saved():
    assert current_days() == AS_SAVED
    assert lost_days() == {"Corrected": "", "Unseen": "", "Gap lifted": ""}


def stay_b():
    enter("Stay of B", stays=[id_of("B")], last_day="2019-04-15")


def stay_a_and_bring_back_a_gap():
    a, h = id_of("A"), id_of("H")
    was = call("entries/saved", id=a)["entry"]
    call("entries/correct", id=a, entry={"was": was, "now": {**was, "starts": "2017-01-01"}})
    enter("Stay of A", stays=[a], last_day="2019-04-15")
    call("entries/undo", id=h, correction_id=call("entries/to_undo", id=h)["correction_id"])


def check_new_gaps():
    assert current_days() == {**AS_SAVED, "Untouched": "", "Corrected": ""}
    stay = "2019-03-01..2019-04-16"
    assert lost_days() == {"Untouched": stay, "Corrected": stay, "Unseen": "", "Gap lifted": ""}


def disable_priya():
    [priya] = [it for it in call("people/list") if it["email"] == "priya@example.com"]
    call("people/set_disabled", id=priya["id"], is_disabled=True)
    assert [it["name"] for it in call("people/list") if it["is_invited"]] == ["Xavier"]


# Its notes keep their answers, and its invitation outlasts its sender.
play([check_as_saved, lambda: enter("Unrelated"), check_as_saved], [check_as_saved, disable_priya], archive=ARCHIVE)

# A gap that opens after the upgrade holds a note back, and one that she had reviewed doesn't.
play([stay_b], [stay_a_and_bring_back_a_gap, check_new_gaps], [check_new_gaps], archive=ARCHIVE)
