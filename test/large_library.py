#!/usr/bin/env python3
"""Starts the built server, and gives it a library far larger than one consultant's.

It has 2,000 rulings, in disputes of five, and 400 notes of the greatest length. A dispute's rulings
set each other aside, replace or stay each other, or are stays that run out. The answers have to be
right, both before and after the server is killed. A correction to a ruling that names them all is
undone too.
"""
import time
from built_server import call, play

DISPUTES, DEPTH = 400, 5

# What each kind of dispute's notes are in the middle of 2010 to 2014.
C, U, W = "current", "unsafe", "awaiting_review"
KINDS = [("sets_aside", [C, U, W, U, W]), ("replaces", [C, U, U, U, U]),
         ("stays", [C, U, W, U, W]), ("short stays", [C, W, W, W, W])]


def enter(dispute, step, earlier):
    kind, year = KINDS[dispute % len(KINDS)][0], 2010 + step
    links = {"stays": earlier, "last_day": f"{year}-03-31"} if kind == "short stays" else {kind: earlier}
    return call("entries/enter", entry={
        "citation": f"Dispute {dispute}/{step}", "holding": "h" * 500, "rank": "high_court",
        "starts": f"{year}-01-01", **(links if earlier else {}),
    })


def fill():
    for dispute in range(DISPUTES):
        ruling = enter(dispute, 0, [])
        text = {"title": f"Note {dispute}", "topic": "rates", "advice": "a" * 5000, "rests_on": [ruling]}
        draft = call("writing/start", text=text)
        call("publishing/publish", seen=call("writing/one", id=draft)["proposal"])
        for step in range(1, DEPTH):
            ruling = enter(dispute, step, [ruling])


def undo_the_largest_slip():
    everything = [it["id"] for it in call("rulings/list", date=None)["rulings"]]
    ruling = call("entries/enter", entry={
        "citation": "c" * 200, "holding": "h" * 2000, "rank": "supreme_court",
        "starts": "2020-01-01", "sets_aside": everything,
    })
    was = call("entries/saved", id=ruling)["entry"]
    slip = {**was, "citation": "d" * 200, "holding": "i" * 2000, "sets_aside": [], "stays": everything}
    call("entries/correct", id=ruling, entry={"was": was, "now": slip})
    began = time.monotonic()
    undo = call("entries/to_undo", id=ruling)
    assert call("impact/of_entry", id=ruling, outline=undo["outline"])["rulings"]
    call("entries/undo", id=ruling, correction_id=undo["correction_id"])
    print(f"previewed and undone in {time.monotonic() - began:.3f} s")
    assert call("entries/saved", id=ruling)["entry"] == was


def check():
    for step in range(DEPTH):
        year = 2010 + step
        began = time.monotonic()
        notes = call("notes/list", date=f"{year}-06-01")["notes"]
        print(f"{year}: listed in {time.monotonic() - began:.3f} s")
        assert {note["text"]["title"]: note["verdict"] for note in notes} == {
            f"Note {dispute}": KINDS[dispute % len(KINDS)][1][step] for dispute in range(DISPUTES)
        }
    assert len(call("reviews/list")) == DISPUTES


play([fill, undo_the_largest_slip, check], [check])
