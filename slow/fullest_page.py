#!/usr/bin/env python3
# Checks that Review opens with the largest page that it can have. This is too slow for the gate, so
# run it from an empty folder, with the built server's path in PROGRAM and a free port in PORT.
import os, sys

sys.path.insert(0, os.path.join(os.path.dirname(os.path.abspath(__file__)), "..", "test"))
from helpers.client import invited, running_server
from helpers.samples import longest
from loads.reports import all_cards, answer_version, new_reporter


# An expert's revision lets a member report an answer again with no post in between, so these 20
# cards are as full as cards can be.
def fill_a_page(expert, name, reason):
    reporters = [new_reporter(expert, f"{name}{i}", 10, 1) for i in range(2)]
    for member, _, question_ids, [version], _ in reporters:
        for i in range(199):
            was = expert.send("answers/one", id=version["id"])["writing"]
            expert.send("answers/revise", id=version["id"], change={"was": was, "now": {**was, "title": f"Jet {i}"}})
            version = answer_version(expert, version["id"])
            for id in question_ids:
                member.send("feedback/report", id=id, answer=version, reason=reason)

    cards = all_cards(expert)
    assert [card["findings"] for card in cards] == [199] * 20
    for card in cards:
        expert.send("reviews/mark_reviewed", seen=card["id"])


with running_server():
    eve = invited("eve", "expert")
    fill_a_page(eve, "widest", longest(6000))
    fill_a_page(eve, "escaped", "\x01" * 6000)  # JSON takes six bytes for each of these.
