#!/usr/bin/env python3
# Opens a folder of data that commit 6834f24 saved, in which a card has its latest report apart from the rest.
#
# Ann's engine was KE 12345, and A and B are answers for KE 10000–15999. She asked "Leak", which Eve moved
# to Fuel system and answered with B. Ann reported B, and Eve dealt with that. Ann also asked "Misfire", was
# sent A, and reported "Too long." She then swapped in KE 12900, and reported "Too wide."
import os, zipfile

from helpers.client import running_server, signed_in

FIXTURE = os.path.join(os.path.dirname(os.path.abspath(__file__)), "fixtures", "earlier_data.zip")


# Each card's answer, with the number and the words of each of its reports.
def in_review(expert):
    def line(report):
        marking = report["marking"]
        return f"{marking['series']['prefix']} {marking['stamp']['number']} {report['reason']}"

    cards = expert.send("reviews/unreviewed", page=1)["cards"]
    return [(card["answer"]["writing"]["title"], [line(it) for it in card["findings"]]) for card in cards]


def marked_as_not_fitting(owner, car_id):
    offers = owner.send("advice/for_car", id=car_id, topic=None)["fitting"]
    assert len(offers) == 2
    return [offer["answer"]["writing"]["title"] for offer in offers if offer["was_reported"]]


def thread_of(asker, title):
    [id] = [it["id"] for it in asker.send("threads/mine") if it["title"] == title]
    return asker.send("threads/one", id=id)


os.umask(0o077)
zipfile.ZipFile(FIXTURE).extractall()
waiting_on_a = ("A", ["KE 12345 Too long.", "KE 12900 Too wide."])

with running_server():
    eve, ann = signed_in("eve"), signed_in("ann")
    [car] = ann.send("cars/mine")
    assert in_review(eve) == [waiting_on_a]
    assert marked_as_not_fitting(ann, car["id"]) == ["A"]

    # Only the latest report counts, so A loses its mark. B's was made with the engine that goes back in.
    ann.send("swaps/undo", seen=car, assembly="engine")
    assert marked_as_not_fitting(ann, car["id"]) == ["B"]
    assert in_review(eve) == [waiting_on_a]

    # A screen that showed the card before the upgrade can't deal with a report that's added to it.
    [card] = eve.send("reviews/unreviewed", page=1)["cards"]
    assert (card["id"]["revision"], card["id"]["sequence"]) == (1, 2)
    misfire = thread_of(ann, "Misfire")["summary"]["id"]
    ann.send("feedback/report", id=misfire, answer=card["answer"]["version"], reason="Too thin.")
    assert eve.post("reviews/mark_reviewed", seen=card["id"])[1]["code"] == "changed_elsewhere"

# The data now has rows from both builds.
with running_server():
    eve, ann = signed_in("eve"), signed_in("ann")
    assert in_review(eve) == [("A", waiting_on_a[1] + ["KE 12345 Too thin."])]
    assert marked_as_not_fitting(ann, car["id"]) == ["A", "B"]

    # A move to another topic keeps the names that it was saved, called and shown by.
    leak = thread_of(ann, "Leak")
    assert leak["entries"][0]["content"] == {"refiled": "fuel"}
    assert eve.send("questions/refile", id=leak["summary"]["id"], change={"was": "fuel", "now": "body"}) == "body"
