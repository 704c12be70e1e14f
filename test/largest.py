#!/usr/bin/env python3
# Puts each of the loads in loads/ on the built server. They take turns on one server, so that no flood
# runs during a timing, and so that each meets what the earlier ones have left.
from helpers.client import invited, running_server
from loads import floods, reports, timings

with running_server():
    floods.send_the_longest_texts(invited("mal", "member"))
    eve = invited("eve", "expert")
    for way in floods.WAYS_TO_ADD:
        floods.flood(eve, way)
    for question_count, answer_count in [(1, 1), (16, 10), (500, 1)]:
        reports.flood_review(eve, question_count, answer_count)
    timings.time_a_large_library(eve)
    timings.time_a_thousand_cars(eve)
    reports.crowd_review(eve)
