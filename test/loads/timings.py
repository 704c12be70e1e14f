# The screens have to reply within a second, with a large library and with many cars.
import math, time

from helpers.client import invited, signed_in
from helpers.samples import longest, stamp

TOPICS = "ignition fuel engine cooling gearbox final_drive brakes steering wheels electrics body".split()


# The best of three counts, since the machine may be busy with something else.
def within_a_second(name, call):
    seconds = []
    for _ in range(3):
        began = time.monotonic()
        result = call()
        seconds.append(time.monotonic() - began)
    assert min(seconds) < 1, (name, seconds)
    return result


# 3,000 answers are spread over six parts in each topic. They all fit one car, so each overlaps
# every other one about its part.
def time_a_large_library(expert):
    owner = invited("owner", "member")
    series_ids = {
        assembly: expert.send("series/add", assembly=assembly, naming={"name": "Large", "prefix": ""})
        for assembly in ["chassis", "engine", "axle"]
    }
    stamps = {assembly: {"series_id": id, "number": 5000} for assembly, id in series_ids.items()}
    car_id = owner.send("cars/add", car={"description": {"model": "Tourer"}, "stamps": stamps})
    parts = [
        (topic, expert.send("parts/add", new={"topic": topic, "name": f"Part {i}"}))
        for topic in TOPICS
        for i in range(6)
    ]
    for i in range(3000):
        topic, part_id = parts[i % len(parts)]
        writing = {"topic": topic, "part_id": part_id, "title": f"Tip {i}", "body": "Check it. " * 100}
        writing["series_id"] = list(series_ids.values())[i // len(parts) % 3]
        expert.send("answers/write", writing={**writing, "range": {"first": i, "last": None}})

    def search(**query):
        usual = {"search": "", "filter": "", "sort": "", "page": 1, "page_size": 100}
        return expert.send("library/search", query={**usual, **query})

    # 30 of the 66 parts have 46 answers, and the rest have 45.
    pairs = 30 * math.comb(46, 2) + 36 * math.comb(45, 2)
    assert within_a_second("Review", lambda: expert.send("overlaps/flagged"))["count"] == pairs
    assert within_a_second("its badge", lambda: expert.send("desk/to_do"))["reviews"] == pairs
    found = within_a_second("the Library", lambda: search(search="part", sort="part", page_size=1000))
    assert found["total"] == 3000 and all(row["is_flagged"] for row in found["rows"])
    found = within_a_second("a car", lambda: owner.send("advice/for_car", id=car_id, topic=None))
    assert len(found["fitting"]) == 3000

    rows = search(filter="topic:ignition")["rows"]
    ticks = [{"id": row["id"], "revision": 1, "part_id": row["part"]["id"]} for row in rows]
    part_ids = iter(id for _, id in parts)

    def file():
        part_id = next(part_ids)
        expert.send("filing/file", seen=ticks, part_id=part_id)
        for tick in ticks:
            tick["part_id"] = part_id

    assert len(ticks) == 100
    within_a_second("filing", file)


# Five members each list the most cars that they may, with the longest texts, and one answer fits all.
def time_a_thousand_cars(expert):
    series_id = expert.send("series/add", assembly="engine", naming={"name": "Many", "prefix": "KE"})
    owners = [invited(f"collector{i}", "member") for i in range(5)]
    description = {"model": longest(80), "nickname": longest(40), "is_listed": True}
    numbers = [10000 + i * 337 % 1000 * 6 for i in range(1000)]
    for i, number in enumerate(numbers):
        stamps = {"chassis": stamp(0), "engine": {**stamp(number), "series_id": series_id}, "axle": stamp(0)}
        owners[i % 5].send("cars/add", car={"description": description, "stamps": stamps})
    writing = {"topic": "ignition", "title": "A", "body": "Check it.", "series_id": series_id}
    answer_id = expert.send("answers/write", writing={**writing, "range": {"first": 10000, "last": 15999}})

    def serials(reader, is_whole):
        ask = lambda: reader.send("fitting_cars/of_answer", answer_id=answer_id, is_whole=is_whole)
        found = within_a_second("the cars that an answer fits", ask)
        assert found["count"] == 1000
        return [row["serial"] for row in found["rows"]]

    in_full = [f"KE {number}" for number in sorted(numbers)]
    masked = [f"{serial[:-3]}•••" for serial in in_full]
    for reader, expected in [(expert, in_full), (signed_in("admin"), masked)]:
        assert serials(reader, False) == expected[:20]
        assert serials(reader, True) == expected
