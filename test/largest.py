#!/usr/bin/env python3
# This has one member send the built server the most that it will take, and checks that the rest of
# the club is still served. It then times the screens with a large library, and with many cars.
import contextlib, http.client, json, math, os, re, subprocess, time, uuid

PASSWORD = "a-password"
SECONDS_FOR_A_REPLY = 10  # The slowest takes well under one.
MOST_TRIES = 12_000  # This many of the longest questions don't fit in a request's memory.


class Client:
    def __init__(self):
        self.cookies = ""
        self.connection = http.client.HTTPConnection(
            "127.0.0.1", int(os.environ["PORT"]), timeout=SECONDS_FOR_A_REPLY
        )

    def post(self, export, **arguments):
        headers = {
            "content-type": "application/json",
            "idempotency-key": uuid.uuid4().hex,
            "cookie": self.cookies,
        }
        body = json.dumps(arguments, ensure_ascii=False).encode()
        try:
            self.connection.request("POST", f"/_calls/{export}", body, headers)
            reply = self.connection.getresponse()
        except TimeoutError:
            raise SystemExit(f"{export} kept the server busy for over {SECONDS_FOR_A_REPLY} s")
        if cookies := reply.headers.get_all("set-cookie"):
            self.cookies = "; ".join(cookie.split(";")[0] for cookie in cookies)
        return reply.status, json.loads(reply.read())

    def send(self, export, **arguments):
        status, result = self.post(export, **arguments)
        assert status == 200, (export, status, result)
        return result


def wait_for_log(pattern, count=1):
    for _ in range(600):
        with open("server.log") as log:
            found = re.findall(pattern, log.read())
        if len(found) >= count:
            return found
        time.sleep(0.1)
    raise SystemExit(f"the server never logged {pattern}")


def signed_in(name):
    client = Client()
    client.send("account/sign_in", email=f"{name}@example.com", password=PASSWORD)
    return client


def invited(name, role):
    link = r"/reset#([\w.-]+)"
    earlier = len(wait_for_log(link, 0))
    signed_in("admin").send("people/invite", name=name, email=f"{name}@example.com", role=role)
    Client().send("reset/set_password", code=wait_for_log(link, earlier + 1)[-1], password=PASSWORD)
    return signed_in(name)


# Each text that has no limit in its type is sent nearly as long as a request's body may be.
def send_the_longest_texts(member):
    for piece in ["z", "{} ", "{},", "topic:{},"]:
        text = "".join(piece.format(i) for i in range(300_000))[:1_900_000]
        query = {"search": "", "filter": "", "sort": "", "page": 1, "page_size": 25}
        car = {"description": {"model": "Tourer"}, "stamps": {"engine": {"series_id": text}}}
        for export, arguments in [
            ("library/search", {"query": {**query, "search": text}}),
            ("library/search", {"query": {**query, "filter": text}}),
            ("library/search", {"query": {**query, "sort": text}}),
            ("advice/for_car", {"id": text, "topic": None}),
            ("advice/verdicts", {"answer_id": text}),
            ("answers/one", {"id": text}),
            ("cars/add", {"car": car}),
            ("cars/one", {"id": text}),
            ("fitting_cars/of_answer", {"answer_id": text, "is_whole": True}),
            ("overlaps/of_answer", {"id": text}),
            ("questions/say", {"id": text, "text": "Hello"}),
            ("reviews/record_of", {"answer_id": text}),
            ("threads/one", {"id": text}),
        ]:
            status, result = member.post(export, **arguments)
            assert status in (200, 400, 404), (export, status, result)


def longest(characters):
    return "\N{AUTOMOBILE}" * characters


def stamp(number):
    return {"series_id": None, "number": number, "note": longest(300)}


def new_car(member):
    description = {"model": longest(80), "nickname": longest(40), "is_listed": True}
    stamps = {assembly: stamp(0) for assembly in ["chassis", "engine", "axle"]}
    return member.post("cars/add", car={"description": description, "stamps": stamps})


def new_question(member, car_id):
    asked = {"car_id": car_id, "topic": "fuel", "title": longest(120), "details": longest(6000)}
    return member.post("questions/ask", asked=asked)


# Each way in which a member can add to what's saved. It's given their car, twenty questions about
# it and how many times it has been used, and returns the reply.


def ask(member, car_id, _question_ids, _i):
    return new_question(member, car_id)


def add_a_car(member, _car_id, _question_ids, _i):
    return new_car(member)


def swap(member, car_id, _question_ids, i):
    seen = member.send("cars/one", id=car_id)
    return member.post("swaps/record", seen=seen, assembly="engine", swap={"fitted": stamp(i)})


def write_in_one(member, _car_id, question_ids, _i):
    return member.post("questions/say", id=question_ids[0], text=longest(6000))


def write_in_all(member, _car_id, question_ids, i):
    return member.post("questions/say", id=question_ids[i % len(question_ids)], text=longest(6000))


def close_and_reopen(member, _car_id, question_ids, i):
    member.send("questions/close", seen={"id": question_ids[0], "post_count": 2 * i})
    return member.post("questions/reopen", seen={"id": question_ids[0], "post_count": 2 * i + 1})


def renumber(member, car_id, _question_ids, i):
    change = {"was": stamp(i), "now": stamp(i + 1)}
    return member.post("cars/correct", id=car_id, assembly="engine", change=change)


# A new member does one thing until they're stopped. The experts' screens then have to open.
def flood(expert, add):
    member = invited(add.__name__, "member")
    car_id = new_car(member)[1]
    question_ids = [new_question(member, car_id)[1] for _ in range(20)]
    for i in range(MOST_TRIES):
        status, result = add(member, car_id, question_ids, i)
        if status != 200:
            break

    expert.send("desk/to_do")
    for tab in ["waiting", "replied", "closed"]:
        expert.send("desk/queue", status=tab)
    expert.send("threads/one", id=question_ids[0])
    expert.send("register/list")
    assert status == 409, (add.__name__, status, result)
    member.send("cars/remove", seen=member.send("cars/one", id=car_id))


def answer_version(expert, answer_id):
    return expert.send("answers/one", id=answer_id)["version"]


# Each change of number lets a member report every answer again, until they're out of posts. Returns
# how many reports they made.
def report_until_stopped(member, car_id, question_ids, versions, engine):
    count = 0
    for i in range(MOST_TRIES):
        for id in question_ids:
            for version in versions:
                status, _ = member.post("feedback/report", id=id, answer=version, reason=longest(6000))
                if status != 200:
                    assert status == 409
                    return count
                count += 1
        change = {"was": engine(i), "now": engine(i + 1)}
        status, _ = member.post("cars/correct", id=car_id, assembly="engine", change=change)
        if status != 200:
            assert status == 409
            return count
    raise SystemExit("the member was never stopped")


# Turns every page of Review, and keeps how many reports each card has in place of their text.
def all_cards(expert):
    cards, page, page_count = [], 0, 1
    while page < page_count:
        page += 1
        found = expert.send("reviews/unreviewed", page=page)
        page_count = found["page_count"]
        assert len(found["cards"]) == min(20, found["count"] - len(cards))
        cards += [{**card, "findings": len(card["findings"])} for card in found["cards"]]
    assert len(cards) == found["count"]
    return cards


# A new member asks some questions about one car, and is sent the same answers in each.
def new_reporter(expert, name, question_count, answer_count):
    member = invited(name, "member")
    series_id = expert.send("series/add", assembly="engine", naming={"name": name, "prefix": ""})
    engine = lambda number: {**stamp(number), "series_id": series_id}
    car = {"description": {"model": "Tourer"}, "stamps": {"engine": engine(0)}}
    car_id = member.send("cars/add", car=car)
    question_ids = [new_question(member, car_id)[1] for _ in range(question_count)]
    writing = {"topic": "fuel", "title": "Jets", "body": longest(6000), "series_id": series_id}
    writing["range"] = {"first": 0, "last": None}
    answer_ids = [expert.send("answers/write", writing=writing) for _ in range(answer_count)]
    versions = [answer_version(expert, id) for id in answer_ids]
    for id in question_ids:
        for version in versions:
            expert.send("replies/send", id=id, seen=version)
    return member, car_id, question_ids, versions, engine


# Review then has to open, the answers can be taken away, and the member can be disabled.
def flood_review(expert, question_count, answer_count):
    name = f"reporter{question_count}x{answer_count}"
    member, car_id, question_ids, versions, engine = new_reporter(expert, name, question_count, answer_count)
    report_until_stopped(member, car_id, question_ids, versions, engine)
    waiting = expert.send("desk/to_do")["questions"]
    member.send("advice/for_car", id=car_id, topic=None)
    member.send("threads/one", id=question_ids[0])
    cards = all_cards(expert)
    assert len(cards) == question_count * answer_count

    for id in question_ids:
        expert.send("questions/say", id=id, text="Try it now.")
    for id in (version["id"] for version in versions):
        writing = expert.send("answers/one", id=id)["writing"]
        expert.send("answers/revise", id=id, change={"was": writing, "now": {**writing, "title": "Jet"}})
        expert.send("answers/set_withdrawn", seen=answer_version(expert, id), is_withdrawn=True)
    assert expert.send("desk/to_do")["questions"] == waiting

    admin = signed_in("admin")
    member_id = next(it["id"] for it in admin.send("people/list") if it["name"] == name)
    admin.send("people/set_disabled", id=member_id, is_disabled=True)
    assert expert.send("desk/to_do")["questions"] == waiting - question_count
    for card in cards:
        expert.send("reviews/mark_reviewed", seen=card["id"])


# Between them, three members report more than one request can hold. Ann's report comes after theirs.
def crowd_review(expert):
    counts = [report_until_stopped(*new_reporter(expert, f"crowd{i}", 16, 10)) for i in range(3)]
    assert min(counts) >= 2480
    ann, _, question_ids, versions, _ = new_reporter(expert, "ann", 1, 1)
    ann.send("feedback/report", id=question_ids[0], answer=versions[0], reason="It's too long.")

    badge = expert.send("desk/to_do")["reviews"]
    cards = all_cards(expert)
    assert len(cards) == 481 and cards[-1]["reporter"] == "ann"
    assert sum(card["findings"] for card in cards) == sum(counts) + 1
    expert.send("reviews/mark_reviewed", seen=cards[-1]["id"])
    assert expert.send("desk/to_do")["reviews"] == badge - 1


TOPICS = "ignition fuel engine cooling gearbox final_drive brakes steering wheels electrics body".split()


# The best of three counts, since the machine may be busy with something else.
def within_a_second(name, call):
    seconds = []
    for _ in range(3):
        began = time.monotonic()
        result = call()
        seconds.append(time.monotonic() - began)
    assert min(seconds) < 1, (name, seconds)
    return result


# 3,000 answers are spread over six parts in each topic. They all fit one car, so each overlaps
# every other one about its part.
def time_a_large_library(expert):
    owner = invited("owner", "member")
    series_ids = {
        assembly: expert.send("series/add", assembly=assembly, naming={"name": "Large", "prefix": ""})
        for assembly in ["chassis", "engine", "axle"]
    }
    stamps = {assembly: {"series_id": id, "number": 5000} for assembly, id in series_ids.items()}
    car_id = owner.send("cars/add", car={"description": {"model": "Tourer"}, "stamps": stamps})
    parts = [
        (topic, expert.send("parts/add", new={"topic": topic, "name": f"Part {i}"}))
        for topic in TOPICS
        for i in range(6)
    ]
    for i in range(3000):
        topic, part_id = parts[i % len(parts)]
        writing = {"topic": topic, "part_id": part_id, "title": f"Tip {i}", "body": "Check it. " * 100}
        writing["series_id"] = list(series_ids.values())[i // len(parts) % 3]
        expert.send("answers/write", writing={**writing, "range": {"first": i, "last": None}})

    def search(**query):
        usual = {"search": "", "filter": "", "sort": "", "page": 1, "page_size": 100}
        return expert.send("library/search", query={**usual, **query})

    # 30 of the 66 parts have 46 answers, and the rest have 45.
    pairs = 30 * math.comb(46, 2) + 36 * math.comb(45, 2)
    assert within_a_second("Review", lambda: expert.send("overlaps/flagged"))["count"] == pairs
    assert within_a_second("its badge", lambda: expert.send("desk/to_do"))["reviews"] == pairs
    found = within_a_second("the Library", lambda: search(search="part", sort="part", page_size=1000))
    assert found["total"] == 3000 and all(row["is_flagged"] for row in found["rows"])
    found = within_a_second("a car", lambda: owner.send("advice/for_car", id=car_id, topic=None))
    assert len(found["fitting"]) == 3000

    rows = search(filter="topic:ignition")["rows"]
    ticks = [{"id": row["id"], "revision": 1, "part_id": row["part"]["id"]} for row in rows]
    part_ids = iter(id for _, id in parts)

    def file():
        part_id = next(part_ids)
        expert.send("filing/file", seen=ticks, part_id=part_id)
        for tick in ticks:
            tick["part_id"] = part_id

    assert len(ticks) == 100
    within_a_second("filing", file)


# Five members each list the most cars that they may, with the longest texts, and one answer fits all.
def time_a_thousand_cars(expert):
    series_id = expert.send("series/add", assembly="engine", naming={"name": "Many", "prefix": "KE"})
    owners = [invited(f"collector{i}", "member") for i in range(5)]
    description = {"model": longest(80), "nickname": longest(40), "is_listed": True}
    numbers = [10000 + i * 337 % 1000 * 6 for i in range(1000)]
    for i, number in enumerate(numbers):
        stamps = {"chassis": stamp(0), "engine": {**stamp(number), "series_id": series_id}, "axle": stamp(0)}
        owners[i % 5].send("cars/add", car={"description": description, "stamps": stamps})
    writing = {"topic": "ignition", "title": "A", "body": "Check it.", "series_id": series_id}
    answer_id = expert.send("answers/write", writing={**writing, "range": {"first": 10000, "last": 15999}})

    def serials(reader, is_whole):
        ask = lambda: reader.send("fitting_cars/of_answer", answer_id=answer_id, is_whole=is_whole)
        found = within_a_second("the cars that an answer fits", ask)
        assert found["count"] == 1000
        return [row["serial"] for row in found["rows"]]

    in_full = [f"KE {number}" for number in sorted(numbers)]
    masked = [f"{serial[:-3]}•••" for serial in in_full]
    for reader, expected in [(expert, in_full), (signed_in("admin"), masked)]:
        assert serials(reader, False) == expected[:20]
        assert serials(reader, True) == expected


@contextlib.contextmanager
def running_server():
    settings = {"ADMIN_EMAIL": "admin@example.com", "ADMIN_PASSWORD": PASSWORD, "SMTP": "log"}
    server = subprocess.Popen(
        [os.environ["PROGRAM"]],
        env={**os.environ, **settings},
        stdout=open("server.log", "w"),
        stderr=subprocess.STDOUT,
    )
    try:
        wait_for_log("listening on")
        yield
    finally:
        server.kill()
        server.wait()


if __name__ == "__main__":
    with running_server():
        send_the_longest_texts(invited("mal", "member"))
        eve = invited("eve", "expert")
        for way in [ask, add_a_car, swap, write_in_one, write_in_all, close_and_reopen, renumber]:
            flood(eve, way)
        for question_count, answer_count in [(1, 1), (16, 10), (500, 1)]:
            flood_review(eve, question_count, answer_count)
        time_a_large_library(eve)
        time_a_thousand_cars(eve)
        crowd_review(eve)
