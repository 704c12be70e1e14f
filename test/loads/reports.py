# Members send the most reports that they may, and Review still has to show every one.
from helpers.client import invited, signed_in
from helpers.samples import longest, new_question, stamp
from loads.floods import MOST_TRIES

# Review once failed when three members had each made this many of the longest reports, which is about
# 60 MB apiece. Each has to get at least as far, so that a lower limit can't be what passes the test.
REPORTS_THAT_BROKE_REVIEW = 2480


def answer_version(expert, answer_id):
    return expert.send("answers/one", id=answer_id)["version"]


# Each change of number lets a member report every answer again, until they're out of posts. Returns
# how many reports they made.
def report_until_stopped(member, car_id, question_ids, versions, engine):
    count = 0
    for i in range(MOST_TRIES):
        for id in question_ids:
            for version in versions:
                status, _ = member.post("feedback/report", id=id, answer=version, reason=longest(6000))
                if status != 200:
                    assert status == 409
                    return count
                count += 1
        change = {"was": engine(i), "now": engine(i + 1)}
        status, _ = member.post("cars/correct", id=car_id, assembly="engine", change=change)
        if status != 200:
            assert status == 409
            return count
    raise SystemExit("the member was never stopped")


# Turns every page of Review, and keeps how many reports each card has in place of their text.
def all_cards(expert):
    cards, page, page_count = [], 0, 1
    while page < page_count:
        page += 1
        found = expert.send("reviews/unreviewed", page=page)
        page_count = found["page_count"]
        assert len(found["cards"]) == min(20, found["count"] - len(cards))
        cards += [{**card, "findings": len(card["findings"])} for card in found["cards"]]
    assert len(cards) == found["count"]
    return cards


# A new member asks some questions about one car, and is sent the same answers in each.
def new_reporter(expert, name, question_count, answer_count):
    member = invited(name, "member")
    series_id = expert.send("series/add", assembly="engine", naming={"name": name, "prefix": ""})
    engine = lambda number: {**stamp(number), "series_id": series_id}
    car = {"description": {"model": "Tourer"}, "stamps": {"engine": engine(0)}}
    car_id = member.send("cars/add", car=car)
    question_ids = [new_question(member, car_id)[1] for _ in range(question_count)]
    writing = {"topic": "fuel", "title": "Jets", "body": longest(6000), "series_id": series_id}
    writing["range"] = {"first": 0, "last": None}
    answer_ids = [expert.send("answers/write", writing=writing) for _ in range(answer_count)]
    versions = [answer_version(expert, id) for id in answer_ids]
    for id in question_ids:
        for version in versions:
            expert.send("replies/send", id=id, seen=version)
    return member, car_id, question_ids, versions, engine


# Review then has to open, the answers can be taken away, and the member can be disabled.
def flood_review(expert, question_count, answer_count):
    name = f"reporter{question_count}x{answer_count}"
    member, car_id, question_ids, versions, engine = new_reporter(expert, name, question_count, answer_count)
    report_until_stopped(member, car_id, question_ids, versions, engine)
    waiting = expert.send("desk/to_do")["questions"]
    member.send("advice/for_car", id=car_id, topic=None)
    member.send("threads/one", id=question_ids[0])
    cards = all_cards(expert)
    assert len(cards) == question_count * answer_count

    for id in question_ids:
        expert.send("questions/say", id=id, text="Try it now.")
    for id in (version["id"] for version in versions):
        writing = expert.send("answers/one", id=id)["writing"]
        expert.send("answers/revise", id=id, change={"was": writing, "now": {**writing, "title": "Jet"}})
        expert.send("answers/set_withdrawn", seen=answer_version(expert, id), is_withdrawn=True)
    assert expert.send("desk/to_do")["questions"] == waiting

    admin = signed_in("admin")
    member_id = next(it["id"] for it in admin.send("people/list") if it["name"] == name)
    admin.send("people/set_disabled", id=member_id, is_disabled=True)
    assert expert.send("desk/to_do")["questions"] == waiting - question_count
    for card in cards:
        expert.send("reviews/mark_reviewed", seen=card["id"])


# Between them, three members report more than one request can hold. Ann's report comes after theirs.
def crowd_review(expert):
    member_count, question_count, answer_count = 3, 16, 10
    counts = [
        report_until_stopped(*new_reporter(expert, f"crowd{i}", question_count, answer_count))
        for i in range(member_count)
    ]
    assert min(counts) >= REPORTS_THAT_BROKE_REVIEW
    ann, _, question_ids, versions, _ = new_reporter(expert, "ann", 1, 1)
    ann.send("feedback/report", id=question_ids[0], answer=versions[0], reason="It's too long.")

    badge = expert.send("desk/to_do")["reviews"]
    cards = all_cards(expert)

    # Each answer has one card in each question, and Ann's is the last.
    assert len(cards) == member_count * question_count * answer_count + 1
    assert cards[-1]["reporter"] == "ann"
    assert sum(card["findings"] for card in cards) == sum(counts) + 1
    expert.send("reviews/mark_reviewed", seen=cards[-1]["id"])
    assert expert.send("desk/to_do")["reviews"] == badge - 1
