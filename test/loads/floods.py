# One member sends the server the most that it will take, and the rest of the club still has to be served.
from helpers.client import invited
from helpers.samples import longest, new_car, new_question, stamp

MOST_TRIES = 12_000  # This many of the longest questions don't fit in a request's memory.


# Each text that has no limit in its type is sent nearly as long as a request's body may be.
def send_the_longest_texts(member):
    for piece in ["z", "{} ", "{},", "topic:{},"]:
        text = "".join(piece.format(i) for i in range(300_000))[:1_900_000]
        query = {"search": "", "filter": "", "sort": "", "page": 1, "page_size": 25}
        car = {"description": {"model": "Tourer"}, "stamps": {"engine": {"series_id": text}}}
        for export, arguments in [
            ("library/search", {"query": {**query, "search": text}}),
            ("library/search", {"query": {**query, "filter": text}}),
            ("library/search", {"query": {**query, "sort": text}}),
            ("advice/for_car", {"id": text, "topic": None}),
            ("advice/verdicts", {"answer_id": text}),
            ("answers/one", {"id": text}),
            ("cars/add", {"car": car}),
            ("cars/one", {"id": text}),
            ("fitting_cars/of_answer", {"answer_id": text, "is_whole": True}),
            ("overlaps/of_answer", {"id": text}),
            ("questions/say", {"id": text, "text": "Hello"}),
            ("reviews/record_of", {"answer_id": text}),
            ("threads/one", {"id": text}),
        ]:
            status, result = member.post(export, **arguments)
            assert status in (200, 400, 404), (export, status, result)


# Each way in which a member can add to what's saved. It's given their car, twenty questions about
# it and how many times it has been used, and returns the reply.


def ask(member, car_id, _question_ids, _i):
    return new_question(member, car_id)


def add_a_car(member, _car_id, _question_ids, _i):
    return new_car(member)


def swap(member, car_id, _question_ids, i):
    seen = member.send("cars/one", id=car_id)
    return member.post("swaps/record", seen=seen, assembly="engine", swap={"fitted": stamp(i)})


def write_in_one(member, _car_id, question_ids, _i):
    return member.post("questions/say", id=question_ids[0], text=longest(6000))


def write_in_all(member, _car_id, question_ids, i):
    return member.post("questions/say", id=question_ids[i % len(question_ids)], text=longest(6000))


def close_and_reopen(member, _car_id, question_ids, i):
    member.send("questions/close", seen={"id": question_ids[0], "post_count": 2 * i})
    return member.post("questions/reopen", seen={"id": question_ids[0], "post_count": 2 * i + 1})


def renumber(member, car_id, _question_ids, i):
    change = {"was": stamp(i), "now": stamp(i + 1)}
    return member.post("cars/correct", id=car_id, assembly="engine", change=change)


WAYS_TO_ADD = [ask, add_a_car, swap, write_in_one, write_in_all, close_and_reopen, renumber]


# A new member does one thing until they're stopped. The experts' screens then have to open.
def flood(expert, add):
    member = invited(add.__name__, "member")
    car_id = new_car(member)[1]
    question_ids = [new_question(member, car_id)[1] for _ in range(20)]
    for i in range(MOST_TRIES):
        status, result = add(member, car_id, question_ids, i)
        if status != 200:
            break

    expert.send("desk/to_do")
    for tab in ["waiting", "replied", "closed"]:
        expert.send("desk/queue", status=tab)
    expert.send("threads/one", id=question_ids[0])
    expert.send("register/list")
    assert status == 409, (add.__name__, status, result)
    member.send("cars/remove", seen=member.send("cars/one", id=car_id))
