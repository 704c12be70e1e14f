# The longest things that a member can save.


def longest(characters):
    return "\N{AUTOMOBILE}" * characters


def stamp(number):
    return {"series_id": None, "number": number, "note": longest(300)}


def new_car(member):
    description = {"model": longest(80), "nickname": longest(40), "is_listed": True}
    stamps = {assembly: stamp(0) for assembly in ["chassis", "engine", "axle"]}
    return member.post("cars/add", car={"description": description, "stamps": stamps})


def new_question(member, car_id):
    asked = {"car_id": car_id, "topic": "fuel", "title": longest(120), "details": longest(6000)}
    return member.post("questions/ask", asked=asked)
