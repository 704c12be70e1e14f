import tasks
import test_tabs
import server/scenarios
import ./cars
import ./club { new_club, new_tourer, stamp }
import ./main { play }
import ./questions
import ./swaps

test "a member can record 200 cars, and another once they've removed one" with scenarios {
  set_time_limit(2m)
  play(() => {
    club = new_club()
    adding = Server.cars.add(new_tourer(club.series, none))
    for _ in 1..200 { _ = club.ann.send(adding) }
    expect club.ann.send(adding) fails e and e.message.contains("as many cars")
    _ = club.eve.send(adding)
    club.ann.send(Server.cars.remove(club.seen_tourer()))
    _ = club.ann.send(adding)
  })
}

test "a car can have 50 swaps" with scenarios {
  set_time_limit(2m)
  play(() => {
    club = new_club()
    for i in 0..50 { club.swap_engine(stamp(club.series.ke, i)) }
    expect club.swap(:axle, stamp(club.series.ba, 1)) fails e
      and e.message.contains("as many swaps")
    club.ann.send(Server.swaps.undo(club.seen_tourer(), :engine))
    club.swap(:axle, stamp(club.series.ba, 1))
  })
}

test "a member can ask 500 questions" with scenarios {
  set_time_limit(2m)
  play(() => {
    club = new_club()
    for _ in 0..500 { _ = club.ask("Misfire") }
    expect club.ask("Misfire") fails e and e.message.contains("as many questions")
  })
}

test "an asker can't add to a question that has 200 posts, but can get a reply and close it"
    with scenarios, test_tabs {
  set_time_limit(2m)
  play(() => {
    club = new_club()
    id = club.ask("Misfire")
    for _ in 0..200 { club.ann.send(Server.questions.say(id, "Well?")) }
    tab = club.ann.open_tab("/questions/{id}")
    tab.type("Message to the experts", "Anyone?")
    tab.click("Send message")
    expect tab.screen().contains("One of your questions is full.")
    expect club.swap_engine(stamp(club.series.me, 1)) fails e and e.message.contains("is full")

    club.eve.send(Server.questions.say(id, "Try the coil."))
    club.close(id)
    club.swap_engine(stamp(club.series.me, 1))
  })
}

test "a member's questions can have 3,000 posts in all" with scenarios {
  set_time_limit(2m)
  play(() => {
    club = new_club()
    ids = List.filled_by(100, _ => club.ask("Misfire"))
    for i in 0..30 { club.swap_engine(stamp(club.series.ke, i)) }
    expect club.ann.send(Server.questions.say(ids[0], "Well?")) fails e
      and e.message.contains("hold as much")
    club.eve.send(Server.questions.say(ids[0], "Try the coil."))
    for id in ids { club.close(id) }
    club.swap_engine(stamp(club.series.me, 1))
  })
}

test "of the calls that race for a member's last place, one gets it" with scenarios {
  set_time_limit(2m)
  play(() => {
    club = new_club()
    adding = Server.cars.add(new_tourer(club.series, none))
    for _ in 1..199 { _ = club.ann.send(adding) }
    statuses = tasks.map_index(3, _ => club.ann.post_call(adding).status())
    expect statuses.sorted() == [200, 409, 409]
  })
}
