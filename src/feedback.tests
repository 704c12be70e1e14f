import test_tabs { css }
import server/scenarios { becomes_true }
import ../share/serials { Stamp }
import ./advice
import ./cars
import ./club { Club, new_club, new_tourer, stamp }
import ./main { play }
import ./swaps
import ./threads

test "a member closes a question as solved, and later reports that the part didn't fit"
    with scenarios, test_tabs {
  play(() => {
    club = new_club()
    (id, coil) = (club.ask("Misfire"), club.write("Coil", club.series.ke, 0, none))
    club.send(id, coil)
    expect club.eve.open_tab("/questions/{id}").count(css(".timeline button")) == 0

    tab = club.ann.open_tab("/questions/{id}")
    tab.click("Coil solved it")
    expect tab.is_visible("Closed") and tab.is_visible("Solved the problem")
    expect tab.texts(css(".timeline button")) == ["It didn't fit"]

    tab.click("Coil didn't fit")
    tab.type("What did you find?", "The bracket has three holes.")
    tab.click("Send the report")
    expect tab.is_visible("Waiting for an expert") and not tab.is_visible("Solved the problem")
    expect tab.texts(css(".deed")).last() == "ann reported that “Coil” didn't fit"
    expect tab.is_visible("The bracket has three holes.")
      and tab.is_visible("Reported as not fitting")
    expect tab.count(css(".timeline button")) == 0 and not tab.is_visible("Fits this car")

    club.revise_range(coil, 1, none)
    expect becomes_true(15s, () => tab.count(css(".timeline button")) == 2)
  })
}

test "only the asker judges an answer, and only one that they were sent" with scenarios {
  play(() => {
    club = new_club()
    (id, coil) = (club.ask("Misfire"), club.write("Coil", club.series.ke, 0, none))
    expect club.report(id, coil) fails e and e.message.contains("wasn't sent")
    expect club.solved(id, coil) fails e and e.message.contains("wasn't sent")

    club.send(id, coil)
    seen = club.seen_answer(coil)
    expect club.eve.send(Server.feedback.report(id, seen, "No")) fails e and e.kind is :forbidden
    expect club.eve.send(Server.feedback.solved(club.seen_question(id), seen)) fails e
      and e.kind is :forbidden
    club.solved(id, coil)
    expect club.solved(id, coil) fails e and e.message.contains("has been closed")
    club.report(id, coil)
    expect club.report(id, coil) fails e and e.message.contains("already reported")
    expect club.solved(id, coil) fails e and e.message.contains("already reported")
  })
}

test "an answer isn't blamed or credited once it's withdrawn, or the engine has gone"
    with scenarios {
  play(() => {
    club = new_club()
    id = club.ask("Misfire")
    (coil, lamp) =
      (club.write("Coil", club.series.ke, 0, none), club.write("Lamp", club.series.kc, 0, none))
    for answer in [copy coil, copy lamp] { club.send(id, answer) }
    club.swap_engine(stamp(club.series.me, 500))
    club.withdraw(lamp)
    expect club.report(id, coil) fails e and e.message.contains("no longer matches")
    expect club.solved(id, lamp) fails e and e.message.contains("withdrawn")
  })
}

test "an answer that didn't fit a car is marked whenever it's offered for that car, until it's revised"
    with scenarios, test_tabs {
  play(() => {
    club = new_club()
    (id, coil) = (club.ask("Misfire"), club.write("Coil", club.series.ke, 0, none))
    club.send(id, coil)
    club.report(id, coil)
    expect club.eve.open_tab("/questions/{club.ask("Again")}")
      .is_visible("Didn't fit this car before")
    expect club.ann.open_tab("/cars/{club.tourer}").is_visible("Reported as not fitting")

    twin = club.ann.send(Server.cars.add(new_tourer(club.series, 12345)))
    expect not club.ann.send(Server.advice.for_car(twin, none)).fitting[0].was_reported
    club.revise_range(coil, 1, none)
    expect not club.ann.send(Server.advice.for_car(club.tourer, none)).fitting[0].was_reported
  })
}

test "a report doesn't count against the engine that's swapped in" with scenarios, test_tabs {
  play(() => {
    club = new_club()
    (id, coil) = club.ask_and_answer()
    club.report(id, coil)
    club.swap_engine(stamp(club.series.ke, 12900))
    expect club.status_of(id) is :waiting

    tab = club.ann.open_tab("/cars/{club.tourer}")
    expect tab.texts(css(".advice strong")) == ["Coil"] and tab.count(css(".advice .badge")) == 0
    expert = club.eve.open_tab("/questions/{club.ask("Again")}")
    expect expert.is_visible("Send Coil") and not expert.is_visible("Didn't fit this car before")
    tab.visit("/questions/{id}")
    expect tab.texts(css(".answer .badge")) == ["Fits this car"]
    tab.click("Coil solved it")
    expect club.status_of(id) is :closed
    expert.visit("/review")
    expect expert.texts(css(".reported")) == ["It didn't fit ann's engine, KE 12345"]
  })
}

// The thread and the car's page have to agree.
fn is_marked(club: Club, question_id: Str) -> Bool {
  thread = club.ann.send(Server.threads.one(question_id))
  is_misfit = thread.entries[0].content is :answer(sent) and sent.outcome is :misfit
  expect club.ann.send(Server.advice.for_car(club.tourer, none)).fitting[0].was_reported
    == is_misfit
  is_misfit
}

test "a report goes by the number, however that was changed, and not by its note" with scenarios {
  play(() => {
    club = new_club()
    (id, coil) = club.ask_and_answer()
    club.report(id, coil)
    club.correct(:engine, Stamp { ..stamp(club.series.ke, 12345), note: "Faint" })
    expect is_marked(club, id)
    club.swap_engine(stamp(club.series.ke, 12900))
    expect not is_marked(club, id)
    club.ann.send(Server.swaps.undo(club.seen_tourer(), :engine))
    expect is_marked(club, id)
    expect club.solved(id, coil) fails e and e.message.contains("already reported")
    club.correct(:engine, stamp(club.series.ke, 12346))
    expect not is_marked(club, id) and club.status_of(id) is :waiting
  })
}

test "an undo that makes the latest report count again sends the question back" with scenarios {
  is_reported_again = each(false, true)
  play(() => {
    club = new_club()
    (id, coil) = club.ask_and_answer()
    club.report(id, coil)
    club.swap_engine(stamp(club.series.ke, 12900))
    if is_reported_again { club.report(id, coil) }
    club.eve.send(Server.questions.say(id, "Try it once more."))
    club.ann.send(Server.swaps.undo(club.seen_tourer(), :engine))
    expect is_marked(club, id) == not is_reported_again
    expect club.status_of(id) == if is_reported_again { :replied } else { :waiting }
  })
}
