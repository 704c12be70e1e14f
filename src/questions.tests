import test_tabs { css }
import server/scenarios { becomes_true, wait }
import ./account { joined, signed_in }
import ./cars
import ./club { new_club, new_tourer }
import ./main { play }
import ./threads

test "a message passes a question back and forth, until its asker closes it" with scenarios {
  play(() => {
    club = new_club()
    id = club.ask("Misfire")
    expect club.status_of(id) is :waiting
    club.eve.send(Server.questions.say(id, "Hot or cold?"))
    expect club.status_of(id) is :replied
    club.ann.send(Server.questions.say(id, "Hot."))
    expect club.status_of(id) is :waiting

    club.close(id)
    expect club.eve.send(Server.questions.say(id, "Try the coil.")) fails e
      and e.message.contains("has been closed")
    expect club.close(id) fails e and e.message.contains("has been closed")
    club.ann.send(Server.questions.reopen(club.seen_question(id)))
    expect club.status_of(id) is :waiting
    expect club.ann.send(Server.questions.reopen(club.seen_question(id))) fails e
      and e.message.contains("already open")
  })
}

test "an expert can't close or reopen a member's question, or ask about their car" with scenarios {
  play(() => {
    club = new_club()
    id = club.ask("Misfire")
    expect club.eve.send(Server.questions.close(club.seen_question(id))) fails e
      and e.message == "Only the member who asked can do that."
    club.close(id)
    expect club.eve.send(Server.questions.reopen(club.seen_question(id))) fails e
      and e.kind is :forbidden
    asked = NewQuestion { car_id: club.tourer, topic: :fuel, title: "Leak", details: "It drips." }
    expect club.eve.send(Server.questions.ask(asked)) fails e and e.kind is :forbidden
  })
}

test "another member or the admin can't read a question, or join in" with scenarios {
  play(() => {
    club = new_club()
    id = club.ask("Misfire")
    for outsider in [joined("bo"), signed_in("admin")] {
      expect outsider.send(Server.threads.one(id)) fails e and e.kind is :not_found
      expect outsider.send(Server.questions.say(id, "Me too")) fails e and e.kind is :not_found
      expect outsider.send(Server.threads.mine()).is_empty()
    }
  })
}

test "a question isn't closed over a reply that its asker hasn't seen" with scenarios {
  play(() => {
    club = new_club()
    id = club.ask("Misfire")
    behind = club.seen_question(id)
    club.eve.send(Server.questions.say(id, "Don't drive it!"))
    expect club.ann.send(Server.questions.close(behind)) fails e and e.code == "changed_elsewhere"
  })
}

test "removing a car removes the questions about it" with scenarios {
  play(() => {
    club = new_club()
    id = club.ask("Misfire")
    club.eve.send(Server.questions.say(id, "Hot or cold?"))
    club.ann.send(Server.cars.remove(club.seen_tourer()))
    expect club.ann.send(Server.threads.mine()).is_empty()
    expect club.eve.send(Server.questions.say(id, "Well?")) fails e
      and e.message.contains("may have been removed")
  })
}

// ## Through the page

test "a member asks about their second car, hears back, and closes the question"
    with scenarios, test_tabs {
  play(() => {
    club = new_club()
    second = club.ann.send(Server.cars.add(new_tourer(club.series, 777)))
    tab = club.ann.open_tab("/cars/{second}")
    tab.click("Ask about this car")
    tab.type("Topic", "Cooling")
    tab.type("Your question", "Why does it boil?")
    tab.type("Details", "Only on hills.")
    tab.click("Ask")
    expect tab.texts(css(".plate dd"))[1] == "KE 777" and tab.is_visible("Waiting for an expert")

    expert = club.eve.open_tab(tab.address())
    expect not expert.is_visible("Close the question")
    expert.type("Message to ann", "Is the fan belt tight?")
    expert.click("Send message")
    expect becomes_true(15s, () => tab.is_visible("An expert has replied"))
    tab.type("Message to the experts", "It wasn't!")
    tab.click("Send message")
    tab.click("Close the question")
    expect tab.texts(css(".deed"))
      == ["ann asked", "eve replied", "ann added", "ann closed the question"]
    expect tab.texts(css(".timeline .prose"))
      == ["Only on hills.", "Is the fan belt tight?", "It wasn't!"]
    expect not tab.is_visible("Send message") and tab.is_visible("Reopen")
  })
}

test "a member's questions are listed with replies first and closed ones last"
    with scenarios, test_tabs {
  play(() => {
    club = new_club()
    ids = ["Answered", "Older", "Newer", "Done"].map(title => club.ask(title))
    club.eve.send(Server.questions.say(ids[0], "Try the coil."))
    wait(1m)
    _ = club.ask("Newest")
    club.close(ids[3])
    expect club.ann.open_tab("/").texts(css(".questions a"))
      == ["Answered", "Newest", "Newer", "Older", "Done"]
  })
}

test "a question is asked once, whatever the network does" with scenarios, test_tabs {
  play(() => {
    club = new_club()
    tab = club.ann.open_tab("/questions/new")
    tab.type("Topic", "Brakes")
    tab.type("Your question", "Why do they squeal?")
    tab.type("Details", "In the wet.")
    tab.set_network(each(:lost_request(1), :lost_reply(1), :repeat(5s)))
    tab.click("Ask")
    wait(45s)
    expect club.ann.send(Server.threads.mine()).size == 1 and tab.is_visible("ann asked")
  })
}

test "someone with no car is asked to add one first" with scenarios, test_tabs {
  play(() => {
    tab = joined("bo").open_tab("/questions/new")
    expect tab.is_visible("Add a car") and tab.count(css("main form")) == 0
  })
}

test "each part of a thread says when it happened" with scenarios, test_tabs {
  play(() => {
    club = new_club()
    id = club.ask("Misfire")
    wait(3h)
    club.eve.send(Server.questions.say(id, "Hot or cold?"))
    wait(2h)
    tab = club.ann.open_tab("/questions/{id}")
    expect tab.texts(css(".timeline time")) == ["5 hours ago", "2 hours ago"]
  })
}
