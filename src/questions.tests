import server/scenarios
import ./account { joined, signed_in }
import ./club { new_club }
import ./main { play }
import ./threads
import ./cars

test "a message passes a question back and forth, until its asker closes it" with scenarios {
  play(() => {
    club = new_club()
    id = club.ask("Misfire")
    expect club.status_of(id) is :waiting
    club.eve.send(Server.questions.say(id, "Hot or cold?"))
    expect club.status_of(id) is :replied
    club.ann.send(Server.questions.say(id, "Hot."))
    expect club.status_of(id) is :waiting

    club.close(id)
    expect club.eve.send(Server.questions.say(id, "Try the coil.")) fails e
      and e.message.contains("has been closed")
    expect club.close(id) fails e and e.message.contains("has been closed")
    club.ann.send(Server.questions.reopen(club.seen_question(id)))
    expect club.status_of(id) is :waiting
    expect club.ann.send(Server.questions.reopen(club.seen_question(id))) fails e
      and e.message.contains("already open")
  })
}

test "an expert can't close or reopen a member's question, or ask about their car" with scenarios {
  play(() => {
    club = new_club()
    id = club.ask("Misfire")
    expect club.eve.send(Server.questions.close(club.seen_question(id))) fails e
      and e.message == "Only the member who asked can do that."
    club.close(id)
    expect club.eve.send(Server.questions.reopen(club.seen_question(id))) fails e
      and e.kind is :forbidden
    asked = NewQuestion { car_id: club.tourer, topic: :fuel, title: "Leak", details: "It drips." }
    expect club.eve.send(Server.questions.ask(asked)) fails e and e.kind is :forbidden
  })
}

test "another member or the admin can't read a question, or join in" with scenarios {
  play(() => {
    club = new_club()
    id = club.ask("Misfire")
    for outsider in [joined("bo"), signed_in("admin")] {
      expect outsider.send(Server.threads.one(id)) fails e and e.kind is :not_found
      expect outsider.send(Server.questions.say(id, "Me too")) fails e and e.kind is :not_found
      expect outsider.send(Server.threads.mine()).is_empty()
    }
  })
}

test "a question isn't closed over a reply that its asker hasn't seen" with scenarios {
  play(() => {
    club = new_club()
    id = club.ask("Misfire")
    behind = club.seen_question(id)
    club.eve.send(Server.questions.say(id, "Don't drive it!"))
    expect club.ann.send(Server.questions.close(behind)) fails e and e.code == "changed_elsewhere"
  })
}

test "removing a car removes the questions about it" with scenarios {
  play(() => {
    club = new_club()
    id = club.ask("Misfire")
    club.eve.send(Server.questions.say(id, "Hot or cold?"))
    club.ann.send(Server.cars.remove(club.seen_tourer()))
    expect club.ann.send(Server.threads.mine()).is_empty()
    expect club.eve.send(Server.questions.say(id, "Well?")) fails e
      and e.message.contains("may have been removed")
  })
}
