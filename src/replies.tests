import sim
import tasks
import extra/data_table
import server/scenarios { kill, start }
import ./account { signed_in }
import ./club { new_club, writing }
import ./library
import ./main { play }
import ./offers
import ./people { id_of, invited }
import ./swaps { NewSwap }
import ./threads

test "the server refuses to send an answer that it wouldn't offer, and says why" with scenarios {
  play(() => {
    club = new_club()
    id = club.ask("Misfire")
    for (series_id, first, why) in [
      (copy club.series.ke, 12346, "The engine number is outside its range."),
      (copy club.series.me, 0, "The engine is from another series."),
      (copy club.series.ba, 0, "The axle's series or number is unknown."),
    ] {
      expect club.eve.send(
        Server.replies.write_and_send(id, writing("New", series_id, first, none))
      ) fails e and e.message.ends_with(why)
      expect club.send(id, club.write("Old", series_id, first, none)) fails e
        and e.message.ends_with(why)
    }

    expect club.eve.send(Server.library.search(data_table.Query { search: "New" })).total == 0
    withdrawn = club.write("Withdrawn", club.series.ke, 0, none)
    club.withdraw(withdrawn)
    expect club.send(id, withdrawn) fails e and e.message == "That answer has been withdrawn."
    expect club.status_of(id) is :waiting
  })
}

test "an answer isn't sent if it was revised unseen, or the question has closed" with scenarios {
  play(() => {
    club = new_club()
    (id, answer) = (club.ask("Misfire"), club.write("Coil", club.series.ke, 0, none))
    behind = club.seen_answer(answer)
    club.revise_range(answer, 1, none)
    expect club.eve.send(Server.replies.send(id, behind)) fails e and e.code == "changed_elsewhere"
    club.close(id)
    expect club.send(id, answer) fails e and e.message.contains("has been closed")
  })
}

test "only an expert sends an answer, and not to their own question" with scenarios {
  play(() => {
    club = new_club()
    (id, answer) = (club.ask("Misfire"), club.write("Coil", club.series.ke, 0, none))
    sending = Server.replies.send(id, club.seen_answer(answer))
    admin = signed_in("admin")
    for outsider in [copy club.ann, copy admin] {
      expect outsider.send(sending) fails e and e.kind is :forbidden
    }

    admin.send(Server.people.set_role(id_of(admin, "ann"), :expert))
    expect club.ann.send(sending) fails e and e.message.contains("Another expert")
  })
}

// Each seed runs the tasks in other orders. Without one, a scene only gets about ten.
test "of two experts who send the same answer at once, one is told that it's been sent" (
  _order: sim.Seed,
) with scenarios {
  play(() => {
    club = new_club()
    experts = [copy club.eve, invited("fay", :expert).0]
    (id, answer) = (club.ask("Misfire"), club.write("Coil", club.series.ke, 0, none))
    sending = Server.replies.send(id, club.seen_answer(answer))
    simulate(only: [], () => {
      replies = tasks.map_index(2, i => experts[i].post_call(sending))
      expect replies.count(reply => reply.contains("already been sent")) == 1
      expect club.ann.send(Server.threads.one(id)).entries.size == 1
      expect club.status_of(id) is :replied
      expect club.eve.send(Server.offers.for_question(id)).fitting.is_empty()
    })
  })
}

test "a new answer is saved and sent once, even if the server crashes or its disk fails"
    with scenarios {
  play(() => {
    club = new_club()
    id = club.ask("Misfire")
    same_call = club.eve.with_header("idempotency-key", "first-answer")
    sending = Server.replies.write_and_send(id, writing("Coil", club.series.ke, 0, none))
    _ = simulate(() => same_call.post_call(sending))
    same_call.send(sending)
    expect club.ann.send(Server.threads.one(id)).entries.size == 1
    expect club.ann.send(Server.library.search(data_table.Query {})).total == 1
  })
}

test "if a swap, a close and an answer race, nothing is sent after either of the others" (
  _order: sim.Seed,
) with scenarios {
  play(() => {
    club = new_club()
    (id, answer) = (club.ask("Misfire"), club.write("Coil", club.series.ke, 0, none))
    sending = Server.replies.send(id, club.seen_answer(answer))
    closing = Server.questions.close(club.seen_question(id))
    swapping = Server.swaps.record(club.seen_tourer(), :engine, NewSwap {})
    simulate(only: [], () => {
      replies = tasks.map_index(3, i => match i {
        0 => club.eve.post_call(sending)
        1 => club.ann.post_call(closing)
        else => club.ann.post_call(swapping)
      })

      position =
        club.ann.send(Server.threads.one(id)).entries.find_where(it => it.content is :answer(_))
      expect position == if replies[0].status() == 200 { some(0) } else { none }
      expect replies.all(reply => reply.status() < 500) and replies[2].status() == 200
    })
  })
}

test "the library and a question's thread are still there after a restart" with scenarios {
  play(() => {
    club = new_club()
    (id, answer) = (club.ask("Misfire"), club.write("Coil", club.series.ke, 0, none))
    club.send(id, answer)
    club.report(id, answer)
    thread = club.ann.send(Server.threads.one(id))
    kill()
    start([])
    expect club.ann.send(Server.threads.one(id)) == thread and thread.entries.size == 2
    expect club.eve.send(Server.offers.for_question(club.ask("Again"))).fitting[0].was_reported
  })
}
