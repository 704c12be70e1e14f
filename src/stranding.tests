import calls { Seen }
import test_tabs { css }
import server/scenarios { checkpoint, last_as_reply, wait }
import ./account { joined, signed_in }
import ./club { new_club, stamp }
import ./feedback
import ./main { play }
import ./people { id_of }
import ./questions
import ./threads

test "a question whose only answer is withdrawn joins the end of the waiting list, and stays there"
    with scenarios, test_tabs {
  play(() => {
    club = new_club()
    (id, coil) = club.ask_and_answer()
    _ = club.ask_as(joined("bo"), "No spark")
    wait(30s)
    since = checkpoint()
    club.withdraw(coil)

    tab = club.eve.open_tab("/desk")
    expect tab.texts(css("tbody a")) == ["No spark", "Misfire"] and tab.is_visible("Desk 2")
    expect club.ann.open_tab("/questions/{id}").is_visible("Waiting for an expert")
    wait(30s)
    mails = since.outgoing_calls("MAIL ann@example.com")
    expect mails.size == 1 and last_as_reply(mails).contains("has been withdrawn")

    waiting = club.waiting()
    club.put_back(coil)
    expect club.waiting() == waiting
  })
}

test "a revision sends a question back once its answer stops fitting, and only then"
    with scenarios {
  play(() => {
    club = new_club()
    (id, coil) = club.ask_and_answer()
    club.revise_range(coil, 12300, 13000)
    expect club.status_of(id) is :replied
    club.revise_range(coil, 12346, 13000)
    expect club.status_of(id) is :waiting

    club.eve.send(Server.questions.say(id, "Try the plugs."))
    club.withdraw(coil)
    expect club.status_of(id) is :replied
  })
}

test "changing an answer that the asker has reported moves nothing" with scenarios {
  play(() => {
    club = new_club()
    (id, coil) = club.ask_and_answer()
    club.report(id, coil)
    club.eve.send(Server.questions.say(id, "Try the plugs."))
    if each(true, false) { club.withdraw(coil) } else { club.revise_range(coil, 12500, 13000) }
    expect club.status_of(id) is :replied
  })
}

type Asker = ordinary | with_a_full_question | with_no_posts_left | expert

test "only losing its last answer moves a question, whoever asked it, and a closed one stays closed"
    with scenarios {
  set_time_limit(2m)
  asker = each(Asker.ordinary, :with_a_full_question, :with_no_posts_left, :expert)
  play(() => {
    (club, bo, admin) = (new_club(), joined("bo"), signed_in("admin"))
    (id, coil) = club.ask_and_answer()
    plugs = club.write("Plugs", club.series.kc, 0, none, topic: :fuel)
    club.send(id, plugs)
    bos = club.ask_as(bo, "No spark")
    club.send(bos, coil)
    progress = Seen.of(bo.send(Server.threads.one(bos)).progress)
    bo.send(Server.feedback.solved(progress, club.seen_answer(coil)))

    match asker {
      :ordinary => {}
      :with_a_full_question => for _ in 2..200 { club.eve.send(Server.questions.say(id, "Well?")) }
      :with_no_posts_left => {
        ids = List.filled_by(110, _ => club.ask("Whine"))
        for i in 0..27 { club.swap(:axle, stamp(club.series.ba, i)) }
        club.close(ids[0])
        expect club.ann.send(Server.questions.say(id, "Well?")) fails e
          and e.message.contains("hold as much")
      }
      :expert => admin.send(Server.people.set_role(id_of(admin, "ann"), :expert))
    }

    expert = if asker is :expert { club.ann } else { club.eve }
    expert.send(Server.answers.set_withdrawn(club.seen_answer(coil), true))
    expect club.status_of(id) is :replied
    thread = bo.send(Server.threads.one(bos))
    expect thread.summary.status is :closed
    expect thread.entries[0].content is :answer(sent) and sent.outcome is :solved
    expert.send(Server.answers.set_withdrawn(club.seen_answer(plugs), true))
    expect club.status_of(id) is :waiting
  })
}
