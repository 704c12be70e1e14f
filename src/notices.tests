import server/scenarios { checkpoint, last_as_reply, wait }
import ./club { new_club }
import ./main { play }
import ./questions
import ./answers

// Returns the text of the one mail that Ann gets after `act`, or "" if she gets none.
fn mail_after(act: fn()) -> Text {
  since = checkpoint()
  act()
  wait(30s)
  mails = since.outgoing_calls("MAIL ann@example.com")
  expect mails.size <= 1
  if mails.is_empty() { "" } else { last_as_reply(mails).body }
}

test "an asker is mailed a link when an expert replies, and nothing of what was said"
    with scenarios {
  play(() => {
    club = new_club()
    (id, coil) = (club.ask("Misfire"), club.write("Coil", club.series.ke, 0, none))
    expect mail_after(() => club.ann.send(Server.questions.say(id, "It's engine 12345."))) == ""
    text = mail_after(() => club.eve.send(Server.questions.say(id, "Is 12345 right?")))
    expect text.trim() == """
      An expert has replied to your question. Read more at the club's technical desk:

      https://app.example/questions/{id}
      """
    expect mail_after(() => club.send(id, coil)).contains("An expert has replied")
  })
}

test "a member hears if an answer that they were sent changes, even after they've closed the question"
    with scenarios {
  play(() => {
    club = new_club()
    id = club.ask("Misfire")
    (coil, unsent) =
      (club.write("Coil", club.series.ke, 0, none), club.write("Plugs", club.series.ke, 0, none))
    _ = mail_after(() => club.send(id, coil))
    club.solved(id, coil)
    expect mail_after(() => club.withdraw(unsent)) == ""
    expect mail_after(() => club.revise_range(coil, 0, none)) == ""
    expect mail_after(() => club.revise_range(coil, 1, none)).contains("has been revised")
    expect mail_after(() => club.withdraw(coil)).contains("has been withdrawn")
    expect mail_after(() => club.withdraw(coil)) == ""
  })
}

test "a member hears of an answer that was withdrawn, mended and put back" with scenarios {
  play(() => {
    club = new_club()
    (id, coil) = (club.ask("Misfire"), club.write("Coil", club.series.ke, 0, none))
    _ = mail_after(() => club.send(id, coil))
    _ = mail_after(() => club.withdraw(coil))
    text = mail_after(() => {
      club.revise_range(coil, 1, none)
      club.eve.send(Server.answers.set_withdrawn(club.seen_answer(coil), false))
    })

    expect text.contains("has been put back")
  })
}
