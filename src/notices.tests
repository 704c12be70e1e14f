import server/scenarios { checkpoint, last_as_reply, wait }
import ./account { signed_in }
import ./answers { Writing }
import ./club { Club, new_club }
import ./main { play }
import ./people { id_of }
import ./questions
import ./threads

// Returns the text of the one mail that Ann gets after `act`, or "" if she gets none.
pub fn mail_after(act: fn()) -> Text {
  since = checkpoint()
  act()
  wait(30s)
  mails = since.outgoing_calls("MAIL ann@example.com")
  expect mails.size <= 1
  if mails.is_empty() { "" } else { last_as_reply(mails).body }
}

test "an asker is mailed a link when an expert replies, and nothing of what was said"
    with scenarios {
  play(() => {
    club = new_club()
    (id, coil) = (club.ask("Misfire"), club.write("Coil", club.series.ke, 0, none))
    expect mail_after(() => club.ann.send(Server.questions.say(id, "It's engine 12345."))) == ""
    text = mail_after(() => club.eve.send(Server.questions.say(id, "Is 12345 right?")))
    expect text.trim() == """
      An expert has replied to your question. Read more at the club's technical desk:

      https://app.example/questions/{id}
      """
    expect mail_after(() => club.send(id, coil)).contains("An expert has replied")
  })
}

test "a member hears if an answer that they were sent changes, even after they've closed the question"
    with scenarios {
  play(() => {
    club = new_club()
    id = club.ask("Misfire")
    (coil, unsent) =
      (club.write("Coil", club.series.ke, 0, none), club.write("Plugs", club.series.ke, 0, none))
    _ = mail_after(() => club.send(id, coil))
    club.solved(id, coil)
    expect mail_after(() => club.withdraw(unsent)) == ""
    expect mail_after(() => club.revise_range(coil, 0, none)) == ""
    expect mail_after(() => club.revise_range(coil, 1, none)).contains("has been revised")
    expect mail_after(() => club.withdraw(coil)).contains("has been withdrawn")
    expect mail_after(() => club.withdraw(coil)) == ""
  })
}

test "a member hears of an answer that was withdrawn, mended and put back" with scenarios {
  play(() => {
    club = new_club()
    (id, coil) = (club.ask("Misfire"), club.write("Coil", club.series.ke, 0, none))
    _ = mail_after(() => club.send(id, coil))
    _ = mail_after(() => club.withdraw(coil))
    text = mail_after(() => {
      club.revise_range(coil, 1, none)
      club.put_back(coil)
    })

    expect text.contains("has been put back")
  })
}

test "a member isn't mailed about what happened while they were disabled, even afterwards"
    with scenarios {
  play(() => {
    (club, admin) = (new_club(), signed_in("admin"))
    (_, coil) = club.ask_and_answer()
    wait(30s)
    ann_id = id_of(admin, "ann")
    admin.send(Server.people.set_disabled(ann_id, true))
    expect mail_after(() => club.withdraw(coil)) == ""
    expect mail_after(() => admin.send(Server.people.set_disabled(ann_id, false))) == ""
  })
}

type Change = revise(is_mended: Bool) | set_withdrawn(Bool)
type Changes = List<Change> where it.size <= 8

test "a member is mailed just when the advice in their thread changes" (changes: Changes)
    with scenarios {
  set_time_limit(2m)
  play(() => {
    club = new_club()
    (id, coil) = (club.ask("Misfire"), club.write("Coil", club.series.ke, 0, none))
    _ = mail_after(() => club.send(id, coil))
    for change in changes {
      was = advice_in(club, id)
      text = mail_after(() => match change {
        :revise(is_mended) => club.revise_range(coil, if is_mended { 1 } else { 0 }, none)
        :set_withdrawn(true) => club.withdraw(coil)
        :set_withdrawn(false) => club.put_back(coil)
      })

      expect text.is_empty() == (advice_in(club, id) == was)
    }
  })
}

// A thread leaves out the advice of an answer that's withdrawn.
fn advice_in(club: Club, question_id: Str) -> Writing? {
  thread = club.ann.send(Server.threads.one(question_id))
  :answer(sent) = thread.entries[0].content else panic("an answer was sent first")
  if sent.answer.version.is_withdrawn { none } else { sent.answer.writing }
}
