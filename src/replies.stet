// An expert's reply to a question, with an earlier answer or a new one.
import calls { Seen }
import server/backend { Tx, User }
import ../share/matching
import ../share/serials { Stamps }
import ./access { OpenQuestion }
import ./answers { SavedAnswer, Version, Writing }
import ./discretion
import ./notices
import ./questions { sent_ids, stamps_for }
import ./roles { Role }
import ./state { Answer, Sent, State }

export mutation send(user: User, edit db: State, edit tx: Tx, id: Text, seen: Seen<Version>) {
  // The rules say what's never sent. This also says that nothing else is refused.
  spec before = old db
  spec version = seen.value
  claim succeeds
    == (user.role == Role.expert.rank()
      and before.questions.row(id)?.owner != user.id
      and before.saved_question(id) is some(question)
      and question.status is not :closed
      and before.answers.row(version.id) is some(answer)
      and version == SavedAnswer { id: version.id, answer }.version()
      and before.has_advice(version.id, answer.advice.topic, question.car_id)
      and not before.was_sent(id, version.id))

  found = access.question_to_answer(db, user, id)
  deliver(edit db, edit tx, user, found, answers.as_seen(db, seen))
}

// If the new answer can't be sent, it isn't added to the library either. `seen` has the
// `remark_ids` of the thread that its writer was shown.
export mutation write_and_send(
  user: User,
  edit db: State,
  edit tx: Tx,
  id: Text,
  seen: Seen<List<Text>>,
  writing: Writing,
) {
  claim if succeeds {
    every post_id: Text {
      if (old db).is_remark(id, post_id) { seen.value.has(post_id) }
    }
  }

  claim if succeeds {
    every answer_id: Text { not state.gives_number_away(old db, db, answer_id, id) }
  }

  found = access.question_to_answer(db, user, id)
  seen.check_unchanged(questions.remark_ids(db, user, found))
  discretion.check_new_answer(db, user, found.question.car_id, writing)
  answer_id = answers.write(user, edit db, edit tx, writing)
  deliver(edit db, edit tx, user, found, answers.find(db, answer_id))
}

// For an answer that was written for a question, but turned out not to fit its car.
export mutation write_unsent(user: User, edit db: State, edit tx: Tx, id: Text, writing: Writing) {
  claim if succeeds {
    every answer_id: Text { not state.gives_number_away(old db, db, answer_id, id) }
  }

  found = access.question_to_answer(db, user, id)
  discretion.check_new_answer(db, user, found.question.car_id, writing)
  _ = answers.write(user, edit db, edit tx, writing)
}

// The car may have had a swap since the expert's screen was drawn, so the fit is tested again here.
fn deliver(edit db: State, edit tx: Tx, user: User, found: OpenQuestion, saved: SavedAnswer) {
  questions.check_open(found)
  check_fit(saved.answer, stamps_for(db, user, found))
  if sent_ids(db, user, found.id).has(saved.id) {
    fail calls.invalid("That answer has already been sent.")
  }

  sent = Sent { answer_id: saved.id, revision: saved.answer.revision }
  questions.record(edit db, edit tx, found, :answer(sent), :replied)
  notices.tell_of_reply(edit tx, found.id)
}

fn check_fit(answer: Answer, stamps: Stamps) {
  claim succeeds == (not answer.is_withdrawn and matching.fits(answer.advice.scope, stamps))

  if answer.is_withdrawn { fail calls.invalid("That answer has been withdrawn.") }
  scope = answer.advice.scope
  fit = matching.fit(scope, stamps)
  if fit is not :fits {
    fail calls.invalid("That answer can't be sent. {fit.reason(scope.assembly)}")
  }
}
