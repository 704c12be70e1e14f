// What an asker says of an answer: that it solved their problem, or that it didn't fit.
import calls { Seen }
import server/backend { Tx, User }
import server/private_rows { Private }
import ./access { OpenQuestion }
import ./answers { SavedAnswer, Version }
import ./left_to_try
import ./questions { Progress }
import ./state { Body, Misfit, Report, ReportCard, State }

fn answer_to_judge(db: State, user: User, found: OpenQuestion, seen: Seen<Version>) -> SavedAnswer {
  if not questions.sent_ids(db, user, found.id).has(seen.value.id) {
    fail calls.invalid("That answer wasn't sent in reply to this question.")
  }

  saved = answers.as_seen(db, seen)
  match left_to_try.standing(db, user, found.id, saved, questions.stamps_for(db, user, found)) {
    :left_to_try => saved
    :withdrawn => fail calls.invalid("The experts have withdrawn that answer.")
    :no_longer_fits => fail calls.invalid("That answer no longer matches your car's numbers.")
    :reported => fail calls.invalid("You've already reported that this answer didn't fit.")
  }
}

// Closes the question, and credits the answer.
export mutation solved(
  user: User,
  edit db: State,
  edit tx: Tx,
  progress: Seen<Progress>,
  answer: Seen<Version>,
) {
  var found = questions.as_seen(db, user, progress)
  questions.check_open(found)
  found.question.solved_by = answer_to_judge(db, user, found, answer).id
  questions.record(edit db, edit tx, found, :closed, :closed)
}

// Sends the question back to the desk, even if it was closed, since a part may be tried much later.
export mutation report(
  user: User,
  edit db: State,
  edit tx: Tx,
  id: Text,
  answer: Seen<Version>,
  reason: Body,
) {
  found = access.own_question(db, user, id)
  saved = answer_to_judge(db, user, found, answer)
  assembly = saved.answer.advice.scope.assembly
  stamp = questions.stamps_for(db, user, found).on(assembly)
  last = own_card(db, user, id, saved.id)
  card = ReportCard {
    reports: waiting_reports(last) + [Report { reason, assembly, stamp, at: tx.now }],
    revision: saved.answer.revision,
    sequence: (last?.sequence else 0) + 1,
  }

  db.report_cards.put((id, saved.id), Private(user.id, card))
  questions.record(
    edit db,
    edit tx,
    found,
    :misfit(Misfit { answer_id: saved.id, reason }),
    :waiting,
  )
}

fn own_card(db: State, asker: User, question_id: Str, answer_id: Str) -> ReportCard? {
  if not db.report_cards.has((question_id, answer_id)) { return none }
  access.report_card(db, asker, question_id, answer_id)?.card
    else panic("a card belongs to its question's asker")
}

fn waiting_reports(card: ReportCard?) -> List<Report> {
  if card is some(found) and found.reviewed is none { found.reports } else { [] }
}
