// What an asker says of an answer: that it solved their problem, or that it didn't fit.
import calls { Seen }
import server/backend { Tx, User }
import server/private_rows { Private }
import ../share/matching
import ../share/serials { Stamp, Stamps }
import ./access { OpenQuestion }
import ./answers { SavedAnswer, Version }
import ./offers
import ./questions { Progress }
import ./state { Body, Misfit, Report, ReportCard, State }

// Returns why the asker can't judge an answer that they were sent, or none if they can. The thread
// asks this too, so the page offers only what the server would allow.
pub fn refusal(
  db: State,
  user: User,
  question_id: Str,
  saved: SavedAnswer,
  stamps: Stamps,
) -> Str? {
  if saved.answer.is_withdrawn { return "The experts have withdrawn that answer." }
  if not matching.fits(saved.answer.advice.scope, stamps) {
    return "That answer no longer matches your car's numbers."
  }

  if is_reported(db, user, question_id, saved, stamps) {
    return "You've already reported that this answer didn't fit."
  }

  none
}

// Whether the latest report of the answer in this question still counts, for a car with these
// stamps.
pub fn is_reported(
  db: State,
  user: User,
  question_id: Str,
  saved: SavedAnswer,
  stamps: Stamps,
) -> Bool {
  card = access.report_card(db, user, question_id, saved.id)?.card else return false
  latest = card.latest()
  card.revision == saved.answer.revision
    and latest.stamp.has_same_number(stamps.on(latest.assembly))
}

pub proof fn a_report_counts_just_for_its_own_number(
  db: State,
  user: User,
  question_id: Str,
  saved: SavedAnswer,
  stamps: Stamps,
) {
  claim is_reported(db, user, question_id, saved, stamps)
    == (db.saved_report_card(question_id, saved.id) is some(card)
      and (db.report_cards.row((question_id, saved.id))?.owner == user.id or access.is_expert(user))
      and card.revision == saved.answer.revision
      and card.reports.last() is some(latest)
      and Stamp { ..latest.stamp, note: "" } == Stamp { ..stamps.on(latest.assembly), note: "" })
}

fn answer_to_judge(db: State, user: User, found: OpenQuestion, seen: Seen<Version>) -> SavedAnswer {
  if not offers.sent_ids(db, user, found.id).has(seen.value.id) {
    fail calls.invalid("That answer wasn't sent in reply to this question.")
  }

  saved = answers.as_seen(db, seen)
  if refusal(db, user, found.id, saved, offers.stamps_for(db, user, found)) is some(reason) {
    fail calls.invalid(reason)
  }

  saved
}

// Closes the question, and credits the answer.
export mutation solved(
  user: User,
  edit db: State,
  edit tx: Tx,
  progress: Seen<Progress>,
  answer: Seen<Version>,
) {
  var found = questions.as_seen(db, user, progress)
  questions.check_open(found)
  found.question.solved_by = answer_to_judge(db, user, found, answer).id
  questions.record(edit db, edit tx, found, :closed, :closed)
}

// Sends the question back to the desk, even if it was closed, since a part may be tried much later.
export mutation report(
  user: User,
  edit db: State,
  edit tx: Tx,
  id: Text,
  answer: Seen<Version>,
  reason: Body,
) {
  found = access.own_question(db, user, id)
  saved = answer_to_judge(db, user, found, answer)
  assembly = saved.answer.advice.scope.assembly
  stamp = offers.stamps_for(db, user, found).on(assembly)
  last = own_card(db, user, id, saved.id)
  card = ReportCard {
    reports: waiting_reports(last) + [Report { reason, assembly, stamp, at: tx.now }],
    revision: saved.answer.revision,
    sequence: (last?.sequence else 0) + 1,
  }

  db.report_cards.put((id, saved.id), Private(user.id, card))
  questions.record(
    edit db,
    edit tx,
    found,
    :misfit(Misfit { answer_id: saved.id, reason }),
    :waiting,
  )
}

fn own_card(db: State, asker: User, question_id: Str, answer_id: Str) -> ReportCard? {
  if not db.report_cards.has((question_id, answer_id)) { return none }
  access.report_card(db, asker, question_id, answer_id)?.card
    else panic("a card belongs to its question's asker")
}

fn waiting_reports(card: ReportCard?) -> List<Report> {
  if card is some(found) and found.reviewed is none { found.reports } else { [] }
}
