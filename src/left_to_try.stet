// An answer is left to try in a question if it was sent there, is current, fits the car, and has no
// report there that counts. Only such an answer can be credited or reported, and a question that
// loses its last one goes back to the experts.
import server/backend { User }
import ../share/matching
import ../share/serials { Stamp, Stamps }
import ./access
import ./answers { SavedAnswer }
import ./questions
import ./state { State }

pub type Standing = left_to_try | withdrawn | no_longer_fits | reported

// For an answer that was sent in this question, and a car with these stamps.
pub fn standing(
  db: State,
  user: User,
  question_id: Str,
  sent: SavedAnswer,
  stamps: Stamps,
) -> Standing {
  if sent.answer.is_withdrawn { return :withdrawn }
  if not matching.fits(sent.answer.advice.scope, stamps) { return :no_longer_fits }
  if is_reported(db, user, question_id, sent, stamps) { :reported } else { :left_to_try }
}

pub fn has_any(db: State, user: User, question_id: Str, stamps: Stamps) -> Bool {
  questions.sent_ids(db, user, question_id).any(id => {
    standing(db, user, question_id, answers.find(db, id), stamps) is :left_to_try
  })
}

// Whether the latest report of the answer in this question still counts, for a car with these
// stamps.
pub fn is_reported(
  db: State,
  user: User,
  question_id: Str,
  saved: SavedAnswer,
  stamps: Stamps,
) -> Bool {
  card = access.report_card(db, user, question_id, saved.id)?.card else return false
  latest = card.latest()
  card.revision == saved.answer.revision
    and latest.stamp.has_same_number(stamps.on(latest.assembly))
}

pub proof fn a_report_counts_just_for_its_own_number(
  db: State,
  user: User,
  question_id: Str,
  saved: SavedAnswer,
  stamps: Stamps,
) {
  claim is_reported(db, user, question_id, saved, stamps)
    == (db.saved_report_card(question_id, saved.id) is some(card)
      and (db.report_cards.row((question_id, saved.id))?.owner == user.id or access.is_expert(user))
      and card.revision == saved.answer.revision
      and card.reports.last() is some(latest)
      and Stamp { ..latest.stamp, note: "" } == Stamp { ..stamps.on(latest.assembly), note: "" })
}
