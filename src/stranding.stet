// A member who is left with no answer to try needs an expert again.
import server/backend { User }
import server/private_rows { Private }
import ../share/serials { Stamps }
import ./access
import ./answers { Filed }
import ./feedback
import ./offers
import ./state { Question, State }

pub fn has_answer_to_try(db: State, user: User, question_id: Str, stamps: Stamps) -> Bool {
  offers.sent_ids(db, user, question_id).any(id => {
    feedback.refusal(db, user, question_id, answers.find(db, id), stamps) is none
  })
}

// For an answer that has just been saved over `was`. This posts nothing, since the thread already
// shows what became of the answer, and a post would use up the asker's allowance.
pub fn send_back(edit db: State, user: User, now: Moment, was: Filed) {
  sent_to = db.posts.all_with_key(it => it.answer, was.id).keys().map(key => copy key.0)
  for id in sent_to.filter(it => is_stranded(db, user, it, was)) {
    found = access.question(db, user, id)
    waiting = Question { ..found.question, status: :waiting, since: now }
    db.questions.put(id, Private(found.asker_id, waiting))
  }
}

fn is_stranded(db: State, user: User, question_id: Str, was: Filed) -> Bool {
  found = access.question(db, user, question_id)
  if found.question.status is not :replied { return false }
  stamps = offers.stamps_for(db, user, found)
  feedback.refusal(db, user, question_id, was, stamps) is none
    and not has_answer_to_try(db, user, question_id, stamps)
}
