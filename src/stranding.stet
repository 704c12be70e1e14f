// A member who is left with no answer to try needs an expert again.
import server/backend { User }
import server/private_rows { Private }
import ../share/serials { Stamps }
import ./access { OpenQuestion }
import ./answers { SavedAnswer }
import ./feedback
import ./offers
import ./state { Question, State }

pub fn has_answer_to_try(db: State, user: User, question_id: Str, stamps: Stamps) -> Bool {
  offers.sent_ids(db, user, question_id).any(id => {
    feedback.refusal(db, user, question_id, answers.find(db, id), stamps) is none
  })
}

// For an answer that has just been saved over `was`. This posts nothing, since the thread already
// shows what became of the answer, and a post would use up the asker's allowance.
pub fn send_back(edit db: State, user: User, now: Moment, was: SavedAnswer) {
  for (id, _) in db.posts.all_with_key(it => it.answer, was.id).keys() {
    invariant state.only_sent_back(old db, db)

    found = access.question(db, user, id)
    if found.question.status is :replied and lost_last_answer(db, user, found, was) {
      waiting = Question { ..found.question, status: :waiting, since: now, solved_by: none }
      db.questions.put(id, Private(found.asker_id, waiting))
    }
  }
}

fn lost_last_answer(db: State, user: User, found: OpenQuestion, was: SavedAnswer) -> Bool {
  stamps = offers.stamps_for(db, user, found)
  feedback.refusal(db, user, found.id, was, stamps) is none
    and not has_answer_to_try(db, user, found.id, stamps)
}
