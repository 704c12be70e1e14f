// A member who is left with no answer to try needs an expert again.
import server/backend { User }
import server/private_rows { Private }
import ./access { OpenQuestion }
import ./answers { SavedAnswer }
import ./left_to_try
import ./questions
import ./state { Question, State }

// For an answer that has just been saved over `was`. This posts nothing, since the thread already
// shows what became of the answer, and a post would use up the asker's allowance.
pub fn send_back(edit db: State, user: User, now: Moment, was: SavedAnswer) {
  for (id, _) in db.posts.all_with_key(it => it.answer, was.id).keys() {
    invariant state.only_sent_back(old db, db)

    found = access.question(db, user, id)
    if found.question.status is :replied and lost_last_answer(db, user, found, was) {
      waiting = Question { ..found.question, status: :waiting, since: now, solved_by: none }
      db.questions.put(id, Private(found.asker_id, waiting))
    }
  }
}

fn lost_last_answer(db: State, user: User, found: OpenQuestion, was: SavedAnswer) -> Bool {
  stamps = questions.stamps_for(db, user, found)
  left_to_try.standing(db, user, found.id, was, stamps) is :left_to_try
    and not left_to_try.has_any(db, user, found.id, stamps)
}
