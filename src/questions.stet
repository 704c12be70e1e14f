// Asking a question, talking it over, and closing it.
import calls { Edit, Seen }
import server/backend { Tx, User }
import server/private_rows { Private }
import ../share/serials { Stamps }
import ../share/topics { Topic }
import ./access { OpenQuestion }
import ./notices
import ./state { Body, Event, Post, Question, State, Status, Title }

pub data NewQuestion { car_id: Text, topic: Topic, title: Title, details: Body }

// A question as someone saw it when they decided to act on it.
pub data Progress { id: Text, post_count: Int }

export mutation ask(user: User, edit db: State, edit tx: Tx, asked: NewQuestion) -> Text {
  NewQuestion { car_id, topic, title, details } = asked
  _ = access.own_car(db, user, car_id)
  id = tx.new_id()
  question = Question { car_id, topic, title, details, asked_at: tx.now, since: tx.now }
  db.questions.insert(id, Private(user.id, question))
  id
}

// A message passes the question to the other side.
export mutation say(user: User, edit db: State, edit tx: Tx, id: Text, text: Body) {
  found = access.question(db, user, id)
  check_open(found)
  status: Status = if found.asker_id == user.id { :waiting } else { :replied }
  record(edit db, edit tx, found, :message(text), status)
  if status is :replied { notices.tell_of_reply(edit tx, id) }
}

// A misfire may turn out to be about fuel, and the topic decides which answers are offered.
export mutation move(
  user: User,
  edit db: State,
  edit tx: Tx,
  id: Text,
  change: Edit<Topic>,
) -> Topic {
  var found = access.question_to_answer(db, user, id)
  check_open(found)
  topic = change.over(found.question.topic)
  if topic == found.question.topic { return topic }
  found.question.topic = topic
  record(edit db, edit tx, found, :moved(topic), found.question.status)
  topic
}

// A page from an earlier release may still be open, and calls `move` by this name.
export mutation refile(
  user: User,
  edit db: State,
  edit tx: Tx,
  id: Text,
  change: Edit<Topic>,
) -> Topic {
  move(user, edit db, edit tx, id, change)
}

// The asker mustn't close a question over a reply that they haven't seen.
export mutation close(user: User, edit db: State, edit tx: Tx, seen: Seen<Progress>) {
  found = as_seen(db, user, seen)
  check_open(found)
  record(edit db, edit tx, found, :closed, :closed)
}

export mutation reopen(user: User, edit db: State, edit tx: Tx, seen: Seen<Progress>) {
  found = as_seen(db, user, seen)
  if found.question.status is not :closed { fail calls.invalid("This question is already open.") }
  record(edit db, edit tx, found, :reopened, :waiting)
}

pub fn progress(db: State, id: Str) -> Progress {
  Progress { id, post_count: db.posts.count_under(id) }
}

// The numbers that the question's car has now.
pub fn stamps_for(db: State, user: User, found: OpenQuestion) -> Stamps {
  access.car(db, user, found.question.car_id).car.stamps
}

// The ids of the answers that have been sent in reply.
pub fn sent_ids(db: State, user: User, question_id: Str) -> List<Text> {
  claim if access.is_expert(user) {
    every id: Text { result.has(id) == db.was_sent(question_id, id) }
  }

  access.posts(db, user, question_id).filter_map(((_, post)) => {
    if post.event is :answer(sent) { some(copy sent.answer_id) } else { none }
  })
}

// The ids of the asker's messages and reports, oldest first.
pub fn remark_ids(db: State, user: User, found: OpenQuestion) -> List<Text> {
  access.posts(db, user, found.id).filter_map(((id, post)) => {
    is_remark = post.signed.by == found.asker_id and post.event is :message(_) | :misfit(_)
    if is_remark { some(copy id) } else { none }
  })
}

// The user's own question, provided that nothing has happened to it since their screen showed it.
pub fn as_seen(db: State, user: User, seen: Seen<Progress>) -> OpenQuestion {
  found = access.own_question(db, user, seen.value.id)
  seen.check_unchanged(progress(db, found.id))
  found
}

pub fn check_open(found: OpenQuestion) {
  if found.question.status is :closed {
    fail calls.invalid("This question has been closed. Only the member who asked can reopen it.")
  }
}

// Adds to a question's thread, and saves the question with its new status.
pub fn record(edit db: State, edit tx: Tx, found: OpenQuestion, event: Event, status: Status) {
  post = Post { signed: state.signed(tx), event }
  db.posts.insert((found.id, tx.new_id()), Private(found.asker_id, post))

  // A member who adds a detail keeps their place in the queue.
  since = if status == found.question.status { found.question.since } else { tx.now }
  solved_by = if status is :closed { found.question.solved_by } else { none }
  question = Question { ..found.question, status, since, solved_by }
  db.questions.put(found.id, Private(found.asker_id, question))
}

// For a car that's being removed.
pub fn remove_all_about(edit db: State, user: User, car_id: Str) {
  for id in db.questions.all_with_key(it => it.car, car_id).keys() {
    invariant state.only_lost_questions_of(user.id, old db, db)

    _ = access.own_question(db, user, id)
    db.questions.remove(id)
    _ = db.posts.remove_range(:under(id))
    _ = db.report_cards.remove_range(:under(id))
  }
}
