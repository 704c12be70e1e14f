// The earlier answers that an expert is offered for a question, and sending one to the asker.
import calls { Seen }
import server/backend { Tx, User }
import ../share/matching
import ../share/serials { Assembly, Stamps }
import ../share/topics { Topic }
import ./access { OpenCar, OpenQuestion }
import ./answers { Filed, ShownAnswer, Version, Writing }
import ./discretion
import ./feedback
import ./notices
import ./overlaps
import ./questions
import ./reviews { TrackRecord }
import ./state { Answer, Sent, State }

// `was_reported` says that the owner has already found that it didn't fit this very car.
pub data Offer { answer: ShownAnswer, is_flagged: Bool, was_reported: Bool, record: TrackRecord? }

// How many answers can't be offered until this assembly's number is known.
pub data HeldBack { key assembly: Assembly, count: Int }

pub data Offers { fitting: List<Offer>, held_back: List<HeldBack> }

// The current answers on a topic that fit a car with these stamps, by id.
pub fn fitting(db: State, topic: Topic, stamps: Stamps) -> Map<Text, Answer> {
  claim every id: Text {
    result.has(id)
      == (db.answers.row(id) is some(answer)
        and not answer.is_withdrawn
        and answer.advice.topic.name == topic.name
        and matching.fits(answer.advice.scope, stamps))
  }

  var found = db.answers.all_with_key(it => it.topic, topic.name).to_map()
  found.retain((_, answer) => matching.fits(answer.advice.scope, stamps))
  found
}

pub fn offers(
  db: State,
  user: User,
  topics: [Topic],
  car: OpenCar,
  already_sent: [Text],
) -> Offers {
  stamps = car.car.stamps
  var found = List<Offer>()
  for topic in topics {
    for id, answer in fitting(db, topic, stamps) {
      if not already_sent.has(id) { found.push(offer(db, user, car.id, Filed { id, answer })) }
    }
  }

  Offers { fitting: found, held_back: held_back(db, topics, stamps) }
}

fn offer(db: State, user: User, car_id: Str, filed: Filed) -> Offer {
  question_ids = db.questions.all_with_key(it => it.car, car_id).keys()
  Offer {
    answer: answers.shown(db, filed),
    is_flagged: overlaps.has_flag(db, filed),
    was_reported: question_ids.any(id => feedback.is_reported(db, user, id, filed)),
    record: reviews.track_record(db, user, filed.id),
  }
}

fn held_back(db: State, topics: [Topic], stamps: Stamps) -> List<HeldBack> {
  scopes = topics.flat_map(topic => {
    db.answers.all_with_key(it => it.topic, topic.name).map(row => row.value().advice.scope)
  })

  undecided = scopes.filter(scope => matching.fit(scope, stamps) is :unknown)
  counts = Assembly.all.map(assembly => HeldBack {
    assembly,
    count: undecided.count(it => it.assembly == assembly),
  })

  counts.filter(it => it.count > 0)
}

export query for_question(user: User, db: State, id: Text) -> Offers {
  access.experts_only(user)
  found = access.question(db, user, id)
  car = access.car(db, user, found.question.car_id)
  offers(db, user, [found.question.topic], car, sent_ids(db, user, id))
}

export mutation send(user: User, edit db: State, edit tx: Tx, id: Text, seen: Seen<Version>) {
  found = access.question_to_answer(db, user, id)
  deliver(edit db, edit tx, user, found, answers.as_seen(db, seen))
}

// If the new answer can't be sent, it isn't added to the library either.
export mutation write_and_send(
  user: User,
  edit db: State,
  edit tx: Tx,
  id: Text,
  writing: Writing,
) {
  found = access.question_to_answer(db, user, id)
  discretion.check_keeps_secret(writing, stamps_for(db, user, found))
  answer_id = answers.write(user, edit db, edit tx, writing)
  deliver(edit db, edit tx, user, found, answers.find(db, answer_id))
}

// For an answer that was written for a question, but turned out not to fit its car.
export mutation write_unsent(user: User, edit db: State, edit tx: Tx, id: Text, writing: Writing) {
  discretion.check_keeps_secret(
    writing,
    stamps_for(db, user, access.question_to_answer(db, user, id)),
  )
  _ = answers.write(user, edit db, edit tx, writing)
}

// The car may have had a swap since the expert's screen was drawn, so the fit is tested again here.
fn deliver(edit db: State, edit tx: Tx, user: User, found: OpenQuestion, filed: Filed) {
  questions.check_open(found)
  check_fit(filed.answer, stamps_for(db, user, found))
  if sent_ids(db, user, found.id).has(filed.id) {
    fail calls.invalid("That answer has already been sent.")
  }

  sent = Sent { answer_id: filed.id, revision: filed.answer.revision }
  questions.record(edit db, edit tx, found, :answer(sent), :replied)
  notices.tell_of_reply(edit tx, found.id)
}

fn check_fit(answer: Answer, stamps: Stamps) {
  claim succeeds == (not answer.is_withdrawn and matching.fits(answer.advice.scope, stamps))

  if answer.is_withdrawn { fail calls.invalid("That answer has been withdrawn.") }
  scope = answer.advice.scope
  fit = matching.fit(scope, stamps)
  if fit is not :fits {
    fail calls.invalid("That answer can't be sent. {fit.reason(scope.assembly)}")
  }
}

pub fn stamps_for(db: State, user: User, found: OpenQuestion) -> Stamps {
  access.car(db, user, found.question.car_id).car.stamps
}

pub fn sent_ids(db: State, user: User, question_id: Str) -> List<Text> {
  access.posts(db, user, question_id).filter_map(((_, post)) => {
    if post.event is :answer(sent) { some(copy sent.answer_id) } else { none }
  })
}
