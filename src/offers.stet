// The earlier answers that an expert is offered for a question.
import server/backend { User }
import ../share/matching
import ../share/serials { Assembly, Stamps }
import ../share/topics { Topic }
import ./access { OpenCar }
import ./answers { SavedAnswer, ShownAnswer }
import ./left_to_try
import ./overlaps
import ./parts
import ./questions
import ./reviews { TrackRecord }
import ./roles { Role }
import ./state { Answer, State }

// `was_reported` says that the owner has already found that it didn't fit this very car, with the
// number that it has now.
pub data Offer { answer: ShownAnswer, is_flagged: Bool, was_reported: Bool, record: TrackRecord? }

// How many answers can't be offered until this assembly's number is known.
pub data HeldBack { key assembly: Assembly, count: Int }

// `fitting` is in order of topic and then part, with the oldest of each part first.
pub data Offers { fitting: List<Offer>, held_back: List<HeldBack> }

// It shows the saved advice, and is marked if any other answer clashes with it.
pub spec fn Offer.is_true_to(self, db: State) -> Bool {
  answers.is_as_saved(db, @answer)
    and @is_flagged == any other_id: Text { overlaps.needs_flag(db, @answer.id, other_id) }
}

pub spec fn Offers.lists(self, answer_id: Str) -> Bool {
  any offer in @fitting { offer.answer.id == answer_id }
}

// The current answers on a topic that fit a car with these stamps, by id.
pub fn fitting(db: State, topic: Topic, stamps: Stamps) -> Map<Text, Answer> {
  claim every id: Text {
    result.has(id)
      == (db.answers.row(id) is some(answer)
        and not answer.is_withdrawn
        and answer.advice.topic.name == topic.name
        and matching.fits(answer.advice.scope, stamps))
  }

  claim every id, answer in result { db.answers.row(id) == answer }

  var found = db.answers.all_with_key(it => it.topic, topic.name).to_map()
  found.retain((_, answer) => matching.fits(answer.advice.scope, stamps))
  found
}

pub fn offers(
  db: State,
  user: User,
  topics: [Topic],
  car: OpenCar,
  already_sent: [Text],
) -> Offers {
  proved require db.saved_car(car.id) == car.car

  claim every id: Text {
    result.lists(id)
      == (not already_sent.has(id) and any topic in topics { db.has_advice(id, topic, car.id) })
  }

  claim every offer in result.fitting { offer.is_true_to(db) }

  found = topics.flat_map(topic => by_part(on_topic(db, user, topic, car, already_sent)))
  Offers { fitting: found, held_back: held_back(db, topics, car.car.stamps) }
}

fn on_topic(
  db: State,
  user: User,
  topic: Topic,
  car: OpenCar,
  already_sent: [Text],
) -> List<Offer> {
  proved require db.saved_car(car.id) == car.car

  claim every id: Text {
    (any offer in result { offer.answer.id == id })
      == (not already_sent.has(id) and db.has_advice(id, topic, car.id))
  }

  claim every offer in result { offer.is_true_to(db) }

  shelf = answers.on_shelf(db, topic)
  var found = List<Offer>()
  for id, answer in fitting(db, topic, car.car.stamps) {
    invariant every offer in found { offer.is_true_to(db) }

    if not already_sent.has(id) {
      found.push(offer(db, user, car, SavedAnswer { id, answer }, shelf))
    }
  }

  found
}

fn by_part(found: List<Offer>) -> List<Offer> {
  claim every offer in result { found.has(offer) }
  claim every offer in found { result.has(offer) }

  found.sorted_by(offer => parts.sort_key(offer.answer.part))
}

fn offer(db: State, user: User, car: OpenCar, saved: SavedAnswer, shelf: [SavedAnswer]) -> Offer {
  claim result.answer.id == saved.id
  claim if saved.is_in(db) and answers.is_shelf(db, saved.answer.advice.topic, shelf) {
    result.is_true_to(db)
  }

  question_ids = db.questions.all_with_key(it => it.car, car.id).keys()
  Offer {
    answer: answers.shown(db, saved),
    is_flagged: overlaps.has_flag(db, saved, shelf),
    was_reported: question_ids.any(
      id => left_to_try.is_reported(db, user, id, saved, car.car.stamps)
    ),
    record: reviews.track_record(db, user, saved.id),
  }
}

fn held_back(db: State, topics: [Topic], stamps: Stamps) -> List<HeldBack> {
  scopes = topics.flat_map(topic => {
    db.answers.all_with_key(it => it.topic, topic.name).map(row => row.value().advice.scope)
  })

  undecided = scopes.filter(scope => matching.fit(scope, stamps) is :unknown)
  counts = Assembly.all.map(assembly => HeldBack {
    assembly,
    count: undecided.count(it => it.assembly == assembly),
  })

  counts.filter(it => it.count > 0)
}

export query for_question(user: User, db: State, id: Text) -> Offers {
  spec asked = db.saved_question(id)
  claim succeeds
    == (user.role == Role.expert.rank()
      and asked is some(question)
      and db.saved_car(question.car_id) is not none)

  claim if succeeds {
    every offer in result.fitting { offer.is_true_to(db) }
  }

  // An expert is offered all that fits the asker's car today and hasn't been sent, and no more.
  claim if succeeds and asked is some(question) {
    every answer_id: Text {
      result.lists(answer_id)
        == (db.has_advice(answer_id, question.topic, question.car_id)
          and not db.was_sent(id, answer_id))
    }
  }

  access.experts_only(user)
  found = access.question(db, user, id)
  car = access.car(db, user, found.question.car_id)
  offers(db, user, [found.question.topic], car, questions.sent_ids(db, user, id))
}
