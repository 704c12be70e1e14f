// What the asker and the experts read of a question.
import fields
import server/backend { User }
import ../share/matching { Fit }
import ../share/serials { Stamps }
import ../share/topics { Topic }
import ./access { OpenQuestion }
import ./account
import ./answers { ShownAnswer, Signature }
import ./cars { ShownCar }
import ./questions { Progress }
import ./state { Description, Event, Sent, State, Status }

// A question in a list. `since` is when it got its status.
pub data Summary {
  key id: Text,
  title: Text,
  topic: Topic,
  asker: Text,
  car_id: Text,
  car: Description,
  status: Status,
  since: Moment,
}

pub Summary is fields.Fields

// An answer as it is today, and whether it fits the car as that is today.
pub data SentAnswer { answer: ShownAnswer, fit: Fit, is_revised: Bool }

pub type Content = message(Text) | answer(SentAnswer) | closed | reopened
pub data Entry { key id: Text, signed: Signature, is_askers: Bool, content: Content }

pub data Thread {
  summary: Summary,
  details: Text,
  asked_at: Moment,
  car: ShownCar,
  entries: List<Entry>,
  progress: Progress,
}

pub fn summary(db: State, user: User, found: OpenQuestion) -> Summary {
  question = found.question
  Summary {
    id: found.id,
    title: question.title,
    topic: question.topic,
    asker: account.name_of(db, found.asker_id),
    car_id: question.car_id,
    car: access.car(db, user, question.car_id).car.description,
    status: question.status,
    since: question.since,
  }
}

// Those with a reply to read come first and the closed ones last, each with the latest on top.
export query mine(user: User, db: State) -> List<Summary> {
  all = access.own_questions(db, user).map(found => summary(db, user, found))
  all.sorted_by(it => (it.status is not :replied, it.status is :closed, -it.since.ms()))
}

export query one(user: User, db: State, id: Text) -> Thread {
  found = access.question(db, user, id)
  car = access.car(db, user, found.question.car_id)
  Thread {
    summary: summary(db, user, found),
    details: found.question.details,
    asked_at: found.question.asked_at,
    car: cars.shown(db, user, car),
    entries: access.posts(db, user, id).map(((post_id, post)) => Entry {
      id: post_id,
      signed: answers.signature(db, post.signed),
      is_askers: post.signed.by == found.asker_id,
      content: content(db, post.event, car.car.stamps),
    }),
    progress: questions.progress(db, id),
  }
}

fn content(db: State, event: Event, stamps: Stamps) -> Content {
  match event {
    :message(text) => :message(text)
    :answer(sent) => :answer(sent_answer(db, sent, stamps))
    :closed => :closed
    :reopened => :reopened
  }
}

fn sent_answer(db: State, sent: Sent, stamps: Stamps) -> SentAnswer {
  filed = answers.find(db, sent.answer_id)
  SentAnswer {
    answer: answers.shown(db, filed),
    fit: matching.fit(filed.answer.advice.scope, stamps),
    is_revised: filed.answer.revision != sent.revision,
  }
}
