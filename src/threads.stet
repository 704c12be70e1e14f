// What the asker and the experts read of a question.
import fields
import json { Json }
import server/backend { User }
import ../share/matching { Fit }
import ../share/serials { Assembly, Stamps }
import ../share/topics { Topic }
import ./access { OpenQuestion }
import ./account
import ./answers { SavedAnswer, ShownAnswer, Signature }
import ./cars { ShownCar }
import ./left_to_try
import ./questions { Progress }
import ./roles { Role }
import ./state { Description, Event, Sent, State, Status }

// A question in a list. `since` is when it got its status.
pub data Summary {
  key id: Text,
  title: Text,
  topic: Topic,
  asker: Text,
  car_id: Text,
  car: Description,
  status: Status,
  since: Moment,
}

pub Summary is fields.Fields

// An answer as it is today, and whether it fits the car as that is today.
pub data SentAnswer {
  answer: ShownAnswer,
  fit: Fit,
  is_revised: Bool,
  outcome: Outcome,
  may_judge: Bool,
}

// What the asker has said of an answer. It's only a `misfit` while their report still counts.
pub type Outcome = undecided | solved | misfit

pub type Content =
  | message(Text)
  | answer(SentAnswer)
  | misfit(title: Text, reason: Text)
  | renumbered(Assembly)
  | moved(Topic)
  | closed
  | reopened

// A page from an earlier release may still be open, and reads a move by this name.
pub Content is Json { moved as "refiled" }

pub data Entry { key id: Text, signed: Signature, is_askers: Bool, content: Content }

// `remark_ids` names the entries that are the asker's messages and reports.
pub data Thread {
  summary: Summary,
  details: Text,
  asked_at: Moment,
  car: ShownCar,
  entries: List<Entry>,
  progress: Progress,
  remark_ids: List<Text>,
}

pub fn summary(db: State, user: User, found: OpenQuestion) -> Summary {
  question = found.question
  Summary {
    id: found.id,
    title: question.title,
    topic: question.topic,
    asker: account.name_of(db, found.asker_id),
    car_id: question.car_id,
    car: access.car(db, user, question.car_id).car.description,
    status: question.status,
    since: question.since,
  }
}

// Those with a reply to read come first and the closed ones last, each with the latest on top.
export query mine(user: User, db: State) -> List<Summary> {
  claim if succeeds {
    every it in result { db.questions.row(it.id)?.owner == user.id }
  }

  all = access.own_questions(db, user).map(found => summary(db, user, found))
  all.sorted_by(it => (it.status is not :replied, it.status is :closed, -it.since.ms()))
}

export query one(user: User, db: State, id: Text) -> Thread {
  claim if succeeds {
    db.questions.row(id)?.owner == user.id or user.role == Role.expert.rank()
  }

  // The page leaves out the text of an answer that has been withdrawn, or no longer fits.
  claim if succeeds and db.saved_question(id) is some(question) {
    every entry in result.entries {
      if entry.content is :answer(sent) {
        answers.is_as_saved(db, sent.answer)
          and (sent.fit is :fits and not sent.answer.version.is_withdrawn)
            == db.has_advice(sent.answer.id, sent.answer.writing.topic, question.car_id)
      }
    }
  }

  // An expert's new answer names these as the ones that they were shown.
  claim if succeeds {
    every post_id in result.remark_ids {
      any entry in result.entries { entry.id == post_id and has_saved_words(db, id, entry) }
    }
  }

  found = access.question(db, user, id)
  car = access.car(db, user, found.question.car_id)
  Thread {
    summary: summary(db, user, found),
    details: found.question.details,
    asked_at: found.question.asked_at,
    car: cars.shown(db, user, car),
    entries: access.posts(db, user, id).map(((post_id, post)) => Entry {
      id: post_id,
      signed: answers.signature(db, post.signed),
      is_askers: post.signed.by == found.asker_id,
      content: content(db, user, found, car.car.stamps, post.event),
    }),
    progress: questions.progress(db, id),
    remark_ids: questions.remark_ids(db, user, found),
  }
}

spec fn has_saved_words(db: State, question_id: Str, entry: Entry) -> Bool {
  match (db.saved_post(question_id, entry.id)?.event, entry.content) {
    (some(:message(saved)), :message(text)) => text == saved
    (some(:misfit(saved)), :misfit(_, reason)) => reason == saved.reason
    else => false
  }
}

fn content(db: State, user: User, found: OpenQuestion, stamps: Stamps, event: Event) -> Content {
  match event {
    :message(text) => :message(text)
    :answer(sent) => :answer(sent_answer(db, user, found, stamps, sent))
    :misfit(misfit) =>
      :misfit(answers.find(db, misfit.answer_id).answer.advice.title, misfit.reason)
    :renumbered(assembly) => :renumbered(assembly)
    :moved(topic) => :moved(topic)
    :closed => :closed
    :reopened => :reopened
  }
}

fn sent_answer(
  db: State,
  user: User,
  found: OpenQuestion,
  stamps: Stamps,
  sent: Sent,
) -> SentAnswer {
  saved = answers.find(db, sent.answer_id)
  SentAnswer {
    answer: answers.shown(db, saved),
    fit: matching.fit(saved.answer.advice.scope, stamps),
    is_revised: saved.answer.revision != sent.revision,
    outcome: outcome(db, user, found, saved, stamps),
    may_judge: found.asker_id == user.id
      and left_to_try.standing(db, user, found.id, saved, stamps) is :left_to_try,
  }
}

fn outcome(
  db: State,
  user: User,
  found: OpenQuestion,
  saved: SavedAnswer,
  stamps: Stamps,
) -> Outcome {
  if found.question.solved_by == saved.id { return :solved }
  if left_to_try.is_reported(db, user, found.id, saved, stamps) { :misfit } else { :undecided }
}
