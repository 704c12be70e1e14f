// The experts' queue of questions.
import fields
import server/backend { User }
import ./access { OpenQuestion }
import ./offers
import ./overlaps
import ./state { State, Status }
import ./threads { Summary }

// `offer_count` is how many earlier answers fit the car, and haven't been sent.
pub data QueueRow { question: Summary, offer_count: Int }

pub QueueRow is fields.Fields

// What's waiting for the user, for the badges in the page's header.
pub data ToDo { replies: Int, questions: Int = 0, reviews: Int = 0 }

// Whoever has waited longest comes first. Of the others, it's the latest.
export query queue(user: User, db: State, status: Status) -> List<QueueRow> {
  var rows = access.question_ids_with(db, user, status).map(id => {
    found = access.question(db, user, id)
    QueueRow {
      question: threads.summary(db, user, found),
      offer_count: offer_count(db, user, found),
    }
  })

  rows.sort_by(row => row.question.since)
  if status is :waiting { rows } else { rows.reversed() }
}

fn offer_count(db: State, user: User, found: OpenQuestion) -> Int {
  if found.question.status is :closed { return 0 }
  sent = offers.sent_ids(db, user, found.id)
  fitting = offers.fitting(db, found.question.topic, offers.stamps_for(db, user, found))
  fitting.count((id, _) => not sent.has(id))
}

export query to_do(user: User, db: State) -> ToDo {
  replies = access.own_questions(db, user).count(it => it.question.status is :replied)
  if not access.is_expert(user) { return ToDo { replies } }
  ToDo {
    replies,
    questions: access.question_ids_with(db, user, :waiting).size,
    reviews: overlaps.flagged(user, db).count + access.unreviewed_reports(db, user).size,
  }
}
