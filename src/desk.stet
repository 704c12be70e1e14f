// The experts' queue of questions.
import fields
import server/backend { User }
import ./access { OpenQuestion }
import ./offers
import ./overlaps
import ./questions
import ./state { State, Status }
import ./threads { Summary }

// `offer_count` is how many earlier answers fit the car, and haven't been sent.
pub data QueueRow { question: Summary, offer_count: Int }

pub QueueRow is fields.Fields

// What's waiting for the user, for the badges in the page's header.
pub data ToDo { replies: Int, questions: Int = 0, reviews: Int = 0 }

// Whoever has waited longest comes first. Of the others, it's the latest.
export query queue(user: User, db: State, status: Status) -> List<QueueRow> {
  var rows = listed_ids(db, user, status).map(id => {
    found = access.question(db, user, id)
    QueueRow {
      question: threads.summary(db, user, found),
      offer_count: offer_count(db, user, found),
    }
  })

  rows.sort_by(row => row.question.since)
  if status is :waiting { rows } else { rows.reversed() }
}

// A disabled member couldn't read a reply, so their questions aren't listed as waiting for one.
fn listed_ids(db: State, user: User, status: Status) -> List<Text> {
  ids = access.question_ids_with(db, user, status)
  if status is not :waiting { return ids }
  left_out = Set.of(db.disabled.all()
    .keys()
    .flat_map(asker_id => { db.questions.all_with_key(it => it.asker, asker_id).keys() }))

  ids.filter(id => not left_out.has(id))
}

fn offer_count(db: State, user: User, found: OpenQuestion) -> Int {
  if found.question.status is :closed { return 0 }
  sent = questions.sent_ids(db, user, found.id)
  fitting = offers.fitting(db, found.question.topic, questions.stamps_for(db, user, found))
  fitting.count((id, _) => not sent.has(id))
}

export query to_do(user: User, db: State) -> ToDo {
  replies = access.own_questions(db, user).count(it => it.question.status is :replied)
  if not access.is_expert(user) { return ToDo { replies } }
  ToDo {
    replies,
    questions: listed_ids(db, user, :waiting).size,
    reviews: overlaps.flagged(user, db).count + access.unreviewed_keys(db, user).size,
  }
}
