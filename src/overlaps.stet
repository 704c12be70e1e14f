// Answers on one topic whose ranges overlap. They may contradict each other, so they're flagged
// until an expert revises or withdraws one, or says that both are right.
import calls { Seen }
import server/backend { Tx, User }
import ../share/matching
import ../share/serials { Range, Stamps }
import ./access
import ./answers { Filed, ShownAnswer, Signature, Version }
import ./state { Agreement, Signed, State }

pub data Overlap { one: ShownAnswer, other: ShownAnswer, shared: Range, settled: Signature? }
pub data Pair { one: Version, other: Version }

// The first few of the flagged pairs, and how many there are in all.
pub data Flagged { first: List<Overlap>, count: Int }

const most_shown = 20

// The numbers for which both answers would be offered, on the same topic.
fn shared_range(one: Filed, other: Filed) -> Range? {
  if one.id == other.id or one.answer.is_withdrawn or other.answer.is_withdrawn { return none }
  if one.answer.advice.topic != other.answer.advice.topic { return none }
  matching.overlap(one.answer.advice.scope, other.answer.advice.scope)
}

// An agreement is filed under the lower id first, and is about the revisions that were read.
fn agreement_key(one: Filed, other: Filed) -> ((Text, Text), (Int, Int)) {
  if one.id < other.id {
    ((one.id, other.id), (one.answer.revision, other.answer.revision))
  } else {
    ((other.id, one.id), (other.answer.revision, one.answer.revision))
  }
}

fn settled_by(db: State, one: Filed, other: Filed) -> Signed? {
  (ids, revisions) = agreement_key(one, other)
  agreement = try db.agreements.get(ids)
  if agreement.revisions == revisions { agreement.signed } else { none }
}

fn is_flagged(db: State, one: Filed, other: Filed) -> Bool {
  shared_range(one, other) is not none and settled_by(db, one, other) is none
}

// If one car could be sent both answers about one assembly, they're flagged, unless an expert has
// read them both as they are now.
pub proof fn no_contradiction_goes_unflagged(db: State, one: Filed, other: Filed, car: Stamps) {
  require one.id < other.id and not one.answer.is_withdrawn and not other.answer.is_withdrawn

  spec (a, b) = (one.answer.advice, other.answer.advice)
  spec is_agreed = db.agreements.row((one.id, other.id))?.revisions
    == some((one.answer.revision, other.answer.revision))
  spec both_fit = matching.fits(a.scope, car) and matching.fits(b.scope, car)
  claim if a.topic == b.topic and a.scope.assembly == b.scope.assembly and both_fit {
    is_flagged(db, one, other) == not is_agreed and is_flagged(db, other, one) == not is_agreed
  }
}

fn neighbors(db: State, filed: Filed) -> List<Filed> {
  answers.on_shelf(db, filed.answer.advice.topic, filed.answer.advice.scope.series_id)
}

pub fn has_flag(db: State, filed: Filed) -> Bool {
  neighbors(db, filed).any(other => is_flagged(db, filed, other))
}

fn shown(db: State, one: Filed, other: Filed) -> Overlap? {
  shared = try shared_range(one, other)
  Overlap {
    one: answers.shown(db, one),
    other: answers.shown(db, other),
    shared,
    settled: settled_by(db, one, other).map(signed => answers.signature(db, signed)),
  }
}

export query of_answer(_user: User, db: State, id: Text) -> List<Overlap> {
  filed = answers.find(db, id)
  neighbors(db, filed).filter_map(other => shown(db, filed, other))
}

export query flagged(user: User, db: State) -> Flagged {
  access.experts_only(user)
  var found = Flagged { first: [], count: 0 }
  for shelf in answers.shelves(db) {
    for i, one in shelf {
      for other in shelf[i + 1..] {
        if not is_flagged(db, one, other) { continue }
        found.count += 1
        if found.count <= most_shown and shown(db, one, other) is some(pair) {
          found.first.push(pair)
        }
      }
    }
  }

  found
}

// Says that both answers are right, as when they're about different parts.
export mutation settle(user: User, edit db: State, edit tx: Tx, seen: Seen<Pair>) {
  access.experts_only(user)
  (one, other) = (answers.find(db, seen.value.one.id), answers.find(db, seen.value.other.id))
  seen.check_unchanged(Pair { one: one.version(), other: other.version() })
  if shared_range(one, other) is none { fail calls.invalid("Those answers don't overlap.") }
  (ids, revisions) = agreement_key(one, other)
  db.agreements.put(ids, Agreement { revisions, signed: state.signed(tx) })
}
