// Answers on one topic that overlap. They may contradict each other, so they're flagged until an
// expert revises, files or withdraws one, or says that both are right.
import calls { Seen }
import server/backend { Tx, User }
import ../share/matching
import ../share/serials { Range, Stamps }
import ../share/topics { Topic }
import ./access
import ./answers { SavedAnswer, ShownAnswer, Signature, Version }
import ./roles { Role }
import ./state { Agreement, Signed, State }

// `shared` is none if they go by different assemblies.
pub data Overlap { one: ShownAnswer, other: ShownAnswer, shared: Range?, settled: Signature? }
pub data Pair { one: Version, other: Version }

// The first few of the flagged pairs, and how many there are in all.
pub data Flagged { first: List<Overlap>, count: Int }

const most_shown = 20

// When two saved answers have to be flagged. This spells the rule out without the helpers below, so
// that a slip in one of them is noticed.
pub spec fn needs_flag(db: State, one_id: Str, other_id: Str) -> Bool {
  one = db.answers.row(one_id) else return false
  other = db.answers.row(other_id) else return false
  (a, b) = (one.advice.scope, other.advice.scope)
  is_agreed = if one_id < other_id {
    db.agreements.row((one_id, other_id))?.revisions == some((one.revision, other.revision))
  } else {
    db.agreements.row((other_id, one_id))?.revisions == some((other.revision, one.revision))
  }

  share_a_number = (a.assembly, a.series_id) == (b.assembly, b.series_id)
    and a.range.first <= (b.range.last else a.range.first)
    and b.range.first <= (a.range.last else b.range.first)

  do_overlap = match (one.part_id, other.part_id) {
    (some(x), some(y)) => x == y and (share_a_number or a.assembly != b.assembly)
    else => share_a_number
  }

  one_id != other_id
    and not one.is_withdrawn
    and not other.is_withdrawn
    and one.advice.topic == other.advice.topic
    and do_overlap
    and not is_agreed
}

fn overlap(one: SavedAnswer, other: SavedAnswer) -> Bool {
  (a, b) = (one.answer, other.answer)
  matching.overlap(a.advice.scope, a.part_id, b.advice.scope, b.part_id)
    and a.advice.topic == b.advice.topic
    and not (a.is_withdrawn or b.is_withdrawn)
    and one.id != other.id
}

// An agreement is saved under the lower id first, and is about the revisions that were read.
fn agreement_key(one: SavedAnswer, other: SavedAnswer) -> ((Text, Text), (Int, Int)) {
  if one.id < other.id {
    ((one.id, other.id), (one.answer.revision, other.answer.revision))
  } else {
    ((other.id, one.id), (other.answer.revision, one.answer.revision))
  }
}

fn settled_by(db: State, one: SavedAnswer, other: SavedAnswer) -> Signed? {
  (ids, revisions) = agreement_key(one, other)
  agreement = try db.agreements.get(ids)
  if agreement.revisions == revisions { agreement.signed } else { none }
}

fn is_flagged(db: State, one: SavedAnswer, other: SavedAnswer) -> Bool {
  claim if one.is_in(db) and other.is_in(db) { result == needs_flag(db, one.id, other.id) }

  overlap(one, other) and settled_by(db, one, other) is none
}

// If one car could be sent both answers about one part, they're flagged, unless an expert has read
// them both as they are now. If either has no part, that goes for two about one assembly.
pub proof fn no_contradiction_goes_unflagged(
  db: State,
  one: SavedAnswer,
  other: SavedAnswer,
  car: Stamps,
) {
  require one.id < other.id and not one.answer.is_withdrawn and not other.answer.is_withdrawn

  spec (a, b) = (one.answer.advice, other.answer.advice)
  spec is_agreed = db.agreements.row((one.id, other.id))?.revisions
    == some((one.answer.revision, other.answer.revision))
  spec both_fit = matching.fits(a.scope, car) and matching.fits(b.scope, car)
  spec (x, y) = (one.answer.part_id, other.answer.part_id)
  spec may_contradict = if x is none or y is none {
    a.scope.assembly == b.scope.assembly
  } else {
    x == y
  }

  claim if a.topic == b.topic and may_contradict and both_fit {
    is_flagged(db, one, other) == not is_agreed and is_flagged(db, other, one) == not is_agreed
  }
}

// `shelf` has the answer's topic. A list of answers reads that once, and not for each of them.
pub fn has_flag(db: State, saved: SavedAnswer, shelf: [SavedAnswer]) -> Bool {
  claim if saved.is_in(db) and answers.is_shelf(db, saved.answer.advice.topic, shelf) {
    result == any other_id: Text { needs_flag(db, saved.id, other_id) }
  }

  shelf.any(other => is_flagged(db, saved, other))
}

fn shown(db: State, one: SavedAnswer, other: SavedAnswer) -> Overlap? {
  if not overlap(one, other) { return none }
  Overlap {
    one: answers.shown(db, one),
    other: answers.shown(db, other),
    shared: matching.shared_numbers(one.answer.advice.scope, other.answer.advice.scope),
    settled: settled_by(db, one, other).map(signed => answers.signature(db, signed)),
  }
}

export query of_answer(_user: User, db: State, id: Text) -> List<Overlap> {
  claim if succeeds {
    every other_id: Text {
      needs_flag(db, id, other_id)
        == any overlap in result { overlap.other.id == other_id and overlap.settled is none }
    }
  }

  saved = answers.find(db, id)
  answers.on_shelf(db, saved.answer.advice.topic).filter_map(other => shown(db, saved, other))
}

export query flagged(user: User, db: State) -> Flagged {
  claim succeeds == (user.role == Role.expert.rank())
  claim if succeeds { result.is_sound(db) }
  claim if succeeds {
    every one_id: Text, other_id: Text {
      if needs_flag(db, one_id, other_id) { result.covers(one_id, other_id) }
    }
  }

  access.experts_only(user)
  var found = Flagged { first: [], count: 0 }
  shelves = Topic.all.map(topic => answers.on_shelf(db, topic))
  for done, shelf in shelves {
    invariant every i in 0..done { found.covers_all(db, shelves[i]) }

    found.add_shelf(db, shelf)
  }

  found
}

fn Flagged.add_shelf(edit self, db: State, shelf: [SavedAnswer]) {
  proved require @is_sound(db) and every saved in shelf { saved.is_in(db) }
  claim @is_sound(db) and @keeps(old self) and @covers_all(db, shelf)

  for i, one in shelf {
    invariant every a in 0..i {
      every b in a + 1..shelf.size { @covers_pair(db, shelf[a], shelf[b]) }
    }

    spec so_far = self
    for j in i + 1..shelf.size {
      invariant @is_sound(db) and @keeps(so_far)
      invariant every b in i + 1..j { @covers_pair(db, one, shelf[b]) }

      @add_pair(db, one, shelf[j])
    }
  }
}

fn Flagged.add_pair(edit self, db: State, one: SavedAnswer, other: SavedAnswer) {
  proved require @is_sound(db) and one.is_in(db) and other.is_in(db)
  claim @is_sound(db) and @keeps(old self) and @covers_pair(db, one, other)

  if not is_flagged(db, one, other) { return }
  @count += 1
  if @count <= most_shown and shown(db, one, other) is some(pair) { @first.push(pair) }
}

// Only pairs that need a flag are listed, and the list is only cut short once it's full.
spec fn Flagged.is_sound(self, db: State) -> Bool {
  @first.size == min(@count, most_shown)
    and every pair in @first { needs_flag(db, pair.one.id, pair.other.id) }
}

// The pair is listed, either way round, unless there are too many to list.
spec fn Flagged.covers(self, one_id: Str, other_id: Str) -> Bool {
  @count > most_shown or any pair in @first {
    (pair.one.id == one_id and pair.other.id == other_id)
      or (pair.one.id == other_id and pair.other.id == one_id)
  }
}

spec fn Flagged.covers_pair(self, db: State, one: SavedAnswer, other: SavedAnswer) -> Bool {
  not needs_flag(db, one.id, other.id) or @covers(one.id, other.id)
}

spec fn Flagged.covers_all(self, db: State, shelf: [SavedAnswer]) -> Bool {
  every one in shelf {
    every other in shelf { @covers_pair(db, one, other) }
  }
}

spec fn Flagged.keeps(self, earlier: Flagged) -> Bool {
  every one_id: Text, other_id: Text {
    if earlier.covers(one_id, other_id) { @covers(one_id, other_id) }
  }
}

// Says that both answers are right. Filing leaves their revisions alone, so that word outlasts it.
export mutation settle(user: User, edit db: State, edit tx: Tx, seen: Seen<Pair>) {
  access.experts_only(user)
  (one, other) = (answers.find(db, seen.value.one.id), answers.find(db, seen.value.other.id))
  seen.check_unchanged(Pair { one: one.version(), other: other.version() })
  if not overlap(one, other) { fail calls.invalid("Those answers don't overlap.") }
  (ids, revisions) = agreement_key(one, other)
  db.agreements.put(ids, Agreement { revisions, signed: state.signed(tx) })
}
