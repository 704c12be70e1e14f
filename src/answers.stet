// The experts' answers. Each says which numbers it holds for, and nothing about who asked.
import calls { Edit, Seen }
import server/backend { Tx, User }
import ../share/matching { Scope }
import ../share/serials { Range }
import ../share/topics { Topic }
import ./access
import ./account
import ./discretion
import ./notices
import ./parts { ListedPart }
import ./series { ListedSeries }
import ./state { Advice, Answer, Body, Signed, State, Title }
import ./stranding

// What an expert fills in. The series says which assembly it's for.
pub data Writing {
  topic: Topic,
  title: Title,
  body: Body,
  series_id: Text,
  range: Range,
  part_id: Text? = none,
}

// An answer as someone saw it when they decided to act on it.
pub data Version { id: Text, revision: Int, is_withdrawn: Bool }

pub data Signature { name: Text, at: Moment }

pub data ShownAnswer {
  key id: Text,
  version: Version,
  writing: Writing,
  series: ListedSeries,
  part: ListedPart?,
  written: Signature,
  revised: Signature?,
}

// An answer and the id that it's saved under.
pub data SavedAnswer { id: Text, answer: Answer }

pub spec fn SavedAnswer.is_in(self, db: State) -> Bool { db.answers.row(@id) == @answer }

pub fn SavedAnswer.version(self) -> Version {
  Version { id: @id, revision: @answer.revision, is_withdrawn: @answer.is_withdrawn }
}

fn writing_of(answer: Answer) -> Writing {
  Advice { topic, title, body, scope } = answer.advice
  Writing {
    topic,
    title,
    body,
    series_id: scope.series_id,
    range: scope.range,
    part_id: answer.part_id,
  }
}

pub fn signature(db: State, signed: Signed) -> Signature {
  Signature { name: account.name_of(db, signed.by), at: signed.at }
}

pub fn shown(db: State, saved: SavedAnswer) -> ShownAnswer {
  answer = saved.answer
  ShownAnswer {
    id: saved.id,
    version: saved.version(),
    writing: writing_of(answer),
    series: series.find(db, answer.advice.scope.series_id),
    part: parts.named_by(db, answer),
    written: signature(db, answer.written),
    revised: answer.revised.map(signed => signature(db, signed)),
  }
}

// What's shown under an answer's id is that answer's own advice, with its own series, range and
// part.
pub spec fn is_as_saved(db: State, answer: ShownAnswer) -> Bool {
  db.answers.row(answer.id) is some(saved)
    and answer.version
      == Version { id: answer.id, revision: saved.revision, is_withdrawn: saved.is_withdrawn }
    and answer.writing.topic == saved.advice.topic
    and answer.writing.title == saved.advice.title
    and answer.writing.body == saved.advice.body
    and answer.writing.range == saved.advice.scope.range
    and answer.series.id == saved.advice.scope.series_id
    and answer.part?.id == saved.part_id
}

// Every member may read every answer.
pub fn find(db: State, id: Str) -> SavedAnswer {
  answer = db.answers.get(id) else fail calls.not_found("There's no such answer in the library.")
  SavedAnswer { id, answer }
}

// The current answers on one topic, by series and then oldest first.
pub fn on_shelf(db: State, topic: Topic) -> List<SavedAnswer> {
  claim is_shelf(db, topic, result)

  rows = db.answers.all_with_key(it => it.topic, topic.name).to_list()
  by_age = rows.map(((id, answer)) => SavedAnswer { id, answer })
  prove every id: Text {
    if db.answers.row(id) is some(answer)
        and not answer.is_withdrawn
        and answer.advice.topic == topic {
      rows.has((id, answer)) and by_age.has(SavedAnswer { id, answer })
    }
  }

  by_age.sorted_by(saved => saved.answer.advice.scope.series_id[..])
}

// It has only saved answers, and all the current ones on this topic.
pub spec fn is_shelf(db: State, topic: Topic, shelf: [SavedAnswer]) -> Bool {
  (every saved in shelf { saved.is_in(db) }) and every id: Text {
    if db.answers.row(id) is some(answer)
        and not answer.is_withdrawn
        and answer.advice.topic == topic {
      shelf.has(SavedAnswer { id, answer })
    }
  }
}

// The saved answer, provided that it's still as the screen showed it.
pub fn as_seen(db: State, seen: Seen<Version>) -> SavedAnswer {
  saved = find(db, seen.value.id)
  seen.check_unchanged(saved.version())
  saved
}

fn advice_from(db: State, writing: Writing) -> Advice {
  Writing { topic, title, body, series_id, range, part_id } = writing
  assembly = db.series.get(series_id)?.assembly else fail calls.invalid(
    "Choose the assembly and series that this holds for.",
    field: "series_id",
  )

  advice = Advice { topic, title, body, scope: Scope { assembly, series_id, range } }
  parts.check_choice(db, part_id, advice)
  advice
}

export query one(_user: User, db: State, id: Text) -> ShownAnswer { shown(db, find(db, id)) }

// A form for an answer asks for this, so that anyone else is refused before they've typed it.
export query series_to_write_for(user: User, db: State) -> List<ListedSeries> {
  access.experts_only(user)
  series.list(user, db)
}

export mutation write(user: User, edit db: State, edit tx: Tx, writing: Writing) -> Text {
  access.experts_only(user)
  id = tx.new_id()
  advice = advice_from(db, writing)
  db.answers.insert(id, Answer { advice, written: state.signed(tx), part_id: writing.part_id })
  id
}

// Any expert may revise any answer, since the library outlasts its volunteers.
export mutation revise(
  user: User,
  edit db: State,
  edit tx: Tx,
  id: Text,
  change: Edit<Writing>,
) -> Writing {
  // A save that leaves the advice as it was can only file the answer, and mails nobody.
  claim if succeeds and db.answers.row(id)?.advice == (old db).answers.row(id)?.advice {
    state.is_only_filed(old db, db) and notices.tell_of_change never called
  }

  claim if succeeds {
    every question_id: Text {
      if (old db).was_sent(question_id, id) {
        not state.gives_number_away(old db, db, id, question_id)
      }
    }
  }

  access.experts_only(user)
  saved = find(db, id)
  was = writing_of(saved.answer)
  writing = change.over(was)
  advice = advice_from(db, writing)
  discretion.check_revision(db, user, id, was, writing)
  reworded = with_advice(saved.answer, advice, state.signed(tx))
  save_change(edit db, edit tx, user, saved, Answer { ..reworded, part_id: writing.part_id })
  writing
}

// Members are told of each revision, so saving the advice as it was mustn't make one.
fn with_advice(answer: Answer, advice: Advice, reviser: Signed) -> Answer {
  if advice == answer.advice { return answer }
  Answer { ..answer, advice, revision: answer.revision + 1, revised: reviser }
}

// An answer is never deleted, since the members who were sent it need to hear that it was wrong.
export mutation set_withdrawn(
  user: User,
  edit db: State,
  edit tx: Tx,
  seen: Seen<Version>,
  is_withdrawn: Bool,
) {
  access.experts_only(user)
  saved = as_seen(db, seen)
  save_change(edit db, edit tx, user, saved, Answer { ..saved.answer, is_withdrawn })
}

// A change that's no news to those who were sent the answer can't strand them either.
fn save_change(edit db: State, edit tx: Tx, user: User, was: SavedAnswer, now: Answer) {
  if now == was.answer { return }
  db.answers.put(was.id, now)
  news = notices.news_of_change(was.answer, now) else return
  stranding.send_back(edit db, user, tx.now, was)
  notices.tell_of_change(db, edit tx, was.id, news)
}
