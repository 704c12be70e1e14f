// What the server saves. rules.stet has the rules that every change to it has to follow.
part allowances, loop_facts, rules, saved_facts

import time
import unicode
import server/members
import server/private_rows { Private }
import server/saved_state { Tx }
import server/store
import ../share/no_part
import ../share/matching { Scope }
import ../share/serials { Assembly, Stamp, Stamps }
import ../share/topics { Topic }
import ./roles { Role }

// A form shows the message that follows each `where`.
pub type UserName = Text
  where not it.is_blank() and it.char_count() <= 100, "Enter a name of up to 100 characters."

// Who did something, and when.
pub data Signed { by: Text, at: Moment }

pub fn signed(tx: Tx) -> Signed { Signed { by: tx.user_id, at: tx.now } }

// ## Number series

pub type Prefix = Text where it.char_count() <= 16, "Keep the prefix to 16 characters."

pub type SeriesName = Text
  where not it.is_blank() and it.char_count() <= 60, "Enter a name of up to 60 characters."

// One run of numbers that a factory stamped on one kind of assembly.
pub data Series { assembly: Assembly, name: SeriesName, prefix: Prefix }

// ## Parts

pub type PartName = SeriesName

// What some of a topic's answers are about, such as the coil under Ignition.
pub data Part { topic: Topic, name: PartName }

// ## Cars

pub type Model = Text
  where not it.is_blank() and it.char_count() <= 80, "Enter the model, in up to 80 characters."

pub type Year = Int where 1885 <= it <= 2100, "Enter a year with four digits, such as 1934."
pub type Nickname = Text where it.char_count() <= 40, "Keep the name to 40 characters."

// If a car `is_listed`, the whole club can see this, and its numbers in part.
pub data Description {
  model: Model,
  year: Year? = none,
  nickname: Nickname = "",
  is_listed: Bool = false,
}

pub data Swap { assembly: Assembly, removed: Stamp, date: time.Date? }

// `swaps` has the oldest first.
pub data Car { description: Description, stamps: Stamps, swaps: List<Swap> = [] }

pub data CarIndexes { owner: store.Index<Text> }

pub CarIndexes is store.Indexes<Text, Private<Car>> {
  fn add_keys(edit self, _id: Text, car: Private<Car>) { @owner.add(car.owner) }
}

// ## Answers

pub type Title = Text
  where not it.is_blank() and it.char_count() <= 120, "Enter a summary of up to 120 characters."

pub type Body = Text
  where not it.is_blank() and it.char_count() <= 6_000,
    "Enter some text, of up to 6,000 characters."

pub data Advice { topic: Topic, title: Title, body: Body, scope: Scope }

// `revision` goes up with each change to the advice. The part is kept apart from that, since filing
// isn't a revision.
pub data Answer {
  advice: Advice,
  written: Signed,
  revised: Signed? = none,
  revision: Int = 1,
  is_withdrawn: Bool = false,
  part_id: Text? = none,
}

// Only `part` has the withdrawn answers too.
pub data AnswerIndexes { part: store.Index<Text>, topic: store.Index<Text> }

pub AnswerIndexes is store.Indexes<Text, Answer> {
  fn add_keys(edit self, _id: Text, answer: Answer) {
    if answer.part_id is some(part_id) { @part.add(part_id) }
    if answer.is_withdrawn { return }
    @topic.add(answer.advice.topic.name)
  }
}

// An expert's word that two overlapping answers were both right, at these revisions.
pub data Agreement { revisions: (Int, Int), signed: Signed }

// ## Questions

// A question is `waiting` for an expert, or has been `replied` to and is with its asker.
pub type Status = waiting | replied | closed

// `since` is when it got its status.
pub data Question {
  car_id: Text,
  topic: Topic,
  title: Title,
  details: Body,
  asked_at: Moment,
  status: Status = :waiting,
  since: Moment,
  solved_by: Text? = none,  // an answer's id, if the asker named one when they closed it
}

pub data QuestionIndexes {
  asker: store.Index<Text>,
  car: store.Index<Text>,
  status: store.Index<Text>,
  solved_by: store.Index<Text>,
}

pub QuestionIndexes is store.Indexes<Text, Private<Question>> {
  fn add_keys(edit self, _id: Text, question: Private<Question>) {
    @asker.add(question.owner)
    @car.add(question.read_for_index(@car).car_id)
    @status.add(question.read_for_index(@status).status.name)
    if question.read_for_index(@solved_by).solved_by is some(answer_id) {
      @solved_by.add(answer_id)
    }
  }
}

// An answer that was sent, and its revision at the time.
pub data Sent { answer_id: Text, revision: Int }

pub data Misfit { answer_id: Text, reason: Body }

pub type Event =
  | message(Body)
  | answer(Sent)
  | misfit(Misfit)
  | renumbered(Assembly)
  | moved(Topic)
  | closed
  | reopened

pub Event is store.Row { moved as "refiled" }

// One thing that happened to a question after it was asked.
pub data Post { signed: Signed, event: Event }

pub data PostIndexes {
  asker: store.Index<Text>,
  answer: store.Index<Text>,  // by the answer that was sent
}

pub PostIndexes is store.Indexes<(Text, Text), Private<Post>> {
  fn add_keys(edit self, _key: (Text, Text), post: Private<Post>) {
    @asker.add(post.owner)
    if post.read_for_index(@answer).event is :answer(sent) { @answer.add(sent.answer_id) }
  }
}

// ## Reports

// An asker's word that an answer didn't fit, and their number at the time.
pub data Report { reason: Body, assembly: Assembly, stamp: Stamp, at: Moment }

// The reports of one answer in one question, which an expert deals with together. They have the
// oldest first, and start afresh once they've been `reviewed`. `revision` is the answer's at the
// latest one. `sequence` goes up with each report, since two may be alike in all else.
pub data ReportCard {
  reports: List<Report>,
  revision: Int,
  reviewed: Signed? = none,
  sequence: Int = 1,
} where reports.size > 0

pub fn ReportCard.latest(self) -> read Report { @reports[@reports.size - 1] }

pub ReportCard is store.Row {
  version = 2

  fn upgrade(take old: ReportCardV1) -> ReportCard {
    latest = Report { reason: old.reason, assembly: old.assembly, stamp: old.stamp, at: old.at }
    ReportCard {
      reports: old.earlier + [latest],
      revision: old.revision,
      reviewed: old.reviewed,
      sequence: old.sequence,
    }
  }
}

// A card as earlier releases saved it. Keep this while any data or backup may have one.
data ReportCardV1 {
  reason: Body,
  assembly: Assembly,
  stamp: Stamp,
  revision: Int,
  at: Moment,
  reviewed: Signed? = none,
  earlier: List<Report> = [],
  sequence: Int = 1,
}

pub ReportCardV1 is store.Row

pub data ReportIndexes { unreviewed: store.Index<Text> }  // by answer

pub ReportIndexes is store.Indexes<(Text, Text), Private<ReportCard>> {
  fn add_keys(edit self, key: (Text, Text), card: Private<ReportCard>) {
    if card.read_for_index(@unreviewed).reviewed is none { @unreviewed.add(key.1) }
  }
}

// ## The tables

// A Private row belongs to a car's owner, and only access.stet can look inside one.
pub type State {
  pub names: store.Table<Text, UserName> = store.Table(),  // by user id
  pub series: store.Table<Text, Series> = store.Table(),
  pub parts: store.Table<Text, Part> = store.Table(),
  pub cars: store.Table<Text, Private<Car>, store.InMemory, CarIndexes> = store.Table(),
  pub answers: store.Table<Text, Answer, store.InMemory, AnswerIndexes> = store.Table(),
  pub agreements: store.Table<(Text, Text), Agreement> = store.Table(),  // by the answers' ids
  pub questions: store.Table<Text, Private<Question>, store.InMemory, QuestionIndexes> =
    store.Table(),

  // By question and id.
  pub posts: store.Table<(Text, Text), Private<Post>, store.InMemory, PostIndexes> = store.Table(),

  // By question and answer.
  pub report_cards: store.Table<(Text, Text), Private<ReportCard>, store.InMemory, ReportIndexes> =
    store.Table(),

  // The ids of the disabled accounts. This is a copy, since a query that takes the State can't read
  // the accounts.
  pub disabled: store.Table<Text, ()> = store.Table(),
}

pub State is store.Tables { report_cards as "reports" }

pub fn State.is_series_of(self, series_id: Str, assembly: Assembly) -> Bool {
  @series.get(series_id)?.assembly == assembly
}

// An answer may always have no part.
pub fn State.may_file_under(self, part_id: Text?, topic: Topic) -> Bool {
  id = part_id else return true
  @parts.get(id)?.topic == topic
}

pub const database = saved_state.Database<State>.new()

// Users sign in with an email address that they've shown is theirs. Their session is in a cookie.
pub const store_options: saved_state.Options = saved_state.Options {
  members: members.Options {
    token_transport: :cookie,
    names: :confirmed_emails,
    top_role: Role.admin.rank(),  // so that an admin who leaves can be removed by another
  },
}
