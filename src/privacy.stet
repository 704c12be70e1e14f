// Proofs that a car's numbers stay with its owner and the experts. Nothing calls this code. Each
// `pub` function does something twice, with a secret changed in between, and is proved to find no
// difference. Add each new query that takes the State. One function for them all is too slow to
// prove.
import extra/data_table
import server/backend { User }
import server/private_rows { Private }
import server/store
import ../share/topics { Topic }
import ./access
import ./account
import ./advice
import ./answers
import ./cars
import ./desk
import ./fitting_cars
import ./library
import ./offers
import ./overlaps
import ./parts
import ./register
import ./reviews
import ./roles { Role }
import ./series
import ./state {
  Car, CarIndexes, Post, PostIndexes, Question, QuestionIndexes, ReportCard, ReportIndexes, State,
  Status,
}
import ./threads

// Someone who is asking, and what else one car might have been.
pub data Guess { car_id: Text, car: Car }

// The State as it would be if the guess were right. Returns none if the user may tell the two
// apart: they own the car, they're an expert, or the list of the club's cars gives a different
// glimpse.
fn if_right(db: State, user: User, guess: Guess) -> State? {
  stored = try db.cars.get(guess.car_id)

  // This doesn't ask `access.open`, or a slip there would change the rule along with the code.
  if user.id == stored.owner or user.role == Role.expert.rank() { return none }
  guessed = Private(stored.owner, guess.car)
  if access.glimpse(guessed) != access.glimpse(stored) { return none }
  var other = copy db
  other.cars.put(guess.car_id, guessed)
  other
}

type Outcome<T, E> = replied(T) | refused(E)

fn outcome<T, E>(db: State, ask: fn(State) -> T fails E) -> Outcome<T, E> {
  :replied(ask(db) catch refusal { return :refused(refusal) })
}

// A refusal can give a secret away too, so those are compared as well.
fn agree<T, E>(one: State, other: State, ask: fn(State) -> T fails E) -> ProofOnly<Bool> {
  (first, second) = (outcome(one, ask), outcome(other, ask))
  proof_only(identical(first, second))
}

// ## Queries that read cars

pub fn a_cars_page_tells_nothing(db: State, user: User, guess: Guess, id: Text) -> ProofOnly<Bool>
    fails nothing {
  claim result

  other = if_right(db, user, guess) else return proof_only(true)
  agree(db, other, it => cars.one(user, it, id))
}

pub fn advice_tells_nothing(
  db: State,
  user: User,
  guess: Guess,
  id: Text,
  topic: Topic?,
) -> ProofOnly<Bool> fails nothing {
  claim result

  other = if_right(db, user, guess) else return proof_only(true)
  agree(db, other, it => advice.for_car(user, it, id, topic))
}

pub fn a_thread_tells_nothing(db: State, user: User, guess: Guess, id: Text) -> ProofOnly<Bool>
    fails nothing {
  claim result

  other = if_right(db, user, guess) else return proof_only(true)
  agree(db, other, it => threads.one(user, it, id))
}

pub fn own_questions_tell_nothing(db: State, user: User, guess: Guess) -> ProofOnly<Bool>
    fails nothing {
  claim result

  other = if_right(db, user, guess) else return proof_only(true)
  agree(db, other, it => threads.mine(user, it))
}

pub fn own_cars_tell_nothing(
  db: State,
  user: User,
  guess: Guess,
  answer_id: Text?,
) -> ProofOnly<Bool> fails nothing {
  claim result

  other = if_right(db, user, guess) else return proof_only(true)
  ids = db.cars.all_with_key(it => it.owner, user.id).keys()
  other_ids = other.cars.all_with_key(it => it.owner, user.id).keys()
  proof same_members_sorted(ids, other_ids, (a, b) => a < b)
  prove identical(access.own_cars(db, user), access.own_cars(other, user))
  if answer_id is some(id) { return agree(db, other, it => advice.verdicts(user, it, id)) }
  agree(db, other, it => cars.mine(user, it))
}

pub fn the_register_tells_nothing(db: State, user: User, guess: Guess) -> ProofOnly<Bool>
    fails nothing {
  claim result

  other = if_right(db, user, guess) else return proof_only(true)
  (ids, other_ids) = (db.cars.all().keys(), other.cars.all().keys())
  proof same_members_sorted(ids, other_ids, (a, b) => a < b)
  proof same_results_of_both(
    ids,
    id => register.row(db, user, id, try db.cars.get(id)),
    id => register.row(other, user, id, try other.cars.get(id)),
  )

  agree(db, other, it => register.list(user, it))
}

pub fn the_cars_that_fit_tell_nothing(
  db: State,
  user: User,
  guess: Guess,
  answer_id: Text,
  is_whole: Bool,
) -> ProofOnly<Bool> fails nothing {
  claim result

  other = if_right(db, user, guess) else return proof_only(true)
  (ids, other_ids) = (db.cars.all().keys(), other.cars.all().keys())
  proof same_members_sorted(ids, other_ids, (a, b) => a < b)
  if db.answers.get(answer_id) is some(answer) {
    scope = answer.advice.scope
    proof same_results_of_both(
      ids,
      id => fitting_cars.line(db, user, scope, id),
      id => fitting_cars.line(other, user, scope, id),
    )
  }

  agree(db, other, it => fitting_cars.of_answer(user, it, answer_id, is_whole))
}

proof fn same_results_of_both<T: Exact, U: Exact>(items: [T], f: fn(T) -> U?, g: fn(T) -> U?) {
  require every item in items { identical(f(item), g(item)) }
  claim identical(items.filter_map(f), items.filter_map(g))

  if items.size > 0 { same_results_of_both(items[..items.size - 1], f, g) }
}

// ## The other queries

pub type LibraryQuery =
  | me
  | series
  | parts
  | answer(id: Text)
  | overlaps_of(answer_id: Text)
  | search(data_table.Query)
  | shelf(Topic)

pub fn the_library_tells_nothing(
  db: State,
  user: User,
  guess: Guess,
  query: LibraryQuery,
) -> ProofOnly<Bool> fails nothing {
  claim result

  other = if_right(db, user, guess) else return proof_only(true)
  match query {
    :me => agree(db, other, it => account.me(user, it))
    :series => agree(db, other, it => series.list(user, it))
    :parts => agree(db, other, it => parts.list(user, it))
    :answer(id) => agree(db, other, it => answers.one(user, it, id))
    :overlaps_of(id) => agree(db, other, it => overlaps.of_answer(user, it, id))
    :search(wanted) => agree(db, other, it => library.search(user, it, wanted))
    :shelf(topic) => agree(db, other, it => library.shelf(user, it, topic))
  }
}

pub fn the_badges_tell_nothing(db: State, user: User, guess: Guess) -> ProofOnly<Bool>
    fails nothing {
  claim result

  other = if_right(db, user, guess) else return proof_only(true)
  agree(db, other, it => desk.to_do(user, it))
}

// The access test can't judge a reply that's only counts, so this covers other people's questions
// and reports too. The two States may differ in anything but the user's own questions.
pub fn the_badges_only_count_ones_own(db: State, other: State, user: User) -> ProofOnly<Bool>
    fails nothing {
  proved require every id: Text {
    if db.questions.row(id)?.owner == user.id or other.questions.row(id)?.owner == user.id {
      identical(db.questions.row(id), other.questions.row(id))
    }
  }

  claim result

  if user.role == Role.expert.rank() { return proof_only(true) }
  ids = db.questions.all_with_key(it => it.asker, user.id).keys()
  other_ids = other.questions.all_with_key(it => it.asker, user.id).keys()
  proof same_members_sorted(ids, other_ids, (a, b) => a < b)
  prove identical(access.own_questions(db, user), access.own_questions(other, user))
  agree(db, other, it => desk.to_do(user, it))
}

pub type ExpertsQuery =
  | queue(Status)
  | offers(question_id: Text)
  | series_to_write_for
  | flagged
  | record_of(answer_id: Text)
  | unreviewed(page: Int)

// Whatever is saved, anyone else gets the same reply to these.
pub fn the_desk_tells_nothing(
  db: State,
  other: State,
  user: User,
  query: ExpertsQuery,
) -> ProofOnly<Bool> fails nothing {
  claim result

  if user.role == Role.expert.rank() { return proof_only(true) }
  match query {
    :queue(status) => agree(db, other, it => desk.queue(user, it, status))
    :offers(id) => agree(db, other, it => offers.for_question(user, it, id))
    :series_to_write_for => agree(db, other, it => answers.series_to_write_for(user, it))
    :flagged => agree(db, other, it => overlaps.flagged(user, it))
    :record_of(id) => agree(db, other, it => reviews.record_of(user, it, id))
    :unreviewed(page) => agree(db, other, it => reviews.unreviewed(user, it, page))
  }
}

// ## Indexes

// Any query or mutation can search an index without opening a row, so a number that got into one
// could be found by trying. These say all that a private row's index keys may depend on.

pub fn a_car_is_indexed_by_its_owner_alone(
  keys: CarIndexes,
  id: Text,
  owner_id: Str,
  one: Car,
  other: Car,
) -> ProofOnly<Bool> {
  claim result

  keys_agree(keys, id, Private(owner_id, one), Private(owner_id, other))
}

pub fn a_question_isnt_indexed_by_its_words(
  keys: QuestionIndexes,
  id: Text,
  owner_id: Str,
  one: Question,
  other: Question,
) -> ProofOnly<Bool> {
  claim result

  alike = Question { ..other, car_id: one.car_id, status: one.status, solved_by: one.solved_by }
  keys_agree(keys, id, Private(owner_id, one), Private(owner_id, alike))
}

pub fn a_post_is_only_indexed_by_its_asker_and_the_answer_it_sends(
  keys: PostIndexes,
  key: (Text, Text),
  owner_id: Str,
  one: Post,
  other: Post,
) -> ProofOnly<Bool> {
  claim result

  if answer_sent_by(one) != answer_sent_by(other) { return proof_only(true) }
  keys_agree(keys, key, Private(owner_id, one), Private(owner_id, other))
}

pub fn a_card_is_only_indexed_by_its_review(
  keys: ReportIndexes,
  key: (Text, Text),
  owner_id: Str,
  one: ReportCard,
  other: ReportCard,
) -> ProofOnly<Bool> {
  claim result

  alike = ReportCard { ..other, reviewed: one.reviewed }
  keys_agree(keys, key, Private(owner_id, one), Private(owner_id, alike))
}

fn answer_sent_by(post: Post) -> Text? {
  if post.event is :answer(sent) { sent.answer_id } else { none }
}

fn keys_agree<K: store.SavedKey, V: Copy + Owned, I: store.Indexes<K, V> + Copy>(
  keys: I,
  key: K,
  one: V,
  other: V,
) -> ProofOnly<Bool> {
  var for_one = copy keys, for_other = copy keys
  for_one.add_keys(key, one)
  for_other.add_keys(key, other)
  proof_only(identical(for_one, for_other))
}
