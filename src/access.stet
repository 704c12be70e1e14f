// Who may see and do what. Queries and mutations get their rows from these functions, and don't
// test the user themselves.
import calls
import server/backend { User }
import server/private_rows { Private }
import ../share/masking { Masked, mask }
import ../share/serials { Assembly, Stamp, Stamps }
import ./roles { Role }
import ./state { Car, Description, Post, Question, Report, ReportCard, State, Status }

pub fn is_expert(user: User) -> Bool { roles.is_expert(user.role) }

pub fn experts_only(user: User) {
  if not is_expert(user) { fail calls.forbidden("Only the club's experts can do that.") }
}

// Looks inside a private row, which only its owner and the experts may do.
pub fn open<T>(user: User, stored: Private<T>) -> read T? {
  from stored

  claim (result is not none) == (stored.owner == user.id or user.role == Role.expert.rank())

  if stored.owner != user.id and not is_expert(user) { return none }
  stored.read(private_rows.read_as(stored.owner))
}

// ## Cars

pub data OpenCar { id: Text, owner_id: Text, car: Car }

// Someone who may not see the car can't tell whether it exists.
pub fn car(db: State, user: User, id: Str) -> OpenCar {
  if db.cars.get(id) is some(stored) and open(user, stored) is some(found) {
    return OpenCar { id, owner_id: stored.owner, car: found }
  }

  fail calls.not_found("That car isn't in your garage. It may have been removed.")
}

pub fn own_car(db: State, user: User, id: Str) -> Car {
  found = car(db, user, id)
  if found.owner_id != user.id { fail calls.forbidden("Only the car's owner can do that.") }
  found.car
}

pub fn own_cars(db: State, user: User) -> List<OpenCar> {
  db.cars.all_with_key(it => it.owner, user.id).keys().map(id => car(db, user, id))
}

// What any member may see of a car that its owner has listed.
pub data Glimpse { description: Description, chassis: Masked, engine: Masked, axle: Masked }

pub fn Glimpse.on(self, assembly: Assembly) -> Masked {
  match assembly {
    :chassis => @chassis
    :engine => @engine
    :axle => @axle
  }
}

pub fn glimpse(stored: Private<Car>) -> Glimpse? {
  found = try stored.read(private_rows.read_as(stored.owner))
  if not found.description.is_listed { return none }
  Stamps { chassis, engine, axle } = found.stamps
  Glimpse {
    description: found.description,
    chassis: mask(chassis),
    engine: mask(engine),
    axle: mask(axle),
  }
}

// Two cars look the same to the club, whatever their last three digits, notes and swaps are.
pub proof fn a_glimpse_keeps_the_secret(owner_id: Str, one: Car, other: Car) {
  spec looks_alike = one.description == other.description
    and in_same_thousand(one.stamps.chassis, other.stamps.chassis)
    and in_same_thousand(one.stamps.engine, other.stamps.engine)
    and in_same_thousand(one.stamps.axle, other.stamps.axle)

  claim if looks_alike {
    glimpse(Private(owner_id, one)) == glimpse(Private(owner_id, other))
  }

  claim (glimpse(Private(owner_id, one)) is not none) == one.description.is_listed
}

spec fn in_same_thousand(one: Stamp, other: Stamp) -> Bool {
  one.series_id == other.series_id and match (one.number, other.number) {
    (some(a), some(b)) => a - a % 1000 == b - b % 1000
    (a, b) => a is none and b is none
  }
}

// ## Questions

pub data OpenQuestion { id: Text, asker_id: Text, question: Question }

pub fn question(db: State, user: User, id: Str) -> OpenQuestion {
  if db.questions.get(id) is some(stored) and open(user, stored) is some(found) {
    return OpenQuestion { id, asker_id: stored.owner, question: found }
  }

  fail calls.not_found("That question can't be found. Its car may have been removed.")
}

pub fn own_question(db: State, user: User, id: Str) -> OpenQuestion {
  found = question(db, user, id)
  if found.asker_id != user.id {
    fail calls.forbidden("Only the member who asked can do that.")
  }

  found
}

pub fn question_to_answer(db: State, user: User, id: Str) -> OpenQuestion {
  experts_only(user)
  found = question(db, user, id)
  if found.asker_id == user.id {
    fail calls.forbidden("Another expert has to answer your own question.")
  }

  found
}

pub fn own_questions(db: State, user: User) -> List<OpenQuestion> {
  db.questions.all_with_key(it => it.asker, user.id).keys().map(id => question(db, user, id))
}

// The whole club's questions may not fit in one request's memory, so open them one at a time.
pub fn question_ids_with(db: State, user: User, status: Status) -> List<Text> {
  experts_only(user)
  db.questions.all_with_key(it => it.status, status.name).keys()
}

// A question's posts with their ids, oldest first.
pub fn posts(db: State, user: User, question_id: Str) -> List<(Text, Post)> {
  claim every found in result { db.saved_post(question_id, found.0) == found.1 }
  claim if is_expert(user) {
    every id: Text {
      if db.saved_post(question_id, id) is some(post) { result.has((id, post)) }
    }
  }

  stored = db.posts.all().under(question_id).to_list()
  stored.filter_map(((key, post)) => open(user, post).map(found => (copy key.1, copy found)))
}

// ## Reports

pub data OpenReportCard { question_id: Text, answer_id: Text, asker_id: Text, card: ReportCard }

pub fn report_card(db: State, user: User, question_id: Str, answer_id: Str) -> OpenReportCard? {
  stored = try db.report_cards.get((question_id, answer_id))
  OpenReportCard { question_id, answer_id, asker_id: stored.owner, card: try open(user, stored) }
}

pub fn reports_about(db: State, user: User, car_id: Str) -> List<Report> {
  claim if is_expert(user) {
    every question_id: Text, answer_id: Text {
      if db.saved_question(question_id)?.car_id == car_id
          and db.saved_report_card(question_id, answer_id) is some(saved) {
        every report in saved.reports { result.has(report) }
      }
    }
  }

  question_ids = db.questions.all_with_key(it => it.car, car_id).keys()
  prove every id: Text {
    if db.saved_question(id)?.car_id == car_id { question_ids.has(id) }
  }

  question_ids.flat_map(id => reports_in(db, user, id))
}

fn reports_in(db: State, user: User, question_id: Str) -> List<Report> {
  claim if is_expert(user) {
    every answer_id: Text {
      if db.saved_report_card(question_id, answer_id) is some(saved) {
        every report in saved.reports { result.has(report) }
      }
    }
  }

  keys = db.report_cards.all().under(question_id).keys()
  cards = keys.filter_map(key => report_card(db, user, key.0, key.1))
  prove every answer_id: Text {
    if is_expert(user) and db.saved_report_card(question_id, answer_id) is some(saved) {
      keys.has((question_id, answer_id))
        and report_card(db, user, question_id, answer_id) is some(found)
        and found.card == saved
        and cards.has(found)
    }
  }

  cards.flat_map(found => copy found.card.reports)
}

// The ids of each waiting card's question and answer. The cards themselves may not fit in one
// request's memory.
pub fn unreviewed_keys(db: State, user: User) -> List<(Text, Text)> {
  claim succeeds == is_expert(user)
  claim if succeeds {
    every key: (Text, Text) { result.has(key) == db.is_in_review(key.0, key.1) }
  }

  experts_only(user)
  db.report_cards.all_by(it => it.unreviewed).keys()
}

// When a card's oldest report was made. This doesn't copy their text.
pub fn first_reported(db: State, user: User, key: (Text, Text)) -> Moment? {
  try db.report_cards.read(key, stored => open(user, stored).map(card => card.reports[0].at))
}
