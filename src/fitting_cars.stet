// The club's cars that an answer fits, as far as the reader can tell from the list of them. Going
// by a masked car's true number would give its hidden digits away, one range or one neighbor at a
// time.
import unicode
import server/backend { User }
import ../share/matching { Scope }
import ./access
import ./account
import ./alphabetical
import ./answers
import ./register
import ./roles { Role }
import ./state { Description, State }

// `serial` is that of the assembly that the answer names.
pub data FittingCar { key id: Text, car: Description, owner: Text, serial: Text, is_open: Bool }

// `count` includes the cars that `rows` has no room for.
pub data FittingCars { rows: List<FittingCar>, count: Int }

const first_shown = 20

// Whether a car belongs in this user's list. This spells the rule out without access.stet or the
// mask, so that a slip in one of them is noticed.
spec fn belongs(db: State, user: User, scope: Scope, id: Str) -> Bool {
  car = db.saved_car(id) else return false
  if not matching.fits(scope, car.stamps) { return false }
  if db.cars.row(id)?.owner == user.id or user.role == Role.expert.rank() { return true }
  number = car.stamps.on(scope.assembly).number else return false
  thousand = number - number % 1000
  car.description.is_listed
    and scope.range.first <= thousand
    and thousand + 999 <= (scope.range.last else thousand + 999)
}

// A withdrawn answer has no list.
export query of_answer(user: User, db: State, answer_id: Text, is_whole: Bool) -> FittingCars? {
  spec saved = db.answers.row(answer_id)
  claim succeeds == (saved is not none)
  claim if succeeds { (result is none) == (saved?.is_withdrawn == true) }

  // Nobody is sent to the owner of a car that the answer doesn't fit.
  claim if succeeds and result is some(found) and saved is some(it) {
    every row in found.rows { db.has_advice(answer_id, it.advice.topic, row.id) }
  }

  claim if succeeds and result is some(found) and saved is some(it) {
    found.count == db.cars.all().keys().count(id => belongs(db, user, it.advice.scope, id))
      and found.rows.size == if is_whole { found.count } else { min(found.count, 20) }
  }

  claim if succeeds and is_whole and result is some(found) and saved is some(it) {
    every id: Text {
      (any row in found.rows { row.id == id }) == belongs(db, user, it.advice.scope, id)
    }
  }

  answer = answers.find(db, answer_id).answer
  if answer.is_withdrawn { return none }
  scope = answer.advice.scope
  lines = db.cars.all().keys().filter_map(id => line(db, user, scope, id))
  var rows = in_order(lines)
  if not is_whole { rows.truncate(first_shown) }
  FittingCars { rows, count: lines.size }
}

// `number` is the lowest that the reader knows the car could have.
pub data Line { number: Int, row: FittingCar }

// `name_key` keeps two owners apart if their names only differ in their accents. The sort is
// stable, and the lines come in the order that their cars were added.
fn in_order(lines: List<Line>) -> List<FittingCar> {
  claim result.size == lines.size
  claim every row in result {
    any it in lines { it.row == row }
  }

  claim every it in lines { result.has(it.row) }

  sorted = lines.sorted_by(it => {
    (it.number, alphabetical.sort_key(it.row.owner), unicode.name_key(it.row.owner))
  })

  sorted.map(it => copy it.row)
}

// The whole club's cars may not fit in one request's memory, so this opens them one at a time.
pub fn line(db: State, user: User, scope: Scope, id: Str) -> Line? {
  claim (result is not none) == belongs(db, user, scope, id)
  claim if result is some(found) { found.row.id == id }

  stored = try db.cars.get(id)
  (car, serial, is_open) = if access.open(user, stored) is some(found) {
    if not matching.fits(scope, found.stamps) { return none }
    (found.description, register.in_full(db, found.stamps.on(scope.assembly)), true)
  } else {
    glimpse = try access.glimpse(stored)
    masked = glimpse.on(scope.assembly)
    if not matching.surely_fits(scope, masked) { return none }
    (glimpse.description, register.masked(db, masked), false)
  }

  owner = account.name_of(db, stored.owner)
  Line {
    number: try serial.lowest,
    row: FittingCar { id, car, owner, serial: serial.text, is_open },
  }
}
