// The club's cars that an answer fits, as far as the reader can tell from the list of them. Going
// by a masked car's true number would give its hidden digits away, one range or one neighbor at a
// time.
import unicode
import extra/text_order
import server/backend { User }
import server/private_rows { Private }
import ../share/matching { Scope }
import ./access
import ./answers
import ./register
import ./state { Car, Description, State }

// `serial` is that of the assembly that the answer names.
pub data FittingCar { key id: Text, car: Description, owner: Text, serial: Text, is_open: Bool }

// `count` includes the cars that `rows` has no room for.
pub data FittingCars { rows: List<FittingCar>, count: Int }

const first_shown = 20

// A withdrawn answer has no list.
export query of_answer(user: User, db: State, answer_id: Text, is_whole: Bool) -> FittingCars? {
  answer = answers.find(db, answer_id).answer
  if answer.is_withdrawn { return none }
  scope = answer.advice.scope

  // The sort is stable, and the ids are in the order that the cars were added.
  lines = db.cars.all().keys().filter_map(id => line(db, user, scope, id))
  var rows = lines.sorted_by(it => (it.number, owner_key(it.row.owner))).map(it => copy it.row)
  if not is_whole { rows.truncate(first_shown) }
  FittingCars { rows, count: lines.size }
}

data Line { number: Int, row: FittingCar }

// The whole club's cars may not fit in one request's memory, so this opens them one at a time.
fn line(db: State, user: User, scope: Scope, id: Str) -> Line? {
  stored = try db.cars.get(id)
  number = try fitting_number(user, scope, stored)
  row = try register.row(db, user, id, stored)
  serial = row.on(scope.assembly)
  Line {
    number,
    row: FittingCar { id, car: row.car, owner: row.owner, serial, is_open: row.is_open },
  }
}

// The lowest number that the user knows it could have, or none unless they can tell that it fits.
fn fitting_number(user: User, scope: Scope, stored: Private<Car>) -> Int? {
  if access.open(user, stored) is some(car) {
    if not matching.fits(scope, car.stamps) { return none }
    return try car.stamps.on(scope.assembly).number
  }

  masked = (try access.glimpse(stored)).on(scope.assembly)
  if not matching.surely_fits(scope, masked) { return none }
  (try masked.bounds()).0
}

// Names are alphabetical, ignoring case. The second part keeps two apart if they only differ in
// their accents.
fn owner_key(name: Str) -> (Text, Text) {
  folded = unicode.name_key(name)
  (text_order.sort_key(folded), folded)
}
