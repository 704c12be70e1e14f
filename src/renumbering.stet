// What happens to a car's open questions when one of its numbers changes.
import server/backend { Tx, User }
import server/private_rows { Private }
import ../share/serials { Assembly }
import ./access
import ./left_to_try
import ./questions
import ./state { Car, State }

// Saves the user's own car, one of whose assemblies may have a new number.
pub fn save(edit db: State, edit tx: Tx, user: User, car_id: Str, car: Car, assembly: Assembly) {
  claim if succeeds {
    db.saved_car(car_id) == car and db.cars.differs_only_at(old db.cars, car_id)
  }

  (was, now) = (access.own_car(db, user, car_id).stamps.on(assembly), car.stamps.on(assembly))
  db.cars.put(car_id, Private(user.id, car))
  if was.has_same_number(now) { return }

  for id in db.questions.all_with_key(it => it.car, car_id).keys() {
    invariant state.signed(tx) == state.signed(old tx)
    invariant state.only_noted_by(user.id, state.signed(tx), old db, db)

    spec so_far = db
    is_answered = left_to_try.has_any(db, user, id, car.stamps)
    note_change(edit db, edit tx, user, id, assembly, is_answered)
    proof state.notes_add_up(user.id, state.signed(tx), old db, so_far, db)
  }
}

fn note_change(
  edit db: State,
  edit tx: Tx,
  user: User,
  id: Str,
  assembly: Assembly,
  is_answered: Bool,
) {
  claim state.signed(tx) == state.signed(old tx) and identical(db.cars, old db.cars)
  claim if succeeds { state.only_noted_by(user.id, state.signed(tx), old db, db) }

  found = access.own_question(db, user, id)
  if found.question.status is :closed { return }

  // A member who is left with nothing to try needs an expert again.
  status = if is_answered { found.question.status } else { :waiting }
  questions.record(edit db, edit tx, found, :renumbered(assembly), status)
}
