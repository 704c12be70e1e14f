// Engines and axles that are swapped. The one that came out is kept as history, apart from the
// stamps that answers are matched against.
import calls { Seen }
import time
import server/backend { Tx, User }
import ../share/serials { Assembly, Stamp }
import ./cars { ShownCar }
import ./renumbering
import ./state { Car, State, Swap }

pub data NewSwap { fitted: Stamp = Stamp {}, date: time.Date? = none }

export mutation record(
  user: User,
  edit db: State,
  edit tx: Tx,
  seen: Seen<ShownCar>,
  assembly: Assembly,
  swap: NewSwap,
) {
  spec id = seen.value.id
  claim if succeeds { state.is_restamped(old db, db, id, assembly, swap.fitted) }
  claim if succeeds and (old db).saved_car(id) is some(was) {
    db.saved_car(id) is some(now)
      and now.swaps
        == was.swaps + [Swap { assembly, removed: was.stamps.on(assembly), date: swap.date }]
  }

  var car = cars.as_seen(db, user, seen)
  if assembly is :chassis {
    fail calls.invalid("The chassis is the car. For another chassis, add another car.")
  }

  cars.check_series(db, assembly, swap.fitted)
  if swap.date is some(date) { check_date(car, assembly, date, tx.now) }
  fit(edit car, assembly, swap)
  renumbering.save(edit db, edit tx, user, seen.value.id, car, assembly)
}

// For a swap that was recorded by mistake. It puts back the assembly that last came out.
export mutation undo(
  user: User,
  edit db: State,
  edit tx: Tx,
  seen: Seen<ShownCar>,
  assembly: Assembly,
) {
  spec id = seen.value.id
  claim if succeeds and (old db).saved_car(id) is some(was) {
    was.swaps.last_where(swap => swap.assembly == assembly) is some(last)
      and state.is_restamped(old db, db, id, assembly, last.removed)
  }

  var car = cars.as_seen(db, user, seen)
  latest = car.swaps.find_last_where(swap => swap.assembly == assembly)
    else fail calls.invalid("No {assembly.name} swap has been recorded.")

  undone = car.swaps.remove(latest)
  car.stamps.set(assembly, undone.removed)
  renumbering.save(edit db, edit tx, user, seen.value.id, car, assembly)
}

fn fit(edit car: Car, assembly: Assembly, swap: NewSwap) {
  // Answers go by the new number from now on, even if it's unknown, and the others are untouched.
  claim every other: Assembly {
    car.stamps.on(other) == if other == assembly { swap.fitted } else { (old car).stamps.on(other) }
  }

  car.swaps.push(Swap { assembly, removed: car.stamps.on(assembly), date: swap.date })
  car.stamps.set(assembly, swap.fitted)
}

// A swap takes effect at once, so it can't be one that's planned, or one from before the last.
fn check_date(car: Car, assembly: Assembly, date: time.Date, now: Moment) {
  // No clock in the world is more than 14 hours ahead of UTC.
  if date > time.date(now + 14h) {
    fail calls.invalid("That's still to come. Record the swap once it's done.", field: "date")
  }

  if car.swaps.any(swap => swap.assembly == assembly and swap.date is some(last) and date < last) {
    fail calls.invalid("That's before a swap that you've already recorded.", field: "date")
  }
}
