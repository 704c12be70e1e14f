// A member's cars, and the numbers that are stamped on them.
import calls { Edit, Seen }
import time
import server/backend { Tx, User }
import server/private_rows { Private }
import ../share/serials { Assembly, Stamp, Stamps }
import ./access { OpenCar }
import ./account
import ./questions
import ./renumbering
import ./series { ListedSeries }
import ./state { Car, Description, State }

// A stamp, with the series that it names.
pub data Marking { key assembly: Assembly, stamp: Stamp, series: ListedSeries? }

pub data ShownSwap { removed: Marking, date: time.Date? }

// A car with its full numbers, for its owner or an expert.
pub data ShownCar {
  key id: Text,
  description: Description,
  owner: Text,
  is_mine: Bool,
  markings: List<Marking>,
  swaps: List<ShownSwap>,
}

pub data NewCar { description: Description, stamps: Stamps = Stamps {} }

pub fn marking(db: State, assembly: Assembly, stamp: Stamp) -> Marking {
  Marking { assembly, stamp, series: stamp.series_id.map(id => series.find(db, id)) }
}

pub fn shown(db: State, user: User, found: OpenCar) -> ShownCar {
  ShownCar {
    id: found.id,
    description: found.car.description,
    owner: account.name_of(db, found.owner_id),
    is_mine: found.owner_id == user.id,
    markings: Assembly.all.map(assembly => marking(db, assembly, found.car.stamps.on(assembly))),
    swaps: found.car.swaps.map(swap => {
      ShownSwap { removed: marking(db, swap.assembly, swap.removed), date: swap.date }
    }),
  }
}

// The user's own car, provided that it's still as their screen showed it.
pub fn as_seen(db: State, user: User, seen: Seen<ShownCar>) -> Car {
  id = seen.value.id
  car = access.own_car(db, user, id)
  seen.check_unchanged(shown(db, user, OpenCar { id, owner_id: user.id, car }))
  car
}

export query mine(user: User, db: State) -> List<ShownCar> {
  access.own_cars(db, user).map(found => shown(db, user, found))
}

export query one(user: User, db: State, id: Text) -> ShownCar {
  shown(db, user, access.car(db, user, id))
}

export mutation add(user: User, edit db: State, edit tx: Tx, car: NewCar) -> Text {
  // Other cars have no say in this, or a refusal could give their numbers away.
  claim succeeds
    == every assembly: Assembly { has_own_series(old db, assembly, car.stamps.on(assembly)) }
  claim if succeeds {
    db.saved_car(result) == Car { description: car.description, stamps: car.stamps }
      and db.cars.differs_only_at(old db.cars, result)
  }

  for assembly in Assembly.all { check_series(db, assembly, car.stamps.on(assembly)) }
  id = tx.new_id()
  db.cars.insert(id, Private(user.id, Car { description: car.description, stamps: car.stamps }))
  id
}

export mutation describe(
  user: User,
  edit db: State,
  id: Text,
  change: Edit<Description>,
) -> Description {
  claim if succeeds and (old db).saved_car(id) is some(was) {
    db.saved_car(id) == Car { ..was, description: result }
      and db.cars.differs_only_at(old db.cars, id)
  }

  saved = access.own_car(db, user, id)
  description = change.over(saved.description)
  db.cars.put(id, Private(user.id, Car { ..saved, description }))
  description
}

// For a number that was unknown or misread.
export mutation correct(
  user: User,
  edit db: State,
  edit tx: Tx,
  id: Text,
  assembly: Assembly,
  change: Edit<Stamp>,
) -> Stamp {
  claim if succeeds { state.is_restamped(old db, db, id, assembly, result) }
  claim if succeeds { db.saved_car(id)?.swaps == (old db).saved_car(id)?.swaps }

  var car = access.own_car(db, user, id)
  stamp = change.over(car.stamps.on(assembly))
  check_series(db, assembly, stamp)
  car.stamps.set(assembly, stamp)
  renumbering.save(edit db, edit tx, user, id, car, assembly)
  stamp
}

export mutation remove(user: User, edit db: State, seen: Seen<ShownCar>) {
  _ = as_seen(db, user, seen)
  questions.remove_all_about(edit db, user, seen.value.id)
  db.cars.remove(seen.value.id)
}

spec fn has_own_series(db: State, assembly: Assembly, stamp: Stamp) -> Bool {
  if stamp.series_id is some(id) { db.series.row(id)?.assembly == assembly } else { true }
}

pub fn check_series(db: State, assembly: Assembly, stamp: Stamp) {
  if stamp.series_id is some(id) and not db.is_series_of(id, assembly) {
    fail calls.invalid("Choose one of the {assembly.name} series from the list.")
  }
}
