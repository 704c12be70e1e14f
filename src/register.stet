// The club's cars. A member sees those that their owners have listed, with the numbers masked.
import fields
import server/backend { User }
import server/private_rows { Private }
import ../share/masking { Masked }
import ../share/serials { Stamp }
import ./access
import ./account
import ./series
import ./state { Car, Description, State }

// A number as the reader may see it. `lowest` is the start of its thousand if it's masked, and none
// if it's unknown, in which case the text is blank.
pub data ShownSerial { text: Text = "", prefix: Text = "", lowest: Int? = none }

// `is_open` says that the numbers are in full, and that the user may open the car's page.
pub data RegisterRow {
  id: Text,
  car: Description,
  owner: Text,
  chassis: ShownSerial,
  engine: ShownSerial,
  axle: ShownSerial,
  is_open: Bool,
}

pub RegisterRow is fields.Fields

// The whole club's cars may not fit in one request's memory, so this opens them one at a time.
export query list(user: User, db: State) -> List<RegisterRow> {
  db.cars.all().keys().filter_map(id => row(db, user, id, try db.cars.get(id)))
}

pub fn row(db: State, user: User, id: Str, stored: Private<Car>) -> RegisterRow? {
  owner = account.name_of(db, stored.owner)
  if access.open(user, stored) is some(car) { return open_row(db, id, owner, car) }
  access.glimpse(stored).map(glimpse => masked_row(db, id, owner, glimpse))
}

fn open_row(db: State, id: Str, owner: Str, car: Car) -> RegisterRow {
  RegisterRow {
    id,
    car: car.description,
    owner,
    chassis: in_full(db, car.stamps.chassis),
    engine: in_full(db, car.stamps.engine),
    axle: in_full(db, car.stamps.axle),
    is_open: true,
  }
}

fn masked_row(db: State, id: Str, owner: Str, glimpse: access.Glimpse) -> RegisterRow {
  RegisterRow {
    id,
    car: glimpse.description,
    owner,
    chassis: masked(db, glimpse.chassis),
    engine: masked(db, glimpse.engine),
    axle: masked(db, glimpse.axle),
    is_open: false,
  }
}

pub fn in_full(db: State, stamp: Stamp) -> ShownSerial {
  number = stamp.number else return ShownSerial {}
  serial(db, stamp.series_id, "{number}", number)
}

pub fn masked(db: State, stamp: Masked) -> ShownSerial {
  (some(digits), some((lowest, _))) = (stamp.digits(), stamp.bounds()) else return ShownSerial {}
  serial(db, stamp.series_id, digits, lowest)
}

fn serial(db: State, series_id: Text?, digits: Str, lowest: Int) -> ShownSerial {
  prefix = series_id.map(id => series.find(db, id).prefix) else ""
  ShownSerial { text: serials.with_prefix(prefix, digits), prefix: prefix.trim(), lowest }
}
