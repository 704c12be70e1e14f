// Nothing limits what many members store together, so a query that reads the whole club's rows has
// to open them one at a time. These give a query far less memory than the rows take. An expert
// can't be faked, so test/largest.py does the same for their screens.
import tasks
import server/backend { fake_user }
import server/private_rows { Private }
import ../share/matching { Scope }
import ../share/serials { Range, Stamp, Stamps }
import ./fitting_cars
import ./register
import ./state { Advice, Answer, Car, Description, Series, Signed, State, Swap }

const little = tasks.Limits { memory: 4 << 20 }

// 300 members each list a car with the longest history, which is about 20 MB in all. One answer
// fits every car.
fn crowded() -> State {
  var db = State {}
  db.series.insert("ke", Series { assembly: :engine, name: "Kestrel", prefix: "KE" })
  scope = Scope { assembly: :engine, series_id: "ke", range: Range { first: 0 } }
  advice = Advice { topic: :ignition, title: "Coil", body: "Six volts.", scope }
  db.answers.insert("coil", Answer { advice, written: Signed { by: "eve", at: Moment.epoch() } })
  for i in 0..300 {
    engine = Stamp { series_id: "ke", number: i, note: "🚗".repeat(300) }
    db.cars.insert("{i}", Private("member {i}", Car {
      description: Description { model: "Tourer", is_listed: true },
      stamps: Stamps { engine },
      swaps: List.filled(50, Swap { assembly: :engine, removed: engine, date: none }),
    }))
  }

  db
}

test "Club cars opens even if the cars' histories don't fit in a request's memory" {
  db = crowded()
  expect tasks.isolated(limits: little, () => register.list(fake_user("bo"), db).size) == 300
}

test "so does the list of the cars that an answer fits" {
  db = crowded()
  found =
    tasks.isolated(limits: little, () => fitting_cars.of_answer(fake_user("bo"), db, "coil", true))
  expect found?.count == 300
}
