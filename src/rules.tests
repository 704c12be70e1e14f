// These tests break each rule on purpose. The mutations never do, so nothing else would notice if a
// rule were weakened or removed.
import ../share/serials { Number, Stamp }

// Ann has a car with engine KE 150.
fn sample_state() -> State {
  var sample = State {}
  sample.series.insert("KE", Series { assembly: :engine, name: "Kestrel", prefix: "KE" })
  sample.cars.insert("tourer", tourer("ann"))
  sample
}

fn tourer(owner_id: Str, engine_number: Number = 150) -> Private<Car> {
  stamps = Stamps { engine: Stamp { series_id: "KE", number: engine_number } }
  Private(owner_id, Car { description: Description { model: "Tourer" }, stamps })
}

// Eve is an expert, Max is the admin, and anyone else is a member.
table role_of(user_id: Str) -> Role {
  "eve" => :expert
  "max" => :admin
  else  => :member
}

// Returns the rule that `user_id` would break by making this edit, or "" if there's none.
fn broken_by(user_id: Str, make_edit: fn(edit State)) -> Text {
  before = sample_state()
  var after = copy before
  var tx = saved_state.fake_tx(user_id, Moment.epoch(), role_of(user_id).rank())
  make_edit(edit after)
  saved_state.run_rules(before, after, edit tx)
  if tx.broken_rule is some(rule) { "{rule.text()}" } else { "" }
}

test "only an admin sets someone else's name" {
  expect broken_by(each("ann", "max"), db => db.names.put("ann", "Ann")) == ""
  expect broken_by(each("bo", "eve"), db => db.names.put("ann", "Ann")).contains("only an admin")
}

test "only an expert changes the number series" {
  renamed = Series { assembly: :engine, name: "Merlin", prefix: "ME" }
  id = each("KE", "ME")
  expect broken_by("eve", db => db.series.put(id, renamed)) == ""
  expect broken_by(each("ann", "max"), db => db.series.put(id, renamed)).contains("only an expert")
}

test "a series is never removed, or moved to another assembly" {
  moved = Series { assembly: :axle, name: "Kestrel", prefix: "KE" }
  expect broken_by("eve", db => db.series.put("KE", moved)).contains("never removed")
  expect broken_by("eve", db => db.series.remove("KE")).contains("never removed")
}

test "only its owner adds, changes or removes a car" {
  expect broken_by("ann", db => db.cars.put("tourer", tourer("ann", engine_number: 151))) == ""
  other = each("bo", "eve", "max")
  expect broken_by(other, db => db.cars.put("tourer", tourer(other))).contains("only its owner")
  expect broken_by(other, db => db.cars.put("new", tourer("ann"))).contains("only its owner")
  expect broken_by(other, db => db.cars.remove("tourer")).contains("only its owner")
}
