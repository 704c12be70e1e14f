import ./serials { Number }

fn engines(first: Number, last: Number?, series_id: Str = "KE") -> Scope {
  Scope { assembly: :engine, series_id, range: Range { first, last } }
}

fn with_engine(series_id: Text?, number: Number?) -> Stamps {
  Stamps { chassis: Stamp { series_id: "KE", number: 150 }, engine: Stamp { series_id, number } }
}

test "both ends of a range count, and nothing beyond them" {
  expect fit(engines(100, 200), with_engine("KE", each(100, 150, 200))) is :fits
  expect fit(engines(100, 200), with_engine("KE", each(0, 99, 201))) is :out_of_range
}

test "a range with no end runs to the highest number" {
  expect fit(engines(100, none), with_engine("KE", each(100, 999_999_999))) is :fits
  expect fit(engines(100, none), with_engine("KE", 99)) is :out_of_range
}

test "an unknown number or series doesn't match even the widest range" {
  expect fit(engines(0, none), with_engine("KE", none)) is :unknown
  expect fit(engines(0, none), with_engine(none, 150)) is :unknown
  expect fit(engines(0, none), Stamps {}) is :unknown
}

test "the same digits in another series don't match" {
  expect fit(engines(100, 200), with_engine("ME", 150)) is :other_series
}

test "ranges overlap if they share even one number, and not if they only touch" {
  expect shared_numbers(engines(1, 100), engines(100, 200)) == Range { first: 100, last: 100 }
  expect shared_numbers(engines(1, 100), engines(101, 200)) is none
  expect shared_numbers(engines(50, none), engines(1, 70)) == Range { first: 50, last: 70 }
  expect shared_numbers(engines(50, none), engines(80, none)) == Range { first: 80 }
  expect shared_numbers(engines(1, 100), engines(1, 100, series_id: "ME")) is none
}

test "answers overlap by their parts, and then by their numbers or assemblies" {
  (early, late, merlin) = (engines(1, 100), engines(101, 200), engines(1, 100, series_id: "ME"))
  axles = Scope { assembly: :axle, series_id: "BA", range: Range { first: 900 } }
  expect not overlap(early, "coil", each(early, axles), "plugs")
  expect overlap(early, "coil", each(early, axles), "coil")
  expect not overlap(early, "coil", each(late, merlin), "coil")

  (one, other) = each((none, none), (some("coil"), none), (none, some("coil")))
  expect overlap(early, one, early, other)
  expect [late, merlin, axles].all(scope => not overlap(early, one, scope, other))
}
