import ./serials { Number }

fn engines(first: Number, last: Number?, series_id: Str = "KE") -> Scope {
  Scope { assembly: :engine, series_id, range: Range { first, last } }
}

fn with_engine(series_id: Text?, number: Number?) -> Stamps {
  Stamps { chassis: Stamp { series_id: "KE", number: 150 }, engine: Stamp { series_id, number } }
}

test "both ends of a range count, and nothing beyond them" {
  expect fit(engines(100, 200), with_engine("KE", each(100, 150, 200))) is :fits
  expect fit(engines(100, 200), with_engine("KE", each(0, 99, 201))) is :out_of_range
}

test "a range with no end runs to the highest number" {
  expect fit(engines(100, none), with_engine("KE", each(100, 999_999_999))) is :fits
  expect fit(engines(100, none), with_engine("KE", 99)) is :out_of_range
}

test "an unknown number or series doesn't match even the widest range" {
  expect fit(engines(0, none), with_engine("KE", none)) is :unknown
  expect fit(engines(0, none), with_engine(none, 150)) is :unknown
  expect fit(engines(0, none), Stamps {}) is :unknown
}

test "the same digits in another series don't match" {
  expect fit(engines(100, 200), with_engine("ME", 150)) is :other_series
}

fn masked(series_id: Text?, number: Number?) -> Masked { masking.mask(Stamp { series_id, number }) }

test "a masked number surely fits only if its whole thousand does" {
  engine = masked("KE", each(12000, 12345, 12999))
  expect surely_fits(engines(12000, 12999), engine) and surely_fits(engines(1, none), engine)
  expect not surely_fits(engines(12001, none), engine)
  expect not surely_fits(engines(0, 12998), engine)
  expect not surely_fits(engines(12345, 12345), engine)
}

test "that goes for the first and the last thousand too" {
  expect surely_fits(engines(0, 999), masked("KE", 500))
  expect not surely_fits(engines(1, none), masked("KE", 500))
  expect surely_fits(engines(999_999_000, 999_999_999), masked("KE", 999_999_999))
}

test "a masked number never fits if it's unknown, or from another series or an unknown one" {
  stamp = each(masked("KE", none), masked("ME", 12345), masked(none, 12345))
  expect not surely_fits(engines(0, none), stamp)
}

test "ranges overlap if they share even one number, and not if they only touch" {
  expect shared_numbers(engines(1, 100), engines(100, 200)) == Range { first: 100, last: 100 }
  expect shared_numbers(engines(1, 100), engines(101, 200)) is none
  expect shared_numbers(engines(50, none), engines(1, 70)) == Range { first: 50, last: 70 }
  expect shared_numbers(engines(50, none), engines(80, none)) == Range { first: 80 }
  expect shared_numbers(engines(1, 100), engines(1, 100, series_id: "ME")) is none
}

test "answers overlap by their parts, and then by their numbers or assemblies" {
  (early, late, merlin) = (engines(1, 100), engines(101, 200), engines(1, 100, series_id: "ME"))
  axles = Scope { assembly: :axle, series_id: "BA", range: Range { first: 900 } }
  expect not overlap(early, "coil", each(early, axles), "plugs")
  expect overlap(early, "coil", each(early, axles), "coil")
  expect not overlap(early, "coil", each(late, merlin), "coil")

  (one, other) = each((none, none), (some("coil"), none), (none, some("coil")))
  expect overlap(early, one, early, other)
  expect [late, merlin, axles].all(scope => not overlap(early, one, scope, other))
}
