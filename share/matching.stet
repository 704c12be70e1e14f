// Whether an answer is right for a car. Everything that offers or sends an answer asks here.
import ./masking { Masked }
import ./serials { Assembly, Range, Stamp, Stamps }

// What an answer holds for.
pub data Scope { assembly: Assembly, series_id: Text, range: Range }

pub type Fit = fits | unknown | other_series | out_of_range

pub fn Fit.reason(self, assembly: Assembly) -> Text {
  match self {
    :fits => "The {assembly.name} number is in its range."
    :unknown => "The {assembly.name}'s series or number is unknown."
    :other_series => "The {assembly.name} is from another series."
    :out_of_range => "The {assembly.name} number is outside its range."
  }
}

pub fn fit(scope: Scope, stamps: Stamps) -> Fit {
  // This spells the rule out without the helpers below, so that a slip in one of them is noticed.
  spec relevant = match scope.assembly {
    :chassis => stamps.chassis
    :engine => stamps.engine
    :axle => stamps.axle
  }

  claim (result is :fits)
    == (relevant.series_id == some(scope.series_id)
      and relevant.number is some(number)
      and number >= scope.range.first
      and (scope.range.last is none or (scope.range.last is some(last) and number <= last)))

  stamp = stamps.on(scope.assembly)
  series_id = stamp.series_id else return :unknown
  if series_id != scope.series_id { return :other_series }
  found = stamp.number else return :unknown
  if scope.range.has(found) { :fits } else { :out_of_range }
}

pub fn fits(scope: Scope, stamps: Stamps) -> Bool { fit(scope, stamps) is :fits }

// Whether it fits whatever the hidden digits are. `masked` is from the assembly that it names.
pub fn surely_fits(scope: Scope, masked: Masked) -> Bool {
  (lowest, highest) = masked.bounds() else return false
  masked.series_id == scope.series_id and scope.range.has(lowest) and scope.range.has(highest)
}

// The numbers that both scopes hold for. Those of different series have none in common.
pub fn shared_numbers(one: Scope, other: Scope) -> Range? {
  if one.assembly != other.assembly or one.series_id != other.series_id { return none }
  one.range.shared_with(other.range)
}

pub fn are_different_parts(one_id: Text?, other_id: Text?) -> Bool {
  one_id is not none and other_id is not none and one_id != other_id
}

// Whether two answers on one topic overlap. A swap can put any engine or axle in any chassis, so
// one car could fit two that go by different assemblies. That only counts if they name one part.
pub fn overlap(one: Scope, one_part_id: Text?, other: Scope, other_part_id: Text?) -> Bool {
  if one.assembly != other.assembly {
    return one_part_id is not none and one_part_id == other_part_id
  }

  not are_different_parts(one_part_id, other_part_id) and shared_numbers(one, other) is not none
}

// ## What must never happen to an owner

// Whatever else is known about the car, and however wide the range is.
pub proof fn an_unknown_number_never_matches(scope: Scope, stamps: Stamps) {
  claim if stamps.chassis.number is none and scope.assembly is :chassis { not fits(scope, stamps) }
  claim if stamps.engine.number is none and scope.assembly is :engine { not fits(scope, stamps) }
  claim if stamps.axle.number is none and scope.assembly is :axle { not fits(scope, stamps) }
}

// Advice about an engine goes by the engine, even if the chassis would have had a different one.
pub proof fn an_engine_takes_its_advice_with_it(scope: Scope, engine: Stamp, a: Stamps, b: Stamps) {
  claim if scope.assembly is :engine {
    fits(scope, Stamps { ..a, engine }) == fits(scope, Stamps { ..b, engine })
  }
}

// No car can be given two answers about one assembly that aren't seen to overlap.
pub proof fn answers_for_one_car_overlap(one: Scope, other: Scope, stamps: Stamps) {
  claim if one.assembly == other.assembly and fits(one, stamps) and fits(other, stamps) {
    shared_numbers(one, other) is not none
  }
}

// Nor two about one part, whichever assemblies they go by. Advice on other parts isn't in their
// way.
pub proof fn answers_about_one_part_overlap(
  one: Scope,
  other: Scope,
  stamps: Stamps,
  a: Text,
  b: Text,
) {
  claim if fits(one, stamps) and fits(other, stamps) { overlap(one, a, other, b) == (a == b) }
}
