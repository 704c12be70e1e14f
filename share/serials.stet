// Serial numbers, the assemblies that carry them, and ranges of them.

pub table Assembly | label: Str {
  chassis          | "Chassis"
  engine           | "Engine"
  axle             | "Axle"
}

// The digits of a serial number. Any letters before them belong to its series.
pub type Number = Int where 0 <= it <= 999_999_999, "Enter just the digits, up to nine of them."

pub type StampNote = Text where it.char_count() <= 300, "Keep the note to 300 characters."

// What's stamped on one assembly, as far as its owner can tell.
pub data Stamp { series_id: Text? = none, number: Number? = none, note: StampNote = "" }

pub fn Stamp.is_known(self) -> Bool { @series_id is not none and @number is not none }

// The note plays no part.
pub fn Stamp.has_same_number(self, other: Stamp) -> Bool {
  @series_id == other.series_id and @number == other.number
}

pub fn with_prefix(prefix: Str, digits: Str) -> Text {
  if prefix.is_blank() { digits } else { "{prefix} {digits}" }
}

// What's stamped on the assemblies that are in a car now.
pub data Stamps { chassis: Stamp = Stamp {}, engine: Stamp = Stamp {}, axle: Stamp = Stamp {} }

pub fn Stamps.on(self, assembly: Assembly) -> Stamp {
  match assembly {
    :chassis => @chassis
    :engine => @engine
    :axle => @axle
  }
}

pub fn Stamps.set(edit self, assembly: Assembly, take stamp: Stamp) {
  match assembly {
    :chassis => @chassis = stamp
    :engine => @engine = stamp
    :axle => @axle = stamp
  }
}

// Both ends count. With no `last`, it runs to the end of production.
pub data Range { first: Number, last: Number? = none }
  where first <= (last else first), "The range can't end before it starts."

pub fn Range.has(self, number: Int) -> Bool { @first <= number and number <= (@last else number) }

// The numbers that are in both ranges, or none if there aren't any.
pub fn Range.shared_with(self, other: Range) -> Range? {
  claim every number: Number {
    (@has(number) and other.has(number)) == (result is some(shared) and shared.has(number))
  }

  first = max(@first, other.first)
  if not @has(first) or not other.has(first) { return none }
  last = match (@last, other.last) {
    (some(mine), some(theirs)) => some(min(mine, theirs))
    (some(only), none) | (none, some(only)) => some(only)
    (none, none) => none
  }

  Range { first, last }
}
