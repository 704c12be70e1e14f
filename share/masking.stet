// How much of a serial number the rest of the club may see.
import ./serials { Stamp }

// A number without its last three digits, so one below 1,000 gives nothing away.
pub data Masked { series_id: Text?, thousands: Int? }

pub fn mask(stamp: Stamp) -> Masked {
  Masked { series_id: stamp.series_id, thousands: stamp.number.map(number => number / 1000) }
}

// As in "12•••".
pub fn Masked.digits(self) -> Text? {
  thousands = try @thousands
  if thousands == 0 { "•••" } else { "{thousands}•••" }
}

// The lowest and the highest number that it may stand for.
pub fn Masked.bounds(self) -> (Int, Int)? {
  lowest = (try @thousands) * 1000
  (lowest, lowest + 999)
}
