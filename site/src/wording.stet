// How cars and their numbers are written on the page.
import ../../src/cars { Marking }
import ../../src/series { ListedSeries }
import ../../src/state { Description }

// As in "1934 Kestrel Tourer".
pub fn car_title(description: Description) -> Text {
  if description.year is some(year) { "{year} {description.model}" } else { description.model }
}

pub fn with_prefix(series: ListedSeries?, digits: Str) -> Text {
  prefix = series?.prefix else ""
  if prefix.is_blank() { digits } else { "{prefix} {digits}" }
}

// As in "KE 12345".
pub fn serial(marking: Marking) -> Text {
  number = marking.stamp.number else return "Unknown"
  with_prefix(marking.series, "{number}")
}

// As in "Kestrel (KE)".
pub fn series_title(series: ListedSeries) -> Text {
  if series.prefix.is_blank() { series.name } else { "{series.name} ({series.prefix})" }
}
