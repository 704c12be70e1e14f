// How cars, numbers and topics are written on the page.
import extra/data_table { FilterOption }
import ../../share/no_part
import ../../share/serials { Range, with_prefix }
import ../../share/topics { Topic }
import ../../src/answers { ShownAnswer }
import ../../src/cars { Marking }
import ../../src/parts { ListedPart }
import ../../src/series { ListedSeries }
import ../../src/state { Description }

// As in "1934 Kestrel Tourer".
pub fn car_title(description: Description) -> Text {
  if description.year is some(year) { "{year} {description.model}" } else { description.model }
}

pub fn car_with_nickname(description: Description) -> Text {
  title = car_title(description)
  if description.nickname.is_blank() { title } else { "{title} “{description.nickname}”" }
}

// As in "KE 12345".
pub fn serial(marking: Marking) -> Text {
  number = marking.stamp.number else return "Unknown"
  with_prefix(marking.series?.prefix else "", "{number}")
}

// As in "Kestrel (KE)".
pub fn series_title(series: ListedSeries) -> Text {
  if series.prefix.is_blank() { series.name } else { "{series.name} ({series.prefix})" }
}

// As in "Kestrel engine (KE)".
pub fn series_in_full(series: ListedSeries) -> Text {
  name: Text = "{series.name} {series.assembly.name}"
  if series.prefix.is_blank() { name } else { "{name} ({series.prefix})" }
}

// As in "Coil (Ignition)", since two topics may have parts of one name.
pub fn part_in_full(listed: ListedPart) -> Text { "{listed.name} ({listed.topic.label})" }

// As in "KE 100–250".
pub fn range(series: ListedSeries, numbers: Range) -> Text {
  first = with_prefix(series.prefix, "{numbers.first}")
  last = numbers.last else return "{first} onward"
  if last == numbers.first { "{first} only" } else { "{first}–{last}" }
}

// As in "engine KE 100–250".
pub fn scope(answer: ShownAnswer) -> Text {
  "{answer.series.assembly.name} {range(answer.series, answer.writing.range)}"
}

pub fn topic_options() -> List<FilterOption> {
  Topic.all.map(topic => FilterOption { value: topic.name, label: topic.label })
}

pub fn part_options(all_parts: [ListedPart]) -> List<FilterOption> {
  all_parts.map(it => FilterOption { value: it.id, label: part_in_full(it) })
    + [FilterOption { value: no_part.choice, label: no_part.label }]
}
