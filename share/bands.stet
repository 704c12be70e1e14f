// Cuts a run of numbers wherever one of some ranges begins or ends, as a parts book does at each
// change in production. A chart gives every band the same width, so that a short one still shows.
import ./serials { Number, Range }

// `depth` is how many of the ranges hold for these numbers.
pub data Band { numbers: Range, depth: Int }

// The bands run without a gap from the lowest number in any range to the highest.
pub fn of(ranges: [Range]) -> List<Band> {
  starts = change_points(ranges)
  var bands = List<Band>()
  for i, first in starts {
    last = starts.get(i + 1).map(next => Number(next - 1))
    depth = ranges.count(range => range.has(first))
    if depth > 0 or last is not none { bands.push(Band { numbers: Range { first, last }, depth }) }
  }

  bands
}

fn change_points(ranges: [Range]) -> List<Number> {
  var points = Set<Number>()
  for range in ranges {
    points.add(range.first)
    if range.last is some(last) and Number.of(last + 1) is some(next) { points.add(next) }
  }

  var sorted = List<Number>()
  for point in points { sorted.push(point) }
  sorted.sort()
  sorted
}
