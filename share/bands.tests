fn described(ranges: [Range]) -> List<Text> {
  of(ranges).map(band => "{band.numbers.first}-{band.numbers.last else 0}: {band.depth}")
}

test "there's a band for each overlap and each gap" {
  ranges = [Range { first: 300 }, Range { first: 1, last: 100 }, Range { first: 90, last: 199 }]
  expect described(ranges) == ["1-89: 1", "90-100: 2", "101-199: 1", "200-299: 0", "300-0: 1"]
  expect described([Range { first: 5, last: 5 }]) == ["5-5: 1"]
  expect described([Range { first: 5, last: 999_999_999 }]) == ["5-0: 1"]
  expect described([]).is_empty()
}

test "a number that's in any range is in one band, which counts those ranges" (
  ends: List<(u8, u8?)>,
  number: u8,
) {
  ranges =
    ends.map(((first, length)) => Range { first, last: length.map(it => Number(Int(first) + it)) })
  depth = ranges.count(range => range.has(number))
  depths = of(ranges).filter(band => band.numbers.has(number)).map(band => band.depth)
  expect depths == [depth] or (depth == 0 and depths.is_empty())
}
