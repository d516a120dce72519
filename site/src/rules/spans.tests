import ./samples { line }

// The ways to score the first span of a line.
fn first_ways(text: Str) -> List<List<Scoring>>? {
  soggy = line(text)
  span = spans_of(soggy)[0]
  ways = try ways_to_score(try span.points(soggy), span, Options.of(soggy))
  ways.map(way => way.scorings)
}

test "spans run from one surviving total to the next" {
  soggy = line("??=9 ?? ??=40 ??=48")
  expect spans_of(soggy).map(span => (span.from, span.end, span.points(soggy)))
    == [(0, 1, 9), (1, 3, 31), (3, 4, 8)]
}

test "17 points is a spare or a strike, until the next frame says which" {
  expect first_ways("??=17") == [[:spare(7)], [:strike(7)]]
  expect first_ways("??=17 3?") == [[:strike(7)]]
  expect first_ways("??=17 7/") == [[:spare(7)]]
}

test "20 points can be made in three ways" {
  expect first_ways("??=20") == [[:spare(10)], [:strike(10)], [:double(0)]]
}

test "the rolls after a strike count twice" {
  expect first_ways("X? ??=26") == [[:strike(8), :open(8)]]
}

test "a total that can't be made has no ways" { expect first_ways("X? ??=27") == [] }

test "a long stretch with nothing known is given up" { expect first_ways("?? ?? ??=45") is none }
