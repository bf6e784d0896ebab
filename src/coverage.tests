fn covered(size: Size, spans: [(Size, Size)]) -> Coverage {
  Coverage.new(size, spans.map(((start, end)) => Span { start, end }))
}

test "a byte's status follows from how many spans hold it" {
  expect covered(5, [(2, 4), (1, 3), (2, 3), (4, 4)]).statuses
    == [:unexplained, :explained, :doubled, :explained, :unexplained]
}

test "one bad byte among thousands shows on the map" {
  coverage = covered(9000, [(0, 1000), (1001, 8000), (5000, 5001)])
  expect coverage.shade(0, 1000) == :explained and coverage.shade(0, 5000) == :partly_explained
  expect coverage.shade(0, 9000) == :doubled and coverage.shade(8000, 9000) == :unexplained
  expect Status.all.map(status => coverage.total(status)) == [1001, 7998, 1]
}

test "the next run is found after the current one, and then from the start" {
  coverage = covered(8, [(2, 5)])
  expect coverage.next_run(:unexplained, 0) == 5 and coverage.next_run(:unexplained, 5) == 0
  expect coverage.next_run(:doubled, 0) is none and covered(0, []).next_run(:unexplained, 0) is none
}
