fn joined(spans: List<(Int, Int)>) -> List<(Int, Int)> {
  join_overlaps(spans.map(((start, end)) => Span { start: start * 1ms, end: end * 1ms }))
    .map(span => (span.start.ms(), span.end.ms()))
}

test joined {
  []                       => []
  [(5, 6), (1, 2)]         => [(1, 2), (5, 6)]
  [(2, 3), (1, 2)]         => [(1, 2), (2, 3)]
  [(1, 9), (2, 3), (4, 5)] => [(1, 9)]
  [(4, 7), (1, 3), (2, 5)] => [(1, 7)]
  [(1, 2), (1, 2)]         => [(1, 2)]
}
