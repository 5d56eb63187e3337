fn spans(pairs: [(Int, Int)]) -> List<Span> { pairs.map(((start, end)) => Span { start, end }) }

test "spans that touch, overlap or nest are joined, in whatever order they come" {
  expect joined(spans([(21, 30), (5, 10), (0, 5), (8, 20), (9, 11), (21, 30)]))
    == spans([(0, 20), (21, 30)])
  expect joined([]).is_empty()
}

test "a span has its start, but not its end" {
  busy = joined(spans([(5, 10), (11, 20)]))
  expect [4, 5, 9, 10, 11, 20, 21].map(from => first_outside(busy, from))
    == [4, 10, 10, 10, 20, 20, 21]
}
