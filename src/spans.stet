// Stretches of whole numbers. A point in one is a minute of time, or a room along the corridor.

// It doesn't include the point `end`, so spans that merely touch have no point in common.
pub data Span { start: Int, end: Int } where start < end

pub spec fn is_inside(point: Int, spans: [Span]) -> Bool {
  any span in spans { span.start <= point < span.end }
}

// They're in order, and no two touch or overlap.
pub spec fn are_apart(spans: [Span]) -> Bool {
  every later in 0..spans.size {
    every earlier in 0..later { spans[earlier].end < spans[later].start }
  }
}

// Joins the spans that touch or overlap.
pub fn joined(spans: [Span]) -> List<Span> {
  claim are_apart(result)
  claim every point: Int { is_inside(point, result) == is_inside(point, spans) }

  in_order = spans.sorted_by(span => span.start)
  var found = List<Span>()
  for at, span in in_order {
    invariant every kept in found {
      every later in in_order[at..] { kept.start <= later.start }
    }

    invariant every point: Int { is_inside(point, found) == is_inside(point, in_order[..at]) }

    if found.last() is some(last) and span.start <= last.end {
      found[found.size - 1] = Span { start: last.start, end: max(last.end, span.end) }
    } else {
      found.push(span)
    }
  }

  found
}

// Returns the first point, at or after `from`, that's in none of the spans.
pub fn first_outside(spans: [Span], from: Int) -> Int {
  proved require are_apart(spans)
  claim from <= result and not is_inside(result, spans)
  claim every point in from..result { is_inside(point, spans) }

  next = spans.get(spans.partition_point(span => span.end <= from)) else return from
  if next.start <= from { next.end } else { from }
}
