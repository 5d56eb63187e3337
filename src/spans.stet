// Stretches of time, in whole minutes. runs.stet uses them for stretches of corridor too.

// It doesn't include the minute `end`, so spans that merely touch have no minute in common.
pub data Span { start: Int, end: Int } where start < end

pub spec fn is_during(minute: Int, spans: [Span]) -> Bool {
  any span in spans { span.start <= minute < span.end }
}

// They're in time order, and no two touch or overlap.
pub spec fn are_apart(spans: [Span]) -> Bool {
  every later in 0..spans.size {
    every earlier in 0..later { spans[earlier].end < spans[later].start }
  }
}

// Joins the spans that touch or overlap.
pub fn joined(spans: [Span]) -> List<Span> {
  claim are_apart(result)
  claim every minute: Int { is_during(minute, result) == is_during(minute, spans) }

  in_order = spans.sorted_by(span => span.start)
  var found = List<Span>()
  for at, span in in_order {
    invariant every kept in found {
      every later in in_order[at..] { kept.start <= later.start }
    }

    invariant every minute: Int {
      is_during(minute, found) == is_during(minute, in_order[..at])
    }

    if found.last() is some(last) and span.start <= last.end {
      found[found.size - 1] = Span { start: last.start, end: max(last.end, span.end) }
    } else {
      found.push(span)
    }
  }

  found
}

// Returns the first minute, at or after `from`, that's in none of the spans.
pub fn first_outside(spans: [Span], from: Int) -> Int {
  proved require are_apart(spans)
  claim from <= result and not is_during(result, spans)
  claim every minute in from..result { is_during(minute, spans) }

  next = spans.get(spans.partition_point(span => span.end <= from)) else return from
  if next.start <= from { next.end } else { from }
}
