// The plumber's free time, from which each shutoff takes the earliest that suits it.
import ./promises { Shutoff }
import ./spans { Span, are_apart, is_inside }

pub type Outcome =
  | booked(Span)  // The plumber's working time, without the refill.
  | no_time
  | water_needed  // It would have fitted but for promises.

// Returns each shutoff's outcome. The longest is booked first, and ties go in the order given.
pub fn book_all(shutoffs: [Shutoff], shifts: [Span]) -> List<Outcome> {
  claim result.size == shutoffs.size
  claim every id, outcome in result {
    if outcome is :booked(span) { is_allowed(span, shutoffs[id], shifts) }
  }

  claim never_overlap(result)

  // A refill takes none of the plumber's time. Only the shifts, its own promises and the work of
  // others can hold a shutoff back, or keep it out.
  claim every id, shutoff in shutoffs { never_waits(id, shutoff, shifts, result) }

  turns = List.filled_by(shutoffs.size, id => id).sorted_by(id => (-shutoffs[id].minutes, id))
  var diary = Diary(shifts), outcomes = List.filled(shutoffs.size, Outcome.no_time)
  for at, id in turns {
    invariant every minute: Int {
      diary.is_free(minute)
        == (is_inside(minute, shifts) and every outcome in outcomes { not outcome.takes(minute) })
    }

    invariant every waiting in turns[at..] { outcomes[waiting] is :no_time }
    invariant every done in turns[..at] { never_waits(done, shutoffs[done], shifts, outcomes) }

    outcome = diary.book(shutoffs[id])
    prove every other in outcomes { not outcome.overlaps(other) } by {
      overlaps_share_a_minute(outcome, other)
    }

    outcomes[id] = outcome
  }

  outcomes
}

spec fn is_allowed(span: Span, shutoff: Shutoff, shifts: [Span]) -> Bool {
  span.end - span.start == shutoff.minutes
    and shutoff.may_start(span.start)
    and every minute in span.start..span.end { is_inside(minute, shifts) }
}

spec fn Outcome.overlaps(self, other: Outcome) -> Bool {
  self is :booked(a) and other is :booked(b) and a.start < b.end and b.start < a.end
}

spec fn never_overlap(outcomes: [Outcome]) -> Bool {
  every id, outcome in outcomes {
    every other in outcomes[..id] { not outcome.overlaps(other) }
  }
}

// The plumber is on a shift, and isn't working on any other shutoff.
spec fn is_spare(minute: Int, id: Int, shifts: [Span], outcomes: [Outcome]) -> Bool {
  is_inside(minute, shifts) and every at, other in outcomes { at == id or not other.takes(minute) }
}

spec fn never_waits(id: Int, shutoff: Shutoff, shifts: [Span], outcomes: [Outcome]) -> Bool {
  every start: Int {
    if shutoff.may_start(start) and every minute in start..start + shutoff.minutes {
      is_spare(minute, id, shifts, outcomes)
    } {
      outcomes.get(id) is some(:booked(span)) and span.start <= start
    }
  }
}

type Diary { free: List<Span> }
  claim are_apart(@free)

spec fn Diary.is_free(self, minute: Int) -> Bool { is_inside(minute, @free) }

spec fn Diary.has_time(self, start: Int, length: Int) -> Bool {
  every minute in start..start + length { @is_free(minute) }
}

spec fn Diary.suits(self, start: Int, shutoff: Shutoff) -> Bool {
  @has_time(start, shutoff.minutes) and shutoff.may_start(start)
}

spec fn Outcome.takes(self, minute: Int) -> Bool {
  self is :booked(span) and span.start <= minute < span.end
}

fn Diary.new(shifts: [Span]) -> Diary {
  claim every minute: Int { result.is_free(minute) == is_inside(minute, shifts) }

  Diary { free: spans.joined(shifts) }
}

fn Diary.book(edit self, shutoff: Shutoff) -> Outcome {
  claim if result is :booked(span) {
    span.end - span.start == shutoff.minutes and (old self).suits(span.start, shutoff)
  }

  // It's booked if it can be, at the earliest start.
  claim every start: Int {
    if (old self).suits(start, shutoff) { result is :booked(span) and span.start <= start }
  }

  claim (result is :no_time) == every start: Int { not (old self).has_time(start, shutoff.minutes) }
  claim every minute: Int {
    @is_free(minute) == ((old self).is_free(minute) and not result.takes(minute))
  }

  prove every start: Int {
    if @has_time(start, shutoff.minutes) {
      any gap in @free { gap.start <= start and start + shutoff.minutes <= gap.end }
    }
  } by {
    free_time_is_in_one_gap(self, start, shutoff.minutes)
  }

  var outcome = Outcome.no_time
  for at in 0..@free.size {
    invariant if outcome is :no_time {
      every gap in @free[..at] { gap.end - gap.start < shutoff.minutes }
    } else {
      any start: Int { (old self).has_time(start, shutoff.minutes) }
    }

    // Every start in an earlier gap would break a promise, so the first that's found is earliest.
    invariant every gap in @free[..at] {
      every start in gap.start..=gap.end - shutoff.minutes { not shutoff.may_start(start) }
    }

    gap = @free[at]
    if gap.end - gap.start < shutoff.minutes { continue }
    prove (old self).has_time(gap.start, shutoff.minutes)
    outcome = :water_needed
    start = shutoff.first_start(gap.start) else break
    span = Span { start, end: start + shutoff.minutes }
    if span.end <= gap.end {
      @use_up(at, span)
      return :booked(span)
    }
  }

  outcome
}

// Takes a span out of the gap that it's in.
fn Diary.use_up(edit self, at: Int, span: Span) {
  require 0 <= at < @free.size, @free[at].start <= span.start, span.end <= @free[at].end
  claim every minute: Int {
    @is_free(minute) == ((old self).is_free(minute) and not (span.start <= minute < span.end))
  }

  gap = @free.remove(at)
  prove every minute: Int {
    @is_free(minute) == ((old self).is_free(minute) and not (gap.start <= minute < gap.end))
  }

  if span.end < gap.end { @free.insert(at, Span { start: span.end, end: gap.end }) }
  if gap.start < span.start { @free.insert(at, Span { start: gap.start, end: span.start }) }
}

proof fn free_time_is_in_one_gap(diary: Diary, start: Int, length: Int) {
  require length > 0, diary.has_time(start, length)
  claim any gap in diary.free { gap.start <= start and start + length <= gap.end }

  if diary.free.first_where(each => each.start <= start < each.end) is some(gap) {
    prove not diary.is_free(gap.end)
  }
}

proof fn overlaps_share_a_minute(one: Outcome, other: Outcome) {
  claim if one.overlaps(other) {
    any minute: Int { one.takes(minute) and other.takes(minute) }
  }

  if one.overlaps(other) and one is :booked(a) and other is :booked(b) {
    prove one.takes(max(a.start, b.start)) and other.takes(max(a.start, b.start))
  }
}
