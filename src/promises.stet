// The hours when guests have been promised water, every day, and the shutoffs that those rule out.
import ./spans { Span, are_apart, is_inside }
import ./times { Hours, minutes_per_day }

// The minute, of any date, is within the hours of that day or of the day before.
spec fn is_within(minute: Int, hours: Hours) -> Bool {
  (minute - hours.start).floor_mod(minutes_per_day) < hours.end - hours.start
}

pub spec fn is_promised(minute: Int, promised: [Hours]) -> Bool {
  any hours in promised { is_within(minute, hours) }
}

pub spec fn keeps_promises(start: Int, length: Int, promised: [Hours]) -> Bool {
  every minute in start..start + length { not is_promised(minute, promised) }
}

// A shutoff that has yet to be given a time. The plumber works for `minutes`, and the rooms then
// stay dry for `refill` more.
pub type Shutoff {
  pub readonly minutes: Int,
  pub readonly refill: Int,
  pub readonly promised: List<Hours>,
  // The starts that would break a promise. Every day is alike, so two days of them are enough to
  // look a whole day ahead from any time.
  barred: List<Span>,
}
  claim @minutes > 0 and @refill >= 0 and are_apart(@barred)
  claim every start in 0..2 * minutes_per_day {
    is_inside(start, @barred) != keeps_promises(start, @minutes + @refill, @promised)
  }

pub spec fn Shutoff.may_start(self, start: Int) -> Bool {
  keeps_promises(start, @minutes + @refill, @promised)
}

pub fn Shutoff.new(minutes: Int, promised: [Hours], refill: Int) -> Shutoff {
  require minutes > 0, refill >= 0
  claim result.minutes == minutes and result.refill == refill and result.promised == promised

  dry_for = minutes + refill

  // A promise may reach into the two days from the day before, and a shutoff into the day after.
  barred = promised.flat_map(hours => [-1, 0, 1, 2].map(day => barred_by(hours, day, dry_for)))
  prove every start in 0..2 * minutes_per_day {
    is_inside(start, barred) != keeps_promises(start, dry_for, promised)
  } by {
    prove is_inside(start, barred) == is_barred(start, dry_for, promised)
    four_days_suffice(start, dry_for, promised)
  }

  Shutoff { minutes, refill, promised, barred: spans.joined(barred) }
}

fn barred_by(hours: Hours, day: Int, minutes: Int) -> Span {
  midnight = day * minutes_per_day
  Span { start: midnight + hours.start - minutes + 1, end: midnight + hours.end }
}

// Returns the first start, at or after `from`, that takes nobody's promised water.
pub fn Shutoff.first_start(self, from: Int) -> Int? {
  claim if result is some(start) { from <= start and @may_start(start) }
  claim every other: Int {
    if from <= other and @may_start(other) { result is some(start) and start <= other }
  }

  time = from.floor_mod(minutes_per_day)
  wait = spans.first_outside(@barred, time) - time
  proof days_are_alike(from + wait, time + wait, @minutes + @refill, @promised)
  prove every other: Int {
    if from <= other and @may_start(other) { wait <= (other - from).floor_mod(minutes_per_day) }
  }

  if wait < minutes_per_day { from + wait } else { none }
}

// The rest is for the proofs above.

// The shutoff runs into the hours that start on this day.
spec fn meets(start: Int, length: Int, hours: Hours, day: Int) -> Bool {
  day * minutes_per_day + hours.start - length < start < day * minutes_per_day + hours.end
}

spec fn is_barred(start: Int, length: Int, promised: [Hours]) -> Bool {
  any hours in promised {
    any day in [-1, 0, 1, 2] { meets(start, length, hours, day) }
  }
}

proof fn four_days_suffice(start: Int, length: Int, promised: [Hours]) {
  require 0 <= start < 2 * minutes_per_day, length > 0
  claim is_barred(start, length, promised) != keeps_promises(start, length, promised)

  prove every hours in promised {
    every day in -1..3 {
      if meets(start, length, hours, day) { not keeps_promises(start, length, promised) }
    }
  } by {
    prove is_promised(max(start, day * minutes_per_day + hours.start), promised)
  }
}

proof fn days_are_alike(start: Int, other: Int, length: Int, promised: [Hours]) {
  require (other - start).floor_mod(minutes_per_day) == 0
  claim if keeps_promises(other, length, promised) { keeps_promises(start, length, promised) }

  if keeps_promises(other, length, promised) {
    prove every minute in start..start + length { not is_promised(minute, promised) } by {
      prove not is_promised(minute + other - start, promised)
    }
  }
}
