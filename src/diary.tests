fn span(start: Int, end: Int) -> Span { Span { start, end } }

test "a shutoff is never split, and a shorter one fills an earlier gap" {
  var diary = Diary([span(150, 200), span(0, 50), span(100, 150)])
  expect diary.book(Shutoff(101, [], refill: 0)) == :no_time
  expect diary.book(Shutoff(60, [], refill: 0)) == :booked(span(100, 160))
  expect diary.book(Shutoff(50, [], refill: 0)) == :booked(span(0, 50))
  expect diary.book(Shutoff(40, [], refill: 0)) == :booked(span(160, 200))
  expect diary.book(Shutoff(1, [], refill: 0)) == :no_time
}

test "the time on both sides of a shutoff stays free" {
  var diary = Diary([span(0, 100)])
  expect diary.book(Shutoff(40, [span(10, 30)], refill: 0)) == :booked(span(30, 70))
  expect diary.book(Shutoff(30, [], refill: 0)) == :booked(span(0, 30))
  expect diary.book(Shutoff(30, [], refill: 0)) == :booked(span(70, 100))
}

test "promises are blamed only while there's time that they rule out" {
  var diary = Diary([span(0, 100)])
  awkward = Shutoff(60, [span(40, 50)], refill: 0)
  expect diary.book(awkward) == :water_needed
  expect diary.book(Shutoff(60, [], refill: 0)) == :booked(span(0, 60))
  expect diary.book(awkward) == :no_time
}

test "the longest goes first, and ties go in the order given" {
  expect book_all([10, 30, 10, 99, 10].map(minutes => Shutoff(minutes, [], refill: 0)), [
    span(0, 50),
  ]) == [:booked(span(30, 40)), :booked(span(0, 30)), :booked(span(40, 50)), :no_time, :no_time]
}

test "a refill leaves the plumber free, and may outlast the shift" {
  var diary = Diary([span(0, 100)])
  expect diary.book(Shutoff(60, [], refill: 30)) == :booked(span(0, 60))
  expect diary.book(Shutoff(40, [], refill: 1440)) == :booked(span(60, 100))
}

test "a promise after the shift is blamed if only the refill would break it" {
  var diary = Diary([span(0, 100)])
  expect diary.book(Shutoff(100, [span(120, 130)], refill: 21)) == :water_needed
  expect diary.book(Shutoff(100, [span(120, 130)], refill: 20)) == :booked(span(0, 100))
}

test "a refill doesn't count toward which shutoff is longest" {
  expect book_all([Shutoff(10, [], refill: 50), Shutoff(20, [], refill: 0)], [span(0, 100)])
    == [:booked(span(20, 30)), :booked(span(0, 20))]
}
