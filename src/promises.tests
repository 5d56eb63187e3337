import ./fixtures { hours }

test "a shutoff may touch a promise at either end" {
  shutoff = Shutoff(60, [hours(9, 10), hours(11, 12)], refill: 0)
  expect [480, 481, 600, 601].map(from => shutoff.first_start(from)) == [480, 600, 600, 720]
}

test "promises are kept across midnight, on every day" {
  midnight = each(0, 20_829) * minutes_per_day
  expect Shutoff(30, [hours(21, 27)], refill: 0).first_start(midnight) == midnight + 3 * 60
  expect Shutoff(61, [hours(0, 1)], refill: 0).first_start(midnight + 23 * 60) == midnight + 25 * 60
}

test "a shutoff that's longer than every gap between promises never starts" {
  expect Shutoff(23 * 60, [hours(8, 9)], refill: 0).first_start(9 * 60 + 1) == 33 * 60
  expect Shutoff(each(23 * 60 + 1, 10_000), [hours(8, 9)], refill: 0).first_start(each(0, 1439))
    is none
  expect Shutoff(1, [hours(0, 12), hours(12, 24)], refill: 0).first_start(0) is none
  expect Shutoff(10_000, [], refill: 0).first_start(5) == 5
}

test "a refill may touch a promise, but not run into it" {
  shutoff = Shutoff(40, [hours(9, 10)], refill: 20)
  expect [480, 481].map(from => shutoff.first_start(from)) == [480, 600]
  expect Shutoff(30, [hours(0, 1)], refill: 31).first_start(23 * 60) == 25 * 60
  expect Shutoff(1, [hours(8, 9)], refill: each(23 * 60, 1440)).first_start(0) is none
}
