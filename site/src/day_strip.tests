import ../../src/helpers { march }

// The steps of three days from a flag on Tuesday, March 2, each with its first and last day.
fn steps_through(last: Int, days: Calendar = Calendar {}) -> List<(StepKind, Int, Int)> {
  countdown = Progress {
    flagged_on: march(2),
    length: 3,
    days_left: 3,
    last_day: march(last),
    today_is: :working,
  }

  steps(countdown, days).map(step => (step.kind, Int(step.first.day), Int(step.last.day)))
}

test "a weekend after the countdown's own days is part of its extra time" {
  expect steps_through(16) == [
    (:counted_day(1), 3, 3),
    (:counted_day(2), 4, 4),
    (:counted_day(3), 5, 5),
    (:extra_time, 6, 16),
  ]
}

test "a weekend before the last of them isn't" {
  expect steps_through(9, Calendar { closed: Set.of([march(3)]) }) == [
    (:closed, 3, 3),
    (:counted_day(1), 4, 4),
    (:counted_day(2), 5, 5),
    (:weekend, 6, 7),
    (:counted_day(3), 8, 8),
    (:extra_time, 9, 9),
  ]
}

test "other days off break extra time, and take the weekend beside them" {
  days = Calendar {
    closed: Set.of([march(12)]),
    away: Set.of([march(15), march(17)]),
    paused: Set.of([march(18)]),
  }

  expect steps_through(19, days)[3..] == [
    (:extra_time, 6, 11),
    (:away, 12, 15),
    (:extra_time, 16, 16),
    (:paused, 17, 18),
    (:extra_time, 19, 19),
  ]
}
