import ./helpers { march }

fn flagged(day: Int, away: [Int] = [], closed: [Int] = [], length: RescueDays = 3) -> Countdown {
  Countdown {
    flagged_on: march(day),
    length,
    calendar: Calendar { away: Set.of(away.map(march)), closed: Set.of(closed.map(march)) },
  }
}

fn left_on(countdown: Countdown, days: [Int]) -> List<Int> {
  days.map(day => countdown.days_left(march(day)))
}

test "a flag on Monday leaves all of Tuesday, Wednesday and Thursday" {
  expect left_on(flagged(1), [1, 2, 3, 4, 5, 30]) == [3, 3, 2, 1, 0, 0]
  expect flagged(1).last_day() == march(4)
}

test "a weekend doesn't count" {
  expect left_on(flagged(4), [5, 6, 7, 8, 9, 10]) == [3, 2, 2, 2, 1, 0]
  expect flagged(each(5, 6, 7)).last_day() == march(10)
}

test "days away and closed days don't count, and a day that's both is skipped once" {
  countdown = flagged(1, away: [8, 3, 6, 4], closed: [4, 9])
  expect left_on(countdown, [3, 5, 6, 10, 11]) == [2, 2, 1, 1, 0]
  expect countdown.last_day() == march(10)
}

test "a countdown waits through a year of leave" {
  countdown = flagged(1, away: List.filled_by(365, i => i + 2))
  expect countdown.days_left(march(367)) == 3
  expect countdown.last_day() == Date { year: 2028, month: 3, day: 3 }
}

test "nothing has counted if the clock is set back to before the flag" {
  expect flagged(15).days_left(march(1)) == 3
}

type SpringDay = Int where 1 <= it <= 45

test "a countdown runs out just when its last day is over" (
  start: SpringDay,
  today: SpringDay,
  away: List<SpringDay>,
  closed: List<SpringDay>,
  paused: List<SpringDay>,
  length: RescueDays,
) {
  var countdown = flagged(start, away, closed, length)
  countdown.calendar.paused = Set.of(paused.map(march))
  expect countdown.has_run_out(march(today)) == (march(today) > countdown.last_day())

  // This model knows nothing of dates, but only that day 1 is a Monday.
  var left: Int = length
  for day in 1..today {
    is_off = (day - 1) % 7 >= 5 or away.has(day) or closed.has(day) or paused.has(day)
    if day > start and not is_off and left > 0 { left -= 1 }
  }

  expect countdown.days_left(march(today)) == left
}

test "a wait has the most days left and the latest last day, even if they're two people's" {
  (late_start, late_end) = (flagged(1, away: [2, 3, 4, 5]), flagged(1, away: [3, 4, 5, 8, 9, 10]))
  wait = Wait { main: flagged(1), others: [late_start, late_end] }
  shown = wait.progress(march(4), march(4))
  expect (shown.days_left, shown.last_day, shown.today_is) == (3, march(12), :working)
  expect not wait.has_run_out(march(12)) and wait.has_run_out(march(13))
}

test "a wait for nobody else is just its main countdown" (today: SpringDay, away: List<SpringDay>) {
  (main, day) = (flagged(1, away), march(today))
  wait = Wait { main, others: [] }
  expect wait.progress(day, day) == main.progress(day, day)
  expect wait.has_run_out(day) == main.has_run_out(day)
}

test "extra days count like any others" {
  countdown = Countdown { ..flagged(1, away: [9, 11]), extra_days: 4 }
  expect left_on(countdown, [1, 2, 5, 6, 9, 10, 11, 12, 13]) == [7, 7, 4, 3, 2, 2, 1, 1, 0]
  expect countdown.last_day() == march(12)
  expect not countdown.has_run_out(march(12)) and countdown.has_run_out(march(13))
}

test "extra days are just enough to end on or after a date" (
  start: SpringDay,
  away: List<SpringDay>,
  closed: List<SpringDay>,
  length: RescueDays,
  date: SpringDay,
) {
  plain = flagged(start, away, closed, length)
  var longer = copy plain
  while longer.last_day() < march(date) { longer.extra_days += 1 }
  expect plain.extra_days_to_reach(march(date)) == longer.extra_days
}
