// Marking the days when a colleague is away, or the whole office is closed.
import calls
import time { Date }
import server/backend { Now, Staff, User }
import ../share/calendar { Calendar, can_mark, is_weekend, max_days_back }
import ./state { State }

pub data MyDays { today: Date, time_zone: Text, calendar: Calendar }

export query mine(user: User, db: State, now: Now) -> MyDays {
  // You're shown your own days, just as they're saved.
  claim succeeds and result.calendar.closed == db.closed_days
  claim succeeds and every day: Date { result.calendar.away.has(day) == db.is_away(user.id, day) }
  claim succeeds and every day: Date {
    result.calendar.paused.has(day) == db.is_paused(user.id, day)
  }

  MyDays {
    today: db.date_of(now),
    time_zone: db.settings.time_zone,
    calendar: db.own_calendar(user),
  }
}

export mutation set_away(user: User, edit db: State, now: Now, day: Date, is_away: Bool) {
  claim succeeds == is_in_reach(day, (old db).date_of(now))
  claim every other: Date {
    db.is_away(user.id, other)
      == if succeeds and other == day { is_away } else { (old db).is_away(user.id, other) }
  }

  check_markable(day, db.date_of(now))
  db.set_away(user, [day], is_away)
}

// Monday is 1.
pub type Weekday = Int where 1 <= it <= 5

// Both `first` and `last` are included. With a `weekday`, it's just that day of each week.
pub data Stretch { first: Date, last: Date, weekday: Weekday? = none }

// Returns how many weekdays the stretch has.
export mutation set_stretch(
  user: User,
  edit db: State,
  now: Now,
  stretch: Stretch,
  is_away: Bool,
) -> Int {
  spec today = (old db).date_of(now)
  claim succeeds
    == (is_in_reach(stretch.first, today)
      and is_in_reach(stretch.last, today)
      and any day: Date { stretch.covers(day) })
  claim every day: Date {
    db.is_away(user.id, day)
      == if succeeds and stretch.covers(day) { is_away } else { (old db).is_away(user.id, day) }
  }

  Stretch { first, last, weekday } = stretch
  check_markable(first, db.date_of(now), field: "first")
  check_markable(last, db.date_of(now), field: "last")
  if last < first {
    fail calls.invalid("The last day can't be before the first.", field: "last")
  }

  days = first.through(last)
    .filter(day => not is_weekend(day) and (weekday is none or weekday == day.weekday()))
  if days.is_empty() {
    fail calls.invalid("There's no such weekday between those dates.")
  }

  db.set_away(user, days, is_away)
  days.size
}

export mutation set_closed(_staff: Staff, edit db: State, now: Now, day: Date, is_closed: Bool) {
  claim succeeds
    == (is_in_reach(day, (old db).date_of(now))
      and (is_closed or day > (old db).latest_day_begun(now)))
  claim every other: Date {
    db.closed_days.has(other)
      == if succeeds and other == day { is_closed } else { (old db).closed_days.has(other) }
  }

  check_markable(day, db.date_of(now))
  if not is_closed and day <= db.latest_day_begun(now) {
    fail calls.invalid(
      "A day that has begun can't be reopened, since that would shorten people's countdowns."
    )
  }

  if is_closed { db.closed_days.add(day) } else { db.closed_days.swap_remove(day) }
}

fn check_markable(day: Date, today: Date, field: Str? = none) {
  if not can_mark(day, today) {
    fail calls.invalid(
      "Choose a day between {max_days_back} days ago and a year from now.",
      field: field,
    )
  }
}

// ## For the claims above, written without the code's helpers

spec fn is_in_reach(day: Date, today: Date) -> Bool {
  -60 <= time.epoch_day(day) - time.epoch_day(today) <= 366
}

spec fn Stretch.covers(self, day: Date) -> Bool {
  @first <= day <= @last
    and if @weekday is some(only) { day.weekday() == only } else { day.weekday() is 1..=5 }
}
