// The countdown that a flag starts. Only whole days count, so the day of the flag doesn't, and
// today doesn't until it's over.
import time { Date }
import ../share/calendar { Calendar, DayKind }

pub type RescueDays = Int where 1 <= it <= 10, "Choose from 1 to 10 days."

// `calendar` is the owner's. Food that was taken may have `extra_days`, which count like the
// others.
pub data Countdown {
  flagged_on: Date,
  length: RescueDays,
  extra_days: Size = 0,
  calendar: Calendar,
}

// The working days that the owner has had since the flag.
fn Countdown.days_used(self, today: Date) -> Size {
  claim result == days_at_work(self, today)

  @flagged_on.through(today).count(day => {
    day != @flagged_on and day != today and @calendar.kind(day) is :working
  })
}

// This includes today, if it's a working day that counts.
pub fn Countdown.days_left(self, today: Date) -> Int {
  claim result == max(0, @length + @extra_days - days_at_work(self, today))

  max(0, @length + @extra_days - @days_used(today))
}

pub fn Countdown.has_run_out(self, today: Date) -> Bool {
  claim result == (days_at_work(self, today) >= @length + @extra_days)

  @days_left(today) == 0
}

// The owner's last day to rescue the food, unless their calendar changes.
pub fn Countdown.last_day(self) -> Date {
  claim every today: Date { @has_at_most(0, today) == (today > result) }

  var day = @flagged_on, counted = 0
  while counted < @length + @extra_days {
    invariant day >= @flagged_on and counted == worked_through(self, day)
    invariant not @has_at_most(0, day)

    spec yesterday = day
    day = day.plus_days(1) else break
    proof next_morning(self, yesterday, day)
    if @calendar.kind(day) is :working { counted += 1 }
  }

  prove every today: Date { @has_at_most(0, today) == (today > day) } by {
    days_only_add_up(self, today, day)
    days_only_add_up(self, day, today)
  }

  day
}

// The first day that counts.
pub fn Countdown.first_day(self) -> Date {
  Countdown { ..self, length: 1, extra_days: 0 }.last_day()
}

// The fewest extra days with which it would end on or after that date.
pub fn Countdown.extra_days_to_reach(self, date: Date) -> Size {
  claim every day: Date {
    if day <= date { days_at_work(self, day) < @length + result }
  }

  claim result == 0 or days_at_work(self, date) == @length + result - 1

  prove every day: Date {
    if day <= date { days_at_work(self, day) <= days_at_work(self, date) }
  } by {
    days_only_add_up(self, day, date)
  }

  max(0, @days_used(date) - (@length - 1))
}

// All that colleagues are told about a countdown, which leaves out the owner's calendar. `length`
// leaves out any extra days, since their number would tell of days that the owner has been away.
pub data Progress {
  flagged_on: Date,
  length: Int,
  days_left: Int,
  last_day: Date,
  today_is: DayKind,
}

// `office_day` can be ahead of `today` for some hours, if the office has changed its time zone.
pub fn Countdown.progress(self, today: Date, office_day: Date) -> Progress {
  kind = @calendar.kind(office_day)
  Progress {
    flagged_on: @flagged_on,
    length: @length,
    days_left: @days_left(today),
    last_day: @last_day(),
    today_is: if kind is :paused { :away } else { kind },  // so that it doesn't say who is disabled
  }
}

// All the countdowns that one container waits for. `main` is its owner's. If it's unclaimed, that's
// the countdown of someone who is never away, and `others` are those of its possible owners.
pub data Wait { main: Countdown, others: List<Countdown> }

pub fn Wait.has_run_out(self, today: Date) -> Bool {
  claim result == @has_at_most(0, today)

  @main.has_run_out(today) and @others.all(other => other.has_run_out(today))
}

// The most days left and the latest last day may be two people's. `today_is` comes from `main`
// alone, so that it doesn't tell of a possible owner who is away.
pub fn Wait.progress(self, today: Date, office_day: Date) -> Progress {
  claim every day: Date { (day > result.last_day) == @has_at_most(0, day) }
  claim every days: Int {
    (result.days_left <= days) == (days >= 0 and @has_at_most(days, today))
  }

  claim result.flagged_on == @main.flagged_on and result.length == @main.length
  spec kind = @main.calendar.kind(office_day)
  claim result.today_is == if kind is :paused { :away } else { kind }

  var shown = @main.progress(today, office_day)
  for done, other in @others {
    invariant every day: Date {
      (day > shown.last_day) == all_have_at_most(@main, @others[..done], 0, day)
    }

    invariant every days: Int {
      (shown.days_left <= days)
        == (days >= 0 and all_have_at_most(@main, @others[..done], days, today))
    }

    last_day = other.last_day()
    if last_day > shown.last_day { shown.last_day = last_day }

    // One person can hold a report up for months, so this doesn't count everyone else's days.
    if today <= last_day {
      shown.days_left = max(shown.days_left, other.days_left(today))
    }
  }

  shown
}

// ## What's promised

// The brief's rule, written without the code's helpers.
spec fn days_at_work(countdown: Countdown, today: Date) -> Int {
  countdown.flagged_on.through(today).count(day => {
    day != countdown.flagged_on
      and day != today
      and day.weekday() is 1..=5
      and not countdown.calendar.away.has(day)
      and not countdown.calendar.closed.has(day)
      and not countdown.calendar.paused.has(day)
  })
}

// Whether no more than this many of its working days are still to come.
pub spec fn Countdown.has_at_most(self, days: Int, today: Date) -> Bool {
  @length + @extra_days - days_at_work(self, today) <= days
}

spec fn all_have_at_most(main: Countdown, others: [Countdown], days: Int, today: Date) -> Bool {
  main.has_at_most(days, today) and every other in others { other.has_at_most(days, today) }
}

pub spec fn Wait.has_at_most(self, days: Int, today: Date) -> Bool {
  all_have_at_most(@main, @others, days, today)
}

// Food is safe for as long as its owner hasn't been back to work, however long that is.
pub proof fn safe_until_the_owner_is_back(countdown: Countdown, today: Date) {
  require every day in countdown.flagged_on.through(today) {
    day == countdown.flagged_on
      or day == today
      or day.weekday() is 6 | 7
      or countdown.calendar.away.has(day)
      or countdown.calendar.paused.has(day)
  }

  claim not countdown.has_run_out(today)
}

// A countdown stands still from one working day to the next.
pub proof fn stands_still_on_days_off(countdown: Countdown, first: Date, today: Date) {
  claim if every day: Date {
    not (first <= day < today and countdown.calendar.kind(day) is :working)
  } {
    countdown.days_left(today) >= countdown.days_left(first)
  }

  days_only_add_up(countdown, today, first)
  if first < today {
    days = countdown.flagged_on.through(today)
    split = countdown.flagged_on.through(first).size
    is_a_prefix(countdown.flagged_on, first, today)
    leaves_out_today(countdown, first)
    count_join(days[..split], days[split..], day => day != today and counts(countdown, day))
    prove every day in days[split..] { first < day <= today }
    count_range(days[split..], day => day != today and counts(countdown, day))
    prove days_at_work(countdown, today)
      == worked_through(countdown, first)
        + days[split..].count(day => day != today and counts(countdown, day))
  }
}

// More days that are away, closed or paused never cost an owner any time.
pub proof fn days_off_never_hurt(before: Countdown, after: Countdown, today: Date) {
  require after.flagged_on == before.flagged_on and after.length == before.length
  require after.extra_days == before.extra_days
  require every day in before.calendar.away { after.calendar.away.has(day) }
  require every day in before.calendar.closed { after.calendar.closed.has(day) }
  require every day in before.calendar.paused { after.calendar.paused.has(day) }
  claim after.days_left(today) >= before.days_left(today)
}

// Colleagues are told the same, whichever of an owner's days off are paused and whichever are away.
pub proof fn paused_looks_like_away(
  one: Countdown,
  other: Countdown,
  today: Date,
  office_day: Date,
) {
  require one.flagged_on == other.flagged_on and one.length == other.length
  require one.extra_days == other.extra_days
  require every day: Date {
    one.calendar.closed.has(day) == other.calendar.closed.has(day)
      and (one.calendar.away.has(day) or one.calendar.paused.has(day))
        == (other.calendar.away.has(day) or other.calendar.paused.has(day))
  }

  claim one.progress(today, office_day) == other.progress(today, office_day)
}

// ## Steps that the proofs above share

spec fn counts(countdown: Countdown, day: Date) -> Bool {
  day != countdown.flagged_on and countdown.calendar.kind(day) is :working
}

// Unlike `days_at_work`, this includes the day itself.
spec fn worked_through(countdown: Countdown, last: Date) -> Int {
  countdown.flagged_on.through(last).count(day => counts(countdown, day))
}

proof fn is_a_prefix(first: Date, earlier: Date, later: Date) {
  require earlier <= later
  claim first.through(earlier) == first.through(later)[..first.through(earlier).size]
}

proof fn leaves_out_today(countdown: Countdown, today: Date) {
  claim worked_through(countdown, today)
    == days_at_work(countdown, today)
      + Int(today >= countdown.flagged_on and counts(countdown, today))
}

proof fn next_morning(countdown: Countdown, yesterday: Date, today: Date) {
  require yesterday.plus_days(1) == today
  claim days_at_work(countdown, today) == worked_through(countdown, yesterday)
  claim worked_through(countdown, today)
    == days_at_work(countdown, today)
      + Int(today >= countdown.flagged_on and counts(countdown, today))

  is_a_prefix(countdown.flagged_on, yesterday, today)
  leaves_out_today(countdown, today)
}

proof fn days_only_add_up(countdown: Countdown, earlier: Date, later: Date) {
  claim if earlier < later {
    days_at_work(countdown, earlier)
      <= worked_through(countdown, earlier)
      <= days_at_work(countdown, later)
  }

  if earlier < later {
    is_a_prefix(countdown.flagged_on, earlier, later)
    leaves_out_today(countdown, earlier)
    leaves_out_today(countdown, later)
  }
}
