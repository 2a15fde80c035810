// When food is due, which means that it may be thrown out. This is the app's main rule. It finds
// whose countdowns a container waits for, and countdown.stet counts the days of each.
//
// Their calendars and a report's possible owners are private. They come from secrets.stet, and
// nothing that's pub here returns them.
part of state

// Whether the container is in the fridge, and every countdown that it waits for is over.
pub fn State.is_due(self, id: Str, container: Container, present: Present) -> Bool {
  claim result
    == (container.exit is none
      and container.flag is some(flag)
      and if container.owner_id is some(owner_id) {
        @has_run_out(flag, @calendar_of(owner_id), present)
      } else {
        @has_run_out(flag, Calendar { closed: @closed_days }, present) and every person: Text {
          if @may_own(person, id) { @has_run_out(flag, @calendar_of(person), present) }
        }
      })

  flag = container.flag else return false
  container.exit is none
    and @wait_of(id, container, flag).has_run_out(@unfinished_day(flag, present))
}

pub fn State.all_due(self, present: Present) -> List<Listed> {
  claim every listed in result {
    @containers.row(listed.id) is some(container)
      and container.renewed_on == listed.renewed_on
      and @is_due(listed.id, container, present)
  }

  claim every (id, container) in @containers.entries() {
    if @is_due(id, container, present) {
      result.has(Listed { id, renewed_on: container.renewed_on })
    }
  }

  due = @containers.all().to_list().filter(((id, container)) => @is_due(id, container, present))
  due.map(((id, container)) => Listed { id, renewed_on: container.renewed_on })
}

// ## What a card shows

pub fn State.progress_of(self, id: Str, container: Container, present: Present) -> Progress? {
  claim (result is none) == (container.flag is none)

  // "Time's up" is shown for just the containers that are due.
  claim if container.exit is none { (result?.days_left == 0) == @is_due(id, container, present) }

  // It shows the latest last day and the most days left, and never that a possible owner is away.
  claim if result is some(shown) and container.flag is some(raised) {
    every day: Date {
      (day > shown.last_day) == @has_at_most(id, container, raised, 0, day)
    }
  }

  claim if result is some(shown) and container.flag is some(raised) {
    every days: Int {
      (shown.days_left <= days)
        == (days >= 0
          and @has_at_most(id, container, raised, days, @unfinished_day(raised, present)))
    }
  }

  claim if container.is_unclaimed() { result?.today_is != :away and result?.today_is != :paused }

  flag = try container.flag
  @wait_of(id, container, flag).progress(@unfinished_day(flag, present), office_day: present.today)
}

pub fn State.safe_through(self, id: Str, flagged: Container, present: Present) -> Date {
  require flagged.flag is not none

  // A rule and the code both rely on this, so only its claim would notice a mistake in it.
  claim @progress_of(id, flagged, present)?.last_day == result
  claim if flagged.owner_id is some(owner_id) and flagged.flag is some(flag) {
    every day: Date {
      (day > result) == @countdown_on(flag, @calendar_of(owner_id)).has_at_most(0, day)
    }
  }

  @progress_of(id, flagged, present)?.last_day else panic("it's flagged")
}

// ## The countdowns that a container waits for

fn State.wait_of(self, id: Str, container: Container, flag: Flag) -> Wait {
  claim every days: Int, today: Date {
    result.has_at_most(days, today) == @has_at_most(id, container, flag, days, today)
  }

  if container.owner_id is some(owner_id) {
    return Wait { main: @countdown_on(flag, @calendar_of(owner_id)), others: [] }
  }

  main = @countdown_on(flag, Calendar { closed: @closed_days })
  people = @possible_owners_of(id)
  others = people.map(person => Countdown { ..main, calendar: @calendar_of(person) })
  prove every person in people {
    any other in others { identical(other, @countdown_on(flag, @calendar_of(person))) }
  }

  prove every other in others {
    any person in people { identical(other, @countdown_on(flag, @calendar_of(person))) }
  }

  Wait { main, others }
}

fn State.countdown_on(self, flag: Flag, calendar: Calendar) -> Countdown {
  flagged_on = @date_for(flag, flag.raised_at)
  Countdown {
    flagged_on,
    length: flag.length,
    extra_days: flag.read_extra_days(flagged_on),
    calendar,
  }
}

// The first day that isn't over. If the office has changed its zone since the flag, a day has to be
// over in both, so that the change can't cut it short.
fn State.unfinished_day(self, flag: Flag, present: Present) -> Date {
  claim if @zone_of_flag(flag) == @settings.time_zone {
    result == present.today
  } else {
    time.epoch_day(result)
      == min(time.epoch_day(present.today), time.epoch_day(@date_for(flag, present.now)))
  }

  if @zone_of_flag(flag) == @settings.time_zone { return present.today }
  by_old_clocks = @date_for(flag, present.now)
  if by_old_clocks < present.today { by_old_clocks } else { present.today }
}

// ## A taker's extra days

// The flag that food has once the user takes it, if it was shown as safe through that date.
pub fn State.flag_for_taker(self, taker: User, flag: Flag, shown: Date) -> Flag {
  spec taken = @countdown_on(result, @calendar_of(taker.id))
  claim result.only_replaces_extra_days_of(flag)
  claim every day: Date {
    if taken.has_at_most(0, day) { day > shown }
  }

  claim result.extra_days == 0 or taken.has_at_most(1, shown)

  theirs = @countdown_on(flag.with_extra_days(0), @calendar_of(taker.id))
  flag.with_extra_days(theirs.extra_days_to_reach(shown))
}

// ## A possible owner's own last day

// This is none unless they're a possible owner who hasn't answered.
fn State.countdown_for(self, person_id: Str, id: Str, container: Container) -> Countdown? {
  if not @is_possible_owner(person_id, id) { return none }
  @countdown_on(try container.flag, @calendar_of(person_id))
}

pub fn State.own_last_day(self, user: User, id: Str, container: Container) -> Date? {
  claim (result is not none) == (@may_own(user.id, id) and container.flag is not none)
  claim if result is some(last_day) and container.flag is some(flag) {
    every day: Date {
      (day > last_day) == @countdown_on(flag, @calendar_of(user.id)).has_at_most(0, day)
    }
  }

  @countdown_for(user.id, id, container)?.last_day()
}

// Their last day, if `today` is the first that counts for them. It's only for their own reminder.
pub fn State.last_day_to_mail(
  self,
  person_id: Str,
  id: Str,
  container: Container,
  today: Date,
) -> Date? {
  theirs = try @countdown_for(person_id, id, container)
  if theirs.first_day() == today { theirs.last_day() } else { none }
}

// ## For the claims above

// Whether this person's days count for the container.
pub spec fn State.waits_for(self, id: Str, container: Container, person_id: Str) -> Bool {
  if container.is_unclaimed() { @may_own(person_id, id) } else { container.owner_id == person_id }
}

// Whether no countdown that it waits for leaves more than this many days.
spec fn State.has_at_most(
  self,
  id: Str,
  container: Container,
  flag: Flag,
  days: Int,
  today: Date,
) -> Bool {
  is_within = not container.is_unclaimed()
    or @countdown_on(flag, Calendar { closed: @closed_days }).has_at_most(days, today)

  is_within and every person: Text {
    if @waits_for(id, container, person) {
      @countdown_on(flag, @calendar_of(person)).has_at_most(days, today)
    }
  }
}

spec fn State.has_run_out(self, flag: Flag, calendar: Calendar, present: Present) -> Bool {
  Countdown {
    flagged_on: @date_for(flag, flag.raised_at),
    length: flag.length,
    extra_days: flag.read_extra_days(@date_for(flag, flag.raised_at)),
    calendar,
  }.has_run_out(@unfinished_day(flag, present))
}
