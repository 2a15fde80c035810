// The only ways in which other modules can reach State's private tables. A User can't be forged, so
// a function that takes one can't be asked about anyone but the caller.
part of state

// ## Days away, and paused days

// What's saved, for the claims of other modules.
pub spec fn State.is_away(self, person_id: Str, day: Date) -> Bool {
  @days_away.row(person_id)?.has(day) == true
}

pub spec fn State.is_paused(self, person_id: Str, day: Date) -> Bool {
  @paused_days.row(person_id)?.has(day) == true
}

// A countdown counts no other days.
pub spec fn State.is_working_day(self, person_id: Str, day: Date) -> Bool {
  @calendar_of(person_id).kind(day) is :working
}

fn State.calendar_of(self, person_id: Str) -> Calendar {
  // The rules and the code both rely on this, so only its claim would notice a mistake in it.
  claim result.closed == @closed_days
  claim every day: Date { result.away.has(day) == @is_away(person_id, day) }
  claim every day: Date { result.paused.has(day) == @is_paused(person_id, day) }

  Calendar {
    away: @days_away.get(person_id) else Set(),
    closed: @closed_days,
    paused: @paused_days.get(person_id) else Set(),
  }
}

pub fn State.own_calendar(self, user: User) -> Calendar { @calendar_of(user.id) }

pub fn State.is_own_pause(self, user: User, day: Date) -> Bool {
  @paused_days.get(user.id)?.has(day) == true
}

// The pause may be still to begin, if a change of time zone has put the office's date back.
fn State.has_pause_left(self, person_id: Str, today: Date) -> Bool {
  @paused_days.get(person_id) is some(paused) and paused.any(day => day >= today)
}

pub fn State.set_away(edit self, user: User, days: [Date], is_away: Bool) {
  claim every day: Date {
    @is_away(user.id, day) == if days.has(day) { is_away } else { (old self).is_away(user.id, day) }
  }

  var away = @days_away.get(user.id) else Set()
  for done, day in days {
    invariant every other: Date {
      away.has(other) == if days[..done].has(other) { is_away } else { @is_away(user.id, other) }
    }

    if is_away { away.add(day) } else { away.swap_remove(day) }
  }

  @days_away.put(user.id, away)
}

// A pause is saved as its dates, so that no later change of time zone can move it.
pub fn State.start_pause(edit self, person_id: Str, now: Moment) {
  spec today = (old self).date_of(now)
  claim every day: Date {
    @is_paused(person_id, day)
      == ((old self).is_paused(person_id, day) or 0 <= time.days_between(today, day) <= 13)
  }

  first = @date_of(now)
  last = first.plus_days(days_in_pause - 1) else panic("the clock is before the end of 9999")
  earlier = @paused_days.get(person_id) else Set()
  @paused_days.put(person_id, earlier.union(Set.of(first.through(last))))
}

// Nothing has changed since `before`, except that this person may have more paused days, and that
// their invitations may have gone, along with the names on them.
pub spec fn State.only_adds_paused_days(self, before: State, person_id: Str) -> Bool {
  identical(self, State { ..before, paused_days: @paused_days, names: @names, inviters: @inviters })
    and @paused_days.differs_only_at(before.paused_days, person_id)
    and every id: Text {
      @names.row(id) == before.names.row(id) or before.inviters.row(id) == person_id
    }
    and every day: Date {
      if before.is_paused(person_id, day) { @is_paused(person_id, day) }
    }
}

// ## Countdowns

// Whether this person's days count for the container.
pub spec fn State.waits_for(self, id: Str, container: Container, person_id: Str) -> Bool {
  if container.is_unclaimed() { @may_own(person_id, id) } else { container.owner_id == person_id }
}

fn State.countdown_on(self, flag: Flag, calendar: Calendar) -> Countdown {
  flagged_on = @date_for(flag, flag.raised_at)
  Countdown {
    flagged_on,
    length: flag.length,
    extra_days: flag.all_extra_days(flagged_on),
    calendar,
  }
}

// A kept date stands for the extra days that would reach it with no days off. So the food is safe
// through that date whatever is cleared, and each day off still moves its end later.
fn Flag.all_extra_days(self, flagged_on: Date) -> Size {
  claim if @kept_through is none { result == @extra_days }

  kept = @kept_through else return @extra_days
  Countdown { flagged_on, length: @length, calendar: Calendar {} }.extra_days_to_reach(kept)
}

// The flag that food has once the user takes it, if it was shown as safe through that date.
pub fn State.flag_for_taker(self, taker: User, flag: Flag, shown: Date) -> Flag {
  spec taken = @countdown_on(result, @calendar_of(taker.id))
  claim result == Flag { ..flag, extra_days: result.extra_days, kept_through: none }
  claim every day: Date {
    if taken.has_at_most(0, day) { day > shown }
  }

  claim result.extra_days == 0 or taken.has_at_most(1, shown)

  plain = Flag { ..flag, extra_days: 0, kept_through: none }
  theirs = @countdown_on(plain, @calendar_of(taker.id))
  Flag { ..plain, extra_days: theirs.extra_days_to_reach(shown) }
}

// Whether no countdown that it waits for leaves more than this many days.
spec fn State.has_at_most(
  self,
  id: Str,
  container: Container,
  flag: Flag,
  days: Int,
  today: Date,
) -> Bool {
  is_within = not container.is_unclaimed()
    or @countdown_on(flag, Calendar { closed: @closed_days }).has_at_most(days, today)

  is_within and every person: Text {
    if @waits_for(id, container, person) {
      @countdown_on(flag, @calendar_of(person)).has_at_most(days, today)
    }
  }
}

fn State.wait_of(self, id: Str, container: Container, flag: Flag) -> Wait {
  claim every days: Int, today: Date {
    result.has_at_most(days, today) == @has_at_most(id, container, flag, days, today)
  }

  if container.owner_id is some(owner_id) {
    return Wait { main: @countdown_on(flag, @calendar_of(owner_id)), others: [] }
  }

  main = @countdown_on(flag, Calendar { closed: @closed_days })
  people = (@possible_owners.get(id) else Set()).keys()
  others = people.map(person => Countdown { ..main, calendar: @calendar_of(person) })
  prove every person in people {
    any other in others { identical(other, @countdown_on(flag, @calendar_of(person))) }
  }

  Wait { main, others }
}

// The first day that isn't over. If the office has changed its zone since the flag, a day has to be
// over in both, so that the change can't cut it short.
fn State.unfinished_day(self, flag: Flag, present: Present) -> Date {
  claim if @zone_of(flag) == @settings.time_zone {
    result == present.today
  } else {
    time.epoch_day(result)
      == min(time.epoch_day(present.today), time.epoch_day(@date_for(flag, present.now)))
  }

  if @zone_of(flag) == @settings.time_zone { return present.today }
  by_old_clocks = @date_for(flag, present.now)
  if by_old_clocks < present.today { by_old_clocks } else { present.today }
}

pub fn State.progress_of(self, id: Str, container: Container, present: Present) -> Progress? {
  claim (result is none) == (container.flag is none)

  // "Time's up" is shown for just the containers that are due.
  claim if container.exit is none { (result?.days_left == 0) == @is_due(id, container, present) }

  // It shows the latest last day and the most days left, and never that a possible owner is away.
  claim if result is some(shown) and container.flag is some(raised) {
    every day: Date {
      (day > shown.last_day) == @has_at_most(id, container, raised, 0, day)
    }
  }

  claim if result is some(shown) and container.flag is some(raised) {
    every days: Int {
      (shown.days_left <= days)
        == (days >= 0
          and @has_at_most(id, container, raised, days, @unfinished_day(raised, present)))
    }
  }

  claim if container.is_unclaimed() { result?.today_is != :away and result?.today_is != :paused }

  flag = try container.flag
  @wait_of(id, container, flag).progress(@unfinished_day(flag, present), office_day: present.today)
}

pub fn State.safe_through(self, id: Str, flagged: Container, present: Present) -> Date {
  require flagged.flag is not none

  // A rule and the code both rely on this, so only its claim would notice a mistake in it.
  claim @progress_of(id, flagged, present)?.last_day == result
  claim if flagged.owner_id is some(owner_id) and flagged.flag is some(flag) {
    every day: Date {
      (day > result) == @countdown_on(flag, @calendar_of(owner_id)).has_at_most(0, day)
    }
  }

  @progress_of(id, flagged, present)?.last_day else panic("it's flagged")
}

// Whether the container is in the fridge, and every countdown that it waits for is over.
pub fn State.is_due(self, id: Str, container: Container, present: Present) -> Bool {
  claim result
    == (container.exit is none
      and container.flag is some(flag)
      and if container.owner_id is some(owner_id) {
        @has_run_out(flag, @calendar_of(owner_id), present)
      } else {
        @has_run_out(flag, Calendar { closed: @closed_days }, present) and every person: Text {
          if @may_own(person, id) { @has_run_out(flag, @calendar_of(person), present) }
        }
      })

  flag = container.flag else return false
  container.exit is none
    and @wait_of(id, container, flag).has_run_out(@unfinished_day(flag, present))
}

spec fn State.has_run_out(self, flag: Flag, calendar: Calendar, present: Present) -> Bool {
  Countdown {
    flagged_on: @date_for(flag, flag.raised_at),
    length: flag.length,
    extra_days: flag.all_extra_days(@date_for(flag, flag.raised_at)),
    calendar,
  }.has_run_out(@unfinished_day(flag, present))
}

pub fn State.all_due(self, present: Present) -> List<Listed> {
  claim every listed in result {
    @containers.row(listed.id) is some(container)
      and container.renewed_on == listed.renewed_on
      and @is_due(listed.id, container, present)
  }

  claim every (id, container) in @containers.entries() {
    if @is_due(id, container, present) {
      result.has(Listed { id, renewed_on: container.renewed_on })
    }
  }

  due = @containers.all().to_list().filter(((id, container)) => @is_due(id, container, present))
  due.map(((id, container)) => Listed { id, renewed_on: container.renewed_on })
}

// ## Possible owners
// Nothing here returns their ids.

// Whether they're a possible owner who hasn't answered.
pub spec fn State.may_own(self, person_id: Str, container_id: Str) -> Bool {
  @possible_owners.row(container_id)?.has(person_id) == true
}

// Anyone on long leave is left out, since they've answered already.
pub fn State.set_possible_owners(edit self, container_id: Str, everyone: [Member], now: Moment) {
  claim every id: Text {
    @may_own(id, container_id) == any person in everyone {
      person.id == id and is_waited_for(old self, person, (old self).date_of(now))
    }
  }

  today = @date_of(now)
  people = everyone.filter(person => {
    can_sign_in = not person.disabled and not person.invited
    (can_sign_in or @has_pause_left(person.id, today)) and @long_leave.get(person.id) != true
  })

  @possible_owners.insert(container_id, Set.of(people.map(person => person.id)))
}

// This is none unless they're a possible owner who hasn't answered.
fn State.countdown_for(self, person_id: Str, id: Str, container: Container) -> Countdown? {
  if @possible_owners.read(id, people => people.has(person_id)) != true { return none }
  @countdown_on(try container.flag, @calendar_of(person_id))
}

pub fn State.own_last_day(self, user: User, id: Str, container: Container) -> Date? {
  claim (result is not none) == (@may_own(user.id, id) and container.flag is not none)
  claim if result is some(last_day) and container.flag is some(flag) {
    every day: Date {
      (day > last_day) == @countdown_on(flag, @calendar_of(user.id)).has_at_most(0, day)
    }
  }

  @countdown_for(user.id, id, container)?.last_day()
}

// Their last day, if `today` is the first that counts for them. It's only for their own reminder.
pub fn State.last_day_to_mail(
  self,
  person_id: Str,
  id: Str,
  container: Container,
  today: Date,
) -> Date? {
  theirs = try @countdown_for(person_id, id, container)
  if theirs.first_day() == today { theirs.last_day() } else { none }
}

pub fn State.answer_not_mine(edit self, user: User, container_id: Str) {
  _ = @possible_owners.update(container_id, people => { people.swap_remove(user.id) })
}

pub fn State.is_on_long_leave(self, user: User) -> Bool { @long_leave.get(user.id) == true }

// Turning it on answers for what's been thrown out too, since that may be put back.
pub fn State.set_long_leave(edit self, user: User, is_on: Bool) {
  @long_leave.put(user.id, is_on)
  if not is_on { return }
  spec before = self
  ids = @possible_owners.keys_in(:all)
  for done, id in ids {
    invariant every person: Text, other_id: Text {
      @may_own(person, other_id)
        == (before.may_own(person, other_id)
          and not (person == user.id and ids[..done].has(other_id)))
    }

    @answer_not_mine(user, id)
  }
}

// Nothing has changed since `before`, except possible owners and this person's switch.
pub spec fn State.only_answers_differ(self, before: State, person_id: Str) -> Bool {
  identical(self, State { ..before, possible_owners: @possible_owners, long_leave: @long_leave })
    and @long_leave.differs_only_at(before.long_leave, person_id)
}

pub fn State.forget_possible_owners(edit self, container_id: Str) {
  @possible_owners.remove(container_id)
}

// ## What reminders have named
// That tells who may own a report, so it's only for their own reminder.

pub fn State.was_mailed(self, person_id: Str, day: Date, container_ids: [Text]) -> Bool {
  named = @mailed.get(person_id)?.get(day) else Set()
  container_ids.all(id => named.has(id))
}

pub fn State.set_mailed(edit self, person_id: Str, day: Date, container_ids: [Text]) {
  var by_day = @mailed.get(person_id) else Map()

  // No two zones are more than 26 hours apart, so by 8 a.m. only yesterday can come round again.
  by_day.retain((earlier, _) => time.days_between(earlier, day) <= 1)
  edit named = by_day.get_or_insert(day, Set())
  for id in container_ids { named.add(id) }
  @mailed.put(person_id, by_day)
}

// ## Who flagged what
// Nothing here returns a flagger's id. Whoever reports a container is its flagger.

pub fn State.is_flagger(self, user: User, container_id: Str) -> Bool {
  @flaggers.get(container_id) == user.id
}

pub fn State.set_flagger(edit self, user: User, container_id: Str) {
  @flaggers.put(container_id, user.id)
}

pub fn State.forget_flagger(edit self, container_id: Str) { @flaggers.remove(container_id) }

// Removes a container, and all that the private tables have about it.
pub fn State.forget_container(edit self, id: Str) {
  @containers.remove(id)
  @flaggers.remove(id)
  @possible_owners.remove(id)
}

pub spec fn State.differs_only_in_flagger(self, other: State, container_id: Str) -> Bool {
  rest = State {
    ..other,
    containers: @containers,
    cleanouts: @cleanouts,
    flaggers: @flaggers,
    possible_owners: @possible_owners,
    long_leave: @long_leave,
  }

  identical(self, rest) and every id: Text {
    @containers.row(id) == other.containers.row(id)
      and @cleanouts.row(id) == other.cleanouts.row(id)
      and (@long_leave.row(id) == true) == (other.long_leave.row(id) == true)
      and (id == container_id or @flaggers.row(id) == other.flaggers.row(id))
      and every person: Text { @may_own(person, id) == other.may_own(person, id) }
  }
}
