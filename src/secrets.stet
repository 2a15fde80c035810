// Reading and writing State's private tables, which only the stored rules touch anywhere else. A
// User can't be forged, so a function that takes one can't be asked about anyone but the caller.
part of state

// ## Days away, and paused days

// What's saved, for the claims of other modules.
pub spec fn State.is_away(self, person_id: Str, day: Date) -> Bool {
  @days_away.row(person_id)?.has(day) == true
}

pub spec fn State.is_paused(self, person_id: Str, day: Date) -> Bool {
  @paused_days.row(person_id)?.has(day) == true
}

// A countdown counts no other days.
pub spec fn State.is_working_day(self, person_id: Str, day: Date) -> Bool {
  @calendar_of(person_id).kind(day) is :working
}

fn State.calendar_of(self, person_id: Str) -> Calendar {
  // The rules and the code both rely on this, so only its claim would notice a mistake in it.
  claim result.closed == @closed_days
  claim every day: Date { result.away.has(day) == @is_away(person_id, day) }
  claim every day: Date { result.paused.has(day) == @is_paused(person_id, day) }

  Calendar {
    away: @days_away.get(person_id) else Set(),
    closed: @closed_days,
    paused: @paused_days.get(person_id) else Set(),
  }
}

pub fn State.own_calendar(self, user: User) -> Calendar { @calendar_of(user.id) }

pub fn State.is_own_pause(self, user: User, day: Date) -> Bool {
  @paused_days.get(user.id)?.has(day) == true
}

// The pause may be still to begin, if a change of time zone has put the office's date back.
fn State.has_pause_left(self, person_id: Str, today: Date) -> Bool {
  @paused_days.get(person_id) is some(paused) and paused.any(day => day >= today)
}

pub fn State.set_away(edit self, user: User, days: [Date], is_away: Bool) {
  claim every day: Date {
    @is_away(user.id, day) == if days.has(day) { is_away } else { (old self).is_away(user.id, day) }
  }

  var away = @days_away.get(user.id) else Set()
  for done, day in days {
    invariant every other: Date {
      away.has(other) == if days[..done].has(other) { is_away } else { @is_away(user.id, other) }
    }

    if is_away { away.add(day) } else { away.swap_remove(day) }
  }

  @days_away.put(user.id, away)
}

// A pause is saved as its dates, so that no later change of time zone can move it.
pub fn State.start_pause(edit self, person_id: Str, now: Moment) {
  spec today = (old self).date_of(now)
  claim every day: Date {
    @is_paused(person_id, day)
      == ((old self).is_paused(person_id, day) or 0 <= time.days_between(today, day) <= 13)
  }

  first = @date_of(now)
  last = first.plus_days(days_in_pause - 1) else panic("the clock is before the end of 9999")
  earlier = @paused_days.get(person_id) else Set()
  @paused_days.put(person_id, earlier.union(Set.of(first.through(last))))
}

// Nothing has changed since `before`, except that this person may have more paused days, and that
// their invitations may have gone, along with the names on them.
pub spec fn State.only_pauses_and_ends_invitations(self, before: State, person_id: Str) -> Bool {
  identical(self, State { ..before, paused_days: @paused_days, names: @names, inviters: @inviters })
    and @paused_days.differs_only_at(before.paused_days, person_id)
    and every id: Text {
      @names.row(id) == before.names.row(id) or before.inviters.row(id) == person_id
    }
    and every day: Date {
      if before.is_paused(person_id, day) { @is_paused(person_id, day) }
    }
}

// ## Possible owners
// Nothing that's pub returns their ids.

// Whether they're a possible owner who hasn't answered.
pub spec fn State.may_own(self, person_id: Str, container_id: Str) -> Bool {
  @possible_owners.row(container_id)?.has(person_id) == true
}

fn State.is_possible_owner(self, person_id: Str, container_id: Str) -> Bool {
  @possible_owners.read(container_id, people => people.has(person_id)) == true
}

fn State.possible_owners_of(self, container_id: Str) -> List<Text> {
  claim every person: Text { result.has(person) == @may_own(person, container_id) }

  (@possible_owners.get(container_id) else Set()).keys()
}

// Anyone on long leave is left out, since they've answered already.
pub fn State.set_possible_owners(edit self, container_id: Str, everyone: [Member], now: Moment) {
  claim every id: Text {
    @may_own(id, container_id) == any person in everyone {
      person.id == id and is_waited_for(old self, person, (old self).date_of(now))
    }
  }

  today = @date_of(now)
  people = everyone.filter(person => {
    can_sign_in = not person.disabled and not person.invited
    (can_sign_in or @has_pause_left(person.id, today)) and @long_leave.get(person.id) != true
  })

  @possible_owners.insert(container_id, Set.of(people.map(person => person.id)))
}

pub fn State.answer_not_mine(edit self, user: User, container_id: Str) {
  _ = @possible_owners.update(container_id, people => { people.swap_remove(user.id) })
}

pub fn State.is_on_long_leave(self, user: User) -> Bool { @long_leave.get(user.id) == true }

// Turning it on answers for what's been thrown out too, since that may be put back.
pub fn State.set_long_leave(edit self, user: User, is_on: Bool) {
  @long_leave.put(user.id, is_on)
  if not is_on { return }
  spec before = self
  ids = @possible_owners.keys_in(:all)
  for done, id in ids {
    invariant every person: Text, other_id: Text {
      @may_own(person, other_id)
        == (before.may_own(person, other_id)
          and not (person == user.id and ids[..done].has(other_id)))
    }

    @answer_not_mine(user, id)
  }
}

// Nothing has changed since `before`, except possible owners and this person's switch.
pub spec fn State.only_answers_differ(self, before: State, person_id: Str) -> Bool {
  identical(self, State { ..before, possible_owners: @possible_owners, long_leave: @long_leave })
    and @long_leave.differs_only_at(before.long_leave, person_id)
}

pub fn State.forget_possible_owners(edit self, container_id: Str) {
  @possible_owners.remove(container_id)
}

// ## What reminders have named
// That tells who may own a report, so it's only for their own reminder.

pub fn State.was_mailed(self, person_id: Str, day: Date, container_ids: [Text]) -> Bool {
  named = @mailed.get(person_id)?.get(day) else Set()
  container_ids.all(id => named.has(id))
}

pub fn State.set_mailed(edit self, person_id: Str, day: Date, container_ids: [Text]) {
  var by_day = @mailed.get(person_id) else Map()

  // No two zones are more than 26 hours apart, so by 8 a.m. only yesterday can come round again.
  by_day.retain((earlier, _) => time.days_between(earlier, day) <= 1)
  edit named = by_day.get_or_insert(day, Set())
  for id in container_ids { named.add(id) }
  @mailed.put(person_id, by_day)
}

// ## Who flagged what
// Nothing here returns a flagger's id. Whoever reports a container is its flagger.

pub fn State.is_flagger(self, user: User, container_id: Str) -> Bool {
  @flaggers.get(container_id) == user.id
}

pub fn State.set_flagger(edit self, user: User, container_id: Str) {
  @flaggers.put(container_id, user.id)
}

pub fn State.forget_flagger(edit self, container_id: Str) { @flaggers.remove(container_id) }

// Removes a container, and all that the private tables have about it.
pub fn State.forget_container(edit self, id: Str) {
  @containers.remove(id)
  @flaggers.remove(id)
  @possible_owners.remove(id)
}

pub spec fn State.differs_only_in_flagger(self, other: State, container_id: Str) -> Bool {
  rest = State {
    ..other,
    containers: @containers,
    cleanouts: @cleanouts,
    flaggers: @flaggers,
    possible_owners: @possible_owners,
    long_leave: @long_leave,
  }

  identical(self, rest) and every id: Text {
    @containers.row(id) == other.containers.row(id)
      and @cleanouts.row(id) == other.cleanouts.row(id)
      and (@long_leave.row(id) == true) == (other.long_leave.row(id) == true)
      and (id == container_id or @flaggers.row(id) == other.flaggers.row(id))
      and every person: Text { @may_own(person, id) == other.may_own(person, id) }
  }
}
