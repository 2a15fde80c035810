// Proves what people can rely on about when food is due. Nothing calls this code.
part of state

// ## The date that's shown is safe

// The owner is shown the date in `db`. By `later`, anything may have happened to the settings, and
// more days may have been marked, but none has been cleared or reopened, and nobody has answered.
pub proof fn never_due_while_safe(
  db: State,
  id: Text,
  container: Container,
  shown_at: Present,
  later: State,
  now: Moment,
) {
  require takes_no_day(db, later, id, container)

  // If it's due, that date is over, by the office's clocks and by those that it had at the flag.
  claim if container.flag is some(flag)
      and db.progress_of(id, container, shown_at) returns some(shown)
      and later.present(now) returns present
      and later.is_due(id, container, present) returns true {
    later.date_of(now) > shown.last_day and db.date_for(flag, now) > shown.last_day
  }

  if container.flag is some(flag)
      and db.date_for(flag, flag.raised_at) returns _
      and later.present(now) returns present
      and later.unfinished_day(flag, present) returns today {
    waits_no_less(db, later, id, container, flag, 0, today)
  }
}

// A possible owner can rely on their own last day until they answer, whatever the others do.
pub proof fn never_due_by_own_last_day(
  db: State,
  user: User,
  id: Text,
  container: Container,
  later: State,
  now: Moment,
) {
  require container.is_unclaimed() and later.may_own(user.id, id)
  require keeps_office_days(db, later) and keeps_days_off(db, later, user.id)

  claim if db.own_last_day(user, id, container) returns some(last_day)
      and later.present(now) returns present
      and later.is_due(id, container, present) returns true {
    later.date_of(now) > last_day
  }

  if container.flag is some(flag)
      and db.date_for(flag, flag.raised_at) returns _
      and later.present(now) returns present
      and later.unfinished_day(flag, present) returns today {
    has_no_less(db, later, user.id, flag, 0, today)
  }
}

// ## Days off cost no time

// However the food became its owner's, it has no fewer days left once more days are away, paused or
// closed.
pub proof fn more_days_off_cost_no_time(
  db: State,
  later: State,
  id: Text,
  container: Container,
  present: Present,
) {
  require takes_no_day(db, later, id, container) and later.settings == db.settings

  claim if db.progress_of(id, container, present) returns some(was)
      and later.progress_of(id, container, present) returns some(shown) {
    shown.days_left >= was.days_left
  }

  if container.flag is some(flag)
      and db.progress_of(id, container, present) returns some(_)
      and later.progress_of(id, container, present) returns some(shown)
      and db.unfinished_day(flag, present) returns today {
    waits_no_less(db, later, id, container, flag, shown.days_left, today)
  }
}

// Nor does it lose any while such days go by, so it can't fall due on one of them.
pub proof fn days_off_use_no_time(
  db: State,
  id: Text,
  container: Container,
  owner_id: Text,
  earlier: Present,
  later: Present,
) {
  require container.owner_id == owner_id

  claim if container.flag is some(flag)
      and db.progress_of(id, container, earlier) returns some(was)
      and db.progress_of(id, container, later) returns some(shown)
      and db.unfinished_day(flag, earlier) returns first
      and db.unfinished_day(flag, later) returns today
      and every day: Date {
        not (first <= day < today and db.is_working_day(owner_id, day))
      } {
    shown.days_left >= was.days_left
  }

  if container.flag is some(flag)
      and db.progress_of(id, container, earlier) returns some(_)
      and db.unfinished_day(flag, earlier) returns first
      and db.unfinished_day(flag, later) returns today {
    countdown.stands_still_on_days_off(
      db.countdown_on(flag, db.calendar_of(owner_id)),
      first,
      today,
    )
  }
}

// ## Disabling

// Disabling or enabling someone brings no date forward, and changes nobody else's countdown.
pub proof fn disabling_never_hurts(
  db: State,
  later: State,
  person_id: Text,
  id: Text,
  container: Container,
  present: Present,
) {
  require later.only_pauses_and_ends_invitations(db, person_id)  // people.set_disabled claims this.

  claim if db.progress_of(id, container, present) returns some(was)
      and later.progress_of(id, container, present) returns some(shown) {
    shown.last_day >= was.last_day and (db.waits_for(id, container, person_id) or shown == was)
  }

  if container.flag is some(flag)
      and db.progress_of(id, container, present) returns some(was)
      and later.progress_of(id, container, present) returns some(shown)
      and db.unfinished_day(flag, present) returns today {
    waits_no_less(db, later, id, container, flag, 0, was.last_day)
    prove shown.last_day >= was.last_day
    if not db.waits_for(id, container, person_id) {
      waits_no_less(later, db, id, container, flag, 0, shown.last_day)
      waits_no_less(db, later, id, container, flag, shown.days_left, today)
      waits_no_less(later, db, id, container, flag, was.days_left, today)
      prove shown.last_day == was.last_day
      prove shown.days_left == was.days_left
      prove shown.today_is == was.today_is
    }
  }
}

// ## What those assume

// Every change has to keep the zones.
spec fn keeps_office_days(db: State, later: State) -> Bool {
  keeps_zones(db, later) and every day in db.closed_days { later.closed_days.has(day) }
}

// Every change has to keep the paused days, by `keeps_pauses`.
spec fn keeps_days_off(db: State, later: State, person_id: Str) -> Bool {
  every day: Date {
    (later.is_away(person_id, day) or not db.is_away(person_id, day))
      and (later.is_paused(person_id, day) or not db.is_paused(person_id, day))
  }
}

spec fn takes_no_day(db: State, later: State, id: Str, container: Container) -> Bool {
  keeps_office_days(db, later) and every person: Text {
    if db.waits_for(id, container, person) {
      later.waits_for(id, container, person) and keeps_days_off(db, later, person)
    }
  }
}

// ## Steps

proof fn has_no_less(db: State, later: State, person_id: Text, flag: Flag, days: Int, today: Date) {
  require days >= 0 and db.date_for(flag, flag.raised_at) returns _
  require keeps_office_days(db, later) and keeps_days_off(db, later, person_id)
  claim if later.countdown_on(flag, later.calendar_of(person_id)).has_at_most(days, today) {
    db.countdown_on(flag, db.calendar_of(person_id)).has_at_most(days, today)
  }

  flags_keep_their_day(db, later, flag)
  countdown.days_off_never_hurt(
    db.countdown_on(flag, db.calendar_of(person_id)),
    later.countdown_on(flag, later.calendar_of(person_id)),
    today,
  )
}

proof fn waits_no_less(
  db: State,
  later: State,
  id: Text,
  container: Container,
  flag: Flag,
  days: Int,
  today: Date,
) {
  require days >= 0 and db.date_for(flag, flag.raised_at) returns _
  require takes_no_day(db, later, id, container)
  claim if later.has_at_most(id, container, flag, days, today) {
    db.has_at_most(id, container, flag, days, today)
  }

  flags_keep_their_day(db, later, flag)
  countdown.days_off_never_hurt(
    db.countdown_on(flag, Calendar { closed: db.closed_days }),
    later.countdown_on(flag, Calendar { closed: later.closed_days }),
    today,
  )

  if later.has_at_most(id, container, flag, days, today) {
    prove every person: Text {
      if db.waits_for(id, container, person) {
        db.countdown_on(flag, db.calendar_of(person)).has_at_most(days, today)
      }
    } by {
      if db.waits_for(id, container, person) { has_no_less(db, later, person, flag, days, today) }
    }
  }
}
