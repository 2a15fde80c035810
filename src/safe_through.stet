// Proves that an owner can rely on the "safe through" date. Nothing calls this code.
part of state

// The owner is shown the date in `db`. By `later`, anything may have happened to the settings, and
// more days may have been marked, but none has been cleared or reopened, and nobody has answered.
pub proof fn never_due_while_safe(
  db: State,
  id: Text,
  container: Container,
  shown_at: Present,
  later: State,
  now: Moment,
) {
  require keeps_zones(db, later)  // Every change has to.
  require every day in db.closed_days { later.closed_days.has(day) }
  require every person: Text {
    if db.waits_for(id, container, person) {
      later.waits_for(id, container, person) and keeps_days_off(db, later, person)
    }
  }

  // If it's due, that date is over, by the office's clocks and by those that it had at the flag.
  claim if container.flag is some(flag)
      and db.progress_of(id, container, shown_at) returns some(shown)
      and later.present(now) returns present
      and later.is_due(id, container, present) returns true {
    later.date_of(now) > shown.last_day and db.date_for(flag, now) > shown.last_day
  }

  if container.flag is some(flag)
      and db.wait_of(id, container, flag) returns before
      and later.wait_of(id, container, flag) returns after
      and later.present(now) returns present
      and later.unfinished_day(flag, present) returns today {
    flags_keep_their_day(db, later, flag)
    countdown.last_day_stays_safe(before.main, after.main, today)
  }
}

// Every change has to keep the paused days, by `keeps_pauses`.
spec fn keeps_days_off(db: State, later: State, person_id: Str) -> Bool {
  every day: Date {
    (later.is_away(person_id, day) or not db.is_away(person_id, day))
      and (later.is_paused(person_id, day) or not db.is_paused(person_id, day))
  }
}

// Disabling or enabling someone brings no date forward, and changes nobody else's countdown.
pub proof fn disabling_never_hurts(
  db: State,
  later: State,
  person_id: Text,
  id: Text,
  container: Container,
  present: Present,
) {
  require later.only_adds_paused_days(db, person_id)  // people.set_disabled claims this.

  claim if db.progress_of(id, container, present) returns some(was)
      and later.progress_of(id, container, present) returns some(shown) {
    shown.last_day >= was.last_day and (db.waits_for(id, container, person_id) or shown == was)
  }

  if container.flag is some(flag)
      and db.wait_of(id, container, flag) returns before
      and later.wait_of(id, container, flag) returns after
      and db.unfinished_day(flag, present) returns today
      and before.main.last_day() returns last_day {
    countdown.last_day_stays_safe(before.main, after.main, last_day)
    if not db.waits_for(id, container, person_id) {
      countdown.paused_looks_like_away(before.main, after.main, today, present.today)
    }
  }
}
