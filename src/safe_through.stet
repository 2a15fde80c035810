// Proves that an owner can rely on the "safe through" date. Nothing calls this code.
part of state

// The owner is shown the date in `db`. By `later`, anything may have happened to the settings, and
// more days may have been marked, but none has been cleared or reopened.
pub proof fn never_due_while_safe(
  db: State,
  container: Container,
  shown_at: Present,
  later: State,
  now: Moment,
) {
  require keeps_zones(db, later)  // Every change has to.
  require every day in db.closed_days { later.closed_days.has(day) }
  require every day: Date {
    if db.is_away(container.owner_id, day) { later.is_away(container.owner_id, day) }
  }

  // Every change has to keep these too, by `keeps_pauses`.
  require every day: Date {
    if db.is_paused(container.owner_id, day) { later.is_paused(container.owner_id, day) }
  }

  // If it's due, that date is over, by the office's clocks and by those that it had at the flag.
  claim if container.flag is some(flag)
      and db.progress_of(container, shown_at) returns some(shown)
      and later.present(now) returns present
      and later.is_due(container, present) returns true {
    later.date_of(now) > shown.last_day and db.date_for(flag, now) > shown.last_day
  }

  if container.flag is some(flag)
      and db.countdown_of(container) returns some(before)
      and later.countdown_of(container) returns some(after)
      and later.present(now) returns present
      and later.unfinished_day(flag, present) returns today {
    flags_keep_their_day(db, later, flag)
    countdown.last_day_stays_safe(before, after, today)
  }
}

// Disabling or enabling someone brings no date forward, and changes nobody else's countdown.
pub proof fn disabling_never_hurts(
  db: State,
  later: State,
  person_id: Text,
  container: Container,
  present: Present,
) {
  require later.only_adds_paused_days(db, person_id)  // people.set_disabled claims this.

  claim if db.progress_of(container, present) returns some(was)
      and later.progress_of(container, present) returns some(shown) {
    shown.last_day >= was.last_day and (container.owner_id == person_id or shown == was)
  }

  if container.flag is some(flag)
      and db.countdown_of(container) returns some(before)
      and later.countdown_of(container) returns some(after)
      and db.unfinished_day(flag, present) returns today
      and before.last_day() returns last_day {
    countdown.last_day_stays_safe(before, after, last_day)
    if container.owner_id != person_id {
      countdown.paused_looks_like_away(before, after, today, present.today)
    }
  }
}
