// Reading the rows that earlier releases saved. An `upgrade` can't convert them, since it sees just
// one row and not the office's time zone. So they stay as they are, and other code asks here for a
// row's time zone or its extra days. They differ from today's rows in these ways:
//
// - A flag or an exit may have no `time_zone`.
// - The flag of food that was taken may have `kept_through`, which is the "safe through" date that
//   it had then, in place of extra days.
// - An invitation may have no sender in `inviters`, and a disabled account may have no pause. Those
//   need no code, since the first is then nobody's to withdraw, and the second pauses no days.
part of state

// ## Time zones

fn State.zone_of_flag(self, flag: Flag) -> Text { flag.time_zone else @old_flags_zone() }

// Unlike an old flag, an old exit follows the office's zone.
fn State.zone_of_exit(self, exit: Exit) -> Text { exit.time_zone else @settings.time_zone }

fn State.old_flags_zone(self) -> Text { @zone_of_old_flags else @settings.time_zone }

// This is called before the settings change, so that old flags keep the zone that they've had.
fn State.pin_old_flags_zone(edit self) { @zone_of_old_flags = @old_flags_zone() }

// This is the check of a stored rule.
fn keeps_zones(before: State, after: State) -> Bool {
  after.old_flags_zone() == before.old_flags_zone()
}

// So whatever happens to the settings, the day of a flag never moves.
pub proof fn flags_keep_their_day(before: State, after: State, flag: Flag) {
  require keeps_zones(before, after)
  claim if before.date_for(flag, flag.raised_at) returns day {
    after.date_for(flag, flag.raised_at) == day
  }
}

// ## Extra days

// A kept date stands for the extra days that would reach it with no days off. So the food is safe
// through that date whatever is cleared, and each day off still moves its end later.
fn Flag.read_extra_days(self, flagged_on: Date) -> Size {
  claim if @kept_through is none { result == @extra_days }

  kept = @kept_through else return @extra_days
  Countdown { flagged_on, length: @length, calendar: Calendar {} }.extra_days_to_reach(kept)
}

// They take the place of any kept date.
fn Flag.with_extra_days(self, extra_days: Size) -> Flag {
  Flag { ..self, extra_days, kept_through: none }
}

// The stored rules check `with_extra_days` by this, so it mustn't call that.
fn Flag.only_replaces_extra_days_of(self, earlier: Flag) -> Bool {
  self == Flag { ..earlier, extra_days: @extra_days, kept_through: none }
}

// Food is safe through the date that it kept, whatever its owner's calendar.
pub proof fn kept_dates_stay_safe(db: State, id: Text, container: Container, present: Present) {
  claim if container.owner_id is not none
      and container.flag?.kept_through is some(kept)
      and db.progress_of(id, container, present) returns some(shown) {
    shown.last_day >= kept
  }

  if container.owner_id is some(owner_id)
      and container.flag is some(flag)
      and flag.kept_through is some(kept)
      and db.date_for(flag, flag.raised_at) returns _ {
    countdown.days_off_never_hurt(
      db.countdown_on(flag, Calendar {}),
      db.countdown_on(flag, db.calendar_of(owner_id)),
      kept,
    )
  }
}
