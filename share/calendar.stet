// Which days are someone's working days.
import time { Date }

pub type DayKind = working | weekend | closed | away | paused

// `closed` has the days when the whole office is shut, and `paused` has those of each pause that
// began when this person's account was disabled.
pub data Calendar { away: Set<Date> = Set(), closed: Set<Date> = Set(), paused: Set<Date> = Set() }

// These are calendar days, starting with the one on which the account is disabled.
pub const days_in_pause = 14

pub fn is_weekend(day: Date) -> Bool { day.weekday() > 5 }

pub fn Calendar.kind(self, day: Date) -> DayKind {
  if is_weekend(day) { return :weekend }
  if @closed.has(day) { return :closed }
  if @away.has(day) { return :away }
  if @paused.has(day) { :paused } else { :working }
}

// A day can be marked after it has passed, since nobody plans to be ill.
pub const max_days_back = 60
pub const max_days_ahead = 366

pub fn can_mark(day: Date, today: Date) -> Bool {
  -max_days_back <= time.days_between(today, day) <= max_days_ahead
}
