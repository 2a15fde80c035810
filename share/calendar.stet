// Which days are someone's working days.
import time { Date }

pub type DayKind = working | weekend | closed | away

// `closed` has the days when the whole office is shut.
pub data Calendar { away: Set<Date> = Set(), closed: Set<Date> = Set() }

pub fn is_weekend(day: Date) -> Bool { day.weekday() > 5 }

pub fn Calendar.kind(self, day: Date) -> DayKind {
  if is_weekend(day) { return :weekend }
  if @closed.has(day) { return :closed }
  if @away.has(day) { :away } else { :working }
}
