// How the screens write dates.
import locale
import time { Date }

// Gives words such as "Thu, Mar 4".
pub fn short_date(day: Date) -> Text {
  "{locale.date(day, :short_weekday)}, {locale.date(day, :month_and_day)}"
}

pub fn days_ago(days: Int) -> Text {
  if days <= 0 { "today" } else if days == 1 { "yesterday" } else { "{days} days ago" }
}
