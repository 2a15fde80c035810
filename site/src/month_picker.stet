// A calendar that shows a month at a time, in which a press marks a weekday or clears it.
import icons { Icon }
import locale
import time { Date }
import ../../share/calendar { Calendar, DayKind, can_mark }

// `marks` is the kind of day that a press makes. `on.mark` is given the day, and whether it should
// now be of that kind.
pub view MonthPicker(days: Calendar, today: Date, marks: DayKind, on.mark: (Date, Bool)) {
  var first = today.with_day(1)
  live last = @first.with_day(31)

  fn turn(months: Int) { @first = @first.plus_months(months) else return }
  fn is_beyond(day: Date?) -> Bool { day.map(it => can_mark(it, today)) != true }

  <div class="month">
    <div class="row">
      <h2 aria-live="polite">{locale.date(@first, :month_and_year)}</h2>
      <button
        class="ghost icon end"
        aria-label="Previous month"
        disabled={is_beyond(@first.plus_days(-1))}
        on.click={turn(-1)}
      >
        <Icon name={icons.chevron_left}/>
      </button>
      <button
        class="ghost icon"
        aria-label="Next month"
        disabled={is_beyond(@last.plus_days(1))}
        on.click={turn(1)}
      >
        <Icon name={icons.chevron_right}/>
      </button>
    </div>
    <div class="days">
      for weekday in 1..=7 {
        <span class="weekday">{locale.weekday_name(weekday, short: true)}</span>
      }
      for day in @first.through(@last) key day.day_number() {
        kind = shown_kind(days, day)
        <DayButton
          day={day}
          kind={kind}
          aria-current={if day == today { "date" }}
          aria-pressed={kind == marks}
          disabled={is_beyond(day) or kind is :weekend}
          on.click={await on.mark((day, kind != marks))}
        />
      }
    </div>
  </div>
}

// A closed day can be a day away too, which matters if staff reopen it.
fn shown_kind(days: Calendar, day: Date) -> DayKind {
  kind = days.kind(day)
  if kind is :closed and days.away.has(day) { :away } else { kind }
}

view DayButton(day: Date, kind: DayKind, ...button) {
  <button
    class="plain day day-{kind.name}"
    style.grid-column-start={day.weekday()}
    aria-label={locale.date(day, :full)}
    ...
  >
    <span>"{day.day}"</span>
    if kind is :away | :closed { <small>{kind.name}</small> }
  </button>
}
