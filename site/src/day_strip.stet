// A countdown day by day, so that its owner can see which days count and which don't.
import locale
import time { Date }
import ../../share/calendar { Calendar, DayKind }
import ../../src/countdown { Progress }

pub view DayStrip(countdown: Progress, days: Calendar, today: Date) {
  <ol class="day-strip" aria-label="The countdown, day by day">
    <Cell first={countdown.flagged_on} last={countdown.flagged_on} today={today} caption="Flagged"/>
    for i, step in with_extra_time(steps(countdown, days), countdown.length) key i {
      <Cell
        first={step.first}
        last={step.last}
        today={today}
        caption={step.caption()}
        class.counts={step.kind is :working}
        class.over={step.last < today}
      />
    }
  </ol>
}

view Cell(first: Date, last: Date, today: Date, caption: Str, ...li) {
  live is_now = first <= today <= last

  <li aria-current={if @is_now { "date" }} ...>
    if @is_now { <span class="today">"Today"</span> }
    <strong>{caption}</strong>
    <small>{dates_text(first, last)}</small>
  </li>
}

fn dates_text(first: Date, last: Date) -> Text {
  if first == last { return "{locale.date(first, :short_weekday)} {first.day}" }
  "{locale.date(first, :month_and_day)} – {locale.date(last, :month_and_day)}"
}

// A step is one working day, a whole run of days off, or a run of extra days. `counted` is how many
// working days there have been by its end.
data Step { first: Date, last: Date, kind: DayKind, counted: Int, is_extra: Bool = false }

fn steps(countdown: Progress, days: Calendar) -> List<Step> {
  var found = List<Step>(), counted = 0
  for day in countdown.flagged_on.through(countdown.last_day) {
    if day == countdown.flagged_on { continue }
    kind = days.kind(day)
    if kind is :working { counted += 1 }
    if kind is not :working and found.last() is some(previous) and previous.kind is not :working {
      found[found.size - 1].extend_to(day, kind)
    } else {
      found.push(Step { first: day, last: day, kind, counted })
    }
  }

  found
}

// Food that was taken may have months of extra days, so those share a step with the weekends among
// them. Other days off keep their own.
fn with_extra_time(day_by_day: [Step], length: Int) -> List<Step> {
  var found = List<Step>()
  for step in day_by_day {
    is_extra = match step.kind {
      :working => step.counted > length
      :weekend => step.counted >= length
      else => false
    }

    if not is_extra {
      found.push(step)
      continue
    }

    first = if found.last()?.is_extra == true {
      found.remove(found.size - 1).first
    } else {
      step.first
    }

    found.push(Step { ..step, first, kind: :working, is_extra })
  }

  found
}

// A run is named for its paused days if it has any, or else its days away, or else its closed days.
fn Step.extend_to(edit self, day: Date, kind: DayKind) {
  @last = day
  if @kind is not :paused and (kind is :paused | :away or @kind is :weekend) { @kind = kind }
}

fn Step.caption(self) -> Text {
  match @kind {
    :working => if @is_extra { "Extra time" } else { "Day {@counted}" }
    :weekend => "Weekend"
    :closed => "Closed"
    :away => "Away"
    :paused => "Paused"
  }
}
