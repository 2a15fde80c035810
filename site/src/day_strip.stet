// A countdown day by day, so that its owner can see which days count and which don't.
import locale
import time { Date }
import ../../share/calendar { Calendar, DayKind }
import ../../src/countdown { Progress }

pub view DayStrip(countdown: Progress, days: Calendar, today: Date) {
  <ol class="day-strip" aria-label="The countdown, day by day">
    <Cell first={countdown.flagged_on} last={countdown.flagged_on} today={today} caption="Flagged"/>
    for i, step in steps(countdown, days) key i {
      <Cell
        first={step.first}
        last={step.last}
        today={today}
        caption={step.kind.caption()}
        class.counts={step.kind is :counted_day(_) | :extra_time}
        class.over={step.last < today}
      />
    }
  </ol>
}

view Cell(first: Date, last: Date, today: Date, caption: Str, ...li) {
  live is_now = first <= today <= last

  <li aria-current={if @is_now { "date" }} ...>
    if @is_now { <span class="today">"Today"</span> }
    <strong>{caption}</strong>
    <small>{dates_text(first, last)}</small>
  </li>
}

fn dates_text(first: Date, last: Date) -> Text {
  if first == last { return "{locale.date(first, :short_weekday)} {first.day}" }
  "{locale.date(first, :month_and_day)} – {locale.date(last, :month_and_day)}"
}

// Food that was taken may have months of extra days, so those share one step of `extra_time` with
// the weekends among them. Other days off keep their own.
type StepKind = counted_day(Int) | extra_time | weekend | closed | away | paused

// A step is one of the countdown's own days, a whole run of days off, or a run of extra time.
data Step { first: Date, last: Date, kind: StepKind }

fn steps(countdown: Progress, days: Calendar) -> List<Step> {
  dates = countdown.flagged_on.through(countdown.last_day)
  var found = List<Step>(), worked = 0, start = 1  // The day of the flag isn't a step.
  while start < dates.size {
    // This takes one working day, or else all the days off before the next.
    rest = dates[start..]
    days_off = rest.find_where(day => days.kind(day) is :working) else rest.size
    run = rest[..max(1, days_off)]
    kind = kind_of(run.map(day => days.kind(day)), worked, countdown.length)
    if kind is :extra_time and found.last()?.kind == :extra_time {
      found[found.size - 1].last = run[run.size - 1]
    } else {
      found.push(Step { first: run[0], last: run[run.size - 1], kind })
    }

    if days_off == 0 { worked += 1 }
    start += run.size
  }

  found
}

// `worked` is how many working days came before the run. Days off are named for their paused days
// if they have any, or else their days away, or else their closed days.
fn kind_of(run: [DayKind], worked: Int, length: Int) -> StepKind {
  if run.has(:paused) { return :paused }
  if run.has(:away) { return :away }
  if run.has(:closed) { return :closed }
  if worked >= length { return :extra_time }
  if run.has(:working) { :counted_day(worked + 1) } else { :weekend }
}

table StepKind.caption(self) -> Text {
  :counted_day(number) => "Day {number}"
  :extra_time          => "Extra time"
  :weekend             => "Weekend"
  :closed              => "Closed"
  :away                => "Away"
  :paused              => "Paused"
}
