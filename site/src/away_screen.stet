// Where a colleague marks the days that they aren't at the office.
import locale
import widgets/toasts
import ../../src/answers
import ../../src/days { Stretch }
import ./layout { Field, Shell }
import ./month_picker { MonthPicker }

view AwayScreen() at "/away" in Shell {
  live mine = await Server.days.mine()
  live is_on_long_leave = await Server.answers.is_on_long_leave()

  <title>"Days away"</title>
  <main class="flow">
    <header>
      <hgroup>
        <h1>"Days away"</h1>
        <p>
          "On vacation, ill or working from home? Your countdowns stand still on the days you mark."
        </p>
      </hgroup>
    </header>
    <div class="with-aside">
      <div class="card stack">
        <MonthPicker
          days={@mine.calendar}
          today={@mine.today}
          marks={:away}
          on.mark={await Server.days.set_away(value.0, value.1)}
        />
        <p class="muted">
          "Press a day to mark it, even one that has passed. Mark closed days too if you couldn't come in, since they may be reopened. Weekends never count. Days end at midnight, {@mine.time_zone.replace("_", " ")} time."
        </p>
      </div>
      <div class="stack">
        <StretchForm/>
        <LongLeave is_on={@is_on_long_leave}/>
      </div>
    </div>
  </main>
}

view StretchForm() {
  fn save(stretch: Stretch, is_away: Bool) {
    count = await Server.days.set_stretch(stretch, is_away)
    toasts.show(
      "{count.with_noun("day", "days")} {if is_away { "marked as away" } else { "cleared" }}."
    )
  }

  <form
    class="card"
    on.submit={
      await save(form)
      form.reset()
    }
  >
    <h2>"Several at once"</h2>
    <Field label="First day" name="first" type="date" required/>
    <Field label="Last day" name="last" type="date" required/>
    <label>
      "Which days"
      <select name="weekday">
        <option value="">"Every weekday"</option>
        for weekday in 1..=5 {
          <option value="{weekday}">"Every {locale.weekday_name(weekday)}"</option>
        }
      </select>
    </label>
    <div class="row">
      <button class="primary" name="is_away" value="true">"Mark as away"</button>
      <button name="is_away" value="false">"Clear these days"</button>
    </div>
  </form>
}

view LongLeave(is_on: Bool) {
  <div class="card stack">
    <h2>"Long leave"</h2>
    <label>
      <input
        type="checkbox"
        role="switch"
        checked={Server.answers.set_long_leave.pending.last()?.args.is_on else is_on}
        on.change={Server.answers.set_long_leave(checked)}
      />
      "No unlisted food is mine"
    </label>
    <p class="muted">
      "This answers “Not mine” to every report, and to each new one while it's on. Turning it off takes no answer back. Food that you've listed still waits for you."
    </p>
  </div>
}
