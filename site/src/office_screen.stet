// The staff's settings. For anyone else a query is refused, and they get the error page.
import editing { Draft }
import text_search
import time { Date }
import widgets/combobox
import widgets/dialog
import widgets/toasts
import ../../share/calendar { Calendar }
import ../../src/days
import ../../src/office { Settings }
import ./dates { short_date }
import ./layout { Shell }
import ./month_picker { MonthPicker }

view OfficeScreen() at "/office" in Shell {
  live settings = await Server.office.settings()
  live zones = await Server.office.time_zones()
  live mine = await Server.days.mine()

  <title>"Office settings"</title>
  <main class="flow">
    <h1>"Office settings"</h1>
    <div class="with-aside">
      <ClosedDays closed={@mine.calendar.closed} today={@mine.today}/>
      <SettingsForm settings={@settings} zones={@zones}/>
    </div>
  </main>
}

view ClosedDays(closed: Set<Date>, today: Date) {
  fn set_closed(day: Date, is_closed: Bool) {
    if is_closed and day <= today {
      is_sure = await dialog.confirm(
        "Mark {short_date(day)} as closed?",
        detail: "That day has begun, so this can't be undone.",
        accept: "Mark as closed",
      )
      if not is_sure { return }
    }

    await Server.days.set_closed(day, is_closed)
  }

  <div class="card stack">
    <MonthPicker
      days={Calendar { closed }}
      today={today}
      marks={:closed}
      on.mark={await set_closed(value.0, value.1)}
    />
    <p class="muted">
      "Press the days when the office is closed, such as public holidays. They count toward nobody's countdown."
    </p>
  </div>
}

view SettingsForm(settings: Settings, zones: List<Text>) {
  var draft = Draft.of(settings)
  var search = ""
  live options =
    zones.map(zone_option).filter(option => text_search.contains(option.label, @search))

  <form
    class="card"
    edits={edit @draft}
    key={1}
    on.submit={
      await Server.office.update(form)
      toasts.show("The settings are saved.", kind: :success)
    }
  >
    <div>
      <label>
        "Working days to rescue food"
        <input
          type="number"
          aria-label="Working days to rescue food"
          value={edit @draft.rescue_days}
          required
        />
        <small>"Countdowns that have begun keep their length."</small>
      </label>
    </div>
    <div>
      <label>
        "Time zone"
        <combobox.SelectField
          aria-label="Time zone"
          value={edit @draft.time_zone}
          options={@options}
          saved={zone_option(settings.time_zone)}
          on.search={@search = value}
          required
        />
        <small>"A day ends at midnight there. Type the nearest large city."</small>
      </label>
    </div>
    <div>
      <label>
        "Work email domain"
        <input
          aria-label="Work email domain"
          value={edit @draft.email_domain}
          placeholder="example.com"
        />
        <small>
          "Other addresses will need an invitation. While this is blank, anyone who finds the site can join."
        </small>
      </label>
    </div>
    <footer><button class="primary">"Save"</button></footer>
  </form>
}

fn zone_option(name: Text) -> combobox.Option {
  combobox.Option { value: name, label: name.replace("_", " ") }
}
