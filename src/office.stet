// The settings that staff choose for the whole office.
import calls { Edit }
import tzdata
import server/backend { Now, Staff }
import ./countdown { RescueDays }
import ./state { EmailDomain, State }

// This is what the form shows and sends. It's apart from the saved `state.Settings`, so that a
// field which is added there isn't sent to the page, or set by it, until it's added here too.
pub data Settings {
  time_zone: Text = "UTC",
  rescue_days: RescueDays = 3,
  email_domain: EmailDomain? = none,
}

fn shown(saved: state.Settings) -> Settings {
  Settings {
    time_zone: saved.time_zone,
    rescue_days: saved.rescue_days,
    email_domain: saved.email_domain,
  }
}

export query settings(_staff: Staff, db: State) -> Settings { shown(db.settings) }

// An open page asks every two seconds for a query that doesn't take the State.
export query time_zones(_staff: Staff, _db: State) -> List<Text> { tzdata.names() }

export mutation update(
  _staff: Staff,
  edit db: State,
  now: Now,
  change: Edit<Settings>,
) -> Settings {
  Settings { time_zone, rescue_days, email_domain } = change.over(shown(db.settings))
  if tzdata.load(time_zone) is none {
    fail calls.invalid("Choose a time zone from the list.", field: "time_zone")
  }

  db.set_settings(state.Settings { time_zone, rescue_days, email_domain }, now)
  shown(db.settings)
}
