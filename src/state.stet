// What the server saves. Rows are held in memory, and each change is synced to a log on disk before
// the reply is sent. rules.stet says which changes are allowed.
part rules
part secrets

import time { Date }
import tzdata
import zone
import server/backend { User }
import server/members
import server/saved_state { Tx }
import server/store
import ../share/calendar { Calendar }
import ../share/labels { Label }
import ./countdown { Countdown, Progress, RescueDays }
import ./roles { Role }

// A form shows the message that follows each `where`.
pub type UserName = Text
  where not it.is_blank() and it.char_count() <= 100, "Enter a name of up to 100 characters."

pub type WayOut = taken_out | thrown_out

// How a container left the fridge. `by` is a user's id.
pub data Exit { way: WayOut, at: Moment, by: Text }

// A flag doesn't say who raised it. That's in State's private table `flaggers`.
pub data Flag { raised_at: Moment, length: RescueDays }

pub data Container {
  owner_id: Text,
  label: Label,
  added_at: Moment,
  flag: Flag? = none,
  renewed_on: Date? = none,
  exit: Exit? = none,
}

pub fn Container.is_renewed(self) -> Bool { @renewed_on is not none }

const days_protected = 7

// The last day on which a renewal keeps flags off this container, unless that's before `today`.
pub fn Container.protected_through(self, today: Date) -> Date? {
  last_day = try (try @renewed_on).plus_days(days_protected)
  if today <= last_day { last_day } else { none }
}

// How long a container is remembered after it has left the fridge.
const history_length = 24h * 30

pub data ContainerIndexes { forget_at: store.Due }

pub ContainerIndexes is store.Indexes<Text, Container> {
  fn add_keys(edit self, _id: Text, container: Container) {
    if container.exit is some(exit) { @forget_at.add(exit.at + history_length) }
  }
}

// A container as it was when a list was opened. It can be renewed only once, so it has been renewed
// since then just if its `renewed_on` is no longer this one. No clocks have to be compared.
pub data Listed { id: Text, renewed_on: Date? }

// The list that a cleaner has open.
pub data Cleanout { id: Text, opened_at: Moment, to_throw_out: List<Listed> }

pub type EmailDomain = Text
  where it.size <= 253 and it.has('.') and not it.has('@') and not it.has(' '),
    "Enter just the part after the @, such as example.com."

// With an `email_domain`, anyone whose address is elsewhere needs an invitation.
pub data Settings {
  time_zone: Text = "UTC",
  rescue_days: RescueDays = 3,
  email_domain: EmailDomain? = none,
}

pub type State {
  pub settings: Settings = Settings {},
  pub closed_days: Set<Date> = Set(),
  pub reminded_on: Date? = none,  // the last day on which reminders were queued

  // By user id. Show these to others, and not email addresses.
  pub names: store.Table<Text, UserName> = store.Table(),
  pub containers: store.Table<Text, Container, store.InMemory, ContainerIndexes> = store.Table(),
  pub cleanouts: store.Table<Text, Cleanout> = store.Table(),  // by the cleaner's id

  // Other modules reach what follows only through secrets.stet.
  days_away: store.Table<Text, Set<Date>> = store.Table(),  // by user id
  flaggers: store.Table<Text, Text> = store.Table(),        // the flagger's id, by container id
}

pub State is store.Tables

// What the office's clocks show at that moment.
pub fn Settings.local_time(self, at: Moment) -> zone.LocalTime {
  local = tzdata.load(@time_zone) else panic("a zone is looked up before it's saved")
  local.to_local(at)
}

pub fn State.date_of(self, at: Moment) -> Date { @settings.local_time(at).date }

pub const database = saved_state.Database<State>.new()

// Users sign in with an email address that they've shown is theirs. Their session is in a cookie.
pub const store_options: saved_state.Options = saved_state.Options {
  members: members.Options {
    token_transport: :cookie,
    names: :confirmed_emails,
    top_role: Role.admin.rank(),  // This lets one admin remove another who has left.
  },
}
