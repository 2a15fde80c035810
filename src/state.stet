// What the server saves. Rows are held in memory, and each change is synced to a log on disk before
// the reply is sent. rules.stet says which changes are allowed, and due.stet when food may be
// thrown out.
part due
part due_proofs
part old_data
part rules
part rules/accounts
part rules/cleaning
part rules/containers
part rules/days
part rules/flags
part rules/offers
part rules/reports
part secrets

import time { Date }
import tzdata
import zone
import server/backend { User }
import server/members { Member }
import server/saved_state { Tx }
import server/store
import ../share/calendar { Calendar, days_in_pause }
import ../share/labels { Label }
import ./countdown { Countdown, Progress, RescueDays, Wait }
import ./roles { Role }

// A form shows the message that follows each `where`.
pub type UserName = Text
  where not it.is_blank() and it.char_count() <= 100, "Enter a name of up to 100 characters."

pub type WayOut = taken_out | thrown_out

// How a container left the fridge. `by` is a user's id.
pub data Exit {
  way: WayOut,
  at: Moment,
  by: Text,
  time_zone: Text? = none,  // the office's at the time, or none in old data
}

// A flag doesn't say who raised it. That's in State's private table `flaggers`.
pub data Flag {
  raised_at: Moment,
  length: RescueDays,
  time_zone: Text? = none,  // the office's at the time, or none in old data

  // The working days that its taker was given, so that taking it brought no date forward.
  extra_days: Size = 0,

  kept_through: Date? = none,  // only for old_data.stet
}

pub data Container {
  owner_id: Text?,  // none if it was reported, and nobody has claimed it
  label: Label,
  added_at: Moment,
  flag: Flag? = none,
  renewed_on: Date? = none,
  exit: Exit? = none,
  is_offered: Bool = false,         // Its owner has marked it as up for grabs.
  has_changed_hands: Bool = false,  // So its owner may not be who put it in or renewed it.
}

pub fn Container.is_unclaimed(self) -> Bool { @owner_id is none }
pub fn Container.is_renewed(self) -> Bool { @renewed_on is not none }

const days_protected = 7

// The last day on which a renewal keeps flags off this container, unless that's before `today`.
pub fn Container.protected_through(self, today: Date) -> Date? {
  // The rules and the code both rely on this, so only its claim would notice a mistake in it.
  claim (result is not none)
    == (@renewed_on is some(day)
      and time.days_between(day, today) <= 7
      and day.plus_days(7) is not none)
  claim if result is some(last) { @renewed_on?.plus_days(7) == last }

  last_day = try (try @renewed_on).plus_days(days_protected)
  if today <= last_day { last_day } else { none }
}

// How long a container is remembered after it has left the fridge.
const history_length = 24h * 30

pub data ContainerIndexes {
  owner: store.Index<Text>,
  unclaimed: store.Index<Bool>,  // by whether it's in the fridge
  forget_at: store.Due,
}

pub ContainerIndexes is store.Indexes<Text, Container> {
  fn add_keys(edit self, _id: Text, container: Container) {
    if container.owner_id is some(owner_id) {
      @owner.add(owner_id)
    } else {
      @unclaimed.add(container.exit is none)
    }

    if container.exit is some(exit) { @forget_at.add(exit.at + history_length) }
  }
}

// A container as it was when a list was opened. It can be renewed only once, so it has been renewed
// since then just if its `renewed_on` is no longer this one. No clocks have to be compared.
pub data Listed { id: Text, renewed_on: Date? }

// The list that a cleaner has open.
pub data Cleanout { id: Text, opened_at: Moment, to_throw_out: List<Listed> }

pub type EmailDomain = Text
  where it.size <= 253 and it.has('.') and not it.has('@') and not it.has(' '),
    "Enter just the part after the @, such as example.com."

// With an `email_domain`, anyone whose address is elsewhere needs an invitation.
pub data Settings {
  time_zone: Text = "UTC",
  rescue_days: RescueDays = 3,
  email_domain: EmailDomain? = none,
}

pub type State {
  pub settings: Settings = Settings {},
  pub closed_days: Set<Date> = Set(),

  // The last day on which reminders were queued. It's cleared if the office's date goes back.
  pub reminded_on: Date? = none,

  // By user id. Show these to others, and not email addresses.
  pub names: store.Table<Text, UserName> = store.Table(),
  pub containers: store.Table<Text, Container, store.InMemory, ContainerIndexes> = store.Table(),
  pub cleanouts: store.Table<Text, Cleanout> = store.Table(),  // by the cleaner's id

  // Who last invited each person, by that person's id.
  pub inviters: store.Table<Text, Text> = store.Table(),

  pub readonly zone_of_old_flags: Text? = none,  // only for old_data.stet

  // The latest day that had begun when the settings were last saved.
  pub readonly day_reached: Date? = none,

  // What follows is private, and is reached through secrets.stet.
  days_away: store.Table<Text, Set<Date>> = store.Table(),  // by user id
  paused_days: store.Table<Text, Set<Date>> = store.Table(),  // by user id
  flaggers: store.Table<Text, Text> = store.Table(),  // who flagged or reported, by container

  // By the id of an unclaimed container. Someone who answers "Not mine" is removed.
  possible_owners: store.Table<Text, Set<Text>> = store.Table(),

  // By user id. This is the switch "No unlisted food is mine".
  long_leave: store.Table<Text, Bool> = store.Table(),

  // By user id. These are the containers that their latest reminders named, by the day of the mail.
  mailed: store.Table<Text, Map<Date, Set<Text>>> = store.Table(),
}

pub State is store.Tables

pub fn State.unclaimed_in_fridge(self) -> Int { @containers.count_by(it => it.unclaimed, true) }

// A report is open while it's unclaimed and in the fridge. This gives each with its id.
pub fn State.open_reports(self) -> List<(Text, Container)> {
  @containers.all_with_key(it => it.unclaimed, true).to_list()
}

pub spec fn State.is_open_report(self, id: Str) -> Bool {
  @containers.row(id) is some(container) and container.owner_id is none and container.exit is none
}

// What a zone's clocks show at that moment.
pub fn local_time(time_zone: Str, at: Moment) -> zone.LocalTime {
  local = tzdata.load(time_zone) else panic("a zone is looked up before it's saved")
  local.to_local(at)
}

// This is by the office's clocks.
pub fn State.date_of(self, at: Moment) -> Date { local_time(@settings.time_zone, at).date }

// This is today, unless a change of time zone has lately put the office's date back.
pub fn State.latest_day_begun(self, now: Moment) -> Date {
  claim result >= @date_of(now)

  today = @date_of(now)
  if @day_reached is some(reached) and reached > today { reached } else { today }
}

// A moment with the office's date, which is slow enough to be worth looking up just once.
pub type Present { pub readonly now: Moment, pub readonly today: Date }

pub fn State.present(self, now: Moment) -> Present { Present { now, today: @date_of(now) } }

pub fn State.new_flag(self, now: Moment) -> Flag {
  Flag { raised_at: now, length: @settings.rescue_days, time_zone: @settings.time_zone }
}

// The date by the clocks that the office had when this flag was raised.
fn State.date_for(self, flag: Flag, at: Moment) -> Date { local_time(@zone_of_flag(flag), at).date }

// The date by the clocks that the office had when a container left.
pub fn State.date_for_exit(self, exit: Exit, at: Moment) -> Date {
  local_time(@zone_of_exit(exit), at).date
}

pub fn State.set_settings(edit self, take settings: Settings, now: Moment) {
  if local_time(settings.time_zone, now).date < @date_of(now) { @reminded_on = none }
  @day_reached = @latest_day_begun(now)
  @pin_old_flags_zone()
  @settings = settings
}

pub const database = saved_state.Database<State>.new()

// Users sign in with an email address that they've shown is theirs. Their session is in a cookie.
pub const store_options: saved_state.Options = saved_state.Options {
  members: members.Options {
    token_transport: :cookie,
    names: :confirmed_emails,
    top_role: Role.admin.rank(),  // This lets one admin remove another who has left.
  },
}
