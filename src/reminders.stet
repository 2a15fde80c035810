// Who is reminded of which food, and when. An owner is mailed about their flagged food on the
// morning of each day that counts, so the mail never disturbs a day off, and its timing says
// nothing about who raised the flag. A possible owner is asked about a report on the first day that
// counts for them. reminder_mail.stet has the words.
import error
import smtp
import time { Date }
import server/backend { Tx }
import server/jobs
import server/mail
import server/members { Member }
import ./countdown { Progress }
import ./mail_settings { Mailer }
import ./reminder_mail { Mention, Reminder }
import ./state { State, database }

// This is by the office's clocks.
const sending_hour = 8

// The office's date, unless it's too early in the day for mail.
fn mail_day(db: State, now: Moment) -> Date? {
  local = state.local_time(db.settings.time_zone, now)
  if local.time.hour < sending_hour { none } else { local.date }
}

// ## The food to mention

data FlaggedFood { owner_id: Text, mention: Mention }

// The listed food for which today is one of the countdown's working days.
fn counting_today(db: State, now: Moment) -> List<FlaggedFood> {
  present = db.present(now)
  db.containers.all().to_list().filter_map(((id, container)) => {
    owner_id = try container.owner_id
    Progress { flagged_on, last_day, today_is, .. } = try db.progress_of(id, container, present)
    counts = today_is is :working and flagged_on < present.today <= last_day
    if not counts or container.exit is not none { return none }
    FlaggedFood {
      owner_id,
      mention: Mention { container_id: id, label: container.label, last_day },
    }
  })
}

// The reports that they may own, and for which today is the first day that counts for them.
fn reports_to_ask_about(db: State, person_id: Str, today: Date) -> List<Mention> {
  db.open_reports().filter_map(((id, container)) => {
    last_day = try db.last_day_to_mail(person_id, id, container, today)
    Mention { container_id: id, label: container.label, last_day }
  })
}

// ## Queuing

// A job holds just the id of whom to mail, so that a mail which is late still tells the truth.
data Reminders {}
Reminders is jobs.Queue { name = "reminders" }

// A job calls this every quarter of an hour, and the first call of each morning queues the mail.
// It's queued again if a change of time zone brings a date round again.
pub fn queue_if_due(edit db: State, edit tx: Tx) {
  today = mail_day(db, tx.now) else return
  if db.reminded_on == today { return }

  db.reminded_on = today
  var person_ids = Set.of(counting_today(db, tx.now).map(food => food.owner_id))
  for person in tx.members.list().items {
    if not reports_to_ask_about(db, person.id, today).is_empty() { person_ids.add(person.id) }
  }

  for person_id in person_ids {
    Reminders {}.remove_for(edit tx, person_id)  // One may still be waiting from an earlier day.
    Reminders {}.add(edit tx, person_id, person_id)
  }
}

// ## Sending

// Sends what's queued until the server stops. account_mail.stet logs any fault in the settings.
pub fn send_queued() {
  (mailer, site_url) = (mail_settings.mailer(), mail_settings.site_url()) catch _ { return }
  Reminders {}.run(database, :one_peer, job => remind(mailer, site_url, job.value), save_sent)
}

// Returns what they were sent, if anything.
fn remind(mailer: Mailer, site_url: Href, person_id: Str) -> Reminder? {
  person = try database.members().get(person_id)
  db = database.state()
  reminder = try due_reminder(db, person, Clock.now())
  if is_repeat(db, person_id, reminder) { return none }
  send(mailer, site_url, person, reminder)
  reminder
}

fn due_reminder(db: State, person: Member, now: Moment) -> Reminder? {
  if person.disabled { return none }

  // A mail that's left over from yesterday would only be repeated this morning.
  day = try mail_day(db, now)
  theirs = counting_today(db, now).filter(food => food.owner_id == person.id)
  reported = reports_to_ask_about(db, person.id, day)
  if theirs.is_empty() and reported.is_empty() { return none }
  Reminder { day, flagged: theirs.map(food => food.mention), reported }
}

// Whether earlier mails of its date have named all of its food.
fn is_repeat(db: State, person_id: Str, reminder: Reminder) -> Bool {
  db.was_mailed(person_id, reminder.day, container_ids(reminder))
}

fn send(mailer: Mailer, site_url: Href, person: Member, reminder: Reminder) {
  address =
    smtp.Address.parse_international(person.name) else fail jobs.give_up(error.other("bad address"))
  message = reminder_mail.write(reminder, sender: mailer.sender, to: address, site_url: site_url)
  with mail.Transport = mailer.relay { jobs.require_sent(mail.try_send("", message)) }
}

fn save_sent(edit db: State, edit _tx: Tx, person_id: Text, sent: Reminder?) {
  if sent is some(reminder) {
    db.set_mailed(person_id, reminder.day, container_ids(reminder))
  }
}

fn container_ids(reminder: Reminder) -> List<Text> {
  reminder.flagged.map(it => it.container_id) + reminder.reported.map(it => it.container_id)
}
