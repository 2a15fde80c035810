// The mail that tells an owner about their flagged food. It's sent on the morning of each day that
// counts, so it never disturbs a day off, and its timing says nothing about who raised the flag.
// It also asks a possible owner about a report, on the first day that counts for them.
import error
import smtp
import time { Date }
import zone
import server/backend { Tx }
import server/jobs
import server/mail
import ./countdown { Progress }
import ./mail_settings { Mailer }
import ./state { Container, State, database }

// This is by the office's clocks.
const sending_hour = 8

// A job holds just its owner's id, so that a mail which is late still tells the truth.
data Reminders {}
Reminders is jobs.Queue { name = "reminders" }

// A job calls this every quarter of an hour, and the first call of each morning queues the mail.
pub fn queue_if_due(edit db: State, edit tx: Tx) {
  local = state.local_time(db.settings.time_zone, tx.now)
  if local.time.hour < sending_hour { return }

  // A change of time zone can put the date back by a day. Any more means that the clock was wrong.
  if db.reminded_on is some(day) and time.days_between(local.date, day) is 0 | 1 { return }

  db.reminded_on = local.date
  var owner_ids = Set.of(counting_at(db, tx.now).filter_map(((container, _)) => container.owner_id))
  for person in tx.members.list().items {
    if not reported_lines(db, person.id, local.date).is_empty() { owner_ids.add(person.id) }
  }

  for owner_id in owner_ids {
    Reminders {}.remove_for(edit tx, owner_id)  // One may still be waiting from an earlier day.
    Reminders {}.add(edit tx, owner_id, owner_id)
  }
}

// The owned containers for which today is one of the countdown's working days.
fn counting_at(db: State, now: Moment) -> List<(Container, Progress)> {
  present = db.present(now)
  db.containers.all().to_list().filter_map(((id, container)) => {
    if container.is_unclaimed() { return none }
    progress = try db.progress_of(id, container, present)
    counts =
      progress.today_is is :working and progress.flagged_on < present.today <= progress.last_day
    if counts and container.exit is none { (container, progress) } else { none }
  })
}

// Sends what's queued until the server stops. account_mail.stet logs any fault in the settings.
pub fn send_queued() {
  (mailer, site_url) = (mail_settings.mailer(), mail_settings.site_url()) catch _ { return }
  Reminders {}.run_calls(database, :one_peer, job => send(mailer, site_url, job.value))
}

fn send(mailer: Mailer, site_url: Href, owner_id: Str) {
  owner = database.members().get(owner_id) else return
  (db, now) = (database.state(), Clock.now())
  local = state.local_time(db.settings.time_zone, now)

  // A mail that's left over from yesterday would only be repeated this morning.
  if owner.disabled or local.time.hour < sending_hour { return }

  (flagged, reported) = (flagged_lines(db, owner_id, now), reported_lines(db, owner_id, local.date))
  news = section("This has been flagged as old:", flagged)
    + section("Is this yours? Nobody listed it, and it has been reported:", reported)
  if news.is_empty() { return }

  address =
    smtp.Address.parse_international(owner.name) else fail jobs.give_up(error.other("bad address"))
  link: Href = "{site_url}/mine"
  message = smtp.Mail {
    sender: smtp.Mailbox { name: "Fair Fridge", address: mailer.sender },
    to: [smtp.Mailbox { name: "", address }],
    subject: if flagged.is_empty() {
      "Is this food in the office fridge yours?"
    } else {
      "Your food in the office fridge needs rescuing"
    },
    text: "{news}To rescue it, or to say that you're away today, go to {link}",
  }

  with mail.Transport = mailer.relay { jobs.require_sent(mail.try_send("", message)) }
}

fn flagged_lines(db: State, owner_id: Str, now: Moment) -> List<Text> {
  theirs = counting_at(db, now).filter(((container, _)) => container.owner_id == owner_id)
  theirs.map(((container, progress)) => {
    "- {container.label.food} is safe through {long_date(progress.last_day)}."
  })
}

fn reported_lines(db: State, person_id: Str, today: Date) -> List<Text> {
  db.open_reports().filter_map(((id, container)) => {
    last_day = try db.last_day_to_mail(person_id, id, container, today)
    label = container.label
    "- {label.food} ({label.looks()}, {label.shelf.title}). Your last day to claim it is {long_date(last_day)}."
  })
}

fn long_date(day: Date) -> Text { zone.format("%A, %B %-d", day.start_of_day()) }

fn section(heading: Str, lines: [Text]) -> Text {
  if lines.is_empty() { "" } else { "{heading}\n\n{lines.join("\n")}\n\n" }
}
