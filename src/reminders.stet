// The mail that tells an owner about their flagged food. It's sent on the morning of each day that
// counts, so it never disturbs a day off, and its timing says nothing about who raised the flag.
// It also asks a possible owner about a report, on the first day that counts for them.
import error
import smtp
import time { Date }
import unicode
import zone
import server/backend { Tx }
import server/jobs
import server/mail
import ./countdown { Progress }
import ./mail_settings { Mailer }
import ./state { Container, State, database }

// This is by the office's clocks.
const sending_hour = 8

// A job holds just its owner's id, so that a mail which is late still tells the truth.
data Reminders {}
Reminders is jobs.Queue { name = "reminders" }

// A job calls this every quarter of an hour, and the first call of each morning queues the mail.
// It's queued again if a change of time zone brings a date round again.
pub fn queue_if_due(edit db: State, edit tx: Tx) {
  local = state.local_time(db.settings.time_zone, tx.now)
  if local.time.hour < sending_hour or db.reminded_on == local.date { return }

  db.reminded_on = local.date
  var owner_ids =
    Set.of(counting_at(db, tx.now).filter_map(((_, container, _)) => container.owner_id))
  for person in tx.members.list().items {
    if not reported_lines(db, person.id, local.date).is_empty() { owner_ids.add(person.id) }
  }

  for owner_id in owner_ids {
    Reminders {}.remove_for(edit tx, owner_id)  // One may still be waiting from an earlier day.
    Reminders {}.add(edit tx, owner_id, owner_id)
  }
}

// The owned containers for which today is one of the countdown's working days, with their ids.
fn counting_at(db: State, now: Moment) -> List<(Text, Container, Progress)> {
  present = db.present(now)
  db.containers.all().to_list().filter_map(((id, container)) => {
    if container.is_unclaimed() { return none }
    progress = try db.progress_of(id, container, present)
    counts =
      progress.today_is is :working and progress.flagged_on < present.today <= progress.last_day
    if counts and container.exit is none { (id, container, progress) } else { none }
  })
}

// Sends what's queued until the server stops. account_mail.stet logs any fault in the settings.
pub fn send_queued() {
  (mailer, site_url) = (mail_settings.mailer(), mail_settings.site_url()) catch _ { return }
  Reminders {}.run(database, :one_peer, job => send(mailer, site_url, job.value), save)
}

// What a mail named, and the office's date when it went.
data Sent { day: Date, container_ids: List<Text> }

fn save(edit db: State, edit _tx: Tx, owner_id: Text, sent: Sent?) {
  if sent is some(it) { db.set_mailed(owner_id, it.day, it.container_ids) }
}

fn send(mailer: Mailer, site_url: Href, owner_id: Str) -> Sent? {
  owner = try database.members().get(owner_id)
  (db, now) = (database.state(), Clock.now())
  local = state.local_time(db.settings.time_zone, now)

  // A mail that's left over from yesterday would only be repeated this morning.
  if owner.disabled or local.time.hour < sending_hour { return none }

  (flagged, reported) = (flagged_lines(db, owner_id, now), reported_lines(db, owner_id, local.date))

  // There may be no food to name, or none that an earlier mail of this date didn't.
  container_ids = (flagged + reported).map(line => line.container_id)
  if db.was_mailed(owner_id, local.date, container_ids) { return none }

  news = section("This has been flagged as old:", flagged)
    + section("Is this yours? Nobody listed it, and it has been reported:", reported)
  address =
    smtp.Address.parse_international(owner.name) else fail jobs.give_up(error.other("bad address"))
  link: Href = "{site_url}/mine"
  message = smtp.Mail {
    sender: smtp.Mailbox { name: "Fair Fridge", address: mailer.sender },
    to: [smtp.Mailbox { name: "", address }],
    subject: if flagged.is_empty() {
      "Is this food in the office fridge yours?"
    } else {
      "Your food in the office fridge needs rescuing"
    },
    text: "{news}To rescue it, or to say that you're away today, go to {link}",
  }

  with mail.Transport = mailer.relay { jobs.require_sent(mail.try_send("", message)) }
  Sent { day: local.date, container_ids }
}

data Line { container_id: Text, text: Text }

fn flagged_lines(db: State, owner_id: Str, now: Moment) -> List<Line> {
  theirs = counting_at(db, now).filter(((_, container, _)) => container.owner_id == owner_id)
  theirs.map(((id, container, progress)) => Line {
    container_id: id,
    text: "- {container.label.food} is safe through {long_date(progress.last_day)}.",
  })
}

fn reported_lines(db: State, person_id: Str, today: Date) -> List<Line> {
  db.open_reports().filter_map(((id, container)) => {
    last_day = try db.last_day_to_mail(person_id, id, container, today)
    label = container.label
    Line {
      container_id: id,
      text: "- {label.food} ({label.looks()}, {label.shelf.title}). Your last day to claim it is {long_date(last_day)}.",
    }
  })
}

fn long_date(day: Date) -> Text { zone.format("%A, %B %-d", day.start_of_day()) }

fn section(heading: Str, lines: [Line]) -> Text {
  if lines.is_empty() {
    ""
  } else {
    "{heading}\n\n{lines.map(line => on_one_line(line.text)).join("\n")}\n\n"
  }
}

// Anyone can name a report, so a name mustn't be able to add lines to other people's mail.
fn on_one_line(text: Str) -> Text {
  parts = unicode.split_where(
    text,
    c => unicode.category(c) is :control | :line_separator | :paragraph_separator,
  )
  parts.filter(part => not part.is_empty()).join(" ")
}
