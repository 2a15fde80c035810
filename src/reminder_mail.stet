// What a reminder says. reminders.stet decides who gets one, and when.
import smtp
import time { Date }
import unicode
import zone
import ../share/labels { Label }

// One container in a reminder. `last_day` is that of whoever is mailed.
pub data Mention { container_id: Text, label: Label, last_day: Date }

// `flagged` is their own food, and `reported` is unclaimed food that may be theirs.
pub data Reminder { day: Date, flagged: List<Mention>, reported: List<Mention> }

pub fn write(
  reminder: Reminder,
  sender: smtp.Address,
  to: smtp.Address,
  site_url: Href,
) -> smtp.Mail {
  news = section("This has been flagged as old:", reminder.flagged.map(flagged_line)) + section(
    "Is this yours? Nobody listed it, and it has been reported:",
    reminder.reported.map(reported_line),
  )
  link: Href = "{site_url}/mine"
  smtp.Mail {
    sender: smtp.Mailbox { name: "Fair Fridge", address: sender },
    to: [smtp.Mailbox { name: "", address: to }],
    subject: if reminder.flagged.is_empty() {
      "Is this food in the office fridge yours?"
    } else {
      "Your food in the office fridge needs rescuing"
    },
    text: "{news}To rescue it, or to say that you're away today, go to {link}",
  }
}

fn section(heading: Str, lines: [Text]) -> Text {
  if lines.is_empty() { return "" }
  "{heading}\n\n{lines.map(line => on_one_line(line)).join("\n")}\n\n"
}

fn flagged_line(mention: Mention) -> Text {
  "- {mention.label.food} is safe through {long_date(mention.last_day)}."
}

fn reported_line(mention: Mention) -> Text {
  Mention { label, last_day, .. } = mention
  "- {label.food} ({label.looks()}, {label.shelf.title}). Your last day to claim it is {long_date(last_day)}."
}

fn long_date(day: Date) -> Text { zone.format("%A, %B %-d", day.start_of_day()) }

// Anyone can name a report, so a name mustn't be able to add lines to other people's mail.
fn on_one_line(text: Str) -> Text {
  parts = unicode.split_where(
    text,
    c => unicode.category(c) is :control | :line_separator | :paragraph_separator,
  )
  parts.filter(part => not part.is_empty()).join(" ")
}
