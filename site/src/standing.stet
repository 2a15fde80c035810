// How a container's countdown or renewal stands, in words.
import icons { Icon }
import ../../share/calendar { DayKind }
import ../../src/cards { Card }
import ../../src/countdown { Progress }
import ./dates { short_date }

pub view CountdownBadge(countdown: Progress) {
  if countdown.days_left == 0 {
    <span class="badge danger"><Icon name={icons.flag}/>"Time's up"</span>
  } else {
    <span class="badge warning">
      <Icon name={if countdown.today_is is :working { icons.flag } else { icons.pause }}/>
      "{countdown.days_left.with_noun("day", "days")} left"
    </span>
  }
}

pub fn standing(card: Card) -> Text {
  if card.countdown is some(countdown) { return deadline(card, countdown) }
  if card.protected_through is some(day) {
    return "Renewed. It can't be flagged until after {short_date(day)}."
  }

  if card.is_renewed { "Not flagged. Its one renewal has been used." } else { "Not flagged." }
}

fn deadline(card: Card, countdown: Progress) -> Text {
  last_day = short_date(countdown.last_day)
  if countdown.days_left == 0 {
    return "Its last day was {last_day}, so it can be thrown out."
  }

  today: DayKind = if card.is_in_my_pause { :paused } else { countdown.today_is }
  "{pause(today, card.is_mine)}Safe through {last_day}."
}

table pause(today: DayKind, is_mine: Bool) -> Str {
  :working | _     => ""
  :weekend | _     => "Paused for the weekend. "
  :closed  | _     => "Paused while the office is closed. "
  :away    | true  => "Paused while you're away. "
  :away    | false => "Paused while its owner is away. "
  :paused  | _     => "Paused because your account was disabled. "
}

pub fn owner_name(card: Card) -> Text { card.owner else "Owner unknown" }

pub fn owner_of(card: Card) -> Text {
  if card.is_mine { "You" } else { owner_name(card) }
}

// The flagged cards, starting with the one whose time ends first.
pub fn flagged(cards: [Card]) -> List<Card> {
  cards
    .filter(card => card.countdown is not none)
    .sorted_by(card => card.countdown?.last_day.day_number() else 0)
}

pub fn needs_my_rescue(card: Card) -> Bool { card.is_mine and card.countdown is not none }
