// How food that's up for grabs is shown, offered and taken.
import calls
import icons { Icon }
import ../../src/cards { Card, Item }
import ../../src/offers

pub view OfferBadge() {
  <span class="badge success"><Icon name={icons.gift}/>"Up for grabs"</span>
}

pub view OfferButton(card: Card) {
  live words = if card.is_offered { "Take back offer" } else { "Give away" }

  <button
    aria-label="{@words}: {card.label.food}"
    on.click={await Server.offers.set_offered(card.id, not card.is_offered)}
  >
    <Icon name={icons.gift}/>{@words}
  </button>
}

pub view TakeButton(card: Card) {
  live decision = calls.deciding_on(Item { id: card.id, label: card.label })

  <button class="primary" on.click={await Server.offers.accept(@decision.seen)}>
    <Icon name={icons.gift}/>"I'll have it"
  </button>
  <small class="muted">
    if card.countdown is none {
      "It's then listed as yours."
    } else {
      "It's then listed as yours, flag and all. Taking it doesn't renew it."
    }
  </small>
}
