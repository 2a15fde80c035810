// What an owner can do to their own container.
import calls
import icons { Icon }
import widgets/dialog
import widgets/toasts
import ../../src/cards { Card, Item }
import ../../src/containers
import ../../src/flags
import ./offer { OfferButton }

pub view OwnerButtons(card: Card, on.relabel) {
  live food = card.label.food
  live decision = calls.deciding_on(Item { id: card.id, label: card.label })

  fn renew() {
    detail = "That clears the flag, and nobody can flag it for a week. You can renew a container only once."
    if await dialog.confirm("Renew {@food}?", detail: detail, accept: "Renew it") {
      await Server.flags.renew(card.id)
    }
  }

  <div class="row">
    <button
      aria-label="Take out {@food}"
      on.click={
        await Server.containers.take_out(@decision.seen)
        offer_undo(card.id, "{card.label.food} is off the list.")
      }
    >
      <Icon name={icons.utensils}/>"Take out"
    </button>
    if card.countdown is not none and not card.is_renewed {
      <button aria-label="Renew {@food}" on.click={await renew()}>
        <Icon name={icons.refresh_cw}/>"Renew"
      </button>
    }
    <OfferButton card={card}/>
    <button class="ghost" aria-label="Edit {@food}" on.click={on.relabel()}>"Edit"</button>
  </div>
}

// This is outside the view, which is gone by the time that Undo is pressed.
action offer_undo(id: Text, message: Text) {
  overlap if running

  if await toasts.show_with_button(message, "Undo") { await Server.containers.put_back(id) }
}
