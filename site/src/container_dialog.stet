// One container, with whatever this person may do to it.
import icons { Icon }
import widgets/dialog
import ../../src/cards { Card }
import ./dates { days_ago }
import ./owner_buttons { OwnerButtons }
import ./summary { Summary }

pub view ContainerDialog(card: Card, on.close) {
  <dialog.Dialog aria-label={card.label.food} on.close={on.close()}>
    <div class="stack">
      <div class="row top-aligned">
        <Summary label={card.label}>
          <p class="muted">
            "{if card.is_mine { "You" } else { card.owner }} put it in {days_ago(card.days_in_fridge)}"
          </p>
        </Summary>
        <button class="ghost icon" aria-label="Close" on.click={on.close()}>
          <Icon name={icons.x}/>
        </button>
      </div>
      if card.is_mine { <OwnerButtons card={card}/> }
    </div>
  </dialog.Dialog>
}
