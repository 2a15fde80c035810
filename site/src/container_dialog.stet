// One container, with whatever this person may do to it.
import icons { Icon }
import widgets/dialog
import ../../src/containers { Card }
import ./summary { Summary }

pub view ContainerDialog(card: Card, on.close) {
  <dialog.Dialog aria-label={card.label.food} on.close={on.close()}>
    <div class="stack">
      <div class="row top-aligned">
        <Summary label={card.label}>
          <p class="muted">"Left by {if card.is_mine { "you" } else { card.owner }}"</p>
        </Summary>
        <button class="ghost icon" aria-label="Close" on.click={on.close()}>
          <Icon name={icons.x}/>
        </button>
      </div>
    </div>
  </dialog.Dialog>
}
