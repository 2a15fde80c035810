// One container, with whatever this person may do to it.
import calls
import icons { Icon }
import widgets/dialog
import ../../src/cards { Card, Item }
import ../../src/flags
import ../../src/reports
import ./claim_button { ClaimButton }
import ./dates { days_ago }
import ./label_forms { EditDialog }
import ./offer { OfferBadge, TakeButton }
import ./owner_buttons { OwnerButtons }
import ./standing { CountdownBadge, owner_of, standing }
import ./summary { Summary }

pub view ContainerDialog(card: Card, is_my_report: Bool, is_my_flag: Bool, on.close) {
  <dialog.Dialog aria-label={card.label.food} on.close={on.close()}>
    <div class="stack">
      <div class="row top-aligned">
        <Summary label={card.label}>
          <p class="muted">
            if card.owner is none {
              "Owner unknown. Reported "
            } else if card.has_changed_hands {
              "{owner_of(card)} took it on. It was put in "
            } else {
              "{owner_of(card)} put it in "
            }
            {days_ago(card.days_in_fridge)}
          </p>
          if card.is_offered { <OfferBadge/> }
        </Summary>
        <button class="ghost icon" aria-label="Close" on.click={on.close()}>
          <Icon name={icons.x}/>
        </button>
      </div>
      <div class="row">
        if card.countdown is some(countdown) { <CountdownBadge countdown={countdown}/> }
        <p role="status">{standing(card)}</p>
      </div>
      if card.is_mine {
        <OwnerControls card={card}/>
      } else if card.is_offered {
        <TakeButton card={card}/>
      }
      if card.owner is none {
        <UnclaimedButtons card={card} is_my_report={is_my_report}/>
      } else {
        <FlagButtons card={card} is_my_flag={is_my_flag}/>
      }
    </div>
  </dialog.Dialog>
}

// If someone takes the container while its label is being edited, the form goes too.
view OwnerControls(card: Card) {
  var is_editing = false

  <OwnerButtons card={card} on.relabel={@is_editing = true}/>
  if @is_editing { <EditDialog card={card} on.close={@is_editing = false}/> }
}

view UnclaimedButtons(card: Card, is_my_report: Bool) {
  <ClaimButton id={card.id} food={card.label.food}/>
  if is_my_report {
    <button on.click={await Server.reports.withdraw(card.id)}>"Withdraw my report"</button>
    <small class="muted">"Only you can see that the report is yours."</small>
  }
}

view FlagButtons(card: Card, is_my_flag: Bool) {
  live decision = calls.deciding_on(Item { id: card.id, label: card.label })

  if is_my_flag {
    <button on.click={await Server.flags.take_back(card.id)}>"Take back my flag"</button>
    <small class="muted">"Only you can see that the flag is yours."</small>
  } else if card.countdown is none and card.protected_through is none {
    <button
      class.primary={not card.is_mine and not card.is_offered}
      on.click={await Server.flags.raise(@decision.seen)}
    >
      <Icon name={icons.flag}/>"Flag as old"
    </button>
    <small class="muted">
      if card.is_mine {
        "You can't take back a flag on your own food."
      } else {
        "{owner_of(card)} will see the flag, but not who raised it."
      }
    </small>
  }
}
