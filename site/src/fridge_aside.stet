// What stands beside the fridge: the countdowns that have begun, and the rules in brief.
import ../../src/cards { Card }
import ./drawing { Drawing }
import ./standing { CountdownBadge, flagged, owner_of }

// `on.pick` is given the id of the container that's pressed.
pub view FridgeAside(cards: List<Card>, on.pick: Text) {
  live counting = flagged(cards)

  <aside class="stack">
    <div class="card stack">
      <h2>"Flagged as old"</h2>
      if @counting.is_empty() {
        <p class="muted">
          "Nothing is flagged. If something looks past its best, press it in the fridge."
        </p>
      }
      for card in @counting { <FlaggedRow card={card} on.click={on.pick(card.id)}/> }
    </div>
    <div class="card stack">
      <h2>"How it works"</h2>
      <ol class="muted">
        <li>"List what you leave in the fridge, and mark your days away."</li>
        <li>"Anyone can flag old food. Its owner isn't told who did."</li>
        <li>
          "The countdown runs only on the owner's days at work. They can take the food out, or renew it once."
        </li>
        <li>"When time's up, the cleaner may throw it out."</li>
        <li>"Anyone can report unlisted food. It waits for everyone who may own it."</li>
        <li>"Give away what you won't finish. The first colleague to ask gets it."</li>
      </ol>
    </div>
  </aside>
}

view FlaggedRow(card: Card, ...button) {
  <button class="plain flagged-row" ...>
    <Drawing shape={card.label.shape} color={card.label.color}/>
    <span class="words">
      <strong>{card.label.food}</strong><small class="muted">{owner_of(card)}</small>
    </span>
    if card.countdown is some(countdown) { <CountdownBadge countdown={countdown}/> }
  </button>
}
