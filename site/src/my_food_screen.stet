// An owner's containers, and what became of the ones that have gone.
import ../../src/cards { Card }
import ../../src/containers { Gone }
import ./dates { days_ago, short_date }
import ./label_forms { AddButton }
import ./layout { Shell }
import ./owner_buttons { OwnerButtons }
import ./summary { Summary }

view MyFoodScreen() at "/mine" in Shell {
  live cards = await Server.containers.in_fridge()
  live gone = await Server.containers.my_gone()
  live mine = @cards.filter(card => card.is_mine)

  <title>"My food"</title>
  <main class="flow reading-width">
    <header><h1>"My food"</h1><AddButton/></header>
    if @mine.is_empty() {
      <p class="empty">"You have nothing in the fridge."</p>
    } else {
      <ul class="list safe">
        for card in @mine { <SafeRow card={card}/> }
      </ul>
    }
    if not @gone.is_empty() {
      <section>
        <h2>"Gone in the last 30 days"</h2>
        <ul class="list gone">
          for container in @gone { <GoneRow gone={container}/> }
        </ul>
      </section>
    }
  </main>
}

view SafeRow(card: Card) {
  <li>
    <Summary label={card.label}>
      <p class="muted">"Put in {days_ago(card.days_in_fridge)}"</p>
    </Summary>
    <OwnerButtons card={card}/>
  </li>
}

view GoneRow(gone: Gone) {
  <li>
    <Summary label={gone.label}>
      <p class={if gone.was_thrown_out { "danger" } else { "muted" }}>
        "{if gone.was_thrown_out { "Thrown" } else { "Taken" }} out on {short_date(gone.left_on)}"
      </p>
    </Summary>
    <button
      class="ghost"
      aria-label="Put back {gone.label.food}"
      on.click={await Server.containers.put_back(gone.id)}
    >
      "Put back"
    </button>
  </li>
}
