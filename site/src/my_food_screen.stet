// An owner's containers, starting with those that need rescuing, and what became of the ones that
// have gone. It also asks about unlisted food that may be theirs.
import widgets/toasts
import ../../src/answers
import ../../src/cards { Card }
import ../../src/containers { Gone }
import ../../src/days { MyDays }
import ./dates { days_ago, short_date }
import ./day_strip { DayStrip }
import ./label_forms { AddButton, EditDialog }
import ./layout { Shell }
import ./offer { OfferBadge }
import ./owner_buttons { OwnerButtons }
import ./questions { Questions }
import ./standing { CountdownBadge, flagged, standing }
import ./summary { Summary }

view MyFoodScreen() at "/mine" in Shell {
  live cards = await Server.containers.in_fridge()
  live gone = await Server.containers.my_gone()
  live my_days = await Server.days.mine()
  live asked = await Server.answers.questions()
  live mine = @cards.filter(card => card.is_mine)
  live safe = @mine.filter(card => card.countdown is none)

  // The dialog isn't in its container's row, since that's replaced when a flag comes or goes.
  var editing_id = ""
  live editing = @mine.first_where(card => card.id == @editing_id)

  task close_when_gone {
    run while @editing is none

    @editing_id = ""
  }

  <title>"My food"</title>
  <main class="flow reading-width">
    <header><h1>"My food"</h1><AddButton/></header>
    if @mine.is_empty() and @asked.is_empty() {
      <p class="empty">"You have nothing in the fridge."</p>
    }
    for card in flagged(@mine) {
      <FlaggedCard card={card} my_days={@my_days} on.relabel={@editing_id = card.id}/>
    }
    if not @asked.is_empty() { <Questions questions={@asked} today={@my_days.today}/> }
    if not @safe.is_empty() {
      <div class="card stack">
        <h2>"Not flagged"</h2>
        <ul class="list safe">
          for card in @safe {
            <SafeRow card={card} on.relabel={@editing_id = card.id}/>
          }
        </ul>
      </div>
    }
    if not @gone.is_empty() {
      <div class="card stack">
        <h2>"Gone in the last 30 days"</h2>
        <ul class="list gone">
          for container in @gone { <GoneRow gone={container}/> }
        </ul>
      </div>
    }
    if @editing is some(card) {
      <EditDialog key={card.id} card={card} on.close={@editing_id = ""}/>
    }
  </main>
}

view FlaggedCard(card: Card, my_days: MyDays, on.relabel) {
  <article class="card stack">
    countdown = card.countdown else return
    <div class="row">
      <Summary label={card.label}>
        <Age card={card}/>
        if card.is_offered { <OfferBadge/> }
      </Summary>
    </div>
    <div class="row"><CountdownBadge countdown={countdown}/><p>{standing(card)}</p></div>
    <DayStrip countdown={countdown} days={my_days.calendar} today={my_days.today}/>
    if card.is_renewed {
      <p class="muted">
        if card.has_changed_hands {
          "This has been renewed once already. "
        } else {
          "You've renewed this once already. "
        }
        "To save it, take it out of the fridge."
      </p>
    }
    <div class="row">
      <OwnerButtons card={card} on.relabel={on.relabel()}/>
      <a class="end" href="/away">"Away on one of these days?"</a>
    </div>
  </article>
}

view SafeRow(card: Card, on.relabel) {
  <li>
    <Summary label={card.label}>
      <Age card={card}/>
      if card.is_renewed { <p class="success">{standing(card)}</p> }
      if card.is_offered { <OfferBadge/> }
    </Summary>
    <OwnerButtons card={card} on.relabel={on.relabel()}/>
  </li>
}

view Age(card: Card) {
  <p class="muted">"Put in {days_ago(card.days_in_fridge)}"</p>
}

view GoneRow(gone: Gone) {
  <li>
    <Summary label={gone.label}>
      <p class={if gone.was_thrown_out { "danger" } else { "muted" }}>
        "{if gone.was_thrown_out { "Thrown" } else { "Taken" }} out on {short_date(gone.left_on)}"
      </p>
    </Summary>
    <div class="row">
      if gone.can_undo {
        <button
          class="ghost"
          aria-label="Undo {gone.label.food}"
          on.click={await Server.containers.put_back(gone.id)}
        >
          "Undo"
        </button>
      } else {
        // If both were offered, one tub could come back twice, and be on both of a cleaner's lists.
        <button
          aria-label="Add {gone.label.food} again"
          on.click={
            _ = await Server.containers.add(gone.label)
            toasts.show("{gone.label.food} is in the fridge again, as a new container.")
          }
        >
          "Add again"
        </button>
      }
    </div>
  </li>
}
