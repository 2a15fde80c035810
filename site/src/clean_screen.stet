// Where whoever cleans the fridge opens her two lists and works through them.
import icons { Icon }
import locale
import widgets/toasts
import ../../src/cards { Card }
import ../../src/cleanouts { Lists }
import ../../src/containers
import ./clean_lists { LeaveAloneList, ThrowOutList }
import ./drawing { Drawing }
import ./label_forms { ReportButton }
import ./layout { Shell }

view CleanScreen() at "/clean" in Shell {
  live lists = await Server.cleanouts.lists()
  live cards = await Server.containers.in_fridge()

  <title>"Cleanout"</title>
  if @lists is some(lists) {
    <OpenLists key={lists.id} lists={lists}/>
  } else {
    <Preview cards={@cards}/>
  }
}

view Preview(cards: List<Card>) {
  <main class="flow reading-width">
    <header>
      <hgroup>
        <h1>"Cleaning the fridge?"</h1>
        <p>"Thank you! Open your list when you're standing in front of it."</p>
      </hgroup>
      <div class="row">
        <ReportButton/>
        <button class="primary" on.click={_ = await Server.cleanouts.open()}>
          <Icon name={icons.clipboard_list}/>"Open my list"
        </button>
      </div>
    </header>
    <div class="columns">
      <Pile fate="to throw out" cards={cards.filter(card => card.countdown?.days_left == 0)}/>
      <Pile fate="to leave alone" cards={cards.filter(card => card.countdown?.days_left != 0)}/>
    </div>
  </main>
}

view Pile(fate: Str, cards: List<Card>) {
  <div class="card stack">
    <h2>"{cards.size} {fate}"</h2>
    <div class="row" aria-hidden="true">
      for card in cards {
        <Drawing shape={card.label.shape} color={card.label.color}/>
      }
    </div>
  </div>
}

view OpenLists(lists: Lists) {
  live done = lists.throw_out.count(task => task.is_done)

  fn finish() {
    thrown_out = @done.with_noun("container", "containers")
    await Server.cleanouts.finish(lists.id)
    toasts.show("Thanks for cleaning! You threw out {thrown_out}.", kind: :success)
  }

  <main class="flow">
    <header>
      <hgroup>
        <h1>"Your cleanout"</h1>
        <p>"Opened {locale.date_time(lists.opened_at)}"</p>
      </hgroup>
      <div class="row">
        <ReportButton/>
        <button on.click={_ = await Server.cleanouts.open()}>"Open a new list"</button>
        <button class="primary" on.click={await finish()}>"Finish"</button>
      </div>
    </header>
    if not lists.is_from_today {
      <p class="alert warning">
        "This list is from an earlier day. Open a new one to include what has run out since."
      </p>
    }
    for spared in lists.leave_alone if spared.verdict is :renewed_since | :spared_since {
      <p class="alert success" role="alert">
        "{spared.card.label.food} has been rescued since you opened this list. Leave it in the fridge."
      </p>
    }
    <div class="columns">
      <ThrowOutList list_id={lists.id} tasks={lists.throw_out}/>
      <LeaveAloneList containers={lists.leave_alone}/>
    </div>
  </main>
}
