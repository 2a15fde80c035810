// The first screen, which shows everything that's in the fridge.
import icons { Icon }
import locale
import text_search
import ../../src/account
import ../../src/cards { Card }
import ../../src/containers
import ../../src/flags
import ../../src/reports
import ./container_dialog { ContainerDialog }
import ./fridge { Fridge }
import ./fridge_aside { FridgeAside }
import ./label_forms { AddButton, ReportButton }
import ./layout { Shell }
import ./standing { needs_my_rescue, owner_name }

view FridgeScreen(edit search: Text = "") at "/" in Shell {
  live cards = await Server.containers.in_fridge()
  live my_flags = await Server.flags.mine()
  live my_reports = await Server.reports.mine()
  live should_set_up = await Server.account.should_set_up()
  live found = @cards.filter(card => matches(card, @search))
  var open_id = ""
  live open_card = @cards.first_where(card => card.id == @open_id)

  // Otherwise the dialog would open again by itself if its container were put back.
  task close_when_gone {
    run while @open_card is none

    @open_id = ""
  }

  <title>"The fridge"</title>
  <main class="flow">
    <header>
      <hgroup>
        <h1>"The fridge"</h1>
        <p role="status">
          if not @search.is_blank() { "{@found.size} of " }
          {@cards.size.with_noun("container", "containers")}
        </p>
      </hgroup>
      <ReportButton/>
      <div class="row tools">
        <input type="search" aria-label="Search" placeholder="Food or owner" value={edit @search}/>
        <AddButton/>
      </div>
    </header>
    if @should_set_up { <SetUpPrompt/> }
    if @cards.is_empty() {
      <p class="alert">"The fridge is empty. Add a container when you leave one in it."</p>
    }
    <RescueAlert cards={@cards}/>
    <div class="with-aside">
      <Fridge cards={@found} on.pick={@open_id = value}/>
      <FridgeAside cards={@cards} on.pick={@open_id = value}/>
    </div>
    if @open_card is some(card) {
      <ContainerDialog
        key={card.id}
        card={card}
        is_my_report={@my_reports.has(card.id)}
        is_my_flag={@my_flags.has(card.id)}
        on.close={@open_id = ""}
      />
    }
  </main>
}

view SetUpPrompt() {
  <p class="alert">
    <span>
      "Days end at midnight UTC, and anyone can join. " <a href="/office">"Set up your office"</a>
    </span>
  </p>
}

view RescueAlert(cards: List<Card>) {
  live foods = cards.filter(needs_my_rescue).map(card => Text(card.label.food))

  if not @foods.is_empty() {
    <div class="alert warning">
      <Icon name={icons.flag}/>
      <p>
        "Your {locale.list(@foods)} {if @foods.size == 1 { "has" } else { "have" }} been flagged as old. "
        <a href="/mine">"See how long you have"</a>
      </p>
    </div>
  }
}

fn matches(card: Card, search: Str) -> Bool {
  words = "{card.label.food} {card.label.looks()} {card.label.note} {owner_name(card)}"
  search.split(' ').list().all(word => text_search.contains(words, word))
}
