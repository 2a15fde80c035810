// The first screen, which shows everything that's in the fridge.
import ../../src/containers
import ./layout { Shell }

view FridgeScreen() at "/" in Shell {
  live cards = await Server.containers.in_fridge()

  <title>"The fridge"</title>
  <main class="flow">
    <header>
      <hgroup>
        <h1>"The fridge"</h1><p>{@cards.size.with_noun("container", "containers")}</p>
      </hgroup>
    </header>
    <ul class="list">
      for card in @cards {
        <li><div>{card.label.food}<small>{card.owner}</small></div></li>
      }
    </ul>
  </main>
}
