// The fridge with its door open, and each container on its shelf.
import ../../share/labels { Shelf }
import ../../src/cards { Card }
import ./drawing { Drawing }
import ./offer { OfferBadge }
import ./standing { CountdownBadge, owner_of }

// `on.pick` is given the id of the container that's pressed.
pub view Fridge(cards: List<Card>, on.pick: Text) {
  <div class="fridge">
    <div class="cabinet">
      for shelf in Shelf.all if shelf is not :door {
        <ShelfView shelf={shelf} cards={cards} on.pick={on.pick(value)}/>
      }
    </div>
    <div class="cabinet hinged">
      <ShelfView shelf={:door} cards={cards} on.pick={on.pick(value)}/>
    </div>
  </div>
}

view ShelfView(shelf: Shelf, cards: List<Card>, on.pick: Text) {
  <div class="shelf shelf-{shelf.name}">
    <h2>{shelf.title}</h2>
    <ul>
      for card in cards if card.label.shelf == shelf {
        <li><Tile card={card} on.click={on.pick(card.id)}/></li>
      }
    </ul>
  </div>
}

view Tile(card: Card, ...button) {
  <button class="plain tile" class.mine={card.is_mine} ...>
    <Drawing shape={card.label.shape} color={card.label.color}/>
    <span class="tape">
      <span class="food">{card.label.food}</span>
      <span class="owner">{owner_of(card)}</span>
    </span>
    if card.is_offered { <OfferBadge/> }
    if card.countdown is some(countdown) { <CountdownBadge countdown={countdown}/> }
  </button>
}
