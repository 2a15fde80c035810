// Listing the containers that people leave in the fridge.
import server/backend { Tx, User }
import ../share/labels { Label }
import ./access
import ./account
import ./state { Container, State }

// A container as one person is shown it.
pub data Card { key id: Text, label: Label, owner: Text, is_mine: Bool }

export query in_fridge(user: User, db: State) -> List<Card> {
  access.in_fridge(db, user).map(((id, container)) => Card {
    id,
    label: container.label,
    owner: account.name_of(db, container.owner_id),
    is_mine: access.is_owner(user, container),
  })
}

// Returns the new container's id.
export mutation add(user: User, edit db: State, edit tx: Tx, label: Label) -> Text {
  id = tx.new_id()
  db.containers.insert(id, Container { owner_id: user.id, label, added_at: tx.now })
  id
}
