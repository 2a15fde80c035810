// Listing the containers that people leave in the fridge, and taking them out again.
import calls { Edit, Seen }
import time { Date }
import server/backend { Now, Tx, User }
import ../share/labels { Label }
import ./access
import ./cards { Card, Item, card_for }
import ./state { Container, Exit, State }

export query in_fridge(user: User, db: State, now: Now) -> List<Card> {
  // Every container in the fridge is shown, with its own countdown.
  claim succeeds
    and result.map(card => card.id)
      == db.containers.entries().filter(row => row.1.exit is none).map(row => row.0)

  claim succeeds and every card in result {
    db.containers.row(card.id) is some(container)
      and container.exit is none
      and card.shows(db, user, container, now)
  }

  present = db.present(now)
  access.in_fridge(db, user).map(((id, container)) => card_for(db, user, present, id, container))
}

// Every screen loads the whole fridge, so one person mustn't be able to fill it.
const max_per_owner = 500

pub fn check_has_room(db: State, user: User) {
  if db.containers.count_by(it => it.owner, user.id) >= max_per_owner {
    fail calls.invalid(
      "You can list up to {max_per_owner} containers, counting those that left in the last 30 days."
    )
  }
}

// Returns the new container's id.
export mutation add(user: User, edit db: State, edit tx: Tx, label: Label) -> Text {
  claim succeeds == ((old db).containers.count_by(it => it.owner, user.id) < 500)
  claim if succeeds {
    db.containers.row(result) == Container { owner_id: user.id, label, added_at: tx.now }
  }

  check_has_room(db, user)
  id = tx.new_id()
  db.containers.insert(id, Container { owner_id: user.id, label, added_at: tx.now })
  id
}

export mutation relabel(user: User, edit db: State, id: Text, change: Edit<Label>) -> Label {
  saved = access.own_container(db, user, id)
  label = change.over(saved.label)
  db.containers.put(id, Container { ..saved, label })
  label
}

export mutation take_out(user: User, edit db: State, edit tx: Tx, seen: Seen<Item>) {
  // An owner can always rescue food that's still there, however its countdown stands.
  claim succeeds
    == ((old db).containers.row(seen.value.id) is some(was)
      and was.owner_id == user.id
      and was.exit is none
      and was.label == seen.value.label)
  claim if succeeds { db.containers.row(seen.value.id)?.exit?.way == :taken_out }

  id = seen.value.id
  saved = access.own_container(db, user, id)
  seen.check_unchanged(Item { id, label: saved.label })
  db.containers.put(id, Container {
    ..saved,
    exit: Exit { way: :taken_out, at: tx.now, by: user.id, time_zone: db.settings.time_zone },
  })
}

// A container that's put back keeps its flag. That's why it works only on the same day: later, the
// days that it had spent at home would have counted against it.
pub fn can_undo(db: State, exit: Exit, now: Moment) -> Bool {
  db.date_for_exit(exit, exit.at) == db.date_for_exit(exit, now)
}

export mutation put_back(user: User, edit db: State, now: Now, id: Text) {
  claim if (old db).containers.row(id) is some(was) and was.exit is some(left) {
    succeeds
      == ((user.id == was.owner_id or user.id == left.by)
        and (old db).date_for_exit(left, left.at) == (old db).date_for_exit(left, now))
  }

  claim if succeeds { db.containers.row(id) is some(back) and back.exit is none }

  saved = access.container_to_put_back(db, user, id)
  exit = saved.exit else return
  if not can_undo(db, exit, now) {
    fail calls.invalid("It's too late to undo that. Its owner can add it to the fridge again.")
  }

  db.containers.put(id, Container { ..saved, exit: none })
}

pub data Gone { key id: Text, label: Label, left_on: Date, was_thrown_out: Bool, can_undo: Bool }

// The user's containers that have left the fridge, starting with the latest.
export query my_gone(user: User, db: State, now: Now) -> List<Gone> {
  by_exit = access.own_containers(db, user).sorted_by(((_, it)) => it.exit?.at else it.added_at)
  by_exit.reversed().filter_map(((id, container)) => {
    exit = try container.exit
    Gone {
      id,
      label: container.label,
      left_on: db.date_for_exit(exit, exit.at),
      was_thrown_out: exit.way is :thrown_out,
      can_undo: can_undo(db, exit, now),
    }
  })
}

// A job calls this once a container has been gone for `history_length`.
pub fn forget(edit db: State, edit _tx: Tx, id: Str) {
  if db.containers.get(id)?.exit is none { return }
  db.forget_container(id)
}
