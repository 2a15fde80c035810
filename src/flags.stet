// Flagging a container as old, and the two ways in which a flag is cleared.
import calls { Seen }
import zone
import server/backend { Now, User }
import ./access
import ./cards { Item }
import ./state { Container, State }

export mutation raise(user: User, edit db: State, now: Now, seen: Seen<Item>) {
  // Who is asking makes no difference. State's rules say what the flag has in it.
  claim succeeds
    == ((old db).containers.row(seen.value.id) is some(was)
      and was.exit is none
      and was.label == seen.value.label
      and was.flag is none
      and was.protected_through((old db).date_of(now)) is none)
  claim if succeeds { db.containers.row(seen.value.id)?.flag is not none }

  id = seen.value.id
  saved = access.container(db, user, id)
  seen.check_unchanged(Item { id, label: saved.label })
  if saved.flag is not none {
    fail calls.invalid("That's already flagged, so its countdown has begun.")
  }

  if saved.protected_through(db.date_of(now)) is some(day) {
    fail calls.invalid(
      "That was renewed, so it can't be flagged until after {zone.format("%B %-d", day.start_of_day())}."
    )
  }

  db.containers.put(id, Container { ..saved, flag: db.new_flag(now) })
  db.set_flagger(user, id)
}

// The ids of the containers whose flags the user may take back.
export query mine(user: User, db: State) -> List<Text> {
  answers = access.in_fridge(db, user)
    .map(((id, container)) => (id, access.may_take_back_flag(db, user, id, container)))
  answers.filter(((_, is_mine)) => is_mine).map(((id, _)) => id)
}

export mutation take_back(user: User, edit db: State, id: Text) {
  claim succeeds
    == ((old db).containers.row(id) is some(was)
      and was.exit is none
      and was.owner_id is some(owner_id)
      and owner_id != user.id
      and (old db).is_flagger(user, id))
  claim if succeeds {
    db.containers.row(id) is some(cleared) and cleared.flag is none
  }

  saved = access.container_they_flagged(db, user, id)
  db.containers.put(id, Container { ..saved, flag: none })
  db.forget_flagger(id)
}

export mutation renew(user: User, edit db: State, now: Now, id: Text) {
  // An owner can use their renewal until the food is gone, even once its countdown has run out.
  claim succeeds
    == ((old db).containers.row(id) is some(was)
      and was.owner_id == user.id
      and was.exit is none
      and was.flag is not none
      and was.renewed_on is none)
  claim if succeeds {
    db.containers.row(id) is some(renewed)
      and renewed.flag is none
      and renewed.renewed_on is not none
  }

  saved = access.own_container(db, user, id)
  if saved.is_renewed() {
    used = if saved.has_changed_hands {
      "That has already been renewed once."
    } else {
      "You've already renewed that once."
    }

    fail calls.invalid("{used} To save it, take it out of the fridge.")
  }

  if saved.flag is none {
    fail calls.invalid("That isn't flagged, so you can keep your renewal for later.")
  }

  db.containers.put(id, Container { ..saved, flag: none, renewed_on: db.date_of(now) })
  db.forget_flagger(id)
}
