// Giving food away. Its owner marks it as up for grabs, and a colleague takes it.
import calls { Seen }
import server/backend { Now, User }
import ./access
import ./cards { Item }
import ./containers
import ./state { Container, Present, State }

export mutation set_offered(user: User, edit db: State, id: Text, is_offered: Bool) {
  claim succeeds
    == ((old db).containers.row(id) is some(was) and was.owner_id == user.id and was.exit is none)
  claim if succeeds and (old db).containers.row(id) is some(was) {
    db.containers.row(id) == Container { ..was, is_offered }
  }

  saved = access.own_container(db, user, id)
  db.containers.put(id, Container { ..saved, is_offered })
}

// This is "I'll have it".
export mutation accept(user: User, edit db: State, now: Now, seen: Seen<Item>) {
  // State's rules say what else changes.
  claim succeeds
    == ((old db).containers.row(seen.value.id) is some(was)
      and was.is_offered
      and was.exit is none
      and was.label == seen.value.label
      and was.owner_id is some(giver_id)
      and giver_id != user.id
      and (old db).containers.count_by(it => it.owner, user.id) < 500)
  claim if succeeds { db.containers.row(seen.value.id)?.owner_id == user.id }

  // Nobody takes food that's safe, only to find that it can be thrown out.
  claim if succeeds
      and (old db).containers.row(seen.value.id) is some(was)
      and db.containers.row(seen.value.id) is some(taken)
      and db.is_due(seen.value.id, taken, db.present(now)) {
    (old db).is_due(seen.value.id, was, (old db).present(now))
  }

  id = seen.value.id
  saved = access.container_to_take(db, user, id)
  seen.check_unchanged(Item { id, label: saved.label })
  containers.check_has_room(db, user)
  db.containers.put(id, taken_by(db, user, db.present(now), id, saved))
}

// A taker who was at work while the giver was away may have no days left, and the food would be due
// before the date that everyone was shown. It then gets extra days.
fn taken_by(db: State, taker: User, present: Present, id: Str, given: Container) -> Container {
  taken = Container { ..given, owner_id: taker.id, is_offered: false, has_changed_hands: true }
  flag = given.flag else return taken
  Container { ..taken, flag: db.flag_for_taker(taker, flag, db.safe_through(id, given, present)) }
}
