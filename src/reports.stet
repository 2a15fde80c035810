// Food that nobody listed. A report is a flagged container with no owner, which waits for everyone
// who may own it.
import calls
import server/backend { Now, Tx, User }
import ../share/labels { Label }
import ./access
import ./containers
import ./state { Container, State }

// These count toward nobody's 500, so they need a limit of their own.
const max_unclaimed = 100

// Returns the new container's id.
export mutation add(user: User, edit db: State, edit tx: Tx, label: Label) -> Text {
  // Who is asking makes no difference. State's rules say what its flag and possible owners are.
  claim succeeds == ((old db).unclaimed_in_fridge() < 100)
  claim if succeeds {
    db.containers.row(result) is some(added)
      and added == Container { owner_id: none, label, added_at: tx.now, flag: added.flag }
  }

  if db.unclaimed_in_fridge() >= max_unclaimed {
    fail calls.invalid(
      "The fridge already has {max_unclaimed} unclaimed containers, so no more can be reported yet."
    )
  }

  id = tx.new_id()
  flag = db.new_flag(tx.now)
  db.containers.insert(id, Container { owner_id: none, label, added_at: tx.now, flag })
  db.set_possible_owners(id, tx.members.list().items, tx.now)
  db.set_flagger(user, id)
  id
}

// The ids of the reports that the user may withdraw.
export query mine(user: User, db: State) -> List<Text> {
  answers = access.unclaimed(db, user)
    .map(((id, container)) => (id, access.may_withdraw(db, user, id, container)))
  answers.filter(((_, is_mine)) => is_mine).map(((id, _)) => id)
}

export mutation withdraw(user: User, edit db: State, id: Text) {
  claim succeeds == ((old db).is_open_report(id) and (old db).is_flagger(user, id))
  claim if succeeds { db.containers.row(id) is none }

  _ = access.container_they_reported(db, user, id)
  db.forget_container(id)
}

// A claim is the container's one renewal, which also takes it off every list that's open.
export mutation say_mine(user: User, edit db: State, now: Now, id: Text) {
  claim succeeds
    == ((old db).is_open_report(id) and (old db).containers.count_by(it => it.owner, user.id) < 500)
  claim if succeeds and (old db).containers.row(id) is some(was) {
    db.containers.row(id)
      == Container { ..was, owner_id: user.id, flag: none, renewed_on: (old db).date_of(now) }
  }

  saved = access.unclaimed_container(db, user, id)
  if saved.flag is none or saved.is_renewed() {
    panic("only a claim renews a report or clears its flag")
  }

  containers.check_has_room(db, user)
  db.containers.put(id, Container {
    ..saved,
    owner_id: user.id,
    flag: none,
    renewed_on: db.date_of(now),
  })

  db.forget_flagger(id)
  db.forget_possible_owners(id)
}
