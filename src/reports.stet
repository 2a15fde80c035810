// Food that nobody listed. A report is a flagged container with no owner, which waits for everyone
// who may own it.
import calls
import server/backend { Tx, User }
import ../share/labels { Label }
import ./state { Container, State }

// These count toward nobody's 500, so they need a limit of their own.
const max_unclaimed = 100

// Returns the new container's id.
export mutation add(user: User, edit db: State, edit tx: Tx, label: Label) -> Text {
  // Who is asking makes no difference. State's rules say what its flag and possible owners are.
  claim succeeds == ((old db).unclaimed_in_fridge() < 100)
  claim if succeeds {
    db.containers.row(result) is some(added)
      and added == Container { owner_id: none, label, added_at: tx.now, flag: added.flag }
  }

  if db.unclaimed_in_fridge() >= max_unclaimed {
    fail calls.invalid(
      "The fridge already has {max_unclaimed} unclaimed containers, so no more can be reported yet."
    )
  }

  id = tx.new_id()
  flag = db.new_flag(tx.now)
  db.containers.insert(id, Container { owner_id: none, label, added_at: tx.now, flag })
  db.set_possible_owners(id, tx.members.list().items, tx.now)
  db.set_flagger(user, id)
  id
}
