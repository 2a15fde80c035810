// Cleaning the fridge. Opening a list saves what may be thrown out at that moment. Afterward a
// container can be spared, but none is ever added.
import calls { Seen }
import server/backend { Now, Tx, User }
import ./access
import ./cards { Card, Item, card_for }
import ./containers { can_undo }
import ./state { Cleanout, Container, Exit, Listed, State }

// What a list says about a container now. Every case but the first means that it's left alone.
pub type Verdict =
  | throw_out
  | not_due
  | ran_out_since  // Its countdown ended after the list was opened.
  | renewed_since
  | spared_since  // Its flag was taken back, or some of its days turned out not to count.

fn verdict(list: Cleanout, id: Str, container: Container, is_due: Bool) -> Verdict {
  claim (result is :throw_out)
    == (is_due and list.to_throw_out.has(Listed { id, renewed_on: container.renewed_on }))

  if list.to_throw_out.has(Listed { id, renewed_on: container.renewed_on }) {
    return if is_due { :throw_out } else { :spared_since }
  }

  if list.to_throw_out.any(listed => listed.id == id) { return :renewed_since }
  if is_due { :ran_out_since } else { :not_due }
}

table Verdict.refusal(self) -> Str? {
  :throw_out     => none
  :not_due       => "Leave that alone. Its owner still has time to rescue it."
  :ran_out_since => "That wasn't on your list when you opened it. Open a new list to throw it out."
  :renewed_since => "Leave that alone. Its owner renewed it after you opened your list."
  :spared_since  => "Leave that alone. It has been given more time since you opened your list."
}

// One container on one of the two lists. It's done once the cleaner has thrown it out.
pub data Line { key id: Text, card: Card, verdict: Verdict, is_done: Bool, can_undo: Bool }

fn Line.is_to_throw_out(self) -> Bool { @is_done or @verdict is :throw_out }

pub data Lists {
  id: Text,
  opened_at: Moment,
  is_from_today: Bool,
  throw_out: List<Line>,
  leave_alone: List<Line>,
}

// This is none unless the user is cleaning.
export query lists(user: User, db: State, now: Now) -> Lists? {
  claim succeeds and (result is none) == (db.cleanouts.row(user.id) is none)

  // Every container in the fridge is on exactly one of the two lists, and is there just once.
  claim if succeeds and result is some(shown) {
    every id, container in db.containers.contents() {
      if container.exit is none {
        shown.throw_out.count(line => line.id == id)
            + shown.leave_alone.count(line => line.id == id)
          == 1
      }
    }
  }

  // She's told to throw out just what she may, and to leave the rest alone.
  claim if succeeds and result is some(shown) {
    every line in shown.throw_out {
      line.is_true(db, user, now) and (line.is_done or may_throw_out(db, user.id, line.id, now))
    }
  }

  claim if succeeds and result is some(shown) {
    every line in shown.leave_alone {
      line.is_true(db, user, now)
        and not line.is_done
        and not may_throw_out(db, user.id, line.id, now)
    }
  }

  list = try access.own_cleanout(db, user)
  present = db.present(now)
  lines = access.to_clean(db, user, list).map(((id, container)) => Line {
    id,
    card: card_for(db, user, present, id, container),
    verdict: verdict(list, id, container, is_due: db.is_due(id, container, present)),
    is_done: container.exit is not none,
    can_undo: container.exit is some(exit) and can_undo(db, exit, now),
  })

  (throw_out, leave_alone) = two_lists(lines)
  is_from_today = db.date_of(list.opened_at) == present.today
  Lists { id: list.id, opened_at: list.opened_at, is_from_today, throw_out, leave_alone }
}

// Both lists go through the fridge shelf by shelf.
fn two_lists(lines: [Line]) -> (List<Line>, List<Line>) {
  claim every id: Text {
    result.0.count(line => line.id == id) + result.1.count(line => line.id == id)
      == lines.count(line => line.id == id)
  }

  claim every line in result.0 { lines.has(line) and line.is_to_throw_out() }
  claim every line in result.1 { lines.has(line) and not line.is_to_throw_out() }

  by_shelf = lines.sorted_by(line => Int(line.card.label.shelf))
  (
    by_shelf.filter(line => line.is_to_throw_out()),
    by_shelf.filter(line => not line.is_to_throw_out()),
  )
}

// Opens a list in place of any that the user had, and returns its id.
export mutation open(user: User, edit db: State, edit tx: Tx) -> Text {
  // State's rules say what's on it.
  claim succeeds
    and db.cleanouts.row(user.id) is some(list)
    and list.id == result
    and list.opened_at == tx.now

  id = tx.new_id()
  to_throw_out = db.all_due(db.present(tx.now))
  db.cleanouts.put(user.id, Cleanout { id, opened_at: tx.now, to_throw_out })
  id
}

export mutation throw_out(user: User, edit db: State, now: Now, list_id: Text, seen: Seen<Item>) {
  claim succeeds
    == (may_throw_out(old db, user.id, seen.value.id, now)
      and (old db).cleanouts.row(user.id)?.id == list_id
      and (old db).containers.row(seen.value.id)?.label == seen.value.label)
  claim if succeeds { db.containers.row(seen.value.id)?.exit?.way == :thrown_out }

  list = access.open_cleanout(db, user, list_id)
  id = seen.value.id
  saved = access.container(db, user, id)
  is_due = db.is_due(id, saved, db.present(now))
  if verdict(list, id, saved, is_due).refusal() is some(reason) { fail calls.invalid(reason) }

  seen.check_unchanged(Item { id, label: saved.label })
  db.containers.put(id, Container {
    ..saved,
    exit: Exit { way: :thrown_out, at: now, by: user.id, time_zone: db.settings.time_zone },
  })
}

// A late call leaves a newer list open.
export mutation finish(user: User, edit db: State, list_id: Text) {
  if access.own_cleanout(db, user)?.id == list_id { db.cleanouts.remove(user.id) }
}

// ## For the claims above

// It's due, it's on her list, and it hasn't been renewed since she opened that.
spec fn may_throw_out(db: State, cleaner_id: Str, id: Str, now: Moment) -> Bool {
  db.containers.row(id) is some(container)
    and db.cleanouts.row(cleaner_id) is some(list)
    and list.to_throw_out.has(Listed { id, renewed_on: container.renewed_on })
    and db.is_due(id, container, db.present(now))
}

spec fn Line.is_true(self, db: State, user: User, now: Moment) -> Bool {
  db.containers.row(@id) is some(container)
    and @card.id == @id
    and @card.shows(db, user, container, now)
    and @is_done == (container.exit is not none)
    and @can_undo
      == (container.exit is some(left)
        and db.date_for_exit(left, left.at) == db.date_for_exit(left, now))
}
