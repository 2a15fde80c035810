// Asking possible owners "Is this yours?", and their answer "Not mine". reports.stet has the other.
import time { Date }
import server/backend { User }
import ../share/labels { Label }
import ./access
import ./state { State }

// `id` is the container's, and `last_day` is the user's own.
pub data Question { key id: Text, label: Label, last_day: Date }

// The reports that the user may own and hasn't answered, oldest first.
export query questions(user: User, db: State) -> List<Question> {
  claim succeeds and every question in result {
    db.is_open_report(question.id)
      and db.containers.row(question.id) is some(container)
      and question.label == container.label
      and db.own_last_day(user, question.id, container) == question.last_day
  }

  claim succeeds and every id: Text {
    if db.is_open_report(id)
        and db.containers.row(id)?.flag is not none
        and db.may_own(user.id, id) {
      any question in result { question.id == id }
    }
  }

  with_days = access.unclaimed(db, user)
    .map(((id, container)) => (id, container.label, db.own_last_day(user, id, container)))
  with_days.filter_map(((id, label, last_day)) => Question { id, label, last_day: try last_day })
}

// This does nothing if they've already answered, or were never asked.
export mutation say_not_mine(user: User, edit db: State, id: Text) {
  claim succeeds == (old db).is_open_report(id)
  claim every person: Text, other_id: Text {
    db.may_own(person, other_id)
      == ((old db).may_own(person, other_id)
        and not (succeeds and person == user.id and other_id == id))
  }

  _ = access.unclaimed_container(db, user, id)
  db.answer_not_mine(user, id)
}

// Whether the user's switch "No unlisted food is mine" is on.
export query is_on_long_leave(user: User, db: State) -> Bool { db.is_on_long_leave(user) }

export mutation set_long_leave(user: User, edit db: State, is_on: Bool) {
  claim succeeds and db.is_on_long_leave(user) == is_on
  claim db.only_answers_differ(old db, user.id)
  claim every person: Text, id: Text {
    db.may_own(person, id) == ((old db).may_own(person, id) and not (is_on and person == user.id))
  }

  db.set_long_leave(user, is_on)
}
