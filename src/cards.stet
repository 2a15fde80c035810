// A container as one person is shown it.
import time { Date }
import server/backend { User }
import ../share/labels { Label }
import ./access
import ./account
import ./countdown { Progress }
import ./state { Container, Present, State }

pub data Card {
  key id: Text,
  label: Label,
  owner: Text?,  // This is none while it's unclaimed.
  is_mine: Bool,
  days_in_fridge: Int,
  countdown: Progress?,  // This is none unless it's flagged.
  is_in_my_pause: Bool,  // Only its owner is told that today is one of their paused days.
  is_renewed: Bool,
  protected_through: Date?,
  is_offered: Bool,
  has_changed_hands: Bool,
}

// What someone saw when they chose to act on a container. Their screen may be out of date, so the
// mutation refuses if its owner has relabeled it since.
pub data Item { id: Text, label: Label }

pub fn card_for(db: State, user: User, present: Present, id: Text, container: Container) -> Card {
  claim result.id == id and result.label == container.label
  claim result.countdown == db.progress_of(id, container, present)

  is_mine = access.is_owner(user, container)
  Card {
    id,
    label: container.label,
    owner: container.owner_id.map(owner_id => account.name_of(db, owner_id)),
    is_mine,
    days_in_fridge: time.days_between(db.date_of(container.added_at), present.today),
    countdown: db.progress_of(id, container, present),
    is_in_my_pause: is_mine and db.is_own_pause(user, present.today),
    is_renewed: container.is_renewed(),
    protected_through: container.protected_through(present.today),
    is_offered: container.is_offered,
    has_changed_hands: container.has_changed_hands,
  }
}

pub spec fn Card.shows(self, db: State, user: User, container: Container, now: Moment) -> Bool {
  // The page goes by `is_mine` to alert an owner, and by `is_renewed` to offer the renewal.
  @label == container.label
    and @is_mine == (container.owner_id == user.id)
    and (@owner is none) == (container.owner_id is none)
    and @is_renewed == (container.renewed_on is not none)
    and @is_offered == container.is_offered
    and @is_in_my_pause == (@is_mine and db.is_paused(user.id, db.date_of(now)))
    and @countdown == db.progress_of(@id, container, db.present(now))
}
