// Who may see and do what. Queries and mutations get their rows from these functions, and don't
// test the user themselves.
import calls
import server/backend { User }
import ./state { Cleanout, Container, State }

pub fn check_may_join(db: State, email: Str) {
  domain = db.settings.email_domain else return
  if not email.trim().lower_ascii().ends_with("@{domain.lower_ascii()}") {
    fail calls.forbidden("Join with your {domain} address, or ask for an invitation.")
  }
}

// Every colleague sees all that's in the fridge. This gives each container with its id, oldest
// first.
pub fn in_fridge(db: State, _user: User) -> List<(Text, Container)> {
  db.containers.all().to_list().filter(((_, container)) => container.exit is none)
}

// This includes the ones that have lately left the fridge.
pub fn own_containers(db: State, user: User) -> List<(Text, Container)> {
  db.containers.all().to_list().filter(((_, container)) => is_owner(user, container))
}

pub fn is_owner(user: User, container: Container) -> Bool { container.owner_id == user.id }

// Returns anyone's container, as long as it's in the fridge.
pub fn container(db: State, _user: User, id: Str) -> Container {
  saved = db.containers.get(id) else fail calls.not_found("That's no longer in the fridge.")
  match saved.exit?.way {
    none => saved
    some(:taken_out) => fail calls.invalid("That has already been taken out.")
    some(:thrown_out) => fail calls.invalid("That has already been thrown out.")
  }
}

pub fn own_container(db: State, user: User, id: Str) -> Container {
  saved = container(db, user, id)
  if not is_owner(user, saved) { fail calls.forbidden("That isn't your container.") }
  saved
}

pub fn container_to_put_back(db: State, user: User, id: Str) -> Container {
  saved = db.containers.get(id) else fail calls.not_found("That left the fridge too long ago.")
  if not is_owner(user, saved) and saved.exit?.by != user.id {
    fail calls.forbidden("Only its owner, or whoever threw it out, can put that back.")
  }

  saved
}

// An owner who could take back their own flag could renew for ever.
pub fn may_take_back_flag(db: State, user: User, id: Str, saved: Container) -> Bool {
  not saved.is_unclaimed() and not is_owner(user, saved) and db.is_flagger(user, id)
}

pub fn container_they_flagged(db: State, user: User, id: Str) -> Container {
  saved = container(db, user, id)
  if not may_take_back_flag(db, user, id, saved) {
    fail calls.forbidden(
      if saved.flag is none {
        "That flag has already been cleared."
      } else {
        "You can only take back a flag that you put on someone else's food."
      }
    )
  }

  saved
}

// The part of `in_fridge` that has no owner.
pub fn unclaimed(db: State, _user: User) -> List<(Text, Container)> { db.open_reports() }

pub fn unclaimed_container(db: State, user: User, id: Str) -> Container {
  saved = container(db, user, id)
  if not saved.is_unclaimed() { fail calls.invalid("That has already been claimed.") }
  saved
}

pub fn may_withdraw(db: State, user: User, id: Str, saved: Container) -> Bool {
  saved.is_unclaimed() and db.is_flagger(user, id)
}

pub fn container_they_reported(db: State, user: User, id: Str) -> Container {
  saved = unclaimed_container(db, user, id)
  if not may_withdraw(db, user, id, saved) {
    fail calls.forbidden("You can only withdraw a report that you made.")
  }

  saved
}

pub fn container_to_take(db: State, user: User, id: Str) -> Container {
  saved = container(db, user, id)
  if is_owner(user, saved) { fail calls.invalid("That's already yours.") }
  if not saved.is_offered or saved.is_unclaimed() {
    fail calls.invalid("That isn't up for grabs. Someone may have just taken it.")
  }

  saved
}

pub fn own_cleanout(db: State, user: User) -> Cleanout? { db.cleanouts.get(user.id) }

pub fn open_cleanout(db: State, user: User, list_id: Str) -> Cleanout {
  claim if succeeds { result.id == list_id and db.cleanouts.row(user.id) == result }

  if own_cleanout(db, user) is some(list) and list.id == list_id { return list }
  fail calls.invalid("That list is no longer open, so nothing was marked as thrown out.")
}

// A cleaner sees what's in the fridge, and what she has thrown out from her list.
pub fn to_clean(db: State, user: User, list: Cleanout) -> List<(Text, Container)> {
  claim every row in result { db.containers.row(row.0) == row.1 }
  claim every id, container in db.containers.contents() {
    if container.exit is none { result.count(row => row.0 == id) == 1 }
  }

  rows = db.containers.all().to_list()
  prove every id, container in db.containers.contents() {
    if container.exit is none {
      rows.count(row => is_for_cleaner(user, list, row) and row.0 == id) == 1
    }
  } by {
    if container.exit is none {
      count_same(rows, row => is_for_cleaner(user, list, row) and row.0 == id, row => row.0 == id)
    }
  }

  rows.filter(row => is_for_cleaner(user, list, row))
}

fn is_for_cleaner(user: User, list: Cleanout, row: (Text, Container)) -> Bool {
  (id, container) = row
  exit = container.exit else return true
  exit.way is :thrown_out
    and exit.by == user.id
    and list.to_throw_out.any(listed => listed.id == id)
}
