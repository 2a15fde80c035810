// The rules that every change has to follow, whichever mutation, job or sign-up makes it. A change
// that breaks one saves nothing, and each `proved require` shows that no code here can break it.
part of state

pub State is saved_state.Stored {
  keeps_members = true
  keeps_jobs = true
  staff_role = Role.staff.rank()  // The lowest rank for an export that takes `Staff`.

  fn rules(before: State, after: State, edit tx: Tx) {
    // A new table won't compile until it's listed here.
    State { settings, closed_days, names, containers, days_away } = after
    is_staff = tx.role >= Role.staff.rank()

    only_own_name = names.all_changes(before.names, (id, _, _) => id == tx.user_id)
    tx.guard_rule("only staff can set someone else's name", only_own_name or is_staff)

    kept_settings = tx.keeps_rule(
      "only staff can change the office's settings and closed days",
      is_staff or (settings == before.settings and closed_days == before.closed_days),
    )
    proved require kept_settings

    only_own_days = days_away.all_changes(before.days_away, (id, _, _) => id == tx.user_id)
    kept_days_away = tx.keeps_rule("only you can change your days away", only_own_days)
    proved require kept_days_away

    by_owner = containers.all_changes(
      before.containers,
      (_, was, now) => respects_owner(was, now, tx.user_id),
    )
    kept_owners = tx.keeps_rule("only its owner can list, edit or take out a container", by_owner)
    proved require kept_owners
  }
}

// ## The rules for one container
// Each is given the container before and after a change, or none where it doesn't exist.

fn respects_owner(before: Container?, after: Container?, user_id: Str) -> Bool {
  was = before else return after?.owner_id == user_id
  now = after else return was.exit is not none
  is_taken_out = now.exit != was.exit and now.exit?.way == :taken_out
  needs_owner = now.label != was.label or is_taken_out
  now.owner_id == was.owner_id and (was.owner_id == user_id or not needs_owner)
}
