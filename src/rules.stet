// The rules that every change has to follow, whichever mutation, job or sign-up makes it. A change
// that breaks one saves nothing, and each `proved require` shows that no code here can break it.
//
// Each topic has a file in rules/, which names its rules and then has the functions that check
// them. Some look like a mutation's code, and stay apart so that no slip changes both. In them,
// `old_row` is none for a row that's being added, and `new_row` for one that's removed.
part of state

pub State is saved_state.Stored {
  keeps_members = true
  keeps_jobs = true
  staff_role = Role.staff.rank()  // The lowest rank for an export that takes `Staff`.

  fn rules(before: State, after: State, edit tx: Tx) {
    // A new table won't compile until it's listed here, which is a reminder to give it a rule.
    State {
      settings: _,
      closed_days: _,
      reminded_on: _,
      names: _,
      containers: _,
      cleanouts: _,
      inviters: _,
      zone_of_old_flags: _,
      day_reached: _,
      days_away: _,
      paused_days: _,
      flaggers: _,
      possible_owners: _,
      long_leave: _,
      mailed: _,
    } = after

    check_accounts(before, after, edit tx)
    check_days(before, after, edit tx)
    check_containers(before, after, edit tx)
    check_flags(before, after, edit tx)
    check_cleaning(before, after, edit tx)
    check_reports(before, after, edit tx)
    check_offers(before, after, edit tx)

    // This is for old_data.stet. One rule has to stay here, since a function passes on the
    // `proved require` lines of those that it calls only if it has one of its own.
    kept_zones = tx.keeps_rule(
      "a flag that was saved without a time zone keeps the one that it has had",
      keeps_zones(before, after),
    )
    proved require kept_zones
  }
}

fn is_by_staff(tx: Tx) -> Bool { tx.role >= Role.staff.rank() }
