// The rules on listing a container, taking it out and putting it back.
part of state

fn check_containers(before: State, after: State, edit tx: Tx) {
  kept_owners = tx.keeps_rule(
    "only its owner can list, edit, renew or take out a container",
    respects_owners(before, after, tx.user_id),
  )
  proved require kept_owners

  kept_limit = tx.keeps_rule(
    "nobody lists more than 500 containers, counting their history",
    limits_each_owner_to_500(before, after),
  )
  proved require kept_limit

  kept_exits = tx.keeps_rule(
    "a container leaves now, in the name of whoever removes it",
    records_exits(before, after, tx.user_id, tx.now),
  )
  proved require kept_exits

  kept_returns = tx.keeps_rule(
    "only its owner or whoever removed it puts a container back, as it was and on the same day",
    puts_back_fairly(before, after, tx.user_id, tx.now),
  )
  proved require kept_returns
}

fn respects_owners(before: State, after: State, user_id: Str) -> Bool {
  after.containers.all_changes(before.containers, (id, old_row, new_row) => {
    was = old_row else return new_row?.owner_id is none or new_row?.owner_id == user_id
    is_own_report = was.owner_id is none and before.flaggers.get(id) == user_id
    saved = new_row else return was.exit is not none or is_own_report
    if is_claimed(was, saved) or is_given(was, saved) { return saved.owner_id == user_id }

    is_taken_out = saved.exit != was.exit and saved.exit?.way == :taken_out
    needs_owner = saved.label != was.label or saved.renewed_on != was.renewed_on or is_taken_out
    saved.owner_id == was.owner_id and (was.owner_id == user_id or not needs_owner)
  })
}

fn limits_each_owner_to_500(before: State, after: State) -> Bool {
  after.containers.all_new_values(
    before.containers,
    container => container.owner_id,
    owner => {
      owner_id = owner else return true
      after.containers.count_by(it => it.owner, owner_id) <= 500
    },
  )
}

// An exit that could be rewritten would let anyone put a container back, at any time.
fn records_exits(before: State, after: State, user_id: Str, now: Moment) -> Bool {
  after.containers.all_changes(before.containers, (_, old_row, new_row) => {
    exit = new_row?.exit else return true
    expected = Exit { way: exit.way, at: now, by: user_id, time_zone: before.settings.time_zone }
    exit == old_row?.exit or (old_row?.exit is none and exit == expected)
  })
}

// Nothing else can be done to a container that has left, until it's forgotten.
fn puts_back_fairly(before: State, after: State, user_id: Str, now: Moment) -> Bool {
  after.containers.all_changes(before.containers, (_, old_row, new_row) => {
    was = old_row else return true
    exit = was.exit else return true
    saved = new_row else return true
    saved == Container { ..was, exit: none }
      and (user_id == was.owner_id or user_id == exit.by)
      and before.date_for_exit(exit, exit.at) == before.date_for_exit(exit, now)
  })
}
