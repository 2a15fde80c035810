// The rules on the cleaner's list, and on throwing food out.
part of state

fn check_cleaning(before: State, after: State, edit tx: Tx) {
  kept_time = tx.keeps_rule(
    "food is thrown out only after its countdown has run out",
    throws_out_only_due(before, after, tx.now),
  )
  proved require kept_time

  kept_lists = tx.keeps_rule(
    "a cleaner's list has only what was due when she opened it",
    lists_only_due(before, after, tx.user_id, tx.now),
  )
  proved require kept_lists

  kept_full_lists =
    tx.keeps_rule("a cleaner's new list has all that's due", lists_all_due(before, after, tx.now))
  proved require kept_full_lists

  kept_listed = tx.keeps_rule(
    "a cleaner throws out only what's on her list and wasn't renewed since",
    throws_out_only_listed(before, after, tx.user_id),
  )
  proved require kept_listed
}

fn throws_out_only_due(before: State, after: State, now: Moment) -> Bool {
  after.containers.all_changes(before.containers, (id, old_row, new_row) => {
    not is_thrown_out(old_row, new_row)
      or (old_row is some(was) and before.is_due(id, was, before.present(now)))
  })
}

fn lists_only_due(before: State, after: State, user_id: Str, now: Moment) -> Bool {
  after.cleanouts.all_changes(before.cleanouts, (cleaner_id, _, new_row) => {
    list = new_row else return cleaner_id == user_id
    present = before.present(now)
    are_due = list.to_throw_out.all(listed => {
      before.containers.get(listed.id) is some(container)
        and container.renewed_on == listed.renewed_on
        and before.is_due(listed.id, container, present)
    })

    cleaner_id == user_id and list.opened_at == now and are_due
  })
}

fn lists_all_due(before: State, after: State, now: Moment) -> Bool {
  after.cleanouts.all_changes(before.cleanouts, (_, _, new_row) => {
    list = new_row else return true
    present = before.present(now)
    before.containers.all().to_list().all(((id, container)) => {
      not before.is_due(id, container, present)
        or list.to_throw_out.has(Listed { id, renewed_on: container.renewed_on })
    })
  })
}

fn throws_out_only_listed(before: State, after: State, user_id: Str) -> Bool {
  after.containers.all_changes(before.containers, (id, old_row, new_row) => {
    listed = Listed { id, renewed_on: old_row?.renewed_on }
    not is_thrown_out(old_row, new_row)
      or before.cleanouts.get(user_id)?.to_throw_out.has(listed) == true
  })
}

fn is_thrown_out(old_row: Container?, new_row: Container?) -> Bool {
  new_row?.exit?.way == :thrown_out and new_row?.exit != old_row?.exit
}
