// The rules on names, on invitations, and on the pause that disabling an account starts.
part of state

fn check_accounts(before: State, after: State, edit tx: Tx) {
  only_own_name = after.names.all_changes(before.names, (id, _, _) => id == tx.user_id)
  tx.guard_rule("only staff can set someone else's name", only_own_name or is_by_staff(tx))

  kept_inviters = tx.keeps_rule(
    "an invitation is in the name of whoever last sent it",
    after.inviters.all_changes(
      before.inviters,
      (_, _, sender_id) => sender_id is none or sender_id == tx.user_id,
    ),
  )
  proved require kept_inviters

  // This can't be proved, since Stet's accounts don't claim what withdrawing does.
  tx.guard_rule(
    "an invitation keeps its sender until it's accepted or withdrawn",
    after.inviters.all_changes(
      before.inviters,
      (id, _, sender_id) => sender_id is not none or tx.members.get(id)?.invited != true,
    ),
  )

  kept_pauses = tx.keeps_rule("a pause always runs its full length", keeps_pauses(before, after))
  proved require kept_pauses

  kept_pause_starts = tx.keeps_rule(
    "only staff start a pause, and only for today and the 13 days after it",
    pauses_fairly(before, after, is_by_staff(tx), tx.now),
  )
  proved require kept_pause_starts
}

fn keeps_pauses(before: State, after: State) -> Bool {
  after.paused_days.all_changes(before.paused_days, (_, old_row, new_row) => {
    was = old_row else return true
    was.all(day => new_row?.has(day) == true)
  })
}

fn pauses_fairly(before: State, after: State, is_staff: Bool, now: Moment) -> Bool {
  after.paused_days.all_changes(before.paused_days, (_, old_row, new_row) => {
    saved = new_row else return true
    today = before.date_of(now)
    is_staff
      and saved.all(day => old_row?.has(day) == true or 0 <= time.days_between(today, day) <= 13)
  })
}
