// The rules on raising a flag, taking it back and renewing.
part of state

fn check_flags(before: State, after: State, edit tx: Tx) {
  kept_starts = tx.keeps_rule(
    "a countdown starts now, at full length, outside a renewal's week, and only taking alters it",
    starts_fairly_unless_taken(before, after, tx.now),
  )
  proved require kept_starts

  kept_flags = tx.keeps_rule(
    "only a renewal or its flagger clears a flag",
    keeps_flags(before, after, tx.user_id),
  )
  proved require kept_flags

  kept_flaggers = tx.keeps_rule(
    "a flag stays in the name of whoever raised it",
    keeps_flaggers(before, after, tx.user_id),
  )
  proved require kept_flaggers

  kept_renewals =
    tx.keeps_rule("a container is renewed at most once", keeps_renewals(before, after))
  proved require kept_renewals

  kept_fair_renewals = tx.keeps_rule(
    "a renewal is dated today, and clears a flag",
    renews_fairly(before, after, tx.now),
  )
  proved require kept_fair_renewals
}

// Taking food may change its flag's extra days, and `gifts_stay_safe` says to what.
fn starts_fairly_unless_taken(before: State, after: State, now: Moment) -> Bool {
  after.containers.all_changes(before.containers, (_, old_row, new_row) => {
    saved = new_row else return true
    if saved.flag is none or saved.flag == old_row?.flag { return true }
    if old_row is some(was) and is_given(was, saved) { return has_same_countdown(was, saved) }
    Settings { time_zone, rescue_days, .. } = before.settings
    old_row?.flag is none
      and saved.flag == Flag { raised_at: now, length: rescue_days, time_zone }
      and saved.protected_through(before.date_of(now)) is none
  })
}

// So the day of a flag is the office's date when it's raised.
pub proof fn flags_start_on_the_office_day(db: State, flag: Flag) {
  require flag.time_zone == db.settings.time_zone
  claim if db.date_of(flag.raised_at) returns day { db.date_for(flag, flag.raised_at) == day }
}

fn keeps_flags(before: State, after: State, user_id: Str) -> Bool {
  after.containers.all_changes(before.containers, (id, old_row, new_row) => {
    was = old_row else return true
    saved = new_row else return true
    is_cleared = was.flag is not none and saved.flag is none
    is_taken_back =
      before.flaggers.get(id) == user_id and user_id != was.owner_id and was.owner_id is not none
    not is_cleared or is_taken_back or saved.renewed_on != was.renewed_on
  })
}

fn keeps_flaggers(before: State, after: State, user_id: Str) -> Bool {
  are_named = after.containers.all_changes(before.containers, (id, old_row, new_row) => {
    is_raised = old_row?.flag is none and new_row?.flag is not none
    not is_raised or after.flaggers.get(id) == user_id
  })

  are_named and after.flaggers.all_changes(before.flaggers, (id, _, flagger) => {
    if flagger is none { return after.containers.get(id)?.flag is none }
    flagger == user_id and before.containers.get(id)?.flag is none
  })
}

fn keeps_renewals(before: State, after: State) -> Bool {
  after.containers.all_changes(before.containers, (_, old_row, new_row) => {
    old_row?.renewed_on is none or new_row is none or new_row?.renewed_on == old_row?.renewed_on
  })
}

fn renews_fairly(before: State, after: State, now: Moment) -> Bool {
  after.containers.all_changes(before.containers, (_, old_row, new_row) => {
    saved = new_row else return true
    saved.renewed_on == old_row?.renewed_on
      or (saved.renewed_on == before.date_of(now)
        and old_row?.flag is not none
        and saved.flag is none)
  })
}
