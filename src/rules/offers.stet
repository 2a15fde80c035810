// The rules on giving food away.
part of state

fn check_offers(before: State, after: State, edit tx: Tx) {
  kept_offers = tx.keeps_rule(
    "only its owner offers a container or takes that back, and never along with another change",
    keeps_offers(before, after, tx.user_id),
  )
  proved require kept_offers

  kept_gifts = tx.keeps_rule(
    "listed food changes hands only if it's offered, to whoever asks, and as it stands",
    gives_fairly(before, after, tx.user_id),
  )
  proved require kept_gifts

  kept_dates = tx.keeps_rule(
    "taking food never brings its last safe day forward",
    gifts_stay_safe(before, after, tx.now),
  )
  proved require kept_dates
}

fn is_given(was: Container, saved: Container) -> Bool {
  was.owner_id is not none and saved.owner_id is not none and saved.owner_id != was.owner_id
}

// So no edit, flag, renewal or exit ends an offer.
fn keeps_offers(before: State, after: State, user_id: Str) -> Bool {
  after.containers.all_changes(before.containers, (_, old_row, new_row) => {
    saved = new_row else return true
    was = old_row else return not saved.is_offered
    saved.is_offered == was.is_offered
      or is_given(was, saved)
      or (was.owner_id == user_id and saved == Container { ..was, is_offered: saved.is_offered })
  })
}

fn gives_fairly(before: State, after: State, user_id: Str) -> Bool {
  after.containers.all_changes(before.containers, (_, old_row, new_row) => {
    was = old_row else return true
    saved = new_row else return true
    if not is_given(was, saved) { return true }
    was.is_offered
      and was.exit is none
      and has_same_countdown(was, saved)
      and saved == Container {
        ..was,
        owner_id: user_id,
        flag: saved.flag,
        is_offered: false,
        has_changed_hands: true,
      }
  })
}

// Their flags may differ only in extra days.
fn has_same_countdown(was: Container, saved: Container) -> Bool {
  flag = was.flag else return saved.flag is none
  saved.flag is some(taken) and taken.only_replaces_extra_days_of(flag)
}

// Nor does it buy time, since extra days leave the taker just one day on the date that was shown.
fn gifts_stay_safe(before: State, after: State, now: Moment) -> Bool {
  after.containers.all_changes(before.containers, (id, old_row, new_row) => {
    was = old_row else return true
    saved = new_row else return true
    if not is_given(was, saved) or was.flag is none { return true }
    (some(flag), some(taker_id)) = (saved.flag, saved.owner_id) else return false
    present = before.present(now)
    shown = before.safe_through(id, was, present)
    if before.safe_through(id, saved, present) < shown { return false }
    flag.extra_days == 0
      or before.countdown_on(flag, before.calendar_of(taker_id)).days_left(shown) == 1
  })
}
