// The rules on the office's settings, closed days and days away.
part of state

fn check_days(before: State, after: State, edit tx: Tx) {
  kept_settings = tx.keeps_rule(
    "only staff can change the office's settings and closed days",
    is_by_staff(tx)
      or (after.settings == before.settings and after.closed_days == before.closed_days),
  )
  proved require kept_settings

  kept_begun_days = tx.keeps_rule(
    "a day that has begun stays begun, whatever happens to the settings",
    after.latest_day_begun(tx.now) >= before.latest_day_begun(tx.now),
  )
  proved require kept_begun_days

  kept_closed_days = tx.keeps_rule(
    "a closed day that has begun stays closed",
    keeps_closed_days(before, after, tx.now),
  )
  proved require kept_closed_days

  kept_days_away = tx.keeps_rule(
    "only you can change your days away",
    after.days_away.all_changes(before.days_away, (id, _, _) => id == tx.user_id),
  )
  proved require kept_days_away
}

fn keeps_closed_days(before: State, after: State, now: Moment) -> Bool {
  before.closed_days.all(day => after.closed_days.has(day) or day > before.latest_day_begun(now))
}
