// The rules that every change has to follow, whichever mutation, job or sign-up makes it. A change
// that breaks one saves nothing, and each `proved require` shows that no code here can break it.
part of state

pub State is saved_state.Stored {
  keeps_members = true
  keeps_jobs = true
  staff_role = Role.staff.rank()  // The lowest rank for an export that takes `Staff`.

  fn rules(before: State, after: State, edit tx: Tx) {
    // A new table won't compile until it's listed here.
    State {
      settings,
      closed_days,
      reminded_on: _,
      names,
      containers,
      cleanouts,
      days_away,
      flaggers,
    } = after

    is_staff = tx.role >= Role.staff.rank()

    only_own_name = names.all_changes(before.names, (id, _, _) => id == tx.user_id)
    tx.guard_rule("only staff can set someone else's name", only_own_name or is_staff)

    kept_settings = tx.keeps_rule(
      "only staff can change the office's settings and closed days",
      is_staff or (settings == before.settings and closed_days == before.closed_days),
    )
    proved require kept_settings

    only_own_days = days_away.all_changes(before.days_away, (id, _, _) => id == tx.user_id)
    kept_days_away = tx.keeps_rule("only you can change your days away", only_own_days)
    proved require kept_days_away

    by_owner = containers.all_changes(
      before.containers,
      (_, was, now) => respects_owner(was, now, tx.user_id),
    )
    kept_owners =
      tx.keeps_rule("only its owner can list, edit, renew or take out a container", by_owner)
    proved require kept_owners

    starts_fairly = containers.all_changes(
      before.containers,
      (_, was, now) => before.starts_fairly(was, now, tx.now),
    )
    kept_starts = tx.keeps_rule(
      "a countdown starts now, at full length, and never in a renewal's week",
      starts_fairly,
    )
    proved require kept_starts

    flags_stay = containers.all_changes(
      before.containers,
      (id, was, now) => keeps_flag(
        was,
        now,
        tx.user_id,
        is_flagger: before.flaggers.get(id) == tx.user_id,
      ),
    )
    kept_flags = tx.keeps_rule("only a renewal or its flagger clears a flag", flags_stay)
    proved require kept_flags

    only_own_flags = flaggers.all_changes(before.flaggers, (id, _, flagger) => {
      flagger is none or (flagger == tx.user_id and before.containers.get(id)?.flag is none)
    })

    kept_flaggers = tx.keeps_rule("a flag stays in the name of whoever raised it", only_own_flags)
    proved require kept_flaggers

    renewed_once =
      containers.all_changes(before.containers, (_, was, now) => renews_at_most_once(was, now))
    kept_renewals = tx.keeps_rule("a container is renewed at most once", renewed_once)
    proved require kept_renewals

    had_time = containers.all_changes(before.containers, (_, was, now) => {
      not is_thrown_out(was, now)
        or (was is some(container) and before.is_due(container, before.date_of(tx.now)))
    })

    kept_time = tx.keeps_rule("food is thrown out only after its countdown has run out", had_time)
    proved require kept_time

    lists_are_true = cleanouts.all_changes(before.cleanouts, (cleaner_id, _, list) => {
      cleaner_id == tx.user_id and before.is_fresh_list(list, tx.now)
    })

    kept_lists =
      tx.keeps_rule("a cleaner's list has only what was due when she opened it", lists_are_true)
    proved require kept_lists

    from_own_list = containers.all_changes(before.containers, (id, was, now) => {
      listed = Listed { id, renewed_on: was?.renewed_on }
      not is_thrown_out(was, now)
        or before.cleanouts.get(tx.user_id)?.to_throw_out.has(listed) == true
    })

    kept_listed = tx.keeps_rule(
      "a cleaner throws out only what's on her list and wasn't renewed since",
      from_own_list,
    )
    proved require kept_listed
  }
}

// ## The rules for one container
// Each is given the container before and after a change, or none where it doesn't exist.

fn respects_owner(before: Container?, after: Container?, user_id: Str) -> Bool {
  was = before else return after?.owner_id == user_id
  now = after else return was.exit is not none
  is_taken_out = now.exit != was.exit and now.exit?.way == :taken_out
  needs_owner = now.label != was.label or now.renewed_on != was.renewed_on or is_taken_out
  now.owner_id == was.owner_id and (was.owner_id == user_id or not needs_owner)
}

fn State.starts_fairly(self, before: Container?, after: Container?, at: Moment) -> Bool {
  now = after else return true
  if now.flag is none or now.flag == before?.flag { return true }
  before?.flag is none
    and now.flag == Flag { raised_at: at, length: @settings.rescue_days }
    and now.protected_through(@date_of(at)) is none
}

fn keeps_flag(before: Container?, after: Container?, user_id: Str, is_flagger: Bool) -> Bool {
  was = before else return true
  now = after else return true
  is_cleared = was.flag is not none and now.flag is none
  not is_cleared or now.renewed_on != was.renewed_on or (is_flagger and user_id != was.owner_id)
}

fn renews_at_most_once(before: Container?, after: Container?) -> Bool {
  before?.renewed_on is none or after is none or after?.renewed_on == before?.renewed_on
}

fn is_thrown_out(before: Container?, after: Container?) -> Bool {
  after?.exit?.way == :thrown_out and after?.exit != before?.exit
}

// ## The rule for one list

fn State.is_fresh_list(self, saved: Cleanout?, at: Moment) -> Bool {
  list = saved else return true
  today = @date_of(at)
  list.opened_at == at and list.to_throw_out.all(listed => {
    @containers.get(listed.id) is some(container)
      and container.renewed_on == listed.renewed_on
      and @is_due(container, today)
  })
}
