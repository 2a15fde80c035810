// The rules that every change has to follow, whichever mutation, job or sign-up makes it. A change
// that breaks one saves nothing, and each `proved require` shows that no code here can break it.
part of state

pub State is saved_state.Stored {
  keeps_members = true
  keeps_jobs = true
  staff_role = Role.staff.rank()  // The lowest rank for an export that takes `Staff`.

  fn rules(before: State, after: State, edit tx: Tx) {
    // A new table won't compile until it's listed here, which is a reminder to give it a rule.
    State {
      settings,
      closed_days,
      reminded_on: _,
      names,
      containers: _,
      cleanouts: _,
      inviters,
      zone_of_old_flags: _,
      day_reached: _,
      days_away,
      paused_days: _,
      flaggers: _,
      possible_owners: _,
      long_leave,
      mailed: _,
    } = after

    is_staff = tx.role >= Role.staff.rank()
    only_own_name = names.all_changes(before.names, (id, _, _) => id == tx.user_id)
    tx.guard_rule("only staff can set someone else's name", only_own_name or is_staff)

    kept_inviters = tx.keeps_rule(
      "an invitation is in the name of whoever last sent it",
      inviters.all_changes(
        before.inviters,
        (_, _, sender_id) => sender_id is none or sender_id == tx.user_id,
      ),
    )
    proved require kept_inviters

    // This can't be proved, since Stet's accounts don't claim what withdrawing does.
    tx.guard_rule(
      "an invitation keeps its sender until it's accepted or withdrawn",
      inviters.all_changes(
        before.inviters,
        (id, _, sender_id) => sender_id is not none or tx.members.get(id)?.invited != true,
      ),
    )

    kept_settings = tx.keeps_rule(
      "only staff can change the office's settings and closed days",
      is_staff or (settings == before.settings and closed_days == before.closed_days),
    )
    proved require kept_settings

    kept_begun_days = tx.keeps_rule(
      "a day that has begun stays begun, whatever happens to the settings",
      after.latest_day_begun(tx.now) >= before.latest_day_begun(tx.now),
    )
    proved require kept_begun_days

    kept_closed_days = tx.keeps_rule(
      "a closed day that has begun stays closed",
      keeps_closed_days(before, after, tx.now),
    )
    proved require kept_closed_days

    kept_days_away = tx.keeps_rule(
      "only you can change your days away",
      days_away.all_changes(before.days_away, (id, _, _) => id == tx.user_id),
    )
    proved require kept_days_away

    kept_pauses = tx.keeps_rule("a pause always runs its full length", keeps_pauses(before, after))
    proved require kept_pauses

    kept_pause_starts = tx.keeps_rule(
      "only staff start a pause, and only for today and the 13 days after it",
      pauses_fairly(before, after, is_staff, tx.now),
    )
    proved require kept_pause_starts

    kept_owners = tx.keeps_rule(
      "only its owner can list, edit, renew or take out a container",
      respects_owners(before, after, tx.user_id),
    )
    proved require kept_owners

    kept_shares = tx.keeps_rule(
      "nobody lists more than 500 containers, counting their history",
      keeps_shares(before, after),
    )
    proved require kept_shares

    kept_exits = tx.keeps_rule(
      "a container leaves now, in the name of whoever removes it",
      records_exits(before, after, tx.user_id, tx.now),
    )
    proved require kept_exits

    kept_returns = tx.keeps_rule(
      "only its owner or whoever removed it puts a container back, as it was and on the same day",
      puts_back_fairly(before, after, tx.user_id, tx.now),
    )
    proved require kept_returns

    kept_starts = tx.keeps_rule(
      "a countdown starts now, at full length, and never in a renewal's week",
      starts_fairly(before, after, tx.now),
    )
    proved require kept_starts

    kept_zones = tx.keeps_rule(
      "a flag that was saved without a time zone keeps the one that it has had",
      keeps_zones(before, after),
    )
    proved require kept_zones

    kept_flags = tx.keeps_rule(
      "only a renewal or its flagger clears a flag",
      keeps_flags(before, after, tx.user_id),
    )
    proved require kept_flags

    kept_flaggers = tx.keeps_rule(
      "a flag stays in the name of whoever raised it",
      keeps_flaggers(before, after, tx.user_id),
    )
    proved require kept_flaggers

    kept_renewals =
      tx.keeps_rule("a container is renewed at most once", keeps_renewals(before, after))
    proved require kept_renewals

    kept_fair_renewals = tx.keeps_rule(
      "a renewal is dated today, and clears a flag",
      renews_fairly(before, after, tx.now),
    )
    proved require kept_fair_renewals

    kept_time = tx.keeps_rule(
      "food is thrown out only after its countdown has run out",
      throws_out_only_due(before, after, tx.now),
    )
    proved require kept_time

    kept_lists = tx.keeps_rule(
      "a cleaner's list has only what was due when she opened it",
      lists_only_due(before, after, tx.user_id, tx.now),
    )
    proved require kept_lists

    kept_full_lists =
      tx.keeps_rule("a cleaner's new list has all that's due", lists_all_due(before, after, tx.now))
    proved require kept_full_lists

    kept_listed = tx.keeps_rule(
      "a cleaner throws out only what's on her list and wasn't renewed since",
      throws_out_only_listed(before, after, tx.user_id),
    )
    proved require kept_listed

    kept_reports = tx.keeps_rule(
      "a report is flagged, and waits for just those who can sign in or whose pause isn't over",
      reports_fairly(before, after, tx.members, tx.now),
    )
    proved require kept_reports

    kept_room = tx.keeps_rule(
      "nothing is reported while 100 unclaimed containers are in the fridge",
      limits_reports(before, after),
    )
    proved require kept_room

    kept_claims = tx.keeps_rule(
      "a claim is a container's one renewal, and changes nothing else but its owner",
      claims_fairly(before, after, tx.now),
    )
    proved require kept_claims

    kept_answers = tx.keeps_rule(
      "possible owners are fixed, and only you can say that unclaimed food isn't yours",
      keeps_possible_owners(before, after, tx.user_id),
    )
    proved require kept_answers

    kept_long_leave = tx.keeps_rule(
      "only you can say that no unlisted food is yours",
      long_leave.all_changes(before.long_leave, (id, _, _) => id == tx.user_id),
    )
    proved require kept_long_leave

    kept_offers = tx.keeps_rule(
      "only its owner offers a container or takes that back, and never along with another change",
      keeps_offers(before, after, tx.user_id),
    )
    proved require kept_offers

    kept_gifts = tx.keeps_rule(
      "listed food changes hands only if it's offered, to whoever asks, and as it stands",
      gives_fairly(before, after, tx.user_id),
    )
    proved require kept_gifts

    kept_dates = tx.keeps_rule(
      "taking food never brings its last safe day forward",
      gifts_stay_safe(before, after, tx.now),
    )
    proved require kept_dates
  }
}

fn keeps_zones(before: State, after: State) -> Bool {
  after.old_flags_zone() == before.old_flags_zone()
}

// So whatever happens to the settings, the day of a flag never moves.
pub proof fn flags_keep_their_day(before: State, after: State, flag: Flag) {
  require keeps_zones(before, after)
  claim if before.date_for(flag, flag.raised_at) returns day {
    after.date_for(flag, flag.raised_at) == day
  }
}

fn keeps_closed_days(before: State, after: State, now: Moment) -> Bool {
  before.closed_days.all(day => after.closed_days.has(day) or day > before.latest_day_begun(now))
}

fn keeps_shares(before: State, after: State) -> Bool {
  after.containers.all_new_values(
    before.containers,
    container => container.owner_id,
    owner => {
      owner_id = owner else return true
      after.containers.count_by(it => it.owner, owner_id) <= 500
    },
  )
}

// In these, `old_row` is none for a row that's being added, and `new_row` for one that's removed.

fn keeps_pauses(before: State, after: State) -> Bool {
  after.paused_days.all_changes(before.paused_days, (_, old_row, new_row) => {
    was = old_row else return true
    was.all(day => new_row?.has(day) == true)
  })
}

fn pauses_fairly(before: State, after: State, is_staff: Bool, now: Moment) -> Bool {
  after.paused_days.all_changes(before.paused_days, (_, old_row, new_row) => {
    saved = new_row else return true
    today = before.date_of(now)
    is_staff
      and saved.all(day => old_row?.has(day) == true or 0 <= time.days_between(today, day) <= 13)
  })
}

fn respects_owners(before: State, after: State, user_id: Str) -> Bool {
  after.containers.all_changes(before.containers, (id, old_row, new_row) => {
    was = old_row else return new_row?.owner_id is none or new_row?.owner_id == user_id
    is_own_report = was.owner_id is none and before.flaggers.get(id) == user_id
    saved = new_row else return was.exit is not none or is_own_report
    if is_claimed(was, saved) or is_given(was, saved) { return saved.owner_id == user_id }

    is_taken_out = saved.exit != was.exit and saved.exit?.way == :taken_out
    needs_owner = saved.label != was.label or saved.renewed_on != was.renewed_on or is_taken_out
    saved.owner_id == was.owner_id and (was.owner_id == user_id or not needs_owner)
  })
}

// An exit that could be rewritten would let anyone put a container back, at any time.
fn records_exits(before: State, after: State, user_id: Str, now: Moment) -> Bool {
  after.containers.all_changes(before.containers, (_, old_row, new_row) => {
    exit = new_row?.exit else return true
    expected = Exit { way: exit.way, at: now, by: user_id, time_zone: before.settings.time_zone }
    exit == old_row?.exit or (old_row?.exit is none and exit == expected)
  })
}

// Nothing else can be done to a container that has left, until it's forgotten.
fn puts_back_fairly(before: State, after: State, user_id: Str, now: Moment) -> Bool {
  after.containers.all_changes(before.containers, (_, old_row, new_row) => {
    was = old_row else return true
    exit = was.exit else return true
    saved = new_row else return true
    saved == Container { ..was, exit: none }
      and (user_id == was.owner_id or user_id == exit.by)
      and before.date_for_exit(exit, exit.at) == before.date_for_exit(exit, now)
  })
}

fn starts_fairly(before: State, after: State, now: Moment) -> Bool {
  after.containers.all_changes(before.containers, (_, old_row, new_row) => {
    saved = new_row else return true
    if saved.flag is none or saved.flag == old_row?.flag { return true }
    if old_row is some(was) and is_given(was, saved) { return has_same_countdown(was, saved) }
    Settings { time_zone, rescue_days, .. } = before.settings
    old_row?.flag is none
      and saved.flag == Flag { raised_at: now, length: rescue_days, time_zone }
      and saved.protected_through(before.date_of(now)) is none
  })
}

// So the day of a flag is the office's date when it's raised.
pub proof fn flags_start_on_the_office_day(db: State, flag: Flag) {
  require flag.time_zone == db.settings.time_zone
  claim if db.date_of(flag.raised_at) returns day { db.date_for(flag, flag.raised_at) == day }
}

fn keeps_flags(before: State, after: State, user_id: Str) -> Bool {
  after.containers.all_changes(before.containers, (id, old_row, new_row) => {
    was = old_row else return true
    saved = new_row else return true
    is_cleared = was.flag is not none and saved.flag is none
    is_taken_back =
      before.flaggers.get(id) == user_id and user_id != was.owner_id and was.owner_id is not none
    not is_cleared or is_taken_back or saved.renewed_on != was.renewed_on
  })
}

fn keeps_flaggers(before: State, after: State, user_id: Str) -> Bool {
  are_named = after.containers.all_changes(before.containers, (id, old_row, new_row) => {
    is_raised = old_row?.flag is none and new_row?.flag is not none
    not is_raised or after.flaggers.get(id) == user_id
  })

  are_named and after.flaggers.all_changes(before.flaggers, (id, _, flagger) => {
    if flagger is none { return after.containers.get(id)?.flag is none }
    flagger == user_id and before.containers.get(id)?.flag is none
  })
}

fn keeps_renewals(before: State, after: State) -> Bool {
  after.containers.all_changes(before.containers, (_, old_row, new_row) => {
    old_row?.renewed_on is none or new_row is none or new_row?.renewed_on == old_row?.renewed_on
  })
}

fn renews_fairly(before: State, after: State, now: Moment) -> Bool {
  after.containers.all_changes(before.containers, (_, old_row, new_row) => {
    saved = new_row else return true
    saved.renewed_on == old_row?.renewed_on
      or (saved.renewed_on == before.date_of(now)
        and old_row?.flag is not none
        and saved.flag is none)
  })
}

fn throws_out_only_due(before: State, after: State, now: Moment) -> Bool {
  after.containers.all_changes(before.containers, (id, old_row, new_row) => {
    not is_thrown_out(old_row, new_row)
      or (old_row is some(was) and before.is_due(id, was, before.present(now)))
  })
}

fn lists_only_due(before: State, after: State, user_id: Str, now: Moment) -> Bool {
  after.cleanouts.all_changes(before.cleanouts, (cleaner_id, _, new_row) => {
    list = new_row else return cleaner_id == user_id
    present = before.present(now)
    are_due = list.to_throw_out.all(listed => {
      before.containers.get(listed.id) is some(container)
        and container.renewed_on == listed.renewed_on
        and before.is_due(listed.id, container, present)
    })

    cleaner_id == user_id and list.opened_at == now and are_due
  })
}

fn lists_all_due(before: State, after: State, now: Moment) -> Bool {
  after.cleanouts.all_changes(before.cleanouts, (_, _, new_row) => {
    list = new_row else return true
    present = before.present(now)
    before.containers.all().to_list().all(((id, container)) => {
      not before.is_due(id, container, present)
        or list.to_throw_out.has(Listed { id, renewed_on: container.renewed_on })
    })
  })
}

fn throws_out_only_listed(before: State, after: State, user_id: Str) -> Bool {
  after.containers.all_changes(before.containers, (id, old_row, new_row) => {
    listed = Listed { id, renewed_on: old_row?.renewed_on }
    not is_thrown_out(old_row, new_row)
      or before.cleanouts.get(user_id)?.to_throw_out.has(listed) == true
  })
}

fn is_thrown_out(old_row: Container?, new_row: Container?) -> Bool {
  new_row?.exit?.way == :thrown_out and new_row?.exit != old_row?.exit
}

// ## Unlisted food

fn is_reported(old_row: Container?, new_row: Container?) -> Bool {
  old_row is none and new_row is some(saved) and saved.owner_id is none
}

fn reports_fairly(before: State, after: State, everyone: members.Members, now: Moment) -> Bool {
  after.containers.all_changes(before.containers, (id, old_row, new_row) => {
    if not is_reported(old_row, new_row) { return true }
    waited_for = after.possible_owners.get(id) else return false
    new_row?.flag is not none
      and are_possible_owners(before, waited_for, everyone.list().items, now)
  })
}

fn are_possible_owners(db: State, ids: Set<Text>, everyone: [Member], now: Moment) -> Bool {
  today = db.date_of(now)
  everyone.all(person => ids.has(person.id) or not is_waited_for(db, person, today))
    and ids.all(id => everyone.any(person => person.id == id and is_waited_for(db, person, today)))
}

fn is_waited_for(db: State, person: Member, today: Date) -> Bool {
  if db.long_leave.get(person.id) == true { return false }
  if not (person.disabled or person.invited) { return true }
  db.paused_days.get(person.id) is some(paused) and not paused.all(day => day < today)
}

fn limits_reports(before: State, after: State) -> Bool {
  after.containers.all_changes(before.containers, (_, old_row, new_row) => {
    not is_reported(old_row, new_row) or after.unclaimed_in_fridge() <= 100
  })
}

fn is_claimed(was: Container, saved: Container) -> Bool {
  was.owner_id is none and saved.owner_id is not none
}

// So by `throws_out_only_listed`, it can't be thrown out from a list that was opened earlier.
fn claims_fairly(before: State, after: State, now: Moment) -> Bool {
  after.containers.all_changes(before.containers, (_, old_row, new_row) => {
    was = old_row else return true
    saved = new_row else return true
    if not is_claimed(was, saved) { return true }
    was.renewed_on is none
      and saved == Container {
        ..was,
        owner_id: saved.owner_id,
        flag: none,
        renewed_on: before.date_of(now),
      }
  })
}

fn keeps_possible_owners(before: State, after: State, user_id: Str) -> Bool {
  after.possible_owners.all_changes(before.possible_owners, (id, old_row, new_row) => {
    was = old_row else return is_reported(before.containers.get(id), after.containers.get(id))
    saved = new_row else return after.containers.get(id)?.is_unclaimed() != true
    saved.all(person => was.has(person))
      and was.all(person => saved.has(person) or person == user_id)
  })
}

// ## Giving food away

fn is_given(was: Container, saved: Container) -> Bool {
  was.owner_id is not none and saved.owner_id is not none and saved.owner_id != was.owner_id
}

// Their flags may differ only in extra days, which also take the place of a kept date.
fn has_same_countdown(was: Container, saved: Container) -> Bool {
  flag = was.flag else return saved.flag is none
  saved.flag is some(taken)
    and taken == Flag { ..flag, extra_days: taken.extra_days, kept_through: none }
}

// So no edit, flag, renewal or exit ends an offer.
fn keeps_offers(before: State, after: State, user_id: Str) -> Bool {
  after.containers.all_changes(before.containers, (_, old_row, new_row) => {
    saved = new_row else return true
    was = old_row else return not saved.is_offered
    saved.is_offered == was.is_offered
      or is_given(was, saved)
      or (was.owner_id == user_id and saved == Container { ..was, is_offered: saved.is_offered })
  })
}

fn gives_fairly(before: State, after: State, user_id: Str) -> Bool {
  after.containers.all_changes(before.containers, (_, old_row, new_row) => {
    was = old_row else return true
    saved = new_row else return true
    if not is_given(was, saved) { return true }
    was.is_offered
      and was.exit is none
      and has_same_countdown(was, saved)
      and saved == Container {
        ..was,
        owner_id: user_id,
        flag: saved.flag,
        is_offered: false,
        has_changed_hands: true,
      }
  })
}

// Nor does it buy time, since extra days leave the taker just one day on the date that was shown.
fn gifts_stay_safe(before: State, after: State, now: Moment) -> Bool {
  after.containers.all_changes(before.containers, (id, old_row, new_row) => {
    was = old_row else return true
    saved = new_row else return true
    if not is_given(was, saved) or was.flag is none { return true }
    (some(flag), some(taker_id)) = (saved.flag, saved.owner_id) else return false
    present = before.present(now)
    shown = before.safe_through(id, was, present)
    if before.safe_through(id, saved, present) < shown { return false }
    flag.extra_days == 0
      or before.countdown_on(flag, before.calendar_of(taker_id)).days_left(shown) == 1
  })
}
