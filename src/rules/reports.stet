// The rules on food that nobody listed: reporting it, answering and claiming it.
part of state

fn check_reports(before: State, after: State, edit tx: Tx) {
  kept_reports = tx.keeps_rule(
    "a report is flagged, and waits for just those who can sign in or whose pause isn't over",
    reports_fairly(before, after, tx.members, tx.now),
  )
  proved require kept_reports

  kept_room = tx.keeps_rule(
    "nothing is reported while 100 unclaimed containers are in the fridge",
    limits_reports(before, after),
  )
  proved require kept_room

  kept_claims = tx.keeps_rule(
    "a claim is a container's one renewal, and changes nothing else but its owner",
    claims_fairly(before, after, tx.now),
  )
  proved require kept_claims

  kept_answers = tx.keeps_rule(
    "possible owners are fixed, and only you can say that unclaimed food isn't yours",
    keeps_possible_owners(before, after, tx.user_id),
  )
  proved require kept_answers

  kept_long_leave = tx.keeps_rule(
    "only you can say that no unlisted food is yours",
    after.long_leave.all_changes(before.long_leave, (id, _, _) => id == tx.user_id),
  )
  proved require kept_long_leave
}

fn is_reported(old_row: Container?, new_row: Container?) -> Bool {
  old_row is none and new_row is some(saved) and saved.owner_id is none
}

fn reports_fairly(before: State, after: State, everyone: members.Members, now: Moment) -> Bool {
  after.containers.all_changes(before.containers, (id, old_row, new_row) => {
    if not is_reported(old_row, new_row) { return true }
    waited_for = after.possible_owners.get(id) else return false
    new_row?.flag is not none
      and are_possible_owners(before, waited_for, everyone.list().items, now)
  })
}

fn are_possible_owners(db: State, ids: Set<Text>, everyone: [Member], now: Moment) -> Bool {
  today = db.date_of(now)
  everyone.all(person => ids.has(person.id) or not is_waited_for(db, person, today))
    and ids.all(id => everyone.any(person => person.id == id and is_waited_for(db, person, today)))
}

fn is_waited_for(db: State, person: Member, today: Date) -> Bool {
  if db.long_leave.get(person.id) == true { return false }
  if not (person.disabled or person.invited) { return true }
  db.paused_days.get(person.id) is some(paused) and not paused.all(day => day < today)
}

fn limits_reports(before: State, after: State) -> Bool {
  after.containers.all_changes(before.containers, (_, old_row, new_row) => {
    not is_reported(old_row, new_row) or after.unclaimed_in_fridge() <= 100
  })
}

fn is_claimed(was: Container, saved: Container) -> Bool {
  was.owner_id is none and saved.owner_id is not none
}

// So by `throws_out_only_listed`, it can't be thrown out from a list that was opened earlier.
fn claims_fairly(before: State, after: State, now: Moment) -> Bool {
  after.containers.all_changes(before.containers, (_, old_row, new_row) => {
    was = old_row else return true
    saved = new_row else return true
    if not is_claimed(was, saved) { return true }
    was.renewed_on is none
      and saved == Container {
        ..was,
        owner_id: saved.owner_id,
        flag: none,
        renewed_on: before.date_of(now),
      }
  })
}

fn keeps_possible_owners(before: State, after: State, user_id: Str) -> Bool {
  after.possible_owners.all_changes(before.possible_owners, (id, old_row, new_row) => {
    was = old_row else return is_reported(before.containers.get(id), after.containers.get(id))
    saved = new_row else return after.containers.get(id)?.is_unclaimed() != true
    saved.all(person => was.has(person))
      and was.all(person => saved.has(person) or person == user_id)
  })
}
