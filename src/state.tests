// These tests break each stored rule on purpose, with a section for each file in rules/. The
// mutations never do, so nothing else would notice if a rule were weakened or removed.
import server/password_reset
import ./helpers { march }

fn noon(day: Int) -> Moment { march(day).start_of_day() + 12h }

fn curry() -> Container {
  Container { owner_id: "ann", label: Label { food: "Curry" }, added_at: noon(1) }
}

// Ann has a curry in the fridge.
fn with_curry() -> State {
  var db = State {}
  db.containers.insert("curry", curry())
  db
}

// Bo has flagged it on Monday, March 1.
fn with_flagged_curry() -> State {
  var db = with_curry()
  db.flag_curry(1)
  db
}

fn State.flag_curry(edit self, day: Int, length: RescueDays = 3, time_zone: Text? = "UTC") {
  @edit_curry(it => { it.flag = Flag { raised_at: noon(day), length, time_zone } })
  @flaggers.put("curry", "bo")
}

fn State.renew_curry(edit self, day: Int) {
  @edit_curry(it => { (it.flag, it.renewed_on) = (none, march(day)) })
}

fn State.give_extra_days(edit self, extra_days: Size) {
  @edit_curry(it => {
    it.flag = it.flag.map(flag => Flag { ..flag, extra_days, kept_through: none })
  })
}

// old_data.stet says what a kept date is.
fn State.keep_curry_through(edit self, day: Int) {
  @edit_curry(it => {
    it.flag = it.flag.map(flag => Flag { ..flag, kept_through: march(day) })
  })
}

fn State.edit_curry(edit self, change: fn(edit Container)) {
  _ = @containers.update("curry", container => change(edit container))
}

// Returns whether the rules let `user_id` make this edit at noon on that day of March.
fn State.allows(
  self,
  user_id: Str,
  day: Int = 1,
  role: Role = :member,
  make_edit: fn(edit State),
) -> Bool {
  var after = copy self, tx = saved_state.fake_tx(user_id, noon(day), role.rank())
  make_edit(edit after)
  saved_state.run_rules(self, after, edit tx)
  tx.broken_rule is none
}

// ## Accounts

test "only staff can set someone else's name" {
  expect State {}.allows("ann", db => db.names.put("ann", "Ann"))
  expect not State {}.allows("bo", db => db.names.put("ann", "Ann"))
  expect State {}.allows("bo", role: :staff, db => db.names.put("ann", "Ann"))
}

test "an invitation is in the name of whoever last sent it" {
  user = each("ann", "bo")
  expect State {}.allows(user, role: :admin, db => db.inviters.put("di", "ann")) == (user == "ann")
}

test "an invitation keeps its sender until it's accepted or withdrawn" {
  var db = State {}, tx = saved_state.fake_tx("ann", noon(1), Role.admin.rank())
  di = password_reset.invite(edit tx, "di@example.com", members.allowed_by_app(), database)
  db.inviters.put(di.id, "ann")
  is_withdrawn = each(false, true)
  if is_withdrawn {
    members.withdraw_invitation(edit tx, di.id, members.allowed_by_app(), database)
  }

  saved_state.run_rules(db, State {}, edit tx)
  expect (tx.broken_rule is none) == is_withdrawn
}

test "a pause always runs its full length" {
  var db = State {}
  db.start_pause("ann", noon(1))
  (user, day) = (each("ann", "bo"), each(1, 8, 40))
  expect db.allows(user, day: day, role: :admin, it => it.start_pause("ann", noon(day)))
  expect not db.allows(user, day: day, role: :admin, it => it.paused_days.remove("ann"))
  for shorter in [march(1).through(march(13)), march(2).through(march(14))] {
    expect not db.allows(user, day: day, role: :admin, it => {
      it.paused_days.put("ann", Set.of(shorter))
    })
  }
}

test "only staff start a pause, and only for today and the 13 days after it" {
  (role, first) = (each(Role.member, Role.staff), each(1, 2, 3))
  expect State {}.allows("bo", day: 2, role: role, db => db.start_pause("ann", noon(first)))
    == (role is :staff and first == 2)
}

// ## Days

test "only staff can change the office's settings and closed days" {
  role = each(Role.member, Role.staff)
  expect State {}.allows("bo", role: role, db => { db.settings.rescue_days = 1 })
    == (role is :staff)
  expect State {}.allows("bo", role: role, db => db.closed_days.add(march(2))) == (role is :staff)
}

test "a day that has begun stays begun, whatever happens to the settings" {
  var db = State {}
  db.closed_days = Set.of([march(2), march(3)])
  db.set_settings(Settings { time_zone: "Pacific/Auckland" }, noon(1))  // It's March 2 there.
  expect not db.allows("bo", role: :staff, it => { it.settings = Settings {} })
  expect db.allows("bo", role: :staff, it => it.set_settings(Settings {}, noon(1)))

  db.set_settings(Settings {}, noon(1))
  db.set_settings(Settings { rescue_days: 1 }, noon(1))
  day = each(2, 3)
  expect db.allows("bo", role: :staff, it => { it.closed_days.swap_remove(march(day)) })
    == (day == 3)
}

test "a closed day that has begun stays closed" {
  var db = State {}
  db.closed_days.add(march(2))
  reopen = each(1, 2, 3)
  expect db.allows("bo", day: reopen, role: :admin, it => it.closed_days.clear()) == (reopen == 1)

  // It's already March 2 there.
  db.set_settings(Settings { time_zone: "Pacific/Auckland" }, noon(1))
  expect not db.allows("bo", role: :admin, it => it.closed_days.clear())
}

test "only you can change your days away" {
  var on_leave = State {}
  on_leave.days_away.put("ann", Set.of([march(2)]))
  user = each("ann", "bo")
  expect on_leave.allows(user, role: :admin, db => db.days_away.remove("ann")) == (user == "ann")
}

// ## Containers

test "only its owner can list, edit, renew or take out a container" {
  user = each("ann", "bo")
  expect State {}.allows(user, db => db.containers.put("curry", curry())) == (user == "ann")
  expect with_curry().allows(user, db => db.edit_curry(it => { it.label.shelf = :door }))
    == (user == "ann")
  expect not with_curry().allows(user, db => db.edit_curry(it => { it.owner_id = "bo" }))
  expect not with_curry().allows(user, db => db.containers.remove("curry"))
  expect with_flagged_curry().allows(user, db => db.renew_curry(1)) == (user == "ann")
  exit = Exit { way: :taken_out, at: noon(1), by: user, time_zone: "UTC" }
  expect with_curry().allows(user, db => db.edit_curry(it => { it.exit = exit })) == (user == "ann")
}

test "nobody lists more than 500 containers, counting their history" {
  var db = State {}
  count = each(499, 500, 600)
  for i in 0..count { db.containers.insert("{i}", curry()) }
  expect db.allows("ann", it => it.containers.insert("curry", curry())) == (count == 499)

  // Someone who is already over the limit can still take theirs out.
  db.containers.insert("curry", curry())
  expect db.allows("ann", it => it.remove_curry(:taken_out, 1, "ann"))
}

fn State.remove_curry(edit self, way: WayOut, day: Int, by: Str, time_zone: Text? = "UTC") {
  @edit_curry(it => { it.exit = Exit { way, at: noon(day), by, time_zone } })
}

test "a container leaves now, in the name of whoever removes it" {
  expect with_curry().allows("ann", db => db.remove_curry(:taken_out, 1, "ann"))
  expect not with_curry().allows("ann", db => db.remove_curry(:taken_out, 2, "ann"))
  expect not with_curry().allows("ann", db => db.remove_curry(:taken_out, 1, "bo"))
  expect not with_curry().allows("ann", db => db.remove_curry(:taken_out, 1, "ann", none))
}

test "only its owner or whoever removed it puts a container back, as it was and on the same day" {
  var db = with_flagged_curry()
  db.remove_curry(:thrown_out, 5, "cy", time_zone: if each(true, false) { "UTC" } else { none })
  (user, day) = (each("ann", "bo", "cy"), each(4, 5, 6))
  expect db.allows(user, day: day, role: :admin, it => it.edit_curry(row => { row.exit = none }))
    == (user != "bo" and day == 5)
  expect not db.allows("ann", day: day, it => it.remove_curry(:taken_out, day, "ann"))
  expect not db.allows("ann", day: 5, it => it.edit_curry(row => {
    (row.exit, row.label.shelf) = (none, :door)
  }))
}

// ## Flags

test "a countdown starts now, at full length, outside a renewal's week, and only taking alters it" {
  expect with_curry().allows("bo", day: 5, db => db.flag_curry(5))
  expect not with_curry().allows("bo", day: 5, db => db.flag_curry(1))
  expect not with_curry().allows("bo", day: 5, db => db.flag_curry(5, length: 1))
  expect not with_curry().allows("bo", day: 5, db => db.flag_curry(5, time_zone: none))
  expect not with_curry().allows("bo", day: 5, db => db.flag_curry(5, time_zone: "Asia/Tokyo"))
  expect not with_flagged_curry().allows(each("ann", "bo"), day: 5, db => db.flag_curry(5))

  var renewed = with_curry()
  renewed.renew_curry(2)
  expect not renewed.allows("bo", day: 9, db => db.flag_curry(9))
  expect renewed.allows("bo", day: 10, db => db.flag_curry(10))
}

test "only a renewal or its flagger clears a flag" {
  user = each("ann", "bo", "cy")
  expect with_flagged_curry().allows(user, db => db.edit_curry(it => { it.flag = none }))
    == (user == "bo")
  expect with_flagged_curry().allows("ann", db => db.renew_curry(1))

  var own_flag = with_flagged_curry()
  own_flag.flaggers.put("curry", "ann")
  expect not own_flag.allows("ann", db => db.edit_curry(it => { it.flag = none }))
}

test "a flag stays in the name of whoever raised it" {
  expect with_curry().allows("cy", db => db.flaggers.put("curry", "cy"))
  expect not with_curry().allows("cy", db => db.flaggers.put("curry", "bo"))
  expect not with_flagged_curry().allows("cy", db => db.flaggers.put("curry", "cy"))
  expect not with_flagged_curry().allows("cy", db => db.flaggers.remove("curry"))

  var left_over = with_curry()
  left_over.flaggers.put("curry", "bo")
  expect not left_over.allows("cy", db => db.flag_curry(1))
}

test "a container is renewed at most once" {
  var flagged_again = with_curry()
  flagged_again.renew_curry(2)
  flagged_again.flag_curry(10)
  expect not flagged_again.allows("ann", day: 11, db => db.renew_curry(11))
  expect not flagged_again.allows("ann", day: 11, db => db.edit_curry(it => {
    it.renewed_on = none
  }))
}

test "a renewal is dated today, and clears a flag" {
  dated = each(1, 2, 3)
  expect with_flagged_curry().allows("ann", day: 2, db => db.renew_curry(dated)) == (dated == 2)
  expect not with_flagged_curry()
    .allows("ann", db => db.edit_curry(it => { it.renewed_on = march(1) }))
  expect not with_curry().allows("ann", db => db.renew_curry(1))
  expect not State {}.allows("ann", db => db.containers.put("curry", Container {
    ..curry(),
    renewed_on: march(1),
  }))
}

// ## Cleaning

fn State.open_list(edit self, cleaner_id: Str, day: Int, renewed_on: Date? = none) {
  to_throw_out: List<Listed> = [Listed { id: "curry", renewed_on }]
  @cleanouts.put(cleaner_id, Cleanout { id: "list", opened_at: noon(day), to_throw_out })
}

fn State.lets_throw_out(self, user_id: Str, day: Int) -> Bool {
  exit = Exit { way: :thrown_out, at: noon(day), by: user_id, time_zone: "UTC" }
  @allows(user_id, day: day, db => db.edit_curry(it => { it.exit = exit }))
}

test "food is thrown out only after its countdown has run out" {
  var db = with_curry()
  db.open_list("cy", 1)
  expect not db.lets_throw_out("cy", day: 31)
  db.flag_curry(1)
  expect not db.lets_throw_out("cy", day: 4) and db.lets_throw_out("cy", day: 5)
  db.days_away.put("ann", Set.of([march(2), march(3)]))
  expect not db.lets_throw_out("cy", day: 8) and db.lets_throw_out("cy", day: 9)
}

test "food with extra days or a kept date isn't thrown out until its owner has had those days too" {
  var db = with_flagged_curry()
  db.open_list("cy", 1)
  if each(true, false) { db.give_extra_days(4) } else { db.keep_curry_through(10) }
  expect not db.lets_throw_out("cy", day: 10) and db.lets_throw_out("cy", day: 11)
  db.days_away.put("ann", Set.of([march(9), march(10)]))
  expect not db.lets_throw_out("cy", day: 12) and db.lets_throw_out("cy", day: 13)
}

test "a cleaner's list has only what was due when she opened it" {
  flagged = with_flagged_curry()
  expect flagged.allows("cy", day: 5, db => db.open_list("cy", 5))
  expect not flagged.allows("cy", day: 4, db => db.open_list("cy", 4))
  expect not flagged.allows("bo", day: 5, db => db.open_list("cy", 5))
  expect not flagged.allows("cy", day: 8, db => db.open_list("cy", 5))
  expect not flagged.allows("cy", day: 5, db => db.open_list("cy", 5, renewed_on: march(5)))
}

test "a cleaner's new list has all that's due" {
  day = each(4, 5)
  empty = Cleanout { id: "list", opened_at: noon(day), to_throw_out: [] }
  expect with_flagged_curry().allows("cy", day: day, db => db.cleanouts.put("cy", empty))
    == (day == 4)

  var two_due = with_flagged_curry()
  two_due.containers.put("stew", two_due.containers.get("curry") else panic("it's in the fridge"))
  expect not two_due.allows("cy", day: 5, db => db.open_list("cy", 5))
}

test "a cleaner throws out only what's on her list and wasn't renewed since" {
  var db = with_flagged_curry()
  db.open_list("cy", 5)
  expect db.lets_throw_out("cy", day: 19) and not db.lets_throw_out("bo", day: 19)
  db.renew_curry(5)
  db.flag_curry(15)
  expect not db.lets_throw_out("cy", day: 19)
}

// ## Reports

// Bo has reported a curry on Monday, March 1, and it may be his or Ann's.
fn with_reported_curry() -> State {
  var db = State {}
  db.report_curry()
  db.possible_owners.put("curry", Set.of([Text("ann"), Text("bo")]))
  db
}

fn State.report_curry(edit self) {
  @containers.insert("curry", Container { ..curry(), owner_id: none })
  @flag_curry(1)
  @possible_owners.put("curry", Set())
}

test "unclaimed food is thrown out only after each possible owner has had their days" {
  var db = with_reported_curry()
  db.open_list("cy", 1)
  db.days_away.put("cy", Set.of(march(2).through(march(31))))
  expect not db.lets_throw_out("cy", day: 4) and db.lets_throw_out("cy", day: 5)
  db.days_away.put(each("ann", "bo"), Set.of([march(2), march(3)]))
  expect not db.lets_throw_out("cy", day: 8) and db.lets_throw_out("cy", day: 9)
  db.possible_owners.put("curry", Set())
  expect not db.lets_throw_out("cy", day: 4) and db.lets_throw_out("cy", day: 5)
}

test "a report is flagged, and waits for just those who can sign in or whose pause isn't over" {
  expect State {}.allows("bo", db => db.report_curry())
  expect not State {}.allows("bo", db => {
    db.report_curry()
    match each(1, 2, 3) {
      1 => db.edit_curry(it => { it.flag = none })
      2 => db.possible_owners.remove("curry")
      else => db.possible_owners.put("curry", Set.of([Text("a stranger")]))
    }
  })

  // A fake Tx has no members, so this asks the rule's own test.
  var db = State {}
  db.start_pause("bo", noon(each(-12, 1, 2, 3)))
  db.start_pause("cy", noon(-13))
  everyone = [
    Member { id: "ann", name: "", role: 0 },
    Member { id: "bo", name: "", role: 0, disabled: true },
    Member { id: "cy", name: "", role: 0, disabled: true },
    Member { id: "di", name: "", role: 0, invited: true },
  ]
  for names in ["ann bo", "ann", "bo", "ann bo cy", "ann bo di"] {
    ids = Set.of(names.split(' ').list().map(name => Text(name)))
    expect are_possible_owners(db, ids, everyone, noon(1)) == (names == "ann bo")
  }
}

test "nothing is reported while 100 unclaimed containers are in the fridge" {
  var db = State {}
  (count, unclaimed) = (each(99, 100), Container { ..curry(), owner_id: none })
  for i in 0..count { db.containers.insert("{i}", unclaimed) }
  db.containers.insert("listed", curry())
  db.containers.insert("gone", Container {
    ..unclaimed,
    exit: Exit { way: :thrown_out, at: noon(1), by: "cy" },
  })

  expect db.allows("bo", it => it.report_curry()) == (count == 99)
}

test "nobody can disown a container, or edit, renew, unflag or take out one that's unclaimed" {
  (reported, user) = (with_reported_curry(), each("ann", "bo"))
  expect not with_flagged_curry().allows(user, db => db.edit_curry(it => { it.owner_id = none }))
  expect not reported.allows(user, db => db.edit_curry(it => { it.label.shelf = :door }))
  expect not reported.allows(user, db => db.renew_curry(1))
  expect not reported.allows(user, db => db.edit_curry(it => { it.flag = none }))
  expect not reported.allows(user, db => db.remove_curry(:taken_out, 1, user))
}

test "only its reporter withdraws a container, and only one that's unclaimed" {
  user = each("ann", "bo", "cy")
  expect with_reported_curry().allows(user, role: :admin, db => db.forget_container("curry"))
    == (user == "bo")
  expect not with_flagged_curry().allows(user, db => db.forget_container("curry"))
}

test "nothing is kept of a report that's forgotten" {
  var db = with_reported_curry()
  db.forget_container("curry")
  expect [db.containers.size(), db.flaggers.size(), db.possible_owners.size()] == [0, 0, 0]
}

fn State.claim_curry(edit self, owner_id: Str) {
  @edit_curry(it => { it.owner_id = owner_id })
  @renew_curry(1)
}

test "a claim is your own, and is a container's one renewal, and changes nothing else" {
  var db = with_reported_curry()
  expect db.allows("cy", it => it.claim_curry("cy"))
  expect not db.allows("cy", role: :admin, it => it.claim_curry("ann"))
  expect not db.allows("cy", it => it.edit_curry(row => { row.owner_id = "cy" }))
  expect not db.allows("cy", it => {
    it.claim_curry("cy")
    it.edit_curry(row => { row.label.shelf = :door })
  })

  for i in 0..500 { db.containers.insert("{i}", curry()) }
  expect not db.allows("ann", it => it.claim_curry("ann"))
  db.remove_curry(:thrown_out, 1, "cy")
  expect not db.allows("cy", it => it.claim_curry("cy"))
}

test "possible owners are fixed, and only you can say that unclaimed food isn't yours" {
  (db, user) = (with_reported_curry(), each("ann", "bo", "cy"))
  just_bo = Set.of([Text("bo")])
  expect db.allows(user, role: :admin, it => it.possible_owners.put("curry", just_bo))
    == (user == "ann")
  expect not db.allows(user, role: :admin, it => it.forget_possible_owners("curry"))
  expect not db.allows(user, it => {
    _ = it.possible_owners.update("curry", people => { people.add("cy") })
  })

  expect not with_flagged_curry().allows(user, it => it.possible_owners.put("curry", just_bo))
}

test "only you can say that no unlisted food is yours" {
  user = each("ann", "bo")
  expect State {}.allows(user, role: :admin, db => db.long_leave.put("ann", true))
    == (user == "ann")
}

// ## Offers

fn State.offer_curry(edit self, is_offered: Bool = true) {
  @edit_curry(it => { it.is_offered = is_offered })
}

// Bo has flagged Ann's curry on Monday, March 1, and she has offered it.
fn with_offered_curry() -> State {
  var db = with_flagged_curry()
  db.offer_curry()
  db
}

test "only its owner offers a container or takes that back, and never along with another change" {
  (offered, user) = (with_offered_curry(), each("ann", "bo"))
  expect with_curry().allows(user, role: :admin, db => db.offer_curry()) == (user == "ann")
  expect offered.allows(user, role: :admin, db => db.offer_curry(is_offered: false))
    == (user == "ann")
  expect not with_reported_curry().allows(user, db => db.offer_curry())
  expect not State {}.allows("ann", db => db.containers.put("curry", Container {
    ..curry(),
    is_offered: true,
  }))

  expect not offered.allows("ann", db => {
    db.renew_curry(1)
    db.offer_curry(is_offered: false)
  })
}

fn State.give_curry(edit self, taker_id: Str) {
  @edit_curry(it => {
    (it.owner_id, it.is_offered, it.has_changed_hands) = (taker_id, false, true)
  })
}

test "listed food changes hands only if it's offered, to whoever asks, and as it stands" {
  var db = with_offered_curry()
  user = each("ann", "bo", "cy")
  expect db.allows(user, role: :admin, it => it.give_curry("bo")) == (user == "bo")
  expect not with_flagged_curry().allows(user, role: :admin, it => it.give_curry("bo"))
  expect not db.allows("bo", day: 2, it => {
    it.give_curry("bo")
    match each(1, 2, 3, 4, 5) {
      1 => it.offer_curry()
      2 => it.renew_curry(2)
      3 => it.flag_curry(2)
      4 => it.edit_curry(row => { row.flag = none })
      else => it.edit_curry(row => { row.added_at = noon(2) })
    }
  })

  var gone = copy db
  gone.remove_curry(:taken_out, 1, "ann")
  expect not gone.allows("bo", it => it.give_curry("bo"))
  for i in 0..500 {
    db.containers.insert("{i}", Container { ..curry(), owner_id: "bo" })
  }

  expect not db.allows("bo", it => it.give_curry("bo"))
}

test "taking food gives just the extra days that reach its last safe day, and nothing else does" {
  var db = with_offered_curry()
  match each(1, 2, 3) {
    1 => db.days_away.put("ann", Set.of(march(2).through(march(5))))
    2 => db.give_extra_days(4)
    else => db.keep_curry_through(10)
  }

  // It's safe through March 10, which is Cy's sixth working day.
  db.days_away.put("cy", Set.of([march(3)]))
  expect not db.allows("cy", it => it.give_curry("cy"))
  extra_days: Size = each(0, 2, 3, 4)
  expect (extra_days == 3) == db.allows("cy", it => {
    it.give_curry("cy")
    it.give_extra_days(extra_days)
  })

  expect not db.allows("ann", it => it.give_extra_days(5))
  expect not db.allows("ann", it => it.keep_curry_through(11))
}

// ## Old data

test "a flag that was saved without a time zone keeps the one that it has had" {
  var db = with_curry()
  db.flag_curry(1, time_zone: none)
  auckland = Settings { time_zone: "Pacific/Auckland" }  // Noon in UTC is the next day there.
  expect not db.allows("bo", role: :staff, it => { it.settings = auckland })
  expect db.allows("bo", role: :staff, it => it.set_settings(auckland, noon(1)))

  db.set_settings(auckland, noon(1))
  db.set_settings(Settings { ..auckland, rescue_days: 1 }, noon(1))
  flagged = db.containers.get("curry") else panic("it's in the fridge")
  expect db.progress_of("curry", flagged, db.present(noon(2)))?.flagged_on == march(1)
  expect not db.is_due("curry", flagged, db.present(noon(4)))
    and db.is_due("curry", flagged, db.present(noon(5)))
}
