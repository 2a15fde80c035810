// These tests break each rule in rules.stet on purpose. The mutations never do, so nothing else
// would notice if a rule were weakened or removed.
import ./countdown { march }

fn noon(day: Int) -> Moment { march(day).start_of_day() + 12h }

fn curry() -> Container {
  Container { owner_id: "ann", label: Label { food: "Curry" }, added_at: noon(1) }
}

// Ann has a curry in the fridge.
fn with_curry() -> State {
  var db = State {}
  db.containers.insert("curry", curry())
  db
}

fn State.edit_curry(edit self, change: fn(edit Container)) {
  _ = @containers.update("curry", container => change(edit container))
}

// Returns whether the rules let `user_id` make this edit at noon on that day of March.
fn State.allows(
  self,
  user_id: Str,
  day: Int = 1,
  role: Role = :member,
  make_edit: fn(edit State),
) -> Bool {
  var after = copy self, tx = saved_state.fake_tx(user_id, noon(day), role.rank())
  make_edit(edit after)
  saved_state.run_rules(self, after, edit tx)
  tx.broken_rule is none
}

test "only staff can set someone else's name" {
  expect State {}.allows("ann", db => db.names.put("ann", "Ann"))
  expect not State {}.allows("bo", db => db.names.put("ann", "Ann"))
  expect State {}.allows("bo", role: :staff, db => db.names.put("ann", "Ann"))
}

test "only its owner can list, edit or take out a container" {
  user = each("ann", "bo")
  expect State {}.allows(user, db => db.containers.put("curry", curry())) == (user == "ann")
  expect with_curry().allows(user, db => db.edit_curry(it => { it.label.shelf = :door }))
    == (user == "ann")
  expect not with_curry().allows(user, db => db.edit_curry(it => { it.owner_id = "bo" }))
  expect not with_curry().allows(user, db => db.containers.remove("curry"))
  exit = Exit { way: :taken_out, at: noon(1), by: user }
  expect with_curry().allows(user, db => db.edit_curry(it => { it.exit = exit })) == (user == "ann")
}

test "only staff can change the office's settings and closed days" {
  role = each(Role.member, Role.staff)
  expect State {}.allows("bo", role: role, db => { db.settings.rescue_days = 1 })
    == (role is :staff)
  expect State {}.allows("bo", role: role, db => db.closed_days.add(march(2))) == (role is :staff)
}

test "only you can change your days away" {
  var on_leave = State {}
  on_leave.days_away.put("ann", Set.of([march(2)]))
  user = each("ann", "bo")
  expect on_leave.allows(user, role: :admin, db => db.days_away.remove("ann")) == (user == "ann")
}
