import test_tabs { open_tab }
import server/scenarios { TestClient, anonymous, checkpoint, kill, move_clock, start }
import ./account { joined, mailed_code, signed_in }
import ./cleanouts { throwing_out }
import ./containers { put_in }
import ./countdown { march }
import ./flags { card_of, flag_as_old, is_listed, skip_days }
import ./main { play }
import ./office { HoursEast, set_settings, zone_at }
import ./people
import ./reset
import ./roles { Role }
import ./days

// Returns someone whom the admin has invited, and their account's id.
pub fn invited(name: Str, role: Role = :member) -> (TestClient, Text) {
  (admin, since) = (signed_in("admin"), checkpoint())
  admin.send(Server.people.invite(name, "{name}@example.com", role))
  anonymous().send(Server.reset.set_password(mailed_code(name, since), "a-password"))
  (signed_in(name), id_of(admin, name))
}

fn id_of(staff: TestClient, name: Str) -> Text {
  everyone = staff.send(Server.people.list())
  copy (everyone.first_where(it => it.email == "{name}@example.com") else panic("not listed")).id
}

test "an admin invites someone as staff, demotes them, and disables them"
    with scenarios, test_tabs {
  play(() => {
    (office, since) = (signed_in("admin").open_tab("/account"), checkpoint())
    office.click("Account")
    office.click("People")
    office.type("Their name", "ann")
    office.type("Their email", "ann@example.com")
    office.type("Their role", "staff")
    office.click("Invite")
    anonymous().send(Server.reset.set_password(mailed_code("ann", since), "a-password"))

    ann = signed_in("ann")
    expect ann.send(Server.people.list()).size == 2
    office.click("Make ann@example.com member")
    expect ann.send(Server.people.list()) fails e and e.kind is :forbidden
    office.click("Disable ann@example.com")
    expect ann.send(Server.people.list()) fails e and e.kind is :signed_out
  })
}

test "staff can't give a role, or change their equals or an admin" with scenarios {
  play(() => {
    ((ann, _), _) = (invited("ann", :staff), invited("bo", :staff))
    inviting = Server.people.invite("cy", "cy@example.com", :staff)
    expect ann.send(inviting) fails e and e.kind is :forbidden
    for person in ann.send(Server.people.list()) {
      expect ann.send(Server.people.set_disabled(person.id, true)) fails e and e.kind is :forbidden
    }
  })
}

test "an admin can disable another, even the first, but not themselves" with scenarios {
  play(() => {
    ((ann, ann_id), first) = (invited("ann", :admin), signed_in("admin"))
    ann.send(Server.people.set_disabled(id_of(ann, "admin"), true))
    expect first.send(Server.people.list()) fails e and e.kind is :signed_out
    expect ann.send(Server.people.set_disabled(ann_id, true)) fails e and e.kind is :forbidden
  })
}

// ## The pause that disabling starts

// It's Monday, March 1, and Ann has listed a curry.
data Monday { admin: TestClient, ann: TestClient, ann_id: Text, bo: TestClient, curry: Text }

fn monday() -> Monday {
  (admin, ann, bo) = (signed_in("admin"), joined("ann"), joined("bo"))
  Monday { admin, ann, ann_id: id_of(admin, "ann"), bo, curry: put_in(ann, "Curry") }
}

fn Monday.disable_ann(self) { @admin.send(Server.people.set_disabled(@ann_id, true)) }
fn Monday.enable_ann(self) { @admin.send(Server.people.set_disabled(@ann_id, false)) }

test "food isn't thrown out in the week that its owner was locked out" with scenarios {
  play(() => {
    office = monday()
    office.disable_ann()
    flag_as_old(office.admin, office.curry)
    skip_days(4)
    list = office.admin.send(Server.cleanouts.open())
    expect office.admin.send(throwing_out(list, office.curry)) fails e
      and e.message.contains("still has time")
  })
}

type Hours = Int where 0 <= it <= 120
type MarchDay = Int where 1 <= it <= 31

type Event =
  | disable
  | enable
  | refused_disable
  | set_away(day: MarchDay, is_away: Bool)
  | new_zone(HoursEast)
  | restart

// Each event is followed by a wait.
type Events = List<(Event, Hours)> where it.size <= 4

// This knows nothing of dates, but only that day 1 is a Monday.
type Model {
  hour: Int = 9,  // from the start of day 1 in UTC
  east: Int = 0,
  is_disabled: Bool = false,
  disabled_on: List<Int> = [],
  away: Set<Int> = Set(),
}

fn Model.day_at(self, east: Int) -> Int { 1 + (@hour + east).floor_div(24) }

fn Model.days_that_count(self, flagged_on: Int) -> List<Int> {
  var days = List<Int>(), day = flagged_on
  while days.size < 3 {
    day += 1
    is_paused = @disabled_on.any(first => first <= day <= first + 13)
    if (day - 1) % 7 < 5 and not @away.has(day) and not is_paused { days.push(day) }
  }

  days
}

fn Monday.act(self, edit model: Model, event: Event, hours: Hours) {
  match event {
    :disable => {
      @disable_ann()
      if not model.is_disabled { model.disabled_on.push(model.day_at(model.east)) }
      model.is_disabled = true
    }
    :enable => {
      @enable_ann()
      model.is_disabled = false
    }
    :refused_disable => {
      expect @bo.send(Server.people.set_disabled(@ann_id, true)) fails e and e.kind is :forbidden
    }
    :set_away(day, is_away) => if not model.is_disabled {
      signed_in("ann").send(Server.days.set_away(march(day), is_away))
      if is_away { model.away.add(day) } else { model.away.swap_remove(day) }
    }
    :new_zone(east) => {
      set_settings(@admin, zone_at(east))
      model.east = east
    }
    :restart => {
      kill()
      start([])
    }
  }

  move_clock(1h * hours)
  model.hour += hours
}

test "a countdown skips just the 14 days from each time that its owner was disabled" (
  before_flag: Events,
  after_flag: Events,
  after_disabling: Events,
) with scenarios {
  set_time_limit(120s)
  play(() => {
    office = monday()
    Monday { admin, bo, curry, .. } = office
    soup = put_in(bo, "Soup")
    var model = Model {}
    for (event, hours) in before_flag { office.act(edit model, event, hours) }
    for id in [copy curry, copy soup] { flag_as_old(admin, id) }
    (flagged_on, east_at_flag) = (model.day_at(model.east), model.east)

    // Whatever is drawn, Ann is disabled at least once.
    for (event, hours) in after_flag + [(:disable, 0)] + after_disabling {
      office.act(edit model, event, hours)
      unfinished = min(model.day_at(model.east), model.day_at(east_at_flag))
      for (id, owner) in [(copy curry, copy model), (copy soup, Model {})] {
        days = owner.days_that_count(flagged_on)
        shown = card_of(bo, id).countdown else panic("it's flagged")
        expect shown.last_day == march(days[2])
        expect shown.days_left == days.count(day => day >= unfinished)
        expect is_listed(admin, id) == (days[2] < unfinished)
      }
    }
  })
}
