import tasks
import test_tabs { css }
import server/scenarios { TestClient, anonymous, checkpoint, move_clock, wait }
import ./cleanouts
import ./days
import ./flags
import ./helpers {
  HoursEast, clear_days_away, days_that_are, disable, enable, flag_as_old, go_away, id_of, invited,
  is_listed, joined, left_alone, mail_in_next, mailed_code, march, open_and_throw_out, put_in,
  put_in_flagged, restart, seen, send_at_once, send_invitation, set_settings, signed_in, skip_days,
  throwing_out, time_left, zone_at,
}
import ./main { play }
import ./office { Settings }
import ./people
import ./reset
import ./roles { Role }

test "an admin invites someone as staff, demotes them, and disables them"
    with scenarios, test_tabs {
  play(() => {
    (office, since) = (signed_in("admin").open_tab("/account"), checkpoint())
    office.click("Account")
    office.click("People")
    office.type("Their name", "ann")
    office.type("Their email", "ann@example.com")
    office.type("Their role", "staff")
    office.click("Invite")
    anonymous().send(Server.reset.set_password(mailed_code("ann", since), "a-password"))

    ann = signed_in("ann")
    expect ann.send(Server.people.list()).size == 2
    office.click("Make ann@example.com member")
    expect ann.send(Server.people.list()) fails e and e.kind is :forbidden
    office.click("Disable ann@example.com")
    expect ann.send(Server.people.list()) fails e and e.kind is :signed_out
  })
}

test "staff can't give a role, or change their equals or an admin" with scenarios {
  play(() => {
    ((ann, _), _) = (invited("ann", :staff), invited("bo", :staff))
    inviting = Server.people.invite("cy", "cy@example.com", :staff)
    expect ann.send(inviting) fails e and e.kind is :forbidden
    for person in ann.send(Server.people.list()) {
      expect ann.send(Server.people.set_disabled(person.id, true)) fails e and e.kind is :forbidden
    }
  })
}

test "an admin can disable another, even the first, but not themselves" with scenarios {
  play(() => {
    ((ann, ann_id), first) = (invited("ann", :admin), signed_in("admin"))
    disable(ann, "admin")
    expect first.send(Server.people.list()) fails e and e.kind is :signed_out
    expect ann.send(Server.people.set_disabled(ann_id, true)) fails e and e.kind is :forbidden
  })
}

// ## Invitations

fn is_let_in(code: Str) -> Bool {
  reply = anonymous().post_call(Server.reset.set_password(code, "a-password"))
  expect reply.status() == 200 or reply.text_at("code") == "bad-link"
  reply.status() == 200
}

test "a disabled admin can't get back in by an invitation that she sent" with scenarios {
  play(() => {
    (ann, _) = invited("ann", :admin)
    code = send_invitation(ann, "ann2", :admin)
    disable(signed_in("admin"), "ann")
    skip_days(2)
    expect not is_let_in(code)
  })
}

test "disabling or demoting someone withdraws just their waiting invitations, for good"
    with scenarios, test_tabs {
  play(() => {
    (admin, (ann, _), (bo, bo_id)) =
      (signed_in("admin"), invited("ann", :admin), invited("bo", :staff))
    (di, ed) = (send_invitation(ann, "di", :admin), send_invitation(ann, "ed"))
    _ = send_invitation(ann, "flo")
    expect is_let_in(ed)
    (flo, gus) = (send_invitation(admin, "flo"), send_invitation(bo, "gus"))
    restart()

    tab = admin.open_tab("/people")
    expect tab.has_text(css("main"), "also withdraws their invitations that nobody has accepted.")
    expect tab.has_text(css("main"), "di@example.com")
    tab.click("Disable ann@example.com")
    enable(admin, "ann")
    expect not is_let_in(di) and not tab.has_text(css("main"), "di@example.com")
    expect is_let_in(send_invitation(admin, "di"))
    expect signed_in("ed").send(Server.account.my_name()) == "ed" and is_let_in(flo)

    expect tab.has_text(css("main"), "gus@example.com")
    admin.send(Server.people.set_role(bo_id, :member))
    expect not is_let_in(gus)
  })
}

test "an invitation is withdrawn even if it's since been promoted, disabled or mailed anew"
    with scenarios {
  play(() => {
    (admin, (bo, _)) = (signed_in("admin"), invited("bo", :staff))
    var code = send_invitation(bo, "gus")
    match each(1, 2, 3) {
      1 => admin.send(Server.people.set_role(id_of(admin, "gus"), :admin))
      2 => disable(admin, "gus")
      else => {
        skip_days(1)
        since = checkpoint()
        anonymous().send(Server.reset.send_link("gus@example.com"))
        code = mailed_code("gus", since)
      }
    }

    disable(admin, "bo")
    expect not is_let_in(code) and admin.send(Server.people.list()).size == 2
  })
}

test "an invitation that's still on its way when its sender is disabled or demoted is refused"
    with scenarios {
  play(() => {
    (admin, (ann, ann_id)) = (signed_in("admin"), invited("ann", :admin))
    change = each(Server.people.set_disabled(ann_id, true), Server.people.set_role(ann_id, :member))
    inviting = Server.people.invite("di", "di@example.com", :member)
    statuses = tasks.map_index(2, i => {
      if i == 0 {
        return Int(ann.with_slow_body(4s).post_call(inviting).status())
      }

      wait(1s)
      Int(admin.post_call(change).status())
    })

    // The server has it sent again, since its caller has changed.
    expect statuses == [503, 200]
    expect ann.send(inviting) fails e and e.kind is :signed_out | :forbidden
    expect admin.send(Server.people.list()).size == 2
  })
}

test "no invitation is left waiting if one is sent and one accepted as their sender goes"
    with scenarios {
  play(() => {
    (admin, (ann, ann_id)) = (signed_in("admin"), invited("ann", :admin))
    attempts = [
      (
        copy admin,
        each(Server.people.set_disabled(ann_id, true), Server.people.set_role(ann_id, :member)),
      ),
      (anonymous(), Server.reset.set_password(send_invitation(ann, "di"), "a-password")),
      (copy ann, Server.people.invite("ed", "ed@example.com", :admin)),
    ]
    simulate(only: [], () => {
      statuses = send_at_once(attempts)
      everyone = admin.send(Server.people.list())
      expect statuses[0] == 200 and not everyone.any(person => person.is_invited)
      expect everyone.any(person => person.name == "di") == (statuses[1] == 200)
    })
  })
}

type Host = Int where 0 <= it <= 1
type Guest = Int where 0 <= it <= 2

type Move =
  | invites(Host, Guest, Role)
  | accepts(Guest)
  | is_deleted(Guest)
  | gets_role(Host, Role)
  | is_disabled(Host, Bool)
  | restarts

type Moves = List<Move> where it.size <= 6

data HostAccount { client: TestClient, id: Text, role: Role = :admin, is_disabled: Bool = false }
data Waiting { host: Host, role: Role, code: Text }

// Two hosts send invitations, and the first admin changes their accounts.
type Lobby {
  admin: TestClient,
  hosts: List<HostAccount>,
  waiting: Map<Guest, Waiting> = Map(),
  accepted: Set<Guest> = Set(),
  dead_codes: List<Text> = [],
}

fn Lobby.end_invitation(edit self, guest: Guest) {
  if @waiting.swap_remove(guest) is some(ended) { @dead_codes.push(ended.code) }
}

fn Lobby.end_invitations_from(edit self, host: Host) {
  for guest in @waiting.keys() {
    if @waiting[guest].host == host { @end_invitation(guest) }
  }
}

fn Lobby.act(edit self, move: Move) {
  match move {
    :invites(host, guest, role) => {
      sender = copy @hosts[host]
      is_for_member = role is :member and (@waiting.get(guest)?.role else :member) is :member
      has_rank = sender.role is :admin or (sender.role is :staff and is_for_member)
      if sender.is_disabled or not has_rank or @accepted.has(guest) {
        expect send_invitation(sender.client, "guest{guest}", role) fails _
        return
      }

      @end_invitation(guest)
      @waiting[guest] = Waiting {
        host,
        role,
        code: send_invitation(sender.client, "guest{guest}", role),
      }
    }
    :accepts(guest) => if @waiting.swap_remove(guest) is some(invitation) {
      expect is_let_in(invitation.code)
      @accepted.add(guest)
    }
    :is_deleted(guest) => if @waiting.has(guest) {
      @admin.send(Server.people.withdraw(id_of(@admin, "guest{guest}")))
      @end_invitation(guest)
    }
    :gets_role(host, role) => {
      @admin.send(Server.people.set_role(@hosts[host].id, role))
      if Int(role) < Int(@hosts[host].role) { @end_invitations_from(host) }
      @hosts[host].role = role
    }
    :is_disabled(host, is_disabled) => {
      if is_disabled {
        disable(@admin, "host{host}")
        @end_invitations_from(host)
      } else {
        enable(@admin, "host{host}")
        @hosts[host].client = signed_in("host{host}")
      }

      @hosts[host].is_disabled = is_disabled
    }
    :restarts => restart()
  }
}

test "an invitation works just until its latest sender is disabled or demoted" (
  roles: [Role; 3],
  earlier: Moves,
  demoted_to: Role?,
  later: Moves,
) with scenarios {
  set_time_limit(120s)
  play(() => {
    hosts = List.filled_by(2, host => {
      (client, id) = invited("host{host}", :admin)
      HostAccount { client, id }
    })

    var lobby = Lobby { admin: signed_in("admin"), hosts }
    for guest in 0..3 { lobby.act(:invites(guest % 2, guest, roles[guest])) }

    // Whatever is drawn, the first host is disabled or given a role.
    change: Move = if demoted_to is some(role) {
      :gets_role(0, role)
    } else {
      :is_disabled(0, true)
    }

    for move in earlier + [change] + later { lobby.act(move) }

    for code in lobby.dead_codes { expect not is_let_in(code) }
    everyone = lobby.admin.send(Server.people.list())
    for guest in 0..3 {
      is_there = lobby.waiting.has(guest) or lobby.accepted.has(guest)
      expect everyone.any(person => person.name == "guest{guest}") == is_there
      lobby.act(:accepts(guest))
    }
  })
}

// ## The pause that disabling starts

// It's Monday, March 1, and Ann has listed a curry.
data Monday { admin: TestClient, ann_id: Text, bo: TestClient, curry: Text }

fn monday() -> Monday {
  (admin, ann, bo) = (signed_in("admin"), joined("ann"), joined("bo"))
  Monday { admin, ann_id: id_of(admin, "ann"), bo, curry: put_in(ann, "Curry") }
}

// The admin has then disabled her, and flagged it.
fn locked_out() -> Monday {
  office = monday()
  disable(office.admin, "ann")
  flag_as_old(office.admin, office.curry)
  office
}

test "food isn't thrown out in the week that its owner was locked out" with scenarios {
  play(() => {
    office = locked_out()
    skip_days(4)
    expect open_and_throw_out(office.admin, office.curry, "Curry") fails e
      and e.message.contains("still has time")
  })
}

test "a leaver's food can go once the pause and then its countdown are over"
    with scenarios, test_tabs {
  play(() => {
    Monday { bo, curry, .. } = locked_out()
    expect time_left(bo, curry) == (3, march(17))
    skip_days(1)
    tab = bo.open_tab("/")
    tab.click(css(".food", text: "Curry"))
    expect tab.is_visible("Paused while its owner is away. Safe through Wed, Mar 17.")

    // These lead to March 5 and March 17.
    for days in [3, 12] {
      skip_days(days)
      list = bo.send(Server.cleanouts.open())
      expect left_alone(bo) == [curry]
      expect bo.send(throwing_out(list, curry, "Curry")) fails e
        and e.message.contains("still has time")
    }

    skip_days(1)
    open_and_throw_out(bo, curry, "Curry")
  })
}

test "a pause keeps the days that have counted, and leaves other people's food alone"
    with scenarios {
  play(() => {
    office = monday()
    Monday { bo, curry, .. } = office
    flag_as_old(bo, curry)
    soup = put_in_flagged(joined("cy"), "Soup", bo)
    move_clock(24h * 2 + 7h)
    disable(office.admin, "ann")
    expect time_left(bo, curry) == (2, march(18)) and time_left(bo, soup) == (2, march(4))
  })
}

test "a pause that starts in a countdown's last hour gives that day back" with scenarios {
  play(() => {
    office = monday()
    flag_as_old(office.bo, office.curry)
    move_clock(24h * 3 + 14h)
    disable(office.admin, "ann")
    expect time_left(office.bo, office.curry) == (1, march(18))
  })
}

test "food that was due stays due when its owner is disabled" with scenarios {
  play(() => {
    office = monday()
    Monday { bo, curry, .. } = office
    flag_as_old(bo, curry)
    skip_days(4)
    list = bo.send(Server.cleanouts.open())
    move_clock(1h)
    disable(office.admin, "ann")
    expect time_left(bo, curry) == (0, march(4))
    bo.send(throwing_out(list, curry, "Curry"))
  })
}

test "disabling someone again starts a new pause only if they were enabled between" with scenarios {
  play(() => {
    office = locked_out()
    skip_days(7)
    disable(office.admin, "ann")
    expect time_left(office.bo, office.curry) == (3, march(17))
    enable(office.admin, "ann")
    disable(office.admin, "ann")
    expect time_left(office.bo, office.curry) == (3, march(24))
  })
}

test "an owner who is back keeps the whole pause, and is reminded once it's over" with scenarios {
  play(() => {
    office = locked_out()
    skip_days(1)
    enable(office.admin, "ann")
    ann = signed_in("ann")
    expect time_left(ann, office.curry) == (3, march(17)) and days_that_are(:away, ann) == []
    clear_days_away(ann, 2, 12)
    expect time_left(ann, office.curry) == (3, march(17))

    for _ in 3..=14 { expect mail_in_next(24h).is_empty() }
    expect mail_in_next(22h + 50m).is_empty()  // With the waits, it's then 07:56 on March 15.
    expect mail_in_next(4m).size == 1
    go_away(ann, 16, 16)
    expect time_left(ann, office.curry) == (3, march(18))
  })
}

test "neither a new time zone nor a restart moves a pause" with scenarios {
  play(() => {
    Monday { admin, bo, curry, .. } = locked_out()
    skip_days(1)

    // It was still February in Honolulu when Ann was disabled.
    set_settings(admin, Settings { time_zone: each("Asia/Tokyo", "Pacific/Honolulu") })
    restart()
    expect time_left(bo, curry) == (3, march(17))
  })
}

test "a pause starts on the office's date, even if a change of zone has put that back"
    with scenarios {
  play(() => {
    office = monday()
    flag_as_old(office.bo, office.curry)
    move_clock(16h)  // It's Tuesday in UTC, but still Monday in Los Angeles.
    set_settings(office.admin, Settings { time_zone: "America/Los_Angeles" })
    disable(office.admin, "ann")
    expect time_left(office.bo, office.curry) == (3, march(17))
  })
}

test "an attempt to disable someone that's refused starts no pause" with scenarios {
  play(() => {
    (admin, bo, (clerk, _)) = (signed_in("admin"), joined("bo"), invited("clerk", :staff))
    yogurt = put_in_flagged(admin, "Yogurt", bo)
    expect clerk.send(Server.people.set_disabled(id_of(admin, "admin"), true)) fails e
      and e.kind is :forbidden
    expect time_left(bo, yogurt) == (3, march(4))
  })
}

test "when two people disable an owner as a third flags her food, it gets one pause"
    with scenarios {
  play(() => {
    Monday { admin, ann_id, bo, curry, .. } = monday()
    attempts = [
      (copy admin, Server.people.set_disabled(ann_id, true)),
      (invited("clerk", :staff).0, Server.people.set_disabled(ann_id, true)),
      (copy bo, Server.flags.raise(seen(curry, "Curry"))),
    ]
    simulate(only: [], () => {
      statuses = send_at_once(attempts)
      expect statuses == [200, 200, 200] and time_left(bo, curry) == (3, march(17))
    })
  })
}

test "staff are told of the pause, and an owner who is back is told why" with scenarios, test_tabs {
  play(() => {
    Monday { admin, bo, curry, .. } = monday()
    staff_tab = admin.open_tab("/people")
    expect staff_tab.has_text(css("main"), "Disabling someone pauses their countdowns for 14 days.")
    staff_tab.click("Disable ann@example.com")
    flag_as_old(admin, curry)
    _ = put_in_flagged(bo, "Soup", admin)
    skip_days(1)
    staff_tab.click("Enable ann@example.com")

    tab = signed_in("ann").open_tab("/")
    tab.click(css(".food", text: "Soup"))
    expect tab.is_visible("Safe through Thu, Mar 4.")
    tab.visit("/mine")
    why = "Paused because your account was disabled. Safe through Wed, Mar 17."
    expect tab.is_visible("3 days left") and tab.is_visible(why)
    expect tab.texts(css(".day-strip strong")) == ["Flagged", "Paused", "Day 1", "Day 2", "Day 3"]
    expect tab.texts(css(".day-strip small"))
      == ["Mon 1", "Mar 2 – Mar 14", "Mon 15", "Tue 16", "Wed 17"]

    skip_days(12)
    tab.reload()
    expect tab.is_visible(why)
    skip_days(1)
    tab.reload()
    expect tab.is_visible("Safe through Wed, Mar 17.")
  })
}

test "an owner's calendar shows just their own days away, which they can change during a pause"
    with scenarios, test_tabs {
  play(() => {
    office = monday()
    go_away(signed_in("ann"), 12, 15)
    disable(office.admin, "ann")
    flag_as_old(office.bo, office.curry)
    enable(office.admin, "ann")
    tab = signed_in("ann").open_tab("/away")
    expect tab.texts(css(".day-away span")) == ["12", "15"]
    tab.click("Friday, March 12, 2027")
    tab.click("Wednesday, March 3, 2027")
    expect tab.texts(css(".day-away span")) == ["3", "15"]
    expect time_left(office.bo, office.curry) == (3, march(18))
  })
}

type Hours = Int where 0 <= it <= 120
type MarchDay = Int where 1 <= it <= 31

type Event =
  | disable
  | enable
  | refused_disable
  | set_away(day: MarchDay, is_away: Bool)
  | new_zone(HoursEast)
  | restart

// Each event is followed by a wait.
type Events = List<(Event, Hours)> where it.size <= 4

// This knows nothing of dates, but only that day 1 is a Monday.
type Model {
  hour: Int = 9,  // from the start of day 1 in UTC
  east: Int = 0,
  is_disabled: Bool = false,
  disabled_on: List<Int> = [],
  away: Set<Int> = Set(),
}

fn Model.day_at(self, east: Int) -> Int { 1 + (@hour + east).floor_div(24) }

fn Model.days_that_count(self, flagged_on: Int) -> List<Int> {
  var days = List<Int>(), day = flagged_on
  while days.size < 3 {
    day += 1
    is_paused = @disabled_on.any(first => first <= day <= first + 13)
    if (day - 1) % 7 < 5 and not @away.has(day) and not is_paused { days.push(day) }
  }

  days
}

fn Monday.act(edit self, edit model: Model, event: Event, hours: Hours) {
  match event {
    :disable => {
      disable(@admin, "ann")
      if not model.is_disabled { model.disabled_on.push(model.day_at(model.east)) }
      model.is_disabled = true
    }
    :enable => {
      enable(@admin, "ann")
      model.is_disabled = false
    }
    :refused_disable => {
      expect @bo.send(Server.people.set_disabled(@ann_id, true)) fails e and e.kind is :forbidden
    }
    :set_away(day, is_away) => if not model.is_disabled {
      signed_in("ann").send(Server.days.set_away(march(day), is_away))
      if is_away { model.away.add(day) } else { model.away.swap_remove(day) }
    }
    :new_zone(east) => {
      set_settings(@admin, zone_at(east))
      model.east = east
    }
    :restart => restart()
  }

  move_clock(1h * hours)
  model.hour += hours

  // A session lasts 30 days.
  if model.hour >= 24 * 30 { (@admin, @bo) = (signed_in("admin"), signed_in("bo")) }
}

test "a countdown skips just the 14 days from each time that its owner was disabled" (
  before_flag: Events,
  after_flag: Events,
  after_disabling: Events,
) with scenarios {
  set_time_limit(120s)
  play(() => {
    var office = monday(), model = Model {}
    (curry, soup) = (copy office.curry, put_in(office.bo, "Soup"))
    for (event, hours) in before_flag { office.act(edit model, event, hours) }
    for id in [copy curry, copy soup] { flag_as_old(office.admin, id) }
    (flagged_on, east_at_flag) = (model.day_at(model.east), model.east)

    // Whatever is drawn, Ann is disabled at least once.
    for (event, hours) in after_flag + [(:disable, 0)] + after_disabling {
      office.act(edit model, event, hours)
      unfinished = min(model.day_at(model.east), model.day_at(east_at_flag))
      for (id, owner) in [(copy curry, copy model), (copy soup, Model {})] {
        days = owner.days_that_count(flagged_on)
        expect time_left(office.bo, id) == (days.count(day => day >= unfinished), march(days[2]))
        expect is_listed(office.admin, id) == (days[2] < unfinished)
      }
    }
  })
}
