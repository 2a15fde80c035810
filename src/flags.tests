import test_tabs { BrowserTab, css }
import server/scenarios { TestClient, anonymous, becomes_true, move_clock, wait }
import ../share/labels { Label }
import ./cleanouts
import ./containers
import ./days
import ./helpers {
  Office, card_of, flag_as_old, go_away, in_brief, is_listed, joined, mail_in_next, march,
  new_office, put_in, put_in_flagged, restart, seen, send_at_once, set_settings, signed_in,
  skip_days, taking_out, throwing_out, time_left,
}
import ./main { play }
import ./office { Settings }

with scenarios

test "a countdown runs on its owner's working days, whoever else is away, and through a restart" {
  play(() => {
    (ann, bo) = (joined("Ann"), joined("Bo"))
    go_away(ann, 3, 4)
    go_away(bo, 1, 31)
    curry = put_in_flagged(ann, "Curry", bo)
    restart()

    // These are Monday the 1st to Tuesday the 9th. The 2nd, 5th and 8th count.
    for expected in [3, 3, 2, 2, 2, 1, 1, 1, 0] {
      expect time_left(bo, curry) == (expected, march(8))
      skip_days(1)
    }
  })
}

test "an owner who was ill gets those days back, even after the countdown has run out" {
  play(() => {
    ann = joined("Ann")
    curry = put_in_flagged(ann, "Curry", joined("Bo"))
    skip_days(4)
    expect time_left(ann, curry) == (0, march(4))
    go_away(ann, 3, 4)
    expect time_left(ann, curry) == (2, march(8))
  })
}

test "days begin and end by the office's clocks" {
  play(() => {
    (ann, admin) = (joined("Ann"), signed_in("admin"))
    set_settings(admin, Settings { time_zone: "America/Los_Angeles", rescue_days: 1 })
    move_clock(16h)  // It's 5 p.m. on Monday there, but Tuesday in UTC.
    curry = put_in_flagged(ann, "Curry", admin)
    move_clock(30h + 58m)
    expect time_left(ann, curry) == (1, march(2))
    move_clock(2m)
    expect time_left(ann, curry) == (0, march(2))
  })
}

test "a countdown ends at the office's midnight after the clocks have gone forward" {
  play(() => {
    (ann, admin) = (joined("Ann"), signed_in("admin"))
    set_settings(admin, Settings { time_zone: "America/New_York", rescue_days: 1 })
    skip_days(11)  // It's Friday, and the clocks change on Sunday, March 14.
    curry = put_in_flagged(ann, "Curry", admin)
    move_clock(24h * 3 + 18h + 58m)  // Monday ends at 04:00 UTC, an hour sooner than Friday did.
    expect not is_listed(admin, curry)
    move_clock(2m)
    expect is_listed(admin, curry)
  })
}

test "reopening a closed day that's still ahead brings the last day forward, but takes no working day" {
  play(() => {
    (ann, admin) = (joined("Ann"), signed_in("admin"))
    admin.send(Server.days.set_closed(march(4), true))
    curry = put_in_flagged(ann, "Curry", admin)
    skip_days(2)
    expect time_left(ann, curry) == (2, march(5))
    admin.send(Server.days.set_closed(march(4), false))
    expect time_left(ann, curry) == (2, march(4))
  })
}

test "a time zone to the west doesn't move the day of a flag" {
  play(() => {
    (ann, admin) = (joined("Ann"), signed_in("admin"))
    move_clock(16h)  // It's 01:00 UTC on Tuesday, but still Monday in Los Angeles.
    curry = put_in_flagged(ann, "Curry", admin)
    expect card_of(ann, curry).countdown?.last_day == march(5)

    move_clock(24h * 3 + 16h)  // It's 9 a.m. on Friday there.
    set_settings(admin, Settings { time_zone: "America/Los_Angeles" })
    restart()
    expect not is_listed(admin, curry)
    expect card_of(ann, curry).countdown?.last_day == march(5)
    move_clock(14h + 58m)  // Friday is over in UTC, but has two minutes to go there.
    expect not is_listed(admin, curry) and time_left(ann, curry) == (1, march(5))
    move_clock(2m)
    expect is_listed(admin, curry)
  })
}

test "a time zone to the east doesn't cut a countdown's last day short" {
  play(() => {
    (ann, admin) = (joined("Ann"), signed_in("admin"))
    curry = put_in_flagged(ann, "Curry", admin)
    move_clock(24h * 3 + 3h)  // It's noon UTC on Thursday, but already Friday in Auckland.
    set_settings(admin, Settings { time_zone: "Pacific/Auckland" })
    expect not is_listed(admin, curry)
    move_clock(11h + 58m)
    expect not is_listed(admin, curry) and time_left(ann, curry) == (1, march(4))
    move_clock(2m)
    expect is_listed(admin, curry)
  })
}

test "neither a new setting nor taking it out and putting it back changes a countdown" {
  play(() => {
    (ann, admin) = (joined("Ann"), signed_in("admin"))
    curry = put_in_flagged(ann, "Curry", admin)
    skip_days(2)
    set_settings(admin, Settings { rescue_days: 1 })
    ann.send(taking_out(curry, "Curry"))
    ann.send(Server.containers.put_back(curry))
    expect time_left(ann, curry) == (2, march(4))
  })
}

test "a new label leaves a flag as it was, and the reminder has the new name" {
  play(() => {
    Office { ann, bo, .. } = new_office()
    curry = put_in_flagged(ann, "Curry", bo)
    skip_days(2)
    wait(1m)  // This morning's mail has gone.
    change = calls.Edit.of(Label { food: "Curry" }, Label { food: "Dal", shelf: :door })
    _ = ann.send(Server.containers.relabel(curry, change))
    expect time_left(bo, curry) == (2, march(4))

    mails = mail_in_next(24h)
    expect in_brief(mails) == ["ann - Dal is safe through Thursday, March 4."]
    expect mails[0].subject == "Your food in the office fridge needs rescuing"
    bo.send(Server.flags.take_back(curry))
  })
}

test "a renewal clears the flag for a week, and there's only one" {
  play(() => {
    (ann, bo) = (joined("Ann"), joined("Bo"))
    curry = put_in(ann, "Curry")
    renewing = Server.flags.renew(curry)
    expect ann.send(renewing) fails e and e.message.contains("isn't flagged")
    flag_as_old(bo, curry)
    expect bo.send(renewing) fails e and e.kind is :forbidden
    ann.send(renewing)
    expect card_of(bo, curry).countdown is none

    skip_days(7)
    expect flag_as_old(bo, curry) fails e and e.message.contains("until after March 8")
    skip_days(1)
    flag_as_old(bo, curry)
    expect card_of(bo, curry).countdown?.last_day == march(12)
    expect ann.send(renewing) fails e and e.message.contains("already renewed that once")
  })
}

test "only whoever raised a flag can take it back, and never from their own food" {
  play(() => {
    (ann, bo, admin) = (joined("Ann"), joined("Bo"), signed_in("admin"))
    curry = put_in_flagged(ann, "Curry", bo)
    taking_back = Server.flags.take_back(curry)
    expect ann.send(taking_back) fails e and e.kind is :forbidden
    expect admin.send(taking_back) fails e and e.kind is :forbidden
    bo.send(taking_back)
    expect card_of(ann, curry).countdown is none

    flag_as_old(ann, curry)
    expect ann.send(taking_back) fails e and e.kind is :forbidden
    expect bo.send(taking_back) fails e and e.kind is :forbidden
  })
}

test "a flag that follows one that was taken back is its own flagger's, and starts afresh" {
  play(() => {
    Office { ann, bo, cy, .. } = new_office()
    curry = put_in_flagged(ann, "Curry", bo)
    skip_days(3)
    bo.send(Server.flags.take_back(curry))
    flag_as_old(cy, curry)
    expect time_left(bo, curry) == (3, march(9))
    expect bo.send(Server.flags.take_back(curry)) fails e and e.kind is :forbidden
    ann.send(Server.flags.renew(curry))
  })
}

test "a flag is refused from a visitor, or from a screen that's out of date" {
  play(() => {
    (ann, bo) = (joined("Ann"), joined("Bo"))
    curry = put_in(ann, "Curry")
    flagging = Server.flags.raise(seen(curry, "Curry"))
    expect anonymous().send(flagging) fails e and e.kind is :signed_out
    expect bo.send(Server.flags.raise(seen(curry, "Old stew"))) fails e
      and e.code == "changed_elsewhere"
    ann.send(taking_out(curry, "Curry"))
    expect bo.send(flagging) fails e and e.message == "That has already been taken out."
  })
}

test "when three people flag a container at once, just one flag is raised" {
  play(() => {
    curry = put_in(joined("Ann"), "Curry")
    flaggers = ["Bo", "Cy", "Di"].map(joined)
    simulate(only: [], () => {
      flagging = Server.flags.raise(seen(curry, "Curry"))
      statuses = send_at_once(flaggers.map(flagger => (copy flagger, copy flagging)))
      expect statuses.count(status => status == 200) == 1
      for i, flagger in flaggers {
        expect flagger.send(Server.flags.mine()).has(curry) == (statuses[i] == 200)
      }
    })
  })
}

// ## Through the page

test "a colleague flags a container, sees when it's safe through, and takes the flag back"
    with test_tabs {
  play(() => {
    ann = joined("Ann")
    _ = put_in(ann, "Curry")
    go_away(ann, 1, 3)
    tab = joined("Bo").open_tab("/")
    tab.click(css(".food", text: "Curry"))
    expect not tab.is_visible("Take out Curry")
    tab.set_network(each(:ok, :lost_reply(1)))
    tab.click("Flag as old")
    wait(45s)
    expect tab.is_visible("Paused while its owner is away. Safe through Mon, Mar 8.")
    expect not tab.has_text(css("body"), "already flagged")
    tab.click("Take back my flag")
    expect tab.is_visible("Not flagged.") and tab.count(css(".badge")) == 0
  })
}

test "the fridge marks what's flagged, and lists it with the most urgent first" with test_tabs {
  play(() => {
    (ann, bo) = (joined("Ann"), joined("Bo"))
    go_away(ann, 2, 3)
    _ = (put_in_flagged(ann, "Curry", bo), put_in(ann, "Milk"), put_in_flagged(bo, "Soup", ann))
    skip_days(4)
    tab = bo.open_tab("/")
    expect tab.texts(css(".tile .food, .tile .badge"))
      == ["Curry", "2 days left", "Milk", "Soup", "Time's up"]
    expect tab.texts(css(".flagged-row strong, .flagged-row small, .flagged-row .badge"))
      == ["Soup", "You", "Time's up", "Curry", "Ann", "2 days left"]
  })
}

test "an owner is alerted to a flag at once, and renews the container" with test_tabs {
  play(() => {
    (ann, bo) = (joined("Ann"), joined("Bo"))
    tab = ann.open_tab("/")
    curry = put_in_flagged(ann, "Curry", bo)
    _ = put_in_flagged(bo, "Soup", ann)
    expect becomes_true(15s, () => tab.is_visible("Soup"))
    expect tab.has_text(css(".alert"), "Your Curry has been flagged as old.")
    expect tab.texts(css("nav .badge")) == ["1"]

    tab.click("See how long you have")
    tab.click("Renew Curry")
    tab.set_network(each(:ok, :lost_reply(1)))
    tab.click("Renew it")
    wait(45s)
    expect tab.is_visible("Renewed. It can't be flagged until after Mon, Mar 8.")
    expect tab.count(css(".badge")) == 0 and not tab.has_text(css("body"), "already")

    skip_days(8)
    flag_as_old(bo, curry)
    expect becomes_true(15s, () => tab.has_text(css("body"), "You've renewed this once already."))
    expect tab.is_visible("Take out Curry") and not tab.is_visible("Renew Curry")
    tab.click("Fridge")
    expect tab.address() == "/"
  })
}

test "an owner sees day by day which days count" with test_tabs {
  play(() => {
    (ann, admin) = (joined("Ann"), signed_in("admin"))
    set_settings(admin, Settings { rescue_days: 4 })
    admin.send(Server.days.set_closed(march(4), true))
    go_away(ann, 9, 16)
    skip_days(1)
    _ = put_in_flagged(ann, "Curry", admin)
    skip_days(4)

    tab = ann.open_tab("/mine")
    expect tab.texts(css(".day-strip strong"))
      == ["Flagged", "Day 1", "Closed", "Day 2", "Weekend", "Day 3", "Away", "Day 4"]
    expect tab.texts(css(".day-strip small"))
      == ["Tue 2", "Wed 3", "Thu 4", "Fri 5", "Mar 6 – Mar 7", "Mon 8", "Mar 9 – Mar 16", "Wed 17"]
    expect tab.texts(css(".counts.over strong")) == ["Day 1", "Day 2"]
    expect tab.texts(css("li[aria-current] strong")) == ["Weekend"]
    expect tab.is_visible("2 days left")
      and tab.is_visible("Paused for the weekend. Safe through Wed, Mar 17.")
  })
}

test "a page that's left open follows the countdown past midnight" with test_tabs {
  play(() => {
    ann = joined("Ann")
    _ = put_in_flagged(ann, "Curry", joined("Bo"))
    move_clock(24h * 3 + 14h + 57m)
    tab = ann.open_tab("/mine")
    wait(2m)
    expect tab.is_visible("1 day left")
    wait(90s)
    expect tab.is_visible("Its last day was Thu, Mar 4, so it can be thrown out.")
  })
}

test "a tub that's refilled a week later doesn't come back with its old countdown" with test_tabs {
  play(() => {
    ann = joined("Ann")
    curry = put_in_flagged(ann, "Curry", joined("Bo"))
    ann.send(taking_out(curry, "Curry"))
    skip_days(7)
    expect ann.send(Server.containers.put_back(curry)) fails e and e.message.contains("too late")
    tab = ann.open_tab("/mine")
    expect not tab.is_visible("Undo Curry")
    tab.click("Add Curry again")
    expect tab.texts(css(".safe h3")) == ["Curry"] and tab.is_visible("Put in today")
  })
}

test "Add again and Undo can't put one tub on both of the cleaner's lists" with test_tabs {
  play(() => {
    (ann, bo) = (joined("Ann"), joined("Bo"))
    _ = put_in_flagged(ann, "Curry", bo)
    skip_days(4)
    tab = ann.open_tab("/mine")
    for button in ["Take out Curry", "Add Curry again", "Undo Curry"] {
      if tab.is_visible(button) { tab.click(button) }
    }

    expect bo.open_tab("/clean").texts(css("h2")) == ["1 to throw out", "0 to leave alone"]
  })
}

type HoursLater = Int where 0 <= it <= 48

test "an owner's history always offers just one way to bring a container back" (
  is_thrown_out: Bool,
  hours: HoursLater,
) with test_tabs {
  set_time_limit(120s)
  play(() => {
    ann = joined("Ann")
    curry = put_in_flagged(ann, "Curry", ann)
    skip_days(4)
    list = ann.send(Server.cleanouts.open())
    ann.send(
      if is_thrown_out { throwing_out(list, curry, "Curry") } else { taking_out(curry, "Curry") }
    )
    move_clock(1h * hours)

    tab = ann.open_tab("/mine")
    expect tab.texts(css(".gone button")) == [if 9 + hours < 24 { "Undo" } else { "Add again" }]
    tab.click(css(".gone button"))
    expect ann.send(Server.containers.in_fridge()).size == 1
  })
}

test "an owner is told why a countdown is paused, and a long weekend shows as one break"
    with test_tabs {
  play(() => {
    (ann, admin) = (joined("Ann"), signed_in("admin"))
    admin.send(Server.days.set_closed(march(9), true))
    go_away(ann, 8, 8)
    skip_days(4)
    _ = put_in_flagged(ann, "Curry", admin)
    skip_days(3)
    tab = ann.open_tab("/mine")
    expect tab.texts(css(".day-strip strong")) == ["Flagged", "Away", "Day 1", "Day 2", "Day 3"]
    expect tab.is_visible("Paused while you're away. Safe through Fri, Mar 12.")
    skip_days(1)
    tab.visit("/")
    tab.click(css(".flagged-row"))
    expect tab.is_visible("Paused while the office is closed. Safe through Fri, Mar 12.")
    expect tab.is_visible("You put it in 4 days ago")
  })
}

// Ann's tab, with a note half typed into her curry's label.
fn typing_a_note(ann: TestClient, screen: Str) -> BrowserTab {
  tab = ann.open_tab(screen)
  if screen == "/" { tab.click(css(".food", text: "Curry")) }
  tab.click("Edit Curry")
  tab.type("Note (optional)", "Made today")
  tab
}

test "a flag doesn't close the label that its owner is editing" with test_tabs {
  play(() => {
    ann = joined("Ann")
    curry = put_in(ann, "Curry")
    tab = typing_a_note(ann, "/mine")
    flag_as_old(joined("Bo"), curry)
    wait(15s)
    expect tab.count(css("dialog")) == 1 and tab.value("Note (optional)") == "Made today"
  })
}

type Meanwhile = flagged | taken_back | renewed | another_added | day_ends

test "an owner can finish editing a label, whatever happens to its flag meanwhile" with test_tabs {
  set_time_limit(120s)
  play(() => {
    (ann, bo) = (joined("Ann"), joined("Bo"))
    curry = put_in(ann, "Curry")
    if each(false, true) { flag_as_old(bo, curry) }
    tab = typing_a_note(ann, each("/", "/mine"))

    // Some of these are refused, as when there's no flag to take back.
    match each(Meanwhile.all) {
      :flagged => _ = bo.post_call(Server.flags.raise(seen(curry, "Curry")))
      :taken_back => _ = bo.post_call(Server.flags.take_back(curry))
      :renewed => _ = ann.post_call(Server.flags.renew(curry))
      :another_added => _ = put_in_flagged(ann, "Jam", bo)
      :day_ends => skip_days(1)
    }

    wait(15s)
    tab.click("Save")
    expect card_of(ann, curry).label.note == "Made today"
  })
}
