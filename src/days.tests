import test_tabs { css }
import server/scenarios { move_clock }
import ./helpers {
  card_of, days_that_are, go_away, joined, march, put_in_flagged, restart, set_settings, signed_in,
}
import ./main { play }
import ./office { Settings }

with scenarios

test "days away are marked and cleared for one person, and closed days for everyone" {
  play(() => {
    (ann, bo) = (joined("Ann"), joined("Bo"))
    go_away(ann, 4, 9)
    ann.send(Server.days.set_away(march(5), false))
    signed_in("admin").send(Server.days.set_closed(march(26), true))
    expect days_that_are(:away, ann) == [4, 8, 9] and days_that_are(:away, bo) == []
    expect days_that_are(:closed, bo) == [26]
    expect bo.send(Server.days.set_closed(march(26), false)) fails e and e.kind is :forbidden
  })
}

test "a stretch is refused if it's backwards, too far off or all weekend" {
  play(() => {
    ann = joined("Ann")
    expect go_away(ann, 9, 4) fails e and e.message == "The last day can't be before the first."
    expect go_away(ann, -60, 1) fails e and e.message.contains("60 days ago")
    expect go_away(ann, 1, 368) fails e and e.message.contains("a year from now")
    expect ann.send(Server.days.set_away(march(368), true)) fails e and e.kind is :invalid
    expect go_away(ann, 6, 7) fails e and e.message.contains("no such weekday")
    go_away(ann, -59, 367)
  })
}

test "a closed day can be reopened only until it begins, by the office's clocks" {
  play(() => {
    admin = signed_in("admin")
    set_settings(admin, Settings { time_zone: "Asia/Tokyo" })
    for day in [2, 3] { admin.send(Server.days.set_closed(march(day), true)) }
    move_clock(7h)  // It's now 1 a.m. on March 2 in Tokyo, but still March 1 in UTC.
    expect admin.send(Server.days.set_closed(march(2), false)) fails e
      and e.message.contains("has begun")
    admin.send(Server.days.set_closed(march(3), false))
    expect days_that_are(:closed, admin) == [2]
  })
}

test "a closed day that has begun can't be reopened from a time zone where it hasn't" {
  play(() => {
    (ann, admin) = (joined("Ann"), signed_in("admin"))
    tokyo = Settings { time_zone: "Asia/Tokyo", rescue_days: 1 }
    set_settings(admin, tokyo)
    admin.send(Server.days.set_closed(march(2), true))
    curry = put_in_flagged(ann, "Curry", admin)
    move_clock(25h)  // It's 7 p.m. on the closed day in Tokyo, but still March 1 in Pago Pago.
    set_settings(admin, Settings { ..tokyo, time_zone: "Pacific/Pago_Pago" })
    restart()
    reply = admin.post_call(Server.days.set_closed(march(2), false))
    set_settings(admin, tokyo)
    move_clock(6h)
    expect card_of(ann, curry).countdown?.days_left == 1
    expect reply.contains("has begun")
  })
}

// ## Through the page

test "a colleague marks every Friday, changes single days, and clears a stretch" with test_tabs {
  play(() => {
    tab = joined("Ann").open_tab("/away")
    expect tab.texts(css(".day[aria-current] span")) == ["1"]
    tab.type("First day", "2027-03-01")
    tab.type("Last day", "2027-04-09")
    tab.type("Which days", "5")
    tab.click("Mark as away")
    expect tab.is_visible("6 days marked as away.")
    tab.click("Tuesday, March 2, 2027")
    tab.click("Friday, March 12, 2027")
    expect tab.texts(css(".day-away span")) == ["2", "5", "19", "26"]

    tab.click("Next month")
    expect tab.texts(css(".day-away span")) == ["2", "9"]
    expect tab.attribute("Thursday, April 1, 2027", "style")?.contains("grid-column-start: 4")
      == true
    tab.type("First day", "2027-04-05")
    tab.type("Last day", "2027-04-30")
    tab.click("Clear these days")
    expect tab.texts(css(".day-away span")) == ["2"]
  })
}

test "a day that staff close shows on everyone's calendar" with test_tabs {
  play(() => {
    office = signed_in("admin").open_tab("/office")
    office.click("Friday, March 26, 2027")
    office.click("Monday, March 1, 2027")
    office.click("Mark as closed")
    tab = joined("Ann").open_tab("/away")
    expect tab.texts(css(".day-closed span")) == ["1", "26"]
    expect not tab.is_disabled("Friday, March 26, 2027")
      and tab.is_disabled("Saturday, March 27, 2027")
  })
}

test "a closed day in someone's vacation doesn't count against them if it's reopened"
    with test_tabs {
  play(() => {
    (ann, admin) = (joined("Ann"), signed_in("admin"))
    set_settings(admin, Settings { rescue_days: 1 })
    admin.send(Server.days.set_closed(march(3), true))
    tab = ann.open_tab("/away")
    for day in ["Tuesday, March 2, 2027", "Wednesday, March 3, 2027", "Thursday, March 4, 2027"] {
      if not tab.is_disabled(day) { tab.click(day) }
    }

    curry = put_in_flagged(ann, "Curry", admin)
    admin.send(Server.days.set_closed(march(3), false))
    move_clock(72h)
    expect card_of(ann, curry).countdown?.days_left == 1
  })
}

test "a colleague can see and change whether they're away on any weekday" with test_tabs {
  play(() => {
    admin = signed_in("admin")
    move_clock(48h)
    (day, is_closed, was_away) = (each(2, 3, 4), each(false, true), each(false, true))
    if is_closed { admin.send(Server.days.set_closed(march(day), true)) }
    admin.send(Server.days.set_away(march(day), was_away))

    tab = admin.open_tab("/away")
    expect tab.count(css(".day-away[aria-pressed=true]")) == Int(was_away)
    tab.click(css(".day span", text: "{day}"))
    expect tab.count(css(".day-away[aria-pressed=true]")) == Int(not was_away)
    expect admin.send(Server.days.mine()).calendar.away.has(march(day)) != was_away
  })
}
