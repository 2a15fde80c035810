import test_tabs { css }
import server/scenarios { anonymous, move_clock, wait }
import ./answers
import ./cleanouts
import ./flags
import ./helpers {
  Office, card_of, disable, flag_as_old, foods_in_fridge, go_away, history, joined, left_alone,
  march, new_office, open_and_throw_out, put_in, report, send_at_once, set_settings, signed_in,
  skip_days, taking_out, throwing_out, time_left,
}
import ./main { play }
import ./office { Settings }
import ./people

with scenarios

test "a report waits for those who were there, and then only its cleaner can undo throwing it out" {
  play(() => {
    Office { ann, bo, cy, admin } = new_office()
    pasta = report(bo, "Pasta")
    expect card_of(ann, pasta).owner is none and time_left(ann, pasta) == (3, march(4))

    skip_days(1)
    di = joined("di")
    go_away(di, 3, 26)
    expect time_left(di, pasta) == (3, march(4)) and di.send(Server.answers.questions()).is_empty()

    skip_days(2)
    expect open_and_throw_out(cy, pasta, "Pasta") fails e and e.message.contains("still has time")
    expect left_alone(cy) == [pasta]

    skip_days(1)
    open_and_throw_out(cy, pasta, "Pasta")
    for other in [copy bo, copy admin] {
      expect other.send(Server.containers.put_back(pasta)) fails e and e.kind is :forbidden
    }

    cy.send(Server.containers.put_back(pasta))
    expect time_left(ann, pasta) == (0, march(4))
    open_and_throw_out(cy, pasta, "Pasta")
    skip_days(1)
    expect cy.send(Server.containers.put_back(pasta)) fails e and e.message.contains("too late")
    expect [ann, bo, cy, admin].all(person => person.send(Server.containers.my_gone()).is_empty())
  })
}

test "nobody can edit, renew, flag, unflag or take out what's unclaimed" {
  play(() => {
    Office { bo, admin, .. } = new_office()
    pasta = report(bo, "Pasta")
    change = calls.Edit.of(Label { food: "Pasta" }, Label { food: "Mold" })
    for person in [bo, admin] {
      expect person.send(Server.containers.relabel(pasta, change)) fails e and e.kind is :forbidden
      expect person.send(Server.flags.renew(pasta)) fails e and e.kind is :forbidden
      expect person.send(Server.flags.take_back(pasta)) fails e and e.kind is :forbidden
      expect person.send(taking_out(pasta, "Pasta")) fails e and e.kind is :forbidden
      expect flag_as_old(person, pasta) fails e and e.message.contains("already flagged")
    }
  })
}

test "a visitor can't report anything" {
  play(() => {
    expect report(anonymous(), "Pasta") fails e and e.kind is :signed_out
    expect foods_in_fridge(signed_in("admin")).is_empty()
  })
}

test "a report waits for someone who is disabled, just if their pause isn't over" {
  play(() => {
    Office { ann, bo, admin, .. } = new_office()
    (day, last_day) = each((1, 17), (14, 30), (15, 18))
    if day > 1 { go_away(ann, 16, 26) }
    disable(admin, "ann")
    skip_days(day - 1)
    expect time_left(bo, report(bo, "Pasta")) == (3, march(last_day))
  })
}

test "a report waits for someone whose pause is still to begin, unless their switch is on" {
  play(() => {
    Office { ann, bo, cy, admin } = new_office()
    has_switch_on = each(false, true)
    ann.send(Server.answers.set_long_leave(has_switch_on))
    move_clock(16h)  // It's Tuesday in UTC, but still Monday in Los Angeles.
    disable(admin, "ann")
    set_settings(admin, Settings { time_zone: "America/Los_Angeles" })
    pasta = report(bo, "Pasta")
    expected = (3, march(if has_switch_on { 4 } else { 18 }))
    expect time_left(bo, pasta) == expected
    for other in [copy bo, cy, admin] { other.send(Server.answers.say_not_mine(pasta)) }
    expect time_left(bo, pasta) == expected
  })
}

test "a report doesn't wait for someone who had only been invited" {
  play(() => {
    admin = signed_in("admin")
    admin.send(Server.people.invite("di", "di@example.com", :member))
    pasta = report(admin, "Pasta")
    disable(admin, "di")
    expect time_left(admin, pasta) == (3, march(4))

    // Her pause covers this one.
    expect time_left(admin, report(admin, "Soup")) == (3, march(17))
  })
}

// ## Withdrawing

test "only its reporter can withdraw a report, and it then leaves the fridge and every list" {
  play(() => {
    Office { ann, bo, cy, admin } = new_office()
    pasta = report(bo, "Pasta")
    _ = ann.send(Server.cleanouts.open())
    skip_days(4)
    list = cy.send(Server.cleanouts.open())
    for other in [copy ann, admin] {
      expect other.send(Server.reports.mine()).is_empty()
      expect other.send(Server.reports.withdraw(pasta)) fails e and e.kind is :forbidden
    }

    expect bo.send(Server.reports.mine()) == [pasta]
    bo.send(Server.reports.withdraw(pasta))
    expect foods_in_fridge(ann).is_empty() and bo.send(Server.containers.my_gone()).is_empty()
    expect cy.send(throwing_out(list, pasta, "Pasta")) fails e and e.kind is :not_found
    for cleaner in [ann, cy] {
      lists = cleaner.send(Server.cleanouts.lists()) else panic("it's open")
      expect lists.throw_out.is_empty() and lists.leave_alone.is_empty()
    }
  })
}

test "a report that's thrown out can't be withdrawn, and is forgotten after 30 days" {
  play(() => {
    bo = joined("bo")
    pasta = report(bo, "Pasta")
    skip_days(4)
    open_and_throw_out(bo, pasta, "Pasta")
    for (days, reason) in [(29, "already been thrown out"), (1, "no longer in the fridge")] {
      skip_days(days)
      wait(5s)
      expect signed_in("bo").send(Server.reports.withdraw(pasta)) fails e
        and e.message.contains(reason)
    }
  })
}

// ## Claiming

test "a claim is the one renewal, so the food can't be thrown out from an older list" {
  play(() => {
    Office { ann, bo, cy, admin } = new_office()
    pasta = report(bo, "Pasta")
    skip_days(4)
    from_old_list = throwing_out(cy.send(Server.cleanouts.open()), pasta, "Pasta")
    move_clock(1h)
    ann.send(Server.reports.say_mine(pasta))
    expect cy.send(from_old_list) fails e and e.message.contains("renewed it after")
    expect admin.send(Server.reports.say_mine(pasta)) fails e and e.message.contains("claimed")
    expect bo.send(Server.reports.withdraw(pasta)) fails e and e.message.contains("claimed")
    expect card_of(bo, pasta).owner == "ann" and card_of(bo, pasta).countdown is none
    expect flag_as_old(bo, pasta) fails e and e.message.contains("until after March 12")

    skip_days(10)
    go_away(cy, 16, 26)
    flag_as_old(bo, pasta)
    expect ann.send(Server.flags.renew(pasta)) fails e and e.message.contains("already renewed")
    expect bo.send(Server.reports.withdraw(pasta)) fails e and e.message.contains("claimed")

    skip_days(4)
    expect cy.send(from_old_list) fails e and e.message.contains("renewed it after")
    open_and_throw_out(cy, pasta, "Pasta")
    expect history(ann) == [pasta]
  })
}

test "of two claims, a withdrawal and a throwing out at once, exactly one succeeds" {
  play(() => {
    Office { ann, bo, cy, admin } = new_office()
    pasta = report(bo, "Pasta")
    skip_days(4)
    attempts = [
      (copy ann, Server.reports.say_mine(pasta)),
      (copy admin, Server.reports.say_mine(pasta)),
      (copy bo, Server.reports.withdraw(pasta)),
      (copy cy, throwing_out(cy.send(Server.cleanouts.open()), pasta, "Pasta")),
    ]
    simulate(only: [], () => {
      statuses = send_at_once(attempts)
      refusal = if statuses[2] == 200 { 404 } else { 400 }
      expect statuses.sorted() == [200, refusal, refusal, refusal]
      for i in 0..2 {
        cards = attempts[i].0.send(Server.containers.in_fridge())
        expect cards.any(card => card.is_mine) == (statuses[i] == 200)
      }
    })
  })
}

test "the fridge takes 100 reports, and someone with 500 containers can report but not claim" {
  set_time_limit(120s)
  play(() => {
    (ann, bo) = (joined("ann"), joined("bo"))
    reported = List.filled_by(99, _ => report(ann, "Pasta"))
    for _ in 0..499 { _ = put_in(ann, "Yogurt") }
    reporting = Server.reports.add(Label { food: "Jam" })
    expect send_at_once(List.filled(3, (copy bo, reporting))).sorted() == [200, 400, 400]
    expect report(ann, "Pasta") fails e and e.message.contains("100 unclaimed")

    ann.send(Server.reports.say_mine(reported[0]))
    expect ann.send(Server.reports.say_mine(report(ann, "Pasta"))) fails e
      and e.message.contains("500 containers")

    // Throwing one out makes room too, and that can be undone even once the room has been taken.
    skip_days(4)
    open_and_throw_out(bo, reported[1], "Pasta")
    _ = report(ann, "Pasta")
    bo.send(Server.containers.put_back(reported[1]))
    expect report(ann, "Pasta") fails e and e.message.contains("100 unclaimed")
  })
}

// ## Through the page

test "a container is reported once, from the Fridge or Cleanout screen, and is then withdrawn"
    with test_tabs {
  play(() => {
    (ann, bo) = (joined("ann"), joined("bo"))
    go_away(ann, 1, 3)
    (screen, is_cleaning) = each(("/", false), ("/clean", false), ("/clean", true))
    tab = bo.open_tab(screen)
    if is_cleaning { tab.click("Open my list") }
    tab.click("Report unlisted food")
    tab.type("What's in it", "Pasta")
    tab.type("Where", "door")
    tab.set_network(each(:ok, :lost_reply(1)))
    tab.click("Report it")
    wait(45s)
    expect tab.count(css("dialog")) == 0

    tab.visit("/?search=unknown")
    expect tab.texts(css(".shelf-door .tape span, .tile .badge"))
      == ["Pasta", "Owner unknown", "3 days left"]
    tab.click(css(".food", text: "Pasta"))
    expect tab.is_visible("Owner unknown. Reported today")
      and tab.is_visible("Safe through Mon, Mar 8.")
    tab.click("Withdraw my report")
    expect tab.count(css(".tile, dialog")) == 0
  })
}

test "a colleague can only claim what someone else reported, and it's then theirs" with test_tabs {
  play(() => {
    (ann, bo) = (joined("ann"), joined("bo"))
    _ = report(bo, "Pasta")
    tab = ann.open_tab("/")
    tab.click(css(".food", text: "Pasta"))
    expect tab.texts(css("dialog button:not(.icon)")) == ["That's mine"]
    tab.click("That's mine: Pasta")
    tab.set_network(each(:ok, :lost_reply(1)))
    tab.click("Claim it")
    wait(45s)
    expect tab.is_visible("Renewed. It can't be flagged until after Mon, Mar 8.")
    expect tab.texts(css("dialog button:not(.icon)")) == ["Take out", "Give away", "Edit"]
    expect not tab.has_text(css("body"), "already")
  })
}

test "claimed food's age counts from its report, and its week from the claim" with test_tabs {
  play(() => {
    Office { ann, bo, .. } = new_office()
    pasta = report(bo, "Pasta")
    skip_days(2)
    ann.send(Server.reports.say_mine(pasta))
    tab = ann.open_tab("/mine")
    expect tab.is_visible("Put in 2 days ago")
    expect tab.is_visible("Renewed. It can't be flagged until after Wed, Mar 10.")
  })
}

test "reports are on the cleaner's two lists, like any container" with test_tabs {
  play(() => {
    bo = joined("bo")
    _ = report(bo, "Pasta")
    skip_days(4)
    _ = report(bo, "Soup")
    tab = bo.open_tab("/clean")
    expect tab.texts(css("h2")) == ["1 to throw out", "1 to leave alone"]
    tab.click("Open my list")
    expect tab.has_text(css(".throw-out"), "Owner unknown. They had until Thu, Mar 4")
    expect tab.texts(css(".leave-alone li h3, .leave-alone li p, .leave-alone .badge"))
      == ["Soup", "Blue tub · Middle shelf", "Owner unknown", "3 days left"]
    tab.click("Throw out Pasta")
    expect foods_in_fridge(bo) == ["Soup"]
    tab.click("Undo Pasta")
    expect foods_in_fridge(bo) == ["Pasta", "Soup"]
  })
}
