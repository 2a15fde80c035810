import test_tabs { css, open_tab }
import server/scenarios { TestClient, anonymous, becomes_true, wait }
import ../share/labels { Label }
import ./account
import ./flags
import ./helpers {
  as_seen_by, flag_as_old, foods_in_fridge, go_away, join_by_form, joined, offer,
  open_and_throw_out, put_in, put_in_flagged, restart, send_at_once, signed_in, skip_days,
  taking_out, throwing_out,
}
import ./main { play }
import ./reports

with scenarios

// It's Friday, and the countdown on Ann's curry, which Bo flagged, has just run out. Cy has opened
// a list.
data Friday { ann: TestClient, bo: TestClient, cy: TestClient, curry: Text, list: Text }

fn friday() -> Friday {
  (ann, bo, cy) = (joined("Ann"), joined("Bo"), joined("Cy"))
  curry = put_in_flagged(ann, "Curry", bo)
  skip_days(4)
  list = cy.send(Server.cleanouts.open())
  Friday { ann, bo, cy, curry, list }
}

test "only food whose countdown has run out can be thrown out, even by an admin" {
  play(() => {
    (ann, admin) = (joined("Ann"), signed_in("admin"))
    (curry, milk) = (put_in_flagged(ann, "Curry", admin), put_in(ann, "Milk"))
    skip_days(3)
    early = admin.send(Server.cleanouts.open())
    expect admin.send(throwing_out(early, curry, "Curry")) fails e
      and e.message.contains("still has time")
    skip_days(1)
    expect admin.send(throwing_out(early, curry, "Curry")) fails e
      and e.message.contains("wasn't on your list")

    list = admin.send(Server.cleanouts.open())
    expect admin.send(throwing_out(list, milk, "Milk")) fails e
      and e.message.contains("still has time")
    admin.send(throwing_out(list, curry, "Curry"))
    expect foods_in_fridge(ann) == ["Milk"]
  })
}

test "a renewed container can't be thrown out from an older list, even when it's due again" {
  play(() => {
    Friday { ann, bo, cy, curry, list } = friday()
    ann.send(Server.flags.renew(curry))
    expect cy.send(throwing_out(list, curry, "Curry")) fails e
      and e.message.contains("renewed it after")

    restart()
    skip_days(10)
    flag_as_old(bo, curry)
    skip_days(4)
    expect cy.send(throwing_out(list, curry, "Curry")) fails e
      and e.message.contains("renewed it after")

    new_list = cy.send(Server.cleanouts.open())
    expect cy.send(throwing_out(list, curry, "Curry")) fails e
      and e.message.contains("no longer open")
    cy.send(Server.cleanouts.finish(list))
    cy.send(throwing_out(new_list, curry, "Curry"))
  })
}

test "a listed container is spared by a day away, a flag that's taken back, or being taken out" {
  play(() => {
    Friday { ann, bo, cy, curry, list } = friday()
    rescue = each(1, 2, 3)
    match rescue {
      1 => go_away(ann, 4, 4)
      2 => bo.send(Server.flags.take_back(curry))
      else => ann.send(taking_out(curry, "Curry"))
    }

    reason = if rescue == 3 { "already been taken out" } else { "given more time" }
    expect cy.send(throwing_out(list, curry, "Curry")) fails e and e.message.contains(reason)
    expect cy.send(Server.cleanouts.lists())?.throw_out.size == 0
  })
}

test "a list works only for its own cleaner, until she finishes" {
  play(() => {
    Friday { bo, cy, curry, list, .. } = friday()
    expect anonymous().send(throwing_out(list, curry, "Curry")) fails e and e.kind is :signed_out
    expect bo.send(throwing_out(list, curry, "Curry")) fails e
      and e.message.contains("no longer open")
    bo.send(Server.cleanouts.finish(list))
    expect cy.send(Server.cleanouts.lists()) is not none
      and bo.send(Server.cleanouts.lists()) is none
    cy.send(Server.cleanouts.finish(list))
    expect cy.send(throwing_out(list, curry, "Curry")) fails e
      and e.message.contains("no longer open")
  })
}

test "when an owner renews as two cleaners throw out, exactly one of the three succeeds" {
  play(() => {
    Friday { ann, bo, cy, curry, list } = friday()
    attempts = [
      (copy ann, Server.flags.renew(curry)),
      (copy bo, throwing_out(bo.send(Server.cleanouts.open()), curry, "Curry")),
      (copy cy, throwing_out(list, curry, "Curry")),
    ]
    simulate(only: [], () => {
      statuses = send_at_once(attempts)
      expect statuses.sorted() == [200, 400, 400]
      expect foods_in_fridge(ann).has("Curry") == (statuses[0] == 200)
    })
  })
}

test "a cleaner has to look again at a container that was moved since she saw it" {
  play(() => {
    Friday { ann, cy, curry, list, .. } = friday()
    moving = calls.Edit.of(Label { food: "Curry" }, Label { food: "Curry", shelf: :door })
    _ = ann.send(Server.containers.relabel(curry, moving))
    expect cy.send(throwing_out(list, curry, "Curry")) fails e and e.code == "changed_elsewhere"
    cy.send(Server.cleanouts.throw_out(list, as_seen_by(cy, curry)))
  })
}

test "what another cleaner threw out leaves her list, and isn't hers to undo" {
  play(() => {
    Friday { bo, cy, curry, .. } = friday()
    open_and_throw_out(bo, curry, "Curry")
    expect cy.send(Server.cleanouts.lists())?.throw_out.size == 0
    expect cy.send(Server.containers.put_back(curry)) fails e and e.kind is :forbidden
  })
}

// ## Through the page

test "the example in README.md runs as it's shown" with test_tabs {
  play(() => {
    (ann, bo) = (open_tab("/"), open_tab("/", browser: "private"))
    join_by_form(ann, "Ann")
    for food in ["Curry", "Milk"] {
      ann.click("Add a container")
      ann.type("What's in it", food)
      ann.click("Put it in")
    }

    join_by_form(bo, "Bo")
    bo.click(css(".food", text: "Curry"))
    bo.click("Flag as old")
    expect bo.has_text(css("dialog"), "3 days left") and bo.is_visible("Safe through Thu, Mar 4.")
    bo.click("Close")
    bo.click("Cleanout")
    bo.click("Open my list")
    expect bo.count(css(".throw-out h3")) == 0
    expect bo.texts(css(".leave-alone h3")) == ["Curry", "Milk"]

    skip_days(4)
    bo.click("Open a new list")
    expect bo.texts(css(".throw-out h3")) == ["Curry"] and bo.is_visible("Ann had until Thu, Mar 4")
    expect bo.texts(css(".leave-alone h3")) == ["Milk"]
  })
}

test "a cleaner gets two lists in shelf order, and the owner sees what was thrown out"
    with test_tabs {
  play(() => {
    (ann, bo) = (joined("Ann"), joined("Bo"))
    go_away(bo, 2, 3)
    _ = (put_in_flagged(ann, "Curry", bo), put_in_flagged(bo, "Soup", ann), put_in(ann, "Milk"))
    flag_as_old(bo, ann.send(Server.containers.add(Label { food: "Jam", shelf: :top })))
    skip_days(4)

    tab = joined("Cy").open_tab("/clean")
    expect tab.texts(css("h2")) == ["2 to throw out", "2 to leave alone"]
    tab.click("Open my list")
    expect tab.texts(css(".throw-out h3")) == ["Jam", "Curry"]
    expect tab.texts(css(".leave-alone h3, .leave-alone .badge")) == ["Soup", "2 days left", "Milk"]
    expect tab.count(css("p", text: "Ann had until Thu, Mar 4")) == 2

    tab.click("Throw out Jam")
    tab.set_network(each(:ok, :lost_reply(1)))
    tab.click("Throw out Curry")
    wait(45s)
    expect tab.is_visible("2 of 2 done") and not tab.has_text(css("body"), "already")
    tab.click("Undo Jam")
    expect tab.texts(css(".done h3")) == ["Curry"]
    tab.click("Finish")
    expect tab.is_visible("Thanks for cleaning! You threw out 1 container.")
    expect tab.texts(css("h2")) == ["1 to throw out", "2 to leave alone"]

    history = ann.open_tab("/mine")
    expect history.texts(css(".gone h3, .gone .danger")) == ["Curry", "Thrown out on Fri, Mar 5"]
  })
}

test "a cleaner whose press is overtaken by a renewal is told to leave the container"
    with test_tabs {
  play(() => {
    Friday { ann, cy, curry, .. } = friday()
    tab = cy.open_tab("/clean")
    tab.set_network(:late_request(2s))
    tab.click("Throw out Curry")
    ann.send(Server.flags.renew(curry))
    expect becomes_true(
      15s,
      () => tab.has_text(css("body"), "Its owner renewed it after you opened your list."),
    )
    expect becomes_true(15s, () => tab.has_text(css("body"), "Curry has been rescued"))
    expect tab.texts(css(".leave-alone h3, .leave-alone .badge"))
      == ["Curry", "Renewed since you began"]
    expect tab.count(css(".throw-out h3")) == 0
  })
}

test "a list that's left open doesn't grow, and says that it's old" with test_tabs {
  play(() => {
    Friday { ann, bo, cy, .. } = friday()
    _ = put_in_flagged(bo, "Soup", ann)
    skip_days(7)
    tab = cy.open_tab("/clean")
    expect tab.has_text(css("main"), "from an earlier day")
    expect tab.texts(css(".leave-alone h3, .leave-alone .badge")) == ["Soup", "For the next list"]
    tab.click("Open a new list")
    expect tab.texts(css(".throw-out h3")) == ["Curry", "Soup"]
    expect not tab.has_text(css("main"), "from an earlier day")
  })
}

test "a list that's left open stops offering Undo once it's too late" with test_tabs {
  play(() => {
    Friday { cy, .. } = friday()
    tab = cy.open_tab("/clean")
    tab.click("Throw out Curry")
    expect tab.is_visible("Undo Curry")
    skip_days(1)
    tab.reload()
    expect tab.is_visible("1 of 1 done")
    expect not tab.is_visible("Undo Curry")
  })
}

test "every screen fits a phone, even with the longest labels" with test_tabs {
  set_time_limit(120s)
  play(() => {
    ann = joined("Ann")
    _ = ann.send(Server.account.rename(calls.Edit.of("Ann", "W".repeat(100))))
    flag_as_old(ann, ann.send(Server.containers.add(Label {
      food: "W".repeat(40),
      note: "W".repeat(120),
    })))

    offer(ann, ann.send(Server.containers.in_fridge())[0].id)
    offer(ann, put_in(ann, "W".repeat(40)))
    _ = ann.send(Server.reports.add(Label { food: "W".repeat(40), note: "W".repeat(120) }))
    skip_days(4)
    _ = ann.send(Server.cleanouts.open())
    tab = ann.open_tab("/")
    tab.resize(360, 740)
    for screen in ["/", "/mine", "/away", "/clean"] {
      tab.visit(screen)
      expect not tab.overflows_horizontally(css("html"))
    }
  })
}
