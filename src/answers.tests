import tasks
import test_tabs { css }
import server/scenarios { TestClient, becomes_true, kill, move_clock, start, wait }
import ./account { joined }
import ./cleanouts { throwing_out }
import ./countdown { march }
import ./days { go_away }
import ./flags { card_of, put_in_flagged, skip_days }
import ./main { play }
import ./people { time_left }
import ./reminders { mails_in_next }
import ./reports { Office, new_office, report, throw_out_pasta }
import ./containers

with scenarios

// Their own last day for each report that they're asked about.
fn last_days(person: TestClient) -> List<Date> {
  person.send(Server.answers.questions()).map(question => question.last_day)
}

test "a report waits for the last of its possible owners, until they say that it isn't theirs" {
  play(() => {
    Office { ann, bo, cy, admin } = new_office()
    go_away(ann, 2, 5)
    go_away(cy, 3, 12)
    pasta = report(bo)
    expect time_left(bo, pasta) == (3, march(16))
    expect last_days(ann) == [march(10)] and last_days(bo) == [march(4)]

    skip_days(3)
    expect time_left(bo, pasta) == (3, march(16))
    expect card_of(bo, pasta).countdown?.today_is == :working
    skip_days(7)
    expect time_left(bo, pasta) == (2, march(16))
    early = admin.send(Server.cleanouts.open())

    move_clock(1h)
    cy.send(Server.answers.say_not_mine(pasta))
    kill()
    start([])
    expect time_left(bo, pasta) == (0, march(10)) and last_days(cy).is_empty()
    expect admin.send(throwing_out(early, pasta, "Pasta")) fails e
      and e.message.contains("wasn't on your list")
    throw_out_pasta(admin, pasta)
    expect last_days(ann).is_empty()

    admin.send(Server.containers.put_back(pasta))
    expect time_left(bo, pasta) == (0, march(10))
    expect last_days(cy).is_empty() and last_days(ann) == [march(10)]
  })
}

test "when everyone has answered, it waits as for someone who is never away, and can be claimed" {
  play(() => {
    Office { ann, bo, cy, admin } = new_office()
    pasta = report(bo)
    for person in [copy ann, copy bo, cy, copy admin] {
      person.send(Server.answers.say_not_mine(pasta))
    }

    admin.send(Server.days.set_closed(march(3), true))
    expect time_left(bo, pasta) == (3, march(5))
    for _ in 2..=8 { expect mails_in_next(24h) == 0 }
    ann.send(Server.reports.say_mine(pasta))
    expect card_of(ann, pasta).is_mine
    expect bo.send(Server.answers.say_not_mine(pasta)) fails e and e.message.contains("claimed")
  })
}

test "an answer is about one report, and a repeat or a newcomer's changes nothing" {
  play(() => {
    (ann, bo) = (joined("ann"), joined("bo"))
    go_away(ann, 2, 5)
    (pasta, soup) = (report(bo), report(bo, "Soup"))
    for person in [copy bo, copy bo, joined("di")] {
      person.send(Server.answers.say_not_mine(pasta))
    }

    expect time_left(bo, pasta) == (3, march(10))
    expect bo.send(Server.answers.questions()).map(question => question.id) == [soup]
  })
}

test "when three people answer at once, no answer is lost" {
  play(() => {
    Office { ann, bo, cy, admin } = new_office()
    (pasta, absent) = (report(bo), [ann, bo, cy])
    for person in absent { go_away(person, 2, 26) }
    go_away(admin, 2, 2)
    simulate(only: [], () => {
      statuses = tasks.map_index(
        3,
        i => Int(absent[i].post_call(Server.answers.say_not_mine(pasta)).status()),
      )
      expect statuses == [200, 200, 200] and time_left(admin, pasta) == (3, march(5))
    })
  })
}

// ## The switch for long leave

test "the switch answers present and new reports, and turning it off takes no answer back" {
  play(() => {
    Office { ann, bo, cy, .. } = new_office()
    expect not cy.send(Server.answers.is_on_long_leave())
    go_away(cy, 2, 26)
    curry = put_in_flagged(cy, "Curry", bo)
    cy.send(Server.answers.set_long_leave(true))
    pasta = report(bo)
    expect time_left(bo, pasta) == (3, march(4))

    skip_days(1)
    cy.send(Server.answers.set_long_leave(false))
    soup = report(ann, "Soup")
    expect time_left(bo, pasta) == (3, march(4)) and time_left(bo, soup) == (3, march(31))
    cy.send(Server.answers.set_long_leave(true))
    expect time_left(bo, soup) == (3, march(5)) and last_days(cy).is_empty()

    // What he has listed still waits for him.
    expect time_left(bo, curry) == (3, march(31))
  })
}

test "the switch also answers for what was thrown out, and is then put back" {
  play(() => {
    (ann, bo) = (joined("ann"), joined("bo"))
    pasta = report(bo)
    skip_days(4)
    throw_out_pasta(bo, pasta)
    ann.send(Server.answers.set_long_leave(true))
    bo.send(Server.containers.put_back(pasta))
    expect last_days(ann).is_empty() and last_days(bo) == [march(4)]
  })
}

// ## Through the page

test "My food asks about each unanswered report, with the reader's own last day" with test_tabs {
  play(() => {
    (ann, bo) = (joined("ann"), joined("bo"))
    go_away(bo, 2, 26)
    _ = report(bo)
    skip_days(4)
    _ = report(bo, "Soup")
    expect not joined("di").open_tab("/mine").is_visible("Is this yours?")

    tab = ann.open_tab("/mine")
    expect tab.is_visible("Is this yours?")
    expect tab.texts(css(".questions h3, .last-day"))
      == ["Pasta", "Your last day was Thu, Mar 4.", "Soup", "Your last day is Wed, Mar 10."]
    tab.click("Not mine: Pasta")
    tab.click("It isn't mine")
    expect tab.texts(css(".questions h3")) == ["Soup"]
    tab.click("That's mine: Soup")
    tab.click("Claim it")
    expect tab.texts(css(".safe h3")) == ["Soup"] and not tab.is_visible("Is this yours?")
  })
}

test "someone whose claim is overtaken is told so" with test_tabs {
  play(() => {
    (ann, bo) = (joined("ann"), joined("bo"))
    pasta = report(bo)
    tab = ann.open_tab("/mine")
    tab.click("That's mine: Pasta")
    tab.set_network(:late_request(2s))
    tab.click("Claim it")
    bo.send(Server.reports.say_mine(pasta))
    expect becomes_true(15s, () => tab.has_text(css("body"), "That has already been claimed."))
  })
}

test "the Days away screen has the switch, which shows what's saved" with test_tabs {
  play(() => {
    (ann, switch) = (joined("ann"), "No unlisted food is mine")
    _ = report(ann)
    tab = ann.open_tab("/away")
    expect not tab.is_checked(switch)
    tab.click(switch)
    tab.reload()
    expect tab.is_checked(switch) and last_days(ann).is_empty()

    tab.set_network(:offline)
    tab.click(switch)
    wait(45s)
    expect tab.is_checked(switch)
    tab.set_network(:ok)
    tab.reload()
    tab.click(switch)
    expect not tab.is_checked(switch) and not ann.send(Server.answers.is_on_long_leave())
  })
}
