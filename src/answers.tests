import test_tabs { css }
import server/scenarios { TestClient, becomes_true, move_clock, wait }
import ./cleanouts
import ./containers
import ./days
import ./helpers {
  Office, card_of, disable, enable, go_away, is_listed, joined, mail_in_next, march, new_office,
  open_and_throw_out, put_in_flagged, report, restart, send_at_once, signed_in, skip_days,
  throwing_out, time_left,
}
import ./main { play }
import ./reports

with scenarios

// Their own last day for each report that they're asked about.
fn last_days(person: TestClient) -> List<Date> {
  person.send(Server.answers.questions()).map(question => question.last_day)
}

test "a report waits for the last of its possible owners, until they say that it isn't theirs" {
  play(() => {
    Office { ann, bo, cy, admin } = new_office()
    go_away(ann, 2, 5)
    go_away(cy, 3, 12)
    pasta = report(bo, "Pasta")
    expect time_left(bo, pasta) == (3, march(16))
    expect last_days(ann) == [march(10)] and last_days(bo) == [march(4)]

    skip_days(3)
    expect time_left(bo, pasta) == (3, march(16))
    expect card_of(bo, pasta).countdown?.today_is == :working
    skip_days(7)
    expect time_left(bo, pasta) == (2, march(16))
    early = admin.send(Server.cleanouts.open())

    move_clock(1h)
    cy.send(Server.answers.say_not_mine(pasta))
    restart()
    expect time_left(bo, pasta) == (0, march(10)) and last_days(cy).is_empty()
    expect admin.send(throwing_out(early, pasta, "Pasta")) fails e
      and e.message.contains("wasn't on your list")
    open_and_throw_out(admin, pasta, "Pasta")
    expect last_days(ann).is_empty()

    admin.send(Server.containers.put_back(pasta))
    expect time_left(bo, pasta) == (0, march(10))
    expect last_days(cy).is_empty() and last_days(ann) == [march(10)]
  })
}

test "when everyone has answered, it waits as for someone who is never away, and can be claimed" {
  play(() => {
    Office { ann, bo, cy, admin } = new_office()
    pasta = report(bo, "Pasta")
    for person in [copy ann, copy bo, cy, copy admin] {
      person.send(Server.answers.say_not_mine(pasta))
    }

    admin.send(Server.days.set_closed(march(3), true))
    expect time_left(bo, pasta) == (3, march(5))
    for _ in 2..=8 { expect mail_in_next(24h).is_empty() }
    ann.send(Server.reports.say_mine(pasta))
    expect card_of(ann, pasta).is_mine
    expect bo.send(Server.answers.say_not_mine(pasta)) fails e and e.message.contains("claimed")
  })
}

test "an answer is about one report, and a repeat or a newcomer's changes nothing" {
  play(() => {
    (ann, bo) = (joined("ann"), joined("bo"))
    go_away(ann, 2, 5)
    (pasta, soup) = (report(bo, "Pasta"), report(bo, "Soup"))
    for person in [copy bo, copy bo, joined("di")] {
      person.send(Server.answers.say_not_mine(pasta))
    }

    expect time_left(bo, pasta) == (3, march(10))
    expect bo.send(Server.answers.questions()).map(question => question.id) == [soup]
  })
}

test "when three people answer at once, no answer is lost" {
  play(() => {
    Office { ann, bo, cy, admin } = new_office()
    (pasta, absent) = (report(bo, "Pasta"), [ann, bo, cy])
    for person in absent { go_away(person, 2, 26) }
    go_away(admin, 2, 2)
    simulate(only: [], () => {
      statuses =
        send_at_once(absent.map(person => (copy person, Server.answers.say_not_mine(pasta))))
      expect statuses == [200, 200, 200] and time_left(admin, pasta) == (3, march(5))
    })
  })
}

// ## The switch for long leave

test "the switch answers present and new reports, and turning it off takes no answer back" {
  play(() => {
    Office { ann, bo, cy, .. } = new_office()
    expect not cy.send(Server.answers.is_on_long_leave())
    go_away(cy, 2, 26)
    curry = put_in_flagged(cy, "Curry", bo)
    cy.send(Server.answers.set_long_leave(true))
    pasta = report(bo, "Pasta")
    expect time_left(bo, pasta) == (3, march(4))

    skip_days(1)
    cy.send(Server.answers.set_long_leave(false))
    soup = report(ann, "Soup")
    expect time_left(bo, pasta) == (3, march(4)) and time_left(bo, soup) == (3, march(31))
    cy.send(Server.answers.set_long_leave(true))
    expect time_left(bo, soup) == (3, march(5)) and last_days(cy).is_empty()

    // What he has listed still waits for him.
    expect time_left(bo, curry) == (3, march(31))
  })
}

test "the switch also answers for what was thrown out, and is then put back" {
  play(() => {
    (ann, bo) = (joined("ann"), joined("bo"))
    pasta = report(bo, "Pasta")
    skip_days(4)
    open_and_throw_out(bo, pasta, "Pasta")
    ann.send(Server.answers.set_long_leave(true))
    bo.send(Server.containers.put_back(pasta))
    expect last_days(ann).is_empty() and last_days(bo) == [march(4)]
  })
}

// ## Through the page

test "My food asks about each unanswered report, with the reader's own last day" with test_tabs {
  play(() => {
    (ann, bo) = (joined("ann"), joined("bo"))
    go_away(bo, 2, 26)
    _ = report(bo, "Pasta")
    skip_days(4)
    _ = report(bo, "Soup")
    expect not joined("di").open_tab("/mine").is_visible("Is this yours?")

    tab = ann.open_tab("/mine")
    expect tab.is_visible("Is this yours?")
    expect tab.texts(css(".questions h3, .last-day"))
      == ["Pasta", "Your last day was Thu, Mar 4.", "Soup", "Your last day is Wed, Mar 10."]
    tab.click("Not mine: Pasta")
    tab.click("It isn't mine")
    expect tab.texts(css(".questions h3")) == ["Soup"]
    tab.click("That's mine: Soup")
    tab.click("Claim it")
    expect tab.texts(css(".safe h3")) == ["Soup"] and not tab.is_visible("Is this yours?")
  })
}

test "someone whose claim is overtaken is told so" with test_tabs {
  play(() => {
    (ann, bo) = (joined("ann"), joined("bo"))
    pasta = report(bo, "Pasta")
    tab = ann.open_tab("/mine")
    tab.click("That's mine: Pasta")
    tab.set_network(:late_request(2s))
    tab.click("Claim it")
    bo.send(Server.reports.say_mine(pasta))
    expect becomes_true(15s, () => tab.has_text(css("body"), "That has already been claimed."))
  })
}

test "the Days away screen has the switch, which shows what's saved" with test_tabs {
  play(() => {
    (ann, switch) = (joined("ann"), "No unlisted food is mine")
    _ = report(ann, "Pasta")
    tab = ann.open_tab("/away")
    expect not tab.is_checked(switch)
    tab.click(switch)
    tab.reload()
    expect tab.is_checked(switch) and last_days(ann).is_empty()

    tab.set_network(:offline)
    tab.click(switch)
    wait(45s)
    expect tab.is_checked(switch)
    tab.set_network(:ok)
    tab.reload()
    tab.click(switch)
    expect not tab.is_checked(switch) and not ann.send(Server.answers.is_on_long_leave())
  })
}

// ## Against a model

type Person = Int where 0 <= it <= 2
type MarchDay = Int where 1 <= it <= 20
type FewDays = Int where 0 <= it <= 2

type Deed = reports | answers | switches(Bool) | goes_away(MarchDay) | is_disabled | is_enabled

// Each deed is followed by a wait.
type Deeds = List<(Person, Deed, FewDays)> where it.size <= 6

// These know nothing of dates, but only that day 1 is a Monday.
type Colleague {
  is_disabled: Bool = false,
  has_switch_on: Bool = false,
  away: Set<Int> = Set(),
  paused: Set<Int> = Set(),
}

type Reported { id: Text, day: Int, waits_for: List<Int> }

fn Colleague.days_that_count(self, reported_on: Int) -> List<Int> {
  var days = List<Int>(), day = reported_on
  while days.size < 3 {
    day += 1
    if (day - 1) % 7 < 5 and not @away.has(day) and not @paused.has(day) { days.push(day) }
  }

  days
}

type Model {
  admin: TestClient,
  clients: List<TestClient>,
  people: List<Colleague>,
  reports: List<Reported> = [],
  today: Int = 1,
}

fn Model.act(edit self, person: Person, deed: Deed) {
  if @people[person].is_disabled and deed is :answers | :switches(_) | :goes_away(_) { return }
  match deed {
    :reports => {
      waits_for = [0, 1, 2].filter(i => {
        (not @people[i].is_disabled or @people[i].paused.has(@today))
          and not @people[i].has_switch_on
      })

      @reports.push(Reported { id: report(@admin, "Pasta"), day: @today, waits_for })
    }
    :answers => if not @reports.is_empty() {
      @clients[person].send(Server.answers.say_not_mine(@reports[0].id))
      @reports[0].waits_for.retain(other => other != person)
    }
    :switches(is_on) => {
      @clients[person].send(Server.answers.set_long_leave(is_on))
      @people[person].has_switch_on = is_on
      for edit reported in @reports {
        reported.waits_for.retain(other => other != person or not is_on)
      }
    }
    :goes_away(first) => {
      go_away(@clients[person], first, first + 4)
      for day in first..=first + 4 { @people[person].away.add(day) }
    }
    :is_disabled | :is_enabled => {
      is_disabled = deed is :is_disabled
      if is_disabled { disable(@admin, "p{person}") } else { enable(@admin, "p{person}") }
      if is_disabled and not @people[person].is_disabled {
        for day in 0..14 { @people[person].paused.add(@today + day) }
      }

      @people[person].is_disabled = is_disabled
      if not is_disabled { @clients[person] = signed_in("p{person}") }
    }
  }
}

fn Model.check(self) {
  for reported in @reports {
    calendars = reported.waits_for.map(i => @people[i]) + [Colleague {}]
    countdowns = calendars.map(person => person.days_that_count(reported.day))
    days_left = countdowns.map(days => days.count(day => day >= @today)).max()
    (shown_days, shown_date) = time_left(@admin, reported.id)
    expect days_left == shown_days
      and countdowns.map(days => days[2]).max().map(march) == shown_date
    expect is_listed(@admin, reported.id) == (days_left == 0)
  }

  for i, person in @people {
    if person.is_disabled { continue }
    asked = @reports.filter(reported => reported.waits_for.has(i))
    expect last_days(@clients[i])
      == asked.map(reported => march(person.days_that_count(reported.day)[2]))
  }
}

test "each report waits for just the possible owners who haven't answered" (
  before: Deeds,
  after: Deeds,
) {
  set_time_limit(120s)
  play(() => {
    var model = Model {
      admin: signed_in("admin"),
      clients: ["p0", "p1", "p2"].map(joined),
      people: List.filled(3, Colleague {}),
    }

    // Whatever is drawn, there's at least one report.
    for (person, deed, days) in before + [(0, :reports, 1)] + after {
      model.act(person, deed)
      skip_days(days)
      model.today += days
      model.check()
    }
  })
}
