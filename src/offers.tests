import test_tabs { css }
import server/scenarios { TestClient, anonymous, becomes_true, wait }
import ../share/labels { Label }
import ./cleanouts
import ./days { Stretch }
import ./flags
import ./helpers {
  Office, as_seen_by, card_of, clear_days_away, disable, flag_as_old, give, go_away, history,
  in_brief, is_listed, joined, left_alone, mail_in_next, march, new_office, offer,
  open_and_throw_out, put_in, put_in_flagged, report, restart, seen, send_at_once, signed_in,
  skip_days, taking, taking_out, throwing_out, time_left,
}
import ./main { play }

with scenarios

fn take_offer_back(owner: TestClient, id: Str) { owner.send(Server.offers.set_offered(id, false)) }

test "only its owner offers a container or takes that back, and a repeat does nothing" {
  play(() => {
    Office { ann, bo, admin, .. } = new_office()
    milk = put_in(ann, "Oat milk")
    for other in [copy bo, copy admin] {
      expect offer(other, milk) fails e and e.kind is :forbidden
    }

    expect offer(anonymous(), milk) fails e and e.kind is :signed_out
    expect not card_of(bo, milk).is_offered

    for _ in 0..2 { offer(ann, milk) }
    for other in [copy bo, copy admin] {
      expect take_offer_back(other, milk) fails e and e.kind is :forbidden
    }

    restart()
    expect card_of(bo, milk).is_offered
    for _ in 0..2 {
      take_offer_back(ann, milk)
      expect not card_of(bo, milk).is_offered
    }

    pasta = report(bo, "Pasta")
    for person in [ann, bo, admin] { expect offer(person, pasta) fails e and e.kind is :forbidden }
  })
}

test "an offer lasts through whatever else is done to a container, and Undo brings it back" {
  play(() => {
    Office { ann, bo, .. } = new_office()
    milk = put_in(ann, "Milk")
    offer(ann, milk)
    change = calls.Edit.of(Label { food: "Milk" }, Label { food: "Oat milk" })
    _ = ann.send(Server.containers.relabel(milk, change))
    flag_as_old(bo, milk)
    bo.send(Server.flags.take_back(milk))
    flag_as_old(bo, milk)
    ann.send(Server.flags.renew(milk))
    ann.send(taking_out(milk, "Oat milk"))
    expect take_offer_back(ann, milk) fails e and e.message.contains("already been taken out")
    ann.send(Server.containers.put_back(milk))

    skip_days(8)
    flag_as_old(bo, milk)
    skip_days(4)
    open_and_throw_out(bo, milk, "Oat milk")
    bo.send(Server.containers.put_back(milk))
    expect card_of(bo, milk).is_offered and card_of(ann, milk).is_mine
  })
}

// ## Taking

test "an offer is seen by everyone, and what's taken is the taker's and no longer the giver's" {
  play(() => {
    Office { ann, bo, cy, admin } = new_office()
    milk = put_in(ann, "Oat milk")
    skip_days(2)
    offer(ann, milk)
    restart()
    for person in [copy ann, copy bo, copy cy, admin] {
      expect card_of(person, milk).is_offered and card_of(person, milk).owner == "ann"
    }

    skip_days(1)
    bo.send(taking(milk, "Oat milk"))
    card = card_of(bo, milk)
    expect card.is_mine and card.owner == "bo" and not card.is_offered and card.days_in_fridge == 3
    expect cy.send(taking(milk, "Oat milk")) fails e and e.message.contains("isn't up for grabs")

    change = calls.Edit.of(card.label, Label { food: "Mold" })
    expect ann.send(Server.containers.relabel(milk, change)) fails e and e.kind is :forbidden
    expect offer(ann, milk) fails e and e.kind is :forbidden
    expect ann.send(taking_out(milk, "Oat milk")) fails e and e.kind is :forbidden
    expect not card_of(ann, milk).is_mine and history(ann).is_empty()
  })
}

test "only what's offered can be taken, and only by another colleague" {
  play(() => {
    Office { ann, bo, admin, .. } = new_office()
    milk = put_in(ann, "Oat milk")
    for other in [copy bo, admin] {
      expect other.send(taking(milk, "Oat milk")) fails e and e.kind is :invalid
    }

    for _ in 0..2 { offer(ann, milk) }
    expect ann.send(taking(milk, "Oat milk")) fails e and e.message == "That's already yours."
    expect anonymous().send(taking(milk, "Oat milk")) fails e and e.kind is :signed_out
    take_offer_back(ann, milk)
    expect bo.send(taking(milk, "Oat milk")) fails e and e.message.contains("isn't up for grabs")
    expect ann.send(taking(report(bo, "Pasta"), "Pasta")) fails e and e.kind is :invalid
  })
}

test "food that's out of the fridge can't be taken until that's undone, and then has its new note" {
  play(() => {
    Office { ann, bo, .. } = new_office()
    milk = put_in(ann, "Oat milk")
    offer(ann, milk)
    noted = Label { food: "Oat milk", note: "Half full" }
    _ = ann.send(Server.containers.relabel(milk, calls.Edit.of(Label { food: "Oat milk" }, noted)))
    as_noted = as_seen_by(bo, milk)
    ann.send(Server.containers.take_out(as_noted))
    expect bo.send(Server.offers.accept(as_noted)) fails e and e.message.contains("been taken out")

    ann.send(Server.containers.put_back(milk))
    expect card_of(bo, milk).is_offered
    expect bo.send(taking(milk, "Oat milk")) fails e and e.code == "changed_elsewhere"
    bo.send(Server.offers.accept(as_noted))
    expect card_of(bo, milk).is_mine and card_of(bo, milk).label == noted
  })
}

test "a flag goes with the food, and so do its reminders and its unused renewal" {
  play(() => {
    Office { ann, bo, cy, .. } = new_office()
    milk = put_in_flagged(ann, "Oat milk", bo)
    give(ann, milk, cy)
    expect time_left(ann, milk) == (3, march(4))
    expect in_brief(mail_in_next(24h)) == ["cy - Oat milk is safe through Thursday, March 4."]
    expect ann.send(Server.flags.renew(milk)) fails e and e.kind is :forbidden
    cy.send(Server.flags.renew(milk))
  })
}

test "the countdown runs on the taker's working days, and the food ends in the taker's history" {
  play(() => {
    Office { ann, bo, cy, .. } = new_office()
    go_away(cy, 2, 5)
    milk = put_in_flagged(ann, "Oat milk", bo)
    give(ann, milk, cy)
    expect time_left(bo, milk) == (3, march(10))
    skip_days(4)
    expect open_and_throw_out(bo, milk, "Oat milk") fails e and e.message.contains("still has time")
    expect left_alone(bo) == [milk]
    skip_days(6)
    open_and_throw_out(bo, milk, "Oat milk")
    expect history(cy) == [milk] and history(ann).is_empty()
    expect ann.send(Server.containers.put_back(milk)) fails e and e.kind is :forbidden
  })
}

test "a renewal that's used stays used, however often the food changes hands" {
  play(() => {
    Office { ann, bo, cy, .. } = new_office()
    milk = put_in_flagged(ann, "Oat milk", bo)
    renewing = Server.flags.renew(milk)
    offer(ann, milk)
    ann.send(renewing)
    skip_days(1)
    cy.send(taking(milk, "Oat milk"))
    skip_days(6)
    expect flag_as_old(bo, milk) fails e and e.message.contains("until after March 8")

    skip_days(1)
    flag_as_old(bo, milk)
    expect time_left(bo, milk) == (3, march(12))
    expect cy.send(renewing) fails e and e.message.contains("already been renewed once")
    give(cy, milk, ann)
    expect ann.send(renewing) fails e and e.message.contains("already been renewed once")
  })
}

test "an offer that nobody takes changes neither the reminders nor the countdown" {
  play(() => {
    Office { ann, bo, cy, .. } = new_office()
    milk = put_in_flagged(ann, "Oat milk", bo)
    offer(ann, milk)
    for _ in 2..=4 {
      expect in_brief(mail_in_next(24h)) == ["ann - Oat milk is safe through Thursday, March 4."]
    }

    expect mail_in_next(24h).is_empty()
    open_and_throw_out(bo, milk, "Oat milk")
    expect cy.send(taking(milk, "Oat milk")) fails e
      and e.message.contains("already been thrown out")
  })
}

test "food that's taken from someone who is away or disabled keeps its date" {
  play(() => {
    Office { ann, bo, cy, admin } = new_office()
    milk = put_in_flagged(ann, "Oat milk", bo)
    offer(ann, milk)
    if each(true, false) { go_away(ann, 2, 12) } else { disable(admin, "ann") }

    skip_days(11)  // It's Friday the 12th, and Cy's own three days were over a week ago.
    expect time_left(cy, milk) == (3, march(17))
    cy.send(taking(milk, "Oat milk"))
    restart()
    expect time_left(cy, milk) == (4, march(17))
    wait(1m)
    for day in 13..=18 {
      mailed: List<Text> = if day is 15..=17 {
        ["cy - Oat milk is safe through Wednesday, March 17."]
      } else {
        []
      }

      expect in_brief(mail_in_next(24h)) == mailed and is_listed(bo, milk) == (day == 18)
    }
  })
}

test "someone with 500 containers can't take another, but giving one away makes room" {
  set_time_limit(120s)
  play(() => {
    (ann, bo) = (joined("ann"), joined("bo"))
    (milk, yogurts) = (put_in(ann, "Oat milk"), List.filled_by(500, _ => put_in(bo, "Yogurt")))
    expect give(ann, milk, bo) fails e and e.message.contains("500 containers")
    give(bo, yogurts[0], ann)
    bo.send(taking(milk, "Oat milk"))
  })
}

test "of two takers and an owner who takes it out at once, exactly one succeeds" {
  play(() => {
    Office { ann, bo, cy, .. } = new_office()
    milk = put_in(ann, "Oat milk")
    offer(ann, milk)
    attempts = [
      (copy bo, taking(milk, "Oat milk")),
      (copy cy, taking(milk, "Oat milk")),
      (copy ann, taking_out(milk, "Oat milk")),
    ]
    simulate(only: [], () => {
      statuses = send_at_once(attempts)
      expect statuses.sorted() == if statuses[2] == 200 { [200, 400, 400] } else { [200, 400, 403] }
      expect history(ann).has(milk) == (statuses[2] == 200)
      for i in 0..2 {
        cards = attempts[i].0.send(Server.containers.in_fridge())
        expect cards.any(card => card.is_mine and not card.is_offered) == (statuses[i] == 200)
      }
    })
  })
}

test "a cleaner's open list spares food that's taken, just if the taker still has days" {
  play(() => {
    Office { ann, bo, cy, .. } = new_office()
    was_away = each(true, false)
    if was_away { go_away(cy, 4, 4) }
    milk = put_in_flagged(ann, "Oat milk", bo)
    skip_days(4)
    from_open_list = throwing_out(bo.send(Server.cleanouts.open()), milk, "Oat milk")
    give(ann, milk, cy)
    if was_away {
      expect bo.send(from_open_list) fails e and e.message.contains("given more time")
    } else {
      bo.send(from_open_list)
    }
  })
}

test "whether a flagger can take a flag back goes by who owns the food now" {
  play(() => {
    Office { ann, bo, cy, .. } = new_office()
    milk = put_in_flagged(ann, "Oat milk", each(copy ann, copy bo))
    give(ann, milk, bo)
    expect bo.send(Server.flags.take_back(milk)) fails e and e.kind is :forbidden
    give(bo, milk, cy)
    expect [ann, bo].count(person => person.post_call(Server.flags.take_back(milk)).status() == 200)
      == 1
  })
}

// ## Extra days

// Ann is away from March 2 to 12, and has offered her flagged milk. It's then Friday the 12th.
fn Office.milk_left_on_leave(self) -> Text {
  go_away(@ann, 2, 12)
  milk = put_in_flagged(@ann, "Oat milk", @bo)
  offer(@ann, milk)
  skip_days(11)
  milk
}

test "taken food keeps its days while its new owner is locked out" {
  play(() => {
    office = new_office()
    (milk, Office { bo, cy, admin, .. }) = (office.milk_left_on_leave(), office)
    cy.send(taking(milk, "Oat milk"))
    expect time_left(bo, milk) == (4, march(17))
    disable(admin, "cy")
    restart()
    expect time_left(bo, milk) == (4, march(31))

    // These lead to March 18 and March 31. A session lasts 30 days.
    for days in [6, 13] {
      skip_days(days)
      cleaner = signed_in("bo")
      expect open_and_throw_out(cleaner, milk, "Oat milk") fails e
        and e.message.contains("still has time")
      expect left_alone(cleaner) == [milk]
    }

    skip_days(1)
    open_and_throw_out(signed_in("bo"), milk, "Oat milk")
  })
}

test "extra days move with days away and closed days, and each brings a reminder" {
  play(() => {
    office = new_office()
    (milk, Office { bo, cy, admin, .. }) = (office.milk_left_on_leave(), office)
    wait(1m)  // This morning's mail has gone.
    cy.send(taking(milk, "Oat milk"))
    go_away(cy, 15, 19)
    expect time_left(bo, milk) == (4, march(24))
    clear_days_away(cy, 15, 19)
    expect time_left(bo, milk) == (4, march(17))
    for day in 15..=17 { admin.send(Server.days.set_closed(march(day), true)) }
    expect time_left(bo, milk) == (4, march(22))

    expect mail_in_next(30m).is_empty()
    for day in 13..=23 {
      mailed: List<Text> = if day is 18 | 19 | 22 {
        ["cy - Oat milk is safe through Monday, March 22."]
      } else {
        []
      }

      expect in_brief(mail_in_next(24h)) == mailed and is_listed(bo, milk) == (day == 23)
    }

    open_and_throw_out(bo, milk, "Oat milk")
  })
}

test "a taker who will be away on the food's date has until their first day back" with test_tabs {
  play(() => {
    office = new_office()
    Office { bo, cy, .. } = office
    go_away(cy, 15, 19)
    milk = office.milk_left_on_leave()
    cy.send(taking(milk, "Oat milk"))
    expect time_left(bo, milk) == (2, march(22))

    skip_days(4)
    tab = cy.open_tab("/mine")
    expect tab.is_visible("1 day left")
      and tab.is_visible("Paused while you're away. Safe through Mon, Mar 22.")
    expect tab.texts(css(".day-strip strong"))
      == ["Flagged", "Day 1", "Day 2", "Day 3", "Extra time", "Away", "Extra time"]
    expect tab.texts(css(".day-strip .counts small"))
      == ["Tue 2", "Wed 3", "Thu 4", "Mar 5 – Mar 12", "Mon 22"]
    expect tab.texts(css("li[aria-current] small")) == ["Mar 13 – Mar 21"]

    skip_days(6)
    expect not is_listed(bo, milk)
    expect left_alone(bo) == [milk]
    skip_days(1)
    expect is_listed(bo, milk)
  })
}

test "extra days are worked out afresh at each taking, and end with the flag" {
  play(() => {
    office = new_office()
    Office { bo, cy, .. } = office
    go_away(bo, 2, 5)
    milk = office.milk_left_on_leave()
    cy.send(taking(milk, "Oat milk"))
    give(cy, milk, bo)
    expect time_left(cy, milk) == (4, march(17))
    bo.send(Server.flags.renew(milk))
    skip_days(10)
    flag_as_old(cy, milk)
    expect time_left(cy, milk) == (3, march(25))
  })
}

test "extra days last through an Undo, and end when the flag is taken back" {
  play(() => {
    office = new_office()
    (milk, Office { bo, cy, .. }) = (office.milk_left_on_leave(), office)
    cy.send(taking(milk, "Oat milk"))
    cy.send(taking_out(milk, "Oat milk"))
    cy.send(Server.containers.put_back(milk))
    expect time_left(bo, milk) == (4, march(17))
    bo.send(Server.flags.take_back(milk))
    skip_days(3)
    flag_as_old(bo, milk)
    expect time_left(bo, milk) == (3, march(18))
  })
}

// ## Through the page

test "an owner offers food from either screen, sees that it's up for grabs, and takes that back"
    with test_tabs {
  play(() => {
    (ann, bo) = (joined("ann"), joined("bo"))
    milk = put_in(ann, "Oat milk")
    if each(false, true) { flag_as_old(bo, milk) }
    screen = each("/", "/mine")
    (tab, colleague) = (ann.open_tab(screen), bo.open_tab("/"))
    if screen == "/" { tab.click(css(".food", text: "Oat milk")) }
    tab.click("Give away: Oat milk")
    expect tab.texts(css(".summary .badge")) == ["Up for grabs"]
    expect not tab.is_visible("I'll have it")
    expect becomes_true(15s, () => colleague.texts(css(".tile .success")) == ["Up for grabs"])

    tab.click("Take back offer: Oat milk")
    expect not tab.has_text(css("body"), "Up for grabs")
    expect becomes_true(15s, () => not colleague.has_text(css("body"), "Up for grabs"))
    colleague.click(css(".food", text: "Oat milk"))
    expect not colleague.is_visible("I'll have it")
  })
}

test "a colleague takes food once, and it leaves the giver's screen, even as she edits it"
    with test_tabs {
  play(() => {
    (ann, bo) = (joined("ann"), joined("bo"))
    offer(ann, put_in(ann, "Oat milk"))
    skip_days(3)
    screen = each("/", "/mine")
    (giver, tab) = (ann.open_tab(screen), bo.open_tab("/"))
    if screen == "/" { giver.click(css(".food", text: "Oat milk")) }
    giver.click("Edit Oat milk")

    tab.click(css(".food", text: "Oat milk"))
    expect tab.is_visible("ann put it in 3 days ago")
    tab.set_network(each(:ok, :lost_reply(1)))
    tab.click("I'll have it")
    wait(45s)
    expect tab.is_visible("You took it on. It was put in 3 days ago")
    expect tab.is_visible("Give away: Oat milk") and not tab.has_text(css("body"), "Up for grabs")
    expect not tab.has_text(css("body"), "already") and not giver.is_visible("Save")

    giver.visit("/mine")
    expect giver.is_visible("You have nothing in the fridge.") and giver.count(css(".gone")) == 0
    tab.visit("/mine")
    expect tab.texts(css(".safe h3")) == ["Oat milk"]
  })
}

test "a taker whose press is overtaken is told so" with test_tabs {
  play(() => {
    Office { ann, bo, cy, .. } = new_office()
    milk = put_in(ann, "Oat milk")
    offer(ann, milk)
    tab = cy.open_tab("/")
    tab.click(css(".food", text: "Oat milk"))
    tab.set_network(:late_request(2s))
    tab.click("I'll have it")
    bo.send(taking(milk, "Oat milk"))
    expect becomes_true(15s, () => tab.has_text(css("body"), "Someone may have just taken it."))
    expect becomes_true(15s, () => tab.is_visible("bo took it on. It was put in today"))
  })
}

test "a taker sees extra days as extra time, and isn't told that they used the renewal"
    with test_tabs {
  play(() => {
    Office { ann, bo, cy, .. } = new_office()
    milk = put_in_flagged(ann, "Oat milk", bo)
    ann.send(Server.flags.renew(milk))
    go_away(ann, 10, 19)
    skip_days(8)
    flag_as_old(bo, milk)
    skip_days(6)
    give(ann, milk, cy)

    tab = cy.open_tab("/mine")
    expect tab.texts(css(".day-strip strong"))
      == ["Flagged", "Day 1", "Day 2", "Day 3", "Extra time"]
    expect tab.texts(css("li[aria-current] small")) == ["Mar 13 – Mar 24"]
    expect tab.is_visible("8 days left") and tab.is_visible("Safe through Wed, Mar 24.")
    expect tab.is_visible(
      "This has been renewed once already. To save it, take it out of the fridge."
    )
    expect not tab.is_visible("Renew Oat milk")
  })
}

// ## Against a model

type Person = Int where 0 <= it <= 2
type MarchDay = Int where 1 <= it <= 16
type FewDays = Int where 0 <= it <= 3

type Deed = offers(Bool) | takes | is_given_it | flags | renews | marks_week(MarchDay, Bool)

// Each deed is followed by a wait.
type Deeds = List<(Person, Deed, FewDays)> where it.size <= 7

// This follows one container. It knows nothing of dates, but only that day 1 is a Monday.
type Model {
  id: Text,
  clients: List<TestClient>,
  away: List<Set<Int>>,
  owner: Person = 0,
  is_offered: Bool = false,
  flagged_on: Int? = 1,
  renewed_on: Int? = none,
  extra_days: Int = 0,
  today: Int = 1,
}

fn Model.is_at_work(self, day: Int) -> Bool { (day - 1) % 7 < 5 and not @away[@owner].has(day) }

// This is 0 unless it's flagged.
fn Model.last_day(self) -> Int {
  var day = @flagged_on else return 0
  var counted = 0
  while counted < 3 + @extra_days {
    day += 1
    if @is_at_work(day) { counted += 1 }
  }

  day
}

fn Model.tries(self, person: Person, call: calls.ExportCall<()>, is_allowed: Bool) -> Bool {
  status = @clients[person].post_call(call).status()
  expect if is_allowed { status == 200 } else { status is 400 | 403 }
  is_allowed
}

fn Model.act(edit self, person: Person, deed: Deed) {
  is_owner = person == @owner
  match deed {
    :offers(is_offered) => if @tries(person, Server.offers.set_offered(@id, is_offered), is_owner) {
      @is_offered = is_offered
    }
    :takes => if @tries(person, taking(@id, "Oat milk"), @is_offered and not is_owner) {
      shown = @last_day()
      (@owner, @is_offered, @extra_days) = (person, false, 0)
      while @last_day() < shown { @extra_days += 1 }
    }
    :is_given_it => {
      @act(@owner, :offers(true))
      @act(person, :takes)
    }
    :flags => {
      is_protected = @renewed_on is some(day) and @today <= day + 7
      flagging = Server.flags.raise(seen(@id, "Oat milk"))
      if @tries(person, flagging, @flagged_on is none and not is_protected) { @flagged_on = @today }
    }
    :renews => {
      may_renew = is_owner and @flagged_on is not none and @renewed_on is none
      if @tries(person, Server.flags.renew(@id), may_renew) {
        (@flagged_on, @renewed_on, @extra_days) = (none, @today, 0)
      }
    }
    :marks_week(first, is_away) => {
      week = Stretch { first: march(first), last: march(first + 6) }
      _ = @clients[person].send(Server.days.set_stretch(week, is_away))
      for day in first..=first + 6 {
        if is_away { @away[person].add(day) } else { @away[person].swap_remove(day) }
      }
    }
  }
}

fn Model.check(self) {
  (client, last_day) = (@clients[@owner], @last_day())
  card = card_of(client, @id)
  expect card.is_mine and card.is_offered == @is_offered and card.days_in_fridge == @today - 1
  expect card.is_renewed == (@renewed_on is not none)
  expect card.countdown?.last_day == @flagged_on.map(_ => march(last_day))
  expect is_listed(client, @id) == (0 < last_day < @today)

  flagged_on = @flagged_on else return
  var days_left = 0
  for day in max(@today, flagged_on + 1)..=last_day { days_left += Int(@is_at_work(day)) }
  expect card.countdown?.days_left == days_left
}

test "a container that's passed around has the right owner, offer, renewal and countdown" (
  leave_starts: [MarchDay; 3],
  deeds: Deeds,
) {
  set_time_limit(120s)
  play(() => {
    clients: List<TestClient> = ["p0", "p1", "p2"].map(joined)
    id = put_in_flagged(clients[0], "Oat milk", clients[1])
    var model = Model { id, clients, away: List.filled(3, Set<Int>()) }
    for person in 0..3 { model.act(person, :marks_week(leave_starts[person], true)) }

    // Whatever is drawn, it changes hands at least once.
    for (person, deed, days) in [(1, :is_given_it, 1)] + deeds {
      model.act(person, deed)
      skip_days(days)
      model.today += days
      model.check()
    }
  })
}
