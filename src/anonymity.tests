// Each of these plays a scene twice, changing only a secret, and fails if any route then sends an
// outsider something different.
import server/scenarios { Reply, TestClient, anonymous }
import server/two_worlds
import ./answers
import ./days { Stretch }
import ./helpers {
  Office, flag_as_old, give, go_away, invited, joined, march, new_office, offer, open_and_throw_out,
  put_in, put_in_flagged, report, seen, signed_in, skip_days, taking, taking_out, throwing_out,
}
import ./main { play }
import ./people

with scenarios

test "neither the owner nor an admin can tell who flagged a container" {
  set_time_limit(5m)
  two_worlds.run(play, worlds => {
    (ann, bo, cy, admin) = (joined("Ann"), joined("Bo"), joined("Cy"), signed_in("admin"))
    curry = put_in(ann, "Curry")
    flagging = Server.flags.raise(seen(curry, "Curry"))
    _ = worlds.secretly_either(
      owner: bo,
      outsiders: [copy ann, copy admin, anonymous()],
      () => bo.post_call(flagging),
      () => cy.post_call(flagging),
    )

    skip_days(4)
    give(ann, curry, admin)
    give(admin, curry, ann)
    for outsider in [ann, admin] {
      expect outsider.send(flagging) fails e and e.message.contains("already flagged")
      expect outsider.send(Server.flags.take_back(curry)) fails e and e.kind is :forbidden
      _ = outsider.send(Server.cleanouts.open())
    }
  })
}

fn flag_everything(flagger: TestClient) -> Reply {
  for card in flagger.send(Server.containers.in_fridge()) { flag_as_old(flagger, card.id) }
  flagger.post_call(Server.flags.mine())
}

test "nor can they tell once the food has been renewed, taken out, thrown out or put back" {
  set_time_limit(5m)
  two_worlds.run(play, worlds => {
    (ann, bo, cy, admin) = (joined("Ann"), joined("Bo"), joined("Cy"), signed_in("admin"))
    (rice, pie, stew, jam) =
      (put_in(ann, "Rice"), put_in(ann, "Pie"), put_in(ann, "Stew"), put_in(ann, "Jam"))
    _ = worlds.secretly_either(
      owner: bo,
      outsiders: [copy ann, copy admin],
      () => flag_everything(bo),
      () => flag_everything(cy),
    )

    skip_days(4)
    list = admin.send(Server.cleanouts.open())
    ann.send(Server.flags.renew(rice))
    ann.send(taking_out(pie, "Pie"))
    admin.send(throwing_out(list, stew, "Stew"))
    admin.send(throwing_out(list, jam, "Jam"))
    ann.send(Server.containers.put_back(jam))
    expect ann.send(Server.containers.my_gone()).size == 2
    give(ann, jam, admin)

    // Each of these refusals is compared too.
    for (id, food) in [(rice, "Rice"), (pie, "Pie"), (stew, "Stew")] {
      expect admin.send(throwing_out(list, id, food)) fails e and e.kind is :invalid
      expect ann.send(Server.flags.renew(id)) fails e and e.kind is :invalid
      expect ann.send(Server.flags.raise(seen(id, food))) fails e and e.kind is :invalid
      expect ann.send(Server.flags.take_back(id)) fails e and e.message.contains("already been")
    }
  })
}

test "nobody else can tell of a day away that no countdown reaches" {
  set_time_limit(5m)
  two_worlds.run(play, worlds => {
    (ann, bo, admin) = (joined("Ann"), joined("Bo"), signed_in("admin"))
    _ = put_in(ann, "Curry")
    _ = worlds.secretly(
      owner: ann,
      outsiders: [bo, admin, anonymous()],
      () => ann.post_call(Server.days.set_away(march(17), true)),
    )
  })
}

test "nor can they tell from its extra days that a taker has been away" {
  set_time_limit(5m)
  two_worlds.run(play, worlds => {
    Office { ann, bo, cy, admin } = new_office()
    go_away(ann, 2, 12)
    milk = put_in_flagged(ann, "Oat milk", bo)
    skip_days(11)
    _ = worlds.secretly(
      owner: cy,
      outsiders: [copy ann, admin],
      () => cy.post_call(Server.days.set_away(march(9), true)),
    )

    give(ann, milk, cy)
  })
}

// Signing in is left out, since the test tries Ann's own password, which is meant to tell her.
test "a colleague can't tell whether an owner was disabled or is away for those days" {
  set_time_limit(5m)
  two_worlds.run(
    play,
    worlds => {
      ((ann, ann_id), bo, admin) = (invited("ann"), joined("Bo"), signed_in("admin"))
      (curry, stew) = (put_in_flagged(ann, "Curry", bo), put_in_flagged(bo, "Stew", bo))
      milk = put_in_flagged(ann, "Oat milk", bo)
      offer(ann, milk)
      _ = worlds.secretly_either(
        owner: admin,
        outsiders: [copy bo, anonymous()],
        () => admin.post_call(Server.people.set_disabled(ann_id, true)),
        () => ann.post_call(
          Server.days.set_stretch(Stretch { first: march(1), last: march(14) }, true)
        ),
      )

      skip_days(4)
      bo.send(taking(milk, "Oat milk"))
      list = bo.send(Server.cleanouts.open())
      bo.send(throwing_out(list, stew, "Stew"))
      bo.send(Server.flags.renew(put_in_flagged(bo, "Rice", bo)))
      expect bo.send(throwing_out(list, curry, "Curry")) fails e and e.kind is :invalid
    },
    except: ["POST /_calls/account/sign_in"],
  )
}

// ## Unlisted food

fn report_three(reporter: TestClient) -> Reply {
  for _ in 0..3 { _ = report(reporter, "Pasta") }
  reporter.post_call(Server.reports.mine())
}

test "nobody can tell who made a report, even once it's claimed, thrown out or put back" {
  set_time_limit(5m)
  two_worlds.run(play, worlds => {
    Office { ann, bo, cy, admin } = new_office()
    _ = worlds.secretly_either(
      owner: bo,
      outsiders: [copy ann, copy admin, anonymous()],
      () => report_three(bo),
      () => report_three(cy),
    )

    ids = ann.send(Server.answers.questions()).map(question => question.id)
    skip_days(4)
    ann.send(Server.reports.say_mine(ids[0]))
    give(ann, ids[0], admin)
    give(admin, ids[0], ann)
    ann.send(Server.flags.renew(put_in_flagged(ann, "Rice", admin)))
    for id in ids[1..] { open_and_throw_out(admin, id, "Pasta") }
    admin.send(Server.containers.put_back(ids[2]))
    for outsider in [ann, admin] {
      for i, id in ids {
        expect outsider.send(Server.reports.withdraw(id)) fails e
          and e.kind == if i == 2 { :forbidden } else { :invalid }
      }
    }
  })
}

test "nobody can tell who has answered, who is waited for, or that they're away today" {
  set_time_limit(5m)
  two_worlds.run(play, worlds => {
    Office { ann, bo, cy, admin } = new_office()

    // The card's date is meant to show, so the same days count for both. Only Bo is away today.
    go_away(bo, 1, 5)
    go_away(cy, 2, 5)
    (pasta, milk) = (report(ann, "Pasta"), put_in(ann, "Oat milk"))
    offer(ann, milk)
    _ = worlds.secretly_either(
      owner: bo,
      outsiders: [ann, copy admin],
      () => bo.post_call(Server.answers.say_not_mine(pasta)),
      () => cy.post_call(Server.answers.set_long_leave(true)),
    )

    admin.send(taking(milk, "Oat milk"))
    expect open_and_throw_out(admin, pasta, "Pasta") fails e
      and e.message.contains("still has time")
  })
}
