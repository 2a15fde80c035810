import tasks
import server/scenarios { TestClient, anonymous, kill, start }
import ./account { joined, signed_in }
import ./containers { foods_in_fridge, put_in, seen, taking_out }
import ./days { go_away }
import ./flags { flag_as_old, put_in_flagged, skip_days }
import ./main { play }

with scenarios

// It's Friday, and the countdown on Ann's curry, which Bo flagged, has just run out. Cy has opened
// a list.
data Friday { ann: TestClient, bo: TestClient, cy: TestClient, curry: Text, list: Text }

fn friday() -> Friday {
  (ann, bo, cy) = (joined("Ann"), joined("Bo"), joined("Cy"))
  curry = put_in_flagged(ann, "Curry", bo)
  skip_days(4)
  list = cy.send(Server.cleanouts.open())
  Friday { ann, bo, cy, curry, list }
}

pub fn throwing_out(list: Str, id: Str, food: Str = "Curry") -> calls.ExportCall<()> {
  Server.cleanouts.throw_out(list, seen(id, food))
}

test "only food whose countdown has run out can be thrown out, even by an admin" {
  play(() => {
    (ann, admin) = (joined("Ann"), signed_in("admin"))
    (curry, milk) = (put_in_flagged(ann, "Curry", admin), put_in(ann, "Milk"))
    skip_days(3)
    early = admin.send(Server.cleanouts.open())
    expect admin.send(throwing_out(early, curry)) fails e and e.message.contains("still has time")
    skip_days(1)
    expect admin.send(throwing_out(early, curry)) fails e
      and e.message.contains("wasn't on your list")

    list = admin.send(Server.cleanouts.open())
    expect admin.send(throwing_out(list, milk, "Milk")) fails e
      and e.message.contains("still has time")
    admin.send(throwing_out(list, curry))
    expect foods_in_fridge(ann) == ["Milk"]
  })
}

test "a renewed container can't be thrown out from an older list, even when it's due again" {
  play(() => {
    Friday { ann, bo, cy, curry, list } = friday()
    ann.send(Server.flags.renew(curry))
    expect cy.send(throwing_out(list, curry)) fails e and e.message.contains("renewed it after")

    kill()
    start([])
    skip_days(10)
    flag_as_old(bo, curry)
    skip_days(4)
    expect cy.send(throwing_out(list, curry)) fails e and e.message.contains("renewed it after")

    new_list = cy.send(Server.cleanouts.open())
    expect cy.send(throwing_out(list, curry)) fails e and e.message.contains("no longer open")
    cy.send(Server.cleanouts.finish(list))
    cy.send(throwing_out(new_list, curry))
  })
}

test "a listed container is spared by a day away, a flag that's taken back, or being taken out" {
  play(() => {
    Friday { ann, bo, cy, curry, list } = friday()
    rescue = each(1, 2, 3)
    match rescue {
      1 => go_away(ann, 4, 4)
      2 => bo.send(Server.flags.take_back(curry))
      else => ann.send(taking_out(curry, "Curry"))
    }

    reason = if rescue == 3 { "already been taken out" } else { "given more time" }
    expect cy.send(throwing_out(list, curry)) fails e and e.message.contains(reason)
    expect cy.send(Server.cleanouts.lists())?.throw_out.size == 0
  })
}

test "a list works only for its own cleaner, until she finishes" {
  play(() => {
    Friday { bo, cy, curry, list, .. } = friday()
    expect anonymous().send(throwing_out(list, curry)) fails e and e.kind is :signed_out
    expect bo.send(throwing_out(list, curry)) fails e and e.message.contains("no longer open")
    bo.send(Server.cleanouts.finish(list))
    expect cy.send(Server.cleanouts.lists()) is not none
      and bo.send(Server.cleanouts.lists()) is none
    cy.send(Server.cleanouts.finish(list))
    expect cy.send(throwing_out(list, curry)) fails e and e.message.contains("no longer open")
  })
}

test "when an owner renews as two cleaners throw out, exactly one of the three succeeds" {
  play(() => {
    Friday { ann, bo, cy, curry, list } = friday()
    attempts = [
      (copy ann, Server.flags.renew(curry)),
      (copy bo, throwing_out(bo.send(Server.cleanouts.open()), curry)),
      (copy cy, throwing_out(list, curry)),
    ]
    simulate(only: [], () => {
      statuses = tasks.map_index(3, i => Int(attempts[i].0.post_call(attempts[i].1).status()))
      expect statuses.sorted() == [200, 400, 400]
      expect foods_in_fridge(ann).has("Curry") == (statuses[0] == 200)
    })
  })
}
