// Each of these plays a scene twice, changing only a secret, and fails if any route then sends an
// outsider something different.
import server/scenarios { anonymous }
import server/two_worlds
import ./account { joined, signed_in }
import ./containers { put_in, seen }
import ./countdown { march }
import ./days
import ./flags { skip_days }
import ./main { play }
import ./cleanouts

with scenarios

test "neither the owner nor an admin can tell who flagged a container" {
  set_time_limit(5m)
  two_worlds.run(play, worlds => {
    (ann, bo, cy, admin) = (joined("Ann"), joined("Bo"), joined("Cy"), signed_in("admin"))
    curry = put_in(ann, "Curry")
    flagging = Server.flags.raise(seen(curry, "Curry"))
    _ = worlds.secretly_either(
      owner: bo,
      outsiders: [copy ann, copy admin, anonymous()],
      () => bo.post_call(flagging),
      () => cy.post_call(flagging),
    )

    skip_days(4)
    for outsider in [ann, admin] {
      expect outsider.send(flagging) fails e and e.message.contains("already flagged")
      expect outsider.send(Server.flags.take_back(curry)) fails e and e.kind is :forbidden
      _ = outsider.send(Server.cleanouts.open())
    }
  })
}

test "nobody else can tell of a day away that no countdown reaches" {
  set_time_limit(5m)
  two_worlds.run(play, worlds => {
    (ann, bo, admin) = (joined("Ann"), joined("Bo"), signed_in("admin"))
    _ = put_in(ann, "Curry")
    _ = worlds.secretly(
      owner: ann,
      outsiders: [bo, admin, anonymous()],
      () => ann.post_call(Server.days.set_away(march(17), true)),
    )
  })
}
