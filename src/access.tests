import server/access_test { Customer }
import server/scenarios { TestClient, anonymous }
import server/two_worlds
import ../share/labels { Label }
import ./containers
import ./days { Stretch }
import ./flags
import ./helpers {
  give, invited, joined, march, offer, open_and_throw_out, put_in, put_in_flagged, signed_in,
  skip_days, taking_out,
}
import ./main { play }
import ./people

// This fails if a user can see or change what's another's, or use what's only for staff. It finds
// each export by itself. What colleagues are meant to share is listed here.
test "each route keeps users apart" with scenarios {
  set_time_limit(5m)
  access_test.run(play, set_up_users, [
    :shared("/_calls/account/join"),
    :shared("/_calls/reset/*"),
    :shared("/_calls/containers/in_fridge"),
    :shared("/_calls/flags/raise"),
    :shared_reply("/_calls/cleanouts/lists"),
    :shared("/_calls/cleanouts/throw_out"),
    :shared_input("POST /_calls/reports/say_mine", "id"),
    :shared_input("POST /_calls/offers/accept", "seen"),
    :shared_reply("/_calls/answers/questions"),
    :shared_input("POST /_calls/answers/say_not_mine", "id"),
    :shared_table("possible_owners"),  // A stored rule lets each of them remove only themselves.
  ])
}

// The test above lets a `:shared` route send anything. This one plays a scene twice, changing only
// a secret, and fails if any route then sends an outsider something different. anonymity.tests does
// the same for the app's other secrets.
test "only staff can tell what a member's email address is" with scenarios {
  set_time_limit(5m)
  two_worlds.run(play, worlds => {
    (admin, (bo, _)) = (signed_in("admin"), invited("bo"))
    _ = worlds.secretly_either(
      owner: admin,
      outsiders: [bo, anonymous()],
      () => admin.post_call(Server.people.invite("Ann", "ann@example.com", :member)),
      () => admin.post_call(Server.people.invite("Ann", "amy@example.com", :member)),
    )
  })
}

// List what a lower role may use after `except`, so that a route that's added later is refused too.
const only_for_admins = """
  /_calls/people/* except /_calls/people/list /_calls/people/invite /_calls/people/withdraw
  /_calls/people/set_disabled
  """

// This is called for each of two users, on one server. If the test can't make an export work, it
// prints a line to add here, and a release waits for that.
fn set_up_users(name: Str) -> Customer {
  (user, signed_out, admin) = (joined(name), joined("old-{name}"), signed_in("admin"))
  expect signed_out.post("/_calls/sign_out", "").status() == 204
  ((clerk, _), (leaver, leaver_id)) =
    (invited("clerk-{name}", :staff), invited("left-{name}", :staff))
  for owner in [copy user, copy leaver] { use_the_fridge(owner, name) }
  user.send(Server.flags.renew(put_in_flagged(user, "{name}'s rice", leaver)))
  user.send(Server.flags.take_back(put_in_flagged(leaver, "{name}'s jam", user)))
  _ = put_in_flagged(leaver, "{name}'s milk", user)
  give(leaver, put_in(leaver, "{name}'s tea"), user)
  clean_the_fridge(user, name)
  Customer {
    people: [user],
    staff: [copy admin, copy clerk],  // They may see every user's data.
    staff_only: ["/_calls/people/*", "/_calls/office/*", "/_calls/days/set_closed"],
    refused: [(signed_out, "/_calls/account/my_name"), (clerk, only_for_admins)],
    leavers: [(leaver, admin.new_call(Server.people.set_disabled(leaver_id, true)))],
  }
}

// This gives each route something of theirs to show or change.
fn use_the_fridge(owner: TestClient, name: Str) {
  soup = Label { food: "{name}'s soup" }
  moving = calls.Edit.of(soup, Label { ..soup, shelf: :door })
  _ = owner.send(Server.containers.relabel(put_in(owner, soup.food), moving))
  owner.send(taking_out(put_in(owner, "{name}'s pie"), "{name}'s pie"))
  offer(owner, put_in(owner, "{name}'s cake"))
  fridays = Stretch { first: march(15), last: march(31), weekday: 5 }
  _ = owner.send(Server.days.set_stretch(fridays, true))
}

fn clean_the_fridge(cleaner: TestClient, name: Str) {
  stew = put_in_flagged(cleaner, "{name}'s stew", cleaner)
  skip_days(7)
  open_and_throw_out(cleaner, stew, "{name}'s stew")
}
