// The helpers that the test files share. `play`, which starts a scene, is in main.tests, since it
// calls main.
//
// `Server.FILE.NAME(…)` makes the call that the page would. A client's `send` sends it and returns
// the result, or fails as it would on the page. `post_call` returns the whole reply.
//
// Most helpers send their call. `taking`, `taking_out` and `throwing_out` only make one, so that a
// test can send it late, twice or beside another. They take the food's name as its sender saw it.
import calls { Edit, Seen }
import tasks
import test_tabs { BrowserTab }
import time { Date }
import server/scenarios {
  Checkpoint, Reply, TestClient, anonymous, as_user, becomes_true, checkpoint, kill, last_as_reply,
  move_clock, start, wait,
}
import ../share/calendar
import ../share/labels { Label }
import ./account
import ./cards { Card, Item }
import ./cleanouts
import ./containers
import ./days { Stretch }
import ./flags
import ./offers
import ./office { Settings }
import ./people
import ./reports
import ./reset
import ./roles { Role }

// ## The server

pub fn restart() {
  kill()
  start([])
}

// Each client sends its call at the same time. Returns the replies' statuses, in the same order.
pub fn send_at_once<T: Owned>(attempts: [(TestClient, calls.ExportCall<T>)]) -> List<Int> {
  tasks.map_index(attempts.size, i => Int(attempts[i].0.post_call(attempts[i].1).status()))
}

// ## People

// Three colleagues, and the admin.
pub data Office { ann: TestClient, bo: TestClient, cy: TestClient, admin: TestClient }

pub fn new_office() -> Office {
  Office { ann: joined("ann"), bo: joined("bo"), cy: joined("cy"), admin: signed_in("admin") }
}

pub fn joined(name: Str) -> TestClient {
  since = checkpoint()
  _ = post_join(name, none)
  as_user(name).with_login(post_join(name, mailed_code(name, since)))
}

pub fn post_join(name: Str, code: Text?) -> Reply {
  anonymous().post_call(Server.account.join(name, "{name}@example.com", "a-password", code))
}

// The settings in `play` add an admin, who is `signed_in("admin")`.
pub fn signed_in(name: Str) -> TestClient {
  signing_in = Server.account.sign_in("{name}@example.com", "a-password")
  as_user(name).with_login(anonymous().post_call(signing_in))
}

pub fn join_by_form(tab: BrowserTab, name: Str) {
  tab.click("Create an account")
  tab.type("Email", "{name}@example.com")
  tab.type("Name", name)
  tab.type("Password", "a-password")
  since = checkpoint()
  tab.click("Join")
  tab.type("Code", mailed_code(name, since))
  tab.click("Join")
}

pub fn sign_in_by_form(tab: BrowserTab, name: Str, password: Str) {
  tab.type("Email", "{name}@example.com")
  tab.type("Password", password)
  tab.click("Sign in")
}

// Returns someone whom the admin has invited, and their account's id.
pub fn invited(name: Str, role: Role = :member) -> (TestClient, Text) {
  admin = signed_in("admin")
  anonymous().send(Server.reset.set_password(send_invitation(admin, name, role), "a-password"))
  (signed_in(name), id_of(admin, name))
}

// Returns the code in the link that they're mailed.
pub fn send_invitation(sender: TestClient, name: Str, role: Role = :member) -> Text {
  since = checkpoint()
  sender.send(Server.people.invite(name, "{name}@example.com", role))
  mailed_code(name, since)
}

pub fn id_of(staff: TestClient, name: Str) -> Text {
  everyone = staff.send(Server.people.list())
  copy (everyone.first_where(it => it.email == "{name}@example.com") else panic("not listed")).id
}

// To test a refusal, send the call itself, since these two look up the id first.
pub fn disable(staff: TestClient, name: Str) {
  staff.send(Server.people.set_disabled(id_of(staff, name), true))
}

pub fn enable(staff: TestClient, name: Str) {
  staff.send(Server.people.set_disabled(id_of(staff, name), false))
}

// ## Days and settings

// March 1, 2027 is a Monday, and it's the day on which every scene starts. A number outside the
// month runs on into the months around it.
pub fn march(day: Int) -> Date {
  Date { year: 2027, month: 3, day: 1 }.plus_days(day - 1) else panic("that's too far away")
}

pub fn skip_days(days: Int) { move_clock(24h * days) }

// Marks them as away from one day of March through another.
pub fn go_away(colleague: TestClient, first: Int, last: Int) {
  _ = colleague.send(
    Server.days.set_stretch(Stretch { first: march(first), last: march(last) }, true)
  )
}

pub fn clear_days_away(colleague: TestClient, first: Int, last: Int) {
  _ = colleague.send(
    Server.days.set_stretch(Stretch { first: march(first), last: march(last) }, false)
  )
}

// The days of March that are of this kind for them.
pub fn days_that_are(kind: calendar.DayKind, colleague: TestClient) -> List<Int> {
  days = colleague.send(Server.days.mine())
  march(1)
    .through(march(31))
    .filter(day => days.calendar.kind(day) == kind)
    .map(day => Int(day.day))
}

pub fn set_settings(staff: TestClient, chosen: Settings) {
  _ = staff.send(Server.office.update(Edit.of(staff.send(Server.office.settings()), chosen)))
}

pub type HoursEast = Int where -12 <= it <= 14

// These zones' names count hours to the west.
pub fn zone_at(east: HoursEast) -> Settings {
  Settings { time_zone: if east > 0 { "Etc/GMT-{east}" } else { "Etc/GMT+{-east}" } }
}

// ## Looking in the fridge

pub fn foods_in_fridge(colleague: TestClient) -> List<Text> {
  colleague.send(Server.containers.in_fridge()).map(card => Text(card.label.food))
}

pub fn card_of(colleague: TestClient, id: Str) -> Card {
  in_fridge = colleague.send(Server.containers.in_fridge())
  in_fridge.first_where(card => card.id == id) else panic("it isn't in the fridge")
}

// The days that are left, and the date that it's safe through.
pub fn time_left(colleague: TestClient, id: Str) -> (Int, Date) {
  shown = card_of(colleague, id).countdown else panic("it isn't flagged")
  (shown.days_left, shown.last_day)
}

// The ids of their containers that have left the fridge, starting with the latest.
pub fn history(owner: TestClient) -> List<Text> {
  owner.send(Server.containers.my_gone()).map(gone => gone.id)
}

// A container from `put_in`, as a page would have seen it.
pub fn seen(id: Str, food: Str) -> Seen<Item> { Seen.of(Item { id, label: Label { food } }) }

pub fn as_seen_by(colleague: TestClient, id: Str) -> Seen<Item> {
  Seen.of(Item { id, label: card_of(colleague, id).label })
}

// ## Listing, flagging, reporting and giving

// Lists a container, and returns its id.
pub fn put_in(owner: TestClient, food: Str) -> Text {
  owner.send(Server.containers.add(Label { food }))
}

pub fn flag_as_old(colleague: TestClient, id: Str) {
  colleague.send(Server.flags.raise(as_seen_by(colleague, id)))
}

// Lists a container and has it flagged. Returns its id.
pub fn put_in_flagged(owner: TestClient, food: Str, flagger: TestClient) -> Text {
  id = put_in(owner, food)
  flag_as_old(flagger, id)
  id
}

// Reports a container, and returns its id.
pub fn report(reporter: TestClient, food: Str) -> Text {
  reporter.send(Server.reports.add(Label { food }))
}

pub fn offer(owner: TestClient, id: Str) { owner.send(Server.offers.set_offered(id, true)) }

pub fn give(giver: TestClient, id: Str, taker: TestClient) {
  offer(giver, id)
  taker.send(Server.offers.accept(as_seen_by(taker, id)))
}

pub fn taking(id: Str, food: Str) -> calls.ExportCall<()> { Server.offers.accept(seen(id, food)) }

pub fn taking_out(id: Str, food: Str) -> calls.ExportCall<()> {
  Server.containers.take_out(seen(id, food))
}

// ## Cleaning

// Whether a list that's opened now has this container to throw out.
pub fn is_listed(cleaner: TestClient, id: Str) -> Bool {
  _ = cleaner.send(Server.cleanouts.open())
  cleaner.send(Server.cleanouts.lists())?.throw_out.any(line => line.id == id) == true
}

pub fn throwing_out(list: Str, id: Str, food: Str) -> calls.ExportCall<()> {
  Server.cleanouts.throw_out(list, seen(id, food))
}

pub fn open_and_throw_out(cleaner: TestClient, id: Str, food: Str) {
  cleaner.send(throwing_out(cleaner.send(Server.cleanouts.open()), id, food))
}

// The ids on "Leave alone", in the list that she has open.
pub fn left_alone(cleaner: TestClient) -> List<Text> {
  lists = cleaner.send(Server.cleanouts.lists()) else panic("she has no list open")
  lists.leave_alone.map(line => line.id)
}

// ## Mail

// Returns the code in the newest mail to them, which starts with that or with a link that ends in
// it.
pub fn mailed_code(name: Str, since: Checkpoint) -> Text {
  to_them: Text = "MAIL {name.lower_ascii()}@example.com"
  expect becomes_true(20s, () => not since.outgoing_calls(to_them).is_empty())
  line = copy last_as_reply(since.outgoing_calls(to_them)).body.lines()[0]
  Text(line.cut('#').1 else line)
}

// `to` is the address without "@example.com", and `lines` leaves out the blank ones.
pub data Mail { to: Text, subject: Text, lines: List<Text> }

// Lets that much time pass, and 30 seconds more for sending. Returns each mail that went, in the
// order of their addresses.
pub fn mail_in_next(span: Duration) -> List<Mail> {
  since = checkpoint()
  move_clock(span)
  wait(30s)
  mail_since(since)
}

pub fn mail_since(since: Checkpoint) -> List<Mail> {
  sent = since.outgoing_calls("MAIL").map(call => Mail {
    to: call.text.words().list()[1].replace("@example.com", ""),
    subject: call.header("subject"),
    lines: call.body.lines().filter(line => not line.is_empty()).map(line => Text(line)),
  })

  sent.sorted_by(mail => mail.to[..])
}

// Each mail as one text, with whom it's for and its lines about food.
pub fn in_brief(mails: [Mail]) -> List<Text> {
  mails.map(mail => "{mail.to} {mail.lines.filter(line => line.starts_with("- ")).join(" ")}")
}
