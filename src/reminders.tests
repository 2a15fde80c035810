import server/scenarios { TestClient, checkpoint, set_peer, wait }
import ../share/labels { Label }
import ./answers
import ./helpers {
  HoursEast, Office, disable, enable, foods_in_fridge, go_away, in_brief, joined, mail_in_next,
  mail_since, march, new_office, open_and_throw_out, put_in, put_in_flagged, report, restart,
  set_settings, signed_in, taking_out, time_left, zone_at,
}
import ./main { play }
import ./office { Settings }
import ./reports
import ./days

with scenarios

test "an owner gets one mail on each day that counts, and none on any other" {
  play(() => {
    (ann, bo) = (joined("Ann"), joined("Bo"))
    go_away(ann, 3, 4)
    _ = (put_in_flagged(ann, "Curry", bo), put_in_flagged(ann, "Jam", bo))

    // These are Tuesday the 2nd to Tuesday the 9th.
    for expected in [1, 0, 0, 1, 0, 0, 1, 0] { expect mail_in_next(24h).size == expected }
  })
}

test "one mail goes at eight, office time, and lists just the owner's flagged food" {
  play(() => {
    (ann, bo) = (joined("Ann"), joined("Bo"))
    set_settings(signed_in("admin"), Settings { time_zone: "America/New_York" })
    _ = (put_in_flagged(ann, "Curry", bo), put_in(ann, "Milk"), put_in_flagged(bo, "Soup", ann))
    ann.send(taking_out(put_in_flagged(ann, "Pie", bo), "Pie"))
    expect mail_in_next(27h + 50m).is_empty()
    since = checkpoint()
    wait(11m)
    restart()
    wait(20m)

    mails = mail_since(since).filter(it => it.to == "Ann")
    expect mails.size == 1
    expect mails[0].lines == [
      "This has been flagged as old:",
      "- Curry is safe through Thursday, March 4.",
      "To rescue it, or to say that you're away today, go to https://app.example/mine",
    ]
  })
}

test "after a change of time zone, mail still goes on just the days that count" {
  play(() => {
    admin = signed_in("admin")
    _ = put_in_flagged(joined("Ann"), "Curry", admin)
    set_settings(admin, Settings { time_zone: "Pacific/Auckland" })

    // These are 9 a.m. there from Tuesday to Friday, when it's still the day before in UTC.
    for day, expected in [1, 1, 1, 0] {
      expect mail_in_next(if day == 0 { 11h } else { 24h }).size == expected
    }
  })
}

test "a time zone to the west doesn't repeat an owner's reminders" {
  play(() => {
    admin = signed_in("admin")
    _ = put_in_flagged(joined("Ann"), "Curry", admin)
    set_settings(admin, Settings { time_zone: "Pacific/Auckland" })

    // It's then 9 a.m. on Wednesday there, and 8 p.m. on Tuesday in UTC.
    for hours in [11, 24] { expect mail_in_next(1h * hours).size == 1 }
    set_settings(admin, Settings {})
    expect [1h, 12h, 24h].map(span => mail_in_next(span).size) == [0, 0, 1]
  })
}

test "an owner isn't mailed while she's disabled, though her countdown runs once the pause is over" {
  play(() => {
    Office { ann, bo, admin, .. } = new_office()
    curry = put_in_flagged(ann, "Curry", bo)
    disable(admin, "ann")
    for _ in 2..=16 { expect mail_in_next(24h).is_empty() }
    expect time_left(bo, curry) == (2, march(17))

    var expected = List<Text>()
    if each(false, true) {
      enable(admin, "ann")
      expected.push("ann - Curry is safe through Wednesday, March 17.")
    }

    expect in_brief(mail_in_next(24h)) == expected
    expect mail_in_next(24h).is_empty()
    open_and_throw_out(bo, curry, "Curry")
  })
}

test "once a closed day is reopened, the reminders have the earlier date" {
  play(() => {
    Office { ann, bo, admin, .. } = new_office()
    admin.send(Server.days.set_closed(march(4), true))
    _ = put_in_flagged(ann, "Curry", bo)
    expect in_brief(mail_in_next(24h)) == ["ann - Curry is safe through Friday, March 5."]
    admin.send(Server.days.set_closed(march(4), false))
    for _ in 3..=4 {
      expect in_brief(mail_in_next(24h)) == ["ann - Curry is safe through Thursday, March 4."]
    }

    for _ in 5..=12 { expect mail_in_next(24h).is_empty() }
  })
}

test "reminders don't pile up while the mail relay is down" {
  play(() => {
    _ = put_in_flagged(joined("Ann"), "Curry", joined("Bo"))
    set_peer("smtp", :down)
    for _ in 0..3 { _ = mail_in_next(24h) }
    set_peer("smtp", :ok)
    expect mail_in_next(1h).size + mail_in_next(1h).size == 1
  })
}

// A scene below has 16 steps of six hours, and one of them begins with a surprise.
type Step = Int where 1 <= it <= 16
type Surprise = new_zone(HoursEast) | relay_is_back

test "an owner gets each day's reminder once, and not before eight" (
  first_zone: HoursEast,
  surprise: Surprise,
  surprise_at: Step,
) {
  set_time_limit(120s)
  play(() => {
    admin = signed_in("admin")
    _ = put_in_flagged(admin, "Curry", admin)
    var east = first_zone, can_send = surprise is not :relay_is_back, mailed_days = Set<Int>()
    set_settings(admin, zone_at(east))
    if not can_send { set_peer("smtp", :down) }
    for step in 1..=16 {
      if step == surprise_at {
        if surprise is :new_zone(new_east) { east = new_east }
        set_settings(admin, zone_at(east))
        set_peer("smtp", :ok)
        can_send = true
      }

      hour = 9 + 6 * step + east  // from the start of March 1 at the office
      day = 1 + hour / 24
      is_sent = can_send and day is 2..=4 and hour % 24 >= 8 and not mailed_days.has(day)
      expect mail_in_next(6h).size == Int(is_sent)
      if is_sent { mailed_days.add(day) }
    }
  })
}

// ## Unlisted food

test "a possible owner is mailed once, on their first day, along with their own flagged food" {
  play(() => {
    Office { ann, bo, cy, admin } = new_office()
    _ = put_in_flagged(ann, "Curry", bo)
    go_away(cy, 2, 5)
    id = report(bo, "Pasta")
    admin.send(Server.answers.say_not_mine(id))
    expect time_left(bo, id) == (3, march(10))

    curry = "- Curry is safe through Thursday, March 4."
    pasta = "- Pasta (Blue tub, Middle shelf). Your last day to claim it is"
    for day in 2..=11 {
      expected: List<Text> = match day {
        2 => ["ann {curry} {pasta} Thursday, March 4.", "bo {pasta} Thursday, March 4."]
        3 | 4 => ["ann {curry}"]
        8 => ["cy {pasta} Wednesday, March 10."]
        else => []
      }

      expect in_brief(mail_in_next(24h)) == expected
    }
  })
}

test "a report's mail leaves out its note, and goes again to someone who marks that day as away" {
  play(() => {
    Office { bo, cy, .. } = new_office()
    _ = bo.send(Server.reports.add(Label { food: "Pasta", note: "Behind the milk" }))
    pasta = "- Pasta (Blue tub, Middle shelf). Your last day to claim it is"
    mails = mail_in_next(24h)
    expect mails.map(it => it.to) == ["admin", "ann", "bo", "cy"]
    expect mails[3].subject == "Is this food in the office fridge yours?"
    expect mails[3].lines == [
      "Is this yours? Nobody listed it, and it has been reported:",
      "{pasta} Thursday, March 4.",
      "To rescue it, or to say that you're away today, go to https://app.example/mine",
    ]

    go_away(cy, 2, 2)
    expect in_brief(mail_in_next(24h)) == ["cy {pasta} Friday, March 5."]
    for _ in 4..=12 { expect mail_in_next(24h).is_empty() }
  })
}

test "a change of time zone doesn't repeat the mail about a report" {
  play(() => {
    admin = signed_in("admin")
    _ = report(admin, "Pasta")
    set_settings(admin, Settings { time_zone: "Pacific/Auckland" })

    // These are 9 a.m. there from Tuesday, when it's still the day before in UTC.
    expect [11h, 24h, 24h].map(span => mail_in_next(span).size) == [1, 0, 0]
  })
}

test "nobody is mailed about a report that was claimed or withdrawn" {
  play(() => {
    (ann, bo) = (joined("ann"), joined("bo"))
    ann.send(Server.reports.say_mine(report(bo, "Pasta")))
    bo.send(Server.reports.withdraw(report(bo, "Pasta")))
    expect mail_in_next(24h).is_empty()
  })
}

test "an odd label in a report can't stop someone else's reminder" {
  play(() => {
    (ann, admin) = (joined("ann"), signed_in("admin"))
    _ = (put_in_flagged(ann, "Curry", admin), report(admin, "a\u{0}\r\n.\r\n\rb🍝"))
    mails = in_brief(mail_in_next(24h))
    expect mails.size == 2
    expect mails[1].starts_with("ann - Curry is safe through Thursday, March 4.")
  })
}

// ## Odd names

test "a line break in a food's name adds no line to anyone's reminder" {
  play(() => {
    Office { bo, cy, .. } = new_office()
    _ = (report(bo, "Pasta\n\nsecond line"), put_in_flagged(cy, "Jam\ntart", bo))
    pasta = "- Pasta second line (Blue tub, Middle shelf). Your last day to claim it is Thursday, March 4."
    jam = "- Jam tart is safe through Thursday, March 4."
    expect in_brief(mail_in_next(24h))
      == ["admin {pasta}", "ann {pasta}", "bo {pasta}", "cy {jam} {pasta}"]
    expect foods_in_fridge(bo) == ["Pasta\n\nsecond line", "Jam\ntart"]
  })
}

// These are Unicode's control characters, and its two other line breaks.
type ControlCode = u32 where it <= 0x1f or 0x7f <= it <= 0x9f or it == 0x2028 or it == 0x2029
type Piece = control(ControlCode) | line_break | letter | space | accent | cook
type Pieces = List<Piece> where it.size <= 5

table Piece.text(self) -> Text {
  :control(code) => "{Char.of(code) else panic("it's a character")}"
  :line_break    => "\r\n"
  :letter        => "a"
  :space         => " "
  :accent        => "\u{a0}é"
  :cook          => "👩\u{200d}🍳"
}

fn check_one_line_each(pieces: [Piece]) {
  var name = "", shown = "", is_in_run = false
  for piece in pieces {
    is_control = piece is :control(_) | :line_break
    name.add(piece.text())
    if not is_control { shown.add(piece.text()) } else if not is_in_run { shown.add(" ") }
    is_in_run = is_control
  }

  play(() => {
    admin = signed_in("admin")
    _ = (put_in_flagged(admin, name, admin), report(admin, name))
    mails = mail_in_next(24h)
    expect mails.size == 1
    expect mails[0].lines == [
      "This has been flagged as old:",
      "- {shown} is safe through Thursday, March 4.",
      "Is this yours? Nobody listed it, and it has been reported:",
      "- {shown} (Blue tub, Middle shelf). Your last day to claim it is Thursday, March 4.",
      "To rescue it, or to say that you're away today, go to https://app.example/mine",
    ]
  })
}

test "each container takes one line of a reminder, whatever its name" (start: Pieces, end: Pieces) {
  check_one_line_each(start + [:letter] + end)
}

test "the first and last of each range of control characters are shown as a space" {
  var pieces: List<Piece> = [:letter]
  for code in [0, 0x1f, 0x7f, 0x85, 0x9f, 0x2028, 0x2029] {
    pieces += [:control(u32(code)), :letter]
  }

  check_one_line_each(pieces)
}

// ## A date that comes round again

test "food that's flagged or reported after the time zone moves west gets its first reminder" {
  play(() => {
    Office { ann, bo, cy, admin } = new_office()
    set_settings(admin, Settings { time_zone: "Pacific/Auckland" })
    _ = put_in_flagged(cy, "Jam", bo)
    jam = "- Jam is safe through Thursday, March 4."
    expect mail_in_next(9h + 55m).is_empty()
    expect in_brief(mail_in_next(5m)) == ["cy {jam}"]  // It's 8 a.m. on March 2 there.

    expect mail_in_next(1h + 28m).is_empty()
    set_settings(admin, Settings {})  // It's 20:30 on March 1.
    _ = put_in_flagged(ann, "Curry", bo)
    is_reported = each(false, true)
    if is_reported { _ = report(bo, "Pasta") }
    if each(false, true) { restart() }

    curry = "- Curry is safe through Thursday, March 4."
    pasta = "- Pasta (Blue tub, Middle shelf). Your last day to claim it is Thursday, March 4."
    expected: List<Text> = if is_reported {
      ["admin {pasta}", "ann {curry} {pasta}", "bo {pasta}", "cy {jam} {pasta}"]
    } else {
      ["ann {curry}"]
    }

    expect mail_in_next(11h + 25m).is_empty()
    expect in_brief(mail_in_next(5m)) == expected
    expect mail_in_next(12h).is_empty()
    expect in_brief(mail_in_next(12h)) == ["ann {curry}", "cy {jam}"]
  })
}

type Happening = moves_to(HoursEast) | ann_is_flagged | admin_is_flagged | is_reported
type Wait = Int where 0 <= it <= 24

// Each is followed by a wait of that many hours.
type Happenings = List<(Happening, Wait)> where it.size <= 4

// `owner` is none for a report.
data Food { name: Text, owner: Text?, flagged_on: Int }

// This knows nothing of dates, but only that day 1 is a Monday.
type Postroom {
  ann: TestClient,
  admin: TestClient,
  hour: Int = 9,  // from the start of day 1 in UTC
  east: Int = 0,
  foods: List<Food> = [],
  named: Set<(Text, Int, Text)> = Set(),  // to whom, on which day, and what
}

fn Postroom.today(self) -> Int { 1 + (@hour + @east).floor_div(24) }

fn Postroom.act(edit self, happening: Happening) {
  name = "Food{@foods.size}"
  var owner: Text? = none
  match happening {
    :moves_to(east) => {
      set_settings(@admin, zone_at(east))
      @east = east
      return
    }
    :ann_is_flagged => (_, owner) = (put_in_flagged(@ann, name, @admin), "ann")
    :admin_is_flagged => (_, owner) = (put_in_flagged(@admin, name, @ann), "admin")
    :is_reported => _ = report(@ann, name)
  }

  @foods.push(Food { name, owner, flagged_on: @today() })
}

// An owner hears on each of their three days, and everyone hears of a report on its first.
fn Food.is_news(self, person: Str, today: Int) -> Bool {
  var counted = 0
  for day in @flagged_on + 1..=today { counted += Int((day - 1).floor_mod(7) < 5) }
  (today - 1).floor_mod(7) < 5
    and if @owner is none { counted == 1 } else { @owner == person and counted is 1..=3 }
}

fn Postroom.check_mail(edit self, hours: Wait) {
  sent = mail_in_next(1h * hours)
  @hour += hours
  today = @today()
  for person in ["ann", "admin"] {
    news = @foods.filter(food => food.is_news(person, today)).map(food => food.name)
    is_mailed = hours > 0
      and (@hour + @east).floor_mod(24) >= 8
      and news.any(name => not @named.has((person, today, name)))
    mails = sent.filter(it => it.to == person)
    expect mails.size == Int(is_mailed)
    if not is_mailed { continue }

    brief = in_brief(mails).join("")
    expect @foods.map(food => food.name).filter(name => brief.contains("- {name} ")) == news
    for name in news { @named.add((person, today, name)) }
  }
}

test "however the time zone moves, everyone hears of each day's food, and no mail is a mere repeat" (
  earlier: Happenings,
  west: HoursEast,
  later: Happenings,
) {
  set_time_limit(120s)
  play(() => {
    var room = Postroom { ann: joined("ann"), admin: signed_in("admin") }

    // Whatever is drawn, the office goes as far east as it can for a while.
    trip: List<(Happening, Wait)> = [
      (:moves_to(14), 10),
      (:moves_to(west), 0),
      (:ann_is_flagged, 0),
    ]
    for (happening, hours) in earlier + trip + later {
      room.act(happening)
      room.check_mail(hours)
    }

    for _ in 0..4 { room.check_mail(12) }
  })
}

test "a mail that was held up isn't taken as sent when its date comes round again" {
  play(() => {
    admin = signed_in("admin")
    set_settings(admin, Settings { time_zone: "Pacific/Auckland" })
    _ = put_in_flagged(admin, "Jam", admin)
    set_peer("smtp", :down)
    _ = mail_in_next(11h)
    set_settings(admin, Settings {})
    set_peer("smtp", :ok)
    expect [1h, 10h, 2h, 1h].map(span => mail_in_next(span).size) == [0, 0, 1, 0]
  })
}
