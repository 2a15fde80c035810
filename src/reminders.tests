import server/scenarios { checkpoint, kill, last_as_reply, move_clock, start, wait }
import ./account { joined, signed_in }
import ./containers { put_in, taking_out }
import ./days { go_away }
import ./flags { put_in_flagged, skip_days }
import ./main { play }
import ./office { Settings, set_settings }

with scenarios

test "an owner gets one mail on each day that counts, and none on any other" {
  play(() => {
    (ann, bo) = (joined("Ann"), joined("Bo"))
    go_away(ann, 3, 4)
    _ = (put_in_flagged(ann, "Curry", bo), put_in_flagged(ann, "Jam", bo))

    // These are Tuesday the 2nd to Tuesday the 9th.
    for expected in [1, 0, 0, 1, 0, 0, 1, 0] {
      since = checkpoint()
      skip_days(1)
      wait(30s)
      expect since.outgoing_calls("MAIL").size == expected
    }
  })
}

test "one mail goes at eight, office time, and lists just the owner's flagged food" {
  play(() => {
    (ann, bo) = (joined("Ann"), joined("Bo"))
    set_settings(signed_in("admin"), Settings { time_zone: "America/New_York" })
    _ = (put_in_flagged(ann, "Curry", bo), put_in(ann, "Milk"), put_in_flagged(bo, "Soup", ann))
    ann.send(taking_out(put_in_flagged(ann, "Pie", bo), "Pie"))
    since = checkpoint()
    move_clock(27h + 50m)
    wait(30s)
    expect since.outgoing_calls("MAIL").is_empty()
    wait(11m)
    kill()
    start([])
    wait(20m)

    mails = since.outgoing_calls("MAIL Ann@example.com")
    expect mails.size == 1
    expect last_as_reply(mails).body.lines().filter(line => not line.is_empty()) == [
      "This has been flagged as old:",
      "- Curry is safe through Thursday, March 4.",
      "To rescue it, or to say that you're away today, go to https://app.example/mine",
    ]
  })
}

test "after a change of time zone, mail still goes on just the days that count" {
  play(() => {
    admin = signed_in("admin")
    _ = put_in_flagged(joined("Ann"), "Curry", admin)
    set_settings(admin, Settings { time_zone: "Pacific/Auckland" })

    // These are 9 a.m. there from Tuesday to Friday, when it's still the day before in UTC.
    for day, expected in [1, 1, 1, 0] {
      since = checkpoint()
      move_clock(if day == 0 { 11h } else { 24h })
      wait(30s)
      expect since.outgoing_calls("MAIL").size == expected
    }
  })
}
