import test_tabs { role }
import server/scenarios { anonymous }
import ./account
import ./helpers {
  Office, invited, joined, march, new_office, open_and_throw_out, put_in_flagged, set_settings,
  signed_in, skip_days, time_left,
}
import ./main { play }

with scenarios

test "staff choose the time zone and a countdown's length" with test_tabs {
  play(() => {
    admin = signed_in("admin")
    expect not joined("Ann").open_tab("/").is_visible("Set up your office")
    tab = admin.open_tab("/")
    tab.click("Set up your office")
    tab.type("Time zone", "new york")
    tab.click(role(:option, "America/New York"))
    tab.type("Working days to rescue food", "0")
    tab.click("Save")
    expect tab.is_visible("Choose from 1 to 10 days.")
    tab.type("Working days to rescue food", "5")
    tab.click("Save")
    expect admin.send(Server.office.settings())
      == Settings { time_zone: "America/New_York", rescue_days: 5 }
    tab.click("Fridge")
    expect not tab.is_visible("Set up your office")
  })
}

test "the longest countdown is ten days, and one from a Saturday takes two whole weeks"
    with test_tabs {
  play(() => {
    Office { ann, bo, admin, .. } = new_office()
    tab = admin.open_tab("/office")
    tab.type("Working days to rescue food", "11")
    tab.click("Save")
    expect tab.is_visible("Choose from 1 to 10 days.")
    tab.type("Working days to rescue food", "10")
    tab.click("Save")
    tab.close()

    skip_days(5)
    curry = put_in_flagged(ann, "Curry", bo)
    expect time_left(bo, curry) == (10, march(19))
    skip_days(13)
    expect open_and_throw_out(bo, curry, "Curry") fails e and e.message.contains("still has time")
    skip_days(1)
    open_and_throw_out(bo, curry, "Curry")
  })
}

test "settings are refused from a member, or with a zone that doesn't exist" {
  play(() => {
    shortening = Server.office.update(Edit.of(Settings {}, Settings { rescue_days: 1 }))
    expect joined("Ann").send(shortening) fails e and e.kind is :forbidden
    expect set_settings(signed_in("admin"), Settings { time_zone: "Mars/Olympus" }) fails e
      and e.message == "Choose a time zone from the list."
  })
}

test "once there's a work domain, any other address needs an invitation" {
  play(() => {
    admin = signed_in("admin")
    set_settings(admin, Settings { email_domain: "Example.com" })
    _ = joined("Ann")
    for email in ["mal@notexample.com", "mal@example.com.example.net", "example.com@example.net"] {
      expect anonymous().send(Server.account.join("Mal", email, "a-password", none)) fails e
        and e.message.contains("ask for an invitation")
    }

    set_settings(admin, Settings { email_domain: "example.net" })
    _ = invited("cleaner")
  })
}
