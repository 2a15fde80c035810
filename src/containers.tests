import test_tabs { css, open_tab }
import server/scenarios { anonymous, becomes_true, move_clock, wait }
import ./helpers {
  HoursEast, foods_in_fridge, history, join_by_form, joined, march, put_in, restart, send_at_once,
  set_settings, signed_in, taking_out, zone_at,
}
import ./main { play }
import ./office { Settings }

with scenarios

test "colleagues see what's in the fridge, even after a restart, and visitors don't" {
  play(() => {
    (ann, bo) = (joined("Ann"), joined("Bo"))
    _ = put_in(ann, "Curry")
    restart()
    expect foods_in_fridge(bo) == ["Curry"]
    expect foods_in_fridge(anonymous()) fails e and e.kind is :signed_out
    expect put_in(anonymous(), "Spam") fails e and e.kind is :signed_out
  })
}

test "a newcomer finds an empty fridge, and a sign-out clears every tab" with test_tabs {
  play(() => {
    tab = open_tab("/")
    join_by_form(tab, "Ann")
    expect tab.is_visible("0 containers")
    other = open_tab("/")
    other.click("Account")
    other.click("Sign out")
    expect tab.is_visible("Sign in") and not tab.is_visible("0 containers")
  })
}

test "a container is drawn on its shelf, in its shape and color, for everyone" with test_tabs {
  play(() => {
    (ann, bo) = (joined("Ann").open_tab("/"), joined("Bo").open_tab("/"))
    ann.click("Add a container")
    ann.type("What's in it", " ")
    ann.click("Jar")
    ann.click("Red")
    ann.type("Where", "door")
    ann.click("Put it in")
    expect ann.is_visible("Say what's in it, in up to 40 characters.")
    ann.type("What's in it", "Kimchi")
    ann.click("Put it in")

    expect ann.texts(css(".shelf-door .tape span")) == ["Kimchi", "You"]
    expect becomes_true(15s, () => bo.texts(css(".tape span")) == ["Kimchi", "Ann"])
    expect bo.count(css(".shelf-door .jar")) == 1
    expect bo.attribute(css(".tile .drawing"), "fill") == "#e2544b"
    bo.click(css(".food", text: "Kimchi"))
    expect bo.is_visible("Red jar · Door")
  })
}

test "a search finds containers by their food, owner and looks" with test_tabs {
  play(() => {
    (ann, bo) = (joined("Ann"), joined("Bo"))
    _ = (put_in(ann, "Crème fraîche"), put_in(bo, "Soup"))
    _ = ann.send(Server.containers.add(Label { food: "Salad", color: :green }))
    tab = bo.open_tab("/")
    tab.type("Search", "ann")
    expect tab.texts(css(".food")) == ["Crème fraîche", "Salad"]
    expect tab.is_visible("2 of 3 containers")
    tab.type("Search", each("creme", "blue ann"))
    expect tab.texts(css(".food")) == ["Crème fraîche"]
  })
}

test "a container is added once, whatever the network does" with test_tabs {
  play(() => {
    ann = joined("Ann")
    tab = ann.open_tab("/")
    tab.click("Add a container")
    tab.type("What's in it", "Curry")
    tab.set_network(each(:lost_request(1), :lost_reply(1), :repeat(5s)))
    tab.click("Put it in")
    wait(45s)
    expect foods_in_fridge(ann) == ["Curry"]
  })
}

test "an owner moves a container, takes it out, and undoes that" with test_tabs {
  play(() => {
    ann = joined("Ann")
    _ = (put_in(ann, "Curry"), put_in(joined("Bo"), "Soup"))
    move_clock(48h)
    tab = ann.open_tab("/mine")
    expect tab.texts(css(".safe h3")) == ["Curry"] and tab.is_visible("Put in 2 days ago")
    tab.click("Edit Curry")
    tab.type("Where", "top")
    tab.click("Save")
    expect tab.is_visible("Blue tub · Top shelf")

    tab.click("Take out Curry")
    expect tab.is_visible("You have nothing in the fridge.")
      and tab.is_visible("Taken out on Wed, Mar 3")
    expect foods_in_fridge(ann) == ["Soup"]
    tab.click(each("Undo", "Undo Curry"))
    expect foods_in_fridge(ann) == ["Curry", "Soup"]
  })
}

test "nobody else can edit a container, take it out or put it back, not even an admin" {
  play(() => {
    (ann, admin) = (joined("Ann"), signed_in("admin"))
    curry = put_in(ann, "Curry")
    change = Edit.of(Label { food: "Curry" }, Label { food: "Mold" })
    expect admin.send(Server.containers.relabel(curry, change)) fails e and e.kind is :forbidden
    expect admin.send(taking_out(curry, "Curry")) fails e
      and e.message == "That isn't your container."
    ann.send(taking_out(curry, "Curry"))
    expect admin.send(Server.containers.put_back(curry)) fails e and e.kind is :forbidden
    expect admin.send(Server.containers.my_gone()).is_empty()
  })
}

test "a change of time zone doesn't take away an Undo" {
  play(() => {
    ann = joined("Ann")
    curry = put_in(ann, "Curry")
    ann.send(taking_out(curry, "Curry"))
    move_clock(3h)  // It's noon on Monday in UTC, but already Tuesday in Auckland.
    set_settings(signed_in("admin"), Settings { time_zone: "Pacific/Auckland" })
    ann.send(Server.containers.put_back(curry))
    expect foods_in_fridge(ann) == ["Curry"]
  })
}

type Hours = Int where 0 <= it < 24

test "a container keeps the date that it left, and Undo works until just that day ends" (
  first: HoursEast,
  second: HoursEast,
  until_exit: Hours,
) {
  set_time_limit(120s)
  play(() => {
    admin = signed_in("admin")
    set_settings(admin, zone_at(first))
    (curry, soup) = (put_in(admin, "Curry"), put_in(admin, "Soup"))
    move_clock(1h * until_exit)
    for call in [taking_out(curry, "Curry"), taking_out(soup, "Soup")] { admin.send(call) }
    set_settings(admin, zone_at(second))

    exit_hour = 9 + first + until_exit  // from the start of March 1 at the office
    move_clock(1h * (24 - exit_hour.floor_mod(24)) - 2m)
    admin.send(Server.containers.put_back(curry))
    move_clock(2m)
    expect admin.send(Server.containers.put_back(soup)) fails e and e.message.contains("too late")
    expect admin.send(Server.containers.my_gone())[0].left_on == march(1 + exit_hour.floor_div(24))
  })
}

test "a container is forgotten 30 days after it has left, and never while it's in the fridge" {
  play(() => {
    ann = joined("Ann")
    _ = put_in(ann, "Mustard")
    ann.send(taking_out(put_in(ann, "Curry"), "Curry"))
    move_clock(24h * 29)
    wait(5s)
    expect ann.send(Server.containers.my_gone()).size == 1
    move_clock(24h)
    wait(5s)
    expect signed_in("Ann").send(Server.containers.my_gone()).is_empty()
    expect foods_in_fridge(signed_in("Ann")) == ["Mustard"]
  })
}

test "containers carry their owner's new name" with test_tabs {
  play(() => {
    admin = signed_in("admin")
    _ = put_in(admin, "Curry")
    tab = admin.open_tab("/account")
    tab.type("The name on your containers", "Maria")
    tab.click("Change name")
    expect joined("Bo").send(Server.containers.in_fridge())[0].owner == "Maria"
  })
}

test "an owner takes a container out from the fridge's own screen, and undoes that" with test_tabs {
  play(() => {
    ann = joined("Ann")
    _ = put_in(ann, "Curry")
    tab = ann.open_tab("/")
    tab.click(css(".food", text: "Curry"))
    tab.click("Take out Curry")
    expect tab.count(css(".tile, dialog")) == 0
    tab.click("Undo")
    expect tab.texts(css(".food")) == ["Curry"] and tab.count(css("dialog")) == 0
  })
}

test "an owner's history starts with what left last" with test_tabs {
  play(() => {
    ann = joined("Ann")
    (curry, soup, pie) = (put_in(ann, "Curry"), put_in(ann, "Soup"), put_in(ann, "Pie"))
    for call in [taking_out(soup, "Soup"), taking_out(pie, "Pie"), taking_out(curry, "Curry")] {
      ann.send(call)
      move_clock(24h)
    }

    expect ann.open_tab("/mine").texts(css(".gone h3")) == ["Curry", "Pie", "Soup"]
  })
}

test "an owner's history is in order within a day too" {
  play(() => {
    ann = joined("Ann")
    (curry, soup) = (put_in(ann, "Curry"), put_in(ann, "Soup"))
    ann.send(taking_out(soup, "Soup"))
    move_clock(1h)
    ann.send(taking_out(curry, "Curry"))
    expect history(ann) == [curry, soup]
  })
}

test "an owner's history is the reverse of the order in which things left" (
  exits: [(u8, Hours); 4],
) {
  play(() => {
    ann = joined("Ann")
    var inside = exits.map(_ => put_in(ann, "Curry")), left = List<Text>()
    for (pick, hours) in exits {
      id = inside.remove(Int(pick) % inside.size)
      move_clock(1m + 1h * hours)
      ann.send(taking_out(id, "Curry"))
      left.push(id)
    }

    expect history(ann) == left.reversed()
  })
}

test "a device that's behind can't take out or edit a container that was relabeled" {
  play(() => {
    ann = joined("Ann")
    (id, curry) = (put_in(ann, "Curry"), Label { food: "Curry" })
    _ = ann.send(Server.containers.relabel(id, Edit.of(curry, Label { food: "Soup" })))
    expect ann.send(taking_out(id, "Curry")) fails e and e.code == "changed_elsewhere"
    expect ann.send(Server.containers.relabel(id, Edit.of(curry, Label { food: "Pie" }))) fails _
    expect foods_in_fridge(ann) == ["Soup"]
  })
}

test "one person can list 500 containers and no more, until some are forgotten" {
  set_time_limit(120s)
  play(() => {
    ann = joined("Ann")
    for _ in 0..498 { _ = put_in(ann, "Yogurt") }
    ann.send(taking_out(put_in(ann, "Curry"), "Curry"))
    adding = Server.containers.add(Label { food: "Jam" })
    expect send_at_once(List.filled(3, (copy ann, copy adding))).sorted() == [200, 400, 400]
    expect ann.send(adding) fails e and e.message.contains("500 containers")
    _ = put_in(joined("Bo"), "Soup")

    move_clock(24h * 30)
    wait(5s)
    _ = put_in(signed_in("Ann"), "Jam")
  })
}
