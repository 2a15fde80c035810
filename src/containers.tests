import test_tabs { css, open_tab }
import server/scenarios { TestClient, anonymous, kill, start, wait }
import ./account { join_by_form, joined }
import ./main { play }

with scenarios

// Lists a container, and returns its id.
pub fn put_in(owner: TestClient, food: Str) -> Text {
  owner.send(Server.containers.add(Label { food }))
}

pub fn foods_in_fridge(colleague: TestClient) -> List<Text> {
  colleague.send(Server.containers.in_fridge()).map(card => Text(card.label.food))
}

test "colleagues see what's in the fridge, even after a restart, and visitors don't" {
  play(() => {
    (ann, bo) = (joined("Ann"), joined("Bo"))
    _ = put_in(ann, "Curry")
    kill()
    start([])
    expect foods_in_fridge(bo) == ["Curry"]
    expect foods_in_fridge(anonymous()) fails e and e.kind is :signed_out
    expect put_in(anonymous(), "Spam") fails e and e.kind is :signed_out
  })
}

test "a newcomer finds an empty fridge, and a sign-out clears every tab" with test_tabs {
  play(() => {
    tab = open_tab("/")
    join_by_form(tab, "Ann")
    expect tab.is_visible("0 containers")
    other = open_tab("/")
    other.click("Account")
    other.click("Sign out")
    expect tab.is_visible("Sign in") and not tab.is_visible("0 containers")
  })
}
