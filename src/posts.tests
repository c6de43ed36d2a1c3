import test_tabs { css }
import server/scenarios { TestClient }
import ../share/shift { Points }
import ./account { signed_in }
import ./main { play }

pub fn add_post(coordinator: TestClient, name: Name, points: Points, night_bonus: Points) -> Text {
  coordinator.send(Server.posts.add(PostDetails { name, rate: Rate { points, night_bonus } }))
}

pub fn retire(coordinator: TestClient, id: Str) {
  post =
    coordinator.send(Server.posts.list()).first_where(it => it.id == id) else panic("not listed")
  retired = PostDetails { ..post.details, is_retired: true }
  _ = coordinator.send(Server.posts.update(id, Edit.of(post.details, retired)))
}

test "a coordinator adds a post, whose nights have to be worth more, and retires it"
    with scenarios, test_tabs {
  play(() => {
    tab = signed_in("admin").open_tab("/setup")
    tab.click("Add a post")
    tab.type("Name", "Shift leader")
    tab.type("Points for a shift", "10")
    tab.type("Extra for a night", "0")
    tab.click("Save")
    expect tab.is_visible("Enter a whole number from 1 to 100.")
    tab.type("Extra for a night", "4")
    tab.click("Save")
    expect tab.texts(css("#posts tbody td")) == ["Shift leader", "10", "14", "Edit"]

    tab.click("Edit Shift leader")
    tab.click("Retired, so it takes no new shifts")
    tab.click("Save")
    expect tab.is_visible("Retired")
  })
}

test "two posts can't share a name" with scenarios {
  play(() => {
    admin = signed_in("admin")
    _ = add_post(admin, "Shift leader", 10, 5)
    expect add_post(admin, "shift  Leader", 8, 4) fails e
      and e.message == "There's already a post with that name."
  })
}

test "a name that's pasted with a no-break space isn't a second post" with scenarios {
  play(() => {
    admin = signed_in("admin")
    _ = add_post(admin, "Shift leader", 10, 5)
    expect add_post(admin, "Shift\u{a0}leader", 10, 5) fails e
      and e.message == "There's already a post with that name."
  })
}
