import test_tabs { css }
import server/scenarios { TestClient }
import ./account { signed_in }
import ./main { play }

pub fn add_institute(coordinator: TestClient, short_name: ShortName) -> Text {
  details = InstituteDetails { name: "University of {short_name}", short_name }
  coordinator.send(Server.institutes.add(details))
}

test "a coordinator adds an institute and renames it" with scenarios, test_tabs {
  play(() => {
    tab = signed_in("admin").open_tab("/setup")
    expect tab.is_visible("No institutes yet.")
    tab.click("Add an institute")
    tab.type("Name", "Aarhus Univresity")
    tab.type("Short name", "Aarhus")
    tab.click("Save")
    tab.click("Edit Aarhus")
    tab.type("Name", "Aarhus University")
    tab.click("Save")
    expect tab.texts(css("#institutes tbody td")) == ["Aarhus", "Aarhus University", "Edit"]
  })
}

test "two institutes can't share a short name, however it's spelled" with scenarios, test_tabs {
  play(() => {
    admin = signed_in("admin")
    _ = add_institute(admin, "Mainz")
    tab = admin.open_tab("/setup")
    tab.click("Add an institute")
    tab.type("Name", "Helmholtz Institute Mainz")
    tab.type("Short name", "MAINZ ")
    tab.click("Save")
    expect tab.is_visible("University of Mainz already has that short name.")
    expect admin.send(Server.institutes.list()).size == 1
  })
}
