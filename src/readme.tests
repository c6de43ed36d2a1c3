// README.md's example, step by step. If this has to change, so does that.
import test_tabs { css, open_tab }
import server/scenarios
import ./account { sign_in_by_form }
import ./main { play }

test "one shift goes from an empty server to the standings" with scenarios, test_tabs {
  play(() => {
    tab = open_tab("/")
    sign_in_by_form(tab, "admin", "a-password")

    tab.click("Setup")
    tab.click("Add a post")
    tab.type("Name", "Leader")
    tab.type("Points for a shift", "10")
    tab.type("Extra for a night", "5")
    tab.click("Save")
    for city in ["Bern", "Oslo"] {
      tab.click("Add an institute")
      tab.type("Name", "University of {city}")
      tab.type("Short name", city)
      tab.click("Save")
    }

    tab.click("Roster")
    for (name, institute) in [("Ann", "Bern"), ("Bo", "Oslo"), ("Cy", "Oslo")] {
      tab.click("Add a person")
      tab.type(css("dialog [name=name]"), name)
      tab.type(css("dialog [name=institute_id]"), institute)
      tab.type("First day of membership", "2020-01-01")
      tab.click("Save")
    }

    tab.click("My shifts")
    tab.click("Hand in a shift")
    tab.type("Served by", "Ann")
    tab.click(css("[role=option]", text: "Ann"))
    tab.type(css("[name=day]"), "2026-06-04")
    tab.click("Night")
    tab.click("Hand in")

    tab.click(css("nav [href='/review']"))
    expect tab.texts(css("tbody td"))[1..5]
      == ["Ann Bern", "Thu, Jun 4, 2026 Night", "Leader", "15"]
    tab.click("Accept Ann's night shift of 4 Jun 2026")

    tab.visit("/?year=2026")
    expect tab.texts(css("#year tbody a")) == ["Bern", "Oslo"]
    expect tab.texts(css("#year td:not(:first-child)")) == ["15", "5", "+10", "0", "10", "−10"]
  })
}
