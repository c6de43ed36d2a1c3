import test_tabs { css }
import server/scenarios { TestClient, wait }
import ../share/membership { day, member_of }
import ./account { signed_in }
import ./bookings { book_run }
import ./cast { Cast, hand_in, serve, slot }
import ./institutes { add_institute }
import ./main { play }

with scenarios

pub fn add_person(
  coordinator: TestClient,
  name: Name,
  institute_id: Str,
  since: Str = "2026-01-01",
) -> Text {
  coordinator.send(Server.roster.add(name, institute_id, day(since)))
}

pub fn set_dates(coordinator: TestClient, id: Str, memberships: Memberships) {
  saved = coordinator.send(Server.roster.person(id)).details
  _ = coordinator.send(Server.roster.update(id, Edit.of(saved, PersonDetails {
    ..saved,
    memberships,
  })))
}

// A scene starts on 2027-03-01.
test "the roster shows the membership that matters today" {
  play(() => {
    admin = signed_in("admin")
    (bern, oslo) = (add_institute(admin, "Bern"), add_institute(admin, "Oslo"))
    past = member_of(bern, "2020-01-01", "2027-02-28")
    set_dates(admin, add_person(admin, "Moved", bern), [past, member_of(oslo, "2027-03-01")])
    set_dates(admin, add_person(admin, "Coming", bern), [past, member_of(oslo, "2027-03-02")])
    set_dates(admin, add_person(admin, "Gone", bern), [
      past,
      member_of(oslo, "2010-01-01", "2011-01-01"),
    ])
    set_dates(admin, add_person(admin, "Mistake", bern), [])
    expect admin.send(Server.roster.list()).map(row => "{row.standing.name} {row.institute}")
      == ["member Oslo", "joining Oslo", "left Bern", "undated "]
  })
}

test "nobody is listed twice, or under an institute that doesn't exist" {
  play(() => {
    admin = signed_in("admin")
    bern = add_institute(admin, "Bern")
    _ = add_person(admin, "Ann Berg", bern)
    for again in ["ann berg", "Ann\u{a0}Berg", "Ann Berg\u{200b}"] {
      expect add_person(admin, again, bern) fails e and e.message.contains("already on the roster")
    }

    expect add_person(admin, "Bo", "nowhere") fails e
      and e.message == "Choose one of the institutes."
  })
}

test "every version of the dates is kept, and a late save doesn't undo a newer one" {
  play(() => {
    admin = signed_in("admin")
    bern = add_institute(admin, "Bern")
    ann = add_person(admin, "Ann", bern)
    seen = admin.send(Server.roster.person(ann)).details
    leaving = member_of(bern, "2026-01-01", "2026-12-31")
    set_dates(admin, ann, [leaving])
    set_dates(admin, ann, [leaving])

    late = Edit.of(seen, PersonDetails { ..seen, memberships: [] })
    expect admin.send(Server.roster.update(ann, late)) fails e and e.code == "changed_elsewhere"
    versions = admin.send(Server.roster.person(ann)).versions
    expect versions.map(it => it.memberships) == [[leaving], [member_of(bern, "2026-01-01")]]
    expect versions[0].recorded_by == access.Byline { name: "Admin", email: "admin@example.com" }
  })
}

// ## Through the page

test "a coordinator adds someone, and later records their move" with test_tabs {
  play(() => {
    admin = signed_in("admin")
    _ = (add_institute(admin, "Bern"), add_institute(admin, "Oslo"))
    tab = admin.open_tab("/roster")
    expect tab.is_visible("Nobody is on the roster yet.")
    tab.click("Add a person")
    tab.type(css("dialog [name=name]"), "Ann")
    tab.type(css("dialog select"), "Bern")
    tab.type("First day of membership", "2026-09-01")
    tab.click("Save")
    expect tab.texts(css("tbody td")) == ["Ann", "Bern", "Member", "Sep 1, 2026", ""]

    tab.click("Ann")
    tab.click("Edit dates or name")
    tab.type("Last day 1", "2027-01-31")
    tab.click("Add a membership")
    expect tab.value("First day 2") == "2027-02-01"
    tab.type("Institute 2", "Oslo")
    tab.click("Save")
    expect tab.texts(css("#memberships small"))
      == ["Feb 1, 2027 onward", "Sep 1, 2026 to Jan 31, 2027"]
    expect tab.texts(css("#versions p")) == [
      "Bern: Sep 1, 2026 to Jan 31, 2027",
      "Oslo: Feb 1, 2027 onward",
      "Bern: Sep 1, 2026 onward",
    ]
  })
}

test "dates that overlap or run backward are explained, and aren't saved" with test_tabs {
  play(() => {
    admin = signed_in("admin")
    ann = add_person(admin, "Ann", add_institute(admin, "Bern"))
    tab = admin.open_tab("/roster/{ann}")
    tab.click("Edit dates or name")
    tab.click("Add a membership")
    tab.type("Institute 2", "Bern")
    tab.type("First day 2", "2027-01-01")
    tab.click("Save")
    expect tab.has_text(css("dialog"), "Nobody belongs to two institutes on the same day.")
    tab.click("Remove membership 2")
    tab.type("Last day 1", "2025-12-31")
    tab.click("Save")
    expect tab.has_text(css("dialog"), "The last day can't be before the first.")
    expect admin.send(Server.roster.person(ann)).versions.size == 1
  })
}

test "a coordinator is warned of the credit that a backdated move takes with it" with test_tabs {
  play(() => {
    Cast { admin, ann, bo, ann_id, leader, .. } = Cast(today: "2027-03-01")
    serve(admin, ann, slot("2027-02-10", :night, leader))
    serve(admin, ann, slot("2027-02-11", :day, leader))
    serve(admin, ann, slot("2027-02-12", :night, leader))
    _ = hand_in(ann, slot("2027-02-13", :day, leader))
    tab = admin.open_tab("/roster/{ann_id}")
    tab.click("Edit dates or name")
    tab.type("Last day 1", "2027-02-10")
    tab.click("Save")
    expect tab.has_text(css("dialog"), "which is outside these dates")

    tab.click("Add a membership")
    tab.type("Institute 2", "Oslo")
    expect tab.texts(css("dialog .alert"))
      == ["Saving moves 2 accepted shifts, worth 25 points, from Bern to Oslo."]
    tab.click("Save")
    expect tab.texts(css("#credited td:nth-child(n+4)"))
      == ["Oslo", "15", "Oslo", "10", "Bern", "15"]

    expect tab.is_visible("3 accepted shifts, worth 40 points in all.")

    colleague = bo.open_tab("/roster/{ann_id}")
    expect colleague.count(css("#credited tbody tr")) == 3
      and colleague.count(css("#credited tbody a")) == 0
    expect not colleague.is_visible("Edit dates or name")
  })
}

test "a double click on Remove takes away one membership, and not the next as well" with test_tabs {
  play(() => {
    Cast { admin, ann_id, bern, oslo, .. } = Cast(today: "2027-03-01")
    (mistaken, real) = (member_of(oslo, "2025-01-01", "2025-12-31"), member_of(bern, "2026-01-01"))
    set_dates(admin, ann_id, [mistaken, real])
    tab = admin.open_tab("/roster/{ann_id}")
    tab.click("Edit dates or name")
    tab.double_click("Remove membership 1")
    tab.click("Save")
    expect admin.send(Server.roster.person(ann_id)).details.memberships == [real]
  })
}

test "dates can't leave a booking outside them, and a refusal names the earliest" {
  play(() => {
    Cast { admin, ann, ann_id, bern, leader, .. } = Cast()
    book_run(ann, slot("2027-02-10", :day, leader))
    expect set_dates(admin, ann_id, [member_of(bern, "2020-01-01", "2027-02-09")]) fails e
      and e.message
        == "Ann is booked for the day shift of 10 Feb 2027, which is outside these dates. Cancel that booking first."
    set_dates(admin, ann_id, [member_of(bern, "2020-01-01", "2027-02-10")])
    expect book_run(ann, slot("2027-02-11", :day, leader)) fails e
      and e.message.contains("isn't a member of any institute on 11 Feb 2027")

    // These are made later, but are for earlier shifts. One has ended, and been accepted.
    book_run(ann, slot("2027-01-10", :night, leader), "2027-01-12")
    wait(48h)
    serve(admin, ann, slot("2027-01-10", :night, leader))
    gap = [member_of(bern, "2020-01-01", "2027-01-10"), member_of(bern, "2027-02-11")]
    expect set_dates(admin, ann_id, gap) fails e and e.message.contains("night shift of 11 Jan")
    expect set_dates(admin, ann_id, []) fails e
      and e.message.contains("credited for the night shift of 10 Jan")
      and e.message.contains("booked for the night shift of 10 Jan")
  })
}
