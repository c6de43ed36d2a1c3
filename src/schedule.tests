import test_tabs { BrowserTab, becomes_true, browser_only, css }
import server/scenarios { TestClient, wait }
import ../share/membership { day, member_of }
import ./account { joined }
import ./bookings { book_run, open_ids }
import ./cast { Cast, slot }
import ./main { play }
import ./outlook { figures_for }
import ./posts { add_post, change_rate, retire }
import ./roster { set_dates }

with scenarios

// A month is written as "2027-02".
pub fn seats_in(client: TestClient, month: Str) -> List<Seat> {
  client.send(Server.schedule.of_month(day("{month}-01").year_month())).flat_map(it => it.seats)
}

pub fn empty_in(client: TestClient, month: Str) -> Int {
  seats_in(client, month).count(it => it.is_empty)
}

pub fn booked_in(client: TestClient, month: Str) -> List<Text> {
  seats_in(client, month).filter_map(seat => {
    Holder { name, institute, .. } = try seat.holder
    "{seat.slot.day.day} {seat.slot.period.name} {seat.post}: {name}, {institute}, {seat.points}"
  })
}

test "a seat has the rate and the institute of its own date" {
  play(() => {
    Cast { admin, ann, bo, ann_id, bern, pisa, leader, .. } = Cast()
    book_run(ann, slot("2027-02-01", :night, leader), "2027-02-03")
    change_rate(admin, leader, "2027-02-03", 20, 1)
    set_dates(admin, ann_id, [
      member_of(bern, "2020-01-01", "2027-02-01"),
      member_of(pisa, "2027-02-02"),
    ])
    expect booked_in(bo, "2027-02") == [
      "1 night Leader: Ann, Bern, 15",
      "2 night Leader: Ann, Pisa, 15",
      "3 night Leader: Ann, Pisa, 21",
    ]
  })
}

test "a seat is empty until its shift ends, unless its post is retired" {
  play(() => {
    Cast { admin, ann, trap, .. } = Cast()
    retire(admin, trap)
    expect seats_in(ann, "2027-01").size == 31 * 3
    expect empty_in(ann, "2027-01") == 23 * 3 and empty_in(ann, "2026-12") == 0
    expect seats_in(ann, "2027-01").count(it => it.may_book) == 23 * 3 - 1
    expect seats_in(admin, "2027-01").count(it => it.may_book) == 23 * 3
    expect empty_in(ann, "2029-01") == 31 * 3
    expect not seats_in(ann, "2029-01").any(it => it.may_book)
    wait(5h)
    expect empty_in(ann, "2027-01") == 23 * 3 - 1
  })
}

// ## Through the page

test "a researcher books three nights from an empty seat, and another sees them" with test_tabs {
  play(() => {
    Cast { admin, ann, bo, .. } = Cast()
    (tab, bos) = (ann.open_tab("/"), bo.open_tab("/schedule/2027-02"))
    tab.click("Schedule")
    expect tab.texts(css(".stats dd"))[..2] == ["138", "0"]
    expect tab.texts(css("span.empty-seat")) == ["Empty", "Empty"]
    tab.click("Next month")
    expect tab.texts(css(".stats dd"))[0] == "168" and tab.count(css("button.empty-seat")) == 168

    tab.click("Book Leader on the night shift of 1 Feb 2027")
    tab.type(css("input[name=last_day]"), "2027-02-03")
    tab.click(css("dialog .primary"))
    expect tab.texts(css("#schedule .mine")) == ["Ann Bern", "Ann Bern", "Ann Bern"]
    expect becomes_true(10s, () => bos.texts(css(".stats dd"))[..2] == ["165", "3"])
    expect bos.texts(css("#schedule tr:nth-child(3) td:nth-child(4) .seat > *"))
      == ["Leader 15 points", "Ann Bern", "Trap 12 points", "Book"]
    expect bos.count(css("#schedule .mine")) == 0

    bos.click("Book Leader on the night shift of 4 Feb 2027")
    bos.type(css("input[name=day]"), "2027-02-03")
    bos.click(css("dialog .primary"))
    expect bos.has_text(
      css("dialog"),
      "Ann is already booked as Leader for the night shift of 3 Feb",
    )
    expect joined("di").open_tab("/schedule/2027-02").is_visible("You're nearly in")
  })
}

test "Book shows each rate that its days span, and a booking's page has its own date's figures"
    with test_tabs {
  play(() => {
    Cast { admin, ann, ann_id, bern, leader, .. } = Cast()
    change_rate(admin, leader, "2027-02-03", 20, 6)
    (tab, choice) = (ann.open_tab("/schedule/2027-02"), css("dialog option:first-child"))
    tab.click("Book Leader on the night shift of 1 Feb 2027")
    expect tab.texts(choice) == ["Leader (10 points, 15 at night)"]
    tab.type(css("input[name=last_day]"), "2027-02-04")
    expect tab.texts(choice)
      == ["Leader (10 points, 15 at night; 20 points, 26 at night from Feb 3, 2027)"]
    tab.click(css("dialog .primary"))
    expect ann.send(Server.bookings.open()).map(row => row.points) == [15, 15, 26, 26]
    expect figures_for(ann, 2027) == ["Bern 0 82 28 54", "Oslo 0 0 27 -27", "Pisa 0 0 27 -27"]

    ids = open_ids(ann)
    ann.send(Server.bookings.cancel(ids))
    set_dates(admin, ann_id, [member_of(bern, "2020-01-01", "2027-02-02")])
    tab.visit("/bookings/{ids[1]}")
    expect tab.texts(css(".facts dd")) == ["Ann", "Leader", "Bern", "15"]
    tab.visit("/bookings/{ids[2]}")
    expect tab.texts(css(".facts dd")) == ["Ann", "Leader", "None", "26"]
  })
}

test "a coordinator books someone else for a shift that's under way" with test_tabs {
  play(() => {
    tab = Cast().admin.open_tab("/schedule/2027-01")
    tab.click("Book Leader on the day shift of 9 Jan 2027")
    tab.type("Person", "Bo")
    tab.click(css("[role=option]", text: "Bo"))
    tab.click(css("dialog .primary"))
    expect tab.texts(css("#schedule .claimant")) == ["Bo Oslo"]
  })
}

test "a month with no posts, or outside the app's dates, has no seats" with test_tabs {
  play(() => {
    Cast { admin, ann, leader, trap, .. } = Cast()
    retire(admin, trap)
    month = each("1979-12", "2027-02", "2100-01")
    if month == "2027-02" { retire(admin, leader) }
    expect ann.open_tab("/schedule/{month}")
      .is_visible("There are no posts to staff in this month.")
  })
}

fn days_marked(tab: BrowserTab) -> List<Text> { tab.texts(css("#schedule td:has(#today)")) }

test "only the current month marks today, which changes at midnight in Geneva" with test_tabs {
  play(() => {
    Cast { ann, .. } = Cast()
    wait(24h * 19 + 13h + 59m)
    tab = ann.open_tab("/schedule/2027-01")
    expect days_marked(tab) == ["Thu 28 Today"]
    expect tab.attribute("Go to today", "href") == "#today"
      and tab.texts(css(".stats dd"))[3] == "Thu 28"
    for month in ["2027-02", "2026-12", "2028-01"] {
      tab.visit("/schedule/{month}")
      expect days_marked(tab).is_empty() and not tab.is_visible("Go to today")
    }

    wait(1m)
    tab.visit("/schedule/2027-01")
    expect days_marked(tab) == ["Fri 29 Today"]
  })
}

test "a month with no seats has no link to today" with test_tabs {
  play(() => {
    Cast { admin, ann, leader, trap, .. } = Cast()
    retire(admin, trap)
    retire(admin, leader)
    expect not ann.open_tab("/schedule/2027-01").is_visible("Go to today")
  })
}

test "the link to today brings that day into view on a phone, each time" with test_tabs {
  browser_only()
  play(() => {
    Cast { admin, ann, .. } = Cast()
    wait(24h * 19)
    tab = ann.open_tab("/schedule/2027-01")
    tab.resize(390, 800)
    expect tab.bounding_box("Go to today").y < 400.0 and tab.bounding_box(css("#today")).y > 800.0
    for _ in 0..2 {
      tab.click("Go to today")
      wait(2s)
      (top_bar, row) =
        (tab.bounding_box(css(".shell > header")), tab.bounding_box(css("tr:has(#today)")))
      bottom_bar = tab.bounding_box(css(".shell > header nav"))
      expect top_bar.y + top_bar.height <= row.y and row.y + row.height <= bottom_bar.y
    }
  })
}
