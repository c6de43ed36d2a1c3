// Scenes run the real main on a simulated network, disk and clock.
import test_tabs { css }
import server/scenarios { wait }
import ../share/membership { member_of }
import ./account { joined, signed_in }  // so that stet eval has them
import ./bookings { book_run, open_ids }
import ./cast { Cast, hand_in, slot }
import ./review
import ./roster { set_dates }
import ./standings { eventful_winter }

// Starts the server and runs a scene. Put any settings that the server needs here, as in "LIMIT=5".
pub fn play(scene: fn()) {
  settings: [Str] = [
    "ADMIN_EMAIL=admin@example.com",
    "ADMIN_PASSWORD=a-password",
    "SMTP={scenarios.mail_relay_address("smtp")}",
    "MAIL_FROM=app@example.com",
    "SITE_URL=https://app.example",
  ]

  scenarios.run(main, settings: settings, scene)
}

test "clicking and typing at random breaks no screen" with scenarios, test_tabs {
  set_time_limit(5m)
  play(() => {
    cast = eventful_winter()
    book_run(cast.ann, slot("2027-03-02", :day, cast.leader), "2027-03-12")
    wait(72h)
    address = each(
      "/",
      "/months/2027-02",
      "/schedule/2027-03",
      "/roster/{cast.ann_id}/bookings",
      "/bookings/{open_ids(cast.ann)[5]}",
      "/shifts",
      "/review",
      "/roster/{cast.ann_id}",
      "/setup",
      "/accounts",
    )
    cast.admin.open_tab(address).run_random_steps(40)
  })
}

test "the count of waiting shifts is inside its link, at each width" with scenarios, test_tabs {
  play(() => {
    Cast { admin, ann, leader, .. } = Cast(today: "2027-03-01")
    _ = hand_in(ann, slot("2027-02-10", :night, leader))
    tab = admin.open_tab("/review")
    for width in [390, 767, 768, 769, 1_280] {
      tab.resize(width, 800)
      (count, link) =
        (tab.bounding_box(css("nav .count")), tab.bounding_box(css("nav a:has(.count)")))
      expect link.y <= count.y and count.y + count.height <= link.y + link.height
    }
  })
}

// These are the buttons that take their own row out of a list, so that another moves into its
// place.
test "a double click acts on just the row that it began on" with scenarios, test_tabs {
  play(() => {
    Cast { admin, ann, ann_id, bern, leader, .. } = Cast(today: "2027-03-01")
    years = ["2024", "2025", "2026"]
    set_dates(admin, ann_id, years.map(year => member_of(bern, "{year}-01-01", "{year}-12-31")))
    for year in years {
      _ = hand_in(ann, slot("{year}-02-01", :day, leader))
      admin.send(Server.review.send_back(hand_in(ann, slot("{year}-02-02", :day, leader)), "No."))
    }

    row = each(0..3)
    (client, address, rows, button) = each(
      (admin, "/review", "tbody tr", "Accept Ann's day shift of 1 Feb {years[row]}"),
      (ann, "/shifts", ".returned-shift", "Withdraw Ann's day shift of 2 Feb {years[row]}"),
      (admin, "/roster/{ann_id}", ".membership-fields", "Remove membership {row + 1}"),
    )
    tab = client.open_tab(address)
    if address.starts_with("/roster") { tab.click("Edit dates or name") }
    expect tab.count(css(rows)) == 3
    tab.double_click(button)
    wait(15s)
    expect tab.count(css(rows)) == 2
  })
}

test "a double click hands in just the booking that it began on" with scenarios, test_tabs {
  play(() => {
    Cast { ann, leader, .. } = Cast(today: "2027-03-01")
    book_run(ann, slot("2027-03-02", :day, leader), "2027-03-04")
    wait(96h)
    tab = ann.open_tab("/shifts")
    tab.double_click("Hand in Ann's booking for the day shift of {each(2..=4)} Mar 2027")
    wait(15s)
    expect tab.count(css("#due tbody tr")) == 2
  })
}
