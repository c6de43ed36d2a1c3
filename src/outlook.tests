import calls { Seen }
import test_tabs { css }
import server/scenarios { TestClient, wait }
import ../share/membership { member_of }
import ./bookings { book_run, open_ids }
import ./cast { Cast, hand_in, serve, shift_at, slot }
import ./institutes { add_institute }
import ./main { play }
import ./posts { add_post, change_rate }
import ./review
import ./roster { add_person, set_dates }
import ./standings

with scenarios

// Each row has the points earned and booked, the share and the balance, and they're sorted by name.
pub fn figures_for(client: TestClient, year: Year) -> List<Text> {
  rows = client.send(Server.outlook.of_year(year)).map(row => {
    "{row.short_name} {row.total.earned} {row.total.booked} {row.total.share} {row.balance}"
  })

  rows.sorted()
}

test "the outlook follows bookings and a move, and the standings don't" with test_tabs {
  play(() => {
    Cast { admin, ann, bo, cy, ann_id, bern, pisa, leader, .. } = Cast()
    serve(admin, bo, slot("2027-01-04", :day, leader))
    standings_before = ann.send(Server.standings.of_year(2027))
    expect standings_before.rows.map(row => (row.short_name, row.balance))
      == [("Oslo", 7), ("Pisa", -3), ("Bern", -4)]

    book_run(ann, slot("2027-02-01", :night, leader), "2027-02-02")
    book_run(cy, slot("2027-03-01", :day, leader))
    expect ann.send(Server.standings.of_year(2027)) == standings_before
    expect figures_for(bo, 2027) == ["Bern 0 30 17 13", "Oslo 10 0 17 -7", "Pisa 0 10 16 -6"]

    set_dates(admin, ann_id, [
      member_of(bern, "2020-01-01", "2027-02-01"),
      member_of(pisa, "2027-02-02"),
    ])
    expect ann.send(Server.standings.of_year(2027)) == standings_before
    tab = bo.open_tab("/schedule/2027-{each("01", "12")}")
    expect tab.texts(css("#outlook tbody td")).chunks(5).map(row => row.join(" "))
      == ["Bern 0 15 4 +11", "Pisa 0 25 30 −5", "Oslo Yours 10 0 16 −6"]
    expect tab.texts(css(".stats dd"))[2] == "6 behind"
  })
}

test "a booking is left out once its post or its person is credited, and a waiting claim adds nothing" {
  play(() => {
    Cast { admin, ann, bo, cy, leader, trap, .. } = Cast()
    book_run(ann, slot("2027-01-10", :day, leader), "2027-01-15")
    admin.send(Server.bookings.cancel(open_ids(ann)[5..]))
    wait(24h * 7)
    serve(admin, ann, slot("2027-01-10", :day, leader))
    serve(admin, bo, slot("2027-01-11", :day, leader))
    serve(admin, ann, slot("2027-01-12", :day, trap))
    _ = hand_in(ann, slot("2027-01-13", :day, leader))
    _ = hand_in(cy, slot("2027-01-14", :day, leader))
    change_rate(admin, leader, "2027-01-14", 12, 5)

    // Just the 13th and the 14th are still booked, which makes 50 points in all.
    expect figures_for(bo, 2027) == ["Bern 18 22 17 23", "Oslo 10 0 17 -7", "Pisa 0 0 16 -16"]
    covered = shift_at(bo, slot("2027-01-11", :day, leader))
    admin.send(Server.review.send_back(Seen.of(covered.version), "No."))
    expect figures_for(bo, 2027) == ["Bern 18 32 17 33", "Oslo 0 0 17 -17", "Pisa 0 0 16 -16"]
  })
}

test "the outlook is for the month's own year, and lists whoever has members at some time in it"
    with test_tabs {
  play(() => {
    Cast { admin, ann, leader, .. } = Cast()
    _ = add_person(admin, "Di", add_institute(admin, "Lund"), "2027-12-31")
    _ = add_person(admin, "Ed", add_institute(admin, "Graz"), "2028-01-01")
    book_run(ann, slot("2027-12-31", :night, leader), "2028-01-01")
    expect figures_for(ann, 2027)
      == ["Bern 0 15 5 10", "Lund 0 0 0 0", "Oslo 0 0 5 -5", "Pisa 0 0 5 -5"]
    expect ann.open_tab("/schedule/2028-06").texts(css("#outlook .balance strong"))
      == ["+12", "−3", "−3", "−3", "−3"]
    expect ann.open_tab("/schedule/2019-06").is_visible("No institute has any members in 2019.")
  })
}

test "the standings and the outlook mark the institute that the viewer belongs to today"
    with test_tabs {
  play(() => {
    Cast { admin, ann, bo, ann_id, bo_id, bern, oslo, pisa, leader, .. } = Cast()
    serve(admin, ann, slot("2026-06-04", :day, leader))
    set_dates(admin, ann_id, [
      member_of(bern, "2020-01-01", "2026-12-31"),
      member_of(pisa, "2027-01-01"),
    ])
    set_dates(admin, bo_id, [member_of(oslo, "2020-01-01", "2027-01-08")])

    (address, list, label) =
      each(("/?year=2026", "#year", "Pisa is"), ("/schedule/2026-06", "#outlook", "Pisa's outlook"))
    (anns, bos) = (ann.open_tab(address), bo.open_tab(address))
    for tab in [anns, bos] {
      expect tab.texts(css("{list} td:first-child")).map(it => it[..4]) == ["Bern", "Oslo", "Pisa"]
      expect tab.texts(css("{list} .balance strong")) == ["+6", "−3", "−3"]
    }

    expect anns.texts(css("{list} td:has(.badge)")).map(it => it[..10]) == ["Pisa Yours"]
    expect anns.texts(css(".stats div:has(.behind) > *")) == [label, "3 behind"]
    expect bos.count(css("{list} .badge")) == 0
    expect bos.count(css(".stats dd")) == anns.count(css(".stats dd")) - 1
  })
}
