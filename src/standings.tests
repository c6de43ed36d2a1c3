import calls { Seen }
import server/scenarios
import ../share/membership { member_of }
import ./cast { Cast, hand_in, serve, shift_at, slot }
import ./institutes { add_institute }
import ./main { play }
import ./roster { add_person, set_dates }
import ./review

with scenarios

// Ann moves from Bern to Oslo on 11 February. Cy is at Bern throughout, and Di joins Pisa on 20
// February. By hand:
//
//              Bern               Oslo               Pisa
//              days earned share  days earned share  days earned share
//   January      62     25    21    31      6    10     0      0     0
//   February     38     15    14    46     19    17     9      0     3
//   March        31      0     0    62      0     0    31      0     0
pub fn eventful_winter() -> Cast {
  cast = Cast()
  Cast { admin, ann, bo, ann_id, bern, oslo, leader, operator, .. } = cast
  _ = (
    add_person(admin, "Cy", bern),
    add_person(admin, "Di", add_institute(admin, "Pisa"), "2027-02-20"),
  )
  serve(admin, bo, slot("2026-12-31", :night, leader))
  serve(admin, ann, slot("2027-01-01", :day, leader))
  serve(admin, bo, slot("2027-01-01", :day, operator))
  serve(admin, ann, slot("2027-01-31", :night, leader))
  serve(admin, ann, slot("2027-02-10", :night, leader))
  serve(admin, ann, slot("2027-02-11", :evening, leader))
  serve(admin, bo, slot("2027-02-28", :night, operator))
  _ = hand_in(bo, slot("2027-02-15", :day, leader))
  admin.send(Server.review.send_back(hand_in(bo, slot("2027-02-16", :day, leader)), "No."))
  set_dates(admin, ann_id, [
    member_of(bern, "2026-01-01", "2027-02-10"),
    member_of(oslo, "2027-02-11"),
  ])
  cast
}

fn figures(row: Standing) -> Text {
  "{row.short_name}: {row.months.map(it => "{it.days} {it.earned} {it.share}").join(", ")}"
}

test "each month is divided by its own days, and credit stays where it was earned" {
  play(() => {
    year = eventful_winter().ann.send(Server.standings.of_year(2027))
    expect year.rows.map(figures) == [
      "Bern: 62 25 21, 38 15 14, 31 0 0",
      "Oslo: 31 6 10, 46 19 17, 62 0 0",
      "Pisa: 0 0 0, 9 0 3, 31 0 0",
    ]
    expect year.rows.map(row => (row.balance, row.is_mine)) == [(5, false), (-2, true), (-3, false)]
    expect year.shift_count == 6 and year.waiting == 1
  })
}

test "another year has only its own shifts and institutes" {
  play(() => {
    ann = eventful_winter().ann
    past = ann.send(Server.standings.of_year(2026))
    expect past.months.size == 12
    expect past.rows.map(row => "{row.short_name} {row.balance}") == ["Oslo 10", "Bern -10"]
    for year in [0, 2025, 2028, 9999] {
      expect ann.send(Server.standings.of_year(year)).rows.is_empty()
    }
  })
}

test "taking a shift back takes its points out of the shares too" {
  play(() => {
    Cast { admin, ann, leader, .. } = eventful_winter()
    seen = Seen.of(shift_at(ann, slot("2027-01-31", :night, leader)).version)
    admin.send(Server.review.send_back(seen, "Not in the logbook."))
    january = ann.send(Server.standings.of_month(YearMonth { year: 2027, month: 1 }))
    expect january.rows.map(figures) == ["Oslo: 31 6 5", "Bern: 62 10 11"]
  })
}
