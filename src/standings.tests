import calls { Seen }
import test_tabs { becomes_true, css }
import server/scenarios { TestClient }
import ../share/membership { member_of }
import ./account { signed_in }
import ./cast { Cast, hand_in, serve, shift_at, slot }
import ./institutes { InstituteDetails, add_institute }
import ./main { play }
import ./posts { change_rate }
import ./roster { add_person, set_dates }
import ./review

with scenarios

// The cast on 1 March, with other dates, and with Trap worth 6 points, or 9 at night. Ann, Bo and
// Cy joined in 2026. Ann moves from Bern to Oslo on 11 February, Cy is at Bern throughout, and Di
// joins Pisa on 20 February. By hand:
//
//              Bern               Oslo               Pisa
//              days earned share  days earned share  days earned share
//   January      62     25    21    31      6    10     0      0     0
//   February     38     15    14    46     19    17     9      0     3
//   March        31      0     0    62      0     0    31      0     0
pub fn eventful_winter() -> Cast {
  cast = Cast(today: "2027-03-01")
  Cast { admin, ann, bo, ann_id, bo_id, cy_id, bern, oslo, pisa, leader, trap, .. } = cast
  change_rate(admin, trap, "1980-01-01", 6, 3)
  set_dates(admin, bo_id, [member_of(oslo, "2026-01-01")])
  set_dates(admin, cy_id, [member_of(bern, "2026-01-01")])
  _ = add_person(admin, "Di", pisa, "2027-02-20")
  serve(admin, bo, slot("2026-12-31", :night, leader))
  serve(admin, ann, slot("2027-01-01", :day, leader))
  serve(admin, bo, slot("2027-01-01", :day, trap))
  serve(admin, ann, slot("2027-01-31", :night, leader))
  serve(admin, ann, slot("2027-02-10", :night, leader))
  serve(admin, ann, slot("2027-02-11", :evening, leader))
  serve(admin, bo, slot("2027-02-28", :night, trap))
  _ = hand_in(bo, slot("2027-02-15", :day, leader))
  admin.send(Server.review.send_back(hand_in(bo, slot("2027-02-16", :day, leader)), "No."))
  set_dates(admin, ann_id, [
    member_of(bern, "2026-01-01", "2027-02-10"),
    member_of(oslo, "2027-02-11"),
  ])
  cast
}

fn figures(row: Standing) -> Text {
  "{row.short_name}: {row.months.map(it => "{it.days} {it.earned} {it.share}").join(", ")}"
}

test "each month is divided by its own days, and credit stays where it was earned" {
  play(() => {
    year = eventful_winter().ann.send(Server.standings.of_year(2027))
    expect year.rows.map(figures) == [
      "Bern: 62 25 21, 38 15 14, 31 0 0",
      "Oslo: 31 6 10, 46 19 17, 62 0 0",
      "Pisa: 0 0 0, 9 0 3, 31 0 0",
    ]
    expect year.rows.map(row => (row.balance, row.is_mine)) == [(5, false), (-2, true), (-3, false)]
    expect year.shift_count == 6 and year.waiting == 1
  })
}

test "another year has only its own shifts and institutes" {
  play(() => {
    ann = eventful_winter().ann
    past = ann.send(Server.standings.of_year(2026))
    expect past.months.size == 12
    expect past.rows.map(row => "{row.short_name} {row.balance}") == ["Oslo 10", "Bern -10"]
    for year in [0, 2025, 2028, 9999] {
      expect ann.send(Server.standings.of_year(year)).rows.is_empty()
    }
  })
}

test "taking a shift back takes its points out of the shares too" {
  play(() => {
    Cast { admin, ann, leader, .. } = eventful_winter()
    seen = Seen.of(shift_at(ann, slot("2027-01-31", :night, leader)).version)
    admin.send(Server.review.send_back(seen, "Not in the logbook."))
    january = ann.send(Server.standings.of_month(YearMonth { year: 2027, month: 1 }))
    expect january.rows.map(figures) == ["Oslo: 31 6 5", "Bern: 62 10 11"]
  })
}

// Returns what Bern, Oslo and Pisa owe for a month, which its year has to agree with.
fn shares_in(client: TestClient, year: Year, month: time.Month) -> List<Int> {
  alone = client.send(Server.standings.of_month(YearMonth { year, month })).rows
  in_year = client.send(Server.standings.of_year(year)).rows
  shares = alone.sorted_by(row => row.short_name).map(row => row.total.share)
  expect in_year.sorted_by(row => row.short_name).map(row => row.months[month - 1].share) == shares
  shares
}

test "equal institutes take turns to owe the point that's left over" {
  play(() => {
    Cast { admin, ann, leader, .. } = Cast()
    for month in 1..=12 {
      serve(admin, ann, slot("2025-{month.zero_pad(2)}-15", :day, leader))
    }

    expect ann.send(Server.standings.of_year(2025)).rows.map(row => row.total.share) == [40, 40, 40]
    turns = [[4, 3, 3], [3, 4, 3], [3, 3, 4]]
    for month in 1..=12 { expect shares_in(ann, 2025, month) == turns[(month - 1) % 3] }
  })
}

test "the turns begin again each year, and an exact share isn't a turn" {
  play(() => {
    Cast { admin, ann, leader, .. } = Cast()
    for date in ["2025-11-15", "2026-01-15", "2026-03-15"] {
      serve(admin, ann, slot(date, :day, leader))
    }

    serve(admin, ann, slot("2026-02-15", :night, leader))
    expect shares_in(ann, 2025, 11) == [4, 3, 3]
    expect shares_in(ann, 2026, 1) == [4, 3, 3]
    expect shares_in(ann, 2026, 2) == [5, 5, 5]
    expect shares_in(ann, 2026, 3) == [3, 4, 3]
  })
}

// ## Through the page

test "the first screen shows the year's figures, bars and months" with test_tabs {
  play(() => {
    tab = eventful_winter().ann.open_tab("/")
    expect tab.texts(css(".stats dt:first-child"))[0] == "Oslo is"
    expect tab.texts(css(".stats dd")) == ["2 behind", "65", "6", "1"]
    expect tab.texts(css("#year tbody a")) == ["Bern", "Oslo", "Pisa"]
    expect tab.texts(css("#year td:not(:first-child)"))
      == ["40", "35", "+5", "25", "27", "−2", "0", "3", "−3"]
    bars = ["tr:nth-child(1) .ahead", "tr:nth-child(2) .behind", "tr:nth-child(3) .behind"]
    expect bars.map(bar => tab.attribute(css("#year {bar} .balance-bar"), "style") else "")
      == ["width: 50%;", "width: 20%;", "width: 30%;"]
    expect tab.texts(css("#months td"))
      == ["Bern", "+4", "+1", "0", "Oslo", "−4", "+2", "0", "Pisa", "–", "−3", "0"]
    expect tab.texts(css("#months .ahead")) == ["+4", "+1", "+2"]
    expect tab.texts(css("#months .behind")) == ["−4", "−3"]

    tab.click("Previous year")
    expect tab.texts(css(".stats dd")) == ["10 ahead", "15", "1", "0"]
    tab.click("Previous year")
    expect tab.is_visible("No institute has any members in 2025.")
  })
}

test "the standings follow a coordinator's decision as it's made" with test_tabs {
  play(() => {
    Cast { admin, ann, leader, .. } = Cast(today: "2027-03-01")
    tab = ann.open_tab("/")
    expect tab.texts(css(".stats dd")) == ["Level", "0", "0", "0"]
    serve(admin, ann, slot("2027-02-10", :night, leader))
    expect becomes_true(15s, () => tab.texts(css(".stats dd")) == ["10 ahead", "15", "1", "0"])
  })
}

test "a month's screen shows the working behind each share" with test_tabs {
  play(() => {
    tab = eventful_winter().ann.open_tab("/")
    tab.click(css("#months tr:first-child td:nth-child(3) a"))
    expect tab.address() == "/months/2027-02"
    expect tab.texts(css("#division tbody a")) == ["Oslo", "Bern", "Pisa"]
    expect tab.texts(css("#division td:not(:first-child)")).chunks(5).map(row => row.join(" "))
      == ["46 16.82 17 19 +2", "38 13.89 14 15 +1", "9 3.29 3 0 −3"]
    expect tab.has_text(css("#working"), "34 points over 93 member days.")
    expect tab.has_text(css("#working"), "A tie goes to whoever was rounded up in fewer")
  })
}

test "the spreadsheet has each institute's figures for each month" with test_tabs {
  play(() => {
    tab = eventful_winter().ann.open_tab("/")
    tab.click("Spreadsheet")
    file = copy tab.downloads()[0]
    text = file.text().replace("\"", "")
    expect file.name == "shift-credit-2027.csv" and text.lines().size == 10
    expect text.lines()[4..7] == [
      "2027-02,University of Bern,Bern,38,15,14,1",
      "2027-02,University of Oslo,Oslo,46,19,17,2",
      "2027-02,University of Pisa,Pisa,9,0,3,-3",
    ]
  })
}

test "wherever institutes are listed, each has its short name, since only that is unique"
    with test_tabs {
  play(() => {
    (admin, short_names) = (signed_in("admin"), ["INFN Pisa", "INFN Bari"])
    for i, short_name in short_names {
      id = admin.send(Server.institutes.add(InstituteDetails { name: "INFN", short_name }))
      _ = add_person(admin, "Person {i}", id)
    }

    (address, list) = each(
      ("/", "#year"),
      ("/", "#months"),
      ("/months/2027-02", "#division"),
      ("/roster", "main"),
      ("/setup", "#institutes"),
      ("/", "Spreadsheet"),
    )
    tab = admin.open_tab(address)
    rows = if list == "Spreadsheet" {
      tab.click(list)
      tab.downloads()[0].text().lines()[1..].map(line => Text(line))
    } else {
      tab.texts(css("{list} tbody tr"))
    }

    expect rows.all(row => short_names.count(name => row.contains(name)) == 1)
    expect short_names.all(name => rows.any(row => row.contains(name)))
  })
}

test "a screen says that there are no members only when that's so" with test_tabs {
  play(() => {
    Cast { ann, bern, .. } = Cast(today: "2027-03-01")
    year = each(2019, 2020, 2027, 2028, 9999)
    tab = ann.open_tab("/")
    for (address, words) in [
      ("/?year={year}", "No institute has any members"),
      ("/months/{year}-12", "No institute has any members"),
      ("/institutes/{bern}?year={year}", "It has no members"),
    ] {
      tab.visit(address)
      expect tab.has_text(css("main"), words) == (year < 2020)
      expect tab.is_visible("{year} hasn't begun yet.")
        == (year > 2027 and address.contains("year="))
    }
  })
}
