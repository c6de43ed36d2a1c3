import server/scenarios { TestClient, wait }
import ../share/membership { day, member_of }
import ./bookings { book_run }
import ./cast { Equals, slot }
import ./main { play }
import ./posts { add_post, change_rate, retire }
import ./roster { set_dates }

with scenarios

// A month is written as "2027-02".
pub fn seats_in(client: TestClient, month: Str) -> List<Seat> {
  client.send(Server.schedule.of_month(day("{month}-01").year_month())).flat_map(it => it.seats)
}

pub fn empty_in(client: TestClient, month: Str) -> Int {
  seats_in(client, month).count(it => it.is_empty)
}

pub fn booked_in(client: TestClient, month: Str) -> List<Text> {
  seats_in(client, month).filter_map(seat => {
    Holder { name, institute, .. } = try seat.holder
    "{seat.slot.day.day} {seat.slot.period.name} {seat.post}: {name}, {institute}, {seat.points}"
  })
}

test "a seat has the rate and the institute of its own date" {
  play(() => {
    Equals { admin, ann, bo, ann_id, bern, pisa, leader, .. } = Equals()
    book_run(ann, slot("2027-02-01", :night, leader), "2027-02-03")
    change_rate(admin, leader, "2027-02-03", 20, 1)
    set_dates(admin, ann_id, [
      member_of(bern, "2020-01-01", "2027-02-01"),
      member_of(pisa, "2027-02-02"),
    ])
    expect booked_in(bo, "2027-02") == [
      "1 night Leader: Ann, Bern, 15",
      "2 night Leader: Ann, Pisa, 15",
      "3 night Leader: Ann, Pisa, 21",
    ]
  })
}

test "a seat is empty until its shift ends, unless its post is retired" {
  play(() => {
    Equals { admin, ann, .. } = Equals()
    retire(admin, add_post(admin, "Trap", 8, 4))
    expect seats_in(ann, "2027-01").size == 31 * 3
    expect empty_in(ann, "2027-01") == 23 * 3 and empty_in(ann, "2026-12") == 0
    expect seats_in(ann, "2027-01").count(it => it.may_book) == 23 * 3 - 1
    expect seats_in(admin, "2027-01").count(it => it.may_book) == 23 * 3
    expect empty_in(ann, "2029-01") == 31 * 3
    expect not seats_in(ann, "2029-01").any(it => it.may_book)
    wait(5h)
    expect empty_in(ann, "2027-01") == 23 * 3 - 1
  })
}
