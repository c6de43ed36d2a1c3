import calls { Seen }
import tasks
import test_tabs { BrowserTab, becomes_true, css }
import server/scenarios { TestClient, kill, start, wait }
import ../share/membership { day, member_of }
import ../share/shift { Period }
import ./account { joined }
import ./cast { Cast, shift_at, slot }
import ./main { play }
import ./posts { add_post, retire }
import ./review
import ./roster { set_dates }
import ./schedule { booked_in, empty_in }
import ./standings

with scenarios

// Books each day from the slot's to `last`, or just that one.
pub fn book_run(client: TestClient, first: Slot, last: Str = "", person_id: Text? = none) {
  last_day = if last != "" { some(day(last)) } else { none }
  client.send(Server.bookings.book(first, last_day, person_id))
}

// Returns the ids of the client's own bookings that are due or coming, earliest first.
pub fn open_ids(client: TestClient) -> List<Text> {
  client.send(Server.bookings.open()).map(row => row.id)
}

fn days_due(client: TestClient) -> List<Int> {
  client.send(Server.bookings.open()).filter(it => it.stage is :due).map(it => Int(it.slot.day.day))
}

// ## Booking

test "days in a row are booked all or none, and a seat takes one booking" {
  play(() => {
    Cast { admin, ann, bo, leader, trap, .. } = Cast()
    expect empty_in(bo, "2027-02") == 168
    book_run(ann, slot("2027-02-01", :night, leader), "2027-02-03")
    anns = [1, 2, 3].map(n => "{n} night Leader: Ann, Bern, 15")
    expect booked_in(bo, "2027-02") == anns and empty_in(bo, "2027-02") == 165

    expect book_run(bo, slot("2027-02-03", :night, leader), "2027-02-05") fails e
      and e.message == "Ann is already booked as Leader for the night shift of 3 Feb 2027."
    expect book_run(bo, slot("2027-01-30", :night, leader), "2027-02-04") fails e
      and e.message.contains("of 1 Feb 2027")
    expect booked_in(bo, "2027-02") == anns and booked_in(bo, "2027-01").is_empty()

    book_run(bo, slot("2027-02-03", :night, trap), "2027-02-05")
    kill()
    start([])
    expect booked_in(ann, "2027-02") == anns + [3, 4, 5].map(n => "{n} night Trap: Bo, Oslo, 12")
    expect empty_in(ann, "2027-02") == 162

    newcomer = joined("di")
    expect booked_in(newcomer, "2027-02") fails e and e.code == "newcomer"
    expect book_run(newcomer, slot("2027-02-09", :day, trap)) fails e and e.code == "newcomer"
  })
}

test "up to 14 days are booked at once" {
  play(() => {
    Cast { ann, leader, .. } = Cast()
    first = slot("2027-02-02", :day, leader)
    expect book_run(ann, first, "2027-02-16") fails e
      and e.message == "Book up to 14 days at a time."
    expect book_run(ann, first, "2027-02-01") fails e and e.message.contains("before the first")
    book_run(ann, first, "2027-02-15")
    expect booked_in(ann, "2027-02").size == 14
  })
}

test "a booking and a hand-in are each refused in their own words" {
  play(() => {
    Cast { admin, ann, bo_id, leader, .. } = Cast()
    (served, coming) = (slot("2026-12-01", :day, leader), slot("2027-02-01", :day, leader))
    expect ann.send(Server.shifts.hand_in(served, none, "", bo_id)) fails e
      and e.message == "You can only hand in your own shifts."
    expect book_run(ann, coming, person_id: bo_id) fails e
      and e.message == "You can only book yourself."
    expect admin.send(Server.shifts.hand_in(served)) fails e
      and e.message == "Your account isn't on the roster, so say who served the shift."
    expect book_run(admin, coming) fails e
      and e.message == "Your account isn't on the roster, so say who will serve the shift."
    expect ann.send(Server.shifts.hand_in(served, day("2026-12-15"))) fails e
      and e.message == "Hand in up to 14 days at a time."
    expect book_run(ann, coming, "2027-02-15") fails e
      and e.message == "Book up to 14 days at a time."
  })
}

test "nobody is booked twice on one shift, or on two in a row, even by a coordinator" {
  play(() => {
    Cast { admin, ann, ann_id, leader, trap, .. } = Cast()
    book_run(ann, slot("2027-01-31", :night, leader))
    rest = "since they're booked for the night shift of 31 Jan 2027, and need rest between shifts."
    client = each(ann, admin)
    expect book_run(client, slot("2027-01-31", :night, trap), person_id: ann_id) fails e
      and e.message == "Ann is already booked as Leader for the night shift of 31 Jan 2027."
    for next in [slot("2027-01-31", :evening, trap), slot("2027-02-01", :day, trap)] {
      expect book_run(client, next, person_id: ann_id) fails e
        and e.message == "Ann can't be booked for the {next.when()}, {rest}"
    }

    book_run(client, slot("2027-01-31", :day, trap), person_id: ann_id)
    book_run(client, slot("2027-02-01", :evening, trap), person_id: ann_id)
    expect booked_in(ann, "2027-01").size == 2 and booked_in(ann, "2027-02").size == 1
  })
}

test "rest doesn't limit what's handed in" {
  play(() => {
    Cast { ann, leader, .. } = Cast()
    book_run(ann, slot("2027-01-09", :evening, leader))
    wait(24h)
    for period in Period.all { _ = cast.hand_in(ann, slot("2027-01-09", period, leader)) }
  })
}

test "a researcher books themselves before a shift starts, and a coordinator anyone until it ends" {
  play(() => {
    Cast { admin, ann, bo_id, cy_id, leader, .. } = Cast()
    expect book_run(ann, slot("2027-01-09", :day, leader)) fails e
      and e.message == "The day shift of 9 Jan 2027 has started. Ask a coordinator to book it."
    book_run(ann, slot("2027-01-09", :evening, leader))
    book_run(admin, slot("2027-01-09", :day, leader), person_id: bo_id)
    expect book_run(admin, slot("2027-01-08", :night, leader), person_id: cy_id) fails e
      and e.message == "The night shift of 8 Jan 2027 has ended, so it can't be booked."
    expect booked_in(ann, "2027-01")
      == ["9 day Leader: Bo, Oslo, 10", "9 evening Leader: Ann, Bern, 10"]

    book_run(ann, slot("2028-12-31", :night, leader))
    expect book_run(ann, slot("2029-01-01", :evening, leader)) fails e
      and e.message
        == "The evening shift of 1 Jan 2029 is too far ahead. You can book to the end of 2028."
    book_run(admin, slot("2029-01-01", :evening, leader), person_id: cy_id)

    march = slot("2027-03-01", :day, leader)
    expect book_run(ann, march, person_id: cy_id) fails e and e.kind is :forbidden
    expect book_run(admin, march) fails e and e.message.contains("say who")
    expect book_run(admin, march, person_id: "nobody") fails e and e.kind is :not_found
    expect book_run(ann, Slot { ..march, post_id: "nothing" }) fails e and e.kind is :not_found
  })
}

test "a refusal names the earliest date at fault, whatever is wrong with later ones" {
  play(() => {
    Cast { admin, ann, bo, ann_id, bern, leader, trap, .. } = Cast()
    set_dates(admin, ann_id, [member_of(bern, "2020-01-01", "2028-12-29")])
    first = slot("2028-12-25", :day, leader)
    expect book_run(ann, first, "2029-01-02") fails e
      and e.message == "By the roster, Ann isn't a member of any institute on 30 Dec 2028."
    book_run(bo, slot("2028-12-28", :day, leader))
    expect book_run(ann, first, "2029-01-02") fails e and e.message.contains("of 28 Dec 2028")

    retire(admin, trap)
    expect book_run(ann, Slot { ..first, post_id: trap }, "2029-01-02") fails e
      and e.message == "Trap is retired, so it can't be booked for the day shift of 25 Dec 2028."
  })
}

test "of requests that race for a seat, or for a person's rest, just one is saved" {
  play(() => {
    Cast { admin, ann, bo, ann_id, bo_id, leader, .. } = Cast()
    requests = [
      (ann, Period.day, ann_id),
      each((bo, Period.day, bo_id), (admin, Period.evening, ann_id)),
    ]
    simulate(only: [], () => {
      replies = tasks.map_index(2, i => {
        (client, period, id) = requests[i]
        first = slot("2027-02-0{i + 1}", period, leader)
        client.post_call(Server.bookings.book(first, day("2027-02-03"), id))
      })

      expect replies.map(reply => reply.status()).sorted() == [200, 400]
      winner = replies.find_where(reply => reply.status() == 200) else panic("none was saved")
      expect booked_in(ann, "2027-02").size == 3 - winner
    })
  })
}

// ## Handing in

test "a booking is due from its shift's end, until it's claimed or someone else is credited"
    with test_tabs {
  play(() => {
    Cast { admin, ann, bo, leader, .. } = Cast()
    book_run(ann, slot("2027-01-11", :day, leader), "2027-01-14")
    ids = open_ids(ann)
    wait(24h * 5 + 4h + 59m)
    expect days_due(ann) == [11, 12, 13]
    expect admin.send(Server.bookings.all_due()).map(row => row.id) == ids[..3]
    wait(1m)
    expect days_due(ann) == [11, 12, 13, 14]
    expect admin.send(Server.bookings.all_due()).map(row => row.id) == ids

    _ = cast.hand_in(bo, slot("2027-01-13", :day, leader))
    expect days_due(ann) == [11, 12, 13, 14]
    tab = admin.open_tab("/review")
    expect tab.texts(css(".remarks p")) == ["Ann was booked for this."]
    expect tab.is_visible("1 shift is waiting.")
    tab.click("Accept Bo's day shift of 13 Jan 2027")
    expect bo.send(Server.standings.of_year(2027)).rows
        .map(it => (it.short_name, it.total.earned))[0]
      == ("Oslo", 10)
    expect days_due(ann) == [11, 12, 14]

    ann.send(Server.bookings.cancel([ids[3]]))
    ann.send(Server.bookings.hand_in(ids[..2]))
    expect admin.send(Server.review.queue())
        .map(it => (it.person, Int(it.slot.day.day), it.booked is none))
      == [("Ann", 11, true), ("Ann", 12, true)]
    expect days_due(ann).is_empty()

    first = slot("2027-01-11", :day, leader)
    admin.send(Server.review.send_back(Seen.of(shift_at(ann, first).version), "No."))
    expect days_due(ann).is_empty()
    ann.send(Server.shifts.withdraw(Seen.of(shift_at(ann, first).version)))
    expect days_due(ann) == [11]
  })
}

test "a claim to another post on the same shift also keeps a booking from being due" {
  play(() => {
    Cast { admin, ann, leader, trap, .. } = Cast()
    at_trap = slot("2027-01-10", :day, trap)
    book_run(ann, slot("2027-01-10", :day, leader))
    wait(48h)
    seen = cast.hand_in(ann, at_trap)
    expect days_due(ann).is_empty()
    admin.send(Server.review.send_back(seen, "Wrong hours."))
    expect days_due(ann).is_empty()
    returned = Seen.of(shift_at(ann, at_trap).version)
    ann.send(Server.shifts.correct(returned, Slot { ..at_trap, period: :evening }))
    expect days_due(ann) == [10]
  })
}

test "bookings are handed in all or none, by their person or a coordinator" {
  play(() => {
    Cast { admin, ann, bo, ann_id, leader, .. } = Cast()
    book_run(ann, slot("2027-01-10", :day, leader), "2027-01-12")
    book_run(bo, slot("2027-01-10", :evening, leader))
    (anns, bos) = (open_ids(ann), open_ids(bo))
    wait(72h)
    expect ann.send(Server.bookings.hand_in(anns)) fails e
      and e.message
        == "Ann's booking for the day shift of 12 Jan 2027 isn't due, so nothing was handed in."
    expect ann.send(Server.bookings.hand_in([anns[0], anns[0]])) fails e and e.kind is :invalid
    expect ann.send(Server.bookings.hand_in([anns[0], bos[0]])) fails e and e.kind is :not_found
    expect admin.send(Server.review.queue()).is_empty()

    expect bo.send(Server.bookings.all_due()) fails e and e.kind is :forbidden
    expect bo.send(Server.bookings.open(ann_id)) fails e and e.kind is :forbidden
    due = admin.send(Server.bookings.all_due()).map(row => row.id)
    expect due == [anns[0], bos[0], anns[1]]
    admin.send(Server.bookings.hand_in(due))
    expect admin.send(Server.review.queue()).map(row => row.person) == ["Ann", "Bo", "Ann"]
    expect admin.send(Server.bookings.all_due()).is_empty() and open_ids(ann) == [anns[2]]
  })
}

// ## Cancelling

test "a researcher cancels with seven days' notice, and a coordinator at any time" {
  play(() => {
    Cast { admin, ann, bo, leader, .. } = Cast()
    book_run(ann, slot("2027-01-15", :day, leader), "2027-01-16")
    ids = open_ids(ann)
    expect ann.send(Server.bookings.cancel(each(ids, ids.reversed()))) fails e
      and e.message.contains("15 Jan 2027")
      and e.message.ends_with("Ask a coordinator.")
    expect bo.send(Server.bookings.cancel([ids[1]])) fails e and e.kind is :not_found
    expect open_ids(ann) == ids
    ann.send(Server.bookings.cancel([ids[1]]))
    wait(1h)
    admin.send(Server.bookings.cancel([ids[0]]))

    BookingPage { made, cancelled, .. } = ann.send(Server.bookings.one(ids[0]))
    expect made.author.name == "ann" and made.author.email is none
    expect cancelled is some(it)
      and it.author == Byline { name: "Admin", email: none }
      and 1h <= it.at - made.at < 1h + 1m
    shown = admin.send(Server.bookings.one(ids[0]))
    expect shown.made.author.email == "ann@example.com"
    expect shown.cancelled?.author.email == "admin@example.com"
    expect bo.send(Server.bookings.one(ids[0])) fails e and e.kind is :not_found

    book_run(bo, slot("2027-01-15", :day, leader), "2027-01-16")
    expect ann.send(Server.bookings.cancel([ids[1]])) fails e
      and e.message == "Ann's booking for the day shift of 16 Jan 2027 has already been cancelled."
    expect booked_in(ann, "2027-01") == [15, 16].map(n => "{n} day Leader: Bo, Oslo, 10")
  })
}

test "notice runs out at midnight in Geneva" {
  play(() => {
    Cast { ann, leader, .. } = Cast()
    for period in [Period.day, :night] { book_run(ann, slot("2027-01-16", period, leader)) }
    wait(13h + 59m)
    ann.send(Server.bookings.cancel(open_ids(ann)[..1]))
    wait(1m)
    expect ann.send(Server.bookings.cancel(open_ids(ann))) fails e and e.message.contains("notice")
  })
}

test "only a coordinator cancels a booking that was handed in, and the shift stays as it is" {
  play(() => {
    Cast { admin, ann, leader, .. } = Cast()
    book_run(ann, slot("2027-01-10", :day, leader))
    ids = open_ids(ann)
    wait(48h)
    ann.send(Server.bookings.hand_in(ids))
    shifts_before = ann.send(Server.shifts.mine())
    expect ann.send(Server.bookings.cancel(ids)) fails e and e.message.contains("Ask a coordinator")
    admin.send(Server.bookings.cancel(ids))
    expect ann.send(Server.shifts.mine()) == shifts_before

    ann.send(Server.shifts.withdraw(Seen.of(shifts_before[0].version)))
    expect days_due(ann).is_empty()
    expect ann.send(Server.bookings.hand_in(ids)) fails e and e.message.contains("isn't due")
  })
}

test "a booking that's raced for is either handed in or cancelled" {
  play(() => {
    Cast { ann, leader, .. } = Cast()
    book_run(ann, slot("2027-01-10", :day, leader))
    ids = open_ids(ann)
    wait(48h)
    simulate(only: [], () => {
      replies = tasks.map_index(2, i => {
        ann.post_call(
          if i == 0 { Server.bookings.hand_in(ids) } else { Server.bookings.cancel(ids) }
        )
      })

      expect replies.map(reply => reply.status()).sorted() == [200, 400]
      is_cancelled = ann.send(Server.bookings.one(ids[0])).cancelled is not none
      expect ann.send(Server.shifts.mine()).is_empty() == is_cancelled
    })
  })
}

test "past and cancelled bookings are listed 50 at a time, latest first" {
  play(() => {
    Cast { admin, ann, bo, ann_id, leader, .. } = Cast()
    for month in 2..=5 {
      book_run(ann, slot("2027-0{month}-01", :day, leader), "2027-0{month}-14")
    }

    ids = open_ids(ann)
    ann.send(Server.bookings.cancel(ids[1..55]))
    client = each(ann, admin)
    first = client.send(Server.bookings.closed(ann_id))
    rest = client.send(Server.bookings.closed(ann_id, first.earlier else panic("there are 54")))
    expect first.rows.size == 50 and rest.earlier is none
    expect (first.rows + rest.rows).map(row => row.id) == ids[1..55].reversed()
    expect bo.send(Server.bookings.closed(ann_id)) fails e and e.kind is :forbidden
  })
}

// ## Through the page

fn dates_in(tab: BrowserTab, list: Str) -> List<Text> { tab.texts(css("#{list} tbody a")) }

test "a researcher hands in and cancels bookings from My shifts, singly and together"
    with test_tabs {
  play(() => {
    Cast { admin, ann, leader, .. } = Cast()
    book_run(ann, slot("2027-01-10", :night, leader), "2027-01-14")
    book_run(ann, slot("2027-01-21", :day, leader), "2027-01-23")
    wait(24h * 5)
    tab = ann.open_tab("/shifts")
    expect tab.texts(css("#due tbody tr:first-child td"))[1..5]
      == ["Sun, Jan 10, 2027", "Night", "Leader", "15"]
    expect dates_in(tab, "due").size == 4
    expect dates_in(tab, "coming").map(it => it[5..11]) == ["Jan 14", "Jan 21", "Jan 22", "Jan 23"]
    expect tab.texts(css("#coming .decision"))[..2] == ["Ask a coordinator to cancel", "Cancel"]

    tab.click("Hand in Ann's booking for the night shift of 11 Jan 2027")
    wait(1s)
    tab.click("Cancel Ann's booking for the night shift of 12 Jan 2027")
    expect tab.has_text(css("dialog"), "only if its shift wasn't served")
    tab.click("Yes, cancel")
    tab.click(css("#due thead input"))
    tab.click("Hand in selected")
    expect dates_in(tab, "due").is_empty()
    expect admin.send(Server.review.queue()).map(it => Int(it.slot.day.day)) == [10, 11, 13]

    tab.click(css("#coming thead input"))
    tab.click("Cancel selected")
    tab.click("Yes, cancel")
    expect tab.screen().contains("Ask a coordinator.") and dates_in(tab, "coming").size == 4
    tab.click(css("#coming tbody tr:first-child input"))
    tab.click("Cancel selected")
    expect tab.has_text(css("dialog"), "Cancel 3 bookings?")
    tab.click("Yes, cancel")
    expect dates_in(tab, "coming") == ["Thu, Jan 14, 2027"]
  })
}

test "a coordinator hands in everyone's due bookings from Review" with test_tabs {
  play(() => {
    Cast { admin, ann, bo, leader, .. } = Cast()
    book_run(ann, slot("2027-01-10", :day, leader), "2027-01-12")
    book_run(bo, slot("2027-01-10", :night, leader))
    wait(72h)
    tab = admin.open_tab("/review")
    expect tab.texts(css("#due tbody td:nth-child(4)")) == ["Ann", "Bo", "Ann"]
    tab.click(css("#due thead input"))

    // One of the ticked rows goes before the press.
    ann.send(Server.bookings.cancel(open_ids(ann)[..1]))
    expect becomes_true(10s, () => dates_in(tab, "due").size == 2)
    tab.click("Hand in selected")
    expect tab.is_visible("2 shifts are waiting.") and dates_in(tab, "due").is_empty()
  })
}

test "Schedule links to the bookings that one may open, and each has its history" with test_tabs {
  play(() => {
    Cast { admin, ann, bo, leader, .. } = Cast()
    book_run(ann, slot("2027-01-15", :day, leader))
    address = "/bookings/{open_ids(ann)[0]}"
    expect bo.open_tab("/schedule/2027-01").count(css("#schedule a")) == 0
    expect bo.open_tab(address).is_visible("There's no such booking of yours.")
    (tab, anns) = (admin.open_tab("/schedule/2027-01"), ann.open_tab(address))
    expect anns.texts(css(".facts dd")) == ["Ann", "Leader", "Bern", "10"]
    expect anns.is_visible("Ask a coordinator to cancel it.")

    tab.click(css("#schedule a"))
    tab.click("Cancel booking")
    tab.click("Yes, cancel")
    expect tab.texts(css(".history strong"))
      == ["Booked by ann ann@example.com", "Cancelled by Admin admin@example.com"]
    anns.reload()
    expect anns.texts(css(".history strong")) == ["Booked by ann", "Cancelled by Admin"]
    expect anns.texts(css(".history small")).all(it => it.contains("Jan 9, 2027"))
  })
}

test "a coordinator cancels all of someone's bookings, which that person can then look through"
    with test_tabs {
  play(() => {
    Cast { admin, ann, bo, ann_id, leader, .. } = Cast()
    for month in 2..=5 {
      book_run(ann, slot("2027-0{month}-01", :day, leader), "2027-0{month}-14")
    }

    ann.send(Server.bookings.cancel(open_ids(ann)[..10]))
    expect not bo.open_tab("/roster/{ann_id}").is_visible("All bookings")
    expect bo.open_tab("/roster/{ann_id}/bookings")
      .is_visible("You can only list your own bookings.")

    tab = admin.open_tab("/roster/{ann_id}")
    tab.click("All bookings")
    expect dates_in(tab, "coming").size == 46 and dates_in(tab, "closed").size == 10
    tab.click(css("#coming thead input"))
    tab.click(css("#coming header button"))
    tab.click("Yes, cancel")
    expect tab.is_visible("None is due or coming.")

    anns = ann.open_tab("/shifts")
    anns.click("All bookings")
    expect dates_in(anns, "closed")[0] == "Fri, May 14, 2027"
    expect anns.texts(css("#closed .decision")) == List.filled(50, Text("Cancelled"))
    anns.click("Earlier bookings")
    expect dates_in(anns, "closed").size == 6
    anns.click("Mon, Feb 1, 2027")
    expect anns.texts(css(".history strong")) == ["Booked by ann", "Cancelled by ann"]
  })
}

// ## The question about cancelling

test "Cancel still asks about a due booking that's pushed onto the next page" with test_tabs {
  play(() => {
    Cast { admin, ann, bo, cy, leader, .. } = Cast()
    book_run(ann, slot("2027-02-05", :evening, leader))
    for (client, period) in [(bo, Period.day), (cy, Period.night)] {
      book_run(client, slot("2027-01-10", period, leader), "2027-01-23")
      book_run(client, slot("2027-01-24", period, leader), "2027-02-04")
    }

    wait(24h * 28)
    for client in [bo, cy] { client.send(Server.bookings.hand_in(open_ids(client))) }
    tab = admin.open_tab("/review")
    tab.click("Cancel Ann's booking for the evening shift of 5 Feb 2027")
    for row in admin.send(Server.review.queue()) {
      admin.send(Server.shifts.withdraw(Seen.of(row.version)))
    }

    wait(15s)
    expect not tab.has_text(css("#due"), "Ann")
    tab.click("Yes, cancel")
    expect open_ids(ann).is_empty()
  })
}

test "Cancel stops asking about a due booking once it has been handed in" with test_tabs {
  play(() => {
    Cast { admin, ann, leader, .. } = Cast()
    book_run(ann, slot("2027-01-10", :day, leader), "2027-01-11")
    wait(72h)
    tab = admin.open_tab("/review")
    tab.click("Cancel Ann's booking for the day shift of 10 Jan 2027")
    expect tab.is_visible("Yes, cancel")
    ann.send(Server.bookings.hand_in(open_ids(ann)[..1]))
    expect becomes_true(15s, () => not tab.is_visible("Yes, cancel"))
    wait(2s)  // The page drops a click on a button that has just moved.
    for (answer, left) in [("No, keep", 1), ("Yes, cancel", 0)] {
      tab.click("Cancel Ann's booking for the day shift of 11 Jan 2027")
      tab.click(answer)
      expect open_ids(ann).size == left
    }
  })
}

test "a cancellation that's refused after its question says why" with test_tabs {
  play(() => {
    Cast { ann, leader, .. } = Cast()
    book_run(ann, slot("2027-01-16", :day, leader))
    (tab, button) =
      (ann.open_tab("/shifts"), "Cancel Ann's booking for the day shift of 16 Jan 2027")
    tab.click(button)
    wait(15h)
    tab.click("Yes, cancel")
    expect tab.has_text(css("#notices"), "coordinator") and open_ids(ann).size == 1
  })
}
