// A coordinator swaps two people's bookings.
import calls { Seen }
import tasks
import test_tabs { BrowserTab, css }
import server/scenarios { TestClient, kill, start, wait }
import ../share/membership { day, member_of }
import ../share/shift { Period }
import ./accounts { invited }
import ./cast { Cast, hand_in, serve, slot, terms_of }
import ./main { play }
import ./outlook { figures_for }
import ./review
import ./roster { set_dates }
import ./schedule { booked_in, empty_in }
import ./shifts
import ./standings

with scenarios

fn swap_as(coordinator: TestClient, id: Str, other_id: Str) {
  _ = coordinator.send(Server.bookings.swap(id, other_id))
}

// The client's own bookings that are due or coming.
fn held_by(client: TestClient) -> List<Text> {
  client.send(Server.bookings.open()).map(it => "{it.slot.day} {it.post} {it.stage.name}")
}

test "each person has the other's seat, and the schedule and the outlook follow" {
  play(() => {
    Cast { admin, ann, bo, cy, leader, trap, .. } = Cast()
    book_run(ann, slot("2027-02-01", :night, leader))
    book_run(bo, slot("2027-02-10", :day, trap))
    expect figures_for(cy, 2027) == ["Bern 0 15 8 7", "Oslo 0 8 8 0", "Pisa 0 0 7 -7"]
    standings_before = cy.send(Server.standings.of_year(2027))

    swap_as(admin, open_ids(ann)[0], open_ids(bo)[0])
    kill()
    start([])
    expect booked_in(cy, "2027-02") == ["1 night Leader: Bo, Oslo, 15", "10 day Trap: Ann, Bern, 8"]
    expect empty_in(cy, "2027-02") == 166
    expect figures_for(cy, 2027) == ["Bern 0 8 8 0", "Oslo 0 15 8 7", "Pisa 0 0 7 -7"]
    expect cy.send(Server.standings.of_year(2027)) == standings_before
    expect standings_before.rows.map(it => it.balance) == [0, 0, 0]
  })
}

test "one day of a run is swapped, and its old holder can no longer cancel it" {
  play(() => {
    Cast { admin, ann, cy, leader, trap, .. } = Cast()
    serve(admin, ann, slot("2027-01-04", :day, leader))
    _ = hand_in(ann, slot("2027-01-05", :day, leader))
    book_run(ann, slot("2027-01-25", :day, leader), "2027-01-27")
    book_run(cy, slot("2027-03-01", :evening, trap))
    (anns, shifts_before) = (open_ids(ann), ann.send(Server.shifts.mine()))

    swap_as(admin, anns[1], open_ids(cy)[0])
    expect held_by(ann)
      == ["2027-01-25 Leader coming", "2027-01-27 Leader coming", "2027-03-01 Trap coming"]
    expect open_ids(ann)[..2] == [anns[0], anns[2]]
    expect ann.send(Server.shifts.mine()) == shifts_before

    expect ann.send(Server.bookings.cancel([anns[1]])) fails e
      and e.message == "Ann's booking for the day shift of 26 Jan 2027 has already been swapped."
    ann.send(Server.bookings.cancel(open_ids(ann)[2..]))
    expect held_by(cy) == ["2027-01-26 Leader coming"] and booked_in(cy, "2027-03").is_empty()
  })
}

// Bo is booked for the day shift that's under way, and Ann for an evening three days later.
fn with_a_shift_under_way() -> Cast {
  office = Cast()
  book_run(office.admin, slot("2027-01-09", :day, office.leader), person_id: office.bo_id)
  book_run(office.ann, slot("2027-01-12", :evening, office.leader))
  office
}

test "a shift is swapped in its last minute, and falls due for whoever took it" {
  play(() => {
    Cast { admin, ann, bo, .. } = with_a_shift_under_way()
    wait(4h + 59m)
    swap_as(admin, open_ids(bo)[0], open_ids(ann)[0])
    wait(1m)
    expect held_by(ann) == ["2027-01-09 Leader due"] and held_by(bo) == ["2027-01-12 Leader coming"]
    expect admin.send(Server.bookings.all_due()).map(it => it.person) == ["Ann"]

    ann.send(Server.bookings.hand_in(open_ids(ann)))
    queue = admin.send(Server.review.queue())
    expect queue.size == 1 and queue[0].booked is none
    admin.send(Server.review.accept(Seen.of(terms_of(queue[0]))))
    expect bo.send(Server.standings.of_year(2027)).rows.map(it => (it.short_name, it.total.earned))
      == [("Bern", 10), ("Oslo", 0), ("Pisa", 0)]
  })
}

test "a booking that has ended can't be swapped" {
  play(() => {
    Cast { admin, ann, bo, .. } = with_a_shift_under_way()
    wait(5h)
    (one, other) = each((bo, ann), (ann, bo))
    expect swap_as(admin, open_ids(one)[0], open_ids(other)[0]) fails e
      and e.message
        == "Bo's booking for the day shift of 9 Jan 2027 has ended, so it can't be swapped."
    expect held_by(bo) == ["2027-01-09 Leader due"] and held_by(ann) == ["2027-01-12 Leader coming"]
  })
}

// Ann leads on the days of 1 and 2 February, and Bo on those of the 10th and 11th.
fn with_two_days_each() -> Cast {
  office = Cast()
  book_run(office.ann, slot("2027-02-01", :day, office.leader), "2027-02-02")
  book_run(office.bo, slot("2027-02-10", :day, office.leader), "2027-02-11")
  office
}

// Each entry is like "10 Bo".
fn february(client: TestClient) -> List<Text> {
  schedule.seats_in(client, "2027-02").filter_map(it => "{it.slot.day.day} {try it.holder?.name}")
}

test "a swap takes two people, and is refused once either seat has changed hands" {
  play(() => {
    Cast { admin, ann, bo, cy, leader, .. } = with_two_days_each()
    (anns, bos) = (open_ids(ann), open_ids(bo))
    for id in anns {
      expect swap_as(admin, anns[0], id) fails e
        and e.message == "Both of these bookings are Ann's. A swap takes two different people."
    }

    expect swap_as(admin, anns[0], "nothing") fails e and e.kind is :not_found
    bo.send(Server.bookings.cancel([bos[0]]))
    book_run(cy, slot("2027-02-10", :day, leader))
    for (id, other_id) in [(anns[0], bos[0]), (bos[0], anns[0])] {
      expect swap_as(admin, id, other_id) fails e
        and e.message == "Bo's booking for the day shift of 10 Feb 2027 has already been cancelled."
    }

    swap_as(admin, anns[1], bos[1])
    expect swap_as(invited("cora", :coordinator).0, anns[1], bos[1]) fails e
      and e.message == "Ann's booking for the day shift of 2 Feb 2027 has already been swapped."
    expect february(cy) == ["1 Ann", "2 Bo", "10 Cy", "11 Ann"]

    // The first request stays refused once they've swapped back.
    swap_as(admin, open_ids(ann)[1], open_ids(bo)[0])
    expect swap_as(admin, anns[1], bos[1]) fails e and e.kind is :invalid
    expect february(cy) == ["1 Ann", "2 Ann", "10 Cy", "11 Bo"]
  })
}

test "a seat that's given up doesn't count against its person's rest" {
  play(() => {
    Cast { admin, ann, bo, leader, trap, .. } = Cast()
    period = each(Period.day, Period.evening)
    book_run(ann, slot("2027-02-01", :day, leader))
    book_run(bo, slot("2027-02-01", period, trap))
    swap_as(admin, open_ids(ann)[0], open_ids(bo)[0])
    expect booked_in(ann, "2027-02")
      == ["1 day Leader: Bo, Oslo, 10", "1 {period.name} Trap: Ann, Bern, 8"]
  })
}

test "if either person can't take the other's seat, neither seat changes hands" {
  play(() => {
    Cast { admin, ann, bo, ann_id, bern, leader, trap, .. } = with_two_days_each()
    (anns, bos) = (open_ids(ann), open_ids(bo))
    book_run(ann, slot("2027-02-09", :night, trap))
    book_run(ann, slot("2027-02-11", :day, trap))
    book_run(bo, slot("2027-02-20", :day, leader))
    set_dates(admin, ann_id, [member_of(bern, "2020-01-01", "2027-02-19")])
    before = [open_ids(ann), open_ids(bo)]

    for (bos_id, reason) in [
      (
        bos[0],
        "Ann can't be booked for the day shift of 10 Feb 2027, since they're booked for the night shift of 9 Feb 2027, and need rest between shifts.",
      ),
      (bos[1], "Ann is already booked as Trap for the day shift of 11 Feb 2027."),
      (before[1][2], "By the roster, Ann isn't a member of any institute on 20 Feb 2027."),
    ] {
      expect swap_as(admin, anns[0], bos_id) fails e and e.message == reason
      expect swap_as(admin, bos_id, anns[0]) fails e and e.message == reason
    }

    expect [open_ids(ann), open_ids(bo)] == before
  })
}

test "a coordinator books beyond the end of next year, and swaps a researcher into that seat" {
  play(() => {
    Cast { admin, ann, cy, cy_id, leader, .. } = with_two_days_each()
    book_run(admin, slot("2029-01-01", :day, leader), person_id: cy_id)
    expect book_run(ann, slot("2029-01-01", :evening, leader)) fails e
      and e.message.contains("too far ahead")
    swap_as(admin, open_ids(ann)[0], open_ids(cy)[0])
    expect booked_in(cy, "2029-01") == ["1 day Leader: Ann, Bern, 10"]
  })
}

test "of two swaps and a cancellation that race, one is saved, and nobody gets a seat in between" {
  play(() => {
    Cast { admin, ann, bo, cy, leader, .. } = with_two_days_each()
    (cora, anns, bos) = (invited("cora", :coordinator).0, open_ids(ann)[1], open_ids(bo)[1])
    simulate(only: [], () => {
      replies = tasks.map_index(4, i => match i {
        0 => admin.post_call(Server.bookings.swap(anns, bos))
        1 => cora.post_call(Server.bookings.swap(bos, anns))
        2 => bo.post_call(Server.bookings.cancel([bos]))
        else => cy.post_call(Server.bookings.book(slot("2027-02-02", :day, leader)))
      })

      statuses = replies.map(reply => reply.status())
      expect statuses[..3].sorted() == [200, 400, 400] and statuses[3] == 400
      if statuses[2] == 200 {
        expect february(cy) == ["1 Ann", "2 Ann", "10 Bo"]
      } else {
        expect february(cy) == ["1 Ann", "2 Bo", "10 Bo", "11 Ann"]
      }
    })
  })
}

test "a crash or a lost reply leaves a swap whole or undone, and sending it again makes it once" {
  set_time_limit(2m)
  play(() => {
    Cast { admin, ann, bo, .. } = with_two_days_each()
    swapping = Server.bookings.swap(open_ids(ann)[1], open_ids(bo)[1])
    same_call = admin.with_header("idempotency-key", "k1")
    swapped: List<Text> = ["1 Ann", "2 Bo", "10 Bo", "11 Ann"]
    _ = simulate(() => same_call.post_call(swapping))
    expect february(ann) == swapped or february(ann) == ["1 Ann", "2 Ann", "10 Bo", "11 Bo"]
    _ = same_call.send(swapping)
    kill()
    start([])
    expect february(ann) == swapped
  })
}

// ## Through the page

test "each person sees who made a swap and when, but no address, and not the other's bookings"
    with test_tabs {
  play(() => {
    Cast { admin, ann, cy, leader, trap, .. } = Cast()
    book_run(ann, slot("2027-01-26", :day, leader))
    book_run(cy, slot("2027-03-01", :evening, trap))
    (cora, old_ids) = (invited("cora", :coordinator).0, open_ids(ann) + open_ids(cy))
    wait(48h)
    swap_as(cora, old_ids[0], old_ids[1])
    (new_ids, names) = (open_ids(ann) + open_ids(cy), ["ann", "cy"])
    seats = ["Leader on the day shift of 26 Jan 2027", "Trap on the evening shift of 1 Mar 2027"]
    for i, person in [ann, cy] {
      tab = person.open_tab("/bookings/{new_ids[i]}")
      expect tab.texts(css(".history p"))
        == ["Booked in a swap by cora", "In exchange for {seats[i]}"]
      expect tab.has_text(css(".history small"), "Jan 11, 2027")
      tab.click(seats[i])
      expect tab.texts(css(".history p"))
        == ["Booked by {names[i]}", "Cancelled in a swap by cora", "In exchange for {seats[1 - i]}"]
      expect tab.texts(css(".history small"))[1].contains("Jan 11, 2027")
      expect not tab.received_text().contains("cora@example.com")
      for id in [old_ids[1 - i], new_ids[1 - i]] {
        expect person.send(Server.bookings.one(id)) fails e and e.kind is :not_found
      }
    }

    // Cancelling it later is no part of the swap.
    ann.send(Server.bookings.cancel([new_ids[0]]))
    expect admin.open_tab("/bookings/{new_ids[0]}").texts(css(".history strong"))
      == ["Booked in a swap by cora cora@example.com", "Cancelled by ann ann@example.com"]
  })
}

fn pick_colleague(tab: BrowserTab, name: Str) {
  tab.type("Colleague", name)
  tab.click(css("[role=option]", text: name))
}

// Leaves the dialog waiting for its confirmation.
fn ready_to_swap(coordinator: TestClient, id: Str, colleague: Str, booking: Str) -> BrowserTab {
  tab = coordinator.open_tab("/bookings/{id}")
  tab.click("Swap")
  pick_colleague(tab, colleague)
  tab.type("Their booking", booking)
  tab
}

test "a coordinator picks a colleague's coming booking, and confirms both people and both seats"
    with test_tabs {
  play(() => {
    Cast { admin, ann, bo, leader, trap, .. } = Cast()
    book_run(ann, slot("2027-02-01", :night, leader))
    book_run(bo, slot("2027-01-09", :evening, trap), "2027-01-10")
    book_run(bo, slot("2027-02-10", :day, trap))
    wait(30h)
    (tab, schedule_tab) =
      (admin.open_tab("/bookings/{open_ids(ann)[0]}"), bo.open_tab("/schedule/2027-02"))
    tab.click("Swap")
    tab.press_in("Colleague", "down")
    expect tab.texts(css("[role=option]")) == ["Bo", "Cy"]
    pick_colleague(tab, "Bo")
    expect tab.texts(css("dialog option"))
      == ["Choose one", "Sun, Jan 10, 2027, evening, Trap", "Wed, Feb 10, 2027, day, Trap"]
    tab.type("Their booking", "Sun, Jan 10, 2027, evening, Trap")

    pick_colleague(tab, "Cy")
    expect tab.is_visible("Cy has no coming bookings.") and tab.is_disabled("Confirm swap")
    pick_colleague(tab, "Bo")
    tab.type("Their booking", "Wed, Feb 10, 2027, day, Trap")
    (leading, trapping) =
      ("Leader on the night shift of 1 Feb 2027", "Trap on the day shift of 10 Feb 2027")
    expect tab.texts(css(".trade p")) == ["Ann takes {trapping}.", "Bo takes {leading}."]
    expect february(ann) == ["1 Ann", "10 Bo"]

    tab.click("Confirm swap")
    expect tab.has_text(css(".toast"), "Ann now has {trapping}, and Bo has {leading}.")
    expect tab.count(css("dialog")) == 0
      and tab.texts(css(".facts dd")) == ["Bo", "Leader", "Oslo", "15"]
    wait(10s)
    expect schedule_tab.texts(css("#schedule .claimant")) == ["Bo Oslo", "Ann Bern"]
    expect ann.open_tab("/shifts").texts(css("#coming tbody td"))[1..5]
      == ["Wed, Feb 10, 2027", "Day", "Trap", "8"]
  })
}

test "Swap is offered only to coordinators, for a booking that isn't cancelled and hasn't ended"
    with test_tabs {
  play(() => {
    Cast { admin, ann, bo, .. } = with_a_shift_under_way()
    (anns, bos) = (open_ids(ann)[0], open_ids(bo)[0])
    expect not ann.open_tab("/bookings/{anns}").is_visible("Swap")
    for id in [anns, bos] { expect admin.open_tab("/bookings/{id}").is_visible("Swap") }
    admin.send(Server.bookings.cancel([anns]))
    wait(5h)
    for id in [anns, bos] {
      expect not admin.open_tab("/bookings/{id}").is_visible("Swap")
    }
  })
}

test "a dialog keeps the booking that was picked, and says why once its seat has changed hands"
    with test_tabs {
  play(() => {
    Cast { admin, ann, bo, cy, leader, .. } = with_two_days_each()
    anns = open_ids(ann)
    tab = ready_to_swap(admin, anns[0], "Bo", "Wed, Feb 10, 2027, day, Leader")
    bo.send(Server.bookings.cancel(open_ids(bo)[..1]))
    book_run(cy, slot("2027-02-10", :day, leader))
    wait(10s)
    tab.click("Confirm swap")
    expect tab.has_text(
      css("dialog"),
      "Bo's booking for the day shift of 10 Feb 2027 has already been cancelled.",
    )

    tabs = [admin, invited("cora", :coordinator).0].map(
      it => ready_to_swap(it, anns[1], "Bo", "Thu, Feb 11, 2027, day, Leader")
    )
    tabs[0].click("Confirm swap")
    wait(10s)
    tabs[1].click("Confirm swap")
    expect tabs[1].has_text(
      css("dialog"),
      "Ann's booking for the day shift of 2 Feb 2027 has already been swapped.",
    )
    expect february(cy) == ["1 Ann", "2 Bo", "10 Cy", "11 Ann"]
  })
}
