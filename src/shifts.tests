import test_tabs { BrowserTab, becomes_true, css }
import server/scenarios { TestClient, kill, start, wait }
import ../share/membership { day, member_of }
import ../share/shift { Period }
import ./accounts { let_in }
import ./cast { Cast, serve, slot, terms_of }
import ./main { play }
import ./posts { add_post, retire }
import ./roster { add_person, set_dates }
import ./review

with scenarios

test "a shift can be handed in only once it has ended" {
  play(() => {
    Cast { ann, leader, .. } = Cast(today: "2027-03-01")
    _ = cast.hand_in(ann, slot("2027-02-28", :night, leader))
    expect cast.hand_in(ann, slot("2027-03-01", :day, leader)) fails e
      and e.message == "The day shift of 1 Mar 2027 hasn't ended yet. Hand it in once it has."
    wait(5h)
    _ = cast.hand_in(ann, slot("2027-03-01", :day, leader))
  })
}

test "a shift from outside someone's membership is refused, even after they've left" {
  play(() => {
    Cast { admin, ann, ann_id, bern, leader, .. } = Cast(today: "2027-03-01")
    set_dates(admin, ann_id, [member_of(bern, "2027-02-01", "2027-02-10")])
    _ = cast.hand_in(ann, slot("2027-02-10", :night, leader))
    expect cast.hand_in(ann, slot("2027-02-11", :day, leader)) fails e
      and e.message.contains("Ann wasn't a member of any institute on 11 Feb 2027")
    expect cast.hand_in(ann, slot("2027-01-31", :night, leader)) fails _
  })
}

test "nobody has two claims on one shift, until they withdraw the first" {
  play(() => {
    Cast { ann, leader, trap, .. } = Cast(today: "2027-03-01")
    first = cast.hand_in(ann, slot("2027-02-10", :day, leader))
    for post_id in [leader[..], trap[..]] {
      expect cast.hand_in(ann, slot("2027-02-10", :day, post_id)) fails e
        and e.message == "Ann has already handed in the day shift of 10 Feb 2027."
    }

    ann.send(Server.shifts.withdraw(first))
    _ = cast.hand_in(ann, slot("2027-02-10", :day, trap))
    expect ann.send(Server.shifts.correct(first, slot("2027-02-11", :day, leader))) fails e
      and e.message == "That shift has been withdrawn."
  })
}

test "days in a row are saved together or not at all" {
  play(() => {
    Cast { ann, leader, .. } = Cast(today: "2027-03-01")
    night = slot("2027-02-15", :night, leader)
    expect ann.send(Server.shifts.hand_in(night, day("2027-03-01"))) fails e
      and e.message.contains("up to 14")
    expect ann.send(Server.shifts.hand_in(night, day("2027-02-14"))) fails e
      and e.message.contains("before the first")
    expect ann.send(
      Server.shifts.hand_in(slot("2027-02-27", :night, leader), day("2027-03-01"))
    ) fails _
    expect ann.send(Server.shifts.mine()).is_empty()

    ann.send(Server.shifts.hand_in(night, day("2027-02-28")))
    expect ann.send(Server.shifts.mine()).map(row => row.version.points) == List.filled(14, 15)
  })
}

test "only a coordinator acts for someone else" {
  play(() => {
    Cast { admin, ann, bo, ann_id, leader, .. } = Cast(today: "2027-03-01")
    served = slot("2027-02-10", :day, leader)
    expect bo.send(Server.shifts.hand_in(served, none, "", ann_id)) fails e and e.kind is :forbidden
    expect admin.send(Server.shifts.hand_in(served)) fails e and e.message.contains("who served")
    admin.send(Server.shifts.hand_in(served, none, "", ann_id))

    seen = Seen.of(cast.shift_at(ann, served).version)
    expect bo.send(Server.shifts.withdraw(seen)) fails e and e.kind is :not_found
    expect bo.send(Server.shifts.correct(seen, served)) fails e and e.kind is :not_found
    admin.send(Server.shifts.withdraw(seen))
  })
}

test "a retired post takes no new shifts, but its old ones can be moved to another post, or withdrawn" {
  play(() => {
    Cast { admin, ann, leader, trap, .. } = Cast(today: "2027-03-01")
    as_leader = cast.hand_in(ann, slot("2027-02-10", :day, leader))
    as_trap = cast.hand_in(ann, slot("2027-02-11", :day, trap))
    mistaken = cast.hand_in(ann, slot("2027-02-13", :day, leader))
    retire(admin, leader)

    other_day = slot("2027-02-12", :day, leader)
    expect cast.hand_in(ann, other_day) fails e and e.message.contains("Leader is retired")
    expect ann.send(Server.shifts.correct(as_trap, other_day)) fails e
      and e.message.contains("retired")
    ann.send(Server.shifts.correct(as_leader, Slot { ..other_day, post_id: trap }))
    ann.send(Server.shifts.withdraw(mistaken))
  })
}

test "a shift at a retired post can be handed in again as it stands, but for no other time" {
  play(() => {
    Cast { admin, ann, leader, .. } = Cast()
    served = slot("2026-05-04", :day, leader)
    admin.send(Server.review.send_back(cast.hand_in(ann, served), "Check the date."))
    retire(admin, leader)

    seen = Seen.of(cast.shift_at(ann, served).version)
    for author in [ann, admin] {
      for moved in [slot("2027-01-05", :day, leader), slot("2026-05-04", :evening, leader)] {
        expect author.send(Server.shifts.correct(seen, moved)) fails e
          and e.message.starts_with("Leader is retired")
      }
    }

    ann.send(Server.shifts.correct(seen, served))
    admin.send(Server.review.accept(Seen.of(terms_of(cast.shift_at(ann, served)))))
    row = cast.shift_at(ann, served)
    expect row.status is :accepted and row.version.points == 10
  })
}

test "a hand-in that's sent again after the server is killed is saved once" {
  play(() => {
    Cast { ann, leader, .. } = Cast(today: "2027-03-01")
    same_call = ann.with_header("idempotency-key", "k1")
    same_call.send(Server.shifts.hand_in(slot("2027-02-10", :day, leader)))
    kill()
    start([])
    same_call.send(Server.shifts.hand_in(slot("2027-02-10", :day, leader)))
    expect ann.send(Server.shifts.mine()).size == 1
  })
}

// ## Through the page

test "a researcher hands in a block of nights, and sees what counts this year" with test_tabs {
  play(() => {
    Cast { admin, ann, leader, trap, .. } = Cast(today: "2027-03-01")
    serve(admin, ann, slot("2026-12-31", :night, leader))
    serve(admin, ann, slot("2027-01-01", :night, leader))
    serve(admin, ann, slot("2027-01-05", :day, trap))
    tab = ann.open_tab("/shifts")
    tab.click("Hand in a shift")
    expect tab.value(css("[name=day]")) == "2027-02-28" and tab.is_checked("Night")
    tab.type(css("[name=day]"), "2027-02-26")
    tab.type(css("[name=last_day]"), "2027-02-27")
    tab.click("Hand in")

    expect tab.texts(css(".stats dd")) == ["23", "2", "1", "24"]
    expect tab.texts(css("tbody tr:first-child td"))
      == ["Sat, Feb 27, 2027", "Night", "Trap", "Bern", "Waiting", "12"]
    expect tab.texts(css("tbody td:last-child")) == ["12", "12", "8", "15", "15"]
  })
}

test "a shift that hasn't ended is explained, and what was typed stays" with test_tabs {
  play(() => {
    tab = Cast(today: "2027-03-01").ann.open_tab("/shifts")
    expect tab.is_visible("You haven't handed in any shifts yet.")
    tab.click("Hand in a shift")
    tab.type(css("[name=day]"), "2027-03-01")
    tab.type("Note", "Swapped with Bo")
    tab.click("Hand in")
    expect tab.has_text(css("dialog"), "The night shift of 1 Mar 2027 hasn't ended yet.")
    expect tab.value("Note") == "Swapped with Bo"
  })
}

test "a night isn't handed in as a day, because a day shift ended while the form was open"
    with test_tabs {
  play(() => {
    Cast { ann, bo, leader, .. } = Cast(today: "2027-03-01")
    wait(4h + 55m)
    tab = ann.open_tab("/shifts")
    tab.click("Hand in a shift")
    tab.type(css("[name=day]"), "2027-02-10")
    expect tab.is_checked("Night")

    // Anyone's change has the screen's queries run again.
    wait(6m)
    _ = cast.hand_in(bo, slot("2027-02-01", :day, leader))
    wait(15s)
    tab.click("Hand in")
    expect ann.send(Server.shifts.mine()).map(row => row.slot)
      == [slot("2027-02-10", :night, leader)]
  })
}

type Meanwhile =
  | a_day_passes
  | she_serves_another_post
  | the_post_is_retired
  | her_shift_is_returned

test "whatever happens while a form is open, it saves the shift that it showed, or nothing"
    with test_tabs {
  play(() => {
    Cast { admin, ann, bo, leader, trap, .. } = Cast(today: "2027-03-01")
    earlier = cast.hand_in(ann, slot("2027-02-01", :day, leader))
    (address, button, shown) = each(
      ("/shifts", "Hand in a shift", slot("2027-02-28", :night, leader)),
      (
        "/months/2027-02",
        "Hand in Leader on the evening shift of 3 Feb 2027",
        slot("2027-02-03", :evening, leader),
      ),
      ("/shifts/{earlier.value.id}", "Correct", slot("2027-02-01", :day, leader)),
    )
    tab = ann.open_tab(address)
    tab.click(button)
    tab.type("Note", "From the form")

    meanwhile = each(Meanwhile.all)
    match meanwhile {
      :a_day_passes => wait(18h)
      :she_serves_another_post => _ = cast.hand_in(ann, slot("2027-02-02", :day, trap))
      :the_post_is_retired => retire(admin, leader)
      :her_shift_is_returned => admin.send(Server.review.send_back(earlier, "No."))
    }

    _ = cast.hand_in(bo, slot("2027-01-01", :day, trap))
    wait(15s)
    tab.click(css("dialog .primary"))
    saved = ann.send(Server.shifts.mine()).filter(row => row.note == "From the form")
    is_stopped = meanwhile
      == if button == "Correct" { :her_shift_is_returned } else { :the_post_is_retired }
    expect saved.map(row => row.slot) == if is_stopped { [] } else { [shown] }
    expect tab.count(css("dialog")) == Int(is_stopped)
  })
}

test "a shift is handed in once, whatever the network does" with test_tabs {
  play(() => {
    ann = Cast(today: "2027-03-01").ann
    tab = ann.open_tab("/shifts")
    tab.click("Hand in a shift")
    tab.set_network(each(:lost_request(1), :lost_reply(1), :repeat(5s)))
    tab.click("Hand in")
    wait(45s)
    expect tab.count(css("tbody .badge")) == 1 and tab.count(css("dialog")) == 0
  })
}

test "a researcher sees why a shift was returned, and hands it in again" with test_tabs {
  play(() => {
    Cast { admin, ann, leader, .. } = Cast(today: "2027-03-01")
    seen = cast.hand_in(ann, slot("2027-02-10", :night, leader))
    tab = ann.open_tab("/shifts")
    admin.send(Server.review.send_back(seen, "The logbook has you on the evening."))
    expect becomes_true(15s, () => tab.is_visible("The logbook has you on the evening."))

    tab.click("Correct Ann's night shift of 10 Feb 2027")
    tab.click("Evening")
    tab.click("Hand in again")
    expect tab.texts(css("tbody td"))
      == ["Wed, Feb 10, 2027", "Evening", "Leader", "Bern", "Waiting", "10"]
    expect tab.count(css(".returned-shift")) == 0
    expect admin.send(Server.review.queue())[0].note == ""
  })
}

test "a coordinator hands in a shift for someone else" with test_tabs {
  play(() => {
    Cast { admin, bo, .. } = Cast(today: "2027-03-01")
    tab = admin.open_tab("/shifts")
    tab.click("Hand in a shift")
    tab.type(css("dialog [role=combobox]"), "bo")
    tab.click(css("[role=option]"))
    tab.click("Hand in")
    expect bo.send(Server.shifts.mine()).size == 1
  })
}

// ## A shift's own page

test "a long history is read in parts, with no step missed or repeated" with test_tabs {
  play(() => {
    Cast { admin, ann, leader, .. } = Cast(today: "2027-03-01")
    night = slot("2027-02-10", :night, leader)
    first = cast.hand_in(ann, night, "0").value
    for steps in 1..=60 {
      ann.send(Server.shifts.correct(Seen.of(Version { ..first, steps }), night, "{steps}"))
    }

    expect admin.send(Server.review.queue())[0].note == "60"
    (tab, notes) = (admin.open_tab("/shifts/{first.id}"), css(".history p:nth-child(3)"))
    expect tab.texts(notes) == List.filled_by(50, i => "“{i + 11}”")
    expect not tab.is_visible("Latest steps")
    tab.click("Earlier steps")
    expect tab.texts(notes) == List.filled_by(11, i => "“{i}”")
    expect not tab.is_visible("Earlier steps")
    tab.click("Latest steps")
    expect tab.count(notes) == 50
  })
}

test "a coordinator can tell the admin from a researcher who joined as Admin" with test_tabs {
  play(() => {
    Cast { admin, bern, leader, .. } = Cast(today: "2027-03-01")
    di = let_in(admin, "di", add_person(admin, "Di", bern), shown_as: "Admin")
    seen = cast.hand_in(di, slot("2027-01-05", :day, leader))
    admin.send(Server.review.accept(cast.look_at(admin, seen)))

    (address, authors) = ("/shifts/{seen.value.id}", css(".history p:first-child"))
    expect admin.open_tab(address).texts(authors)
      == ["Handed in by Admin di@example.com", "Accepted by Admin admin@example.com"]
    expect di.open_tab(address).texts(authors) == ["Handed in by Admin", "Accepted by Admin"]
    expect not di.post_call(Server.shifts.one(seen.value.id)).contains("@example.com")
  })
}

test "a shift's page has its history, and offers each person only what they may do" with test_tabs {
  play(() => {
    Cast { admin, ann, bo, leader, .. } = Cast(today: "2027-03-01")
    address = "/shifts/{cast.hand_in(ann, slot("2027-02-10", :night, leader), "Quiet").value.id}"
    (office, anns_tab) = (admin.open_tab(address), ann.open_tab(address))
    expect anns_tab.texts(css("main header button")) == ["Withdraw", "Correct"]
    expect bo.open_tab(address).is_visible("There's no such shift of yours.")

    office.click("Accept")
    expect office.texts(css(".facts dd")) == ["Ann", "Leader", "Bern", "15"]
    expect becomes_true(15s, () => anns_tab.count(css("main header button")) == 0)
    office.click("Return")
    expect office.has_text(css("dialog"), "This takes 15 points back from Bern")
    office.type("Reason", "Not in the logbook")
    office.click("Return it")

    anns_tab.reload()
    anns_tab.click("Withdraw")
    anns_tab.click("Withdraw it")
    expect anns_tab.texts(css(".history p")) == [
      "Handed in by ann",
      "Leader, night shift of 10 Feb 2027",
      "“Quiet”",
      "Accepted by Admin",
      "Returned by Admin",
      "“Not in the logbook”",
      "Withdrawn by ann",
    ]
  })
}
