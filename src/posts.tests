import tasks
import test_tabs { becomes_true, css }
import server/scenarios { TestClient, wait }
import ../share/membership { day }
import ../share/shift { Period, Points }
import ./account { signed_in }
import ./accounts { invited }
import ./bookings { book_run, open_ids }
import ./cast { Cast, hand_in, look_at, serve, shift_at, slot, terms_of }
import ./main { play }
import ./review
import ./schedule { booked_in, empty_in }
import ./shifts

pub fn add_post(coordinator: TestClient, name: Name, points: Points, night_bonus: Points) -> Text {
  coordinator.send(Server.posts.add(name, Rate { points, night_bonus }))
}

fn listed(coordinator: TestClient, id: Str) -> Post {
  coordinator.send(Server.posts.list()).first_where(it => it.id == id) else panic("not listed")
}

pub fn change_rate(
  coordinator: TestClient,
  id: Str,
  from: Str,
  points: Points,
  night_bonus: Points,
) {
  seen = Seen.of(listed(coordinator, id).rates)
  coordinator.send(Server.posts.set_rate(id, seen, day(from), Rate { points, night_bonus }))
}

pub fn retire(coordinator: TestClient, id: Str, is_retired: Bool = true) {
  post = listed(coordinator, id)
  retired = PostDetails { ..post.details, is_retired }
  _ = coordinator.send(Server.posts.update(id, Edit.of(post.details, retired)))
}

test "a coordinator adds a post, whose nights have to be worth more, and retires it"
    with scenarios, test_tabs {
  play(() => {
    tab = signed_in("admin").open_tab("/setup")
    tab.click("Add a post")
    tab.type("Name", "Shift leader")
    tab.type("Points for a shift", "10")
    tab.type("Extra for a night", "0")
    tab.click("Save")
    expect tab.is_visible("Enter a whole number from 1 to 100.")
    tab.type("Extra for a night", "4")
    tab.click("Save")
    expect tab.texts(css("#posts tbody td"))[..2]
      == ["Shift leader", "10 points, 14 at night from Jan 1, 1980"]

    tab.click("Edit Shift leader")
    tab.click("Retired, so it takes no new shifts")
    tab.click("Save")
    expect tab.is_visible("Retired")
  })
}

test "two posts can't share a name" with scenarios {
  play(() => {
    admin = signed_in("admin")
    _ = add_post(admin, "Shift leader", 10, 5)
    expect add_post(admin, "shift  Leader", 8, 4) fails e
      and e.message == "There's already a post with that name."
  })
}

test "a name that's pasted with a no-break space isn't a second post" with scenarios {
  play(() => {
    admin = signed_in("admin")
    _ = add_post(admin, "Shift leader", 10, 5)
    expect add_post(admin, "Shift\u{a0}leader", 10, 5) fails e
      and e.message == "There's already a post with that name."
  })
}

// ## Rates

test "a shift is shown at, and accepted for, the rate on its date" with scenarios {
  play(() => {
    Cast { admin, ann, bo, leader, .. } = Cast()
    night = slot("2026-03-02", :night, leader)
    serve(admin, ann, night)
    bo.send(Server.shifts.hand_in(slot("2026-03-02", :day, leader), day("2026-03-03")))
    expect change_rate(admin, leader, "2026-03-02", 20, 5) fails e
      and e.message == "Leader has an accepted shift on 2 Mar 2026, so choose a later first day."

    change_rate(admin, leader, "2026-03-03", 20, 5)
    waiting = admin.send(Server.review.queue())
    expect waiting.map(row => row.version.points) == [10, 20]
    admin.send(Server.review.accept_all(Seen.of(waiting.map(terms_of))))
    expect bo.send(Server.shifts.mine()).map(row => (row.status, row.version.points))
      == [(:accepted, 20), (:accepted, 10)]

    admin.send(Server.review.send_back(Seen.of(shift_at(ann, night).version), "Look again."))
    ann.send(Server.shifts.correct(Seen.of(shift_at(ann, night).version), night))
    admin.send(Server.review.accept(Seen.of(terms_of(shift_at(ann, night)))))
    expect shift_at(ann, night).status is :accepted and shift_at(ann, night).version.points == 15
  })
}

test "a refused rate is told the latest accepted date at that post" with scenarios {
  play(() => {
    Cast { admin, ann, leader, trap, .. } = Cast(today: "2027-03-01")
    for date in ["2026-05-01", "2026-07-01", "2026-06-01"] {
      serve(admin, ann, slot(date, :day, leader))
    }

    serve(admin, ann, slot("2026-08-01", :day, trap))
    _ = hand_in(ann, slot("2026-09-01", :day, leader))
    for from in ["1980-01-01", "2026-06-01", "2026-07-01"] {
      expect change_rate(admin, leader, from, 10, 5) fails e and e.message.contains("1 Jul 2026")
    }

    change_rate(admin, leader, "2026-07-02", 20, 5)
  })
}

fn rates_of(coordinator: TestClient, id: Str) -> List<Text> {
  listed(coordinator, id).rates.map(it => "{it.first_day} {it.rate.points}")
}

test "a new rate replaces all from its first day on, and nothing else touches them" with scenarios {
  play(() => {
    Cast { admin, ann, leader, .. } = Cast()
    change_rate(admin, leader, "2026-06-01", 20, 5)
    change_rate(admin, leader, "2026-05-01", 12, 5)
    expect rates_of(admin, leader) == ["1980-01-01 10", "2026-05-01 12"]
    for (date, period, points) in [
      ("2026-04-30", Period.day, 10),
      ("2026-04-30", Period.night, 15),
      ("2026-05-01", Period.day, 12),
      ("2026-06-01", Period.night, 17),
    ] {
      expect hand_in(ann, slot(date, period, leader)).value.points == points
    }

    details = listed(admin, leader).details
    _ = admin.send(Server.posts.update(leader, Edit.of(details, PostDetails { name: "Chief" })))
    retire(admin, leader)
    expect rates_of(admin, leader) == ["1980-01-01 10", "2026-05-01 12"]

    change_rate(admin, leader, "2026-05-01", 13, 5)
    expect rates_of(admin, leader) == ["1980-01-01 10", "2026-05-01 13"]
    change_rate(admin, leader, "1980-01-01", 7, 5)
    expect rates_of(admin, leader) == ["1980-01-01 7"]
  })
}

test "a shift is accepted or its date's rate is changed, but not both, when the two race"
    with scenarios {
  play(() => {
    Cast { admin, ann, leader, .. } = Cast(today: "2027-03-01")
    (cora, night) = (invited("cora", :coordinator).0, slot("2027-02-10", :night, leader))
    (seen, rates) = (look_at(admin, hand_in(ann, night)), Seen.of(listed(admin, leader).rates))
    raising = Server.posts.set_rate(leader, rates, night.day, Rate { points: 20, night_bonus: 5 })
    simulate(only: [], () => {
      replies = tasks.map_index(2, i => {
        if i == 0 { admin.post_call(Server.review.accept(seen)) } else { cora.post_call(raising) }
      })

      expect replies.count(reply => reply.status() == 200) == 1
      row = shift_at(ann, night)
      expect (row.status, row.version.points)
        == if replies[0].status() == 200 { (:accepted, 15) } else { (:waiting, 25) }
    })
  })
}

test "a coordinator changes the points from tomorrow, and sees each rate"
    with scenarios, test_tabs {
  play(() => {
    Cast { admin, ann, leader, .. } = Cast()
    serve(admin, ann, slot("2026-03-02", :night, leader))

    // It's the 10th in Geneva, and still the 9th in UTC.
    scenarios.wait(14h + 30m)
    tab = admin.open_tab("/setup")
    tab.click("Change points for Leader")
    expect tab.value("First day") == "2027-01-11" and tab.value("Extra for a night") == "5"
    tab.type("Points for a shift", "20")
    tab.type("First day", "2026-01-01")
    tab.click("Save")
    expect tab.has_text(css("dialog"), "Leader has an accepted shift on 2 Mar 2026")
    tab.type("First day", "2027-01-11")
    tab.click("Save")
    expect tab.texts(css("#posts li")) == [
      "10 points, 15 at night from Jan 1, 1980",
      "20 points, 25 at night from Jan 11, 2027",
      "8 points, 12 at night from Jan 1, 1980",
    ]
  })
}

test "a rate that a coordinator hasn't seen isn't replaced" with scenarios, test_tabs {
  play(() => {
    Cast { admin, leader, .. } = Cast(today: "2027-03-01")
    (tab, stale) = (admin.open_tab("/setup"), Seen.of(listed(admin, leader).rates))
    tab.click("Change points for Leader")
    tab.type("Points for a shift", "12")
    change_rate(invited("cora", :coordinator).0, leader, "2027-06-01", 20, 5)
    late = Server.posts.set_rate(leader, stale, day("2027-03-02"), stale.value[0].rate)
    expect admin.send(late) fails e and e.code == "changed_elsewhere"

    expect becomes_true(15s, () => tab.count(css("dialog li")) == 2)
    tab.click("Save")
    expect rates_of(admin, leader) == ["1980-01-01 10", "2027-06-01 20"]
    tab.click("Save")
    expect rates_of(admin, leader) == ["1980-01-01 10", "2027-03-02 12"]
  })
}

test "the forms for a shift show the rates for the dates that are in them"
    with scenarios, test_tabs {
  play(() => {
    Cast { admin, ann, leader, trap, .. } = Cast()
    retire(admin, trap)
    change_rate(admin, leader, "2026-05-01", 12, 5)
    change_rate(admin, leader, "2027-01-09", 30, 5)
    (tab, choices) = (ann.open_tab("/shifts"), css("dialog option"))
    tab.click("Hand in a shift")
    expect tab.texts(choices) == ["Leader (12 points, 17 at night)"]
    tab.type(css("[name=day]"), "2026-04-30")
    expect tab.texts(choices) == ["Leader (10 points, 15 at night)"]
    tab.type(css("[name=last_day]"), "2026-05-01")
    expect tab.texts(choices)
      == ["Leader (10 points, 15 at night; 12 points, 17 at night from May 1, 2026)"]
    tab.click("Hand in")
    expect tab.texts(css("tbody td:last-child")) == ["17", "15"]

    tab.click("Thu, Apr 30, 2026")
    tab.click("Correct")
    expect tab.texts(choices) == ["Leader (10 points, 15 at night)"]
    tab.type(css("[name=day]"), "2026-05-02")
    expect tab.texts(choices) == ["Leader (12 points, 17 at night)"]
  })
}

test "a coming booking stops its post from being retired, but not a change of rate" with scenarios {
  play(() => {
    Cast { admin, ann, leader, trap, .. } = Cast()
    tenth = slot("2027-02-10", :day, leader)
    book_run(ann, tenth)
    change_rate(admin, leader, "2027-02-01", 20, 5)
    expect booked_in(ann, "2027-02") == ["10 day Leader: Ann, Bern, 20"]
    expect ann.send(Server.bookings.open()).map(row => row.points) == [20]

    retire(admin, trap)
    expect retire(admin, leader) fails e
      and e.message.starts_with("Ann is booked as Leader for the day shift of 10 Feb 2027.")
    ann.send(Server.bookings.cancel(open_ids(ann)))
    retire(admin, leader)
    expect book_run(ann, tenth) fails e and e.message.contains("Leader is retired")
  })
}

test "a due booking stops it too, and one that's due again afterward can only be cancelled"
    with scenarios {
  play(() => {
    Cast { admin, ann, leader, trap, .. } = Cast()
    retire(admin, trap)
    book_run(ann, slot("2027-01-10", :day, leader))
    ids = open_ids(ann)
    wait(48h)
    expect retire(admin, leader) fails e and e.message.contains("10 Jan 2027")
    ann.send(Server.bookings.hand_in(ids))
    retire(admin, leader)
    expect booked_in(ann, "2027-01") == ["10 day Leader: Ann, Bern, 10"]
    expect empty_in(ann, "2027-01") == 0

    ann.send(Server.shifts.withdraw(Seen.of(ann.send(Server.shifts.mine())[0].version)))
    expect ann.send(Server.bookings.hand_in(ids)) fails e and e.message.contains("is retired")
    details = listed(admin, leader).details
    _ = admin.send(Server.posts.update(leader, Edit.of(details, PostDetails {
      ..details,
      name: "Old",
    })))

    ann.send(Server.bookings.cancel(ids))
  })
}
