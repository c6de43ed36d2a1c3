import calls { Edit }
import tasks
import test_tabs { BrowserTab, becomes_true, css }
import time
import server/scenarios { TestClient, kill, start, wait }
import ../share/membership { Day, day, member_of }
import ../share/shift { Period, Slot }
import ./accounts { invited, let_in }
import ./bookings { book_run, open_ids }
import ./cast { Cast, hand_in, look_at, serve, shift_at, slot, terms_of }
import ./institutes { InstituteDetails }
import ./main { play }
import ./posts { add_post, change_rate }
import ./roster { PersonDetails, add_person, set_dates }
import ./standings
import ./institute_year
import ./rota
import ./shifts
import ./schedule

with scenarios

test "of two people who claim one post, only one is credited until that's taken back" {
  play(() => {
    Cast { admin, ann, bo, leader, .. } = Cast(today: "2027-03-01")
    night = slot("2027-02-10", :night, leader)
    (anns, bos) = (hand_in(ann, night), hand_in(bo, night))
    expect admin.send(Server.review.queue()).map(row => row.rivals) == [["Bo"], ["Ann"]]
    both = [anns, bos].map(it => look_at(admin, it).value)
    expect admin.send(Server.review.accept_all(Seen.of(both))) fails e
      and e.message
        == "Two of these claim Leader on the night shift of 10 Feb 2027. Choose just one."

    admin.send(Server.review.accept(Seen.of(both[0])))
    taken = "Ann is already credited as Leader for the night shift of 10 Feb 2027."
    expect admin.send(Server.review.queue()).map(row => row.obstacle) == [some(taken)]
    expect admin.send(Server.review.accept(Seen.of(both[1]))) fails e and e.message == taken

    admin.send(Server.review.send_back(Seen.of(shift_at(ann, night).version), "It was Bo."))
    admin.send(Server.review.accept(look_at(admin, bos)))
    expect ann.send(Server.shifts.correct(Seen.of(shift_at(ann, night).version), night)) fails e
      and e.message.starts_with("Bo is already credited")
  })
}

test "two coordinators accept rival claims at the same time, and exactly one succeeds" {
  play(() => {
    Cast { admin, ann, bo, leader, .. } = Cast(today: "2027-03-01")
    coordinators = [admin, invited("cora", :coordinator).0]
    night = slot("2027-02-10", :night, leader)
    claims = [hand_in(ann, night), hand_in(bo, night)].map(it => look_at(admin, it))
    simulate(only: [], () => {
      replies = tasks.map_index(2, i => coordinators[i].post_call(Server.review.accept(claims[i])))
      expect replies.count(reply => reply.status() == 200) == 1
      expect (shift_at(ann, night).status is :accepted) != (shift_at(bo, night).status is :accepted)
    })
  })
}

test "a shift is accepted or withdrawn, but not both, when the two race" {
  play(() => {
    Cast { admin, ann, leader, .. } = Cast(today: "2027-03-01")
    night = slot("2027-02-10", :night, leader)
    seen = hand_in(ann, night)
    terms = look_at(admin, seen)
    simulate(only: [], () => {
      replies = tasks.map_index(2, i => {
        if i == 0 {
          admin.post_call(Server.review.accept(terms))
        } else {
          ann.post_call(Server.shifts.withdraw(seen))
        }
      })

      expect replies.count(reply => reply.status() == 200) == 1
      expect (shift_at(ann, night).status is :accepted) == (replies[0].status() == 200)
    })
  })
}

test "a shift is accepted or its day is taken off the roster, but not both, when the two race" {
  play(() => {
    Cast { admin, ann, ann_id, bern, leader, .. } = Cast(today: "2027-03-01")
    (cora, night) = (invited("cora", :coordinator).0, slot("2027-02-10", :night, leader))
    seen = look_at(admin, hand_in(ann, night))
    saved = admin.send(Server.roster.person(ann_id)).details
    left = PersonDetails { ..saved, memberships: [member_of(bern, "2026-01-01", "2027-02-09")] }
    simulate(only: [], () => {
      replies = tasks.map_index(2, i => {
        if i == 0 {
          admin.post_call(Server.review.accept(seen))
        } else {
          cora.post_call(Server.roster.update(ann_id, Edit.of(saved, left)))
        }
      })

      expect replies.map(reply => reply.status()).sorted() == [200, 400]
      earned = ann.send(Server.standings.of_year(2027)).rows.sum(row => row.total.earned)
      expect earned == if replies[0].status() == 200 { 15 } else { 0 }
    })
  })
}

test "nothing is accepted if one of the shifts has changed since it was seen" {
  play(() => {
    Cast { admin, ann, leader, .. } = Cast(today: "2027-03-01")
    (first, second) = (
      hand_in(ann, slot("2027-02-10", :day, leader)),
      hand_in(ann, slot("2027-02-11", :day, leader)),
    )
    both = [first, second].map(it => look_at(admin, it).value)
    ann.send(Server.shifts.correct(second, slot("2027-02-12", :day, leader)))
    expect admin.send(Server.review.accept_all(Seen.of(both))) fails e
      and e.message.starts_with("Ann's shift has changed since you saw it")
    expect admin.send(Server.review.send_back(second, "No.")) fails e
      and e.code == "changed_elsewhere"
    expect admin.send(Server.review.queue()).size == 2
  })
}

type Meanwhile =
  | a_rival_comes
  | the_rival_withdraws
  | the_rival_is_returned
  | the_rival_moves_away
  | another_rival_takes_over
  | she_moves
  | the_rate_changes
  | she_adds_a_note
  | the_rival_hands_in_afresh
  | another_shift_is_claimed
  | she_moves_after_it
  | her_institute_is_renamed

test "a shift is accepted just when its points, rivals and institute are as they were shown" {
  set_time_limit(2m)
  play(() => {
    Cast { admin, ann, bo, cy, ann_id, bern, pisa, leader, .. } = Cast()
    (served, next_day) = (slot("2026-04-06", :day, leader), slot("2026-04-07", :day, leader))
    (anns, bos) = (hand_in(ann, served), hand_in(bo, served))
    _ = hand_in(ann, slot("2026-04-01", :day, leader))
    shown = ann.send(Server.shifts.mine()).reversed()

    meanwhile = each(Meanwhile.all)
    match meanwhile {
      :a_rival_comes => _ = hand_in(cy, served)
      :the_rival_withdraws => bo.send(Server.shifts.withdraw(bos))
      :the_rival_is_returned => admin.send(Server.review.send_back(bos, "No."))
      :the_rival_moves_away => bo.send(Server.shifts.correct(bos, next_day))
      :another_rival_takes_over | :the_rival_hands_in_afresh => {
        bo.send(Server.shifts.withdraw(bos))
        _ = hand_in(if meanwhile is :another_rival_takes_over { cy } else { bo }, served)
      }
      :she_moves | :she_moves_after_it => {
        (last, first) = if meanwhile is :she_moves { (5, 6) } else { (6, 7) }
        set_dates(admin, ann_id, [
          member_of(bern, "2020-01-01", "2026-04-0{last}"),
          member_of(pisa, "2026-04-0{first}"),
        ])
      }
      :the_rate_changes => change_rate(admin, leader, "2026-04-06", 11, 5)
      :she_adds_a_note => ann.send(Server.shifts.correct(anns, served, "I left early"))
      :another_shift_is_claimed => _ = hand_in(cy, next_day)
      :her_institute_is_renamed => {
        saved = copy admin.send(Server.institutes.list())[0].details
        renamed = InstituteDetails { ..saved, short_name: "UniBE" }
        _ = admin.send(Server.institutes.update(bern, Edit.of(saved, renamed)))
      }
    }

    is_alone = each(true, false)
    reply = if is_alone {
      admin.post_call(Server.review.accept(Seen.of(terms_of(shown[1]))))
    } else {
      admin.post_call(Server.review.accept_all(Seen.of(shown.map(terms_of))))
    }

    is_as_shown = meanwhile is :the_rival_hands_in_afresh | :another_shift_is_claimed
      | :she_moves_after_it | :her_institute_is_renamed
    expect ann.send(Server.shifts.mine()).map(row => row.status is :accepted)
      == [is_as_shown, is_as_shown and not is_alone]
    expect reply.contains("Ann's shift has changed since you saw it") != is_as_shown
  })
}

test "rivals are listed as they came, and their order doesn't stop an acceptance" {
  play(() => {
    Cast { admin, ann, bo, cy, leader, .. } = Cast()
    night = slot("2026-02-10", :night, leader)
    (_, cys, _) = (hand_in(ann, night), hand_in(cy, night), hand_in(bo, night))
    shown = shift_at(ann, night)
    expect shown.rivals == ["Cy", "Bo"]
    cy.send(Server.shifts.withdraw(cys))
    _ = hand_in(cy, night)
    admin.send(Server.review.accept(Seen.of(terms_of(shown))))
  })
}

test "a new rival or institute doesn't stop a return, a correction or a withdrawal" {
  play(() => {
    Cast { admin, ann, bo, ann_id, pisa, leader, .. } = Cast()
    served = slot("2026-04-06", :day, leader)
    (seen, _) = (hand_in(ann, served), hand_in(bo, served))
    set_dates(admin, ann_id, [member_of(pisa, "2020-01-01")])
    match each("return", "correct", "withdraw") {
      "return" => admin.send(Server.review.send_back(seen, "No."))
      "correct" => ann.send(Server.shifts.correct(seen, served, "A note"))
      else => ann.send(Server.shifts.withdraw(seen))
    }
  })
}

test "a shift is accepted as undisputed or a rival claims it, but not both, when the two race" {
  play(() => {
    Cast { admin, ann, bo, leader, .. } = Cast(today: "2027-03-01")
    night = slot("2027-02-10", :night, leader)
    terms = look_at(admin, hand_in(ann, night))
    simulate(only: [], () => {
      replies = tasks.map_index(2, i => {
        if i == 0 {
          admin.post_call(Server.review.accept(terms))
        } else {
          bo.post_call(Server.shifts.hand_in(night))
        }
      })

      expect replies.count(reply => reply.status() == 200) == 1
      expect (shift_at(ann, night).status is :accepted) == bo.send(Server.shifts.mine()).is_empty()
    })
  })
}

test "a new rate applies to waiting shifts once it's been seen, and never to accepted ones" {
  play(() => {
    Cast { admin, ann, leader, .. } = Cast(today: "2027-03-01")
    (early, late) = (slot("2027-02-10", :night, leader), slot("2027-02-11", :night, leader))
    serve(admin, ann, early)
    at_old_rate = look_at(admin, hand_in(ann, late))
    change_rate(admin, leader, "2027-02-11", 12, 8)

    expect admin.send(Server.review.accept(at_old_rate)) fails e and e.code == "changed_elsewhere"
    admin.send(Server.review.accept(Seen.of(terms_of(shift_at(ann, late)))))
    expect ann.send(Server.shifts.mine()).map(row => row.version.points) == [20, 15]
  })
}

test "a night is worth more than that date's day, though the rate is raised between them" {
  play(() => {
    Cast { admin, ann, bo, leader, .. } = Cast(today: "2027-03-01")
    (night, that_day) = (slot("2027-02-10", :night, leader), slot("2027-02-10", :day, leader))
    serve(admin, ann, night)
    change_rate(admin, leader, "2027-02-11", 20, 5)
    serve(admin, bo, that_day)
    expect (shift_at(ann, night).version.points, shift_at(bo, that_day).version.points) == (15, 10)
  })
}

test "an accepted shift is out of its researcher's hands, and a returned one can't be accepted" {
  play(() => {
    Cast { admin, ann, leader, .. } = Cast(today: "2027-03-01")
    served = slot("2027-02-10", :day, leader)
    serve(admin, ann, served)
    seen = Seen.of(shift_at(ann, served).version)
    expect ann.send(Server.shifts.withdraw(seen)) fails e
      and e.message.contains("ask a coordinator")
    expect ann.send(Server.shifts.correct(seen, served)) fails e
      and e.message.contains("ask a coordinator")
    expect ann.send(Server.review.send_back(seen, "Mine.")) fails e and e.kind is :forbidden

    admin.send(Server.review.send_back(seen, "Wrong day."))
    returned = Seen.of(shift_at(ann, served).version)
    expect admin.send(Server.review.accept(look_at(admin, returned))) fails e
      and e.message.contains("isn't waiting")
    expect admin.send(Server.review.send_back(returned, "Again.")) fails e
      and e.message.contains("already returned")
  })
}

test "dates can't be changed so that an accepted shift is left without an institute" {
  play(() => {
    Cast { admin, ann, ann_id, bern, leader, .. } = Cast(today: "2027-03-01")
    serve(admin, ann, slot("2027-02-10", :night, leader))
    waiting = look_at(admin, hand_in(ann, slot("2027-02-11", :day, leader)))
    expect set_dates(admin, ann_id, [member_of(bern, "2026-01-01", "2027-02-09")]) fails e
      and e.message.starts_with("Ann is credited for the night shift of 10 Feb 2027")

    set_dates(admin, ann_id, [member_of(bern, "2026-01-01", "2027-02-10")])
    expect admin.send(Server.review.accept(waiting)) fails e
      and e.message.contains("wasn't a member")
  })
}

test "a shift is accepted once, even if the server crashes or its disk fails" {
  play(() => {
    Cast { admin, ann, leader, .. } = Cast(today: "2027-03-01")
    night = slot("2027-02-10", :night, leader)
    accepting = Server.review.accept(look_at(admin, hand_in(ann, night)))
    same_call = admin.with_header("idempotency-key", "k1")
    _ = simulate(() => same_call.post_call(accepting))
    same_call.send(accepting)
    kill()
    start([])
    row = shift_at(ann, night)
    expect row.status is :accepted and row.version.steps == 2 and row.version.points == 15
  })
}

// Hands in the first 14 days of each month of this year, for each shift of the day. That's more
// than a researcher may in one day, so each half of the year is followed by a day's wait.
fn hand_in_year(researcher: TestClient, year: time.Year, post_id: Str) {
  for month in 1..=12 {
    for period in Period.all {
      first = slot("{year}-{month.zero_pad(2)}-01", period, post_id)
      researcher.send(Server.shifts.hand_in(first, Day.of(first.day.plus_days(13) else first.day)))
    }

    if month % 6 == 0 { wait(24h) }
  }
}

test "what a coordinator is sent stops growing, however much one researcher saves" {
  set_time_limit(2m)
  play(() => {
    Cast { admin, ann, ann_id, bern, leader, .. } = Cast(today: "2027-03-01")
    night = slot("2027-02-10", :night, leader)
    var version = hand_in(ann, night).value, sizes = List<List<Int>>()
    for year in [2020, 2021] {
      hand_in_year(ann, year, leader)
      for _ in 0..100 {
        ann.send(Server.shifts.correct(Seen.of(version), night, "Again"))
        version.steps += 1
      }

      // A coordinator does these, since they would pass the day's limit.
      for _ in 0..4 {
        book_run(admin, slot("2027-04-01", :day, leader), "2027-04-14", person_id: ann_id)
        admin.send(Server.bookings.cancel(open_ids(ann)))
      }

      replies = [
        admin.post_call(Server.bookings.all_due()),
        admin.post_call(Server.bookings.open(ann_id)),
        admin.post_call(Server.bookings.closed(ann_id)),
        admin.post_call(Server.schedule.of_month(day("2027-04-01").year_month())),
        admin.post_call(Server.review.queue()),
        admin.post_call(Server.shifts.one(version.id)),
        admin.post_call(Server.rota.of_month(night.day.year_month())),
        admin.post_call(Server.roster.person(ann_id)),
        admin.post_call(Server.standings.of_year(2027)),
        admin.post_call(Server.institute_year.get(bern, 2027)),
      ]
      expect replies.all(reply => reply.status() == 200)
      sizes.push(replies.map(reply => reply.body.size))
    }

    expect sizes[0] == sizes[1]
  })
}

// ## Through the page

test "Review is sent a shift's note once, and finds the shift by it" with test_tabs {
  play(() => {
    Cast { admin, ann, bo, leader, trap, .. } = Cast()
    _ = hand_in(ann, slot("2027-01-01", :night, leader), "Beam lost")
    _ = hand_in(bo, slot("2027-01-01", :night, trap))
    reply = admin.post_call(Server.review.queue()).body.utf8_lossy()
    expect reply.split_text("Beam lost").list().size == 2
    tab = admin.open_tab("/review")
    tab.type(css("[type=search]"), "beam")
    expect becomes_true(5s, () => tab.texts(css("tbody a")) == ["Ann"])
  })
}

test "a coordinator settles a dispute, and the loser is told why" with test_tabs {
  play(() => {
    Cast { admin, ann, bo, leader, .. } = Cast(today: "2027-03-01")
    night = slot("2027-02-10", :night, leader)
    _ = (hand_in(ann, night, "Beam was down"), hand_in(bo, night))
    tab = admin.open_tab("/review")
    expect tab.is_visible("2 shifts are waiting, with a question over 2.")
    expect tab.texts(css(".remarks p"))
      == ["“Beam was down”", "Also claimed by Bo.", "Also claimed by Ann."]

    tab.click("Accept Ann's night shift of 10 Feb 2027")
    expect tab.is_disabled("Accept Bo's night shift of 10 Feb 2027")
    tab.click("Return Bo's night shift of 10 Feb 2027")
    tab.click("Return it")
    expect tab.is_visible("Nothing is waiting for you.")

    bos_tab = bo.open_tab("/shifts")
    expect bos_tab.texts(css("nav .count")) == ["1"]
    expect bos_tab.is_visible(
      "Ann is already credited as Leader for the night shift of 10 Feb 2027."
    )
    bos_tab.click("Withdraw Bo's night shift of 10 Feb 2027")
    expect bos_tab.count(css("nav .count")) == 0 and bos_tab.is_visible("Withdrawn")
  })
}

test "ticked shifts are accepted together, unless one changes after it's ticked" with test_tabs {
  play(() => {
    Cast { admin, ann, bo, leader, .. } = Cast(today: "2027-03-01")
    anns = hand_in(ann, slot("2027-02-10", :day, leader))
    _ = hand_in(bo, slot("2027-02-11", :day, leader))
    tab = admin.open_tab("/review")
    expect tab.texts(css("nav .count")) == ["2"]
    tab.click(css("thead [type=checkbox]"))
    ann.send(Server.shifts.correct(anns, slot("2027-02-10", :night, leader)))
    expect becomes_true(15s, () => tab.is_visible("15"))
    tab.click("Accept 2 selected")
    expect tab.has_text(css("body"), "Ann's shift has changed since you saw it")

    tab.click(css("thead [type=checkbox]"))
    tab.click("Accept 2 selected")
    expect tab.is_visible("Accepted 2 shifts.") and tab.is_visible("Nothing is waiting for you.")
  })
}

test "ticked shifts aren't accepted once a rival has come, or the credit has moved" with test_tabs {
  play(() => {
    Cast { admin, ann, bo, ann_id, bern, pisa, leader, .. } = Cast()
    sixth = slot("2026-04-06", :day, leader)
    ann.send(Server.shifts.hand_in(sixth, day("2026-04-07")))
    (both, one) = (admin.open_tab("/review"), admin.open_tab("/review"))
    expect both.texts(css("tbody .two-lines a + small")) == ["Bern", "Bern"]
    both.click(css("thead [type=checkbox]"))
    one.click(css("tbody tr:last-child [type=checkbox]"))

    _ = hand_in(bo, sixth)
    both.click("Accept 2 selected")
    expect ann.send(Server.shifts.mine()).map(row => row.status) == [:waiting, :waiting]
    expect both.has_text(css("body"), "Ann's shift has changed since you saw it")

    set_dates(admin, ann_id, [
      member_of(bern, "2020-01-01", "2026-04-06"),
      member_of(pisa, "2026-04-07"),
    ])
    one.click("Accept 1 selected")
    expect ann.send(Server.shifts.mine()).map(row => row.status) == [:waiting, :waiting]
    expect one.has_text(css("body"), "Ann's shift has changed since you saw it")

    both.reload()
    for row in [1, 3] { both.click(css("tbody tr:nth-child({row}) [type=checkbox]")) }
    both.click("Accept 2 selected")
    rows = ann.send(Server.standings.of_year(2026)).rows
    expect rows.map(row => "{row.short_name} {row.total.earned}").sorted()
      == ["Bern 10", "Oslo 0", "Pisa 10"]
  })
}

test "Accept is stopped once by a rival that comes while the screen is open" with test_tabs {
  play(() => {
    Cast { admin, ann, bo, leader, .. } = Cast(today: "2027-03-01")
    night = slot("2027-02-10", :night, leader)
    id = hand_in(ann, night).value.id
    (address, button) =
      each(("/review", "Accept Ann's night shift of 10 Feb 2027"), ("/shifts/{id}", "Accept"))
    tab = admin.open_tab(address)
    _ = hand_in(bo, night)
    expect becomes_true(15s, () => tab.is_visible("Also claimed by Bo."))
    tab.click(button)
    expect shift_at(ann, night).status is :waiting
    tab.click(button)
    expect shift_at(ann, night).status is :accepted
  })
}

test "a coordinator who returns the rival can accept the other claim at once" with test_tabs {
  play(() => {
    Cast { admin, ann, bo, leader, .. } = Cast(today: "2027-03-01")
    night = slot("2027-02-10", :night, leader)
    _ = (hand_in(ann, night), hand_in(bo, night))
    tab = admin.open_tab("/review")
    tab.click("Return Bo's night shift of 10 Feb 2027")
    tab.type("Reason", "It was Ann.")
    tab.click("Return it")
    tab.click("Accept Ann's night shift of 10 Feb 2027")
    expect shift_at(ann, night).status is :accepted
  })
}

test "a shift that's blocked still shows its rivals" with test_tabs {
  play(() => {
    Cast { admin, ann, bo, cy, leader, .. } = Cast()
    night = slot("2026-02-10", :night, leader)
    _ = (hand_in(bo, night), hand_in(cy, night))
    serve(admin, ann, night)
    expect admin.open_tab("/review").texts(css(".remarks .warning"))
      == ["Also claimed by Cy.", "Also claimed by Bo."]
  })
}

test "one person's many shifts are listed in turn, and hide nobody else's" with test_tabs {
  set_time_limit(2m)
  play(() => {
    Cast { admin, ann, bo, leader, .. } = Cast(today: "2027-03-01")
    hand_in_year(ann, 2026, leader)
    _ = hand_in(bo, slot("2027-02-10", :night, leader))
    expect admin.open_tab("/review").has_text(
      css("hgroup"),
      "505 shifts are waiting. Someone has handed in so many that only their earliest are listed",
    )

    var turns = List<(Int, Slot)>()
    for _ in 0..3 {
      listed = admin.send(Server.review.queue())
      turns.push((listed.size, listed[0].slot))
      admin.send(Server.review.accept_all(Seen.of(listed.map(terms_of))))
    }

    expect turns == [
      (201, slot("2026-01-01", :day, leader)),
      (200, slot("2026-05-11", :night, leader)),
      (104, slot("2026-10-08", :evening, leader)),
    ]
    expect admin.send(Server.review.waiting_count()) == 0
  })
}
