// The dialog where a coordinator returns a shift, while that shift or the others change.
import calls { Seen }
import test_tabs { BrowserTab, becomes_true, css }
import server/scenarios { TestClient, wait }
import ../share/membership { day }
import ../share/shift { Period, Slot }
import ./cast { Cast, hand_in, look_at, shift_at, slot }
import ./main { play }
import ./posts { change_rate }
import ./review
import ./shifts
import ./upheavals { Upheaval, expect_words_to_outlast, hand_in_one_among_many }

with scenarios

// Ann's day shifts of 1 to 20 December are waiting, and the coordinator is returning the 15th.
fn begin_returning(team: Cast) -> BrowserTab {
  team.ann.send(Server.shifts.hand_in(slot("2026-12-01", :day, team.leader), day("2026-12-14")))
  team.ann.send(Server.shifts.hand_in(slot("2026-12-15", :day, team.leader), day("2026-12-20")))
  tab = team.admin.open_tab("/review")
  tab.click("Return Ann's day shift of 15 Dec 2026")
  tab.type("Reason", "You were away")
  tab
}

fn returned_to(researcher: TestClient) -> List<Text> {
  rows = researcher.send(Server.shifts.mine()).filter(it => it.status is :returned)
  rows.map(it => "{it.post}, {it.slot.when()}: {it.reason else "none"}")
}

test "Return stays open when another's hand-in moves its shift to the next page" with test_tabs {
  play(() => {
    team = Cast()
    tab = begin_returning(team)
    team.bo.send(Server.shifts.hand_in(slot("2026-12-01", :night, team.leader), day("2026-12-14")))
    expect becomes_true(15s, () => tab.is_visible("34 shifts are waiting."))
    expect tab.texts(css("dialog h2")) == ["Return Ann's day shift of 15 Dec 2026?"]
    expect tab.value("Reason") == "You were away"
    tab.click("Return it")
    expect returned_to(team.ann) == ["Leader, day shift of 15 Dec 2026: You were away"]
    expect tab.is_visible("33 shifts are waiting.") and tab.count(css("dialog")) == 0
  })
}

test "Return keeps its words, whatever happens to the other shifts" with test_tabs {
  set_time_limit(2m)
  play(() => {
    team = Cast()
    served = hand_in_one_among_many(team)
    id = shift_at(team.ann, served).version.id
    (address, button) =
      each(("/review", "Return Ann's {served.when()}"), ("/shifts/{id}", "Return"))
    tab = team.admin.open_tab(address)
    tab.click(button)
    expect_words_to_outlast(each(Upheaval.all), team, served, tab, "Reason")
  })
}

type OwnChange = corrected | accepted | withdrawn | repriced

test "Return is refused if its shift changed, whether or not the page has heard" with test_tabs {
  set_time_limit(2m)
  play(() => {
    team = Cast()
    Cast { admin, ann, bo, leader, trap, .. } = team
    served = slot("2026-12-15", :day, leader)
    tab = begin_returning(team)
    if each(false, true) {
      bo.send(Server.shifts.hand_in(slot("2026-12-01", :night, leader), day("2026-12-14")))
    }

    seen = Seen.of(shift_at(ann, served).version)
    match each(OwnChange.all) {
      :corrected => ann.send(Server.shifts.correct(seen, Slot { ..served, post_id: trap }))
      :accepted => admin.send(Server.review.accept(look_at(admin, seen)))
      :withdrawn => ann.send(Server.shifts.withdraw(seen))
      :repriced => change_rate(admin, leader, "2026-12-15", 11, 5)
    }

    before = admin.send(Server.shifts.one(seen.value.id)).row
    wait(each(0s, 15s))
    tab.click("Return it")
    expect admin.send(Server.shifts.one(seen.value.id)).row == before
    expect tab.has_text(css("dialog"), "changed") and tab.value("Reason") == "You were away"
  })
}

test "Return is stopped once by a correction that came just before it was chosen" with test_tabs {
  play(() => {
    Cast { admin, ann, bo, leader, trap, .. } = Cast(today: "2027-03-01")
    seen = hand_in(ann, slot("2027-02-10", :night, leader))
    tab = admin.open_tab("/review")
    ann.send(Server.shifts.correct(seen, slot("2027-02-10", :night, trap)))
    expect becomes_true(15s, () => tab.has_text(css("tbody"), "Trap"))
    tab.click("Return Ann's night shift of 10 Feb 2027")
    tab.type("Reason", "Bo was leader")
    for period in Period.all[..each(0, 2)] {
      bo.send(Server.shifts.hand_in(slot("2027-01-01", period, leader), day("2027-01-14")))
    }

    wait(15s)
    tab.click("Return it")
    expect returned_to(ann).is_empty()
    tab.click("Return it")
    expect returned_to(ann) == ["Trap, night shift of 10 Feb 2027: Bo was leader"]
  })
}

test "once Return is refused, its dialog shows the shift as it is now, and can return that"
    with test_tabs {
  play(() => {
    team = Cast()
    served = slot("2026-12-15", :day, team.leader)
    tab = begin_returning(team)
    expect tab.texts(css("dialog .remarks p")) == ["Leader, 10 points"]
    team.bo.send(Server.shifts.hand_in(slot("2026-12-01", :night, team.leader), day("2026-12-14")))
    seen = Seen.of(shift_at(team.ann, served).version)
    team.ann.send(Server.shifts.correct(seen, Slot { ..served, post_id: team.trap }, "Wrong post"))
    wait(each(0s, 15s))
    tab.click("Return it")
    expect returned_to(team.ann).is_empty()
    expect tab.texts(css("dialog .remarks p")) == ["Trap, 8 points", "“Wrong post”"]
    tab.click("Return it")
    expect returned_to(team.ann) == ["Trap, day shift of 15 Dec 2026: You were away"]
  })
}
