import calls { Seen }
import test_tabs { css }
import server/scenarios { TestClient, wait }
import ../share/membership { Day, day }
import ../share/shift { Slot }
import ./cast { Equals, hand_in, slot }
import ./main { play }
import ./shifts

with scenarios

fn days_into_2020(count: Int) -> Day {
  Day.of(day("2020-01-01").plus_days(count) else panic("too far")) else panic("too far")
}

// Hands in `count` day shifts in a row, the first of them `skipped` days into 2020.
fn hand_in_run(
  client: TestClient,
  post_id: Str,
  skipped: Int,
  count: Int,
  person_id: Text? = none,
) {
  first = Slot { day: days_into_2020(skipped), period: :day, post_id }
  client.send(Server.shifts.hand_in(first, days_into_2020(skipped + count - 1), "", person_id))
}

fn make_490_changes(researcher: TestClient, post_id: Str) {
  for run in 0..35 { hand_in_run(researcher, post_id, run * 14, 14) }
}

const refusal = "That would pass your limit of 500 changes to shifts in a day. Try tomorrow, or ask a coordinator."

test "a researcher makes 500 changes in a day, and more after midnight in Geneva" with test_tabs {
  set_time_limit(2m)
  play(() => {
    Equals { admin, ann, bo, ann_id, leader, .. } = Equals()
    make_490_changes(ann, leader)
    expect hand_in_run(ann, leader, 490, 14) fails e and e.message == refusal
    expect ann.send(Server.shifts.mine()).size == 490
    hand_in_run(ann, leader, 490, 10)
    latest = copy ann.send(Server.shifts.mine())[0].version
    withdrawing = Server.shifts.withdraw(Seen.of(latest))
    expect ann.send(withdrawing) fails e and e.message == refusal

    tab = ann.open_tab("/shifts/{latest.id}")
    tab.click("Correct")
    tab.click("Hand in again")
    expect tab.has_text(css("dialog"), refusal)
    tab.close()

    _ = hand_in(bo, slot("2027-01-05", :day, leader))
    hand_in_run(admin, leader, 500, 1, person_id: ann_id)
    expect ann.send(Server.shifts.mine()).size == 501

    // The scene began at 10:00.
    wait(13h + 55m)
    expect ann.send(withdrawing) fails e and e.message == refusal
    wait(5m)
    ann.send(withdrawing)
  })
}
