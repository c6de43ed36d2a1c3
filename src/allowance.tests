import calls { Seen }
import tasks
import test_tabs { css }
import server/scenarios { TestClient, kill, move_clock, start, wait }
import ../share/membership { Day, day }
import ../share/shift { Slot }
import ./account { signed_in }
import ./accounts { id_of }
import ./bookings { book_run, open_ids }
import ./cast { Cast, hand_in, slot }
import ./main { play }
import ./review
import ./shifts

with scenarios

fn days_into_2020(count: Int) -> Day {
  Day.of(day("2020-01-01").plus_days(count) else panic("too far")) else panic("too far")
}

// Hands in `count` day shifts in a row, the first of them `skipped` days into 2020.
fn hand_in_run(
  client: TestClient,
  post_id: Str,
  skipped: Int,
  count: Int,
  person_id: Text? = none,
) {
  first = Slot { day: days_into_2020(skipped), period: :day, post_id }
  client.send(Server.shifts.hand_in(first, days_into_2020(skipped + count - 1), "", person_id))
}

fn make_490_changes(researcher: TestClient, post_id: Str) {
  for run in 0..35 { hand_in_run(researcher, post_id, run * 14, 14) }
}

const refusal = "That would pass your limit of 500 changes to shifts and bookings in a day. Try tomorrow, or ask a coordinator."

test "a researcher makes 500 changes in a day, and more after midnight in Geneva" with test_tabs {
  set_time_limit(2m)
  play(() => {
    Cast { admin, ann, bo, ann_id, leader, .. } = Cast()
    make_490_changes(ann, leader)
    expect hand_in_run(ann, leader, 490, 14) fails e and e.message == refusal
    expect ann.send(Server.shifts.mine()).size == 490
    hand_in_run(ann, leader, 490, 10)
    latest = copy ann.send(Server.shifts.mine())[0].version
    withdrawing = Server.shifts.withdraw(Seen.of(latest))
    expect ann.send(withdrawing) fails e and e.message == refusal

    tab = ann.open_tab("/shifts/{latest.id}")
    tab.click("Correct")
    tab.click("Hand in again")
    expect tab.has_text(css("dialog"), refusal)
    tab.close()

    _ = hand_in(bo, slot("2027-01-05", :day, leader))
    hand_in_run(admin, leader, 500, 1, person_id: ann_id)
    expect ann.send(Server.shifts.mine()).size == 501

    // The scene began at 10:00.
    wait(13h + 55m)
    expect ann.send(withdrawing) fails e and e.message == refusal
    wait(5m)
    ann.send(withdrawing)
  })
}

test "each booking that a researcher makes, cancels or hands in is one of the 500" {
  set_time_limit(2m)
  play(() => {
    Cast { admin, ann, ann_id, leader, .. } = Cast()
    make_490_changes(ann, leader)
    hand_in_run(ann, leader, 490, 5)
    first = slot("2027-03-01", :day, leader)
    expect book_run(ann, first, "2027-03-06") fails e and e.message == refusal
    expect open_ids(ann).is_empty()
    book_run(ann, first, "2027-03-05")
    cancelling = Server.bookings.cancel(open_ids(ann)[..1])
    expect ann.send(cancelling) fails e and e.message == refusal
    admin.send(cancelling)
    book_run(admin, slot("2027-03-06", :day, leader), person_id: ann_id)

    // Her five are now due, and she has three changes left.
    move_clock(24h * 57)
    later = signed_in("ann")
    for run in 0..35 { hand_in_run(later, leader, 500 + run * 14, 14) }
    hand_in_run(later, leader, 990, 7)
    due = open_ids(later)
    expect later.send(Server.bookings.hand_in(due[..4])) fails e and e.message == refusal
    later.send(Server.bookings.hand_in(due[..2]))
    later.send(Server.bookings.cancel([due[2]]))
    expect later.send(Server.bookings.hand_in([due[3]])) fails e and e.message == refusal
    signed_in("admin").send(Server.bookings.hand_in(due[3..]))
  })
}

test "a swap uses up nobody's changes, even those of someone who has none left" {
  set_time_limit(2m)
  play(() => {
    Cast { admin, ann, bo, leader, trap, .. } = Cast()
    make_490_changes(ann, leader)
    hand_in_run(ann, leader, 490, 9)
    book_run(ann, slot("2027-02-01", :day, leader))
    make_490_changes(bo, trap)
    hand_in_run(bo, trap, 490, 8)
    book_run(bo, slot("2027-02-10", :night, trap))

    swapping = Server.bookings.swap(open_ids(ann)[0], open_ids(bo)[0])
    for researcher in [ann, bo] {
      expect researcher.send(swapping) fails e and e.kind is :forbidden
    }

    _ = admin.send(swapping)
    expect hand_in_run(ann, leader, 499, 1) fails e and e.message == refusal
    hand_in_run(bo, trap, 498, 1)
    expect hand_in_run(bo, trap, 499, 1) fails e and e.message == refusal
  })
}

type Length = Int where 1 <= it <= 14
type Change = hand_in(Length) | correct | withdraw

type Step =
  | by_ann(Change)
  | by_a_coordinator(Change)
  | by_ann_as_a_coordinator(Change)
  | a_refused_run
  | a_return
  | next_day
  | restart

// Changes Ann's shifts. A correction or a withdrawal is of her latest.
fn make(change: Change, author: TestClient, office: Cast) {
  rows = office.ann.send(Server.shifts.mine())
  latest = rows.first_where(row => row.status is not :withdrawn) else panic("she has hundreds")
  match change {
    :hand_in(count) =>
      hand_in_run(author, office.leader, rows.size, count, person_id: office.ann_id)
    :correct => author.send(Server.shifts.correct(Seen.of(latest.version), latest.slot))
    :withdraw => author.send(Server.shifts.withdraw(Seen.of(latest.version)))
  }
}

fn steps_saved(researcher: TestClient) -> Int {
  researcher.send(Server.shifts.mine()).sum(row => row.version.steps)
}

test "a request is refused just when its changes would pass the day's 500" (steps: [Step; 8]) {
  set_time_limit(5m)
  play(() => {
    office = Cast()
    Cast { admin, ann, leader, .. } = office
    make_490_changes(ann, leader)
    var left = 10
    for step in steps {
      match step {
        :by_ann(change) => {
          (count, before) = (if change is :hand_in(n) { Int(n) } else { 1 }, steps_saved(ann))
          if count <= left {
            make(change, ann, office)
            expect steps_saved(ann) == before + count
            left -= count
          } else {
            expect make(change, ann, office) fails e and e.message == refusal
            expect steps_saved(ann) == before
          }
        }
        :by_a_coordinator(change) => make(change, admin, office)
        :by_ann_as_a_coordinator(change) => {
          admin.send(Server.accounts.set_role(id_of(admin, "ann"), :coordinator))
          make(change, ann, office)
          admin.send(Server.accounts.set_role(id_of(admin, "ann"), :researcher))
        }
        :a_refused_run => {
          // The first of these nights have ended, but not the last.
          to_come = Server.shifts.hand_in(slot("2027-01-07", :night, leader), day("2027-01-20"))
          expect ann.send(to_come) fails e and e.kind is :invalid
        }
        :a_return => {
          earliest = Seen.of(admin.send(Server.review.queue())[0].version)
          admin.send(Server.review.send_back(earliest, "No."))
        }
        :next_day => {
          wait(24h)
          left = 500
        }
        :restart => {
          kill()
          start([])
        }
      }
    }

    // Whatever is left can be used, and no more.
    for count in List.filled(left / 14, 14) + List.filled(left % 14, 1) {
      hand_in_run(ann, leader, ann.send(Server.shifts.mine()).size, count)
    }

    expect make(:correct, ann, office) fails e and e.message == refusal
  })
}

test "requests that race for the day's last changes can't pass 500 together" {
  set_time_limit(2m)
  play(() => {
    Cast { ann, leader, .. } = Cast()
    make_490_changes(ann, leader)
    simulate(only: [], () => {
      replies = tasks.map_index(3, i => {
        first = slot("2026-0{i + 1}-01", :day, leader)
        ann.post_call(Server.shifts.hand_in(first, day("2026-0{i + 1}-04")))
      })

      expect replies.map(reply => reply.status()).sorted() == [200, 200, 400]
      expect ann.send(Server.shifts.mine()).size == 498
    })
  })
}
