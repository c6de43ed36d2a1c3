// A made-up collaboration with over a year of shifts and some weeks of bookings, for trying the app
// out. It goes through the same checks as real data.
import calls { Seen }
import random
import time { Date }
import server/backend { Staff, Tx }
import ../share/membership { Day, Membership, Memberships }
import ../share/shift { Period, Rate, Slot, always }
import ./bookings
import ./control_room
import ./review
import ./roster
import ./sample_names { SampleInstitute }
import ./shift_rows { Terms }
import ./shifts
import ./state { Institute, Match, Person, Post, State }

const days_of_shifts = 400
const days_awaiting_review = 3
const days_of_bookings = 45

// The coordinator becomes the first person on the roster, so that they have shifts of their own.
export mutation load(_: Staff, edit db: State, edit tx: Tx) {
  if db.institutes.size() > 0 or db.posts.size() > 0 or db.people.size() > 0 {
    fail calls.invalid("The sample can only be loaded before anything else has been added.")
  }

  today = control_room.today(tx.now)
  (post_ids, volunteers) = (add_posts(edit db, edit tx), add_people(edit db, edit tx, today))
  db.matches.put(tx.user_id, Match { person_id: volunteers[0] })

  add_shifts(
    edit db,
    edit tx,
    slots_between(today, 1 - days_of_shifts, -2, post_ids),
    volunteers,
    today,
  )
  add_bookings(edit db, edit tx, slots_between(today, 1, days_of_bookings, post_ids), volunteers)
}

// The coordinator gets the first seat, and later ones are more often empty.
fn add_bookings(edit db: State, edit tx: Tx, slots: [Slot], volunteers: [Text]) {
  var rng = random.new(1955)
  for i, slot in slots {
    if rng.below(slots.size) < i { continue }
    person_id = volunteers[if i == 0 { 0 } else { rng.below(volunteers.size) }]

    // The seat is left empty if this person has left, or needs rest.
    _ = bookings.add(edit db, edit tx, person_id, slot) catch _ { continue }
  }
}

fn add_shifts(edit db: State, edit tx: Tx, slots: [Slot], volunteers: [Text], today: Date) {
  claim if succeeds { db.has_only_added_since(old db, tx.user_id, tx.now) }
  claim if succeeds and (old db).has_no_clash() { db.has_no_clash() }

  var rng = random.new(1932)
  last_accepted = days_before(today, days_awaiting_review + 1)
  for slot in slots {
    person_id = volunteers[rng.below(volunteers.size)]
    add_shift(edit db, edit tx, person_id, slot, is_accepted: slot.day <= last_accepted)
  }
}

// `first` and `last` are days after today, and the earliest slot is first.
fn slots_between(today: Date, first: Int, last: Int, post_ids: [Text]) -> List<Slot> {
  var slots = List<Slot>()
  for offset in first..=last {
    for period in Period.all {
      for post_id in post_ids {
        slots.push(Slot { day: days_before(today, -offset), period, post_id })
      }
    }
  }

  slots
}

fn days_before(today: Date, count: Int) -> Day {
  Day.of(today.plus_days(-count) else today) else panic("the server's clock is far out")
}

fn add_posts(edit db: State, edit tx: Tx) -> List<Text> {
  db.posts.insert(tx.new_id(), Post {
    name: "Shift leader",
    rates: always(Rate { points: 10, night_bonus: 5 }),
  })

  db.posts.insert(tx.new_id(), Post {
    name: "Trap operator",
    rates: always(Rate { points: 8, night_bonus: 4 }),
  })

  db.posts.all().keys()
}

// Returns people's ids, each as many times as their institute is keen on shifts.
fn add_people(edit db: State, edit tx: Tx, today: Date) -> List<Text> {
  for it in SampleInstitute.all {
    db.institutes.insert(tx.new_id(), Institute { name: it.full_name, short_name: it.short_name })
  }

  institute_ids = db.institutes.all().keys()
  var volunteers = List<Text>()
  for i, (name, home) in sample_names.people {
    invariant db.has_true_revisions_since(old db, tx.user_id, tx.now)

    id = tx.new_id()
    if db.people.has(id) { panic("a new id is never in use") }
    (own, next) = (institute_ids[Int(home)], institute_ids[(Int(home) + 1) % institute_ids.size])
    roster.save(edit db, edit tx, id, Person { name, memberships: career(i, own, next, today) })
    volunteers.extend(List.filled(home.keenness, id))
  }

  volunteers
}

// Most people stay put, and a few join, leave or move during the sample's time.
fn career(number: Int, own: Str, next: Str, today: Date) -> Memberships {
  (long_ago, change) = (days_before(today, 500 + number * 61), 15 + number * 47 % 330)
  at_first = Membership {
    institute_id: own,
    first_day: long_ago,
    last_day: days_before(today, change),
  }

  day_after = days_before(today, change - 1)
  match number % 9 {
    3 => [Membership { institute_id: own, first_day: day_after }]
    5 => [at_first]
    7 => [at_first, Membership { institute_id: next, first_day: day_after }]
    else => [Membership { institute_id: own, first_day: long_ago }]
  }
}

// The slot is left empty if this person couldn't have served it.
fn add_shift(edit db: State, edit tx: Tx, person_id: Str, slot: Slot, is_accepted: Bool) {
  claim if succeeds { db.has_only_added_since(old db, tx.user_id, tx.now) }
  claim if succeeds and (old db).has_no_clash() { db.has_no_clash() }

  id = shifts.add(edit db, edit tx, person_id, slot, "") catch _ { return }
  if is_accepted {
    review.accept_one(edit db, edit tx, Seen.of(Terms(db, id, db.shift(id))))
  }
}
