// Who served each post on each shift of a month. Every researcher sees this, so it has nothing from
// a shift's history, and no shift that was returned or withdrawn.
import time { YearMonth }
import server/backend { Now, User }
import ../share/membership { Day }
import ../share/shift { Period, SeatsOnDay, Slot }
import ./access
import ./access { Viewer }
import ./control_room
import ./ledger
import ./state { State }

// `shift_id` is there if the viewer may open the shift.
pub data Claimant { name: Text, institute: Text, is_accepted: Bool, is_me: Bool, shift_id: Text? }

// `may_hand_in` is false once someone has the credit, or the post is retired.
pub data Seat { slot: Slot, post: Text, claimants: List<Claimant>, may_hand_in: Bool }

// It leaves out the shifts that haven't ended.
export query of_month(user: User, db: State, now: Now, month: YearMonth) -> List<SeatsOnDay<Seat>> {
  viewer = access.viewer(db, user)
  post_ids = posts_in_use(db, month)
  var days = List<SeatsOnDay<Seat>>()
  for day in month.first_day().through(month.last_day()).filter_map(date => Day.of(date)) {
    ended = Period.all.filter(period => control_room.has_ended(day, period, now))
    slots = ended.flat_map(period => post_ids.map(post_id => Slot { day, period, post_id }))
    if not slots.is_empty() {
      days.push(SeatsOnDay { date: day, seats: slots.map(slot => seat(db, viewer, slot)) })
    }
  }

  days
}

// A retired post is listed only in a month when someone served it.
fn posts_in_use(db: State, month: YearMonth) -> List<Text> {
  claimed = ledger.accepted_in(db, month) + ledger.waiting_in(db, month)
  db.posts.all()
    .keys()
    .filter(id => not db.post(id).is_retired or claimed.any(it => it.slot.post_id == id))
}

fn seat(db: State, viewer: Viewer, slot: Slot) -> Seat {
  accepted = db.shifts.all_with_key(it => it.accepted, slot.key()).keys()
  waiting = db.shifts.all_with_key(it => it.waiting, slot.key()).keys()
  post = db.post(slot.post_id)
  Seat {
    slot,
    post: post.name,
    claimants: (accepted + waiting).map(id => claimant(db, viewer, id)),
    may_hand_in: accepted.is_empty() and not post.is_retired,
  }
}

fn claimant(db: State, viewer: Viewer, id: Str) -> Claimant {
  shift = db.shift(id)
  Claimant {
    name: db.person(shift.person_id).name,
    institute: db.institute_name_for(shift),
    is_accepted: shift.status is :accepted,
    is_me: viewer.person_id == shift.person_id,
    shift_id: if viewer.may_act_for(shift.person_id) { Text(id) } else { none },
  }
}
